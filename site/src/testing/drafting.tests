// Builds and tries a draft on the page.
import test_tabs { BrowserTab, css, open_tab, role }
import ./hands { point_at, tab_to }
import ./playing { play_with_keys }

// A draft that's copied from the house that's open.
pub fn begin_mine(tab: BrowserTab, title: Str = "Mine") {
  for button in ["My houses", "Copy the open house"] { tab.click(button) }
  tab.type("Title", title)
}

pub fn open_mine(browser: Str = "tab") -> BrowserTab {
  tab = open_tab("/", browser: browser)
  begin_mine(tab)
  tab
}

// Tries the draft that's being built, from its start. Unless they're given, the moves finish Mine
// in 2 pulls.
pub fn try_it(tab: BrowserTab, list: Str = "ee G ee G") {
  tab.click("Try it")
  if tab.is_enabled("Start over") { tab.click("Start over") }
  play_with_keys(tab, list)
}

// Chooses a tool, and drags it through these squares.
pub fn use(tab: BrowserTab, tool: Str, squares: Str) {
  tab.click(role(:radio, tool))
  for i, square in squares.words().list() {
    point_at(tab, "inside", square)
    if i == 0 { tab.pointer_down() }
  }

  tab.pointer_up()
}

// Goes back to the tools, chooses one with the arrows, and goes on to the plan.
pub fn choose_by_keys(tab: BrowserTab, tool: Str) {
  tab_to(tab, css(".choice :checked"), key: "shift+tab")
  for _ in 0..26 {
    if not tab.is_checked(role(:radio, tool)) { tab.press("right") }
  }

  tab.press("enter")
  expect tab.is_focused("The plan")
}
