// One draft in several tabs.
import test_tabs { BrowserTab, open_tab }
import ./reading { play }
import ./sending { address_in, copy_link, par_on }
import ./visits { heading }
import ./workshop { open_mine, said, tiles_on, use }

with test_tabs

const changed = "Another tab has changed this draft."
const cleared = "That change clears the par. Undo brings it back."

// Takes these steps in a second tab, and closes it.
fn elsewhere(steps: fn(BrowserTab)) {
  tab = open_tab("/")
  steps(tab)
  tab.close()
}

fn finish_it(tab: BrowserTab, list: Str = "ee G ee G") {
  tab.click("Try it")
  if tab.is_enabled("Start over") { tab.click("Start over") }
  play(tab, list)
}

// The title and the par that this tab's link has in another browser.
fn sent_by(tab: BrowserTab) -> List<Text> {
  other = open_tab(address_in(copy_link(tab)), browser: "other")
  found = heading(other)
  other.close()
  [found[0], found[2]]
}

test "case 4: a tab that's building shows another's walls and par, and a title leaves them" {
  tab = open_mine()
  elsewhere(second => {
    for square in ["A5", "B5", "A6"] { use(second, "Wall", square) }
    finish_it(second)
  })

  expect tiles_on(tab, "A5 B5 A6") == "wall wall wall" and par_on(tab) == "par 2"
  expect said(tab) == changed and tab.is_disabled("Undo")
  tab.type("Title", "Mine!")
  tab.reload()
  expect tab.value("Title") == "Mine!"
  expect tiles_on(tab, "A5 B5 A6") == "wall wall wall" and par_on(tab) == "par 2"
}

test "case 5: Undo brings back the par that another tab set" {
  set_time_limit(2m)
  tab = open_mine()
  if each(true, false) {
    finish_it(tab, list: "ee G G G ee G")
    tab.click("Keep building")
  }

  elsewhere(second => finish_it(second))
  shown = par_on(tab)
  use(tab, "Wall", "B6")
  warning = said(tab)
  tab.click("Undo")
  expect par_on(tab) == "par 2" and shown == "par 2" and warning == cleared
  tab.reload()
  expect par_on(tab) == "par 2" and sent_by(tab) == ["Mine", "par 2"]
}
