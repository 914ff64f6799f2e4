// Works the page with a mouse, a finger or the keyboard.
import test_tabs { BoundingBox, BrowserTab, css, open_blank_tab, wait }
import ./reading { point_of }

pub fn point_at(tab: BrowserTab, side: Str, cell: Str) {
  (x, y) = point_of(tab, side, cell)
  tab.point_at(css(".plan-{side} .contents"), x, y)
}

// Presses on one square and lets go on another, and then gives the mover time to get there.
pub fn drag(tab: BrowserTab, side: Str, from: Str, to: Str) {
  point_at(tab, side, from)
  tab.pointer_down()
  point_at(tab, side, to)
  tab.pointer_up()
  wait(5s)
}

pub fn click(tab: BrowserTab, side: Str, cell: Str) { drag(tab, side, cell, cell) }

pub fn open_phone() -> BrowserTab {
  tab = open_blank_tab()
  tab.add_touch_screen()
  tab.resize(390, 700)
  tab.visit("/")
  tab
}

pub fn touch(tab: BrowserTab, squares: Str) {
  sheet = css(".plan-inside .contents")
  for i, square in squares.words().list() {
    (x, y) = point_of(tab, "inside", square)
    if i == 0 { tab.finger_down(sheet, x, y) } else { tab.finger_move(sheet, x, y) }
  }

  tab.finger_up()
}

pub fn middle_of(box: BoundingBox) -> (F64, F64) {
  (box.x + box.width / 2.0, box.y + box.height / 2.0)
}

// A step has to name something that isn't behind a dialog.
fn front_of(tab: BrowserTab) -> Text {
  [".page > dialog[open]", "dialog[open]"].map(it => css(it)).first_where(it => tab.count(it) > 0)
    else css("html")
}

// What's in front, and where a point of the window is in it.
pub fn aim_at(tab: BrowserTab, spot: (F64, F64)) -> (Text, F64, F64) {
  front = front_of(tab)
  box = tab.bounding_box(front)
  (front, spot.0 - box.x, spot.1 - box.y)
}

pub fn press_all(tab: BrowserTab, keys: Str) {
  for key in keys.words() { tab.press(key) }
}

pub fn tab_to(tab: BrowserTab, target: Str, key: Str = "tab") {
  for _ in 0..50 {
    if tab.is_focused(target) { return }
    tab.press(key)
  }

  panic("{key} never reaches {target}")
}
