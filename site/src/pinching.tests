// Two fingers on the plan that a house is built on.
import test_tabs { BrowserTab, css, wait }
import ./board { open_phone, touch }
import ./reading { point_at, point_of, press }
import ./sending { par_on }
import ./visits { all_saved, heading }
import ./workshop { begin_mine, tiles_on }

with test_tabs

const sheet = css(".board .contents")

// Mine is open for building, with par 2 and a trial of 1 pull.
fn open_tried() -> BrowserTab {
  tab = open_phone()
  begin_mine(tab)
  tab.click("Try it")
  press(tab, "ee G ee G")
  tab.click("Start over")
  press(tab, "ee G")
  tab.click("Edit")
  wait(1s)
  tab
}

fn land(tab: BrowserTab, finger: Int, square: Str) {
  (x, y) = point_of(tab, "inside", square)
  tab.finger_down(sheet, x, y, finger: finger)
}

fn slide(tab: BrowserTab, finger: Int, square: Str) {
  (x, y) = point_of(tab, "inside", square)
  tab.finger_move(sheet, x, y, finger: finger)
}

fn lift_both(tab: BrowserTab) {
  for finger in [1, 2] { tab.finger_up(finger: finger) }
}

test "case 7: a pinch changes no square, and keeps the par and the trial" {
  set_time_limit(2m)
  tab = open_tried()
  before = all_saved(tab)
  land(tab, 1, "E6")
  wait(100ms)
  land(tab, 2, "H7")
  slide(tab, 1, "B6")
  slide(tab, 2, "K7")
  lift_both(tab)
  expect tiles_on(tab, "B6 C6 D6 E6 H7 K7") == "music music music music parlor parlor"
  expect par_on(tab) == "par 2" and all_saved(tab) == before
  tab.click("Try it")
  expect heading(tab) == ["Mine", "1 pull", "par 2"]
}

test "case 7: two fingers scroll a phone that's on its side, and paint nothing" {
  set_time_limit(2m)
  tab = open_tried()
  tab.resize(667, 375)
  point_at(tab, "inside", "C5")
  (before, top) = (all_saved(tab), tab.bounding_box(sheet).y)
  land(tab, 1, "C5")
  land(tab, 2, "J5")
  for row in [4, 3] {
    slide(tab, 1, "C{row}")
    slide(tab, 2, "J{row}")
  }

  lift_both(tab)
  expect all_saved(tab) == before and par_on(tab) == "par 2"
  expect tab.bounding_box(sheet).y < top - 40.0
}

test "case 7: one finger paints, and one Undo takes that away" {
  set_time_limit(2m)
  tab = open_tried()
  touch(tab, "B6 E6")
  expect tiles_on(tab, "A6 B6 C6 D6 E6 F6") == "music wall wall wall wall music"
  tab.tap("Undo")
  expect tiles_on(tab, "B6 C6 D6 E6") == "music music music music" and par_on(tab) == "par 2"
}
