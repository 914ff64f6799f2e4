// Double clicks and double taps.
import test_tabs { BrowserTab, css, open_tab, role, wait }
import ./board { open_phone }
import ./reading { play }
import ./sending { address_in, copy_link, par_on }
import ./shelf_dialog { listed }
import ./visits { all_saved, heading }
import ./workshop { begin_mine, tiles_on, use }

with test_tabs

// A mouse on a laptop, or a finger on a phone.
type Hand = mouse | finger

fn open_for(hand: Hand) -> BrowserTab {
  if hand == :finger { return open_phone() }
  tab = open_tab("/")
  tab.resize(1280, 720)
  tab
}

// A point of the window, which is this far along the target and halfway down it.
fn spot_on(tab: BrowserTab, target: Str, along: F64 = 0.5) -> (F64, F64) {
  tab.hover(target)
  box = tab.bounding_box(target)
  (box.x + along * box.width, box.y + box.height / 2.0)
}

// A step has to name something that isn't behind a dialog.
fn front_of(tab: BrowserTab) -> Text {
  [".page > dialog[open]", "dialog[open]"].map(it => css(it)).first_where(it => tab.count(it) > 0)
    else css("html")
}

// Presses whatever is at a point of the window, 130 ms apart.
fn press_at(tab: BrowserTab, hand: Hand, spot: (F64, F64), times: Int) {
  for _ in 0..times {
    front = front_of(tab)
    box = tab.bounding_box(front)
    (x, y) = (spot.0 - box.x, spot.1 - box.y)
    if hand == :finger {
      tab.finger_down(front, x, y)
      tab.finger_up()
    } else {
      tab.point_at(front, x, y)
      tab.pointer_down()
      tab.pointer_up()
    }

    wait(130ms)
  }
}

fn press_twice(tab: BrowserTab, hand: Hand, target: Str, along: F64 = 0.5) {
  press_at(tab, hand, spot_on(tab, target, along: along), 2)
  wait(1s)
}

fn finish_mine(tab: BrowserTab) {
  begin_mine(tab)
  tab.click("Try it")
  play(tab, "ee G ee G")
}

test "case 1: a double click on Keep building or Done paints nothing" {
  set_time_limit(2m)
  tab = open_for(:mouse)
  finish_mine(tab)
  press_twice(tab, :mouse, "Keep building")
  expect tiles_on(tab, "I10") == "hall" and par_on(tab) == "par 2"
  tab.reload()
  expect heading(open_tab(address_in(copy_link(tab)), browser: "other"))[2] == "par 2"

  tab.click("Copy link")
  press_twice(tab, :mouse, "Done")
  expect tiles_on(tab, "G9") == "hall" and par_on(tab) == "par 2"
  use(tab, "Wall", "B6")
  expect tiles_on(tab, "B6") == "wall"
}

test "case 2: a double click or tap on a draft's row keeps its plan, its par and its trial" {
  set_time_limit(2m)
  hand = each(Hand.mouse, :finger)
  tab = open_for(hand)
  finish_mine(tab)
  tab.click("Start over")
  play(tab, "ee G")
  for button in ["The Missing Library", "My houses"] { tab.click(button) }
  press_twice(tab, hand, "Open Mine", along: 0.75)
  expect tiles_on(tab, "C6") == "music" and par_on(tab) == "par 2"
  tab.click("Try it")
  expect heading(tab) == ["Mine", "1 pull", "par 2"] and tab.is_visible("Restore column G")
}

test "case 3: a double click on Copy it as it stands makes one draft, with nothing to undo" {
  tab = open_for(:mouse)
  play(tab, "ee")
  tab.click("My houses")
  press_twice(tab, :mouse, "Copy it as it stands")
  expect tiles_on(tab, "D5") == "music" and tab.is_disabled("Undo")
  expect listed(tab) == ["The Narrow Door", "Draft, no par yet"]
}

test "case 3: a double click on Show me lets the showing run to its end" {
  tab = open_for(:mouse)
  play(tab, "ee")
  tab.click("Hint")
  press_twice(tab, :mouse, "Show me")
  wait(5s)
  expect tab.is_visible("That was with help, so it isn't scored.") and tab.is_visible("2 pulls")
}
