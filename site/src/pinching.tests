// Two fingers on the plan that a house is built on.
import test_tabs { BrowserTab, css, role, wait }
import ./testing/drafting { begin_mine, try_it }
import ./testing/hands { aim_at, middle_of, open_phone, point_at, touch }
import ./testing/playing { play_with_keys }
import ./testing/reading { heading, mover_on, par_on, piece_on, point_of, tiles_on }
import ./testing/stored { all_saved }

with test_tabs

const sheet = css(".board .contents")

// Mine is open for building on a phone, with par 2 and a trial of 1 pull.
fn open_scene() -> BrowserTab {
  tab = open_phone()
  begin_mine(tab)
  try_it(tab)
  tab.click("Start over")
  play_with_keys(tab, "ee G")
  tab.click("Edit")
  wait(1s)
  tab
}

fn land(tab: BrowserTab, finger: Int, square: Str) {
  (x, y) = point_of(tab, "inside", square)
  tab.finger_down(sheet, x, y, finger: finger)
}

fn slide(tab: BrowserTab, finger: Int, square: Str) {
  (x, y) = point_of(tab, "inside", square)
  tab.finger_move(sheet, x, y, finger: finger)
}

fn lift_both(tab: BrowserTab) {
  for finger in [1, 2] { tab.finger_up(finger: finger) }
}

test "a pinch changes no square, and keeps the par and the trial" {
  set_time_limit(2m)
  tab = open_scene()
  before = all_saved(tab)
  land(tab, 1, "E6")
  wait(100ms)
  land(tab, 2, "H7")
  slide(tab, 1, "B6")
  slide(tab, 2, "K7")
  lift_both(tab)
  expect tiles_on(tab, "B6 C6 D6 E6 H7 K7") == "music music music music parlor parlor"
  expect par_on(tab) == "par 2" and all_saved(tab) == before
  tab.click("Try it")
  expect heading(tab) == ["Mine", "1 pull", "par 2"]
}

test "two fingers scroll a phone that's on its side, and paint nothing" {
  set_time_limit(2m)
  tab = open_scene()
  tab.resize(667, 375)
  point_at(tab, "inside", "C5")
  (before, top) = (all_saved(tab), tab.bounding_box(sheet).y)
  land(tab, 1, "C5")
  land(tab, 2, "J5")
  for row in [4, 3] {
    slide(tab, 1, "C{row}")
    slide(tab, 2, "J{row}")
  }

  lift_both(tab)
  expect all_saved(tab) == before and par_on(tab) == "par 2"
  expect tab.bounding_box(sheet).y < top - 40.0
}

test "one finger paints, and one Undo takes that away" {
  set_time_limit(2m)
  tab = open_scene()
  touch(tab, "B6 E6")
  expect tiles_on(tab, "A6 B6 C6 D6 E6 F6") == "music wall wall wall wall music"
  tab.tap("Undo")
  expect tiles_on(tab, "B6 C6 D6 E6") == "music music music music" and par_on(tab) == "par 2"
}

// What's drawn and said, and what's saved.
fn state_of(tab: BrowserTab) -> (Text, List<Text>, List<(Text, Text?)>) {
  drawn = [
    tiles_on(tab, "B3 B5 B6 D3 E5 E6 H7 H9"),
    piece_on(tab, "inside", "piano"),
    mover_on(tab, "inside"),
    "{tab.count(css(".piece"))} pieces",
    tab.attribute(css(".front-door"), "style") else "",
  ]

  (tab.screen(), drawn, all_saved(tab))
}

// What's under a finger, which may be a square, a tassel or something that's off the plan.
fn land_on(tab: BrowserTab, finger: Int, place: Str) {
  if place.size == 2 { return land(tab, finger, place) }
  tab.finger_down(place, 5.0, 5.0, finger: finger)
}

test "two fingers change nothing, whatever the tool and wherever and however they land" {
  set_time_limit(10m)
  tab = open_scene()
  tools = ["Wall", "Fern", "Move", "Turn", "Take away", "Mover", "Front door"]
  others = ["H7", "Cord on column G", css(".controls .notice")]
  for i, tool in tools {
    tab.click(role(:radio, tool))
    before = state_of(tab)

    // The first finger is on the floor or the piano, and may have begun a drag.
    for j, (from, to) in [("E6", "E6"), ("D3", "D3"), ("E6", "B6"), ("D3", "E5")] {
      land(tab, 1, from)
      if to != from { slide(tab, 1, to) }
      land_on(tab, 2, others[(i + j) % others.size])
      if (i + j) % 2 == 0 { tab.finger_up(finger: 2) }
      slide(tab, 1, "B5")
      tab.finger_up(finger: 1)
      if (i + j) % 2 == 1 { tab.finger_up(finger: 2) }
      expect state_of(tab) == before
    }

    // Here it's the second finger that's on the plan.
    land_on(tab, 1, others[1 + i % 2])
    land(tab, 2, "D3")
    slide(tab, 2, "E5")
    lift_both(tab)
    expect state_of(tab) == before
  }
}

test "two fingers scroll even if the first has begun to paint, or is on a piece" {
  set_time_limit(2m)
  (from, to) = each(("C6", "B6"), ("D4", "D4"))
  tab = open_scene()
  tab.resize(667, 375)
  tab.hover(sheet)
  tab.scroll_by(sheet, 0.0, tab.bounding_box(css("[data-cell={from}]")).y - 180.0)
  (before, top) = (all_saved(tab), tab.bounding_box(sheet).y)
  spots = [to, "J{to[1..]}"].map(it => middle_of(tab.bounding_box(css("[data-cell={it}]"))))
  land(tab, 1, from)
  if to != from { slide(tab, 1, to) }
  land(tab, 2, "J{to[1..]}")
  for rise in [40.0, 80.0, 120.0] {
    for i, spot in spots {
      (page, x, y) = aim_at(tab, (spot.0, spot.1 - rise))
      tab.finger_move(page, x, y, finger: i + 1)
    }
  }

  lift_both(tab)
  expect all_saved(tab) == before and tab.bounding_box(sheet).y < top - 40.0
}

test "a piece that's been picked up is still in hand after a pinch" {
  set_time_limit(2m)
  tab = open_scene()
  tab.click(role(:radio, "Move"))
  touch(tab, "D3")
  before = state_of(tab)
  land(tab, 1, "E6")
  land(tab, 2, "H7")
  slide(tab, 2, "K7")
  lift_both(tab)
  expect state_of(tab) == before
  touch(tab, "B5")
  expect piece_on(tab, "inside", "piano") == "B5 C5 B6 C6"
}
