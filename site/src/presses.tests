// Double clicks and double taps.
import test_tabs { BrowserTab, css, open_tab, role, wait }
import ./testing/drafting { begin_mine, try_it, use }
import ./testing/hands { aim_at, middle_of, open_phone }
import ./testing/own_houses { address_in, copy_link, listed }
import ./testing/playing { play_with_keys, play_with_tassels }
import ./testing/reading { heading, mover_on, par_on, piece_on, tiles_on }
import ./testing/samples { mine }
import ./testing/stored { all_saved, store_house }

with test_tabs

// A mouse on a laptop, or a finger on a phone.
type Hand = mouse | finger

fn open_for(hand: Hand) -> BrowserTab {
  if hand == :finger { return open_phone() }
  tab = open_tab("/")
  tab.resize(1280, 720)
  tab
}

// A point of the window, which is this far along the target and halfway down it.
fn spot_on(tab: BrowserTab, target: Str, along: F64 = 0.5) -> (F64, F64) {
  tab.hover(target)
  box = tab.bounding_box(target)
  (box.x + along * box.width, box.y + box.height / 2.0)
}

// Presses whatever is at a point of the window, 130 ms apart.
fn press_at(tab: BrowserTab, hand: Hand, spot: (F64, F64), times: Int) {
  for _ in 0..times {
    (front, x, y) = aim_at(tab, spot)
    if hand == :finger {
      tab.finger_down(front, x, y)
      tab.finger_up()
    } else {
      tab.point_at(front, x, y)
      tab.pointer_down()
      tab.pointer_up()
    }

    wait(130ms)
  }
}

fn press_twice(tab: BrowserTab, hand: Hand, target: Str, along: F64 = 0.5) {
  press_at(tab, hand, spot_on(tab, target, along: along), 2)
  wait(1s)
}

test "a double click on Keep building or Done paints nothing" {
  set_time_limit(2m)
  tab = open_for(:mouse)
  begin_mine(tab)
  try_it(tab)
  press_twice(tab, :mouse, "Keep building")
  expect tiles_on(tab, "I10") == "hall" and par_on(tab) == "par 2"
  tab.reload()
  expect heading(open_tab(address_in(copy_link(tab)), browser: "other"))[2] == "par 2"

  tab.click("Copy link")
  press_twice(tab, :mouse, "Done")
  expect tiles_on(tab, "G9") == "hall" and par_on(tab) == "par 2"
  use(tab, "Wall", "B6")
  expect tiles_on(tab, "B6") == "wall"
}

test "a double click or tap on a draft's row keeps its plan, its par and its trial" {
  set_time_limit(2m)
  hand = each(Hand.mouse, :finger)
  tab = open_for(hand)
  begin_mine(tab)
  try_it(tab)
  tab.click("Start over")
  play_with_tassels(tab, "ee G")
  for button in ["The Missing Library", "My houses"] { tab.click(button) }
  press_twice(tab, hand, "Open Mine", along: 0.75)
  expect tiles_on(tab, "C6") == "music" and par_on(tab) == "par 2"
  tab.click("Try it")
  expect heading(tab) == ["Mine", "1 pull", "par 2"] and tab.is_visible("Restore column G")
}

test "a double click on Copy it as it stands makes one draft, with nothing to undo" {
  tab = open_for(:mouse)
  play_with_tassels(tab, "ee")
  tab.click("My houses")
  press_twice(tab, :mouse, "Copy it as it stands")
  expect tiles_on(tab, "D5") == "music" and tab.is_disabled("Undo")
  expect listed(tab) == ["The Narrow Door", "Draft, no par yet"]
}

test "a double click on Show me lets the showing run to its end" {
  tab = open_for(:mouse)
  play_with_tassels(tab, "ee")
  tab.click("Hint")
  press_twice(tab, :mouse, "Show me")
  wait(5s)
  expect tab.is_visible("That was with help, so it isn't scored.") and tab.is_visible("2 pulls")
}

// Opens the first house afresh, with only Mine saved, and clicks these buttons. A step that
// begins with "play" is a list of moves.
fn set_scene(tab: BrowserTab, steps: [Text]) {
  for key in tab.stored_keys(:local) { tab.store(:local, key, none, is_heard: false) }
  store_house(tab, "missing-rooms-own-1", mine("ee G ee G"), is_heard: false)
  tab.reload()
  for step in steps {
    if step.strip_prefix("play ") is some(list) {
      play_with_keys(tab, list)
    } else {
      tab.click(step)
    }
  }

  wait(1s)
}

// The steps to each dialog or card, and the buttons there that close it or open a house.
const scenes: List<(List<Text>, Text)> = [
  (["Hint"], "dialog button"),
  (["How to play"], "dialog button"),
  (["My houses"], "dialog :is(.row, footer) button"),
  (["My houses"], "dialog li button"),
  (["My houses", "Open Mine", "My houses", "Remove Mine"], ".page > dialog button"),
  (["My houses", "Open Mine", "Copy link"], "dialog button"),
  (["My houses", "Begin with bare hall", "Try it"], "dialog button"),
  (["play ee G ee G"], ".finish button"),
  (["My houses", "Open Mine", "Try it", "play ee G ee G"], ".finish button"),
  (["My houses", "Open Mine", "Try it"], ".own-tools button"),
  (["My houses", "Open Mine"], ".controls .primary"),
  (["My houses", "Open Mine"], ".cottage:nth-child(5)"),
]

// All that a stray press could change. A new draft's id is left out, since it's random.
fn state_of(tab: BrowserTab) -> (Text, List<Text?>, List<Text>) {
  (
    tab.screen(),
    all_saved(tab)
      .filter(it => it.0 != "missing-rooms")
      .map(it => it.1)
      .sorted_by(it => it else ""),
    tab.texts(css("button:focus, svg:focus, label:focus-within")),
  )
}

// It sets the scene once for a single press, and again for a double one.
fn expect_double_is_single(tab: BrowserTab, hand: Hand, steps: [Text], find: fn() -> (F64, F64)) {
  set_scene(tab, steps)
  before = state_of(tab)
  press_at(tab, hand, find(), 1)
  wait(130ms)
  once = state_of(tab)
  expect once != before

  set_scene(tab, steps)
  spot = find()
  if hand == :mouse {
    // This is the only step that tells the browser that its second click is a second.
    (front, x, y) = aim_at(tab, spot)
    tab.point_at(front, x, y)
    tab.double_click(front)
    wait(260ms)
  } else {
    // A finger doesn't come down twice on just the same point.
    for slip in [0.0, 8.0] { press_at(tab, hand, (spot.0 + slip, spot.1), 1) }
  }

  expect state_of(tab) == once
}

test "a double press on any button of a dialog or the card, or to open a house, is as one" {
  set_time_limit(10m)
  hand = each(Hand.mouse, :finger)
  tab = open_for(hand)
  tab.set_reduced_motion(true)
  for (steps, buttons) in scenes {
    set_scene(tab, steps)
    for label in tab.texts(css(buttons)) {
      expect_double_is_single(tab, hand, steps, () => spot_on(tab, css(buttons, text: label)))
    }
  }
}

test "a double press outside a dialog only closes it" {
  set_time_limit(2m)
  hand = each(Hand.mouse, :finger)
  tab = open_for(hand)
  expect_double_is_single(tab, hand, ["My houses", "Open Mine", "Copy link"], () => {
    (plan, dialog) = (tab.bounding_box(css(".board")), tab.bounding_box(role(:dialog)))
    (plan.x + plan.width / 2.0, dialog.y + dialog.height + 15.0)
  })
}

test "quick presses on a tassel, on Undo and on the plan count each time" {
  set_time_limit(2m)
  hand = each(Hand.mouse, :finger)
  tab = open_for(hand)
  press_at(tab, hand, spot_on(tab, "Tuck column G"), 3)
  expect heading(tab)[1] == "3 pulls"
  press_at(tab, hand, spot_on(tab, "Undo"), 3)
  expect heading(tab)[1] == "0 pulls"

  // The first of these takes the card away.
  play_with_tassels(tab, "ee G ee G")
  press_at(tab, hand, spot_on(tab, "Undo"), 2)
  expect mover_on(tab, "outside") == "E3"

  for button in ["My houses", "Begin with bare hall"] { tab.click(button) }
  use(tab, "Bench", "B2")
  tab.click(role(:radio, "Turn"))
  square = tab.bounding_box(css("[data-cell=B2]"))
  for squares in ["B2 B3", "B2 C2", "B2 B3"] {
    press_at(tab, hand, middle_of(square), 1)
    expect piece_on(tab, "inside", "bench") == squares
  }
}

test "a press on the plan counts at once if it's elsewhere, and anywhere after half a second" {
  set_time_limit(2m)
  hand = each(Hand.mouse, :finger)
  tab = open_for(hand)
  set_scene(tab, ["My houses", "Open Mine", "Copy link"])
  press_at(tab, hand, spot_on(tab, "Done"), 1)
  press_at(tab, hand, middle_of(tab.bounding_box(css("[data-cell=B6]"))), 1)
  expect tiles_on(tab, "B6") == "wall"

  set_scene(tab, ["My houses"])
  spot = spot_on(tab, "Open Mine", along: 0.75)
  press_at(tab, hand, spot, 1)
  wait(400ms)
  press_at(tab, hand, spot, 1)
  expect par_on(tab) == "no par yet"
}
