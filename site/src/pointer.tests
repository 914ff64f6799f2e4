import test_tabs { css, open_blank_tab, open_tab, role, wait }
import ./testing/hands { click, drag, point_at }
import ./testing/playing { play_with_tassels }
import ./testing/reading { mover_on, paces_to, piece_on, point_of }

with test_tabs

test "a click on either plan walks to the square that's drawn there" {
  tab = open_tab("/")
  tab.click("Tuck column G")
  wait(1s)
  click(tab, "inside", "K6")
  expect mover_on(tab, "outside") == "K6"
  click(tab, "outside", "G9")
  expect mover_on(tab, "outside") == "G9" and mover_on(tab, "inside") == "hidden"
  click(tab, "outside", "G6")
  expect tab.texts(role(:status)) == ["You can't walk to G6 from here."]
}

test "a drag pushes the piano until it's stuck, and across the seam once there is one" {
  tab = open_tab("/")
  drag(tab, "inside", "D3", "I3")
  expect piece_on(tab, "inside", "piano") == "E3 F3 E4 F4"
  expect tab.texts(role(:status)) == ["The piano has no room to go that way."]
  tab.click("Tuck column G")
  drag(tab, "outside", "E4", "I4")
  expect piece_on(tab, "inside", "piano") == "I3 J3 I4 J4"
}

test "a click on a piece pushes it only if the mover is beside it" {
  tab = open_tab("/")
  click(tab, "inside", "D3")
  expect tab.texts(role(:status)) == ["Drag the piano the way that you want it pushed."]
  click(tab, "inside", "D2")
  click(tab, "inside", "E4")
  expect piece_on(tab, "inside", "piano") == "D4 E4 D5 E5"
}

test "a drag through the outer wall isn't taken for a click" {
  tab = open_tab("/")
  play_with_tassels(tab, "ssee nn een")
  point_at(tab, "inside", "D1")
  tab.pointer_down()
  tab.point_at(css(".plan-inside .contents"), 140.0, -20.0)
  tab.pointer_up()
  wait(1s)
  expect piece_on(tab, "inside", "piano") == "D1 E1 D2 E2"
}

test "a drag never pushes a piece any way but toward the pointer, wherever that ends up" {
  set_time_limit(3m)
  side = each("inside", "outside")
  tab = open_tab("/")
  play_with_tassels(tab, "e")
  (x, y) = point_of(tab, side, "D3")

  // In paces. To the north, these end in the house, just beyond its wall, and off the sheet.
  for distance in [2.0, 3.5, 5.5] {
    for (across, down) in [(0.0, -1.0), (0.0, 1.0), (-1.0, 0.0), (-1.0, -1.0), (1.0, 1.0)] {
      point_at(tab, side, "D3")
      tab.pointer_down()
      tab.point_at(
        css(".plan-{side} .contents"),
        x + 40.0 * distance * across,
        y + 40.0 * distance * down,
      )
      tab.pointer_up()
      wait(2s)

      (column, row) = paces_to(tab, side, "[data-kind=piano] .part:nth-of-type(1)")
      expect column == 3.0 or (column - 3.0) * across > 0.0
      expect row == 2.0 or (row - 2.0) * down > 0.0
      for key in ["r", "right"] { tab.press(key) }
    }
  }
}

test "a piece that's held when the game starts over is let go" {
  tab = open_tab("/")
  play_with_tassels(tab, "ee G")
  point_at(tab, "inside", "E3")
  tab.pointer_down()
  tab.press("r")
  point_at(tab, "inside", "E4")
  tab.pointer_up()
  wait(3s)
  expect piece_on(tab, "inside", "piano") == "D3 E3 D4 E4"
}

test "a piece that's held when the house changes is let go" {
  tab = open_tab("/")
  play_with_tassels(tab, "ee G ee G")
  point_at(tab, "inside", "H3")
  tab.pointer_down()
  tab.focus("Next house")
  tab.press("enter")
  point_at(tab, "inside", "D2")
  wait(3s)
  expect piece_on(tab, "inside", "piano") == "B2 C2 B3 C3"
}

test "a press that began before the game was replaced does nothing to the new one" {
  set_time_limit(3m)
  key = each("z", "y", "r")

  // A click on the piano, a drag of it, and a click on the floor.
  for (from, to) in [("E3", "E3"), ("E3", "E5"), ("B6", "B6")] {
    tab = open_tab("/", browser: "{from} to {to}")
    play_with_tassels(tab, "ee G e")
    tab.press("z")
    point_at(tab, "outside", from)
    tab.pointer_down()
    tab.press(key)
    (piano, mover) = (piece_on(tab, "outside", "piano"), mover_on(tab, "outside"))
    point_at(tab, "outside", to)
    tab.pointer_up()
    wait(2s)
    expect (piece_on(tab, "outside", "piano"), mover_on(tab, "outside")) == (piano, mover)
  }
}

test "a piece in a corner can't be dragged out of it" {
  tab = open_tab("/")
  drag(tab, "inside", "A1", "C1")
  expect tab.texts(role(:status)) == ["You can't get behind the fern to push it that way."]
}

test "a key stops a walk where it has got to" {
  tab = open_tab("/")
  point_at(tab, "inside", "L10")
  tab.pointer_down()
  tab.pointer_up()
  expect tab.count(css(".goal")) == 2
  tab.press("g")
  stopped_at = mover_on(tab, "outside")
  wait(5s)
  expect mover_on(tab, "outside") == stopped_at and stopped_at != "L10"
  expect tab.count(css(".goal")) == 0
}

test "a finger drags a piece without scrolling the page" {
  tab = open_blank_tab()
  tab.add_touch_screen()
  tab.resize(390, 600)
  tab.visit("/")
  sheet = css(".plan-inside .contents")
  (x, y) = point_of(tab, "inside", "D4")
  (_, goal_y) = point_of(tab, "inside", "D2")
  tab.finger_down(sheet, x, y)
  tab.finger_move(sheet, x, goal_y)
  tab.finger_up()
  wait(5s)
  expect piece_on(tab, "inside", "piano") == "D1 E1 D2 E2"
}

test "a finger that scrolls the page neither walks nor stops a showing" {
  tab = open_blank_tab()
  tab.add_touch_screen()
  tab.resize(390, 600)
  tab.visit("/")
  tab.click("Hint")
  tab.click("Show me")
  sheet = css(".plan-inside .contents")
  (x, y) = point_of(tab, "inside", "D6")
  tab.finger_down(sheet, x, y)
  tab.finger_move(sheet, x, y - 160.0)
  tab.finger_up()
  wait(5s)
  expect tab.is_visible("The piano is home") and mover_on(tab, "inside") == "F3"
}
