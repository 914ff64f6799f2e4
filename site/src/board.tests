// Building with keys, and with a finger.
import test_tabs { BrowserTab, css, open_tab, role, wait }
import ./testing/drafting { choose_by_keys, open_mine }
import ./testing/hands { open_phone, point_at, press_all, tab_to, touch }
import ./testing/reading { mover_on, par_on, piece_on, point_of, said, tiles_on }

with test_tabs

test "Shift with the arrows is a drag, and one step, and the page says where the cursor is" {
  tab = open_mine()
  tab_to(tab, "The plan")
  press_all(tab, "up left down")
  expect said(tab).starts_with("A2: Music room.")
  tab.key_down("shift")
  tab.press("right")
  point_at(tab, "inside", "K11")
  tab.press("right")
  tab.key_up("shift")
  press_all(tab, "shift+up down down right")
  expect tiles_on(tab, "A2 B2 C2 C1 C3") == "wall wall wall wall music"
  expect said(tab).starts_with("D3: Music room, with the piano.")
  tab.press("enter")
  expect tab.texts(css(".culprit")) == ["piano"]
  tab.press("z")
  expect tiles_on(tab, "A2 C2 C1") == "wall wall music"
  press_all(tab, "z")
  expect tiles_on(tab, "A2 B2 C2") == "music music music"
  tab.press("y")
  expect tiles_on(tab, "A2 B2 C2") == "wall wall wall"
}

test "keys pick a piece up, put it down or let it go, and hang cords" {
  tab = open_mine()
  tab_to(tab, "The plan")
  choose_by_keys(tab, "Move")
  press_all(tab, "enter down escape enter")
  expect said(tab) == "There's no furniture there."
  press_all(tab, "down right right right enter down down left space")
  expect piece_on(tab, "inside", "piano") == "C5 D5 C6 D6"
  press_all(tab, "g a = r")
  expect tab.texts(css(".cord[aria-pressed=true]")) == ["A", "12"]
}

test "no key that's typed into the title or the hint hangs a cord or undoes anything" {
  tab = open_mine()
  tab_to(tab, "The plan")
  press_all(tab, "down enter")
  for field in ["Hint", "Title"] {
    tab_to(tab, field, key: "shift+tab")
    press_all(tab, "ctrl+a g z y r 1 = left left a")
    expect tab.value(field) == "gzyra1="
  }

  expect tiles_on(tab, "A2") == "wall" and tab.texts(css(".cord[aria-pressed=true]")) == ["G"]
}

test "a finger paints and drags without scrolling the page, and a canceled drag does nothing" {
  tab = open_phone()
  for button in ["My houses", "Copy the open house"] { tab.tap(button) }
  before = tab.bounding_box(css(".board"))
  touch(tab, "A6 A4 A2")
  expect tiles_on(tab, "A2 A3 A4 A5 A6") == "wall wall wall wall wall"
  tab.tap(role(:radio, "Move"))
  for squares in ["D4 D2", "B3", "B5"] { touch(tab, squares) }
  expect piece_on(tab, "inside", "piano") == "D1 E1 D2 E2" and mover_on(tab, "inside") == "B5"
  expect tab.bounding_box(css(".board")) == before

  (x, y) = point_of(tab, "inside", "D2")
  tab.finger_down(css(".contents"), x, y)
  tab.finger_move(css(".contents"), x, y + 80.0)
  expect piece_on(tab, "inside", "piano") == "D3 E3 D4 E4"
  tab.cancel_touch()
  expect piece_on(tab, "inside", "piano") == "D1 E1 D2 E2"
}

fn expect_small_house(tab: BrowserTab) {
  expect tiles_on(tab, "G3 H3 G4 H4 F3 G2") == "parlor parlor parlor parlor hall hall"
  expect piece_on(tab, "inside", "piano") == "E3 F3 E4 F4" and mover_on(tab, "inside") == "D3"
}

test "a house is built and tried on a phone, by touch alone" {
  set_time_limit(3m)
  tab = open_phone()
  for button in ["My houses", "Begin with bare hall"] { tab.tap(button) }
  for (tool, squares) in [("Parlor", "G3 H3 H4 G4"), ("Mover", "D3"), ("Piano", "E3")] {
    tab.tap(role(:radio, tool))
    touch(tab, squares)
  }

  tab.reload()
  expect_small_house(tab)
  tab.tap("Try it")
  touch(tab, "E3 G3")
  wait(2s)
  expect par_on(tab) == "par 0" and not tab.overflows_horizontally(css("html"))
}

test "a house is built and tried on a small laptop, by keys alone" {
  set_time_limit(3m)
  tab = open_tab("/")
  tab.resize(1280, 580)
  for button in ["My houses", "Begin with bare hall"] {
    tab_to(tab, button)
    tab.press("enter")
  }

  tab_to(tab, "Title")
  press_all(tab, "ctrl+a g a z e")
  tab_to(tab, "The plan")
  choose_by_keys(tab, "Parlor")
  press_all(tab, "down down " + "right ".repeat(6) + "enter right enter down enter left enter")
  choose_by_keys(tab, "Mover")
  press_all(tab, "up left left left enter")
  choose_by_keys(tab, "Piano")
  press_all(tab, "right enter")

  tab.reload()
  expect_small_house(tab)
  expect tab.value("Title") == "gaze" and tab.count(css(".cord[aria-pressed=true]")) == 0
  tab_to(tab, "Try it")
  press_all(tab, "enter right right")
  expect par_on(tab) == "par 0"
}
