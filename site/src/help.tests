// The dialogs of help, and showings of a solution.
import test_tabs { css, open_tab, role, wait }
import ./testing/playing { play_with_tassels, show }
import ./testing/reading { piece_on }

with test_tabs

test "the keys do nothing to the game while the rules are open" {
  tab = open_tab("/")
  tab.click("How to play")
  tab.press("g")
  tab.click("Got it")
  expect tab.is_visible("0 pulls")
  tab.press("g")
  expect tab.is_visible("1 pull")
}

test "a solution that's shown isn't scored, and one Undo brings the player's game back" {
  tab = open_tab("/")
  play_with_tassels(tab, "ee G")
  tab.click("Hint")
  expect tab.has_text(role(:dialog), "Pull cord G")
  tab.click("Show me")
  wait(5s)
  expect tab.is_visible("That was with help, so it isn't scored.")
  expect tab.count(css(".cottage.lit")) == 0
  tab.click("Undo")
  expect piece_on(tab, "inside", "piano") == "E3 F3 E4 F4" and tab.is_visible("1 pull")
}

test "one Undo brings the player's game back after the solution has been watched twice" {
  tab = open_tab("/")
  play_with_tassels(tab, "ee G")
  for _ in 0..2 { show(tab, 5s) }

  tab.click("Undo")
  expect piece_on(tab, "inside", "piano") == "E3 F3 E4 F4" and tab.is_visible("1 pull")
}

test "a move takes over from a showing, and only starting over scores again" {
  tab = open_tab("/")
  tab.click("Hint")
  tab.click("Show me")
  expect tab.texts(role(:status)) == ["Here's one way to do it. Make any move to take over."]
  play_with_tassels(tab, "e")
  wait(5s)
  expect tab.is_visible("0 pulls")
  play_with_tassels(tab, "e G ee G")
  expect tab.is_visible("The piano is home") and tab.count(css(".cottage.lit")) == 0
  tab.click("Play it again")
  play_with_tassels(tab, "ee G ee G")
  expect tab.count(css(".cottage.lit")) == 1
}

test "a showing never betters a score, even if it's taken over by way of Undo and Redo" {
  tab = open_tab("/")
  play_with_tassels(tab, "G G G G ee G ee G")
  saved = tab.stored(:local, "missing-rooms")
  expect tab.attribute(css(".cottage.lit"), "aria-label") == "The Narrow Door, finished in 6 pulls"

  show(tab, 5s)
  for key in ["z", "y", "r", "z"] { tab.press(key) }
  play_with_tassels(tab, "G G")
  expect tab.is_visible("4 pulls") and tab.is_visible("That was with help, so it isn't scored.")
  expect tab.stored(:local, "missing-rooms") == saved
}

test "Undo stops a showing, which doesn't go on to finish the player's own game" {
  tab = open_tab("/")
  tab.click("Hint")
  tab.click("Show me")
  tab.press("z")
  wait(5s)
  expect piece_on(tab, "inside", "piano") == "D3 E3 D4 E4" and tab.is_visible("0 pulls")
}

test "a showing stops when another house is opened" {
  tab = open_tab("/")
  tab.click("Hint")
  tab.click("Show me")
  tab.click("Six Paces")
  wait(5s)
  expect tab.is_visible("0 pulls") and piece_on(tab, "inside", "piano") == "B2 C2 B3 C3"
}

test "Y with nothing to redo lets a showing go on to its end" {
  tab = open_tab("/")
  show(tab, 1s)
  tab.press("y")
  wait(5s)
  expect tab.is_visible("The piano is home")
}
