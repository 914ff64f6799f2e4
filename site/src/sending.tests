// Copying a link, and what it holds when it's opened in another browser.
import test_tabs { css, open_tab }
import ./solution { par_of }
import ./street { puzzles }
import ./testing/drafting { begin_mine, open_mine, try_it, use }
import ./testing/own_houses { address_in, copy_link, listed, remove_row }
import ./testing/playing { play_with_tassels, show }
import ./testing/reading { heading, mover_on, par_on, piece_on, said, tiles_on }

with test_tabs

test "a link can be copied once there's a par, and holds the trial's best finish" {
  set_time_limit(2m)
  tab = open_mine()
  expect tab.is_disabled("Copy link")
  tab.click("Try it")
  expect tab.is_disabled("Copy link")
  play_with_tassels(tab, "ee G G G ee G")
  expect par_on(tab) == "par 4" and tab.is_visible("4 pulls. That's the par.")
  tab.click("Start over")
  play_with_tassels(tab, "ee G G")
  tab.click("Undo")
  play_with_tassels(tab, "ee")
  tab.reload()
  play_with_tassels(tab, "G")
  expect par_on(tab) == "par 2"

  other = open_tab(address_in(copy_link(tab)), browser: "other")
  expect heading(other) == ["Mine", "0 pulls", "par 2"]
  expect piece_on(other, "inside", "piano") == "D3 E3 D4 E4" and mover_on(other, "inside") == "B3"
  show(other, 5s)
  expect other.is_visible("That was with help, so it isn't scored.") and other.is_visible("2 pulls")
  expect listed(other) == ["Mine", "Sent to me, par 2"]
}

test "an older link of a house leaves it the game and the lower par that it has" {
  set_time_limit(2m)
  tab = open_mine()
  try_it(tab, list: "ee G G G ee G")
  of_four = address_in(copy_link(tab))
  tab.click("Edit")
  try_it(tab)

  other = open_tab(address_in(copy_link(tab)), browser: "other")
  show(other, 5s)
  other.click("Start over")
  play_with_tassels(other, "ee G")
  other.click("The Narrow Door")
  expect heading(other) == ["The Narrow Door", "0 pulls", "par 2"]
  other.reload()
  expect heading(other) == ["The Narrow Door", "0 pulls", "par 2"]
  other.visit(of_four)
  expect heading(other) == ["Mine", "1 pull", "par 2"] and other.is_visible("Restore column G")
  play_with_tassels(other, "ee G")
  expect listed(other) == ["Mine", "Sent to me, par 2, finished in 2 pulls"]
  expect other.count(css(".cottage.lit")) == 0
}

test "a changed plan has no link until it's finished again, and is then sent as another house" {
  set_time_limit(2m)
  tab = open_mine()
  try_it(tab)
  other = open_tab(address_in(copy_link(tab)), browser: "other")
  play_with_tassels(other, "ee G ee G")

  tab.click("Keep building")
  expect piece_on(tab, "inside", "piano") == "D3 E3 D4 E4" and par_on(tab) == "par 2"
  use(tab, "Hall", "G3 G4")
  expect par_on(tab) == "no par yet" and tab.is_disabled("Copy link")
  expect said(tab) == "That change clears the par. Undo brings it back."
  tab.click("Undo")
  expect tiles_on(tab, "G3 G4") == "wall wall" and par_on(tab) == "par 2"
  for button in ["Redo", "Try it"] { tab.click(button) }
  play_with_tassels(tab, "eeeee")
  expect par_on(tab) == "par 0"
  other.visit(address_in(copy_link(tab)))
  expect listed(other)
    == ["Mine", "Sent to me, par 2, finished in 2 pulls", "Mine", "Sent to me, par 0"]
  remove_row(other, 2)
  expect listed(other) == ["Mine", "Sent to me, par 2, finished in 2 pulls"]
}

test "any title keeps the par, and is shown as it was typed" {
  title = `<b>Zoë's & "Co"</b> 🎹 #1?`
  tab = open_mine()
  try_it(tab)
  tab.click("Edit")
  tab.type("Title", title)
  expect par_on(tab) == "par 2"
  other = open_tab(address_in(copy_link(tab)), browser: "other")
  expect heading(other) == [title, "0 pulls", "par 2"] and listed(other)[0] == title

  // The trial is kept too.
  tab.click("Try it")
  expect heading(tab) == [title, "2 pulls", "par 2"]
}

test "a finish that beats a sent house's par is a score, and its link keeps the sender's par" {
  set_time_limit(2m)
  tab = open_mine()
  tab.click("Try it")
  play_with_tassels(tab, "ee G G G ee G")
  other = open_tab(address_in(copy_link(tab)), browser: "other")
  play_with_tassels(other, "ee G ee G")
  expect other.is_visible("2 pulls, which beats the par of 4!")
  expect listed(other) == ["Mine", "Sent to me, par 4, finished in 2 pulls"]
  third = open_tab(address_in(copy_link(other)), browser: "third")
  expect heading(third) == ["Mine", "0 pulls", "par 4"]
}

test "each of the nine, copied and finished as Show me does, fits in 1,000 characters" {
  set_time_limit(5m)
  tab = open_tab("/")
  tab.set_reduced_motion(true)
  for index, puzzle in puzzles {
    tab.click(css(".cottage:nth-child({index + 1})"))
    begin_mine(tab, title: puzzle.title)
    tab.click("Try it")
    play_with_tassels(tab, puzzle.solution)
    expect par_on(tab) == "par {par_of(puzzle.moves())}" and copy_link(tab).size <= 1000
  }
}
