// Trying a draft and sending it, with the cases of the ticket that asked for them.
import test_tabs { BrowserTab, css, open_tab, role, wait }
import ./testing/drafting { choose_by_keys, open_mine, try_it, use }
import ./testing/hands { open_phone, press_all, tab_to, touch }
import ./testing/own_houses { address_in, copy_link, listed, remove_row }
import ./testing/playing { play_with_keys, play_with_tassels, show }
import ./testing/reading { heading, mover_on, par_on, piece_on, said, tiles_on }

with test_tabs

test "cases 1 to 3: a draft is tried, sent, bettered, changed and sent again" {
  set_time_limit(3m)
  tab = open_mine()
  expect tab.is_disabled("Copy link")
  tab.click("Try it")
  expect tab.is_disabled("Copy link")
  play_with_tassels(tab, "ee G G G ee G")
  expect par_on(tab) == "par 4" and tab.is_visible("4 pulls. That's the par.")
  of_four = address_in(copy_link(tab))
  tab.click("Start over")
  play_with_tassels(tab, "ee G G")
  tab.click("Undo")
  play_with_tassels(tab, "ee")
  tab.reload()
  play_with_tassels(tab, "G")
  expect par_on(tab) == "par 2"

  other = open_tab(address_in(copy_link(tab)), browser: "other")
  expect heading(other) == ["Mine", "0 pulls", "par 2"]
  expect piece_on(other, "inside", "piano") == "D3 E3 D4 E4" and mover_on(other, "inside") == "B3"
  show(other, 5s)
  expect other.is_visible("That was with help, so it isn't scored.") and other.is_visible("2 pulls")
  expect listed(other) == ["Mine", "Sent to me, par 2"]

  // Case 2.
  other.click("Start over")
  play_with_tassels(other, "ee G")
  other.click("The Narrow Door")
  expect heading(other) == ["The Narrow Door", "0 pulls", "par 2"]
  other.reload()
  expect heading(other) == ["The Narrow Door", "0 pulls", "par 2"]
  other.visit(of_four)
  expect heading(other) == ["Mine", "1 pull", "par 2"] and other.is_visible("Restore column G")
  play_with_tassels(other, "ee G")
  expect listed(other) == ["Mine", "Sent to me, par 2, finished in 2 pulls"]
  expect other.count(css(".cottage.lit")) == 0

  // Case 3.
  tab.click("Keep building")
  expect piece_on(tab, "inside", "piano") == "D3 E3 D4 E4" and par_on(tab) == "par 2"
  use(tab, "Hall", "G3 G4")
  expect par_on(tab) == "no par yet" and tab.is_disabled("Copy link")
  expect said(tab) == "That change clears the par. Undo brings it back."
  tab.click("Undo")
  expect tiles_on(tab, "G3 G4") == "wall wall" and par_on(tab) == "par 2"
  for button in ["Redo", "Try it"] { tab.click(button) }
  play_with_tassels(tab, "eeeee")
  expect par_on(tab) == "par 0"
  other.visit(address_in(copy_link(tab)))
  expect listed(other)
    == ["Mine", "Sent to me, par 2, finished in 2 pulls", "Mine", "Sent to me, par 0"]
  remove_row(other, 2)
  expect listed(other) == ["Mine", "Sent to me, par 2, finished in 2 pulls"]
}

test "case 4: Try it lists all that's wrong" {
  tab = open_mine()
  tab.click("Cord on row 8")
  use(tab, "Wall", "F12")
  use(tab, "Take away", "D3")
  tab.click("Try it")
  expect tab.texts(css("dialog li"))
    == ["There's no piano.", "The front door opens on a wall.", "Row 8 has no window."]
  tab.click("Keep building")
  tab.reload()
  expect tiles_on(tab, "F12") == "wall" and tab.texts(css(".cord[aria-pressed=true]")) == ["G", "8"]
}

test "case 5: a solution goes back further than Undo does after a reload" {
  set_time_limit(5m)
  tab = open_mine()
  tab.set_reduced_motion(true)
  tab.click("Try it")
  play_with_keys(tab, "G ".repeat(150))
  tab.reload()
  play_with_keys(tab, "ee G ee G")
  expect par_on(tab) == "par 152"

  other = open_tab("/", browser: "other")
  other.set_reduced_motion(true)
  other.visit(address_in(copy_link(tab)))
  show(other, 2m)
  expect other.is_visible("The piano is home")
    and heading(other) == ["Mine", "152 pulls", "par 152"]
}

test "case 5: a solution has no idle walking" {
  set_time_limit(5m)
  tab = open_mine()
  tab.set_reduced_motion(true)
  tab.click("Try it")
  play_with_keys(tab, "ns".repeat(300) + " ee G ee G")
  expect par_on(tab) == "par 2" and copy_link(tab).size < 1000
  show(tab, 0s)
  for _ in 0..35 {
    wait(100ms)
    expect mover_on(tab, "outside").ends_with("3")
  }

  expect tab.is_visible("That was with help, so it sets no par.")
}

test "case 7: any title keeps the par, and is shown as it was typed" {
  title = `<b>Zoë's & "Co"</b> 🎹 #1?`
  tab = open_mine()
  try_it(tab)
  tab.click("Edit")
  tab.type("Title", title)
  expect par_on(tab) == "par 2"
  other = open_tab(address_in(copy_link(tab)), browser: "other")
  expect heading(other) == [title, "0 pulls", "par 2"] and listed(other)[0] == title

  // The trial is kept too.
  tab.click("Try it")
  expect heading(tab) == [title, "2 pulls", "par 2"]
}

fn expect_case_8_built(tab: BrowserTab) {
  expect tiles_on(tab, "G3 H3 G4 H4 F3 G2") == "parlor parlor parlor parlor hall hall"
  expect piece_on(tab, "inside", "piano") == "E3 F3 E4 F4" and mover_on(tab, "inside") == "D3"
}

test "case 8: a house is built and tried on a phone, by touch alone" {
  set_time_limit(3m)
  tab = open_phone()
  for button in ["My houses", "Begin with bare hall"] { tab.tap(button) }
  for (tool, squares) in [("Parlor", "G3 H3 H4 G4"), ("Mover", "D3"), ("Piano", "E3")] {
    tab.tap(role(:radio, tool))
    touch(tab, squares)
  }

  tab.reload()
  expect_case_8_built(tab)
  tab.tap("Try it")
  touch(tab, "E3 G3")
  wait(2s)
  expect par_on(tab) == "par 0" and not tab.overflows_horizontally(css("html"))
}

test "case 8: a house is built and tried on a small laptop, by keys alone" {
  set_time_limit(3m)
  tab = open_tab("/")
  tab.resize(1280, 580)
  for button in ["My houses", "Begin with bare hall"] {
    tab_to(tab, button)
    tab.press("enter")
  }

  tab_to(tab, "Title")
  press_all(tab, "ctrl+a g a z e")
  tab_to(tab, "The plan")
  choose_by_keys(tab, "Parlor")
  press_all(tab, "down down " + "right ".repeat(6) + "enter right enter down enter left enter")
  choose_by_keys(tab, "Mover")
  press_all(tab, "up left left left enter")
  choose_by_keys(tab, "Piano")
  press_all(tab, "right enter")

  tab.reload()
  expect_case_8_built(tab)
  expect tab.value("Title") == "gaze" and tab.count(css(".cord[aria-pressed=true]")) == 0
  tab_to(tab, "Try it")
  press_all(tab, "enter right right")
  expect par_on(tab) == "par 0"
}

test "a finish that beats a sent house's par is a score, and its link keeps the sender's par" {
  set_time_limit(2m)
  tab = open_mine()
  tab.click("Try it")
  play_with_tassels(tab, "ee G G G ee G")
  other = open_tab(address_in(copy_link(tab)), browser: "other")
  play_with_tassels(other, "ee G ee G")
  expect other.is_visible("2 pulls, which beats the par of 4!")
  expect listed(other) == ["Mine", "Sent to me, par 4, finished in 2 pulls"]
  third = open_tab(address_in(copy_link(other)), browser: "third")
  expect heading(third) == ["Mine", "0 pulls", "par 4"]
}
