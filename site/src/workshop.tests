// Building with a mouse.
import test_tabs { css, open_tab, role }
import ./testing/drafting { begin_mine, open_mine, try_it, use }
import ./testing/hands { point_at }
import ./testing/own_houses { listed, open_row }
import ./testing/playing { play_with_tassels }
import ./testing/reading { heading, mover_on, par_on, piece_on, said, tiles_on }
import ./testing/stored { all_saved }

with test_tabs

test "a copy is the open house at its start, and building in it changes no other house" {
  tab = open_tab("/")
  play_with_tassels(tab, "ee G")
  game = tab.stored(:local, "missing-rooms-game-narrow-door")
  begin_mine(tab)
  expect piece_on(tab, "inside", "piano") == "D3 E3 D4 E4" and mover_on(tab, "inside") == "B3"
  expect tab.value("Hint").starts_with("Pull cord G") and tab.is_visible("no par yet")
  use(tab, "Kitchen", "G1")
  tab.click("The Narrow Door")
  expect tiles_on(tab, "G1") == "wall" and heading(tab) == ["The Narrow Door", "1 pull", "par 2"]
  expect tab.stored(:local, "missing-rooms-game-narrow-door") == game

  // The draft has kept its steps.
  expect listed(tab) == ["Mine", "Draft, no par yet"]
  open_row(tab, 1)
  expect tiles_on(tab, "G1") == "kitchen"
  tab.click("Undo")
  expect tiles_on(tab, "G1") == "wall" and tab.value("Title") == "Mine"
  tab.click("Undo")
  expect tab.value("Title") == "The Narrow Door" and tab.is_disabled("Undo")
}

test "a wall on the piano and a fern on the piano are refused, with the piano ringed" {
  tab = open_mine()
  before = all_saved(tab)
  for (tool, square, reason) in [
    ("Wall", "E4", "That would leave the piano in a wall."),
    ("Fern", "D3", "That would leave the fern on the piano."),
    ("Mover", "E3", "That would leave the mover on the piano."),
  ] {
    use(tab, tool, square)
    expect said(tab) == reason and tab.texts(css(".culprit")) == ["piano"]
    expect ["x", "y", "width"].map(name => tab.attribute(css(".culprit .ring"), name) else "")
      == ["120", "80", "80"]
    expect tiles_on(tab, "E4") == "music" and tab.count(css(".piece")) == 9
    expect all_saved(tab) == before
  }

  use(tab, "Sofa", "K9")
  expect said(tab) == "That would leave the sofa outside the house."
  expect tab.count(css(".culprit")) == 0
}

test "a quick drag paints every square on its way but those that are refused, in one step" {
  tab = open_mine()
  use(tab, "Shelves", "A4 F4")
  expect tiles_on(tab, "A4 B4 C4 D4 E4 F4") == "shelves shelves shelves music music shelves"
  expect said(tab) == "That would leave the piano in a wall."
  tab.click("Undo")
  expect tiles_on(tab, "A4 C4 F4") == "music music music" and tab.count(css(".culprit")) == 0
  tab.click("Redo")
  expect tiles_on(tab, "A4 C4 F4") == "shelves shelves shelves" and tab.is_disabled("Redo")
}

test "furniture is placed, turned, moved and taken away, and it all outlasts a reload" {
  tab = open_mine()
  tab.click(role(:radio, "Bed"))
  tab.click("Place it turned")
  use(tab, "Bed", "H4")
  expect piece_on(tab, "inside", "bed") == "H4 I4 H5 I5 H6 I6"
  use(tab, "Turn", "I6")
  use(tab, "Take away", "K2")
  use(tab, "Move", "E4 G4 D6")
  for square in ["B3", "J9"] { use(tab, "Move", square) }
  use(tab, "Front door", "H12")
  for label in ["Cord on column G", "Cord on row 2"] { tab.click(label) }
  tab.type("Hint", "Go round.")

  tab.reload()
  expect piece_on(tab, "inside", "bed") == "H4 I4 J4 H5 I5 J5"
  expect piece_on(tab, "inside", "piano") == "C5 D5 C6 D6" and mover_on(tab, "inside") == "J9"
  expect tab.count(css("[data-kind=cat]")) == 0 and tab.value("Hint") == "Go round."
  expect tab.texts(css(".cord[aria-pressed=true]")) == ["2"]
  expect (tab.attribute(css(".front-door"), "style") else "").contains("(280px, 480px)")
}

test "a piece that's dragged out of the house, or onto another, stays where it was" {
  tab = open_mine()
  tab.click(role(:radio, "Move"))
  point_at(tab, "inside", "D3")
  tab.pointer_down()
  point_at(tab, "inside", "D2")
  tab.point_at(css(".contents"), 140.0, -70.0)
  tab.pointer_up()
  expect said(tab) == "That would leave the piano outside the house."
  use(tab, "Move", "D3 D2 E1")
  expect tab.texts(css(".culprit")) == ["armchair"]
  expect piece_on(tab, "inside", "piano") == "D3 E3 D4 E4"
}

test "a title or a hint that's too long or missing is refused, with the reason" {
  tab = open_mine()
  tab.type("Hint", "h".repeat(201))
  expect said(tab) == "A hint has up to 200 characters." and tab.value("Hint").size == 200
  tab.type("Title", "🎹".repeat(40))
  tab.press("x")
  expect said(tab) == "A title has 1 to 40 characters." and tab.value("Title") == "🎹".repeat(40)
  tab.focus("Hint")
  tab.type("Title", "")
  expect said(tab) == "A title has 1 to 40 characters." and tab.value("Title") == ""
  tab.focus("Hint")
  expect tab.value("Title") == "🎹".repeat(40)
}

test "building goes on in a browser that refuses to save, and the next edit tries again" {
  tab = open_tab("/")
  tab.set_storage_full(true)
  begin_mine(tab)
  use(tab, "Bath", "A2")
  expect tab.texts(role(:alert)) == ["Your progress couldn't be saved. You can play on."]
  tab.click("Six Paces")
  open_row(tab, 1)
  tab.set_storage_full(false)
  use(tab, "Bath", "A3")
  expect tab.count(role(:alert)) == 0
  tab.reload()
  expect tiles_on(tab, "A2 A3") == "bath bath"
}

test "the tool that's chosen, turned or not, is still chosen after a trial" {
  tab = open_mine()
  tab.click(role(:radio, "Sofa"))
  for label in ["Place it turned", "Try it", "Edit"] { tab.click(label) }
  expect tab.is_checked(role(:radio, "Sofa")) and tab.is_checked("Place it turned")
}

test "a wall or a fern on the mover is refused, with the reason" {
  tab = open_mine()
  use(tab, "Wall", "B3")
  expect said(tab) == "That would leave the mover in a wall."
  use(tab, "Fern", "B3")
  expect said(tab) == "That would leave the fern on the mover."
}

test "a drag of paint that's partly refused clears the par, and one Undo brings it back" {
  tab = open_mine()
  try_it(tab)
  tab.click("Keep building")
  use(tab, "Wall", "D1 D3")
  expect tiles_on(tab, "D1 D2 D3") == "wall wall music" and par_on(tab) == "no par yet"
  expect said(tab) == "That would leave the piano in a wall."
  tab.click("Undo")
  expect tiles_on(tab, "D1 D2 D3") == "music music music" and par_on(tab) == "par 2"
}

test "a title of only spaces is refused, and the old one is back once the field is left" {
  tab = open_mine()
  try_it(tab)
  tab.click("Keep building")
  tab.type("Title", "   ")
  expect said(tab) == "A title has 1 to 40 characters." and tab.value("Title") == "   "
  tab.focus("Hint")
  expect tab.value("Title") == "Mine" and par_on(tab) == "par 2"
  tab.reload()
  expect tab.value("Title") == "Mine" and par_on(tab) == "par 2"
}
