import test_tabs { css, open_tab, role, wait }
import ./testing/hands { point_at }
import ./testing/playing { play_with_tassels }
import ./testing/reading { mover_on, paces_to, piece_on }

with test_tabs

test "the first house is drawn twice, at its full size" {
  tab = open_tab("/")
  expect tab.texts(css("h2")) == ["The Narrow Door"]
  expect tab.texts(css("figcaption p")) == ["12 × 12 paces", "12 × 12 paces"]
  expect tab.count(css(".plan-inside .square")) == 144
  expect tab.texts(css(".plan-inside .room-name"))
    == ["Parlor", "Music room", "Hall", "Library", "Kitchen"]
}

test "the arrow keys walk and push, on both plans" {
  tab = open_tab("/")
  play_with_tassels(tab, "ee")
  for side in ["inside", "outside"] {
    expect mover_on(tab, side) == "D3"
    expect paces_to(tab, side, ".mover") == (3.0, 2.0)
    expect piece_on(tab, side, "piano") == "E3 F3 E4 F4"
  }

  play_with_tassels(tab, "enwws")
  expect mover_on(tab, "inside") == "B3"
}

test "the tally counts pulls that work, and ticks each goal only while it's met" {
  tab = open_tab("/")
  expect tab.texts(css(".pulls > *")) == ["0 pulls", "par 2"]
  expect tab.texts(css(".goals .met")) == ["Every strip restored (done)"]
  play_with_tassels(tab, "ee G e G")
  expect tab.texts(css(".pulls strong")) == ["1 pull"] and tab.count(css(".goals .met")) == 0
  play_with_tassels(tab, "e")
  expect tab.texts(css(".goals .met")) == ["Piano in the parlor (done)"]
}

test "Undo takes back one push or pull at a time, and Redo makes it again" {
  tab = open_tab("/")
  expect tab.is_disabled("Undo") and tab.is_disabled("Redo") and tab.is_disabled("Start over")
  play_with_tassels(tab, "ee G e G ww")
  tab.click("Undo")
  expect piece_on(tab, "inside", "piano") == "E3 F3 E4 F4" and mover_on(tab, "inside") == "D3"
  tab.press("z")
  expect tab.texts(css(".pulls strong")) == ["0 pulls"] and tab.is_visible("Tuck column G")
  tab.press("y")
  tab.click("Redo")
  expect piece_on(tab, "inside", "piano") == "F3 H3 F4 H4" and tab.is_disabled("Redo")
}

test "starting over can be undone, even if it's done twice" {
  tab = open_tab("/")
  play_with_tassels(tab, "ee G")
  tab.click("Start over")
  tab.press("r")
  expect piece_on(tab, "inside", "piano") == "D3 E3 D4 E4" and tab.is_visible("0 pulls")
  tab.press("z")
  expect piece_on(tab, "inside", "piano") == "E3 F3 E4 F4" and tab.is_visible("1 pull")
}

test "Undo stops a drag that's still playing out" {
  tab = open_tab("/")
  play_with_tassels(tab, "e G")
  point_at(tab, "outside", "D3")
  tab.pointer_down()
  point_at(tab, "outside", "J3")
  tab.pointer_up()
  tab.press("z")
  wait(3s)
  expect piece_on(tab, "inside", "piano") == "D3 E3 D4 E4"
  expect tab.texts(role(:status)) == ["You're inside, at C3."]
}

test "the plans sit side by side on a laptop, and the page fits a phone" {
  tab = open_tab("/")
  tab.click("Six Paces")
  tab.resize(1366, 768)
  inside = tab.bounding_box(css(".plan-inside"))
  outside = tab.bounding_box(css(".plan-outside"))
  expect inside.y == outside.y and not inside.overlaps(outside)
  expect tab.bounding_box(role(:status)).y < 740.0

  tab.resize(360, 700)
  expect not tab.overflows_horizontally(css("html"))
  expect tab.bounding_box(role(:status)).y < 660.0
}

test "the sound stays off after a reload, and the game goes on without it" {
  tab = open_tab("/")
  expect tab.attribute("Sound", "aria-pressed") == "true"
  tab.click("Sound")
  tab.reload()
  expect tab.attribute("Sound", "aria-pressed") == "false"
  play_with_tassels(tab, "ee G ee G")
  expect tab.is_visible("The piano is home")
}

test "the cat won't be pushed, and is ringed, with nothing to undo" {
  tab = open_tab("/")
  play_with_tassels(tab, "sss eeeeeeeee nnn n")
  expect tab.texts(role(:status)) == ["The cat will not be moved."]
  expect tab.texts(css(".culprit")) == ["cat", "cat"] and tab.is_disabled("Undo")
  for side in ["inside", "outside"] {
    expect ["x", "y"].map(it => tab.attribute(css(".plan-{side} .culprit .ring"), it) else "")
      == ["400", "40"]
    expect piece_on(tab, side, "cat") == "K2" and mover_on(tab, side) == "K3"
  }
}
