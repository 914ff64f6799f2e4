import test_tabs { css, open_tab }
import ./reading { mover_on, paces_to, piece_on, play }

with test_tabs

test "the first house is drawn twice, at its full size" {
  tab = open_tab("/")
  expect tab.texts(css("h2")) == ["The Narrow Door"]
  expect tab.texts(css("figcaption p")) == ["12 × 12 paces", "12 × 12 paces"]
  expect tab.count(css(".plan-inside .square")) == 144
  expect tab.texts(css(".plan-inside .room-name"))
    == ["Parlor", "Music room", "Hall", "Library", "Kitchen"]
}

test "the arrow keys walk and push, on both plans" {
  tab = open_tab("/")
  play(tab, "ee")
  for side in ["inside", "outside"] {
    expect mover_on(tab, side) == "D3"
    expect paces_to(tab, side, ".mover") == (3.0, 2.0)
    expect piece_on(tab, side, "piano") == "E3 F3 E4 F4"
  }

  play(tab, "enwws")
  expect mover_on(tab, "inside") == "B3"
}
