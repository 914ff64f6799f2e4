// Reads back the parts of the drawings that a player steers by. A pace is 40 units.
import test_tabs { css, open_tab }
import ./reading { paces_to, play }

with test_tabs

test "the rulers, the door and the strings follow the inside plan as it shrinks" {
  tab = open_tab("/")
  tab.click("The Trunk in the Wall")
  play(tab, "I 9")
  expect tab.texts(css(".plan-inside .ruler.gone")) == ["I", "9"]
  expect tab.count(css(".plan-outside .ruler.gone")) == 0
  expect paces_to(tab, "inside", ".front-door") == (7.5, 11.5)
  expect paces_to(tab, "outside", ".front-door") == (7.0, 12.0)

  // Each goes from the outer wall, at the middle of its strip, to a tassel that hasn't moved.
  expect tab.attribute(css(".string:not(.taut)"), "d") == "M160 469L140 518"
  expect tab.attribute(css(".string.taut + .string.taut"), "d") == "M11 340L-38 340"
}

test "a tassel is in line with its strip, and is marked if it won't move" {
  tab = open_tab("/")
  tab.click("The Trunk in the Wall")
  expect tab.texts(css(".cord.snagged")) == ["D"]
  column = tab.bounding_box("Tuck column I")
  row = tab.bounding_box("Tuck row 9")
  crossing = tab.bounding_box(css(".plan-inside [data-cell=I9]"))
  expect (column.x - crossing.x).abs() < 2.0 and (row.y - crossing.y).abs() < 2.0
}

test "the roof is lifted, and the windows are open, on just the strip that's tucked" {
  tab = open_tab("/")
  tab.click("The Trunk in the Wall")
  play(tab, "9")
  lifted = css("#roof-mask .fading:not(.gone)")
  expect ["x", "y", "width", "height"].map(name => tab.attribute(lifted, name) else "")
    == ["0", "320", "480", "40"]
  expect tab.count(css(".window.open")) == 2
  expect tab.attribute(css(".window.open[data-sill=L9]"), "transform")
    == "translate(460 340) rotate(90)"
}

test "each square of a piece shows its own part of the picture" {
  tab = open_tab("/")
  second_part = ".plan-inside [data-kind=piano] .part:nth-of-type(2) svg"
  expect tab.attribute(css(second_part), "viewBox") == "40 0 40.5 40.5"
  turned_part = ".plan-inside [data-kind=sofa] .part:nth-of-type(3) svg"
  expect tab.attribute(css(turned_part), "viewBox") == "0 80 40.5 40.5"
  expect tab.attribute(css("{turned_part} > g"), "transform") == "translate(40) rotate(90)"
}

test "each square has the floor of its own room" {
  tab = open_tab("/")
  fills = ["L2", "B12", "G1", "A2"].map(
    cell => tab.attribute(css(".plan-inside [data-cell={cell}] rect"), "fill") else ""
  )
  expect fills == ["parlor", "shelves", "wall", "music"].map(name => "url(#texture-{name})")
}
