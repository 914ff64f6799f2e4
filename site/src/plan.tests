// Reads back the parts of the drawings that a player steers by. A pace is 40 units.
import test_tabs { BoundingBox, BrowserTab, css, open_tab }
import ./street { puzzles }
import ./testing/playing { play_with_tassels }
import ./testing/reading { paces_to }

with test_tabs

test "the rulers, the door and the strings follow the inside plan as it shrinks" {
  tab = open_tab("/")
  tab.click("The Trunk in the Wall")
  play_with_tassels(tab, "I 9")
  expect tab.texts(css(".plan-inside .ruler.gone")) == ["I", "9"]
  expect tab.count(css(".plan-outside .ruler.gone")) == 0
  expect paces_to(tab, "inside", ".front-door") == (7.5, 11.5)
  expect paces_to(tab, "outside", ".front-door") == (7.0, 12.0)

  // Each goes from the outer wall, at the middle of its strip, to a tassel that hasn't moved.
  expect tab.attribute(css(".string:not(.taut)"), "d") == "M160 469L140 518"
  expect tab.attribute(css(".string.taut + .string.taut"), "d") == "M11 340L-38 340"
}

test "a tassel is in line with its strip, and is marked if it won't move" {
  tab = open_tab("/")
  tab.click("The Trunk in the Wall")
  expect tab.texts(css(".cord.snagged")) == ["D"]
  column = tab.bounding_box("Tuck column I")
  row = tab.bounding_box("Tuck row 9")
  crossing = tab.bounding_box(css(".plan-inside [data-cell=I9]"))
  expect (column.x - crossing.x).abs() < 2.0 and (row.y - crossing.y).abs() < 2.0
}

test "the roof is lifted, and the windows are open, on just the strip that's tucked" {
  tab = open_tab("/")
  tab.click("The Trunk in the Wall")
  play_with_tassels(tab, "9")
  lifted = css("#roof-mask .fading:not(.gone)")
  expect ["x", "y", "width", "height"].map(name => tab.attribute(lifted, name) else "")
    == ["0", "320", "480", "40"]
  expect tab.count(css(".window.open")) == 2
  expect tab.attribute(css(".window.open[data-sill=L9]"), "transform")
    == "translate(460 340) rotate(90)"
}

test "each square of a piece shows its own part of the picture" {
  tab = open_tab("/")
  second_part = ".plan-inside [data-kind=piano] .part:nth-of-type(2) svg"
  expect tab.attribute(css(second_part), "viewBox") == "40 0 40.5 40.5"
  turned_part = ".plan-inside [data-kind=sofa] .part:nth-of-type(3) svg"
  expect tab.attribute(css(turned_part), "viewBox") == "0 80 40.5 40.5"
  expect tab.attribute(css("{turned_part} > g"), "transform") == "translate(40) rotate(90)"
}

test "each square has the floor of its own room" {
  tab = open_tab("/")
  fills = ["L2", "B12", "G1", "A2"].map(
    cell => tab.attribute(css(".plan-inside [data-cell={cell}] rect"), "fill") else ""
  )
  expect fills == ["parlor", "shelves", "wall", "music"].map(name => "url(#texture-{name})")
}

table texture_of(letter: u8) -> Str {
  'p'  => "parlor"
  'm'  => "music"
  'h'  => "hall"
  'l'  => "library"
  'k'  => "kitchen"
  'd'  => "dining"
  'b'  => "bedroom"
  'w'  => "bath"
  'c'  => "conservatory"
  '='  => "shelves"
  'F'  => "hearth"
  else => "wall"
}

// Each selector has to match something, since none can match twice.
fn expect_each(tab: BrowserTab, side: Str, selectors: [Text]) {
  expect tab.count(css(selectors.map(it => ".plan-{side} {it}").join(", "))) == selectors.size
}

test "every house is drawn as it's written, with its own floors and furniture" {
  tab = open_tab("/")
  for puzzle in puzzles {
    tab.click(puzzle.title)
    var squares = List<Text>(), pieces = List<Text>()
    for row, line in puzzle.drawing.lines() {
      for column, letter in line.bytes {
        name = "{Char('A' + u8(column))}{row + 1}"
        squares.push("[data-cell={name}] rect[fill='url(#texture-{texture_of(letter)})']")
      }
    }

    for index, word in puzzle.furniture.words().list() {
      pieces.push(".piece:nth-of-type({index + 1})[data-kind={word.cut('@').0}]")
    }

    for side in ["inside", "outside"] {
      expect_each(tab, side, squares)
      expect_each(tab, side, pieces)
    }
  }
}

test "every house has a window at each end of a corded strip that's floor, and nowhere else" {
  tab = open_tab("/")
  for puzzle in puzzles {
    tab.click(puzzle.title)
    lines = puzzle.drawing.lines()
    var windows = List<Text>()
    for cord in puzzle.house().plan.cords {
      ends = match cord.axis {
        :column => [(Int(cord.line), 0, 0), (Int(cord.line), 11, 180)]
        :row => [(0, Int(cord.line), 270), (11, Int(cord.line), 90)]
      }

      for (column, row, degrees) in ends {
        if lines[row][column] is '#' | '=' | 'F' { continue }
        place = "translate({40 * column + 20} {40 * row + 20}) rotate({degrees})"
        windows.push(".window[transform='{place}']")
      }
    }

    expect_each(tab, "outside", windows)
    expect tab.count(css(".window")) == windows.size
  }
}

// The four sides of the dashed outline, each with three pixels to spare on both sides of it.
fn outline_on(tab: BrowserTab) -> List<BoundingBox> {
  BoundingBox { x, y, width, height } = tab.bounding_box(css(".footprint"))
  [x, x + width].map(at => BoundingBox { x: at - 3.0, y, width: 6.0, height })
    + [y, y + height].map(at => BoundingBox { x, y: at - 3.0, width, height: 6.0 })
}

fn expect_labels_clear(tab: BrowserTab) {
  lines = outline_on(tab)
  for label in tab.bounding_boxes(css(".plan-inside .ruler:not(.gone)")) {
    expect not lines.any(line => line.overlaps(label))
  }
}

test "the dashed outline doesn't run through the numbers while one column is tucked" {
  tab = open_tab("/")
  tab.set_reduced_motion(true)
  play_with_tassels(tab, "G")
  expect_labels_clear(tab)
}

test "at every size, each label is clear of the outline and the house, and in line with its strip" {
  set_time_limit(3m)
  tab = open_tab("/")
  tab.set_reduced_motion(true)
  tab.click("Six Paces")
  for cord in "D E F G H I 4 5 6 7 8 9 D E F G H I 4 5 6 7 8 9".words() {
    play_with_tassels(tab, cord)
    expect_labels_clear(tab)
    walls = tab.bounding_box(css(".plan-inside .outer-wall"))
    labels = tab.bounding_boxes(css(".plan-inside .ruler:not(.gone)"))
    expect not labels.any(label => label.overlaps(walls))

    corner = tab.bounding_box(css(".plan-inside [data-cell=L12]"))
    (letter, number) =
      (css(".plan-inside .ruler", text: "L"), css(".plan-inside .ruler", text: "12"))
    expect corner.x < tab.bounding_box(letter).x < corner.x + corner.width
    expect corner.y < tab.bounding_box(number).y < corner.y + corner.height
  }
}
