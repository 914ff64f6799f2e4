// Measures where the browser has put things on both plans, and compares that with a House that's
// kept here. The places are worked out afresh, with nothing from layout.stet.
import test_tabs { BrowserTab, css }
import ./folds { Side }
import ./furniture { Piece }
import ./grid { Axis, Cell, Strip }
import ./house { Bump, House, Snag }
import ./moves { Move }
import ./testing/playing { move_with_tassel }
import ./testing/samples

// These are in a plan's units, of which a pace has 40, from the corner of the full house.
data Edges { west: Int, north: Int, east: Int, south: Int }

// A picture stops a little short of the edges of its squares, so it's measured to half a pace.
const roughly = 20
const closely = 2

data Survey { tab: BrowserTab, house: House, side: Side }

// Where everything that matches is on the screen, unless it has been shrunk to nothing.
fn Survey.measure(self, selector: Str, to_nearest: Int) -> List<Edges> {
  plan = ".plan-{@side.name}"
  boxes = @tab.bounding_boxes(css("{plan} .ground, {plan} {selector}"))
  sheet = boxes[0]
  boxes[1..].filter(box => box.width > 0.0 and box.height > 0.0).map(box => Edges {
    west: units((box.x - sheet.x) / sheet.width, to_nearest),
    north: units((box.y - sheet.y) / sheet.height, to_nearest),
    east: units((box.x + box.width - sheet.x) / sheet.width, to_nearest),
    south: units((box.y + box.height - sheet.y) / sheet.height, to_nearest),
  })
}

// A sheet is 632 units across, with a margin of 76.
fn units(fraction: F64, to_nearest: Int) -> Int {
  steps = ((fraction * 632.0 - 76.0) / F64(to_nearest)).round()
  (steps.to_int() else panic("a sheet has no size")) * to_nearest
}

// Where a line should start. Inside, each tucked strip draws the rest half a pace toward it.
fn Survey.start_of(self, axis: Axis, line: Int) -> Int {
  var start = 40 * line
  for other in 0..12 {
    if @side == :inside and @house.folds.is_tucked(Strip { axis, line: other }) {
      start += if other < line { -20 } else { 20 }
    }
  }

  start
}

fn Survey.block(self, west: Int, north: Int, east: Int, south: Int) -> Edges {
  Edges {
    west: @start_of(:column, west),
    north: @start_of(:row, north),
    east: @start_of(:column, east + 1),
    south: @start_of(:row, south + 1),
  }
}

// It's none if this plan should leave the square out.
fn Survey.square(self, cell: Cell) -> Edges? {
  edges = @block(cell.column, cell.row, cell.column, cell.row)
  is_in_garden = min(cell.column, cell.row) < 0 or max(cell.column, cell.row) > 11
  is_tucked = edges.west == edges.east or edges.north == edges.south
  if is_tucked or (is_in_garden and @side == :inside) { none } else { edges }
}

// Each square of a piece is a window on its whole picture, and the browser measures the picture.
fn Survey.pictures(self, piece: Piece) -> List<Edges> {
  last = piece.parts[piece.parts.size - 1]
  piece.parts.filter_map(part => {
    square = try @square(part.cell)
    Edges {
      west: square.west - 40 * part.across,
      north: square.north - 40 * part.down,
      east: square.east + 40 * (last.across - part.across),
      south: square.south + 40 * (last.down - part.down),
    }
  })
}

fn Survey.check_contents(self) {
  expect @measure(".part", roughly) == @house.pieces.flat_map(piece => @pictures(piece))
  expect @measure(".mover", roughly) == [@house.mover].filter_map(cell => @square(cell))
}

fn Survey.check_floors(self) {
  cells = List.filled_by(144, i => Cell { column: i % 12, row: i / 12 })
  expect @measure(".square", closely) == cells.filter_map(cell => @square(cell))
}

fn Survey.check_rings(self, culprits: [Int]) {
  var rings = List<Edges>(), tags = List<Text>()
  for index in culprits {
    piece = @house.pieces[index]
    squares = piece.parts.filter_map(part => @square(part.cell))
    if squares.is_empty() { continue }

    last = squares[squares.size - 1]
    rings.push(Edges { ..squares[0], east: last.east, south: last.south })
    tags.push(piece.kind.noun())
  }

  expect @measure(".culprit .ring", closely) == rings
  if rings.is_empty() { return }

  // Each ring has its piece's name just above it.
  expect @tab.texts(css(".plan-{@side.name} .culprit")) == tags
  expect @measure(".culprit .tag", 1).map(tag => ((tag.west + tag.east) / 2, tag.south))
    == rings.map(ring => ((ring.west + ring.east) / 2, ring.north - 1))
}

fn Survey.check_mark(self, strip: Strip) {
  expected = match strip.axis {
    :column => @block(strip.line, 0, strip.line, 11)
    :row => @block(0, strip.line, 11, strip.line)
  }

  expect @measure(".strip-mark", roughly) == [expected]
}

// Opens a house with nothing in motion, so that it can be measured at once after each move.
pub fn begin(tab: BrowserTab, title: Str, house: House) {
  tab.set_reduced_motion(true)
  tab.click(title)
  for side in Side.all {
    survey = Survey { tab, house, side }
    survey.check_floors()
    survey.check_contents()
    survey.check_rings([])
  }
}

// Makes a move on the page and in `house`, and compares them. Returns the pieces that stopped it.
pub fn make(tab: BrowserTab, edit house: House, move: Move) -> ignorable List<Int> {
  var culprits = List<Int>(), is_refused = false
  move_with_tassel(tab, move)
  samples.make(edit house, move) catch refusal {
    is_refused = true
    match refusal {
      Snag(:furniture(indexes)) => culprits = indexes
      Bump(:stuck(index)) => culprits = [index]
      else => {}
    }
  }

  for side in Side.all {
    survey = Survey { tab, house, side }
    survey.check_contents()
    survey.check_rings(culprits)
    if move is :pull(strip) {
      if is_refused { survey.check_mark(strip) } else { survey.check_floors() }
    }
  }

  culprits
}
