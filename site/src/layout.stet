// Where each plan draws each cell, in the units of its SVG. Both plans draw the same House, and
// this is all that differs between them.
import ./folds { Folds, Side, Spot }
import ./furniture { Piece }
import ./grid { Axis, Cell, Coordinate, Strip, paces }

pub const pace = 40
pub const full_width = paces * pace

// Each plan has this much room round the full house, for the garden or the cords.
pub const margin = 76
pub const view_width = full_width + 2 * margin

pub data Span { start: Int, size: Int }
pub data Frame { x: Int, y: Int, width: Int, height: Int }
pub data Layout { folds: Folds, side: Side }

pub fn Frame.has(self, x: Int, y: Int) -> Bool { @x <= x < @x + @width and @y <= y < @y + @height }

pub fn Frame.grown(self, by: Int) -> Frame {
  Frame { x: @x - by, y: @y - by, width: @width + 2 * by, height: @height + 2 * by }
}

fn frame(across: Span, down: Span) -> Frame {
  Frame { x: across.start, y: down.start, width: across.size, height: down.size }
}

pub fn Layout.paces_along(self, axis: Axis) -> Int {
  if @side == :inside { @folds.along(axis).extent() } else { paces }
}

// The inside plan shrinks toward its middle, so that the rooms on both sides move to meet.
fn Layout.walls_along(self, axis: Axis) -> Span {
  size = @paces_along(axis) * pace
  Span { start: (full_width - size) / 2, size }
}

// On the inside plan, a tucked line has no width, and the garden path is just beyond the wall.
pub fn Layout.span_of(self, axis: Axis, line: Coordinate) -> Span {
  if @side == :outside { return Span { start: line * pace, size: pace } }
  walls = @walls_along(axis)
  if line == -1 { return Span { start: walls.start, size: 0 } }
  if line == paces { return Span { start: walls.start + walls.size, size: 0 } }

  pleats = @folds.along(axis)
  size = if pleats.is_tucked(line) { 0 } else { pace }
  Span { start: walls.start + pleats.position_of(line) * pace, size }
}

pub fn Layout.house_frame(self) -> Frame { frame(@walls_along(:column), @walls_along(:row)) }

pub fn Layout.strip_frame(self, strip: Strip) -> Frame {
  match strip.axis {
    :column => frame(@span_of(:column, strip.line), @walls_along(:row))
    :row => frame(@walls_along(:column), @span_of(:row, strip.line))
  }
}

pub fn Layout.cell_frame(self, cell: Cell) -> Frame {
  frame(@span_of(:column, cell.column), @span_of(:row, cell.row))
}

// The outside plan shows everything, and the inside plan only what isn't tucked away.
pub fn Layout.shows(self, cell: Cell) -> Bool { @side == :outside or @folds.is_inside(cell) }

pub fn Layout.cell_under(self, x: Int, y: Int) -> Cell? {
  // Each point of a plan belongs to just the cell that's drawn there, so no two are drawn over each
  // other, and a click finds the one that the player sees.
  claim every cell: Cell { (result == cell) == @cell_frame(cell).has(x, y) }

  walls = @house_frame()
  (column, row) = ((x - walls.x).floor_div(pace), (y - walls.y).floor_div(pace))
  if @side == :inside {
    return @folds.cell_at(Spot { side: :inside, x: column, y: row })
  }

  Cell { column: try Coordinate.of(column), row: try Coordinate.of(row) }
}

pub proof fn shown_cells_are_full_size(layout: Layout, cell: Cell) {
  claim layout.shows(cell)
    == (layout.cell_frame(cell).width == pace and layout.cell_frame(cell).height == pace)
}

// The smallest frame round all of a piece.
pub fn Layout.piece_frame(self, piece: Piece) -> Frame? {
  first = @cell_frame((try piece.parts.first()).cell)
  last = @cell_frame((try piece.parts.last()).cell)
  Frame { ..first, width: last.x + last.width - first.x, height: last.y + last.height - first.y }
}

// The frame round a piece whose parts this plan shows apart.
pub fn Layout.gap_in(self, piece: Piece) -> Frame? {
  around = try @piece_frame(piece)
  if around.width * around.height > piece.parts.size * pace * pace { around } else { none }
}
