// Where each plan draws each cell, in the units of its SVG. Both plans draw the same House, and
// this is all that differs between them.
import ./folds { Folds, Side, Spot }
import ./furniture { Piece }
import ./grid { Axis, Cell, Coordinate, Direction, Strip, paces }

pub const pace = 40
pub const full_width = paces * pace

// Each plan has this much room round the full house, for the garden or the cords.
pub const margin = 76
pub const view_width = full_width + 2 * margin

// How far across a plan's sheet a position is, or how far down it.
pub fn percent(position: Int) -> F64 { F64(position + margin) * 100.0 / F64(view_width) }

pub data Span { start: Int, size: Int }
pub data Frame { x: Int, y: Int, width: Int, height: Int }
pub data Layout { folds: Folds, side: Side }

pub fn Frame.has(self, x: Int, y: Int) -> Bool { @x <= x < @x + @width and @y <= y < @y + @height }

pub spec fn Frame.encloses(self, inner: Frame) -> Bool {
  @x <= inner.x
    and @y <= inner.y
    and inner.x + inner.width <= @x + @width
    and inner.y + inner.height <= @y + @height
}

pub fn Frame.grown(self, by: Int) -> Frame {
  Frame { x: @x - by, y: @y - by, width: @width + 2 * by, height: @height + 2 * by }
}

fn frame(across: Span, down: Span) -> Frame {
  Frame { x: across.start, y: down.start, width: across.size, height: down.size }
}

pub fn Layout.paces_along(self, axis: Axis) -> Int {
  if @side == :inside { @folds.along(axis).extent() } else { paces }
}

// The inside plan shrinks toward its middle, so that the rooms on both sides move to meet.
fn Layout.walls_along(self, axis: Axis) -> Span {
  size = @paces_along(axis) * pace
  Span { start: (full_width - size) / 2, size }
}

// On the inside plan, a tucked line has no width, and the garden path is just beyond the wall.
pub fn Layout.span_of(self, axis: Axis, line: Coordinate) -> Span {
  if @side == :outside { return Span { start: line * pace, size: pace } }
  walls = @walls_along(axis)
  if line == -1 { return Span { start: walls.start, size: 0 } }
  if line == paces { return Span { start: walls.start + walls.size, size: 0 } }

  pleats = @folds.along(axis)
  size = if pleats.is_tucked(line) { 0 } else { pace }
  Span { start: walls.start + pleats.position_of(line) * pace, size }
}

pub fn Layout.house_frame(self) -> Frame { frame(@walls_along(:column), @walls_along(:row)) }

pub fn Layout.strip_frame(self, strip: Strip) -> Frame {
  match strip.axis {
    :column => frame(@span_of(:column, strip.line), @walls_along(:row))
    :row => frame(@walls_along(:column), @span_of(:row, strip.line))
  }
}

pub fn Layout.cell_frame(self, cell: Cell) -> Frame {
  frame(@span_of(:column, cell.column), @span_of(:row, cell.row))
}

// The outside plan shows everything, and the inside plan only what isn't tucked away.
pub fn Layout.shows(self, cell: Cell) -> Bool { @side == :outside or @folds.is_inside(cell) }

pub fn Layout.cell_under(self, x: Int, y: Int) -> Cell? {
  // Each point of a plan belongs to just the cell that's drawn there, so no two are drawn over each
  // other, and a click finds the one that the player sees.
  claim every cell: Cell { (result == cell) == @cell_frame(cell).has(x, y) }

  walls = @house_frame()
  (column, row) = ((x - walls.x).floor_div(pace), (y - walls.y).floor_div(pace))
  if @side == :inside {
    return @folds.cell_at(Spot { side: :inside, x: column, y: row })
  }

  Cell { column: try Coordinate.of(column), row: try Coordinate.of(row) }
}

pub proof fn shown_cells_are_full_size(layout: Layout, cell: Cell) {
  claim layout.shows(cell)
    == (layout.cell_frame(cell).width == pace and layout.cell_frame(cell).height == pace)
}

pub proof fn the_outside_plan_never_moves(folds: Folds, cell: Cell) {
  spec layout = Layout { folds, side: :outside }
  claim layout.shows(cell)
  claim layout.cell_frame(cell)
    == Frame { x: cell.column * pace, y: cell.row * pace, width: pace, height: pace }
}

pub proof fn the_inside_plan_closes_up(folds: Folds, cell: Cell, next: Cell, direction: Direction) {
  spec layout = Layout { folds, side: :inside }
  spec (here, there) = (layout.cell_frame(cell), layout.cell_frame(next))

  // It leaves out just the garden and what's tucked.
  claim layout.shows(cell)
    == (min(cell.column, cell.row) >= 0
      and max(cell.column, cell.row) < paces
      and not folds.columns.is_tucked(cell.column)
      and not folds.rows.is_tucked(cell.row))

  // None of it is ever drawn beyond the walls of the full house.
  claim Frame { x: 0, y: 0, width: 12 * pace, height: 12 * pace }.encloses(here)

  // Squares that are one step apart are drawn side by side, and the right way round.
  claim if layout.shows(cell) and folds.neighbor(cell, direction) == next {
    there.x == here.x + direction.across * pace and there.y == here.y + direction.down * pace
  }
}

pub proof fn a_strip_is_drawn_over_its_own_squares(layout: Layout, strip: Strip, cell: Cell) {
  claim if layout.shows(cell) {
    layout.strip_frame(strip).encloses(layout.cell_frame(cell)) == strip.has(cell)
  }
}

// The smallest frame round all of a piece.
pub fn Layout.piece_frame(self, piece: Piece) -> Frame {
  first = @cell_frame(piece.parts[0].cell)
  last = @cell_frame(piece.parts[piece.parts.size - 1].cell)
  Frame { ..first, width: last.x + last.width - first.x, height: last.y + last.height - first.y }
}

// Where to ring a piece that's in the way. It's none if this plan doesn't show the piece.
pub fn Layout.ring_round(self, piece: Piece) -> Frame? {
  claim if @side == :outside { result is not none }
  claim if piece.is_whole(@folds) {
    every part in piece.parts { @shows(part.cell) == (result is not none) }
  }

  // It goes round every square of the piece, and no smaller frame would.
  claim if piece.is_whole(@folds) and result is some(ring) {
    every part in piece.parts { ring.encloses(@cell_frame(part.cell)) }
  }

  claim if result is some(ring) {
    every other: Frame {
      if piece.parts.all(part => other.encloses(@cell_frame(part.cell))) { other.encloses(ring) }
    }
  }

  if piece.parts.all(part => @shows(part.cell)) { @piece_frame(piece) } else { none }
}

// The frame round a piece whose parts this plan shows apart.
pub fn Layout.gap_in(self, piece: Piece) -> Frame? {
  around = @piece_frame(piece)
  if around.width * around.height > piece.parts.size * pace * pace { around } else { none }
}
