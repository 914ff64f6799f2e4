// How the two plans of the house relate. Everything has one true cell, and the strips that are
// tucked decide whether that's found inside or from the garden.
import ./grid { Axis, Cell, Coordinate, Direction, Line, Strip }
import ./pleats { Pleats }

pub data Folds { columns: Pleats = Pleats(), rows: Pleats = Pleats() }

// The outside is the garden and all the tucked strips.
pub type Side = inside | outside

// A position as it's paced out by someone on that side. Spots that differ by one are neighbors.
pub data Spot { side: Side, x: Int, y: Int }

pub fn Spot.shifted(self, across: Int, down: Int) -> Spot {
  Spot { side: @side, x: @x + across, y: @y + down }
}

pub fn Folds.along(self, axis: Axis) -> read Pleats {
  match axis {
    :column => @columns
    :row => @rows
  }
}

pub fn Folds.is_tucked(self, strip: Strip) -> Bool { @along(strip.axis).is_tucked(strip.line) }

pub fn Folds.is_inside(self, cell: Cell) -> Bool {
  cell.is_in_house() and not @columns.is_tucked(cell.column) and not @rows.is_tucked(cell.row)
}

pub fn Folds.spot_of(self, cell: Cell) -> Spot {
  if not @is_inside(cell) { return Spot { side: :outside, x: cell.column, y: cell.row } }
  Spot { side: :inside, x: @columns.position_of(cell.column), y: @rows.position_of(cell.row) }
}

pub fn Folds.cell_at(self, spot: Spot) -> Cell? {
  // The two plans agree. Each cell has one spot, and no other cell is found there.
  claim every cell: Cell { (result == cell) == (@spot_of(cell) == spot) }

  if spot.side == :inside {
    return Cell { column: try @columns.line_at(spot.x), row: try @rows.line_at(spot.y) }
  }

  cell = Cell { column: try Coordinate.of(spot.x), row: try Coordinate.of(spot.y) }
  if @is_inside(cell) { none } else { cell }
}

// The next cell on the same side. From inside, that's straight across any tucked strips.
pub fn Folds.neighbor(self, cell: Cell, direction: Direction) -> Cell? {
  // Rooms always meet across a seam, and from the garden nothing is skipped.
  claim every next: Cell {
    (result == next)
      == if @is_inside(cell) {
        @is_inside(next) and @are_facing(cell, next, direction)
      } else {
        not @is_inside(next) and are_touching(cell, next, direction)
      }
  }

  prove every next: Cell {
    if @is_inside(cell) and @is_inside(next) and @are_facing(cell, next, direction) {
      @spot_of(next) == @spot_of(cell).shifted(direction.across, direction.down)
    }
  } by {
    facing_cells_meet(self, cell, next, direction)
  }

  @cell_at(@spot_of(cell).shifted(direction.across, direction.down))
}

proof fn facing_cells_meet(folds: Folds, cell: Cell, next: Cell, direction: Direction) {
  require folds.is_inside(cell)
    and folds.is_inside(next)
    and folds.are_facing(cell, next, direction)
  claim folds.spot_of(next) == folds.spot_of(cell).shifted(direction.across, direction.down)

  axis = if direction.down == 0 { Axis.column } else { Axis.row }
  (from, to) = (cell.line(axis), next.line(axis))
  pleats.lines_meet_across_a_seam(folds.along(axis), min(from, to), max(from, to))
}

// Tucks an open strip, or restores a tucked one. It's none if the house would be too small.
pub fn Folds.toggled(self, strip: Strip) -> Folds? {
  match strip.axis {
    :column => Folds { columns: try @columns.toggled(strip.line), rows: @rows }
    :row => Folds { columns: @columns, rows: try @rows.toggled(strip.line) }
  }
}

pub spec fn are_touching(cell: Cell, next: Cell, direction: Direction) -> Bool {
  next.column == cell.column + direction.across and next.row == cell.row + direction.down
}

// Whether `next` lies straight ahead of `cell`, with nothing but tucked strips between them.
pub spec fn Folds.are_facing(self, cell: Cell, next: Cell, direction: Direction) -> Bool {
  (axis, other_axis) = if direction.down == 0 {
    (Axis.column, Axis.row)
  } else {
    (Axis.row, Axis.column)
  }

  (from, to) = (cell.line(axis), next.line(axis))
  cell.line(other_axis) == next.line(other_axis)
    and (if direction.across + direction.down > 0 { from < to } else { to < from })
    and every line: Line {
      if min(from, to) < line < max(from, to) { @along(axis).is_tucked(line) }
    }
}
