// The ground that the house stands on, measured in paces, as it's seen from the garden.
import json { Json }

// The house is this wide and this deep from outside.
pub const paces = 12

// A row or a column of the house, counted from the north-west corner.
pub type Line = Int where 0 <= it < paces

// The garden path runs round the house, one pace beyond each wall.
pub type Coordinate = Int where -1 <= it <= paces

pub type Offset = Int where -1 <= it <= 1

pub table Direction | across: Offset | down: Offset {
  north             | 0              | -1
  south             | 0              | 1
  west              | -1             | 0
  east              | 1              | 0
}

pub Direction is Json

pub data Cell { column: Coordinate, row: Coordinate }

pub type Axis = column | row

pub spec fn Axis.other(self) -> Axis {
  if self == :column { :row } else { :column }
}

// A full row or column of the floor plan.
pub data Strip { axis: Axis, line: Line }

// The columns are numbered first, and then the rows.
pub type StripNumber = Int where 0 <= it < 2 * paces

pub fn Strip.number(self) -> StripNumber {
  if @axis == :column { @line } else { paces + @line }
}

pub fn Strip.numbered(number: StripNumber) -> Strip {
  Strip { axis: if number < paces { :column } else { :row }, line: number % paces }
}

const column_letters = "ABCDEFGHIJKL"

pub fn Cell.is_in_house(self) -> Bool { 0 <= @column < paces and 0 <= @row < paces }

// The cell's column or its row.
pub fn Cell.line(self, axis: Axis) -> Coordinate {
  match axis {
    :column => @column
    :row => @row
  }
}

pub fn Strip.has(self, cell: Cell) -> Bool { cell.is_in_house() and cell.line(@axis) == @line }

// Columns have letters and rows have numbers, as on a map.
pub fn Strip.label(self) -> Text {
  match @axis {
    :column => column_letters[@line..@line + 1]
    :row => "{@line + 1}"
  }
}

pub fn Strip.name(self) -> Text { "{@axis.name} {@label()}" }

pub fn Strip.parse(label: Str) -> Strip? {
  if label.to_int() is some(number) {
    return if 1 <= number <= paces { Strip { axis: :row, line: number - 1 } } else { none }
  }

  if label.size != 1 { return none }
  Strip { axis: :column, line: try Line.of(try column_letters.find(label[0])) }
}

// A name such as "C4". The cells of the garden have none of their own.
pub fn Cell.name(self) -> Text {
  if not @is_in_house() { return "the garden" }
  Strip { axis: :column, line: @column }.label() + Strip { axis: :row, line: @row }.label()
}

pub fn Cell.parse(name: Str) -> Cell? {
  letter = name.first_bytes(1)
  column = try Strip.parse(letter)
  row = try Strip.parse(try name.strip_prefix(letter))
  if column.axis != :column or row.axis != :row { return none }
  Cell { column: column.line, row: row.line }
}

expect Cell { column: 2, row: 3 }.name() == "C4"
expect Strip { axis: :row, line: 11 }.name() == "row 12"
expect ["", "A", "A0", "A13", "M1", "11", "AA", "é1"].all(name => Cell.parse(name) is none)

test "a cell's name leads back to it" (column: Line, row: Line) {
  cell = Cell { column, row }
  expect Cell.parse(cell.name()) == cell
}
