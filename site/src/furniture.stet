// Pieces of furniture, and what it means for one to be whole.
import ./folds { Folds }
import ./grid { Cell, Direction, Line, Strip, paces }

pub table Kind | length: Line | depth: Line {
  piano        | 2            | 2
  dining_table | 2            | 2
  bed          | 3            | 2
  sofa         | 3            | 1
  bench        | 2            | 1
  trunk        | 2            | 1
  armchair     | 1            | 1
  fern         | 1            | 1
  cat          | 1            | 1
}

pub fn Kind.noun(self) -> Text { @name.replace("_", " ") }

// Where a piece is put in a house that has nothing tucked, by its north-west corner. That may be
// anywhere, since it's also what's asked for before it's known to fit.
pub data Placing { kind: Kind, column: Int, row: Int, is_turned: Bool = false }

pub fn Placing.width(self) -> Line {
  if @is_turned { @kind.depth } else { @kind.length }
}

pub fn Placing.height(self) -> Line {
  if @is_turned { @kind.length } else { @kind.depth }
}

pub fn Placing.covers(self, cell: Cell) -> Bool {
  @column <= cell.column < @column + @width() and @row <= cell.row < @row + @height()
}

pub fn Placing.overlaps(self, other: Placing) -> Bool {
  @column < other.column + other.width()
    and other.column < @column + @width()
    and @row < other.row + other.height()
    and other.row < @row + @height()
}

pub fn Placing.is_in_house(self) -> Bool {
  0 <= @column <= paces - @width() and 0 <= @row <= paces - @height()
}

// One square pace of a piece. `across` and `down` say which, from the piece's north-west corner.
pub data Part { across: Line, down: Line, cell: Cell }

// Each part has its own true cell, since a piece that stands across a seam has tucked strips
// between its parts. A piece that's turned has its length from north to south.
pub type Piece {
  pub readonly kind: Kind,
  pub readonly is_turned: Bool,
  pub readonly parts: List<Part>,
}
  // It's a full rectangle of its kind's size, with its parts in reading order.
  claim @parts.size == @width() * @height()
  claim every i, part in @parts {
    part.across < @width() and part.down < @height() and part.down * @width() + part.across == i
  }

fn Piece.width(self) -> Line {
  if @is_turned { @kind.depth } else { @kind.length }
}

fn Piece.height(self) -> Line {
  if @is_turned { @kind.length } else { @kind.depth }
}

// Reads a list such as "piano@C3 sofa@F6|", which gives each piece's north-west corner in a house
// that has nothing tucked. A "|" marks a piece that's turned.
pub fn parse(list: Str) -> List<Piece>? {
  var pieces = List<Piece>()
  for word in list.words() {
    (name, some(place)) = word.cut('@') else return none
    (corner, mark) = place.cut('|')
    Cell { column, row } = try Cell.parse(corner)
    kind = try Kind.from_name(name)
    pieces.push(try Placing { kind, column, row, is_turned: mark is not none }.piece())
  }

  pieces
}

// It's none if any of it would be outside the house.
pub fn Placing.piece(self) -> Piece? {
  claim (result is not none) == @is_in_house()
  claim if result is some(piece) { piece.placing() == self }
  claim if result is some(piece) {
    piece.is_whole(Folds {}) and every cell: Cell { piece.covers(cell) == @covers(cell) }
  }

  if not @is_in_house() { return none }
  var parts = List<Part>()
  for down in 0..@height() {
    for across in 0..@width() {
      parts.push(Part { across, down, cell: Cell { column: @column + across, row: @row + down } })
    }
  }

  Piece { kind: @kind, is_turned: @is_turned, parts }
}

pub fn Piece.placing(self) -> Placing {
  Placing { kind: @kind, column: @corner().column, row: @corner().row, is_turned: @is_turned }
}

pub fn Piece.covers(self, cell: Cell) -> Bool { @parts.any(part => part.cell == cell) }

pub fn Piece.overlaps(self, other: Piece) -> Bool { @parts.any(part => other.covers(part.cell)) }

// Whether all of the piece is on one side, and in its proper shape to someone who's there.
pub fn Piece.is_whole(self, folds: Folds) -> Bool {
  @parts.all(a => @parts.all(b => {
    folds.spot_of(b.cell) == folds.spot_of(a.cell).shifted(b.across - a.across, b.down - a.down)
  }))
}

// Whether it has tucked strips between its parts, so that restoring them would cut it in two.
pub fn Piece.is_across_a_seam(self) -> Bool { not @is_whole(Folds {}) }

// Whether the strip runs through the piece. One that lies wholly within the strip isn't crossed.
pub fn Piece.is_crossed_by(self, strip: Strip) -> Bool {
  @parts.any(a => @parts.any(b => {
    (first, last) = (a.cell.line(strip.axis), b.cell.line(strip.axis))
    first < last and first <= strip.line <= last
  }))
}

// The piece after one pace, whatever is in its way. It's none if its side has no such place.
pub fn Piece.moved(self, folds: Folds, direction: Direction) -> Piece? {
  claim (result is none) == @parts.any(part => folds.neighbor(part.cell, direction) is none)
  claim if result is some(after) { after.is_one_pace_from(self, folds, direction) }
  claim if result is some(after) and @is_whole(folds) { after.is_whole(folds) }

  var parts = List<Part>()
  for part in @parts {
    parts.push(Part { ..part, cell: try folds.neighbor(part.cell, direction) })
  }

  Piece { kind: @kind, is_turned: @is_turned, parts }
}

pub fn Piece.corner(self) -> Cell { @parts[0].cell }

// The piece with its north-west corner on this cell. It's none if that side has no room for it.
pub fn Piece.placed_at(self, corner: Cell, folds: Folds) -> Piece? {
  claim every piece: Piece {
    (result == piece)
      == ((piece.kind, piece.is_turned) == (@kind, @is_turned)
        and piece.corner() == corner
        and piece.is_whole(folds))
  }

  spot = folds.spot_of(corner)
  var parts = List<Part>()
  for part in @parts {
    parts.push(Part { ..part, cell: try folds.cell_at(spot.shifted(part.across, part.down)) })
  }

  Piece { kind: @kind, is_turned: @is_turned, parts }
}

pub spec fn Piece.is_one_pace_from(
  self,
  before: Piece,
  folds: Folds,
  direction: Direction,
) -> Bool {
  @kind == before.kind
    and @is_turned == before.is_turned
    and @parts.size == before.parts.size
    and every i, part in @parts {
      was = before.parts[i]
      (part.across, part.down) == (was.across, was.down)
        and folds.spot_of(part.cell)
          == folds.spot_of(was.cell).shifted(direction.across, direction.down)
    }
}
