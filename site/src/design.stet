// A house as it's being built: its squares, furniture, mover, door and cords. Other files can
// change one only by the functions here, so its claims hold whatever the page does.
import ./floor_plan { FloorPlan, Tile }
import ./folds { Folds, Spot }
import ./furniture { Kind, Piece, Placing }
import ./grid { Cell, Line, Strip, paces }
import ./house { House }

part proofs/design

pub const most_pieces = 30

pub type Design {
  pub readonly plan: FloorPlan,
  pub readonly pieces: List<Placing>,
  pub readonly mover: Cell,
}
  claim @pieces.size <= most_pieces
  // Nothing is ever in a wall, outside the house or on something else.
  claim @plan.is_floor(@mover)
  claim every piece in @pieces { stands_on_floor(piece, @plan) and not piece.covers(@mover) }
  claim are_apart(@pieces)
  // The pieces and the cords have one order, so `==` doesn't depend on how a house was built.
  claim are_in_order(@pieces, @plan.cords)

pub type Obstacle = too_many | outside | wall | furniture | mover

// Why an edit is refused. The subject is the piece that would be misplaced, or none for the mover.
pub data Objection { subject: Kind?, obstacle: Obstacle, in_the_way: List<Placing> }

spec fn Objection.names_all(self, design: Design, is_in_the_way: fn(Placing) -> Bool) -> Bool {
  every piece: Placing {
    @in_the_way.has(piece) == (design.pieces.has(piece) and is_in_the_way(piece))
  }
}

fn stands_on_floor(piece: Placing, plan: FloorPlan) -> Bool {
  piece.is_in_house() and every row in piece.row..piece.row + piece.height() {
    every column in piece.column..piece.column + piece.width() {
      plan.is_floor(Cell { column, row })
    }
  }
}

fn are_apart(pieces: [Placing]) -> Bool {
  every i, a in pieces {
    every j, b in pieces { i == j or not a.overlaps(b) }
  }
}

// Pieces are in reading order, by their corners.
fn rank(piece: Placing) -> Int { piece.row * paces + piece.column }

fn are_in_order(pieces: [Placing], cords: [Strip]) -> Bool {
  (every j in 0..pieces.size {
    every i in 0..j { rank(pieces[i]) < rank(pieces[j]) }
  })
    and every j in 0..cords.size {
      every i in 0..j { cords[i].number() < cords[j].number() }
    }
}

pub fn Design.bare() -> Design {
  plan = FloorPlan { tiles: List.filled(paces * paces, Tile.floor(:hall)), door: 5, cords: [] }
  Design { plan, pieces: [], mover: Cell { column: plan.door, row: paces - 1 } }
}

// The pieces and the cords may be in any order. It's none if they break a rule.
pub fn Design.checked(take plan: FloorPlan, take pieces: List<Placing>, mover: Cell) -> Design? {
  claim every design: Design {
    if (design.plan, design.pieces, design.mover) == old (plan, pieces, mover) { result == design }
  }

  claim if result is some(design) { is_permutation(design.pieces, old pieces) }
  claim (result is not none)
    == old (pieces.size <= 30
      and has_no_cord_twice(plan)
      and plan.is_floor(mover)
      and are_apart(pieces)
      and every piece in pieces { stands_on_floor(piece, plan) and not piece.covers(mover) })

  if pieces.size > most_pieces or not pieces.all(piece => piece.is_in_house()) { return none }
  pieces.sort_by(piece => rank(piece))
  plan.cords.sort_by(cord => cord.number())
  is_sound = plan.is_floor(mover)
    and pieces.all(piece => stands_on_floor(piece, plan) and not piece.covers(mover))
    and are_apart(pieces)
    and are_in_order(pieces, plan.cords)
  if is_sound { Design { plan, pieces, mover } } else { none }
}

// The house as it stands, with every strip restored. It's none if no design could match it.
pub fn Design.copy_of(house: House) -> Design? {
  claim if result is some(design) {
    (design.plan.tiles, design.plan.door, design.mover)
        == (house.plan.tiles, house.plan.door, house.mover)
      and every strip: Strip { design.plan.cords.has(strip) == house.plan.cords.has(strip) }
  }

  // No piece is added, lost, turned or moved by so much as a square.
  claim if result is some(design) {
    design.pieces.size == house.pieces.size
      and (every piece in house.pieces {
        any it in design.pieces { stands_as(it, piece) }
      })
      and every it in design.pieces {
        any piece in house.pieces { stands_as(it, piece) }
      }
  }

  // A house that could have been built is refused only for the garden, or for a piece with a gap.
  claim if house.pieces.size <= 30 and has_no_cord_twice(house.plan) {
    (result is not none)
      == (house.mover.is_in_house() and every piece in house.pieces { has_no_gap(piece) })
  }

  prove every piece in house.pieces {
    piece.is_across_a_seam() == not has_no_gap(piece)
      and if has_no_gap(piece) {
        piece.placing().is_in_house() and stands_as(piece.placing(), piece)
      }
  } by {
    a_piece_with_no_gap_is_its_placing(piece)
  }

  // A placing has only its corner, so it would draw such a piece together onto other squares.
  if house.pieces.any(piece => piece.is_across_a_seam()) { return none }
  placings = house.pieces.map(piece => piece.placing())
  prove every i, it in placings { it.is_in_house() and stands_as(it, house.pieces[i]) }
  prove every i, it in placings {
    stands_on_floor(it, house.plan) and not it.covers(house.mover)
  } by {
    it_stands_on_floor(it, house.pieces[i], house.plan)
  }

  prove every i, a in placings {
    every j, b in placings { i == j or not a.overlaps(b) }
  } by {
    they_overlap_alike(a, b, house.pieces[i], house.pieces[j])
  }

  Design.checked(house.plan, placings, house.mover)
}

spec fn stands_as(placing: Placing, piece: Piece) -> Bool {
  (placing.kind, placing.is_turned) == (piece.kind, piece.is_turned)
    and every cell: Cell { placing.covers(cell) == piece.covers(cell) }
}

spec fn has_no_gap(piece: Piece) -> Bool {
  corner = piece.parts[0].cell
  every part in piece.parts {
    part.cell.column == corner.column + part.across and part.cell.row == corner.row + part.down
  }
}

spec fn has_no_cord_twice(plan: FloorPlan) -> Bool {
  every i, a in plan.cords {
    every j, b in plan.cords { i == j or a != b }
  }
}

pub fn Design.piece_at(self, cell: Cell) -> Placing? {
  @pieces.first_where(piece => piece.covers(cell))
}

pub fn Design.paint(edit self, cell: Cell, tile: Tile) {
  require cell.is_in_house()
  claim fails
    == (tile is not :floor(_) and (cell == @mover or any piece in @pieces { piece.covers(cell) }))
  claim if fails { identical(self, old self) }
  claim if fails Objection(objection) { objection.names_all(old self, it => it.covers(cell)) }
  claim (@pieces, @mover, @plan.door, @plan.cords) == old (@pieces, @mover, @plan.door, @plan.cords)
  claim if succeeds {
    @plan.tiles == (old @plan.tiles).with_item_at(cell.row * 12 + cell.column, tile)
  }

  if tile is not :floor(_) {
    if @piece_at(cell) is some(piece) {
      fail Objection { subject: piece.kind, obstacle: :wall, in_the_way: [piece] }
    }

    if cell == @mover {
      fail Objection { subject: none, obstacle: :wall, in_the_way: [] }
    }
  }

  @plan.tiles[cell.row * paces + cell.column] = tile
}

fn Design.obstacle_to(self, piece: Placing) -> Obstacle? {
  claim (result is none) == (@pieces.size < 30 and @has_room_for(piece))

  if @pieces.size == most_pieces { return Obstacle.too_many }
  if not piece.is_in_house() { return Obstacle.outside }
  if @pieces.first_where(it => it.overlaps(piece)) is some(other) {
    spec shared = Cell { column: max(piece.column, other.column), row: max(piece.row, other.row) }
    prove piece.covers(shared) and other.covers(shared)
    return Obstacle.furniture
  }

  if piece.covers(@mover) { return Obstacle.mover }
  if stands_on_floor(piece, @plan) { none } else { Obstacle.wall }
}

// Whether each square of the piece is floor, with nothing on it.
spec fn Design.has_room_for(self, piece: Placing) -> Bool {
  piece.is_in_house() and every cell: Cell {
    if piece.covers(cell) {
      @plan.is_floor(cell) and cell != @mover and every other in @pieces { not other.covers(cell) }
    }
  }
}

pub fn Design.place(edit self, piece: Placing) {
  claim succeeds == old (@pieces.size < 30 and @has_room_for(piece))
  claim if fails { identical(self, old self) }
  claim if fails Objection(objection) { objection.names_all(old self, it => it.overlaps(piece)) }
  claim identical(self, Design { ..old self, pieces: @pieces })
  claim if succeeds {
    every other: Placing {
      @pieces.has(other) == (other == piece or old @pieces.has(other))
    }
  }

  if @obstacle_to(piece) is some(obstacle) {
    in_the_way = @pieces.filter(other => other.overlaps(piece))
    fail Objection { subject: piece.kind, obstacle, in_the_way }
  }

  at = @pieces.find_where(other => rank(other) > rank(piece)) else @pieces.size
  @pieces.insert(at, piece)
}

pub fn Design.remove(edit self, piece: Placing) {
  claim identical(self, Design { ..old self, pieces: @pieces })
  claim every other: Placing {
    @pieces.has(other) == (other != piece and old @pieces.has(other))
  }

  if @pieces.find(piece) is some(at) { _ = @pieces.remove(at) }
}

// Moves a piece, or turns it.
pub fn Design.shift(edit self, from: Placing, to: Placing) {
  claim if fails { identical(self, old self) }

  var shifted = copy self
  shifted.remove(from)
  shifted.place(to)
  self = shifted
}

pub fn Design.put_mover(edit self, cell: Cell) {
  claim succeeds == (@plan.is_floor(cell) and every piece in @pieces { not piece.covers(cell) })
  claim identical(self, Design { ..old self, mover: if succeeds { cell } else { old @mover } })
  claim if fails Objection(objection) { objection.names_all(old self, it => it.covers(cell)) }

  if @piece_at(cell) is some(piece) {
    fail Objection { subject: none, obstacle: :furniture, in_the_way: [piece] }
  }

  if not @plan.is_floor(cell) {
    obstacle = if cell.is_in_house() { Obstacle.wall } else { Obstacle.outside }
    fail Objection { subject: none, obstacle, in_the_way: [] }
  }

  @mover = cell
}

pub fn Design.put_door(edit self, column: Line) { @plan.door = column }

// Hangs a cord on a strip that has none, or takes its cord away.
pub fn Design.toggle_cord(edit self, strip: Strip) {
  if @plan.cords.find(strip) is some(at) {
    _ = @plan.cords.remove(at)
  } else {
    at = @plan.cords.find_where(cord => cord.number() > strip.number()) else @plan.cords.size
    @plan.cords.insert(at, strip)
  }
}

pub proof fn the_order_of_building_is_forgotten(a: Design, b: Design) {
  require (a.plan.tiles, a.plan.door, a.mover) == (b.plan.tiles, b.plan.door, b.mover)
  require every piece: Placing { a.pieces.has(piece) == b.pieces.has(piece) }
  require every strip: Strip { a.plan.cords.has(strip) == b.plan.cords.has(strip) }
  claim a == b

  same_members_sorted(a.pieces, b.pieces, (x, y) => rank(x) < rank(y))
  same_members_sorted(a.plan.cords, b.plan.cords, (x, y) => x.number() < y.number())
}
