// A second, plain version of the rules, which shares no code with the real ones. It keeps a map
// with a number in each cell, and finds the next cell by skipping over whatever is tucked.
import random
import ./grid { Direction }
import ./house { House }
import ./testing/samples { bare_house, random_move }

type Square = (Int, Int)

data Model {
  owners: Map<Square, Int>,
  columns: List<Int> = [],
  rows: List<Int> = [],
  mover: Square,
}

const door = 5
const wall: Square = (2, 9)

fn is_garden(at: Square) -> Bool { min(at.0, at.1) < 0 or max(at.0, at.1) > 11 }

fn Model.is_hidden(self, at: Square) -> Bool { @columns.has(at.0) or @rows.has(at.1) }

fn Model.is_indoors(self, at: Square) -> Bool { not is_garden(at) and not @is_hidden(at) }

fn Model.next(self, from: Square, way: Direction) -> Square? {
  var to = (from.0 + way.across, from.1 + way.down)
  if @is_indoors(from) or (from == (door, 12) and way == :north and not @columns.has(door)) {
    while not is_garden(to) and @is_hidden(to) { to = (to.0 + way.across, to.1 + way.down) }
    return if is_garden(to) and to != (door, 12) { none } else { to }
  }

  if min(to.0, to.1) < -1 or max(to.0, to.1) > 12 or @is_indoors(to) { return none }
  is_along_strip = if way.across == 0 { @columns.has(to.0) } else { @rows.has(to.1) }
  if is_garden(from) == is_garden(to) or is_along_strip { to } else { none }
}

fn Model.squares(self, piece: Int) -> List<Square> {
  @owners.keys().filter(at => @owners.get(at) == piece)
}

fn Model.stepped(self, way: Direction) -> Model? {
  to = try @next(@mover, way)
  if to == wall { return none }
  var after = Model { ..self, mover: to }
  piece = @owners.get(to) else return after
  after.owners.retain((_, owner) => owner != piece)
  for at in @squares(piece) {
    moved = try @next(at, way)
    if moved == wall or is_garden(moved) or after.owners.has(moved) { return none }
    after.owners[moved] = piece
  }

  after
}

fn Model.pulled(self, is_column: Bool, line: Int) -> Model? {
  var after = copy self
  edit lines = if is_column { after.columns } else { after.rows }
  if lines.has(line) { lines.retain(other => other != line) } else { lines.push(line) }
  if lines.size > 6 { return none }

  for piece in @owners.values() {
    squares = @squares(piece).sorted()
    (first, last) = (squares[0], squares[squares.size - 1])
    (low, high) = if is_column { (first.0, last.0) } else { (first.1, last.1) }
    if low < high and low <= line <= high { return none }

    hidden = squares.count(at => after.is_hidden(at))
    has_gap = (last.0 - first.0 + 1) * (last.1 - first.1 + 1) != squares.size
    if hidden > 0 and (hidden < squares.size or has_gap) { return none }
  }

  after
}

test "the house agrees with the plain model, move after move" (seed: u32) {
  var house =
    bare_house("piano@G9 bench@D11 sofa@E7| armchair@G12 trunk@H11", mover: "F10", walls: "C10")
  var model = Model { owners: owners_in(house), mover: (5, 9) }
  var rng = random.new(seed)
  for _ in 0..120 {
    move = random_move(edit rng)
    expected = match move {
      :step(way) => model.stepped(way)
      :pull(cord) => model.pulled(cord.axis == :column, cord.line)
    }

    var is_allowed = true
    samples.make(edit house, move) catch _ { is_allowed = false }
    expect is_allowed == (expected is not none)
    if expected is some(after) { model = after }
    expect owners_in(house) == model.owners
    expect (Int(house.mover.column), Int(house.mover.row)) == model.mover
  }
}

fn owners_in(house: House) -> Map<Square, Int> {
  var owners = Map<Square, Int>()
  for index, piece in house.pieces {
    for part in piece.parts { owners[(part.cell.column, part.cell.row)] = index }
  }

  owners
}
