import ./samples { cell, strip }
import ./street { puzzles }

pub fn narrow_door() -> Design {
  Design.copy_of(puzzles[0].house()) else panic("the first house can't be copied")
}

pub fn at(kind: Kind, corner: Str, is_turned: Bool = false) -> Placing {
  Placing { kind, column: cell(corner).column, row: cell(corner).row, is_turned }
}

fn objection(subject: Kind?, obstacle: Obstacle, in_the_way: List<Placing>) -> Objection {
  Objection { subject, obstacle, in_the_way }
}

fn objection_to(change: fn(edit Design) fails Objection) -> Objection? {
  var design = narrow_door()
  change(edit design) catch refusal {
    expect design == narrow_door()
    return refusal
  }

  none
}

test "an edit that would misplace something names it, and every piece in the way" {
  (piano, cat, sofa) = (at(:piano, "D3"), at(:cat, "K2"), at(:sofa, "L3", is_turned: true))
  for tile in [Tile.wall, Tile.shelves, Tile.hearth] {
    expect objection_to(it => it.paint(cell("E4"), tile)) == objection(Kind.piano, :wall, [piano])
    expect objection_to(it => it.paint(cell("B3"), tile)) == objection(none, :wall, [])
  }

  expect objection_to(it => it.place(at(:fern, "D3"))) == objection(Kind.fern, :furniture, [piano])
  expect objection_to(it => it.place(at(:bed, "J2")))
    == objection(Kind.bed, :furniture, [cat, sofa])
  expect objection_to(it => it.place(at(:bed, "K3"))) == objection(Kind.bed, :outside, [sofa])
  expect objection_to(it => it.place(at(:bench, "A3"))) == objection(Kind.bench, :mover, [])
  expect objection_to(it => it.place(at(:bench, "F2"))) == objection(Kind.bench, :wall, [])
  expect objection_to(it => it.shift(sofa, at(:sofa, "L3"))) == objection(Kind.sofa, :outside, [])
  expect objection_to(it => it.put_mover(cell("E3"))) == objection(none, :furniture, [piano])
  expect objection_to(it => it.put_mover(cell("G1"))) == objection(none, :wall, [])
  expect objection_to(it => it.put_mover(Cell { column: -1, row: 0 }))
    == objection(none, :outside, [])
}

test "a floor can be painted under a piece, and a piece moved onto its own squares" {
  expect objection_to(it => it.paint(cell("E4"), :floor(:bath))) is none
  expect objection_to(it => it.shift(at(:piano, "D3"), at(:piano, "E4"))) is none
}

test "a house takes 30 pieces, which can still be moved, and not 31" {
  var design = Design.bare()
  for i in 0..30 {
    design.place(Placing { kind: :fern, column: i % 12, row: i / 12 })
  }

  expect design.place(at(:cat, "A9")) fails Objection { obstacle: :too_many, .. }
  design.shift(at(:fern, "A1"), at(:fern, "A9"))
  expect design.pieces.size == 30 and design.pieces.last() == at(:fern, "A9")
  expect Design.checked(design.plan, design.pieces + [at(:cat, "B9")], design.mover) is none
}

test "each of the nine is the same design when it's built backward from bare hall" {
  for puzzle in puzzles {
    start = puzzle.house()
    var design = Design.bare()
    design.put_mover(start.mover)
    design.put_door(start.plan.door)
    for cord in start.plan.cords.reversed() { design.toggle_cord(cord) }
    for piece in start.pieces.reversed() { design.place(piece.placing()) }
    for i, tile in start.plan.tiles { design.paint(Cell { column: i % 12, row: i / 12 }, tile) }
    expect Design.copy_of(start) == design
  }
}

test "a cord that's taken away and hung again leaves the same design" {
  var design = narrow_door()
  for label in ["8", "G", "A"] { design.toggle_cord(strip(label)) }
  expect design.plan.cords == [strip("A"), strip("8")]
  for label in ["8", "G", "A"] { design.toggle_cord(strip(label)) }
  expect design == narrow_door()
}
