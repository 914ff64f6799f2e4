import random
import ./flaws { sketch_of }
import ./street { puzzles }
import ./testing/samples { at, bare_house, cell, cells_of, narrow_door, play, random_move, strip }

fn objection(subject: Kind?, obstacle: Obstacle, in_the_way: List<Placing>) -> Objection {
  Objection { subject, obstacle, in_the_way }
}

fn objection_to(change: fn(edit Design) fails Objection) -> Objection? {
  var design = narrow_door()
  change(edit design) catch refusal {
    expect design == narrow_door()
    return refusal
  }

  none
}

test "an edit that would misplace something names it, and every piece in the way" {
  (piano, cat, sofa) = (at(:piano, "D3"), at(:cat, "K2"), at(:sofa, "L3", is_turned: true))
  for tile in [Tile.wall, Tile.shelves, Tile.hearth] {
    expect objection_to(it => it.paint(cell("E4"), tile)) == objection(Kind.piano, :wall, [piano])
    expect objection_to(it => it.paint(cell("B3"), tile)) == objection(none, :wall, [])
  }

  expect objection_to(it => it.place(at(:fern, "D3"))) == objection(Kind.fern, :furniture, [piano])
  expect objection_to(it => it.place(at(:bed, "J2")))
    == objection(Kind.bed, :furniture, [cat, sofa])
  expect objection_to(it => it.place(at(:bed, "K3"))) == objection(Kind.bed, :outside, [sofa])
  expect objection_to(it => it.place(at(:bench, "A3"))) == objection(Kind.bench, :mover, [])
  expect objection_to(it => it.place(at(:bench, "F2"))) == objection(Kind.bench, :wall, [])
  expect objection_to(it => it.shift(sofa, at(:sofa, "L3"))) == objection(Kind.sofa, :outside, [])
  expect objection_to(it => it.put_mover(cell("E3"))) == objection(none, :furniture, [piano])
  expect objection_to(it => it.put_mover(cell("G1"))) == objection(none, :wall, [])
  expect objection_to(it => it.put_mover(Cell { column: -1, row: 0 }))
    == objection(none, :outside, [])
}

test "a floor can be painted under a piece, and a piece moved onto its own squares" {
  expect objection_to(it => it.paint(cell("E4"), :floor(:bath))) is none
  expect objection_to(it => it.shift(at(:piano, "D3"), at(:piano, "E4"))) is none
}

test "a house takes 30 pieces, which can still be moved, and not 31" {
  var design = Design.bare()
  for i in 0..30 {
    design.place(Placing { kind: :fern, column: i % 12, row: i / 12 })
  }

  expect design.place(at(:cat, "A9")) fails Objection { obstacle: :too_many, .. }
  design.shift(at(:fern, "A1"), at(:fern, "A9"))
  expect design.pieces.size == 30 and design.pieces.last() == at(:fern, "A9")
  expect Design.checked(design.plan, design.pieces + [at(:cat, "B9")], design.mover) is none
}

test "each of the nine is the same design when it's built backward from bare hall" {
  for puzzle in puzzles {
    start = puzzle.house()
    var design = Design.bare()
    design.put_mover(start.mover)
    design.put_door(start.plan.door)
    for cord in start.plan.cords.reversed() { design.toggle_cord(cord) }
    for piece in start.pieces.reversed() { design.place(piece.placing()) }
    for i, tile in start.plan.tiles { design.paint(Cell { column: i % 12, row: i / 12 }, tile) }
    expect Design.copy_of(start) == design
  }
}

test "a cord that's taken away and hung again leaves the same design" {
  var design = narrow_door()
  for label in ["8", "G", "A"] { design.toggle_cord(strip(label)) }
  expect design.plan.cords == [strip("A"), strip("8")]
  for label in ["8", "G", "A"] { design.toggle_cord(strip(label)) }
  expect design == narrow_door()
}

test "a piece across a seam can't be copied, even where it would fit if it were drawn together" {
  var house = bare_house("bench@B1 piano@B3", mover: "A1")
  play(edit house, "D e")
  expect cells_of(house, 0) == "C1 E1" and Design.copy_of(house) is none
  play(edit house, "e")
  expect Design.copy_of(house)?.pieces == [at(:bench, "E1"), at(:piano, "B3")]

  play(edit house, "5 sws")
  expect cells_of(house, 1) == "B4 C4 B6 C6" and Design.copy_of(house) is none
}

test "what's tucked away is copied on its true squares, but a mover in the garden isn't" {
  var house = bare_house("sofa@B12", mover: "A12")
  play(edit house, "E 12 e")
  expect cells_of(house, 0) == "C12 D12 E12" and house.snag(strip("12")) is not none
  expect Design.copy_of(house)?.pieces == [at(:sofa, "C12")]
  expect Design.copy_of(house)?.mover == cell("B12")
  play(edit house, "ww")
  expect not house.mover.is_in_house() and Design.copy_of(house) is none
}

// Its squares touch if they fill the box from its first to its last.
fn has_a_gap(piece: furniture.Piece) -> Bool {
  (first, last) = (piece.parts[0].cell, piece.parts[piece.parts.size - 1].cell)
  (last.column - first.column + 1) * (last.row - first.row + 1) != piece.parts.size
}

test "after any play, a copy has everything just where it stands, or else none could" (seed: u32) {
  var house = bare_house("piano@G9 bench@D11 sofa@E7| armchair@G12 trunk@H11", mover: "F10")
  var rng = random.new(seed)
  for _ in 0..120 {
    _ = samples.make(edit house, random_move(edit rng)) catch _ { continue }
    copied = Design.copy_of(house)
    expect (copied is none) == (not house.mover.is_in_house() or house.pieces.any(has_a_gap))
    drawn = sketch_of(copied else continue)
    expect drawn.mover == house.mover and drawn.pieces.size == 5
    expect house.pieces.all(piece => drawn.pieces.has(piece))
  }
}
