import ./testing/samples { bare_house, cell, cells_of, play, strip }

test "a strip takes what's in it, and gives it back in the same place" {
  var house = bare_house("piano@A1 bench@D5", mover: "H5")
  before = copy house
  house.pull(strip("5"))
  expect not house.folds.is_inside(cell("D5")) and not house.folds.is_inside(house.mover)
  house.pull(strip("5"))
  expect house == before
}

test "a strip can't be tucked through furniture, and each piece in its way is named" {
  var house = bare_house("piano@C1 armchair@D4 sofa@B6 bench@D8| trunk@E11")
  expect house.pull(strip("D")) fails Snag.furniture([0, 2])
  expect house.snag(strip("B")) == Snag.furniture([2])
  expect house.snag(strip("A")) is none and house.snag(strip("G")) is none
  expect not house.folds.is_tucked(strip("D"))
}

test "a piece that's tucked away still can't be cut by a strip that runs the other way" {
  var house = bare_house("bench@D5")
  house.pull(strip("5"))
  expect house.pull(strip("E")) fails Snag.furniture([0])
}

test "a seventh strip in one direction is refused" {
  var house = bare_house("")
  for label in "A B C D E F 1".words() { house.pull(strip(label)) }
  expect house.pull(strip("G")) fails Snag.too_small
}

test "a refusal names all the pieces in the way, however many there are" {
  var house = bare_house("bench@C1 sofa@B2 trunk@D3 piano@C4 fern@D6 bed@B7 dining_table@D9")
  expect house.pull(strip("D")) fails Snag.furniture([0, 1, 2, 3, 5, 6])
}

test "a missing cord is reported first, then the size of the house, and then the furniture" {
  var house = bare_house("piano@A1", cords: "B D E F G H I")
  play(edit house, "D E F G H I")
  expect house.pull(strip("A")) fails Snag.no_cord
  expect house.pull(strip("B")) fails Snag.too_small
  play(edit house, "I")
  expect house.pull(strip("A")) fails Snag.no_cord
  expect house.pull(strip("B")) fails Snag.furniture([0])
}

test "only a strip with a cord can be pulled" {
  expect bare_house("", cords: "C").snag(strip("3")) == Snag.no_cord
}

test "each kind of piece takes up its own squares, whichever way it's turned" {
  house = bare_house("piano@A1 dining_table@C1 bed@E1 bed@H1| sofa@A4 sofa@D4| bench@E4 trunk@G4|")
  expect List.filled_by(house.pieces.size, index => cells_of(house, index)) == [
    "A1 B1 A2 B2", "C1 D1 C2 D2", "E1 F1 G1 E2 F2 G2", "H1 I1 H2 I2 H3 I3",
    "A4 B4 C4", "D4 D5 D6", "E4 F4", "G4 G5",
  ]
  expect samples.try_house("piano@L1") is none and samples.try_house("sofa@A11|") is none
}

test "a house that breaks a rule can't be built" {
  expect samples.try_house("piano@A1 armchair@B2") is none
  expect samples.try_house("piano@K11", mover: "L12") is none
  expect samples.try_house("piano@A1", walls: "B2") is none
  expect samples.try_house("", walls: "C1 C12") is none
  expect samples.try_house("", walls: "C1") is not none
}

test "a piano is pushed straight across a seam, and stops it from being restored on the way" {
  var house = bare_house("piano@B1", mover: "A1", walls: "D1 D2 E1 E2")
  expect house.step(:east) fails Bump.stuck(0)
  play(edit house, "D E e")
  expect cells_of(house, 0) == "C1 F1 C2 F2"
  expect house.snag(strip("D")) == Snag.furniture([0])
  expect house.snag(strip("E")) == Snag.furniture([0])
  play(edit house, "e D E")
  expect cells_of(house, 0) == "F1 G1 F2 G2" and house.mover == cell("C1")
}

test "one piece can't push another, and the cat can't be pushed at all" {
  var house = bare_house("armchair@C2 fern@D2 cat@B3", mover: "B2")
  expect house.step(:east) fails Bump.stuck(0)
  expect house.step(:south) fails Bump.stuck(2)
}

test "a tucked piece is pushed from the garden, and comes back where it was left" {
  var house = bare_house("bench@K11", mover: "F12")
  play(edit house, "11 s eeeeeee nn www")
  expect cells_of(house, 0) == "H11 I11"
  play(edit house, "11")
  expect house.folds.is_inside(house.mover) and house.mover == cell("J11")
}

test "a window is shut until its strip is tucked, and furniture can't leave by it" {
  var house = bare_house("armchair@A2", mover: "A3")
  expect house.step(:west) fails Bump.wall
  play(edit house, "3 w e 3 en 2")
  expect house.step(:west) fails Bump.stuck(0)
}

test "the front door opens on the last row that's inside" {
  var house = bare_house("", mover: "F11")
  play(edit house, "12 s")
  expect house.mover == house.plan.doorstep()
  play(edit house, "n")
  expect house.mover == cell("F11")
}

test "a strip can't be restored while a piece in it is half in another tucked strip" {
  var house = bare_house("bench@B5", mover: "A5")
  play(edit house, "5 D e")
  expect cells_of(house, 0) == "C5 D5"
  expect house.snag(strip("5")) == Snag.furniture([0])
}

test "a strip can't be tucked while a piece in it lies across a seam" {
  var house = bare_house("bench@B5", mover: "A5")
  play(edit house, "D e")
  expect cells_of(house, 0) == "C5 E5"
  expect house.snag(strip("5")) == Snag.furniture([0])
}

test "a house is finished only with the whole piano in the parlor, and no row or column tucked" {
  var house = bare_house("piano@B1 bench@E2", mover: "A1", parlor: "D1 E1 F1 G1 D2 E2 F2 G2")
  play(edit house, "e")
  expect not house.is_piano_in_parlor() and not house.is_finished()

  house = bare_house("piano@C1", mover: "B1", parlor: "D1 E1 D2 E2")
  play(edit house, "L 12 e")
  expect house.is_piano_in_parlor() and not house.is_finished()
  play(edit house, "L")
  expect not house.is_finished()
  play(edit house, "12")
  expect house.is_finished()
  play(edit house, "e")
  expect not house.is_finished()
}
