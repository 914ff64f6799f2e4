import ./samples { bare_house, cell, strip }

test "a strip takes what's in it, and gives it back in the same place" {
  var house = bare_house("piano@A1 bench@D5", mover: "H5")
  before = copy house
  house.pull(strip("5"))
  expect not house.folds.is_inside(cell("D5")) and not house.folds.is_inside(house.mover)
  house.pull(strip("5"))
  expect house == before
}

test "a strip can't be tucked through furniture, and each piece in its way is named" {
  var house = bare_house("piano@C1 armchair@D4 sofa@B6 bench@D8| trunk@E11")
  expect house.pull(strip("D")) fails Snag.furniture([0, 2])
  expect house.snag(strip("B")) == Snag.furniture([2])
  expect house.snag(strip("A")) is none and house.snag(strip("G")) is none
  expect not house.folds.is_tucked(strip("D"))
}

test "a piece that's tucked away still can't be cut by a strip that runs the other way" {
  var house = bare_house("bench@D5")
  house.pull(strip("5"))
  expect house.pull(strip("E")) fails Snag.furniture([0])
}

test "a seventh strip in one direction is refused" {
  var house = bare_house("")
  for label in "A B C D E F 1".words() { house.pull(strip(label)) }
  expect house.pull(strip("G")) fails Snag.too_small
}

test "only a strip with a cord can be pulled" {
  expect bare_house("", cords: "C").snag(strip("3")) == Snag.no_cord
}

test "a house that breaks a rule can't be built" {
  expect samples.try_house("piano@A1 armchair@B2") is none
  expect samples.try_house("piano@K11", mover: "L12") is none
  expect samples.try_house("piano@A1", walls: "B2") is none
  expect samples.try_house("", walls: "C1 C12") is none
  expect samples.try_house("", walls: "C1") is not none
}
