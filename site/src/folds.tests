import ./testing/samples { cell }

fn tucking(labels: Str) -> Folds? {
  var folds = Folds {}
  for label in labels.words() { folds = try folds.toggled(try Strip.parse(label)) }
  folds
}

test "the cells on either side of tucked strips are neighbors" {
  folds = tucking("C D 2") else panic("refused")
  expect folds.neighbor(cell("B1"), :east) == cell("E1")
  expect folds.neighbor(cell("E3"), :north) == cell("E1")
  expect folds.neighbor(cell("L1"), :east) is none
  expect folds.spot_of(cell("E3")) == Spot { side: :inside, x: 2, y: 1 }
  expect (folds.columns.extent(), folds.rows.extent()) == (10, 11)
}

test "a tucked strip is still twelve paces long, and meets the other tucked strips" {
  folds = tucking("C 2") else panic("refused")
  expect folds.neighbor(cell("B2"), :east) == cell("C2")
  expect folds.neighbor(cell("C2"), :south) == cell("C3")
  expect folds.neighbor(cell("B2"), :south) is none
  expect folds.neighbor(cell("A2"), :west) == Cell { column: -1, row: 1 }
}

test "six columns and six rows can be tucked, but not a seventh of either" {
  expect tucking("A B C D E F 1 2 3 4 5 6") is not none
  expect tucking("A B C D E F G") is none
  expect tucking("1 2 3 4 5 6 7") is none
  expect tucking("A B C D E F A G") is not none
}
