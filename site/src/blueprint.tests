import ./testing/samples { cell, mine, moves_of, narrow_door }

test "a solution is replaced only by one that finishes in fewer pulls" {
  var blueprint = mine("ee G ee")
  expect blueprint.par() is none
  for list in ["ee G G G ee G", "G G ee G ee G", "ee G", "G G G G ee G ee G"] {
    blueprint.offer(moves_of(list))
    expect blueprint.solution == moves_of("ee G G G ee G")
  }

  blueprint.offer(moves_of("ee G ee G"))
  expect blueprint.par() == 2
}

test "a change of design clears the solution, and nothing's learned from another design" {
  var blueprint = mine("ee G G G ee G"), design = narrow_door()
  design.paint(cell("A12"), :shelves)
  blueprint.redesign(design)
  expect blueprint.par() == 4

  design.paint(cell("A12"), :wall)
  blueprint.redesign(design)
  blueprint.learn_from(mine("ee G ee G"))
  expect blueprint.par() is none
}

test "a title and a hint are measured in characters" {
  expect Title.of("🎹".repeat(40)) is not none and Title.of("a".repeat(41)) is none
  expect Title.of("") is none and Title.of("  ") is none
  expect Hint.of("") is not none and Hint.of("é".repeat(200)) is not none
  expect Hint.of("a".repeat(201)) is none
}
