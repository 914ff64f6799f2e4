import ./street { puzzles }
import ./testing/samples { moves_of }

fn solves_first(list: Str) -> Bool { solves(puzzles[0].house(), moves_of(list)) }

test "each of the nine is solved by its own solution, and not without its last move" {
  for puzzle in puzzles {
    all = puzzle.moves()
    expect solves(puzzle.house(), all) and not solves(puzzle.house(), all[..all.size - 1])
  }
}

test "a solution has no move that's refused, and none after the finish" {
  expect solves_first("ee G G G ee G")
  for list in ["", "eee G ee G", "A ee G ee G", "ee G ee G G G", "ee G ee G w"] {
    expect not solves_first(list)
  }
}

test "a solution has up to 500 pushes and pulls, and no endless walk" {
  // The first house takes three pushes and two pulls. A push south makes the count even.
  expect solves_first("G ".repeat(494) + "ee nes ws G ee G")
  expect not solves_first("G ".repeat(496) + "ee G ee G")
  expect not solves_first("ns".repeat(100) + " ee G ee G")
}
