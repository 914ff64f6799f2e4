import ./solution { par_of }
import ./testing/samples

test "every house is finished by its solution's last move, and not before" {
  for puzzle in puzzles {
    var house = puzzle.house()
    for move in puzzle.moves() {
      expect not house.is_finished()
      samples.make(edit house, move) catch _ { panic("{puzzle.id} refuses a move of its solution") }
    }

    expect house.is_finished()
  }
}

test "every house has one piano, and an id of its own" {
  for puzzle in puzzles {
    expect puzzle.house().pieces.count(piece => piece.kind == :piano) == 1
    expect puzzles.count(other => other.id == puzzle.id) == 1
  }
}

test "each house's par is the number of pulls in its solution" {
  expect puzzles.map(puzzle => par_of(puzzle.moves())) == [2, 6, 4, 4, 4, 6, 8, 10, 8]
}
