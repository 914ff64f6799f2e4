import ./street { puzzles }
import ./testing/samples { cells_of }

test "every game on the way through each house comes back from its snapshot" {
  for puzzle in puzzles {
    start = puzzle.house()
    var game = Game(start)
    for move in puzzle.moves() {
      _ = game.make(move)
      expect json.decode<Snapshot>(json.encode(game.snapshot())).restore(start) == game
    }
  }
}

// The first house after "ee G e". Its pieces are the piano, the cat, a fern, an armchair and so on.
const across_the_seam = Snapshot {
  tucked_columns: [6],
  tucked_rows: [],
  corners: [(5, 2), (10, 1), (0, 0), (5, 0), (11, 2), (7, 0), (0, 8), (10, 11), (0, 6)],
  mover: (4, 2),
  facing: :east,
  pulls: 1,
  was_shown: false,
  is_showing: false,
}

fn with_piece(index: Int, column: Coordinate, row: Coordinate) -> Snapshot {
  var snapshot = copy across_the_seam
  snapshot.corners[index] = (column, row)
  snapshot
}

test "a snapshot that breaks any rule of its house is refused" {
  (start, sound) = (puzzles[0].house(), across_the_seam)
  game = sound.restore(start) else panic("the sound one is refused")
  expect cells_of(game.house, 0) == "F3 H3 F4 H4"

  broken: List<(Text, Snapshot)> = [
    ("a piano in a wall", Snapshot { ..sound, tucked_columns: [] }),
    ("a strip with no cord", Snapshot { ..sound, tucked_rows: [7], pulls: 2 }),
    ("a missing piece", Snapshot { ..sound, corners: sound.corners[..8] }),
    ("a piece too many", Snapshot { ..sound, corners: sound.corners + [(2, 4)] }),
    ("a cat that has moved", with_piece(1, 9, 1)),
    ("a fern on the piano", with_piece(2, 7, 3)),
    ("a fern in the garden", with_piece(2, -1, 0)),
    ("a bench that's half tucked away", with_piece(8, 6, 5)),
    ("a mover in a wall", Snapshot { ..sound, mover: (0, 7) }),
    ("a mover on the piano", Snapshot { ..sound, mover: (7, 3) }),
    ("a tuck that took no pull", Snapshot { ..sound, pulls: 0 }),
    ("a count with no room to grow", Snapshot { ..sound, pulls: Int.max_value() }),
    ("a showing with no mark", Snapshot { ..sound, is_showing: true }),
  ]
  expect broken.filter(((_, it)) => it.restore(start) is not none).map(((why, _)) => why) == []
  expect sound.restore(puzzles[1].house()) is none
}

test "a snapshot can tuck six columns, and not seven" {
  start = puzzles[8].house()
  six = Snapshot { ..Game(start).snapshot(), tucked_columns: [3, 4, 5, 6, 7, 8], pulls: 9 }
  expect six.restore(start) is not none
  expect Snapshot { ..six, tucked_columns: six.tucked_columns + [9] }.restore(start) is none
}
