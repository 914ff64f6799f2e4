// What counts as a solution of a house.
import ./game { Game }
import ./grid { paces }
import ./house { House }
import ./moves { Move }

// A solution has at most this many pushes and pulls.
pub const most_deeds = 500

// A walk that's longer than this has come back to a square of the house or the garden, so it's
// idle.
const longest_walk = (paces + 2) * (paces + 2)

pub fn par_of(moves: [Move]) -> Int { moves.count(move => move is :pull(_)) }

fn game_after(take game: Game, move: Move) -> Game? {
  _ = game.make(move) catch _ { return none }
  game
}

// Where Show me has got to after these moves. It's none if one of them is refused.
pub spec fn shown(start: House, moves: [Move]) -> Game? {
  last = moves.last() else return Game.showing(start)
  game_after(try shown(start, moves[..moves.size - 1]), last)
}

// Whether the moves finish the house with the last of them, and within the limits.
pub fn solves(start: House, moves: [Move]) -> Bool {
  claim if result {
    shown(start, moves) is some(end) and end.house.is_finished() and end.pulls == par_of(moves)
  }

  claim if result {
    every made in 0..moves.size {
      shown(start, moves[..made]) is some(game) and not game.house.is_finished()
    }
  }

  claim if result { par_of(moves) <= 500 }

  var game = Game.showing(start), deeds = 0, walked = 0
  for at, move in moves {
    invariant shown(start, moves[..at]) == game
    invariant game.pulls == par_of(moves[..at]) and game.pulls <= deeds <= most_deeds
    invariant every made in 0..at {
      shown(start, moves[..made]) is some(earlier) and not earlier.house.is_finished()
    }

    if game.house.is_finished() { return false }
    outcome = game.make(move) catch _ { return false }
    if outcome == :walked {
      walked += 1
    } else {
      deeds += 1
      walked = 0
    }

    if deeds > most_deeds or walked > longest_walk { return false }
  }

  game.house.is_finished()
}
