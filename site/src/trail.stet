// The pushes and pulls that led to a game, and the solution that they make.
import json { Json }
import ./folds { Folds }
import ./game { Game }
import ./grid { Cell, Direction, Strip }
import ./house { House }
import ./moves { Move }
import ./solution { most_deeds }
import ./walking

// A push has the square that the mover pushed from.
pub type Deed = push(Cell, Direction) | pull(Strip)

// There's an entry for each step of Undo, which is none where the game began again. It goes further
// back than Undo does, since a solution needs every deed from the start.
pub data Trail is Json { done: List<Deed?> = [], undone: List<Deed?> = [] }

// Undo can take back `most_undone` entries, and what's before them can still be seen to be too
// long.
pub fn Trail.add(edit self, deed: Deed?, most_undone: Size) {
  @undone.clear()
  @done.push(deed)
  if @done.size > most_undone + most_deeds + 1 { _ = @done.remove(0) }
}

pub fn Trail.undo(edit self) {
  if @done.pop() is some(entry) { @undone.push(entry) }
}

pub fn Trail.redo(edit self) {
  if @undone.pop() is some(entry) { @done.push(entry) }
}

// The deeds since the game last began. It's none if there are too many for a solution.
pub fn Trail.deeds(self) -> List<Deed>? {
  first = if @done.find_last_where(entry => entry is none) is some(at) { at + 1 } else { 0 }
  if @done.size - first > most_deeds { return none }
  @done[first..].filter_map(entry => entry)
}

// The same deeds in the same order, with the least walking that they need. It's none if they can't
// be done in this house.
pub fn retrace(start: House, deeds: [Deed]) -> List<Move>? {
  var game = Game(start), moves = List<Move>(), pulls = List<Strip>()
  for deed in deeds {
    match deed {
      :pull(strip) => pulls.push(strip)
      :push(from, direction) => {
        for move in (try approach(game.house, pulls, from)) + [Move.step(direction)] {
          _ = game.make(move) catch _ { return none }
          moves.push(move)
        }

        pulls.clear()
      }
    }
  }

  moves + pulls.map(strip => Move.pull(strip))
}

// Where the mover is, once so many of the pulls have been made.
data Stage { pulled: Size, cell: Cell }

// The moves that make these pulls and end on the goal, in the fewest steps. A pull opens and closes
// ways, and takes the mover along, so the search also chooses where to stand for each.
fn approach(house: House, pulls: [Strip], goal: Cell) -> List<Move>? {
  var folds: List<Folds> = [house.folds]
  for i, strip in pulls { folds.push(try folds[i].toggled(strip)) }

  end = Stage { pulled: pulls.size, cell: goal }
  var came_by = Map<Stage, (Stage, Move)?>(), waiting = Deque<(Stage, (Stage, Move)?)>()
  waiting.push_back((Stage { pulled: 0, cell: house.mover }, none))
  while not came_by.has(end) {
    (stage, way) = try waiting.pop_front()
    if came_by.has(stage) or house.piece_at(stage.cell) is not none { continue }
    came_by[stage] = way

    // A pull takes no step, so it goes to the front.
    if pulls.get(stage.pulled) is some(strip) {
      waiting.push_front((Stage { ..stage, pulled: stage.pulled + 1 }, (stage, Move.pull(strip))))
    }

    for direction in Direction.all {
      if walking.step_from(house.plan, folds[stage.pulled], stage.cell, direction) is some(cell) {
        waiting.push_back((Stage { ..stage, cell }, (stage, Move.step(direction))))
      }
    }
  }

  var moves = List<Move>(), stage = end
  while came_by.get(stage) is some(some((before, move))) {
    moves.push(move)
    stage = before
  }

  moves.reversed()
}
