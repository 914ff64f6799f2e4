import random
import ./solution { par_of, solves }
import ./street { puzzles }
import ./testing/samples { moves_of }
import ./testing/timelines { Doing, perform, reloaded }
import ./timeline { Timeline }

fn trial_of(start: House, moves: [Move]) -> Timeline {
  var timeline = Timeline.trial(start)
  for move in moves { _ = timeline.make(move) }
  timeline
}

fn deeds_of(timeline: Timeline) -> List<Deed>? { (try timeline.trail).deeds() }

fn retraced(timeline: Timeline) -> List<Move>? { retrace(timeline.start, try deeds_of(timeline)) }

test "idle walking is left out, before a push, around a pull and before the end" {
  for list in ["ns".repeat(300) + " ee G ee G", "sen e nn G ss ee G", "ee G ee wwwssse G"] {
    expect retraced(trial_of(puzzles[0].house(), moves_of(list))) == moves_of("ee G ee G")
  }
}

test "each of the nine is retraced in its par, in no more moves, however the mover wandered" {
  set_time_limit(2m)
  puzzle = puzzles[each(0..puzzles.size)]
  plain = retraced(trial_of(puzzle.house(), puzzle.moves())) else panic("it can't be retraced")
  expect solves(puzzle.house(), plain) and par_of(plain) == par_of(puzzle.moves())
  expect plain.size <= puzzle.moves().size

  // Before each move, the mover takes a step and comes back.
  var rng = random.new(1), timeline = Timeline.trial(puzzle.house())
  for move in puzzle.moves() {
    way = rng.below(4)
    var ahead = copy timeline
    if (ahead.make(:step(Direction.all[way])) catch _ { :tucked }) == :walked {
      _ = ahead.make(:step(Direction.all[way ^ 1]))
      timeline = ahead
    }

    _ = timeline.make(move)
  }

  expect retraced(timeline) == plain
}

test "a trail leads to its game, through any Undo, Redo, showing and reload" (
  doings: List<Doing?>,
) {
  var timeline = Timeline.trial(puzzles[0].house())
  for doing in doings {
    if doing is some(it) { perform(edit timeline, it) } else { timeline = reloaded(timeline) }
  }

  if timeline.current().was_shown { return }
  var game = Game(timeline.start)
  for move in retraced(timeline) else panic("it can't be retraced") { _ = game.make(move) }
  (house, wanted) = (game.house, timeline.current().house)
  expect (house.pieces, house.folds) == (wanted.pieces, wanted.folds)
  expect game.pulls == timeline.current().pulls
}

test "a trail has up to 500 deeds, which Undo and starting over bring back within the limit" {
  var timeline = reloaded(trial_of(puzzles[0].house(), moves_of("G ".repeat(501))))
  expect deeds_of(timeline) is none
  timeline.undo()
  expect deeds_of(timeline)?.size == 500

  for _ in 0..1200 { perform(edit timeline, :pull) }
  while timeline.can_undo() { timeline.undo() }
  expect timeline.current().pulls == 700 and deeds_of(timeline) is none
  timeline.start_over()
  expect deeds_of(timeline) == some([])
}

test "deeds that can't be done aren't retraced" {
  start = puzzles[0].house()
  expect retrace(start, [:push(Cell { column: 6, row: 0 }, :east)]) is none
  expect retrace(start, [:push(Cell { column: 9, row: 1 }, :east)]) is none
}
