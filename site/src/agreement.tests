// Plays on the page, and compares what both plans draw with a House that's kept here.
import random
import test_tabs { BrowserTab, open_tab }
import ./grid { Cell, Direction }
import ./house { House }
import ./moves { Move }
import ./street { puzzles }
import ./survey
import ./testing/drafting { open_mine }
import ./testing/reading { mover_on, piece_on }

with test_tabs

fn as_seen_inside(house: House, cell: Cell) -> Text {
  if house.folds.is_inside(cell) { cell.name() } else { "hidden" }
}

// The survey measures a picture roughly, after every move. This is exact, and slower.
fn compare(tab: BrowserTab, house: House) {
  expect mover_on(tab, "inside") == as_seen_inside(house, house.mover)
  if house.mover.is_in_house() { expect mover_on(tab, "outside") == house.mover.name() }

  for piece in house.pieces.filter(it => it.kind is :piano | :sofa | :bench | :cat) {
    cells = piece.parts.map(part => part.cell)
    expect piece_on(tab, "outside", piece.kind.name) == cells.map(cell => cell.name()).join(" ")
    expect piece_on(tab, "inside", piece.kind.name)
      == cells.map(cell => as_seen_inside(house, cell)).join(" ")
  }
}

fn random_move(edit rng: random.Rng, house: House) -> Move {
  if rng.below(2) == 0 {
    :pull(house.plan.cords[rng.below(house.plan.cords.size)])
  } else {
    :step(Direction.all[rng.below(4)])
  }
}

test "both plans draw everything on its true square, through a game played at random" {
  set_time_limit(3m)
  var house = (puzzles.last() else panic("there are no houses")).house()
  var rng = random.new(7)
  tab = open_tab("/")
  survey.begin(tab, "Six Paces", house)
  for turn in 1..=80 {
    survey.make(tab, edit house, random_move(edit rng, house))
    if turn % 10 == 0 { compare(tab, house) }
  }

  expect house.tucked_count() >= 4
}

test "both plans agree with each house after every move of its solution" {
  set_time_limit(10m)
  puzzle = puzzles[each(0..puzzles.size)]
  var house = puzzle.house()
  tab = open_tab("/")
  survey.begin(tab, puzzle.title, house)
  for move in puzzle.moves() { survey.make(tab, edit house, move) }

  expect house.is_finished()
}

test "both plans agree with each house after every move of a random game" {
  set_time_limit(10m)
  index = each(0..puzzles.size)
  var house = puzzles[index].house()
  var rng = random.new(u64(index))
  tab = open_tab("/")
  survey.begin(tab, puzzles[index].title, house)
  for _ in 0..30 { survey.make(tab, edit house, random_move(edit rng, house)) }
}

test "clicking anything in any order doesn't break the page" {
  set_time_limit(3m)
  open_tab("/").run_random_steps(60)
}

test "clicking anything in any order doesn't break building" {
  set_time_limit(3m)
  open_mine().run_random_steps(80)
}
