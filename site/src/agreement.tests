// Plays at random on the page, and compares what both plans draw with a House that's kept here.
import random
import test_tabs { BrowserTab, css, open_tab }
import ./grid { Cell, Direction }
import ./house { House }
import ./moves { Move }
import ./reading { mover_on, piece_on }
import ./samples
import ./street { puzzles }

with test_tabs

fn as_seen_inside(house: House, cell: Cell) -> Text {
  if house.folds.is_inside(cell) { cell.name() } else { "hidden" }
}

fn compare(tab: BrowserTab, house: House) {
  expect mover_on(tab, "inside") == as_seen_inside(house, house.mover)
  if house.mover.is_in_house() { expect mover_on(tab, "outside") == house.mover.name() }

  for piece in house.pieces.filter(it => it.kind is :piano | :sofa | :bench | :cat) {
    cells = piece.parts.map(part => part.cell)
    expect piece_on(tab, "outside", piece.kind.name) == cells.map(cell => cell.name()).join(" ")
    expect piece_on(tab, "inside", piece.kind.name)
      == cells.map(cell => as_seen_inside(house, cell)).join(" ")
  }
}

test "both plans draw everything on its true square, through a game played at random" {
  set_time_limit(3m)
  var house = (puzzles.last() else panic("there are no houses")).house()
  var rng = random.new(7)
  tab = open_tab("/")
  tab.click("Six Paces")
  for turn in 1..=80 {
    move = if rng.below(2) == 0 {
      Move.pull(house.plan.cords[rng.below(24)])
    } else {
      Move.step(Direction.all[rng.below(4)])
    }

    reading.make(tab, move)
    samples.make(edit house, move) catch _ {}
    if turn % 10 == 0 { compare(tab, house) }
  }

  expect house.tucked_count() >= 4
}

test "clicking anything in any order doesn't break the page" {
  set_time_limit(3m)
  open_tab("/").run_random_steps(60)
}
