import ./shelf
import ./testing/samples { mine, wide_open }

test "each of the nine keeps its solution" {
  for index, puzzle in puzzles {
    expect Job.on_street(index).blueprint(Shelf()).solution == puzzle.moves()
  }
}

test "a trial has its draft's par while the plan is the same, and then its own" {
  entry = Entry { number: 1, is_sent: false, blueprint: mine("") }
  var job = Job.own("a", entry) else panic("Mine has a flaw"), shelf = Shelf()
  job.learn_from(mine("ee G G G ee G"))
  shelf.set("a", Entry { ..entry, blueprint: mine("ee G ee G") })
  expect job.standing(shelf) == :current and job.blueprint(shelf).par() == 2
  shelf.set("a", Entry { ..entry, blueprint: wide_open() })
  expect job.standing(shelf) == :outdated and job.blueprint(shelf).par() == 4
  shelf.set("a", none)
  expect job.standing(shelf) == :not_on_shelf and job.blueprint(shelf).par() == 4
}
