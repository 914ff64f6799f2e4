import extra/undo { History }
import ./street { puzzles }
import ./testing/timelines { Doing, move_for, perform, reloaded }

test "a timeline goes where a game with Stet's own undo history does" (doings: List<Doing>) {
  start = puzzles[0].house()
  var timeline = Timeline(start), game = Game(start), history = History<Game>.new()
  for doing in doings {
    perform(edit timeline, doing)
    before = copy game
    match doing {
      :east | :west | :pull => if (game.make(move_for(doing)) catch _ { :walked }) != :walked {
        game.take_over()
        history.record(before)
      }
      :undo => history.undo(edit game)
      :redo => history.redo(edit game)
      :start_over | :begin_showing => {
        game = if doing == :start_over { Game(start) } else { Game.showing(start) }
        if not (game.is_showing and before.is_showing) { history.record(before) }
      }
      :show => if game.is_showing {
        _ = game.make(:step(:east)) catch _ {}
      }
      :leave => if game.is_showing { history.undo(edit game) }
    }

    expect timeline.current() == game
    expect (timeline.can_undo(), timeline.can_redo()) == (history.can_undo(), history.can_redo())
  }
}

test "the oldest steps are forgotten, and a showing goes with the game before it" {
  var timeline = Timeline(puzzles[0].house())
  timeline.begin_showing()
  for _ in 0..999 { perform(edit timeline, :pull) }
  expect timeline.at == 1000 and not timeline.games[0].was_shown
  perform(edit timeline, :pull)
  expect timeline.at == 999 and timeline.games[0].pulls == 1
  for _ in 0..5 { perform(edit timeline, :pull) }
  expect timeline.at == 1000 and timeline.current().pulls == 1005
}

test "a reload does just what leaving the house does, for 100 steps each way" (
  doings: List<Doing>,
) {
  var timeline = Timeline(puzzles[0].house())
  for doing in doings { perform(edit timeline, doing) }
  after = reloaded(timeline)
  timeline.leave_showing()
  for steps in -100..=100 {
    expect after.games.get(after.at + steps) == timeline.games.get(timeline.at + steps)
  }
}

test "a long game is saved with 100 steps each way, and the game before a showing" {
  var timeline = Timeline(puzzles[0].house())
  for _ in 0..50 { perform(edit timeline, :pull) }
  timeline.begin_showing()
  for _ in 0..300 { perform(edit timeline, :pull) }
  for _ in 0..150 { timeline.undo() }
  expect reloaded(timeline).games.map(game => game.pulls) == List.filled_by(201, i => 50 + i)

  for _ in 0..50 { timeline.undo() }
  after = reloaded(timeline)
  expect after.at == 101 and after.games[1].is_showing
  expect after.games[0].pulls == 50 and not after.games[0].was_shown
}

const own = `{"tucked_columns":[6],"tucked_rows":[],"corners":[[5,2],[10,1],[0,0],[5,0],[11,2],[7,0],[0,8],[10,11],[0,6]],"mover":[4,2],"facing":"east","pulls":1,"was_shown":false,"is_showing":false}`

fn parse_games(games: [Text], at: Int) -> Timeline? {
  Timeline.parse("\{\"games\":[{games.join(",")}],\"at\":{at}}", puzzles[0].house())
}

test "a saved timeline is refused whole if any part of it is wrong" {
  showing = own.replace("false", "true")
  expect parse_games([own, showing, own], 2)?.at == 2
  expect parse_games([], 0) is none and parse_games([own], 1) is none
  expect parse_games([own], -1) is none
  expect parse_games([showing], 0) is none and parse_games([own, showing, showing], 0) is none
  expect parse_games([own, own.replace("[4,2]", "[0,7]")], 0) is none
  expect parse_games([own.replace(`"was_shown":false,`, "")], 0) is none
}
