// A game, with all that Undo and Redo lead to.
import ./game { Game, Outcome }
import ./house { House }
import ./moves { Move }

// Undo goes back no further than this.
const most_steps = 1000

// Each push and each pull is one step. A walk isn't, since it can always be walked back.
pub type Timeline {
  pub readonly start: House,
  pub readonly games: List<Game>,
  pub readonly at: Size,
}
  claim @at < @games.size
  // One Undo from any showing brings the player's own game back.
  claim every i, game in @games {
    if game.is_showing { i > 0 and not @games[i - 1].is_showing }
  }

pub fn Timeline.new(take start: House) -> Timeline {
  Timeline { games: [Game(start)], start, at: 0 }
}

pub fn Timeline.current(self) -> read Game { @games[@at] }

pub fn Timeline.can_undo(self) -> Bool { @at > 0 }

pub fn Timeline.can_redo(self) -> Bool { @at + 1 < @games.size }

pub fn Timeline.undo(edit self) {
  require @can_undo()

  @at -= 1
}

pub fn Timeline.redo(edit self) {
  require @can_redo()

  @at += 1
}

// Takes a step to this game, in place of whatever could be redone.
fn Timeline.advance(edit self, take game: Game) {
  require not (game.is_showing and @current().is_showing)

  @games.truncate(@at + 1)
  @games.push(game)
  if @at >= most_steps {
    @games.remove_range(0, if @games[1].is_showing { 2 } else { 1 })
  }

  @at = @games.size - 1
}

// A move of the player's own. It fails as Game.make does.
pub fn Timeline.make(edit self, move: Move) -> Outcome {
  before = copy @current()
  outcome = @games[@at].make(move)
  if outcome != :walked {
    var after = replace(edit @games[@at], before)
    after.take_over()
    @advance(after)
  }

  outcome
}

pub fn Timeline.start_over(edit self) { @advance(Game(@start)) }

// Showings in a row are one step.
pub fn Timeline.begin_showing(edit self) {
  showing = Game.showing(@start)
  if @current().is_showing { @games[@at] = showing } else { @advance(showing) }
}

// The next move of a showing, which is no step of its own.
pub fn Timeline.show(edit self, move: Move) -> Outcome {
  require @current().is_showing

  @games[@at].make(move)
}

// Where the player's own game is. On their return, they'd take a showing for it.
pub fn Timeline.own_at(self) -> Size {
  claim result < @games.size and not @games[result].is_showing

  if @current().is_showing { @at - 1 } else { @at }
}

pub fn Timeline.leave_showing(edit self) { @at = @own_at() }
