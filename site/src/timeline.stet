// A game, with all that Undo and Redo lead to.
import json { Json }
import ./game { Game, Outcome, Snapshot, most_pulls }
import ./house { House }
import ./moves { Move }
import ./trail { Deed, Trail }

// Undo goes back no further than this.
const most_steps = 1000

// This many steps are saved each way.
const saved_steps = 100

// Each push and each pull is one step. A walk isn't, since it can always be walked back.
pub type Timeline {
  pub readonly start: House,
  pub readonly games: List<Game>,
  pub readonly at: Size,
  // Only the trial of a draft has one.
  pub readonly trail: Trail? = none,
}
  claim @at < @games.size
  claim @start.tucked_count() == 0 and every game in @games { game.belongs_in(@start) }
  // One Undo from any showing brings the player's own game back.
  claim every i, game in @games {
    if game.is_showing { i > 0 and not @games[i - 1].is_showing }
  }

pub fn Timeline.new(take start: House) -> Timeline {
  require start.tucked_count() == 0

  Timeline { games: [Game(start)], start, at: 0 }
}

pub fn Timeline.trial(take start: House) -> Timeline {
  require start.tucked_count() == 0

  Timeline { games: [Game(start)], start, at: 0, trail: Trail {} }
}

pub fn Timeline.current(self) -> read Game { @games[@at] }

pub fn Timeline.can_undo(self) -> Bool { @at > 0 }

pub fn Timeline.can_redo(self) -> Bool { @at + 1 < @games.size }

pub fn Timeline.undo(edit self) {
  require @can_undo()

  @at -= 1
  if edit @trail is some(trail) { trail.undo() }
}

pub fn Timeline.redo(edit self) {
  require @can_redo()

  @at += 1
  if edit @trail is some(trail) { trail.redo() }
}

// Takes a step to this game, in place of whatever could be redone. It's a new game if no deed led
// to it.
fn Timeline.advance(edit self, take game: Game, deed: Deed? = none) {
  proved require game.belongs_in(@start) and not (game.is_showing and @current().is_showing)

  if edit @trail is some(trail) { trail.add(deed, most_steps) }
  @games.truncate(@at + 1)
  @games.push(game)
  if @at >= most_steps {
    @games.remove_range(0, if @games[1].is_showing { 2 } else { 1 })
  }

  @at = @games.size - 1
}

// A move of the player's own. It fails as Game.make does.
pub fn Timeline.make(edit self, move: Move) -> Outcome {
  claim @current().was_shown == old @current().was_shown

  before = copy @current()
  outcome = @games[@at].make(move)
  if outcome != :walked {
    deed = match move {
      :step(direction) => Deed.push(before.house.mover, direction)
      :pull(strip) => Deed.pull(strip)
    }

    var after = replace(edit @games[@at], before)
    after.take_over()
    @advance(after, deed: deed)
  }

  outcome
}

pub fn Timeline.start_over(edit self) { @advance(Game(@start)) }

// Showings in a row are one step.
pub fn Timeline.begin_showing(edit self) {
  claim @current().is_showing and @own_game() == old @own_game()

  showing = Game.showing(@start)
  if @current().is_showing { @games[@at] = showing } else { @advance(showing) }
}

// The next move of a showing, which is no step of its own.
pub fn Timeline.show(edit self, move: Move) -> Outcome {
  require @current().is_showing
  claim @current().is_showing and @own_game() == old @own_game()

  @games[@at].make(move)
}

// Where the player's own game is. On their return, they'd take a showing for it.
fn Timeline.own_at(self) -> Size {
  claim result < @games.size and not @games[result].is_showing
  claim if @games[@at].is_showing { result == @at - 1 } else { result == @at }

  if @current().is_showing { @at - 1 } else { @at }
}

spec fn Timeline.own_game(self) -> Game { @games[@own_at()] }

fn Timeline.own_trail(self) -> Trail? {
  var trail = try @trail
  if @current().is_showing { trail.undo() }
  trail
}

pub fn Timeline.leave_showing(edit self) {
  if @current().is_showing { @undo() }
}

data Saved { games: List<Snapshot>, at: Size, trail: Trail? = none }
Saved is Json { is_saved = true }

// The player's own game, and the steps on either side of it. A showing keeps the game before it.
fn Timeline.saved(self) -> Saved {
  own = @own_at()
  var first = max(0, own - saved_steps)
  if @games[first].is_showing { first -= 1 }
  end = min(@games.size, own + saved_steps + 1)
  Saved {
    games: @games[first..end].map(game => game.snapshot()),
    at: own - first,
    trail: @own_trail(),
  }
}

fn Saved.restore(self, start: House) -> Timeline? {
  claim every timeline: Timeline {
    (result == timeline)
      == ((timeline.start, timeline.at, timeline.games.size) == (start, @at, @games.size)
        and timeline.trail == @trail
        and every i, snapshot in @games { snapshot.restore(start) == timeline.games[i] })
  }

  if @at >= @games.size or start.tucked_count() != 0 { return none }
  var games = List<Game>()
  for i, snapshot in @games {
    invariant games.size == i and every j in 0..i {
      @games[j].restore(start) == games[j]
        and if games[j].is_showing { j > 0 and not games[j - 1].is_showing }
    }

    game = try snapshot.restore(start)
    if game.is_showing and (try games.last()).is_showing { return none }
    games.push(game)
  }

  Timeline { start, games, at: @at, trail: @trail }
}

pub fn Timeline.encode(self) -> Text { json.encode(@saved()) }

// It's none if the text can't be read, or any of its games breaks a rule of this house.
pub fn Timeline.parse(text: Str, start: House) -> Timeline? {
  claim if result is some(timeline) { timeline.start == start }

  (try json.try_decode<Saved>(text)).restore(start)
}

pub proof fn a_reload_changes_no_game(before: Timeline) {
  require before.games.all(game => game.pulls <= most_pulls)
  claim Timeline.parse(before.encode(), before.start) is some(after)
    and after.current() == before.own_game()
    and after.trail == before.own_trail()
    and every steps in -100..=100 {
      after.games.get(after.at + steps) == before.games.get(before.own_at() + steps)
    }

  saved = before.saved()
  first = before.own_at() - saved.at
  kept = Timeline {
    start: before.start,
    games: before.games[first..first + saved.games.size],
    at: saved.at,
    trail: saved.trail,
  }

  prove every i, snapshot in saved.games { snapshot.restore(before.start) == kept.games[i] } by {
    game.a_snapshot_brings_its_game_back(kept.games[i], before.start)
  }

  prove saved.restore(before.start) == kept
}
