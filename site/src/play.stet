// The game that's being played.
import extra/undo { History }
import ./errands { Errand }
import ./grid { Direction, Strip }
import ./house { House }
import ./moves
import ./notice { Notice }
import ./progress
import ./street { puzzles }

data Game {
  house: House,
  facing: Direction = :south,
  pulls: Int = 0,
  // A game that began as a showing of the solution isn't scored.
  was_shown: Bool = false,
}

pub var index = progress.last_opened()
var game = Game { house: puzzles[@index].house() }

// Each push and each pull is one step of this. A walk isn't, since it can always be walked back.
var history = History<Game>.new()

pub var notice = Notice.welcome

// What the pointer has asked for, while the mover is on the way.
pub var errand: Errand? = none

// Whether the latest change was to the folds, which are drawn more slowly than a step is.
pub var is_folding = false

// The strip whose cord the pointer or the focus is on.
pub var considered: Strip? = none

pub live puzzle = puzzles[@index]
pub live start = @puzzle.house()
pub live house = @game.house
pub live facing = @game.facing
pub live pulls = @game.pulls
pub live was_shown = @game.was_shown
pub live can_undo = @history.can_undo()
pub live can_redo = @history.can_redo()
pub live can_start_over = @house != @start or @pulls > 0 or @was_shown

// The strip to pick out on both plans, and the pieces that are in the way. A refusal comes first,
// since the plans have to match the sentence that explains it.
pub live marked_strip = if @notice is :snagged(strip, _) { strip } else { @considered }
pub live culprits = if @notice.is_refusal() { @notice.culprits() } else { in_the_way(@considered) }

fn in_the_way(strip: Strip?) -> List<Int> {
  if strip is some(it) and @house.snag(it) is some(:furniture(indexes)) { indexes } else { [] }
}

pub fn consider(strip: Strip?) {
  @considered = strip
  if strip is not none and @notice.is_refusal() and @marked_strip != strip { @notice = :quiet }
}

pub fn step(direction: Direction) {
  halt()
  _ = take_step(direction)
}

// Returns true if it pushed something.
fn take_step(direction: Direction) -> Bool {
  @is_folding = false
  @game.facing = direction
  @notice = :quiet
  @considered = none
  before = copy @game
  pushed = @game.house.step(direction) catch bump {
    if bump is :stuck(index) { @notice = :stuck(index) }
    return false
  }

  if pushed is not none { record(before) }
  pushed is not none
}

pub fn pull(strip: Strip) {
  halt()
  before = copy @game
  @game.house.pull(strip) catch snag {
    @notice = :snagged(strip, snag)
    return
  }

  @game.pulls += 1
  record(before)
  @is_folding = true
  @notice = :pulled(strip)
}

fn record(before: Game) {
  @history.record(before)
  if @house.is_finished() and not @was_shown { progress.note_finished(@puzzle, @pulls) }
}

pub fn open(chosen: Size) {
  if chosen == @index { return }
  clear_for_jump()
  @index = chosen
  @game = Game { house: @start }
  @history.clear()
  @considered = none
  @notice = :welcome
  progress.note_opened(@puzzle)
}

pub fn undo() {
  clear_for_jump()
  @history.undo(edit @game)
}

pub fn redo() {
  clear_for_jump()
  @history.redo(edit @game)
}

// This can be undone too, so it needs no warning.
pub fn start_over() {
  clear_for_jump()
  if @can_start_over { @history.record(replace(edit @game, Game { house: @start })) }
}

// The errand and the notice were about the house as it was, so they go when it's replaced.
fn clear_for_jump() {
  halt()
  @notice = :quiet
  @is_folding = true
}

// A click on a piece pushes it if the mover is beside it.
pub fn nudge(piece: Size) {
  halt()
  if errands.step_into(@house, piece) is some(direction) {
    step(direction)
  } else {
    @notice = :how_to_push(piece)
  }
}

pub fn send(errand: Errand) {
  play_solution.stop()
  @notice = :quiet
  @errand = errand
  run_errand()
}

pub fn halt() {
  run_errand.stop()
  play_solution.stop()
  @errand = none
}

// Each step is worked out afresh, since a drag changes its goal as it goes.
action run_errand() {
  skip if running

  while @errand is some(errand) and errand.next_step(@house) is some(direction) {
    has_pushed = take_step(direction)
    await sleep(if has_pushed { 130ms } else { 55ms })
  }

  if @errand.take() is some(errand) and errand.shortfall(@house) is some(reason) {
    @notice = reason
  }
}

// The whole showing is one step of the history, so that one Undo brings the player's game back.
pub fn show_solution() {
  clear_for_jump()
  before = replace(edit @game, Game { house: @start, was_shown: true })
  @history.record(before)
  @notice = :showing
  play_solution()
}

action play_solution() {
  restart if running

  for move in @puzzle.moves() {
    await sleep(if @is_folding or move is :pull(_) { 700ms } else { 150ms })
    @is_folding = move is :pull(_)
    moves.make(edit @game.house, move) catch _ { panic("the solution has a move that's refused") }
    match move {
      :step(direction) => @game.facing = direction
      :pull(_) => @game.pulls += 1
    }
  }

  @notice = :quiet
}
