// The game that's being played.
import ./errands { Errand }
import ./game { Outcome }
import ./grid { Strip }
import ./house { Bump, Snag }
import ./job { Job, id_in_bookmark }
import ./moves { Move }
import ./my_houses
import ./notice { Notice }
import ./progress
import ./sound
import ./street { puzzles }
import ./timeline { Timeline }
import ./verdict { Verdict }

pub var job = last_job()

// A trial follows its draft, so its words and its par can change while it's open.
pub live blueprint = @job.blueprint(my_houses.shelf)
pub live par = @blueprint.par()
pub live is_outdated = @job.standing(my_houses.shelf) == :outdated

var timeline = progress.saved_game(@job.id, @job.start) else @job.new_timeline()

// The games in the houses that aren't open, by their ids.
var waiting = Map<Text, Timeline>()

pub var notice = Notice.welcome

// What the pointer has asked for, while the mover is on the way.
pub var errand: Errand? = none

// Whether the latest change was to the folds, which are drawn more slowly than a step is.
pub var is_folding = false

// How many times the game has been replaced, as it is by Undo or by another house.
pub var jumps = 0

// How many moves, refusals and jumps there have been, each of which the player should get to see.
pub var turns = 0

// The strip whose cord the pointer or the focus is on.
pub var considered: Strip? = none

pub live start = @job.start
live current = @timeline.current()
pub live house = @current.house
pub live facing = @current.facing
pub live pulls = @current.pulls
pub live was_shown = @current.was_shown
pub live can_undo = @timeline.can_undo()
pub live can_redo = @timeline.can_redo()
pub live can_start_over = @house != @start or @pulls > 0 or @was_shown

pub live marked_strip = @notice.marked_strip(@considered)
pub live culprits = @notice.culprits(@house, @considered)

// A trial of a draft's present plan has the par, the solution and the words that My houses has.
tested claim if my_houses.draft(@job.id) is some(draft) and draft.design == @blueprint.design {
  @blueprint == draft
}

fn last_job() -> Job {
  last = progress.last_opened()
  id = id_in_bookmark(last)
  my_houses.job_of(id) else Job.on_street(puzzles.find_where(puzzle => puzzle.id == id) else 0)
}

pub fn consider(strip: Strip?) {
  @considered = strip
  if strip is not none and @notice.is_refusal() and @marked_strip != strip { @notice = :quiet }
}

// A move of the player's own, which takes over from anything that's playing out.
pub fn make(move: Move) {
  halt()
  _ = attempt(move)
}

// It's none if the move is refused, and then the notice says why.
fn attempt(move: Move) -> Outcome? {
  if move is :step(_) { @considered = none }
  outcome = perform(move, is_own: true) catch refusal {
    @notice = match (move, refusal) {
      (:pull(strip), Snag(snag)) => :snagged(strip, snag)
      (_, Bump(:stuck(piece))) => :stuck(piece)
      else => :quiet
    }

    if move is :pull(_) { sound.refusal() }
    return none
  }

  @notice = if move is :pull(strip) { :pulled(strip) } else { :quiet }
  if outcome != :walked and @house.is_finished() { note_finish() }
  save()
  outcome
}

fn note_finish() {
  match @job.origin {
    :street(_) => progress.note_score(@job.id, @current)
    :sent => my_houses.note_score(@job, @current)
    :trial => if my_houses.note_trial(@job, @timeline) is some(solved) { @job.learn_from(solved) }
  }
}

pub fn trial_verdict() -> Verdict { verdict.judge(@timeline, @blueprint, @par) }

fn perform(move: Move, is_own: Bool) -> Outcome {
  @turns += 1
  was_finished = @house.is_finished()
  outcome = if is_own { @timeline.make(move) } else { @timeline.show(move) }
  @is_folding = move is :pull(_)
  sound.accompany(outcome)
  if @house.is_finished() and not was_finished { sound.fanfare() }
  outcome
}

fn save(was_showing: Bool = false) {
  is_watching = was_showing or @current.is_showing
  if @job.origin is :street(_) {
    progress.save_game(@job.id, @timeline, is_watching)
  } else {
    my_houses.save_game(@job, @timeline, is_watching)
  }
}

pub fn leave() {
  clear_for_jump()
  @timeline.leave_showing()
}

// The draft has changed, so its trial begins again.
pub fn forget_trial(id: Str) {
  _ = @waiting.swap_remove(id)
  if id == @job.id { @timeline = @job.new_timeline() }
}

pub fn open(take chosen: Job) {
  leave()
  @waiting[@job.id] = @timeline

  @job = chosen
  left = @waiting.swap_remove(@job.id)
  @timeline = progress.resume(@job, if left?.start == @start { left } else { none })
  @considered = none
  @notice = :welcome
}

pub fn undo() {
  if not @can_undo { return }
  clear_for_jump()
  was_showing = @current.is_showing
  @timeline.undo()
  save(was_showing: was_showing)
}

pub fn redo() {
  if not @can_redo { return }
  clear_for_jump()
  @timeline.redo()
  save()
}

// This can be undone too, so it needs no warning.
pub fn start_over() {
  if not @can_start_over { return }
  clear_for_jump()
  @timeline.start_over()
  save()
}

// The errand and the notice were about the house as it was, so they go when it's replaced.
fn clear_for_jump() {
  halt()
  @notice = :quiet
  @is_folding = true
  @jumps += 1
  @turns += 1
}

// A click on a piece pushes it if the mover is beside it.
pub fn nudge(piece: Size) {
  halt()
  if errands.step_into(@house, piece) is some(direction) {
    make(:step(direction))
  } else {
    @notice = :how_to_push(piece)
  }
}

pub fn send(errand: Errand) {
  play_solution.stop()
  @notice = :quiet
  @errand = errand
  run_errand()
}

pub fn halt() {
  run_errand.stop()
  play_solution.stop()
  @errand = none
}

// Each step is worked out afresh, since a drag changes its goal as it goes.
action run_errand() {
  skip if running

  while @errand is some(errand) and errand.next_step(@house) is some(direction) {
    outcome = attempt(:step(direction))
    await sleep(if outcome is some(:pushed(_)) { 130ms } else { 55ms })
  }

  if @errand.take() is some(errand) and errand.shortfall(@house) is some(reason) {
    @notice = reason
    @turns += 1
  }
}

pub fn show_solution() {
  solution = @blueprint.solution else return
  clear_for_jump()
  @timeline.begin_showing()
  save()
  @notice = :showing
  play_solution(solution)
}

tested claim if play_solution.running { @was_shown }

action play_solution(solution: List<Move>) {
  restart if running

  for move in solution {
    await sleep(if @is_folding or move is :pull(_) { 700ms } else { 150ms })
    _ = perform(move, is_own: false) catch _ { panic("the solution has a move that's refused") }
    save()
  }

  @notice = :quiet
}
