// Keeps the player's progress in the browser. The scores are under one key, and each house's game
// is under its own, so that a move never writes over a score or another house.
import storage
import ./game { Game }
import ./house { House }
import ./job { Job }
import ./locker { Locker }
import ./scores { Scores }
import ./street { puzzles }
import ./timeline { Timeline }

const scores_key = "missing-rooms"

live saved = storage.slot(scores_key, Scores(), from_text: Scores.salvage, shows_notice: false)

var games = Locker.open("missing-rooms-game-")
pub live is_refused = @saved.has_failed or not @games.unsaved.is_empty()

// Whether something that was saved has had to be dropped, until the player has read that.
pub var has_dropped = false

pub fn dismiss_dropped() { @has_dropped = false }

pub fn note_dropped() { @has_dropped = true }

task drop_unreadable {
  if are_scores_damaged() {
    change_scores(_ => {})
  }

  for puzzle in puzzles { _ = read_or_drop(puzzle.id, puzzle.house()) }
}

fn are_scores_damaged() -> Bool {
  Storage.get(:local, scores_key) is some(text) and Scores.parse(text) is none
}

// Any save drops what can't be read, so every save goes through here.
fn change_scores(change: pure fn(edit Scores)) {
  if are_scores_damaged() { @has_dropped = true }
  @saved.change(change)
}

pub fn last_opened() -> Text { @saved.value.last_opened }

pub fn best(id: Str) -> Int? { @saved.value.best(id) }

pub fn next_house(current: Size?) -> Size? { @saved.value.next_house(puzzles, current) }

pub fn note_opened(id: Str) { change_scores(it => it.note_opened(id)) }

pub fn note_score(id: Str, game: Game) { change_scores(it => it.note_game(id, game)) }

pub fn saved_game(id: Str, start: House) -> Timeline? {
  Timeline.parse(try @games.saved_text(id), start)
}

fn read_or_drop(id: Str, start: House) -> Timeline? {
  found = saved_game(id, start)
  if found is none and @games.saved_text(id) is not none {
    @has_dropped = true
    write_game(id, none)
  }

  found
}

fn write_game(id: Str, text: Str?) {
  if text is some(game) { @games.save(id, game) } else { @games.clear(id) }
}

pub fn check_game(job: Job) { _ = read_or_drop(job.id, job.start) }

pub fn forget_game(id: Str) {
  write_game(id, none)
  @games.forget_refusal(id)
}

pub fn forget(id: Str) {
  forget_game(id)
  if best(id) is not none { change_scores(it => it.forget(id)) }
}

// The game to go on with in this house, where `left` is the one that this tab left there. That has
// more steps than are saved, so it stands unless another tab has played there since.
pub fn resume(job: Job, take left: Timeline?) -> Timeline {
  if not @games.is_changed_elsewhere(job.id) and left is some(own) { return own }
  found = read_or_drop(job.id, job.start)
  @games.mark_seen(job.id)
  found else job.unsaved_timeline(left)
}

pub fn retry_scores() {
  if @saved.has_failed {
    change_scores(_ => {})
  }
}

// A showing is saved for Redo to reach. But to watch isn't to play, so another tab's game stays.
pub fn save_game(id: Str, timeline: Timeline, is_watching: Bool) {
  if is_watching and @games.is_changed_elsewhere(id) { return }

  // A game mustn't come back finished without the score that the browser refused earlier.
  retry_scores()
  write_game(id, timeline.encode())
}
