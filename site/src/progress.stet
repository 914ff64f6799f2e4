// Keeps the player's progress in the browser.
import storage
import ./game { Game }
import ./puzzle { Puzzle }
import ./scores { Progress }
import ./street { puzzles }

const scores_key = "missing-rooms"

live saved = storage.slot(scores_key, Progress(), from_text: Progress.salvage)

// Whether something that was saved has had to be dropped, until the player has read that.
pub var has_dropped = false

pub fn dismiss_dropped() { @has_dropped = false }

fn are_scores_damaged() -> Bool {
  Storage.get(:local, scores_key) is some(text) and Progress.parse(text) is none
}

// Any save drops what can't be read, so every save goes through here.
fn change_scores(change: pure fn(edit Progress)) {
  if are_scores_damaged() { @has_dropped = true }
  @saved.change(change)
}

task drop_unreadable {
  if are_scores_damaged() {
    change_scores(_ => {})
  }
}

pub fn last_opened() -> Size {
  puzzles.find_where(puzzle => puzzle.id == @saved.value.last_opened) else 0
}

pub fn best(puzzle: Puzzle) -> Int? { @saved.value.best(puzzle.id) }

pub fn next_house(current: Size) -> Size? { @saved.value.next_house(puzzles, current) }

pub fn note_opened(puzzle: Puzzle) { change_scores(it => it.note_opened(puzzle.id)) }

pub fn note_game(puzzle: Puzzle, game: Game) { change_scores(it => it.note_game(puzzle.id, game)) }
