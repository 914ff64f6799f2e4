// Keeps the player's progress in the browser. The scores are under one key, and each house's game
// is under its own, so that a move never writes over a score or another house.
import storage
import ./game { Game }
import ./puzzle { Puzzle }
import ./scores { Progress }
import ./street { puzzles }
import ./timeline { Timeline }

const scores_key = "missing-rooms"

fn game_key(puzzle: Puzzle) -> Text { "missing-rooms-game-{puzzle.id}" }

live saved = storage.slot(scores_key, Progress(), from_text: Progress.salvage, shows_notice: false)

// What each house had saved when this tab last read or wrote it. Anything else is another tab's.
var seen: Map<Text, Text?> = Map.of(puzzles, puzzle => (puzzle.id, saved_text(puzzle)))

// The houses whose latest game the browser refused to save.
var unsaved = Set<Text>()
pub live is_refused = @saved.has_failed or not @unsaved.is_empty()

// Whether something that was saved has had to be dropped, until the player has read that.
pub var has_dropped = false

pub fn dismiss_dropped() { @has_dropped = false }

task drop_unreadable {
  if are_scores_damaged() {
    change_scores(_ => {})
  }

  for puzzle in puzzles { _ = read_or_drop(puzzle) }
}

fn are_scores_damaged() -> Bool {
  Storage.get(:local, scores_key) is some(text) and Progress.parse(text) is none
}

// Any save drops what can't be read, so every save goes through here.
fn change_scores(change: pure fn(edit Progress)) {
  if are_scores_damaged() { @has_dropped = true }
  @saved.change(change)
}

pub fn last_opened() -> Size {
  puzzles.find_where(puzzle => puzzle.id == @saved.value.last_opened) else 0
}

pub fn best(puzzle: Puzzle) -> Int? { @saved.value.best(puzzle.id) }

pub fn next_house(current: Size) -> Size? { @saved.value.next_house(puzzles, current) }

pub fn note_opened(puzzle: Puzzle) { change_scores(it => it.note_opened(puzzle.id)) }

pub fn note_game(puzzle: Puzzle, game: Game) { change_scores(it => it.note_game(puzzle.id, game)) }

fn saved_text(puzzle: Puzzle) -> Text? { Storage.get(:local, game_key(puzzle)) }

pub fn saved_game(puzzle: Puzzle) -> Timeline? {
  Timeline.parse(try saved_text(puzzle), puzzle.house())
}

fn read_or_drop(puzzle: Puzzle) -> Timeline? {
  found = saved_game(puzzle)
  if found is none and saved_text(puzzle) is not none {
    @has_dropped = true
    _ = write_game(puzzle, none)
  }

  found
}

fn write_game(puzzle: Puzzle, text: Str?) -> Bool {
  is_saved = Storage.set(:local, game_key(puzzle), text)
  @seen[puzzle.id] = saved_text(puzzle)
  is_saved
}

fn is_played_elsewhere(puzzle: Puzzle) -> Bool { @seen.get(puzzle.id) != some(saved_text(puzzle)) }

// The game to go on with in this house, where `left` is the one that this tab left there. That has
// more steps than are saved, so it stands unless another tab has played there since.
pub fn resume(puzzle: Puzzle, take left: Timeline?) -> Timeline {
  newer = if left is none or is_played_elsewhere(puzzle) { read_or_drop(puzzle) } else { none }
  @seen[puzzle.id] = saved_text(puzzle)
  newer else left else Timeline(puzzle.house())
}

pub fn note_play(puzzle: Puzzle, timeline: Timeline) {
  // A game mustn't come back finished without the score that the browser refused earlier.
  if @saved.has_failed {
    change_scores(_ => {})
  }

  if write_game(puzzle, timeline.encode()) {
    _ = @unsaved.swap_remove(puzzle.id)
  } else {
    @unsaved.add(puzzle.id)
  }
}

// A showing is saved for Redo to reach. But to watch isn't to play, so another tab's game stays.
pub fn note_showing(puzzle: Puzzle, timeline: Timeline) {
  if not is_played_elsewhere(puzzle) { note_play(puzzle, timeline) }
}
