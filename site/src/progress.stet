// Keeps the player's progress in the browser.
import storage
import ./game { Game }
import ./puzzle { Puzzle }
import ./scores { Progress }
import ./street { puzzles }

live saved = storage.slot("missing-rooms", Progress())

pub fn last_opened() -> Size {
  puzzles.find_where(puzzle => puzzle.id == @saved.value.last_opened) else 0
}

pub fn best(puzzle: Puzzle) -> Int? { @saved.value.best(puzzle.id) }

pub fn next_house(current: Size) -> Size? { @saved.value.next_house(puzzles, current) }

pub fn note_opened(puzzle: Puzzle) { @saved.change(it => it.note_opened(puzzle.id)) }

pub fn note_game(puzzle: Puzzle, game: Game) { @saved.change(it => it.note_game(puzzle.id, game)) }
