// What's remembered between visits: the fewest pulls for each house, and the house last opened.
import json { Json }
import storage
import ./puzzle { Puzzle }
import ./street { puzzles }

data Progress { last_opened: Text = "", fewest_pulls: Map<Text, Int> = Map() }
Progress is Json

live saved = storage.slot("missing-rooms", Progress {})

pub fn last_opened() -> Size {
  puzzles.find_where(puzzle => puzzle.id == @saved.value.last_opened) else 0
}

pub fn best(puzzle: Puzzle) -> Int? { @saved.value.fewest_pulls.get(puzzle.id) }

pub fn note_opened(puzzle: Puzzle) { @saved.change(it => it.last_opened = puzzle.id) }

pub fn note_finished(puzzle: Puzzle, pulls: Int) {
  @saved.change(it => {
    edit fewest = it.fewest_pulls.get_or_insert(puzzle.id, pulls)
    fewest = min(fewest, pulls)
  })
}
