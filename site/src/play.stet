// The game that's being played.
import ./street { puzzles }

pub live puzzle = puzzles[0]
pub live start = @puzzle.house()
pub var house = puzzles[0].house()
