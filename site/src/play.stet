// The game that's being played.
import ./grid { Direction }
import ./street { puzzles }

pub live puzzle = puzzles[0]
pub live start = @puzzle.house()
pub var house = puzzles[0].house()
pub var facing = Direction.east

pub fn step(direction: Direction) {
  @facing = direction
  _ = @house.step(direction) catch _ { return }
}
