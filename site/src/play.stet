// The game that's being played.
import ./grid { Direction, Strip }
import ./house { House }
import ./notice { Notice }
import ./street { puzzles }

data Game { house: House, facing: Direction = :south, pulls: Int = 0 }

var game = Game { house: puzzles[0].house() }
pub var notice = Notice.quiet

// The strip whose cord the pointer or the focus is on.
pub var considered: Strip? = none

pub live puzzle = puzzles[0]
pub live start = @puzzle.house()
pub live house = @game.house
pub live facing = @game.facing
pub live pulls = @game.pulls

// The strip to pick out on both plans, and the pieces that are in the way. A refusal comes first,
// since the plans have to match the sentence that explains it.
pub live marked_strip = if @notice is :snagged(strip, _) { strip } else { @considered }
pub live culprits = if @notice.is_refusal() { @notice.culprits() } else { in_the_way(@considered) }

fn in_the_way(strip: Strip?) -> List<Int> {
  if strip is some(it) and @house.snag(it) is some(:furniture(indexes)) { indexes } else { [] }
}

pub fn consider(strip: Strip?) {
  @considered = strip
  if strip is not none and @notice.is_refusal() and @marked_strip != strip { @notice = :quiet }
}

pub fn step(direction: Direction) {
  @game.facing = direction
  @notice = :quiet
  @considered = none
  _ = @game.house.step(direction) catch bump {
    if bump is :stuck(index) { @notice = :stuck(index) }
    return
  }
}

pub fn pull(strip: Strip) {
  @game.house.pull(strip) catch snag {
    @notice = :snagged(strip, snag)
    return
  }

  @game.pulls += 1
  @notice = :pulled(strip)
}
