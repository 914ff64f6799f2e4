// Houses and moves for the tests to work with.
import random
import ../blueprint { Blueprint }
import ../design { Design }
import ../floor_plan { FloorPlan }
import ../furniture { Kind, Placing }
import ../game { Game }
import ../grid { Cell, Direction, Strip, paces }
import ../house { House }
import ../moves { Move }
import ../street { puzzles }

const all_cords = "A B C D E F G H I J K L 1 2 3 4 5 6 7 8 9 10 11 12"

pub fn cell(name: Str) -> Cell { Cell.parse(name) else panic("no cell is named {name}") }

pub fn strip(label: Str) -> Strip { Strip.parse(label) else panic("no strip is labeled {label}") }

// One great hall, with its front door in column F.
pub fn try_house(
  pieces: Str,
  mover: Str = "L12",
  walls: Str = "",
  parlor: Str = "",
  cords: Str = all_cords,
) -> House? {
  var plan = try FloorPlan.parse("hhhhhhhhhhhh\n".repeat(paces), "F", cords)
  for wall in walls.words() {
    plan.tiles[cell(wall).row * paces + cell(wall).column] = :wall
  }

  for square in parlor.words() {
    plan.tiles[cell(square).row * paces + cell(square).column] = :floor(:parlor)
  }

  House.furnished(plan, try furniture.parse(pieces), cell(mover))
}

pub fn bare_house(
  pieces: Str,
  mover: Str = "L12",
  walls: Str = "",
  parlor: Str = "",
  cords: Str = all_cords,
) -> House {
  try_house(pieces, mover: mover, walls: walls, parlor: parlor, cords: cords)
    else panic("the sample breaks a rule")
}

pub fn make(edit house: House, move: Move) {
  var attempt = Game(house)
  _ = attempt.make(move)
  house = attempt.house
}

pub fn play(edit house: House, list: Str) {
  for move in moves_of(list) { make(edit house, move) }
}

// The true cells of a piece, as in "C1 D1".
pub fn cells_of(house: House, index: Int) -> Text {
  house.pieces[index].parts.map(part => part.cell.name()).join(" ")
}

pub fn moves_of(list: Str) -> List<Move> { moves.parse(list) else panic("can't read {list}") }

// These few cords are all near the furniture, so that random moves run into the rules.
pub fn random_move(edit rng: random.Rng) -> Move {
  cords = ["C", "D", "E", "F", "G", "H", "I", "8", "9", "10", "11", "12"]
  if rng.below(4) == 0 {
    :pull(strip(cords[rng.below(cords.size)]))
  } else {
    :step(Direction.all[rng.below(4)])
  }
}

pub fn at(kind: Kind, corner: Str, is_turned: Bool = false) -> Placing {
  Placing { kind, column: cell(corner).column, row: cell(corner).row, is_turned }
}

pub fn narrow_door() -> Design {
  Design.copy_of(puzzles[0].house()) else panic("the first house can't be copied")
}

// A copy of the first house, with this solution if it's one.
pub fn mine(list: Str) -> Blueprint {
  var blueprint = Blueprint("Mine", "", narrow_door())
  blueprint.offer(moves_of(list))
  blueprint
}

// Mine, with a doorway at G3 and G4 that the piano goes straight through.
pub fn wide_open() -> Blueprint {
  var design = narrow_door()
  for square in ["G3", "G4"] {
    design.paint(cell(square), :floor(:hall)) catch _ {}
  }

  var blueprint = Blueprint("Mine", "", design)
  blueprint.offer(moves_of("eeeee"))
  blueprint
}
