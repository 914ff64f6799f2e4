// Houses for the tests to work in.
import ./floor_plan { FloorPlan }
import ./furniture { Piece }
import ./game { Game }
import ./grid { Cell, Strip, paces }
import ./house { House }
import ./moves { Move }

const all_cords = "A B C D E F G H I J K L 1 2 3 4 5 6 7 8 9 10 11 12"

pub fn cell(name: Str) -> Cell { Cell.parse(name) else panic("no cell is named {name}") }

pub fn strip(label: Str) -> Strip { Strip.parse(label) else panic("no strip is labeled {label}") }

// One great hall, with its front door in column F.
pub fn try_house(
  pieces: Str,
  mover: Str = "L12",
  walls: Str = "",
  parlor: Str = "",
  cords: Str = all_cords,
) -> House? {
  var plan = try FloorPlan.parse("hhhhhhhhhhhh\n".repeat(paces), "F", cords)
  for wall in walls.words() {
    plan.tiles[cell(wall).row * paces + cell(wall).column] = :wall
  }

  for square in parlor.words() {
    plan.tiles[cell(square).row * paces + cell(square).column] = :floor(:parlor)
  }

  House.furnished(plan, try furniture.parse(pieces), cell(mover))
}

pub fn bare_house(
  pieces: Str,
  mover: Str = "L12",
  walls: Str = "",
  parlor: Str = "",
  cords: Str = all_cords,
) -> House {
  try_house(pieces, mover: mover, walls: walls, parlor: parlor, cords: cords)
    else panic("the sample breaks a rule")
}

pub fn make(edit house: House, move: Move) {
  var attempt = Game(house)
  _ = attempt.make(move)
  house = attempt.house
}

pub fn play(edit house: House, list: Str) {
  for move in moves.parse(list) else panic("can't read {list}") { make(edit house, move) }
}

// The true cells of a piece, as in "C1 D1".
pub fn cells_of(house: House, index: Int) -> Text {
  house.pieces[index].parts.map(part => part.cell.name()).join(" ")
}
