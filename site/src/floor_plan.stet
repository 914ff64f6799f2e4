// The parts of a house that never change: its rooms, its walls, its door and its cords.
import ./grid { Cell, Direction, Line, Strip, paces }

pub table Room | letter: u8 | title: Str {
  parlor       | 'p'        | "Parlor"
  music        | 'm'        | "Music room"
  hall         | 'h'        | "Hall"
  library      | 'l'        | "Library"
  kitchen      | 'k'        | "Kitchen"
  dining       | 'd'        | "Dining room"
  bedroom      | 'b'        | "Bedroom"
  bath         | 'w'        | "Bath"
  conservatory | 'c'        | "Fernery"
}

// Shelves and hearths are walls that look different.
pub type Tile = floor(Room) | wall | shelves | hearth

pub const all_tiles: List<Tile> =
  Room.all.map(room => Tile.floor(room)) + [Tile.wall, Tile.shelves, Tile.hearth]

pub data FloorPlan {
  // These go row by row from the north-west corner.
  tiles: List<Tile>,
  // The front door is in the south wall, in this column.
  door: Line,
  cords: List<Strip>,
} where tiles.size == paces * paces

// One end of a strip, where someone in the garden could climb in.
pub data Window { garden: Cell, sill: Cell, inward: Direction }

pub fn windows_of(strip: Strip) -> [Window; 2] {
  // There's one at each end of the strip, and each faces along it.
  claim result[0].sill != result[1].sill
  claim every window in result {
    strip.has(window.sill)
      and not window.garden.is_in_house()
      and window.garden.line(strip.axis) == strip.line
      and window.sill.column == window.garden.column + window.inward.across
      and window.sill.row == window.garden.row + window.inward.down
  }

  line = strip.line
  match strip.axis {
    :column => [
      Window { garden: at(line, -1), sill: at(line, 0), inward: :south },
      Window { garden: at(line, paces), sill: at(line, paces - 1), inward: :north },
    ]
    :row => [
      Window { garden: at(-1, line), sill: at(0, line), inward: :east },
      Window { garden: at(paces, line), sill: at(paces - 1, line), inward: :west },
    ]
  }
}

fn at(column: Int, row: Int) -> Cell { Cell { column, row } }

pub fn FloorPlan.tile_at(self, column: Line, row: Line) -> Tile { @tiles[row * paces + column] }

// It's none for a wall, and for the garden.
pub fn FloorPlan.room_at(self, cell: Cell) -> Room? {
  if not cell.is_in_house() { return none }
  if @tile_at(cell.column, cell.row) is :floor(room) { room } else { none }
}

pub fn FloorPlan.is_floor(self, cell: Cell) -> Bool {
  // The claims about steps and pushes rest on this, so no floor may be mistaken for a wall.
  claim result
    == (0 <= cell.column < paces
      and 0 <= cell.row < paces
      and @tiles[cell.row * paces + cell.column] is :floor(_))

  @room_at(cell) is not none
}

// The cell of the garden that's just outside the front door.
pub fn FloorPlan.doorstep(self) -> Cell { at(@door, paces) }

// Reads twelve lines of twelve characters, which are the rooms' letters, "#" for a wall, "=" for
// shelves and "F" for a hearth. Cords are given by their labels, as in "C 4".
pub fn FloorPlan.parse(drawing: Str, door: Str, cords: Str) -> FloorPlan? {
  lines = drawing.lines()
  if lines.size != paces or lines.any(line => line.size != paces) { return none }

  var tiles = List<Tile>(), strips = List<Strip>()
  for line in lines {
    for letter in line.bytes { tiles.push(try Tile.parse(letter)) }
  }

  for label in cords.words() { strips.push(try Strip.parse(label)) }
  FloorPlan { tiles, door: (try Strip.parse(door)).line, cords: strips }
}

pub fn Tile.letter(self) -> u8 {
  match self {
    :floor(room) => room.letter
    :wall => '#'
    :shelves => '='
    :hearth => 'F'
  }
}

pub fn Tile.parse(letter: u8) -> Tile? {
  claim every tile: Tile { (result == tile) == (tile.letter() == letter) }

  match letter {
    '#' => Tile.wall
    '=' => Tile.shelves
    'F' => Tile.hearth
    else => Tile.floor(try Room.all.first_where(room => room.letter == letter))
  }
}
