// Turns what the pointer asks for into ordinary steps, so that it can't do anything that the arrow
// keys couldn't.
import ./grid { Cell, Direction }
import ./house { House }
import ./notice { Notice }
import ./walking

// A piece that's being dragged, and the part that it's held by.
pub data Grip { piece: Size, part: Size }

pub type Errand = walk(Cell) | drag(Grip, Cell)

pub fn grip_at(house: House, cell: Cell) -> Grip? {
  piece = try house.piece_at(cell)
  Grip { piece, part: try house.pieces[piece].parts.find_where(part => part.cell == cell) }
}

// It's none once the errand is done, or can go no further.
pub fn Errand.next_step(self, house: House) -> Direction? {
  match self {
    :walk(goal) => (try routes(house).get(goal)).first()
    :drag(grip, goal) => {
      // The shortest route goes on in a straight line, where the other would zigzag.
      choices = ways_toward(house, grip, goal).filter_map(way => shove(house, grip.piece, way))
      (try choices.min_by(route => route.size)).first()
    }
  }
}

// Why an errand that has no next step fell short, if it did.
pub fn Errand.shortfall(self, house: House) -> Notice? {
  match self {
    :walk(goal) => if house.mover == goal { none } else { Notice.no_way(goal) }
    :drag(grip, goal) => {
      ways = ways_toward(house, grip, goal)
      if ways.is_empty() { return none }
      has_room = ways.any(way => house.pushed(grip.piece, way) is not none)
      if has_room { Notice.out_of_reach(grip.piece) } else { Notice.stuck(grip.piece) }
    }
  }
}

// The step that would push this piece from where the mover stands.
pub fn step_into(house: House, piece: Size) -> Direction? {
  Direction.all.first_where(way => meets(house, house.mover, way, piece))
}

fn meets(house: House, from: Cell, way: Direction, piece: Size) -> Bool {
  walking.step_from(house.plan, house.folds, from, way) is some(to) and house.piece_at(to) == piece
}

// The shortest walk to each cell that can be reached without pushing anything, nearest first.
fn routes(house: House) -> Map<Cell, List<Direction>> {
  var found = Map<Cell, List<Direction>>(), waiting = Deque<(Cell, List<Direction>)>()
  waiting.push_back((house.mover, []))
  while waiting.pop_front() is some((cell, route)) {
    if found.has(cell) or house.piece_at(cell) is not none { continue }

    for way in Direction.all {
      if walking.step_from(house.plan, house.folds, cell, way) is some(next)
          and not found.has(next) {
        waiting.push_back((next, route + [way]))
      }
    }

    found[cell] = route
  }

  found
}

// The steps that get behind a piece, and push it one pace.
fn shove(house: House, piece: Size, way: Direction) -> List<Direction>? {
  if house.pushed(piece, way) is none { return none }
  for cell, route in routes(house) {
    if meets(house, cell, way, piece) { return route + [way] }
  }

  none
}

// The ways that bring the held part nearer to the goal. One that would carry it over the goal is
// left out, or a piece that's dragged onto a tucked strip would hop across it for ever.
fn ways_toward(house: House, grip: Grip, goal: Cell) -> List<Direction> {
  held = house.pieces[grip.piece].parts[grip.part].cell
  Direction.all.filter(way => {
    next = house.folds.neighbor(held, way) else held
    paces_ahead(held, goal, way) > 0 and paces_ahead(next, goal, way) >= 0
  })
}

fn paces_ahead(from: Cell, goal: Cell, way: Direction) -> Int {
  (goal.column - from.column) * way.across + (goal.row - from.row) * way.down
}
