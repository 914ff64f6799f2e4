// Where a step leads, through rooms, seams, windows and the front door. Furniture is left out here.
import ./floor_plan { FloorPlan, windows_of }
import ./folds { Folds, Spot, are_touching }
import ./grid { Axis, Cell, Direction, Strip }

// Whether the two cells are one step apart, if neither is a wall.
spec fn leads_to(
  plan: FloorPlan,
  folds: Folds,
  from: Cell,
  direction: Direction,
  to: Cell,
) -> Bool {
  // Inside, a step goes straight over what's tucked, and the doorstep counts as one more square.
  if folds.is_inside(from) or folds.is_inside(to) {
    doorstep = Cell { column: plan.door, row: 12 }
    return folds.are_facing(from, to, direction)
      and [from, to].all(cell => folds.is_inside(cell) or cell == doorstep)
  }

  // Outside, it goes to the very next square, and through the wall only at a tucked strip's end.
  axis = if direction.across == 0 { Axis.column } else { Axis.row }
  are_touching(from, to, direction)
    and (from.is_in_house() == to.is_in_house() or folds.along(axis).is_tucked(from.line(axis)))
}

// It's none if a wall or the hedge is in the way.
pub fn step_from(plan: FloorPlan, folds: Folds, from: Cell, direction: Direction) -> Cell? {
  // Every step that the rules allow is taken, and no other.
  claim every to: Cell {
    (result == to)
      == (leads_to(plan, folds, from, direction, to)
        and (plan.is_floor(to) or not to.is_in_house()))
  }

  // The front door is the only way between inside and outside.
  claim if result is some(to) and folds.is_inside(to) != folds.is_inside(from) {
    from == plan.doorstep() or to == plan.doorstep()
  }

  // Within the house, a step is one pace as it's measured on that side.
  claim if result is some(to) and from.is_in_house() and to.is_in_house() {
    folds.neighbor(from, direction) == to
  }

  claim if from.is_in_house()
      and folds.neighbor(from, direction) is some(to)
      and plan.is_floor(to) {
    result == to
  }

  to = through_door(plan, folds, from, direction) else try past_windows(folds, from, direction)
  if to.is_in_house() and not plan.is_floor(to) { none } else { to }
}

// The door opens on the last row that's inside. If its own column is tucked, it's just a window.
fn through_door(plan: FloorPlan, folds: Folds, from: Cell, direction: Direction) -> Cell? {
  if folds.columns.is_tucked(plan.door) { return none }
  x = folds.columns.position_of(plan.door)
  mat = try folds.cell_at(Spot { side: :inside, x, y: folds.rows.extent() - 1 })
  if from == mat and direction == :south { return plan.doorstep() }
  if from == plan.doorstep() and direction == :north { mat } else { none }
}

// A window is open only while its strip is tucked.
fn past_windows(folds: Folds, from: Cell, direction: Direction) -> Cell? {
  to = try folds.neighbor(from, direction)
  if to.is_in_house() == from.is_in_house() { return to }
  sill = if to.is_in_house() { to } else { from }
  is_open = match direction {
    :north | :south => folds.columns.is_tucked(sill.column)
    :west | :east => folds.rows.is_tucked(sill.row)
  }

  if is_open { to } else { none }
}

// If a step leads into a square of the house, no other cell is one pace behind that square.
pub proof fn one_way_in(
  plan: FloorPlan,
  folds: Folds,
  from: Cell,
  other: Cell,
  direction: Direction,
) {
  require other.is_in_house() and other != from
  claim if step_from(plan, folds, from, direction) is some(to) and to.is_in_house() {
    folds.spot_of(to) != folds.spot_of(other).shifted(direction.across, direction.down)
  }
}

// A window is no use unless the mover can get round to it, whatever is tucked.
pub proof fn the_garden_path_is_never_blocked(plan: FloorPlan, folds: Folds, from: Cell, to: Cell) {
  require not from.is_in_house() and not to.is_in_house()
  claim every direction: Direction {
    if are_touching(from, to, direction) { step_from(plan, folds, from, direction) == to }
  }
}

pub proof fn windows_open_on_tucked_strips(plan: FloorPlan, folds: Folds, strip: Strip) {
  claim every window in windows_of(strip) {
    if folds.is_tucked(strip) and plan.is_floor(window.sill) {
      step_from(plan, folds, window.garden, window.inward) == window.sill
    }
  }

  claim every window in windows_of(strip) {
    if not folds.is_tucked(strip) and window.garden != plan.doorstep() {
      step_from(plan, folds, window.garden, window.inward) is none
    }
  }
}
