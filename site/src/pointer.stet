// What a mouse or a finger does on a plan. A click walks, and a drag pushes.
import ./errands { Grip }
import ./grid { Cell }
import ./layout { Layout, margin, view_width }
import ./play

data Press { pointer: Int, cell: Cell, grip: Grip?, has_moved: Bool = false }

var press: Press? = none
pub live is_pressed = @press is not none

// A press was meant for the game as it stood.
task forget_press {
  restart on play.jumps

  @press = none
}

fn cell_under(event: PointerEvent, layout: Layout) -> Cell? {
  scale = F64(view_width) / event.width
  x = try (event.x * scale).floor().to_int()
  y = try (event.y * scale).floor().to_int()
  layout.cell_under(x - margin, y - margin)
}

pub fn go_down(event: PointerEvent, layout: Layout) {
  // A second finger is ignored.
  if event.button != 0 or (@press is some(held) and held.pointer != event.id) { return }
  @press = cell_under(event, layout)
    .map(cell => Press { pointer: event.id, cell, grip: errands.grip_at(play.house, cell) })
}

pub fn move(event: PointerEvent, layout: Layout) {
  under = cell_under(event, layout)
  if edit @press is some(held) and held.pointer == event.id and under != held.cell {
    // A pointer that has left the plan has no square to drag to, but it's no longer a click.
    held.has_moved = true
    cell = under else return
    held.cell = cell
    if held.grip is some(grip) { play.send(:drag(grip, cell)) }
  }
}

pub fn let_go(event: PointerEvent) {
  if @press?.pointer != event.id { return }
  held = @press.take() else return
  match held.grip {
    none => play.send(:walk(held.cell))
    some(grip) => if not held.has_moved { play.nudge(grip.piece) }
  }
}

// The browser has taken the gesture over, as it does to scroll. A drag stops, and a walk
// or a showing that was already under way goes on.
pub fn cancel(event: PointerEvent) {
  if @press?.pointer != event.id { return }
  if @press.take() is some(held) and held.grip is not none and held.has_moved { play.halt() }
}
