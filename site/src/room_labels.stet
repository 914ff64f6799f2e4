// Finds a clear stretch of floor on which to write each room's name.
import ./floor_plan { Room }
import ./grid { Cell, paces }
import ./house { House }
import ./layout { Layout, pace }

// The middle of the label, in the plan's units.
pub data Label { key room: Room, x: Int, y: Int }

// Cells of one room that a plan shows side by side.
data Run { room: Room, row: Int, first: Cell, length: Int }

// The names keep clear of where things stand at the start, and don't jump about as those are moved.
// A room is left out if none of its rows has space.
pub fn labels(start: House, layout: Layout) -> List<Label> {
  runs = clear_runs(start, layout)
  Room.all.filter_map(room => {
    fitting = runs.filter(run => run.room == room and run.length * 4 >= room.title.size)
    row_sum = fitting.sum(run => run.row)
    run = try fitting.min_by(run => (-run.length, (run.row * fitting.size - row_sum).abs()))
    first = layout.cell_frame(run.first)
    Label { room, x: first.x + run.length * pace / 2, y: first.y + pace / 2 }
  })
}

fn clear_runs(start: House, layout: Layout) -> List<Run> {
  var runs = List<Run>()
  for row in 0..paces {
    var previous: Room? = none
    for column in 0..paces {
      cell = Cell { column, row }
      if not layout.shows(cell) { continue }

      is_taken = start.mover == cell or start.piece_at(cell) is not none
      here = if is_taken { none } else { start.plan.room_at(cell) }
      if here is some(room) {
        if previous != room { runs.push(Run { room, row, first: cell, length: 0 }) }
        runs[runs.size - 1].length += 1
      }

      previous = here
    }
  }

  runs
}
