// Finds a clear stretch of floor on which to write each room's name.
import ./floor_plan { FloorPlan, Room }
import ./furniture { Piece }
import ./grid { Cell, paces }
import ./layout { Layout, pace }

// The middle of the label, in the plan's units.
pub data Label { key room: Room, x: Int, y: Int }

// Cells of one room that a plan shows side by side.
data Run { room: Room, row: Int, first: Cell, length: Int }

// A room is left out if none of its rows has room for its name, beside the given furniture.
pub fn labels(plan: FloorPlan, layout: Layout, pieces: [Piece]) -> List<Label> {
  runs = clear_runs(plan, layout, pieces)
  Room.all.filter_map(room => {
    fitting = runs.filter(run => run.room == room and run.length * 4 >= room.title.size)
    row_sum = fitting.sum(run => run.row)
    run = try fitting.min_by(run => (-run.length, (run.row * fitting.size - row_sum).abs()))
    start = layout.cell_frame(run.first)
    Label { room, x: start.x + run.length * pace / 2, y: start.y + pace / 2 }
  })
}

fn clear_runs(plan: FloorPlan, layout: Layout, pieces: [Piece]) -> List<Run> {
  var runs = List<Run>()
  for row in 0..paces {
    var previous: Room? = none
    for column in 0..paces {
      cell = Cell { column, row }
      if not layout.shows(cell) { continue }

      here = if pieces.any(piece => piece.covers(cell)) { none } else { plan.room_at(cell) }
      if here is some(room) {
        if previous != room { runs.push(Run { room, row, first: cell, length: 0 }) }
        runs[runs.size - 1].length += 1
      }

      previous = here
    }
  }

  runs
}
