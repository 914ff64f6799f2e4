// Things to do to a timeline.
import ../moves { Move }
import ../timeline { Timeline }
import ./samples { strip }

// These are done in the first house, where the mover starts due west of the piano.
pub type Doing = east | west | pull | undo | redo | start_over | begin_showing | show | leave

pub fn perform(edit timeline: Timeline, doing: Doing) {
  match doing {
    :east | :west | :pull => _ = timeline.make(move_for(doing)) catch _ {}
    :undo => if timeline.can_undo() { timeline.undo() }
    :redo => if timeline.can_redo() { timeline.redo() }
    :start_over => timeline.start_over()
    :begin_showing => timeline.begin_showing()
    :show => if timeline.current().is_showing {
      _ = timeline.show(move_for(:east)) catch _ {}
    }
    :leave => timeline.leave_showing()
  }
}

pub fn move_for(doing: Doing) -> Move {
  match doing {
    :pull => :pull(strip("G"))
    :west => :step(:west)
    else => :step(:east)
  }
}

pub fn reloaded(timeline: Timeline) -> Timeline {
  Timeline.parse(timeline.encode(), timeline.start) else panic("what was saved can't be read")
}
