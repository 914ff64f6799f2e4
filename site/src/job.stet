// A house to play in, wherever it came from.
import ./blueprint { Blueprint }
import ./design { Design }
import ./flaws { start_of }
import ./house { House }
import ./shelf { Entry }
import ./street { puzzles }
import ./timeline { Timeline }

// One of the nine has its place on the street.
pub type Origin = street(Size) | sent | trial

// Its game and its score are saved under the id. A saved game goes by the order of the pieces in
// `start`, which for the nine is as they're written, and not as their designs have it.
pub data Job { id: Text, origin: Origin, brief: Text, start: House, blueprint: Blueprint }

pub fn Job.on_street(index: Size) -> Job {
  puzzle = puzzles[index]
  start = puzzle.house()
  design = Design.copy_of(start) else panic("{puzzle.id} breaks a rule of building")
  var blueprint = Blueprint(puzzle.title, puzzle.hint, design)
  blueprint.offer(puzzle.moves())
  Job { id: puzzle.id, origin: :street(index), brief: puzzle.brief, start, blueprint }
}

// It's none for a draft that has a flaw.
pub fn Job.own(id: Str, entry: Entry) -> Job? {
  (origin, brief) = if entry.is_sent {
    (Origin.sent, "This house came by a link.")
  } else {
    (Origin.trial, "A trial of your draft. Finish it to set the par.")
  }

  Job { id, origin, brief, start: try start_of(entry.blueprint.design), blueprint: entry.blueprint }
}

// A trial has its draft's present words, par and solution, for as long as it's of the same design.
pub fn Job.following(self, draft: Blueprint?) -> Job {
  if draft is some(blueprint) and blueprint.design == @blueprint.design {
    Job { ..self, blueprint }
  } else {
    self
  }
}

const trial_mark = "/trial"

// What's saved as the house that was last opened. A draft's own id means that it was being built.
pub fn Job.address(self) -> Text {
  if @origin == :trial { @id + trial_mark } else { @id }
}

pub fn id_in(address: Str) -> Str { address.strip_suffix(trial_mark) else address }

pub fn Job.street_index(self) -> Size? {
  if @origin is :street(index) { index } else { none }
}

pub fn Job.new_timeline(self) -> Timeline {
  if @origin == :trial { Timeline.trial(@start) } else { Timeline(@start) }
}

test "each of the nine keeps its solution" {
  for index, puzzle in puzzles {
    expect Job.on_street(index).blueprint.solution == puzzle.moves()
  }
}
