// A house to play in, wherever it came from.
import ./blueprint { Blueprint }
import ./design { Design }
import ./flaws { start_of }
import ./house { House }
import ./shelf { Entry, Shelf }
import ./street { puzzles }
import ./timeline { Timeline }

// One of the nine has its place on the street.
pub type Origin = street(Size) | sent | trial

// Its game and its score are saved under the id. A saved game goes by the order of the pieces in
// `start`, which for the nine is as they're written, and not as their designs have it.
pub type Job {
  pub readonly id: Text,
  pub readonly origin: Origin,
  pub readonly brief: Text,
  pub readonly start: House,
  // The house as it was opened, with any par that this tab has set in it since.
  opened_as: Blueprint,
}

pub fn Job.on_street(index: Size) -> Job {
  puzzle = puzzles[index]
  start = puzzle.house()
  design = Design.copy_of(start) else panic("{puzzle.id} breaks a rule of building")
  var blueprint = Blueprint(puzzle.title, puzzle.hint, design)
  blueprint.offer(puzzle.moves())
  Job { id: puzzle.id, origin: :street(index), brief: puzzle.brief, start, opened_as: blueprint }
}

// It's none for a draft that has a flaw.
pub fn Job.own(id: Str, entry: Entry) -> Job? {
  (origin, brief) = if entry.is_sent {
    (Origin.sent, "This house came by a link.")
  } else {
    (Origin.trial, "A trial of your draft. Finish it to set the par.")
  }

  Job { id, origin, brief, start: try start_of(entry.blueprint.design), opened_as: entry.blueprint }
}

// Whether My houses still has the plan that's being played. A trial is outdated once its draft has
// another plan.
pub type Standing = current | outdated | not_on_shelf

pub fn Job.standing(self, shelf: Shelf) -> Standing {
  entry = shelf.entries.get(@id) else return :not_on_shelf
  if entry.blueprint.design == @opened_as.design { return :current }
  if entry.is_sent { :not_on_shelf } else { :outdated }
}

// A trial has its draft's present words, par and solution, until it's outdated.
pub fn Job.blueprint(self, shelf: Shelf) -> Blueprint {
  if @standing(shelf) == :current and shelf.draft(@id) is some(draft) { draft } else { @opened_as }
}

pub fn Job.learn_from(edit self, solved: Blueprint) { @opened_as.learn_from(solved) }

const trial_mark = "/trial"

// What's saved as the house that was last opened. A draft's own id means that it was being built.
pub fn Job.bookmark(self) -> Text {
  if @origin == :trial { @id + trial_mark } else { @id }
}

pub fn id_in_bookmark(bookmark: Str) -> Str { bookmark.strip_suffix(trial_mark) else bookmark }

pub fn Job.new_timeline(self) -> Timeline {
  if @origin == :trial { Timeline.trial(@start) } else { Timeline(@start) }
}

// The game to go on with when none is saved, where `left` is the one that this tab left there. A
// trial begins again, since another tab clears it by changing its draft.
pub fn Job.unsaved_timeline(self, take left: Timeline?) -> Timeline {
  if @origin != :trial and take left is some(own) { own } else { @new_timeline() }
}
