// Going to a house: one of the nine, one of My houses, or the one that a link holds.
import browser
import router
import widgets/dialog
import ./blueprint { Blueprint }
import ./building
import ./design { Design }
import ./flaws { Flaw, flaws_of }
import ./job { Job }
import ./my_houses
import ./parcel
import ./play
import ./progress
import ./shelf { Full, most_houses }

const link_mark = "house="

pub live open_id = building.id else play.job.id
live is_own_house_open = building.id is not none or play.job.origin is not :street(_)
live is_open_house_gone = @is_own_house_open and not my_houses.shelf.entries.has(@open_id)

pub type Mishap = bad_link | no_room_for_link | no_room_for_draft | removed

// This stays until it's dismissed, or another house is opened.
pub var mishap: Mishap? = none

pub fn dismiss_mishap() { @mishap = none }

pub fn Mishap.sentence(self) -> Text {
  match self {
    :bad_link => "That link doesn't hold a house that can be finished."
    :no_room_for_link => "My houses is full, at {most_houses}. Remove one, and open the link again."
    :no_room_for_draft => "My houses is full, at {most_houses}. Remove one to make a new draft."
    :removed => "The house that was open has been removed."
  }
}

// The house goes after the "#", which a browser doesn't send to the server. It's none while the
// house has no par.
pub fn link_to(blueprint: Blueprint) -> Text? {
  if blueprint.solution is none { return none }
  "{window.origin}{window.location.pathname}#{link_mark}{parcel.pack(blueprint)}"
}

// A link is taken off the address once it's read, or a reload would open it again.
task follow_link {
  restart on router.fragment()

  fragment = router.fragment()
  if fragment.is_empty() { return }
  router.replace("?")
  open_link(fragment)
}

fn open_link(fragment: Str) {
  found = parcel.unpack(fragment.strip_prefix(link_mark) else "")
  if found is some(sent) and sent.solution is not none {
    id = my_houses.receive(sent) catch Full(_) {
      @mishap = Mishap.no_room_for_link
      return
    }

    enter(my_houses.job_of(id) else panic("a house with a solution has no flaw"))
  } else {
    @mishap = Mishap.bad_link
  }
}

fn enter(take job: Job) {
  @mishap = none
  building.close()
  progress.note_opened(job.bookmark())
  play.open(job)
}

pub fn open_street(index: Size) {
  if building.id is not none or play.job.origin != :street(index) { enter(Job.on_street(index)) }
}

pub fn open_own(id: Str) {
  if id != @open_id { load_and_open(id) }
}

// Opens one of My houses as it's now saved. A draft opens to be built.
fn load_and_open(id: Str) {
  entry = my_houses.load(id) else return
  if entry.draft() is some(draft) {
    build(id, draft)
  } else if Job.own(id, entry) is some(job) {
    enter(job)
  }
}

fn build(id: Str, draft: Blueprint) {
  @mishap = none
  play.leave()
  building.open(id, draft)
  progress.note_opened(id)
}

// Tries the draft that's being built, as it's now saved. If it can't be tried, this returns why.
pub fn try_draft() -> List<Flaw> {
  id = copy (building.id else return [])
  building.finish()
  if my_houses.job_of(id) is some(job) {
    enter(job)
    return []
  }

  // Opening it again clears what the page was saying, which the flaws now replace.
  if my_houses.draft(id) is some(draft) { build(id, draft) }
  flaws_of(building.draft.design)
}

// Goes back from a trial to its draft.
pub fn keep_building() { load_and_open(play.job.id) }

pub live open_blueprint = if building.id is none { play.blueprint } else { building.draft }

// The open house as it's now saved, which this tab may not have heard of yet.
pub fn load_open_blueprint() -> Blueprint {
  if building.id is none { return my_houses.load_blueprint(play.job) }
  building.load_draft()
  building.draft
}

// The game on the screen, as a draft would have it. It's none if no draft could match it.
pub fn game_as_it_stands() -> Blueprint? {
  Blueprint(play.blueprint.title, play.blueprint.hint, try Design.copy_of(play.house))
}

// Returns false if there's no room for it.
pub fn begin_draft(from: Blueprint) -> ignorable Bool {
  draft = from.unsolved()
  id = my_houses.add_draft(draft) catch Full(_) {
    @mishap = Mishap.no_room_for_draft
    return false
  }

  build(id, draft)
  true
}

pub action ask_to_remove(id: Text) {
  skip if running

  title = copy (my_houses.shelf.entries.get(id) else return).blueprint.title
  is_sure = await dialog.confirm(
    "Remove {title}?",
    detail: "Its game and its score go with it. This can't be undone.",
    accept: "Remove",
    decline: "Keep it",
    is_destructive: true,
  )
  if not is_sure { return }
  if id == @open_id { open_street(0) }
  my_houses.remove(id)
  @mishap = none
}

// This saves nothing, since the tab that removed the house may still be saving the scores.
task leave_removed_house {
  run while @is_open_house_gone

  @mishap = Mishap.removed
  building.close()
  play.open(Job.on_street(0))
}
