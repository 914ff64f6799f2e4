// Keeps the shelf in the browser, with each house under its own key.
//
// A tab may not have heard what another has saved, so keeping up is done here, and nowhere else.
// Each function that loads or saves something reads the browser's storage first. `shelf` is what
// was last read, which is enough for drawing.
import page
import storage
import ./blueprint { Blueprint }
import ./game { Game }
import ./job { Job }
import ./locker { Locker }
import ./progress
import ./shelf { Entry, Shelf }
import ./timeline { Timeline }
import ./verdict

// An id begins as none of the nine does, since their games and scores are kept alongside.
const id_start = "own-"
const key_start = "missing-rooms-"

var houses = Locker.open(key_start, id_start: id_start)
pub var shelf = shelf_of(@houses.seen)
pub live is_refused = not @houses.unsaved.is_empty()

live other_tabs = storage.watch(key_start + id_start, on.outside_change: catch_up())

task drop_unreadable {
  for id in @houses.seen.keys() {
    if @houses.seen.has(id) and not @shelf.entries.has(id) { drop(id) }

    // Fifty long games take a while to check, and the page goes on meanwhile.
    if job_of(id) is some(job) { progress.check_game(job) }
    await sleep(1ms)
  }
}

fn shelf_of(texts: Map<Text, Text>) -> Shelf {
  var found = Shelf()
  for id, text in texts { found.set(id, Entry.parse(text)) }
  found
}

fn catch_up() {
  for id in @houses.seen.keys() + @houses.saved_ids() { catch_up_on(id) }
}

fn catch_up_on(id: Str) {
  if not @houses.is_changed_elsewhere(id) { return }
  @houses.mark_seen(id)
  @houses.forget_refusal(id)
  @shelf.set(id, Entry.parse(@houses.seen.get(id) else ""))
  if @shelf.entries.has(id) { return }
  if @houses.seen.has(id) { drop(id) } else { progress.forget_game(id) }
}

fn drop(id: Str) {
  progress.note_dropped()
  erase(id)
}

// Only the person's own yes leads here, which app.stet claims.
pub fn remove(id: Str) { erase(id) }

fn erase(id: Str) {
  @shelf.set(id, none)
  save(id)
  progress.forget(id)
}

// Saves a house as the shelf has it, which may be not at all.
fn save(id: Str) { @houses.save(id, @shelf.entries.get(id)?.encode()) }

pub fn job_of(id: Str) -> Job? { Job.own(id, try @shelf.entries.get(id)) }

pub fn draft(id: Str) -> Blueprint? { @shelf.draft(id) }

// The house as it's saved now. It's none if it has been removed.
pub fn load(id: Str) -> Entry? {
  catch_up_on(id)
  @shelf.entries.get(id)
}

// The words, par and solution that the job has now.
pub fn load_blueprint(job: Job) -> Blueprint {
  catch_up_on(job.id)
  job.blueprint(@shelf)
}

// Returns the draft's id. It fails if the shelf is full.
pub fn add_draft(blueprint: Blueprint) -> Text {
  catch_up()
  id = id_start + page.uuid()
  @shelf.add(id, blueprint, false)
  save(id)
  id
}

// Saves `blueprint`, which is an edit of `from`, unless the draft has changed since. A new plan
// clears the trial's game. That's done first, so that no tab finds the new plan with the old game.
pub fn revise(id: Str, from: Blueprint, blueprint: Blueprint) {
  catch_up_on(id)
  before = (draft(id) else return).design
  @shelf.revise(id, from, blueprint)
  if draft(id)?.design != before { progress.forget_game(id) }
  save(id)
  progress.retry_scores()
}

// Returns the house's id. It fails if the shelf is full.
pub fn receive(sent: Blueprint) -> Text {
  catch_up()
  id = @shelf.receive(id_start + page.uuid(), sent)
  save(id)
  id
}

// Scores a finish in a sent house, unless that has been removed.
pub fn note_score(job: Job, game: Game) {
  catch_up_on(job.id)
  if job.standing(@shelf) == :current { progress.note_score(job.id, game) }
}

// Judges a finished trial, and returns its house with the new par if it has set one. The draft
// takes that par too, unless it has another plan by now.
pub fn note_trial(job: Job, timeline: Timeline) -> Blueprint? {
  tried = load_blueprint(job)
  :new_par(solved) = verdict.judge(timeline, tried, tried.par()) else return none
  if job.standing(@shelf) == :current {
    @shelf.note_trial(job.id, solved)
    save(job.id)
  }

  solved
}

// A game is saved only with its house. If the browser refused to save the house, this tries again.
pub fn save_game(job: Job, timeline: Timeline, is_watching: Bool) {
  catch_up_on(job.id)
  if job.standing(@shelf) != :current { return }
  if @houses.unsaved.has(job.id) { save(job.id) }
  if not @houses.unsaved.has(job.id) { progress.save_game(job.id, timeline, is_watching) }
}
