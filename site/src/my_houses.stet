// Keeps the shelf in the browser, with each house under its own key.
import page
import storage
import ./blueprint { Blueprint }
import ./job { Job }
import ./locker { Locker }
import ./progress
import ./shelf { Entry, Shelf }

// An id begins as none of the nine does, since their games and scores are kept alongside.
const id_start = "own-"
const key_start = "missing-rooms-"

var houses = Locker.open(key_start, id_start: id_start)
pub var shelf = shelf_of(@houses.seen)
pub live is_refused = not @houses.unsaved.is_empty()

live other_tabs = storage.watch(key_start + id_start, on.outside_change: catch_up())

task drop_unreadable {
  for id in @houses.seen.keys() {
    if @houses.seen.has(id) and not @shelf.entries.has(id) { drop(id) }

    // Fifty long games take a while to check, and the page goes on meanwhile.
    if job_of(id) is some(job) { progress.check_game(job) }
    await sleep(1ms)
  }
}

fn shelf_of(texts: Map<Text, Text>) -> Shelf {
  var found = Shelf()
  for id, text in texts { found.set(id, Entry.parse(text)) }
  found
}

// Takes in what other tabs have saved. Every change begins with this, since they may not have been
// heard yet.
fn catch_up() {
  for id in @houses.seen.keys() + @houses.saved_ids() { catch_up_on(id) }
}

pub fn catch_up_on(id: Str) {
  if not @houses.is_changed_elsewhere(id) { return }
  @houses.mark_seen(id)
  @houses.forget_refusal(id)
  @shelf.set(id, Entry.parse(@houses.seen.get(id) else ""))
  if @shelf.entries.has(id) { return }
  if @houses.seen.has(id) { drop(id) } else { progress.forget_game(id) }
}

fn drop(id: Str) {
  progress.note_dropped()
  erase(id)
}

// Only the person's own yes leads here, which app.stet claims.
pub fn remove(id: Str) { erase(id) }

fn erase(id: Str) {
  @shelf.set(id, none)
  save(id)
  progress.forget(id)
}

// Saves a house as the shelf has it, which may be not at all.
fn save(id: Str) { @houses.save(id, @shelf.entries.get(id)?.encode()) }

pub fn job_of(id: Str) -> Job? { Job.own(id, try @shelf.entries.get(id)) }

pub fn draft(id: Str) -> Blueprint? {
  entry = try @shelf.entries.get(id)
  if entry.is_sent { none } else { entry.blueprint }
}

// Returns the draft's id. It fails if the shelf is full.
pub fn add_draft(blueprint: Blueprint) -> Text {
  catch_up()
  id = id_start + page.uuid()
  @shelf.add(id, blueprint, false)
  save(id)
  id
}

// The trial goes before the design that it was of, so it's never saved with another.
pub fn revise(id: Str, from: Blueprint, blueprint: Blueprint) {
  catch_up_on(id)
  before = (draft(id) else return).design
  @shelf.revise(id, from, blueprint)
  if draft(id)?.design != before { progress.forget_game(id) }
  save(id)
  progress.retry_scores()
}

pub fn note_trial(job: Job, solved: Blueprint) {
  if not still_has(job) { return }
  @shelf.note_trial(job.id, solved)
  save(job.id)
}

// Returns the house's id. It fails if the shelf is full.
pub fn receive(sent: Blueprint) -> Text {
  catch_up()
  id = @shelf.receive(id_start + page.uuid(), sent)
  save(id)
  id
}

// Whether the shelf has the job's house, with the design that's being played.
pub fn still_has(job: Job) -> Bool {
  catch_up_on(job.id)
  @shelf.entries.get(job.id)?.blueprint.design == job.blueprint.design
}

// Whether the job's house is saved too, so that its game can be. If the browser refused to save the
// house, this tries again.
pub fn has_saved(job: Job) -> Bool {
  if not still_has(job) { return false }
  if @houses.unsaved.has(job.id) { save(job.id) }
  not @houses.unsaved.has(job.id)
}
