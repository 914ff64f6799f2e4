// My houses: the drafts, and the houses that have been sent, each under an id of its own.
import json { Json }
import ./blueprint { Blueprint }
import ./parcel

pub const most_houses = 50

// The numbers keep the houses in the order that they came.
pub data Entry { number: Int, is_sent: Bool, blueprint: Blueprint }
  where not is_sent or blueprint.solution is not none

// It's none for a house that was sent.
pub fn Entry.draft(self) -> Blueprint? {
  if @is_sent { none } else { @blueprint }
}

pub data Full {}

pub type Shelf { pub readonly entries: Map<Text, Entry> = Map() }

pub fn Shelf.new() -> Shelf { Shelf {} }

spec fn Shelf.differs_only_at(self, before: Shelf, id: Str) -> Bool {
  every other: Text {
    other == id or @entries.get(other) == before.entries.get(other)
  }
}

pub fn Shelf.draft(self, id: Str) -> Blueprint? { @entries.get(id)?.draft() }

pub fn Shelf.ids(self) -> List<Text> {
  @entries.keys().sorted_by(id => (@entries.get(id)?.number else 0, id[..]))
}

pub fn Shelf.add(edit self, id: Str, take blueprint: Blueprint, is_sent: Bool) {
  require not @entries.has(id) and (not is_sent or blueprint.solution is not none)
  claim fails == (old @entries.size >= 50)
  claim if fails { identical(self, old self) }
  claim if succeeds {
    @entries.get(id) is some(entry) and (entry.blueprint, entry.is_sent) == (old blueprint, is_sent)
  }

  claim @differs_only_at(old self, id)

  if @entries.size >= most_houses { fail Full {} }
  last = @entries.map((_, entry) => entry.number).max() else 0
  @entries[id] = Entry { number: last.saturating_add(1), is_sent, blueprint }
}

// Takes in the house of a link, and returns its id, which is `new_id` unless it was sent before.
pub fn Shelf.receive(edit self, new_id: Str, sent: Blueprint) -> Text {
  require not @entries.has(new_id) and sent.solution is not none
  spec is_known = any _, entry in old @entries {
    entry.is_sent and entry.blueprint.design == sent.design
  }

  claim fails == (not is_known and old @entries.size >= 50)
  claim if fails { identical(self, old self) } else { @differs_only_at(old self, result) }
  claim if succeeds and not is_known {
    result == new_id and @entries.get(new_id) is some(now) and now.is_sent and now.blueprint == sent
  }

  // One that's known takes the link's words, and the lower par with its solution.
  claim if succeeds and is_known {
    (old @entries).get(result) is some(was)
      and @entries.get(result) is some(now)
      and was.is_sent
      and now.is_sent
      and (was.blueprint.design, now.blueprint.design) == (sent.design, sent.design)
      and (now.blueprint.title, now.blueprint.hint) == (sent.title, sent.hint)
      and sent.par() is some(theirs)
      and was.blueprint.par() is some(own)
      and now.blueprint.solution
        == if theirs < own { sent.solution } else { was.blueprint.solution }
  }

  id = @id_of_sent(sent) else {
    @add(new_id, sent, true)
    return new_id
  }

  was = @entries.get(id) else panic("it has just been found")
  var blueprint = copy was.blueprint
  blueprint.title = sent.title
  blueprint.hint = sent.hint
  blueprint.learn_from(sent)
  @entries[id] = Entry { ..was, blueprint }
  id
}

fn Shelf.id_of_sent(self, sent: Blueprint) -> Text? {
  for id, entry in @entries {
    if entry.is_sent and entry.blueprint.design == sent.design { return id }
  }

  none
}

// Replaces a draft with an edit of `from`. It keeps a lower par of the same design.
pub fn Shelf.revise(edit self, id: Str, from: Blueprint, take blueprint: Blueprint) {
  claim @differs_only_at(old self, id) and @entries.has(id) == old @entries.has(id)
  claim if (old @entries).get(id) is some(was) and was.is_sent { identical(self, old self) }

  // An edit of an older draft is never saved over a newer one, and any other edit is saved.
  claim if (old @entries).get(id) is some(was) and not was.is_sent {
    if was.blueprint.unsolved() == from.unsolved() {
      @entries.get(id)?.blueprint.unsolved() == (old blueprint).unsolved()
    } else {
      identical(self, old self)
    }
  }

  was = @entries.get(id) else return
  if was.is_sent or was.blueprint.unsolved() != from.unsolved() { return }
  blueprint.learn_from(was.blueprint)
  @entries[id] = Entry { ..was, blueprint }
}

// Gives a draft the solution that its trial has found. It has no effect if the draft has changed.
pub fn Shelf.note_trial(edit self, id: Str, tried: Blueprint) {
  claim @differs_only_at(old self, id)
  claim @entries.get(id)?.blueprint.design == (old @entries).get(id)?.blueprint.design

  // A draft of that design ends with the lower par, and with the trial's if it had none.
  claim if (old @entries).get(id) is some(was)
      and not was.is_sent
      and was.blueprint.design == tried.design
      and tried.par() is some(pulls) {
    @entries.get(id)?.blueprint.par() == min(pulls, was.blueprint.par() else pulls)
  }

  var draft = (@entries.get(id) else return).blueprint
  draft.learn_from(tried)
  @revise(id, draft, draft)
}

// Makes an entry what the browser has saved, which is none if it's been removed.
pub fn Shelf.set(edit self, id: Str, take entry: Entry?) {
  claim @differs_only_at(old self, id) and @entries.get(id) == old entry

  if take entry is some(found) { @entries[id] = found } else { _ = @entries.swap_remove(id) }
}

data Saved { number: Int, is_sent: Bool, house: Text }
Saved is Json { is_saved = true }

pub fn Entry.encode(self) -> Text {
  json.encode(Saved { number: @number, is_sent: @is_sent, house: parcel.pack(@blueprint) })
}

pub fn Entry.parse(text: Str) -> Entry? {
  saved = try json.try_decode<Saved>(text)
  blueprint = try parcel.unpack(saved.house)
  if saved.is_sent and blueprint.solution is none { return none }
  Entry { number: saved.number, is_sent: saved.is_sent, blueprint }
}

pub proof fn a_saved_house_reads_back(entry: Entry) {
  claim Entry.parse(entry.encode()) == entry

  parcel.a_house_unpacks_as_it_was_packed(entry.blueprint)
}
