// Texts in the browser's storage, each under a key of its own, so that saving one never writes over
// another, even from another tab.

pub type Locker {
  key_start: Text,
  id_start: Text,
  // What each id had when this tab last read or wrote it. Anything else is another tab's.
  pub readonly seen: Map<Text, Text> = Map(),
  // The ids whose latest change the browser refused to save.
  pub readonly unsaved: Set<Text> = Set(),
}

// A key is `key_start` and then an id. The locker has just the ids that begin with `id_start`.
pub fn Locker.open(key_start: Str, id_start: Str = "") -> Locker {
  var locker = Locker { key_start, id_start }
  for id in locker.saved_ids() { locker.mark_seen(id) }
  locker
}

pub fn Locker.saved_ids(self) -> List<Text> {
  Storage.keys(:local)
    .filter(key => key.starts_with(@key_start + @id_start))
    .map(key => "{key[@key_start.size..]}")
}

pub fn Locker.saved_text(self, id: Str) -> Text? { Storage.get(:local, @key_start + id) }

pub fn Locker.is_changed_elsewhere(self, id: Str) -> Bool { @saved_text(id) != @seen.get(id) }

pub fn Locker.mark_seen(edit self, id: Str) {
  if @saved_text(id) is some(text) { @seen[id] = text } else { _ = @seen.swap_remove(id) }
}

// Saves a change of this tab's, and remembers if the browser refuses it.
pub fn Locker.save(edit self, id: Str, text: Str?) {
  if Storage.set(:local, @key_start + id, text) { @forget_refusal(id) } else { @unsaved.add(id) }
  @mark_seen(id)
}

// Clears what's saved. A change that was refused is still unsaved.
pub fn Locker.clear(edit self, id: Str) {
  _ = Storage.set(:local, @key_start + id, none)
  @mark_seen(id)
}

pub fn Locker.forget_refusal(edit self, id: Str) { _ = @unsaved.swap_remove(id) }
