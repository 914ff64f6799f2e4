import ./testing/samples { mine, moves_of, wide_open }

fn Shelf.blueprint(self, id: Str) -> Blueprint? { @entries.get(id)?.blueprint }

test "a house that's sent again takes the link's words, and keeps the lower par" {
  var shelf = Shelf(), renamed = mine("ee G G G ee G")
  renamed.title = "Yours"
  renamed.hint = "Pull G."
  expect shelf.receive("a", renamed) == "a" and shelf.receive("b", mine("ee G ee G")) == "a"
  expect shelf.blueprint("a") == mine("ee G ee G")
  expect shelf.receive("c", renamed) == "a" and shelf.ids() == ["a"]
  renamed.offer(moves_of("ee G ee G"))
  expect shelf.blueprint("a") == renamed
}

test "another design is a new entry whatever its title, and a draft is never taken for one" {
  var shelf = Shelf()
  shelf.add("z", mine("ee G G G ee G"), false)
  expect shelf.receive("y", mine("ee G ee G")) == "y" and shelf.receive("x", wide_open()) == "x"
  expect shelf.ids() == ["z", "y", "x"] and shelf.blueprint("z")?.par() == 4
}

test "a full shelf refuses one more, and still takes a house that it has" {
  var shelf = Shelf()
  _ = shelf.receive("sent", mine("ee G G G ee G"))
  for i in 1..50 { shelf.add("{i}", mine(""), false) }
  expect shelf.add("more", mine(""), false) fails Full {}
  expect shelf.receive("more", wide_open()) fails Full {}
  expect shelf.receive("more", mine("ee G ee G")) == "sent"
  shelf.set("7", none)
  expect shelf.receive("more", wide_open()) == "more" and shelf.ids().last() == "more"
}

test "a trial's par goes only to the design that was tried, and outlasts a stale change of title" {
  var shelf = Shelf(), renamed = mine("")
  shelf.add("a", mine(""), false)
  shelf.note_trial("a", wide_open())
  expect shelf.blueprint("a") == mine("")
  shelf.note_trial("a", mine("ee G ee G"))
  renamed.title = "Yours"
  shelf.revise("a", mine(""), renamed)
  expect shelf.blueprint("a") is some(kept) and kept.title == "Yours" and kept.par() == 2
}

test "an edit of a draft that has changed since is refused" {
  var shelf = Shelf()
  shelf.add("a", wide_open(), false)
  shelf.revise("a", mine(""), mine("ee G ee G"))
  expect shelf.blueprint("a") == wide_open()
}
