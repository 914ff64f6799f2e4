// Several tabs of one browser: games and scores, My houses, building, trials, and then a model.
import random
import test_tabs { BrowserTab, css, open_tab, role }
import ./blueprint { Blueprint }
import ./parcel
import ./shelf { Entry }
import ./testing/drafting { open_mine, try_it, use }
import ./testing/hands { point_at }
import ./testing/own_houses { address_in, copy_link, link_for, listed, open_row, remove_row }
import ./testing/playing { play_with_keys, play_with_tassels, show }
import ./testing/reading { card_on, heading, mover_on, par_on, piece_on, pulls_on, said, tiles_on }
import ./testing/samples { mine, wide_open }
import ./testing/stored { all_saved, house_keys, store_house }

with test_tabs

const changed = "Another tab has changed this draft."
const cleared = "That change clears the par. Undo brings it back."

// Takes these steps in a second tab, and closes it.
fn elsewhere(steps: fn(BrowserTab)) {
  tab = open_tab("/")
  steps(tab)
  tab.close()
}

fn save_elsewhere(tab: BrowserTab, blueprint: Blueprint, is_heard: Bool) {
  store_house(tab, house_keys(tab)[0], blueprint, is_heard: is_heard)
}

fn saved_draft(tab: BrowserTab) -> Blueprint? {
  Entry.parse(try tab.stored(:local, house_keys(tab)[0]))?.blueprint
}

// The title and the par that this tab's link has in another browser.
fn sent_by(tab: BrowserTab) -> List<Text> {
  other = open_tab(address_in(copy_link(tab)), browser: "other")
  found = heading(other)
  other.close()
  [found[0], found[2]]
}

fn par_text(par: Int?) -> Text {
  if par is some(pulls) { "par {pulls}" } else { "no par yet" }
}

// Games and scores.

test "two tabs keep a game each, in different houses" {
  (first, second) = (open_tab("/"), open_tab("/"))
  play_with_tassels(first, "ee G")
  second.click("The Missing Library")
  play_with_tassels(second, "wss 5")

  third = open_tab("/")
  expect third.is_visible("Restore row 5") and pulls_on(third) == "1 pull"
  third.click("The Narrow Door")
  expect third.is_visible("Restore column G") and pulls_on(third) == "1 pull"
}

test "a house comes back as the last tab to play left it, and no other screen changes" {
  (first, second) = (open_tab("/"), open_tab("/"))
  play_with_tassels(first, "ee G")
  play_with_tassels(second, "ss")
  expect mover_on(first, "inside") == "D3" and pulls_on(first) == "1 pull"
  expect mover_on(open_tab("/"), "inside") == "B5"

  play_with_tassels(first, "e")
  expect mover_on(second, "inside") == "B5" and pulls_on(second) == "0 pulls"
  for title in ["Six Paces", "The Narrow Door"] { second.click(title) }
  expect mover_on(second, "inside") == "E3" and pulls_on(second) == "1 pull"
}

test "a tab that only looks, watches or is refused saves nothing over another's game" {
  (player, onlooker) = (open_tab("/"), open_tab("/"))
  play_with_tassels(player, "ee G e")
  saved = player.stored(:local, "missing-rooms-game-narrow-door")
  expect saved is not none

  for key in ["a", "z", "y", "r"] { onlooker.press(key) }
  onlooker.hover("Tuck column G")
  show(onlooker, 5s)
  for key in ["z", "y", "up", "z"] { onlooker.press(key) }
  for title in ["Six Paces", "The Narrow Door", "Six Paces"] { onlooker.click(title) }
  onlooker.reload()
  onlooker.close()
  expect player.stored(:local, "missing-rooms-game-narrow-door") == saved
  expect player.stored_keys(:local) == ["missing-rooms", "missing-rooms-game-narrow-door"]
}

test "choosing the house that's open loses nothing, and nor does another tab's choice" {
  tab = open_tab("/")
  play_with_tassels(tab, "ee G")
  tab.click("The Narrow Door")
  open_tab("/").click("The Garden Window")
  expect tab.texts(css("h2")) == ["The Narrow Door"] and tab.is_visible("1 pull")
}

test "a copy as it stands is of the game on my screen, and another tab's stays saved" {
  tab = open_tab("/")
  play_with_tassels(tab, "ee")
  play_with_tassels(open_tab("/"), "G ee")
  game = tab.stored(:local, "missing-rooms-game-narrow-door")
  for button in ["My houses", "Copy it as it stands"] { tab.click(button) }
  expect piece_on(tab, "inside", "piano") == "E3 F3 E4 F4" and mover_on(tab, "inside") == "D3"
  expect game is not none and tab.stored(:local, "missing-rooms-game-narrow-door") == game
}

test "two tabs that play at once keep each other's scores, and the better of two for one house" {
  (first, second, third) = (open_tab("/"), open_tab("/"), open_tab("/"))
  third.click("The Missing Library")
  play_with_tassels(first, "ee G ee")
  play_with_tassels(second, "G G ee G ee")
  play_with_tassels(third, "wss 5 8 ss 6 nnnnwssss 8 6")
  play_with_tassels(first, "G")
  play_with_tassels(third, "5")
  play_with_tassels(second, "G")
  for tab in [first, second, third] {
    expect tab.count(css(".cottage.lit")) == 2
    expect tab.is_visible("The Narrow Door, finished in 2 pulls")
    expect tab.is_visible("The Missing Library, finished in 6 pulls")
  }
}

test "a move leaves the saved scores alone, even ones that this tab hasn't heard of" {
  tab = open_tab("/")
  scores = `{ "fewest_pulls": { "sofa": 4 } }`
  tab.store(:local, "missing-rooms", scores, is_heard: false)
  play_with_tassels(tab, "ee G e")
  for key in ["z", "y", "r"] { tab.press(key) }
  expect tab.stored(:local, "missing-rooms") == scores
}

// The list of My houses.

test "two tabs open a link each, and a third lists both" {
  (first, second) = (open_tab("/"), open_tab("/"))
  first.visit(link_for(mine("ee G ee G")))
  second.visit(link_for(wide_open()))
  for tab in [open_tab("/"), first, second] {
    expect listed(tab) == ["Mine", "Sent to me, par 2", "Mine", "Sent to me, par 0"]
  }

  expect heading(first)[2] == "par 2" and heading(second)[2] == "par 0"
}

test "a house that's removed while it's open gives way to the first, in every tab, for good" {
  tab = open_tab(link_for(mine("ee G ee G")))
  other = open_tab("/")
  play_with_tassels(other, "ee G ee")
  remove_row(tab, 1)
  expect tab.count(role(:alert)) == 0
  expect other.has_text(role(:alert), "The house that was open has been removed.")
  for it in [tab, other] {
    expect heading(it) == ["The Narrow Door", "0 pulls", "par 2"]
  }

  expect tab.stored_keys(:local) == ["missing-rooms"]
}

test "a draft that another tab removes while it's being built gives way to the first house" {
  set_time_limit(2m)
  tab = open_mine()
  use(tab, "Wall", "B6")
  remove_row(open_tab("/"), 1)
  expect heading(tab) == ["The Narrow Door", "0 pulls", "par 2"]
  expect tab.has_text(role(:alert), "The house that was open has been removed.")
  play_with_keys(tab, "e")
  tab.reload()
  expect listed(tab) == []
}

test "a move doesn't bring back a house whose removal this tab hasn't heard of" {
  tab = open_tab(link_for(mine("ee G ee G")))
  play_with_tassels(tab, "ee G ee")
  for key in tab.stored_keys(:local) { tab.store(:local, key, none, is_heard: false) }
  play_with_tassels(tab, "G")
  expect tab.stored_keys(:local) == [] and listed(tab) == []
}

// Building.

test "a tab that's building shows another's walls and par, and a title leaves them" {
  set_time_limit(2m)
  tab = open_mine()
  elsewhere(second => {
    for square in ["A5", "B5", "A6"] { use(second, "Wall", square) }
    try_it(second)
  })

  expect tiles_on(tab, "A5 B5 A6") == "wall wall wall" and par_on(tab) == "par 2"
  expect said(tab) == changed and tab.is_disabled("Undo")
  tab.type("Title", "Mine!")

  // A reload opens what any tab opened last, which is the trial.
  tab.reload()
  expect heading(tab) == ["Mine!", "2 pulls", "par 2"]
  tab.click("Edit")
  expect tab.value("Title") == "Mine!"
  expect tiles_on(tab, "A5 B5 A6") == "wall wall wall" and par_on(tab) == "par 2"
}

test "a draft has the edits of every tab, and no Undo reaches back past another tab's" {
  first = open_mine()
  second = open_tab("/")
  use(first, "Bath", "A2")
  expect tiles_on(second, "A2") == "bath" and tiles_on(open_tab("/"), "A2") == "bath"
  use(second, "Bath", "A3")
  expect tiles_on(first, "A2 A3") == "bath bath"

  // The first tab is in another house for the next one.
  use(first, "Bath", "A4")
  first.click("Six Paces")
  use(second, "Bath", "A5")
  open_row(first, 1)
  expect tiles_on(first, "A2 A3 A4 A5") == "bath bath bath bath" and first.is_disabled("Undo")
}

test "Undo brings back the par that another tab set" {
  set_time_limit(2m)
  tab = open_mine()
  if each(true, false) {
    try_it(tab, list: "ee G G G ee G")
    tab.click("Keep building")
  }

  elsewhere(second => try_it(second))
  shown = par_on(tab)
  use(tab, "Wall", "B6")
  warning = said(tab)
  tab.click("Undo")
  expect par_on(tab) == "par 2" and shown == "par 2" and warning == cleared
  tab.reload()
  expect par_on(tab) == "par 2" and sent_by(tab) == ["Mine", "par 2"]
}

// Mine as it's saved, with no hint, and with a step each to undo and redo.
fn open_with_steps() -> BrowserTab {
  tab = open_mine()
  tab.type("Hint", "")
  use(tab, "Wall", "A5")
  tab.click("Undo")
  tab
}

test "a tab that has missed another's change still edits the newer draft" {
  tab = open_with_steps()
  var wanted = wide_open()
  save_elsewhere(tab, wanted, false)
  match each("Undo", "Redo", "Title", "Hint", "Cord", "Paint") {
    "Title" => {
      for key in ["end", "!"] { tab.press_in("Title", key) }
      wanted.title = "Mine!"
    }
    "Hint" => {
      tab.press_in("Hint", "!")
      wanted.hint = "!"
    }
    "Cord" => for button in ["Cord on row 2", "Undo"] { tab.click(button) }
    "Paint" => {
      use(tab, "Wall", "A5")
      expect tiles_on(tab, "A5 G3") == "wall hall"
      tab.click("Undo")
    }
    button => {
      tab.click(button)
      expect said(tab) == changed
    }
  }

  expect saved_draft(tab) == wanted and tiles_on(tab, "A5 G3") == "music hall"
}

test "a key that's typed after words that another tab has replaced saves nothing over them" {
  tab = open_with_steps()
  var renamed = mine("")
  renamed.title = "Yours"
  renamed.hint = "Pull G."
  save_elsewhere(tab, renamed, false)
  tab.press_in(each("Title", "Hint"), "!")
  expect saved_draft(tab) == renamed and said(tab) == changed
  expect (tab.value("Title"), tab.value("Hint")) == ("Yours", "Pull G.")
}

test "a title that's refused saves nothing over another tab's edit" {
  first = open_mine()
  first.focus("Hint")
  use(open_tab("/"), "Bath", "A2")
  before = all_saved(first)
  first.type("Title", "")
  expect said(first) == "A title has 1 to 40 characters." and all_saved(first) == before
}

test "a drag that's under way goes on past another tab's par, and ends at its edit" {
  tab = open_with_steps()
  (is_edit, is_heard) = (each(false, true), each(true, false))
  point_at(tab, "inside", "A5")
  tab.pointer_down()
  save_elsewhere(tab, if is_edit { wide_open() } else { mine("ee G ee G") }, is_heard)
  point_at(tab, "inside", "B5")
  tab.pointer_up()
  if is_edit {
    expect saved_draft(tab) == wide_open() and said(tab) == changed
    expect tiles_on(tab, "A5 B5 G3") == "music music hall"
  } else {
    expect tiles_on(tab, "A5 B5") == "wall wall" and said(tab) == cleared
    tab.click("Undo")
    expect saved_draft(tab) == mine("ee G ee G")
  }
}

test "typing that's under way can still be undone after another tab's par" {
  set_time_limit(2m)
  tab = open_mine()
  elsewhere(second => try_it(second))
  tab.click("Undo")
  expect tab.value("Title") == "The Narrow Door" and par_on(tab) == "par 2"
}

test "a title that's been cleared gives way to another tab's" {
  set_time_limit(2m)
  tab = open_mine()
  tab.type("Title", "")
  elsewhere(second => second.type("Title", "Yours"))
  expect tab.value("Title") == "Yours" and said(tab) == changed
}

test "a par that another tab has cleared is gone, even if the plan is as it was" {
  tab = open_with_steps()
  save_elsewhere(tab, mine("ee G ee G"), true)
  expect tab.is_enabled("Undo") and tab.is_enabled("Redo") and said(tab) != changed
  save_elsewhere(tab, mine(""), true)
  expect par_on(tab) == "no par yet" and said(tab) == changed
  expect tab.is_disabled("Undo") and tab.is_disabled("Redo")
}

// Trials and their links.

test "a finish sets a par that another tab has cleared" {
  set_time_limit(2m)
  tab = open_mine()
  try_it(tab)
  elsewhere(second => {
    second.click("Edit")
    for tool in ["Wall", "Music room"] { use(second, tool, "B6") }
  })

  tab.click("Play it again")
  play_with_keys(tab, "ee G ee G")
  expect tab.is_visible("2 pulls. That's the par.") and listed(tab) == ["Mine", "Draft, par 2"]
  tab.reload()
  expect sent_by(tab) == ["Mine", "par 2"]
}

test "a longer finish neither replaces nor sends in place of another tab's par" {
  set_time_limit(2m)
  tab = open_mine()
  tab.click("Try it")
  elsewhere(second => {
    play_with_keys(second, "ee G ee G")
    second.click("Edit")
    second.type("Title", "Yours")
  })

  play_with_keys(tab, "ee G G G ee G")
  expect tab.is_visible("4 pulls. The par stays at 2.") and sent_by(tab) == ["Yours", "par 2"]
}

test "a par from one tab and a title from another are both kept, in either order" {
  trying = open_mine()
  trying.click("Try it")
  editing = open_tab("/")
  editing.click("Edit")
  editing.type("Title", "First")
  play_with_tassels(trying, "ee G ee G")
  expect listed(trying) == ["First", "Draft, par 2"]
  editing.type("Title", "Second")
  expect listed(trying) == ["Second", "Draft, par 2"]
}

test "a trial in one tab never undoes an edit in another, or gives it a par" {
  trying = open_mine()
  trying.click("Try it")
  play_with_tassels(trying, "ee G ee")
  editing = open_tab("/")
  editing.click("Edit")
  use(editing, "Bath", "A2")
  before = all_saved(editing)

  expect trying.has_text(role(:alert), "This draft has been changed in another tab")
  play_with_tassels(trying, "G")
  expect all_saved(trying) == before and listed(trying) == ["Mine", "Draft, no par yet"]
  trying.click("Keep building")
  expect tiles_on(trying, "A2") == "bath" and par_on(trying) == "no par yet"
  trying.click("Try it")
  expect heading(trying) == ["Mine", "0 pulls", "no par yet"] and trying.count(role(:alert)) == 0
}

test "a trial of a plan that another tab has changed keeps its own par, and sends its own plan" {
  set_time_limit(2m)
  tab = open_mine()
  tab.click("Try it")
  elsewhere(second => {
    second.click("Edit")
    use(second, "Wall", "B6")
  })

  play_with_keys(tab, "ee G ee G")
  expect tab.texts(role(:alert))
    == ["This draft has been changed in another tab, so this trial isn't saved."]
  expect par_on(tab) == "par 2" and listed(tab) == ["Mine", "Draft, no par yet"]
  other = open_tab(address_in(copy_link(tab)), browser: "other")
  expect par_on(other) == "par 2" and tiles_on(other, "B6") == "music"
}

// Mine with no par, with par 4 and with par 2.
const lists = ["", "ee G G G ee G", "ee G ee G"]

fn link_from(tab: BrowserTab) -> Blueprint? {
  parcel.unpack(try address_in(copy_link(tab)).strip_prefix("/#house="))
}

// The heading and the link have this par, and so does what's saved.
fn expect_par(tab: BrowserTab, par: Int?) {
  expect par_on(tab) == par_text(par) and saved_draft(tab)?.par() == par
  if par is none {
    expect tab.is_disabled("Copy link")
  } else {
    expect link_from(tab) == saved_draft(tab)
  }
}

test "whatever par a trial began with, its finish is judged by the one that's saved now" {
  set_time_limit(5m)
  (is_heard, pulls) = (each(true, false), each(2, 4))
  tab = open_mine()
  tab.set_reduced_motion(true)
  for first in lists {
    for later in lists {
      save_elsewhere(tab, mine(first), true)
      try_it(tab, list: "G ".repeat(pulls - 2) + "ee G ee")
      save_elsewhere(tab, mine(later), is_heard)
      if is_heard { expect_par(tab, mine(later).par()) }
      play_with_keys(tab, "G")
      par = min(pulls, mine(later).par() else pulls)
      expect card_on(tab)
        == if par == pulls {
          "{pulls} pulls. That's the par."
        } else {
          "4 pulls. The par stays at 2."
        }

      expect_par(tab, par)
      tab.click("Edit")
    }
  }
}

test "a card that's showing follows the par as another tab lowers, clears and sets it" {
  set_time_limit(2m)
  tab = open_mine()
  try_it(tab, list: "ee G G G ee G")
  for (list, verdict) in [
    ("ee G ee G", "4 pulls. The par stays at 2."),
    ("", "4 pulls. Another tab has changed this draft, so play it again to set the par."),
    (
      "G G ee G G G ee G",
      "4 pulls. Another tab has changed this draft, so play it again to set the par.",
    ),
    ("G G ee G ee G", "4 pulls. That's the par."),
  ] {
    save_elsewhere(tab, mine(list), true)
    expect card_on(tab) == verdict
    expect_par(tab, mine(list).par())
  }
}

test "no link is copied, or left on the screen, with a par that's no longer the draft's" {
  set_time_limit(2m)
  tab = open_mine()
  save_elsewhere(tab, mine("ee G G G ee G"), true)
  if each(false, true) { tab.click("Try it") }
  save_elsewhere(tab, mine("ee G ee G"), false)
  expect link_from(tab) == mine("ee G ee G")

  tab.click("Copy link")
  expect tab.count(role(:dialog)) == 1
  save_elsewhere(tab, mine("ee G G G ee G"), true)
  expect tab.count(role(:dialog)) == 0

  copied = tab.copied()
  save_elsewhere(tab, mine(""), false)
  tab.click("Copy link")
  expect tab.count(role(:dialog)) == 0 and tab.copied() == copied
  expect_par(tab, none)
}

// A plain model, in which there's only ever one draft, and each tab has just its own steps.
data Draft { title: Text, hint: Text, tile: Text, par: Int? }
data Steps { back: List<Draft> = [], forward: List<Draft> = [] }
type Act = paint | retitle | rehint | undo | redo | finish | look_away

// The draft after a step of Undo or Redo, which moves from one list to the other.
fn stepped(edit from: List<Draft>, edit to: List<Draft>, draft: Draft) -> Draft {
  goal = from.pop() else return draft
  to.push(draft)
  if goal.tile == draft.tile { Draft { ..goal, par: draft.par } } else { goal }
}

fn expect_shown(tab: BrowserTab, draft: Draft, steps: Steps) {
  expect (tab.value("Title"), tab.value("Hint")) == (draft.title, draft.hint)
  expect tiles_on(tab, "A5") == draft.tile
  expect par_on(tab) == par_text(draft.par)
  expect tab.is_disabled("Undo") == steps.back.is_empty()
  expect tab.is_disabled("Redo") == steps.forward.is_empty()
}

test "two tabs that build and try at random always show one draft, and lose none of it" {
  set_time_limit(5m)
  var rng = random.new(each(1, 2, 3))
  first = open_mine()
  first.reload()
  tabs = [first, open_tab("/")]
  var draft = Draft { title: "Mine", hint: first.value("Hint"), tile: "music", par: none }
  var steps = [Steps {}, Steps {}], at = 0
  for turn in 0..40 {
    if rng.below(3) == 0 { at = 1 - at }
    (tab, before, act) = (tabs[at], copy draft, Act.all[rng.below(Act.all.size)])
    edit own = steps[at]
    match act {
      :paint => {
        use(tab, if draft.tile == "wall" { "Music room" } else { "Wall" }, "A5")
        draft = Draft {
          ..draft,
          tile: if draft.tile == "wall" { "music" } else { "wall" },
          par: none,
        }

        expect (said(tab) == cleared) == (before.par is not none)
      }
      :retitle => {
        draft.title = "T{turn}"
        tab.type("Title", draft.title)
      }
      :rehint => {
        draft.hint = "H{turn}"
        tab.type("Hint", draft.hint)
      }
      :undo => {
        tab.press_in("The plan", "z")
        draft = stepped(edit own.back, edit own.forward, before)
      }
      :redo => {
        tab.press_in("The plan", "y")
        draft = stepped(edit own.forward, edit own.back, before)
      }
      :finish => {
        pulls = 2 + 2 * rng.below(2)
        try_it(tab, list: "G ".repeat(pulls - 2) + "ee G ee G")
        tab.click("Edit")
        draft.par = min(pulls, draft.par else pulls)
      }
      :look_away => {
        tab.click("Six Paces")
        open_row(tab, 1)
      }
    }

    // This ends any typing.
    tab.focus("The plan")
    if act is :paint | :retitle | :rehint { own = Steps { back: own.back + [before] } }
    if (Draft { ..draft, par: none }) != (Draft { ..before, par: none }) {
      steps[1 - at] = Steps {}
      expect said(tabs[1 - at]) == changed
    }

    for i, it in tabs { expect_shown(it, draft, steps[i]) }
  }

  first.reload()
  expect_shown(first, draft, Steps {})
}
