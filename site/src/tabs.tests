// One draft in several tabs.
import random
import test_tabs { BrowserTab, open_tab, role }
import ./blueprint { Blueprint }
import ./parcel
import ./shelf { Entry }
import ./testing/drafting { open_mine, try_it, use }
import ./testing/hands { point_at }
import ./testing/own_houses { address_in, copy_link, listed, open_row, remove_row }
import ./testing/playing { play_with_keys }
import ./testing/reading { card_on, heading, par_on, said, tiles_on }
import ./testing/samples { mine, wide_open }
import ./testing/stored { house_keys, store_house }

with test_tabs

const changed = "Another tab has changed this draft."
const cleared = "That change clears the par. Undo brings it back."

// Takes these steps in a second tab, and closes it.
fn elsewhere(steps: fn(BrowserTab)) {
  tab = open_tab("/")
  steps(tab)
  tab.close()
}

// The title and the par that this tab's link has in another browser.
fn sent_by(tab: BrowserTab) -> List<Text> {
  other = open_tab(address_in(copy_link(tab)), browser: "other")
  found = heading(other)
  other.close()
  [found[0], found[2]]
}

test "a tab that's building shows another's walls and par, and a title leaves them" {
  set_time_limit(2m)
  tab = open_mine()
  elsewhere(second => {
    for square in ["A5", "B5", "A6"] { use(second, "Wall", square) }
    try_it(second)
  })

  expect tiles_on(tab, "A5 B5 A6") == "wall wall wall" and par_on(tab) == "par 2"
  expect said(tab) == changed and tab.is_disabled("Undo")
  tab.type("Title", "Mine!")

  // A reload opens what any tab opened last, which is the trial.
  tab.reload()
  expect heading(tab) == ["Mine!", "2 pulls", "par 2"]
  tab.click("Edit")
  expect tab.value("Title") == "Mine!"
  expect tiles_on(tab, "A5 B5 A6") == "wall wall wall" and par_on(tab) == "par 2"
}

test "Undo brings back the par that another tab set" {
  set_time_limit(2m)
  tab = open_mine()
  if each(true, false) {
    try_it(tab, list: "ee G G G ee G")
    tab.click("Keep building")
  }

  elsewhere(second => try_it(second))
  shown = par_on(tab)
  use(tab, "Wall", "B6")
  warning = said(tab)
  tab.click("Undo")
  expect par_on(tab) == "par 2" and shown == "par 2" and warning == cleared
  tab.reload()
  expect par_on(tab) == "par 2" and sent_by(tab) == ["Mine", "par 2"]
}

test "a finish sets a par that another tab has cleared" {
  set_time_limit(2m)
  tab = open_mine()
  try_it(tab)
  elsewhere(second => {
    second.click("Edit")
    for tool in ["Wall", "Music room"] { use(second, tool, "B6") }
  })

  tab.click("Play it again")
  play_with_keys(tab, "ee G ee G")
  expect tab.is_visible("2 pulls. That's the par.") and listed(tab) == ["Mine", "Draft, par 2"]
  tab.reload()
  expect sent_by(tab) == ["Mine", "par 2"]
}

test "a longer finish neither replaces nor sends in place of another tab's par" {
  set_time_limit(2m)
  tab = open_mine()
  tab.click("Try it")
  elsewhere(second => {
    play_with_keys(second, "ee G ee G")
    second.click("Edit")
    second.type("Title", "Yours")
  })

  play_with_keys(tab, "ee G G G ee G")
  expect tab.is_visible("4 pulls. The par stays at 2.") and sent_by(tab) == ["Yours", "par 2"]
}

// A plain model, in which there's only ever one draft, and each tab has just its own steps.
data Draft { title: Text, hint: Text, tile: Text, par: Int? }
data Steps { back: List<Draft> = [], forward: List<Draft> = [] }
type Act = paint | retitle | rehint | undo | redo | finish | look_away

// The draft after a step of Undo or Redo, which moves from one list to the other.
fn stepped(edit from: List<Draft>, edit to: List<Draft>, draft: Draft) -> Draft {
  goal = from.pop() else return draft
  to.push(draft)
  if goal.tile == draft.tile { Draft { ..goal, par: draft.par } } else { goal }
}

fn expect_shown(tab: BrowserTab, draft: Draft, steps: Steps) {
  expect (tab.value("Title"), tab.value("Hint")) == (draft.title, draft.hint)
  expect tiles_on(tab, "A5") == draft.tile
  expect par_on(tab) == par_text(draft.par)
  expect tab.is_disabled("Undo") == steps.back.is_empty()
  expect tab.is_disabled("Redo") == steps.forward.is_empty()
}

test "two tabs that build and try at random always show one draft, and lose none of it" {
  set_time_limit(5m)
  var rng = random.new(each(1, 2, 3))
  first = open_mine()
  first.reload()
  tabs = [first, open_tab("/")]
  var draft = Draft { title: "Mine", hint: first.value("Hint"), tile: "music", par: none }
  var steps = [Steps {}, Steps {}], at = 0
  for turn in 0..40 {
    if rng.below(3) == 0 { at = 1 - at }
    (tab, before, act) = (tabs[at], copy draft, Act.all[rng.below(Act.all.size)])
    edit own = steps[at]
    match act {
      :paint => {
        use(tab, if draft.tile == "wall" { "Music room" } else { "Wall" }, "A5")
        draft = Draft {
          ..draft,
          tile: if draft.tile == "wall" { "music" } else { "wall" },
          par: none,
        }

        expect (said(tab) == cleared) == (before.par is not none)
      }
      :retitle => {
        draft.title = "T{turn}"
        tab.type("Title", draft.title)
      }
      :rehint => {
        draft.hint = "H{turn}"
        tab.type("Hint", draft.hint)
      }
      :undo => {
        tab.press_in("The plan", "z")
        draft = stepped(edit own.back, edit own.forward, before)
      }
      :redo => {
        tab.press_in("The plan", "y")
        draft = stepped(edit own.forward, edit own.back, before)
      }
      :finish => {
        pulls = 2 + 2 * rng.below(2)
        try_it(tab, list: "G ".repeat(pulls - 2) + "ee G ee G")
        tab.click("Edit")
        draft.par = min(pulls, draft.par else pulls)
      }
      :look_away => {
        tab.click("Six Paces")
        open_row(tab, 1)
      }
    }

    // This ends any typing.
    tab.focus("The plan")
    if act is :paint | :retitle | :rehint { own = Steps { back: own.back + [before] } }
    if (Draft { ..draft, par: none }) != (Draft { ..before, par: none }) {
      steps[1 - at] = Steps {}
      expect said(tabs[1 - at]) == changed
    }

    for i, it in tabs { expect_shown(it, draft, steps[i]) }
  }

  first.reload()
  expect_shown(first, draft, Steps {})
}

fn save_elsewhere(tab: BrowserTab, blueprint: Blueprint, is_heard: Bool) {
  store_house(tab, house_keys(tab)[0], blueprint, is_heard: is_heard)
}

fn saved_draft(tab: BrowserTab) -> Blueprint? {
  Entry.parse(try tab.stored(:local, house_keys(tab)[0]))?.blueprint
}

// Mine as it's saved, with no hint, and with a step each to undo and redo.
fn open_with_steps() -> BrowserTab {
  tab = open_mine()
  tab.type("Hint", "")
  use(tab, "Wall", "A5")
  tab.click("Undo")
  tab
}

test "a tab that has missed another's change still edits the newer draft" {
  tab = open_with_steps()
  var wanted = wide_open()
  save_elsewhere(tab, wanted, false)
  match each("Undo", "Redo", "Title", "Hint", "Cord", "Paint") {
    "Title" => {
      for key in ["end", "!"] { tab.press_in("Title", key) }
      wanted.title = "Mine!"
    }
    "Hint" => {
      tab.press_in("Hint", "!")
      wanted.hint = "!"
    }
    "Cord" => for button in ["Cord on row 2", "Undo"] { tab.click(button) }
    "Paint" => {
      use(tab, "Wall", "A5")
      expect tiles_on(tab, "A5 G3") == "wall hall"
      tab.click("Undo")
    }
    button => {
      tab.click(button)
      expect said(tab) == changed
    }
  }

  expect saved_draft(tab) == wanted and tiles_on(tab, "A5 G3") == "music hall"
}

test "a key that's typed after words that another tab has replaced saves nothing over them" {
  tab = open_with_steps()
  var renamed = mine("")
  renamed.title = "Yours"
  renamed.hint = "Pull G."
  save_elsewhere(tab, renamed, false)
  tab.press_in(each("Title", "Hint"), "!")
  expect saved_draft(tab) == renamed and said(tab) == changed
  expect (tab.value("Title"), tab.value("Hint")) == ("Yours", "Pull G.")
}

test "a drag that's under way goes on past another tab's par, and ends at its edit" {
  tab = open_with_steps()
  (is_edit, is_heard) = (each(false, true), each(true, false))
  point_at(tab, "inside", "A5")
  tab.pointer_down()
  save_elsewhere(tab, if is_edit { wide_open() } else { mine("ee G ee G") }, is_heard)
  point_at(tab, "inside", "B5")
  tab.pointer_up()
  if is_edit {
    expect saved_draft(tab) == wide_open() and said(tab) == changed
    expect tiles_on(tab, "A5 B5 G3") == "music music hall"
  } else {
    expect tiles_on(tab, "A5 B5") == "wall wall" and said(tab) == cleared
    tab.click("Undo")
    expect saved_draft(tab) == mine("ee G ee G")
  }
}

test "typing that's under way can still be undone after another tab's par" {
  set_time_limit(2m)
  tab = open_mine()
  elsewhere(second => try_it(second))
  tab.click("Undo")
  expect tab.value("Title") == "The Narrow Door" and par_on(tab) == "par 2"
}

test "a title that's been cleared gives way to another tab's" {
  set_time_limit(2m)
  tab = open_mine()
  tab.type("Title", "")
  elsewhere(second => second.type("Title", "Yours"))
  expect tab.value("Title") == "Yours" and said(tab) == changed
}

test "a par that another tab has cleared is gone, even if the plan is as it was" {
  tab = open_with_steps()
  save_elsewhere(tab, mine("ee G ee G"), true)
  expect tab.is_enabled("Undo") and tab.is_enabled("Redo") and said(tab) != changed
  save_elsewhere(tab, mine(""), true)
  expect par_on(tab) == "no par yet" and said(tab) == changed
  expect tab.is_disabled("Undo") and tab.is_disabled("Redo")
}

// Mine with no par, with par 4 and with par 2.
const lists = ["", "ee G G G ee G", "ee G ee G"]

fn par_text(par: Int?) -> Text {
  if par is some(pulls) { "par {pulls}" } else { "no par yet" }
}

fn link_from(tab: BrowserTab) -> Blueprint? {
  parcel.unpack(try address_in(copy_link(tab)).strip_prefix("/#house="))
}

// The heading and the link have this par, and so does what's saved.
fn expect_par(tab: BrowserTab, par: Int?) {
  expect par_on(tab) == par_text(par) and saved_draft(tab)?.par() == par
  if par is none {
    expect tab.is_disabled("Copy link")
  } else {
    expect link_from(tab) == saved_draft(tab)
  }
}

test "whatever par a trial began with, its finish is judged by the one that's saved now" {
  set_time_limit(5m)
  (is_heard, pulls) = (each(true, false), each(2, 4))
  tab = open_mine()
  tab.set_reduced_motion(true)
  for first in lists {
    for later in lists {
      save_elsewhere(tab, mine(first), true)
      try_it(tab, list: "G ".repeat(pulls - 2) + "ee G ee")
      save_elsewhere(tab, mine(later), is_heard)
      if is_heard { expect_par(tab, mine(later).par()) }
      play_with_keys(tab, "G")
      par = min(pulls, mine(later).par() else pulls)
      expect card_on(tab)
        == if par == pulls {
          "{pulls} pulls. That's the par."
        } else {
          "4 pulls. The par stays at 2."
        }

      expect_par(tab, par)
      tab.click("Edit")
    }
  }
}

test "a card that's showing follows the par as another tab lowers, clears and sets it" {
  set_time_limit(2m)
  tab = open_mine()
  try_it(tab, list: "ee G G G ee G")
  for (list, verdict) in [
    ("ee G ee G", "4 pulls. The par stays at 2."),
    ("", "4 pulls. Another tab has changed this draft, so play it again to set the par."),
    (
      "G G ee G G G ee G",
      "4 pulls. Another tab has changed this draft, so play it again to set the par.",
    ),
    ("G G ee G ee G", "4 pulls. That's the par."),
  ] {
    save_elsewhere(tab, mine(list), true)
    expect card_on(tab) == verdict
    expect_par(tab, mine(list).par())
  }
}

test "no link is copied, or left on the screen, with a par that's no longer the draft's" {
  set_time_limit(2m)
  tab = open_mine()
  save_elsewhere(tab, mine("ee G G G ee G"), true)
  if each(false, true) { tab.click("Try it") }
  save_elsewhere(tab, mine("ee G ee G"), false)
  expect link_from(tab) == mine("ee G ee G")

  tab.click("Copy link")
  expect tab.count(role(:dialog)) == 1
  save_elsewhere(tab, mine("ee G G G ee G"), true)
  expect tab.count(role(:dialog)) == 0

  copied = tab.copied()
  save_elsewhere(tab, mine(""), false)
  tab.click("Copy link")
  expect tab.count(role(:dialog)) == 0 and tab.copied() == copied
  expect_par(tab, none)
}

test "a trial of a plan that another tab has changed keeps its own par, and sends its own plan" {
  set_time_limit(2m)
  tab = open_mine()
  tab.click("Try it")
  elsewhere(second => {
    second.click("Edit")
    use(second, "Wall", "B6")
  })

  play_with_keys(tab, "ee G ee G")
  expect tab.texts(role(:alert))
    == ["This draft has been changed in another tab, so this trial isn't saved."]
  expect par_on(tab) == "par 2" and listed(tab) == ["Mine", "Draft, no par yet"]
  other = open_tab(address_in(copy_link(tab)), browser: "other")
  expect par_on(other) == "par 2" and tiles_on(other, "B6") == "music"
}

test "a draft that another tab removes while it's being built gives way to the first house" {
  set_time_limit(2m)
  tab = open_mine()
  use(tab, "Wall", "B6")
  remove_row(open_tab("/"), 1)
  expect heading(tab) == ["The Narrow Door", "0 pulls", "par 2"]
  expect tab.has_text(role(:alert), "The house that was open has been removed.")
  play_with_keys(tab, "e")
  tab.reload()
  expect listed(tab) == []
}
