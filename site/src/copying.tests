// Copying a game as it stands.
import test_tabs { BrowserTab, css, open_tab, role, wait }
import ./testing/drafting { open_mine, use }
import ./testing/hands { open_phone, press_all, tab_to, touch }
import ./testing/own_houses { address_in, copy_link, link_for, listed, open_row }
import ./testing/playing { play_with_tassels, show }
import ./testing/reading { heading, mover_on, par_on, piece_on, tiles_on }
import ./testing/samples { mine }
import ./testing/stored { all_saved, house_keys, store_drafts }

with test_tabs

const button = "Copy it as it stands"

fn copy_it(tab: BrowserTab) {
  for it in ["My houses", button] { tab.click(it) }
}

fn played(title: Str, list: Str) -> BrowserTab {
  tab = open_tab("/")
  tab.click(title)
  play_with_tassels(tab, list)
  tab
}

// Where the piano and the mover are drawn.
fn places(tab: BrowserTab, side: Str = "inside") -> List<Text> {
  [piece_on(tab, side, "piano"), mover_on(tab, side)]
}

test "a copy outlasts a reload, and is tried and sent" {
  tab = played("The Narrow Door", "ee")
  copy_it(tab)
  for _ in 0..2 {
    expect tab.value("Title") == "The Narrow Door" and tab.value("Hint").starts_with("Pull cord G")
    expect par_on(tab) == "no par yet" and places(tab) == ["E3 F3 E4 F4", "D3"]
    expect tab.is_disabled("Undo") and tab.is_disabled("Redo") and tab.count(role(:dialog)) == 0
    tab.reload()
  }

  tab.click("Try it")
  expect heading(tab) == ["The Narrow Door", "0 pulls", "no par yet"] and tab.is_disabled("Undo")
  play_with_tassels(tab, "G ee G")
  expect par_on(tab) == "par 2"
  expect places(open_tab(address_in(copy_link(tab)), browser: "other")) == ["E3 F3 E4 F4", "D3"]
}

test "a copy has every strip restored, and the game that it came from goes on" {
  tab = played("The Narrow Door", "ee G ee")
  copy_it(tab)
  expect tiles_on(tab, "G3 G4") == "wall wall" and places(tab) == ["H3 I3 H4 I4", "F3"]
  tab.click("Try it")
  expect tab.texts(css("dialog li")) == ["The piano is in the parlor already."]
  for it in ["Keep building", "The Narrow Door"] { tab.click(it) }
  expect heading(tab) == ["The Narrow Door", "1 pull", "par 2"]
  expect tab.is_visible("Restore column G")
  play_with_tassels(tab, "G")
  expect tab.is_visible("2 pulls, which is par.") and tab.count(css(".cottage.lit")) == 1
}

test "a sofa that's tucked away is copied on its true squares" {
  tab = played("Nowhere to Put the Sofa", "wwsswsssnnnes 7")
  copy_it(tab)
  expect piece_on(tab, "inside", "sofa") == "A7 B7 C7" and places(tab) == ["B5 C5 B6 C6", "B4"]
  tab.click("Try it")
  expect tab.has_text(css(".plan-inside"), "12 × 12 paces") and heading(tab)[1] == "0 pulls"
  play_with_tassels(tab, "7 sssswseeee H ee H 7")
  expect par_on(tab) == "par 4"
}

test "a piece stays turned, and Copy the open house still copies the start" {
  tab = played("The Missing Library", "wss 5 8 ss 6")
  copy_it(tab)
  expect piece_on(tab, "inside", "bench") == "D9 D10" and piece_on(tab, "inside", "cat") == "G6"
  expect mover_on(tab, "inside") == "D7"
  expect tab.texts(css(".cord[aria-pressed=true]")) == ["5", "6", "8"]
  for it in ["The Missing Library", "My houses", "Copy the open house"] { tab.click(it) }
  expect piece_on(tab, "inside", "bench") == "D6 D7" and mover_on(tab, "inside") == "E2"
}

test "a trial is copied, and keeps its par and its Redo" {
  tab = open_mine()
  tab.click("Try it")
  play_with_tassels(tab, "ee G ee G")
  tab.click("Start over")
  play_with_tassels(tab, "ee G")
  tab.click("Undo")
  copy_it(tab)
  expect listed(tab) == ["Mine", "Draft, par 2", "Mine", "Draft, no par yet"]
  expect par_on(tab) == "no par yet" and piece_on(tab, "inside", "piano") == "E3 F3 E4 F4"
  tab.click("My houses")
  expect tab.is_disabled(button)
  tab.click("Close")

  open_row(tab, 1)
  expect par_on(tab) == "par 2" and piece_on(tab, "inside", "piano") == "D3 E3 D4 E4"
  for it in ["Try it", "Redo"] { tab.click(it) }
  expect tab.is_visible("Restore column G") and heading(tab) == ["Mine", "1 pull", "par 2"]
}

test "with 50 houses, the page says that My houses is full, and nothing changes" {
  tab = open_tab("/")
  store_drafts(tab, 50)
  play_with_tassels(tab, "ee")
  before = all_saved(tab)
  copy_it(tab)
  expect tab.has_text(role(:dialog), "My houses is full, at 50.") and tab.is_visible("50 of 50")
  tab.click("Close")
  expect house_keys(tab).size == 50 and all_saved(tab) == before
  expect places(tab) == ["E3 F3 E4 F4", "D3"] and not tab.is_disabled("Undo")
}

test "a piece across a seam, or a mover in the garden, makes no draft, and the list says why" {
  set_time_limit(2m)
  (seam, garden) = (
    " Restoring every strip would cut the piano at F3 in two.",
    " You're in the garden, and a draft's mover has to be in the house.",
  )

  (list, reasons) =
    each(("ee G e", seam), ("sss eee sss e ssss", garden), ("ee G e ssssss e ssss", garden + seam))

  tab = played("The Narrow Door", list)
  (saved, seen) = (all_saved(tab), places(tab, side: "outside"))
  copy_it(tab)
  expect tab.texts(role(:alert)) == ["It can't be copied as it stands." + reasons]
  tab.click("Close")
  expect all_saved(tab) == saved and places(tab, side: "outside") == seen
  tab.click("My houses")
  expect tab.count(role(:alert)) == 0 and tab.is_visible("0 of 50")
}

test "the reason goes when the house that it was about is removed" {
  tab = open_tab(link_for(mine("ee G ee G")))
  play_with_tassels(tab, "ee G e")
  copy_it(tab)
  expect tab.has_text(role(:alert), "the piano at F3")
  for it in ["Remove Mine", "Remove"] { tab.click(it) }
  expect tab.count(role(:alert)) == 0
}

test "a sent house is copied finished, and keeps its game, Undo, par and score through an edit" {
  tab = open_tab(link_for(mine("ee G ee G")))
  play_with_tassels(tab, "G G ee G ee G")
  before = all_saved(tab)
  copy_it(tab)
  expect tab.value("Title") == "Mine" and places(tab) == ["H3 I3 H4 I4", "F3"]
  use(tab, "Bath", "A2")
  expect listed(tab)
    == ["Mine", "Sent to me, par 2, finished in 4 pulls", "Mine", "Draft, no par yet"]

  open_row(tab, 1)
  expect before.all(it => all_saved(tab).has(it)) and all_saved(tab).size == before.size + 1
  expect heading(tab) == ["Mine", "4 pulls", "par 2"] and tab.is_visible("The piano is home")
  for _ in 0..3 { tab.click("Undo") }
  expect heading(tab)[1] == "3 pulls" and places(tab) == ["E3 F3 E4 F4", "D3"]
}

test "a showing is copied as far as it has got, and leaves my own game and no score" {
  (time, piano, mover, pulls) =
    each((1s, "E3 F3 E4 F4", "D3", "0 pulls"), (5s, "H3 I3 H4 I4", "F3", "2 pulls"))

  tab = played("The Narrow Door", "G G G s")
  show(tab, time)
  copy_it(tab)
  wait(5s)
  expect places(tab) == [piano, mover] and par_on(tab) == "no par yet"
  tab.click("The Narrow Door")
  expect heading(tab)[1] == "3 pulls" and places(tab) == ["D3 E3 D4 E4", "B4"]
  tab.click("Redo")
  expect heading(tab)[1] == pulls and places(tab) == [piano, mover]
  expect tab.count(css(".cottage.lit")) == 0
}

test "a game is copied by keys alone, which move nothing while the list is open" {
  tab = open_tab("/")
  press_all(tab, "right right")
  tab_to(tab, "My houses")
  tab.press("enter")
  tab_to(tab, button)
  press_all(tab, "down g z enter")
  expect tab.value("Title") == "The Narrow Door" and places(tab) == ["E3 F3 E4 F4", "D3"]
  press_all(tab, "down enter")
  expect tiles_on(tab, "A2") == "wall"
}

test "a game is copied by touch alone" {
  tab = open_phone()
  touch(tab, "D3 E3")
  wait(2s)
  for it in ["My houses", button] { tab.tap(it) }
  expect tab.value("Title") == "The Narrow Door" and places(tab) == ["E3 F3 E4 F4", "D3"]
}
