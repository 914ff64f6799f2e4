// The list of My houses, and its limit.
import test_tabs { css, open_tab, role }
import ./testing/own_houses { link_for, listed, open_row, remove_row }
import ./testing/playing { play_with_tassels }
import ./testing/reading { heading, tiles_on }
import ./testing/samples { mine, wide_open }
import ./testing/stored { all_saved, house_keys, store_drafts }

with test_tabs

test "My houses begins empty, and lists sent houses in the order that they came" {
  tab = open_tab("/")
  tab.click("My houses")
  expect tab.has_text(role(:dialog), "There are none yet.") and tab.is_visible("0 of 50")
  tab.click("Close")

  tab.visit(link_for(mine("ee G ee G")))
  play_with_tassels(tab, "G G ee G ee G")
  tab.visit(link_for(wide_open()))
  expect listed(tab)
    == ["Mine", "Sent to me, par 2, finished in 4 pulls", "Mine", "Sent to me, par 0"]
  open_row(tab, 1)
  expect heading(tab) == ["Mine", "4 pulls", "par 2"]
}

test "removing a house asks first, takes its game and score, and leaves all else as it was" {
  set_time_limit(2m)
  tab = open_tab("/")
  play_with_tassels(tab, "ee G ee G")
  tab.visit(link_for(mine("ee G ee G")))
  play_with_tassels(tab, "ee G ee G")
  before = all_saved(tab)
  tab.visit(link_for(wide_open()))
  play_with_tassels(tab, "eeeee")
  open_row(tab, 1)

  remove_row(tab, 2, answer: "Keep it")
  expect listed(tab).size == 4
  remove_row(tab, 2)
  expect all_saved(tab) == before and heading(tab) == ["Mine", "2 pulls", "par 2"]

  tab.visit(link_for(wide_open()))
  expect listed(tab)[3] == "Sent to me, par 0" and tab.is_disabled("Undo")
}

test "a 51st draft is refused with the reason, until one is removed" {
  tab = open_tab("/")
  store_drafts(tab, 50)
  for button in ["My houses", "Begin with bare hall"] { tab.click(button) }
  expect tab.has_text(role(:dialog), "My houses is full, at 50.") and house_keys(tab).size == 50
  tab.click(css(".shelf li:first-child .icon"))
  for button in ["Remove", "Begin with bare hall"] { tab.click(button) }
  expect tab.value("Title") == "My house" and tiles_on(tab, "A1 L12") == "hall hall"
  expect house_keys(tab).size == 50 and tab.count(role(:alert)) == 0
}

test "a link for a 51st house is refused with the reason, and one that I have still opens" {
  tab = open_tab("/")
  store_drafts(tab, 49)
  tab.visit(link_for(mine("ee G G G ee G")))
  tab.visit(link_for(wide_open()))
  expect tab.has_text(role(:alert), "My houses is full, at 50.") and house_keys(tab).size == 50
  tab.visit(link_for(mine("ee G ee G")))
  expect heading(tab) == ["Mine", "0 pulls", "par 2"] and tab.count(role(:alert)) == 0
}

test "with 50 houses, Edit a copy is refused, and the sent house stays open with its game" {
  tab = open_tab("/")
  store_drafts(tab, 49)
  tab.visit(link_for(mine("ee G ee G")))
  play_with_tassels(tab, "ee G")
  tab.click("Edit a copy")
  expect tab.has_text(role(:alert), "My houses is full, at 50. Remove one to make a new draft.")
  expect heading(tab) == ["Mine", "1 pull", "par 2"] and tab.is_visible("Restore column G")
  expect house_keys(tab).size == 50
}
