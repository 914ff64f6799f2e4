// Opening links, and the houses that they bring.
import test_tabs { css, open_tab, role, wait }
import ./testing/drafting { use }
import ./testing/own_houses { address_in, copy_link, link_for, listed, open_row, remove_row }
import ./testing/playing { play_with_tassels, show }
import ./testing/reading { heading, mover_on, par_on, piece_on, tiles_on }
import ./testing/samples { mine, wide_open }
import ./testing/stored { all_saved, game_key, house_keys }

with test_tabs

const refusal = "That link doesn't hold a house that can be finished."

test "a link opens its house, which Show me finishes in its par, unscored" {
  tab = open_tab(link_for(mine("ee G ee G")))
  expect heading(tab) == ["Mine", "0 pulls", "par 2"] and tab.address() == "/"
  expect piece_on(tab, "inside", "piano") == "D3 E3 D4 E4" and mover_on(tab, "inside") == "B3"
  tab.click("Hint")
  expect tab.has_text(role(:dialog), "This house has no hint.")
  tab.click("Show me")
  wait(5s)
  expect tab.is_visible("That was with help, so it isn't scored.") and tab.is_visible("2 pulls")
  tab.click("Next house")
  expect heading(tab) == ["The Narrow Door", "0 pulls", "par 2"]
}

test "a sent house has its own game and score, which outlast a reload and a second link" {
  tab = open_tab(link_for(mine("ee G ee G")))
  play_with_tassels(tab, "ee G")
  tab.reload()
  expect heading(tab) == ["Mine", "1 pull", "par 2"]
  tab.click("The Narrow Door")
  tab.reload()
  expect heading(tab) == ["The Narrow Door", "0 pulls", "par 2"]

  tab.visit(link_for(mine("ee G G G ee G")))
  expect heading(tab) == ["Mine", "1 pull", "par 2"] and tab.is_visible("Restore column G")
  play_with_tassels(tab, "ee G")
  expect tab.is_visible("2 pulls, which is par.") and tab.count(css(".cottage.lit")) == 0
  expect house_keys(tab).size == 1
}

test "the link of the house that's open changes its words and par, and not its game" {
  var better = mine("ee G ee G")
  better.title = "Yours"
  better.hint = "Pull G."
  tab = open_tab(link_for(mine("ee G G G ee G")))
  play_with_tassels(tab, "ee G")
  show(tab, 1s)
  tab.visit(link_for(better))
  wait(5s)
  expect heading(tab) == ["Yours", "1 pull", "par 2"]
  tab.click("Hint")
  expect tab.has_text(role(:dialog), "Pull G.")
}

test "editing a sent house makes a new draft, and removing that leaves the sent one as it was" {
  tab = open_tab(link_for(mine("ee G ee G")))
  expect address_in(copy_link(tab)) == link_for(mine("ee G ee G"))
  play_with_tassels(tab, "ee G ee G")
  before = all_saved(tab)
  tab.click("Edit a copy")
  expect piece_on(tab, "inside", "piano") == "D3 E3 D4 E4" and par_on(tab) == "no par yet"
  use(tab, "Bath", "A2")
  expect listed(tab)
    == ["Mine", "Sent to me, par 2, finished in 2 pulls", "Mine", "Draft, no par yet"]
  remove_row(tab, 2)
  open_row(tab, 1)
  expect tiles_on(tab, "A2") == "music" and all_saved(tab) == before
}

test "a bad link changes nothing, and the page says so" {
  set_time_limit(2m)
  tab = open_tab(link_for(wide_open()))
  play_with_tassels(tab, "eeeee")
  tab.click("The Narrow Door")
  play_with_tassels(tab, "ee G")
  before = all_saved(tab)
  for text in [
    parcel.half_of_a_good_one(),
    parcel.without_its_last_pull(),
    parcel.with_the_cat_in_a_wall(),
    parcel.with_two_pianos(),
    parcel.pack(mine("")),
    "%E0%zz",
  ] {
    // It's opened in a new tab, and then over the page that's open.
    fresh = open_tab("/#house={text}")
    tab.visit("/#house={text}")
    for it in [fresh, tab] {
      expect it.has_text(role(:alert), refusal) and all_saved(it) == before
      expect heading(it) == ["The Narrow Door", "1 pull", "par 2"]
      it.click("Dismiss")
      expect not it.is_visible(refusal)
    }

    fresh.close()
  }
}

test "a sent house that can't be read is dropped with its game and score, and the rest stays" {
  tab = open_tab(link_for(wide_open()))
  play_with_tassels(tab, "eeeee")
  [key] = house_keys(tab) else panic("one house is saved")
  tab.visit(link_for(mine("ee G ee G")))
  play_with_tassels(tab, "ee G")
  tab.store(:local, key, "\{}", is_heard: false)
  tab.reload()
  wait(1s)
  expect tab.is_visible("Some saved progress couldn't be read.")
  expect heading(tab) == ["Mine", "1 pull", "par 2"] and house_keys(tab).size == 1
  id = key.replace("missing-rooms-", "")
  expect not all_saved(tab).any(((name, text)) => name.contains(id) or (text else "").contains(id))
}

test "a sent house's bad game is dropped, even while another house is open" {
  tab = open_tab(link_for(mine("ee G ee G")))
  [key] = house_keys(tab) else panic("one house is saved")
  tab.click("Six Paces")
  tab.store(:local, game_key(key), "[]")
  tab.reload()
  wait(1s)
  expect tab.is_visible("Some saved progress couldn't be read.") and house_keys(tab) == [key]
}

test "a link opens in a browser that refuses to save, and the next move tries again" {
  tab = open_tab("/")
  tab.set_storage_full(true)
  tab.visit(link_for(mine("ee G ee G")))
  play_with_tassels(tab, "ee G")
  expect tab.texts(role(:alert)) == ["Your progress couldn't be saved. You can play on."]
  tab.set_storage_full(false)
  play_with_tassels(tab, "e")
  expect tab.count(role(:alert)) == 0
  tab.reload()
  expect heading(tab) == ["Mine", "1 pull", "par 2"]
}
