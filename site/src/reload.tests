// Games outlast a reload.
import test_tabs { BrowserTab, css, open_tab, role, wait }
import ./reading { mover_on, piece_on, play }

with test_tabs

fn pulls_on(tab: BrowserTab) -> Text { tab.texts(css(".pulls strong")).join(" ") }

fn show(tab: BrowserTab, time: Duration) {
  for button in ["Hint", "Show me"] { tab.click(button) }
  wait(time)
}

test "a game comes back, with its Undo and its Redo, and is scored when it's finished" {
  tab = open_tab("/")
  play(tab, "ee G e")
  tab.reload()
  expect tab.is_visible("Restore column G") and pulls_on(tab) == "1 pull"
  expect piece_on(tab, "inside", "piano") == "F3 H3 F4 H4" and mover_on(tab, "inside") == "E3"
  tab.click("Undo")
  expect piece_on(tab, "inside", "piano") == "E3 F3 E4 F4" and mover_on(tab, "inside") == "D3"

  tab.reload()
  tab.click("Redo")
  play(tab, "e G")
  expect tab.is_visible("The Narrow Door, finished in 2 pulls") and tab.count(role(:alert)) == 0
}

test "a house that isn't open comes back, with a plain walk in a tucked strip" {
  set_time_limit(2m)
  tab = open_tab("/")
  tab.click("The Trunk in the Wall")
  play(tab, "ssssss eeeeeee s 9 ssss wwwwwwww nnnn eeee w")
  tab.click("The Narrow Door")
  tab.reload()
  tab.click("The Trunk in the Wall")
  expect tab.is_visible("Restore row 9") and pulls_on(tab) == "1 pull"
  expect piece_on(tab, "outside", "trunk") == "E9 F9" and mover_on(tab, "outside") == "C9"
  expect piece_on(tab, "inside", "trunk") == "hidden hidden" and mover_on(tab, "inside") == "hidden"
}

test "a reload in a showing gives the player's own game, and one that's taken over isn't scored" {
  tab = open_tab("/")
  play(tab, "ee G")
  show(tab, 1s)
  tab.reload()
  expect piece_on(tab, "inside", "piano") == "E3 F3 E4 F4"
  expect tab.is_visible("Restore column G") and pulls_on(tab) == "1 pull"

  show(tab, 5s)
  play(tab, "G")
  tab.reload()
  play(tab, "G")
  expect tab.is_visible("That was with help, so it isn't scored.")
  expect tab.count(css(".cottage.lit")) == 0
}

test "a showing that Redo or Undo reaches after a reload isn't scored" {
  tab = open_tab("/")
  show(tab, 5s)
  tab.reload()
  tab.click("Redo")
  expect tab.is_visible("That was with help, so it isn't scored.")
  tab.click("Start over")
  tab.reload()
  tab.click("Undo")
  play(tab, "G G")
  expect pulls_on(tab) == "4 pulls" and tab.count(css(".cottage.lit")) == 0
}

test "a browser that refuses to save says so, and the game goes on in every house" {
  tab = open_tab("/")
  tab.set_storage_full(true)
  play(tab, "ee G")
  expect tab.texts(role(:alert)) == ["Your progress couldn't be saved. You can play on."]
  for title in ["Six Paces", "The Narrow Door"] { tab.click(title) }
  play(tab, "ee G")
  expect tab.is_visible("The Narrow Door, finished in 2 pulls") and tab.count(role(:alert)) == 1

  // Once there's room again, the next move saves the game, and the score that was refused.
  tab.set_storage_full(false)
  play(tab, "w")
  expect tab.count(role(:alert)) == 0
  tab.reload()
  expect tab.is_visible("The Narrow Door, finished in 2 pulls") and mover_on(tab, "inside") == "E3"
}
