// Games outlast a reload.
import test_tabs { css, open_tab, role }
import ./testing/playing { play_with_tassels, show }
import ./testing/reading { mover_on, piece_on, pulls_on }

with test_tabs

test "a game comes back, with its Undo and its Redo, and is scored when it's finished" {
  tab = open_tab("/")
  play_with_tassels(tab, "ee G e")
  tab.reload()
  expect tab.is_visible("Restore column G") and pulls_on(tab) == "1 pull"
  expect piece_on(tab, "inside", "piano") == "F3 H3 F4 H4" and mover_on(tab, "inside") == "E3"
  tab.click("Undo")
  expect piece_on(tab, "inside", "piano") == "E3 F3 E4 F4" and mover_on(tab, "inside") == "D3"

  tab.reload()
  tab.click("Redo")
  play_with_tassels(tab, "e G")
  expect tab.is_visible("The Narrow Door, finished in 2 pulls") and tab.count(role(:alert)) == 0
}

test "a house that isn't open comes back, with a plain walk in a tucked strip" {
  set_time_limit(2m)
  tab = open_tab("/")
  tab.click("The Trunk in the Wall")
  play_with_tassels(tab, "ssssss eeeeeee s 9 ssss wwwwwwww nnnn eeee w")
  tab.click("The Narrow Door")
  tab.reload()
  tab.click("The Trunk in the Wall")
  expect tab.is_visible("Restore row 9") and pulls_on(tab) == "1 pull"
  expect piece_on(tab, "outside", "trunk") == "E9 F9" and mover_on(tab, "outside") == "C9"
  expect piece_on(tab, "inside", "trunk") == "hidden hidden" and mover_on(tab, "inside") == "hidden"
}

test "a reload in a showing gives the player's own game, and one that's taken over isn't scored" {
  tab = open_tab("/")
  play_with_tassels(tab, "ee G")
  show(tab, 1s)
  tab.reload()
  expect piece_on(tab, "inside", "piano") == "E3 F3 E4 F4"
  expect tab.is_visible("Restore column G") and pulls_on(tab) == "1 pull"

  show(tab, 5s)
  play_with_tassels(tab, "G")
  tab.reload()
  play_with_tassels(tab, "G")
  expect tab.is_visible("That was with help, so it isn't scored.")
  expect tab.count(css(".cottage.lit")) == 0
}

test "a showing that Redo or Undo reaches after a reload isn't scored" {
  tab = open_tab("/")
  show(tab, 5s)
  tab.reload()
  tab.click("Redo")
  expect tab.is_visible("That was with help, so it isn't scored.")
  tab.click("Start over")
  tab.reload()
  tab.click("Undo")
  play_with_tassels(tab, "G G")
  expect pulls_on(tab) == "4 pulls" and tab.count(css(".cottage.lit")) == 0
}

test "a browser that refuses to save says so, and the game goes on in every house" {
  tab = open_tab("/")
  tab.set_storage_full(true)
  play_with_tassels(tab, "ee G")
  expect tab.texts(role(:alert)) == ["Your progress couldn't be saved. You can play on."]
  for title in ["Six Paces", "The Narrow Door"] { tab.click(title) }
  play_with_tassels(tab, "ee G")
  expect tab.is_visible("The Narrow Door, finished in 2 pulls") and tab.count(role(:alert)) == 1

  // Once there's room again, the next move saves the game, and the score that was refused.
  tab.set_storage_full(false)
  play_with_tassels(tab, "w")
  expect tab.count(role(:alert)) == 0
  tab.reload()
  expect tab.is_visible("The Narrow Door, finished in 2 pulls") and mover_on(tab, "inside") == "E3"
}

test "a saved game that's unreadable or breaks a rule is dropped, and all else stays" {
  set_time_limit(3m)
  (from, to) = each(
    ("]", ""),
    (`"mover":[5,2]`, `"mover":[6,2]`),
    ("[10,1]", "[9,1]"),
    (`"tucked_rows":[]`, `"tucked_rows":[7]`),
    (`"pulls":2`, `"pulls":9223372036854775807`),
    (`"was_shown":false,`, ""),
  )

  tab = open_tab("/")
  tab.click("Six Paces")
  play_with_tassels(tab, "D")
  tab.click("The Narrow Door")
  play_with_tassels(tab, "ee G ee G")
  saved = tab.stored(:local, "missing-rooms-game-narrow-door") else panic("nothing was saved")
  tab.store(:local, "missing-rooms-game-narrow-door", saved.replace(from, to))

  tab.reload()
  expect tab.is_visible("Some saved progress couldn't be read.")
  expect piece_on(tab, "inside", "piano") == "D3 E3 D4 E4" and tab.is_disabled("Undo")
  expect tab.is_visible("The Narrow Door, finished in 2 pulls")
  tab.click("Six Paces")
  expect tab.is_visible("Restore column D")

  tab.reload()
  expect tab.count(role(:alert)) == 0
}

test "a bad game is reported whether its house is open, closed or about to be opened" {
  tab = open_tab("/")
  tab.store(:local, "missing-rooms-game-sofa", "\{}")
  tab.reload()
  expect tab.is_visible("Some saved progress couldn't be read.")
  tab.click("Dismiss")

  tab.store(:local, "missing-rooms-game-six-paces", "null")
  tab.click("Six Paces")
  expect tab.is_visible("Some saved progress couldn't be read.") and pulls_on(tab) == "0 pulls"
}

test "Undo and Redo each go 100 steps after a reload, and further without one" {
  set_time_limit(5m)
  tab = open_tab("/")
  tab.set_reduced_motion(true)
  for _ in 0..210 { tab.press("g") }
  for title in ["Six Paces", "The Narrow Door"] { tab.click(title) }
  for _ in 0..105 { tab.press("z") }
  tab.reload()
  for _ in 0..100 { tab.press("y") }
  expect pulls_on(tab) == "205 pulls"
  for _ in 0..200 { tab.press("z") }
  expect pulls_on(tab) == "5 pulls"
}
