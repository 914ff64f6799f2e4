// What a draft needs to be tried, and what its trial sets and keeps.
import test_tabs { css, open_tab, role, wait }
import ./flaws { start_of }
import ./testing/drafting { open_mine, try_it, use }
import ./testing/own_houses { address_in, copy_link, listed }
import ./testing/playing { play_with_keys, play_with_tassels, show }
import ./testing/reading { heading, mover_on, par_on, tiles_on }
import ./testing/samples { mine, moves_of }
import ./testing/stored { game_key, house_keys }
import ./timeline { Timeline }

with test_tabs

test "Try it lists all that's wrong" {
  tab = open_mine()
  tab.click("Cord on row 8")
  use(tab, "Wall", "F12")
  use(tab, "Take away", "D3")
  tab.click("Try it")
  expect tab.texts(css("dialog li"))
    == ["There's no piano.", "The front door opens on a wall.", "Row 8 has no window."]
  tab.click("Keep building")
  tab.reload()
  expect tiles_on(tab, "F12") == "wall" and tab.texts(css(".cord[aria-pressed=true]")) == ["G", "8"]
}

test "Try it lists a second piano, and all that bare hall lacks" {
  tab = open_mine()
  use(tab, "Piano", "C5")
  tab.click("Try it")
  expect tab.texts(css("dialog li")) == ["There's more than one piano."]
  for button in ["Keep building", "My houses", "Begin with bare hall", "Try it"] {
    tab.click(button)
  }

  expect tab.texts(css("dialog li"))
    == ["There's no piano.", "The parlor has no four squares that could hold the piano."]
}

test "a trial is never scored, and neither help nor a longer finish changes its par" {
  tab = open_mine()
  tab.click("Try it")
  tab.click("Hint")
  expect tab.is_disabled("Show me")
  tab.click("I'll try")
  play_with_tassels(tab, "G G ee G ee G G G")
  expect tab.is_visible("6 pulls. The par stays at 4.")

  show(tab, 0s)
  play_with_tassels(tab, "ee G ee G")
  expect tab.is_visible("That was with help, so it sets no par.")
  expect listed(tab) == ["Mine", "Draft, par 4"] and tab.count(css(".cottage.lit")) == 0
}

test "a trial of 500 pushes and pulls sets a par, and one of 501 says why it doesn't" {
  set_time_limit(2m)
  (list, verdict, par) = each(
    ("G ".repeat(494) + "ee nes ws G ee", "496 pulls. That's the par.", "par 496"),
    (
      "G ".repeat(496) + "ee G ee",
      "That took over 500 pushes and pulls, so it sets no par.",
      "no par yet",
    ),
  )

  var timeline = Timeline.trial(start_of(mine("").design) else panic("Mine has a flaw"))
  for move in moves_of(list) { _ = timeline.make(move) }
  tab = open_mine()
  tab.click("Try it")
  tab.store(:local, game_key(house_keys(tab)[0]), timeline.encode())
  tab.reload()
  play_with_tassels(tab, "G")
  expect tab.is_visible(verdict) and par_on(tab) == par
}

test "a solution goes back further than Undo does after a reload" {
  set_time_limit(5m)
  tab = open_mine()
  tab.set_reduced_motion(true)
  tab.click("Try it")
  play_with_keys(tab, "G ".repeat(150))
  tab.reload()
  play_with_keys(tab, "ee G ee G")
  expect par_on(tab) == "par 152"

  other = open_tab("/", browser: "other")
  other.set_reduced_motion(true)
  other.visit(address_in(copy_link(tab)))
  show(other, 2m)
  expect other.is_visible("The piano is home")
    and heading(other) == ["Mine", "152 pulls", "par 152"]
}

test "a solution has no idle walking" {
  set_time_limit(5m)
  tab = open_mine()
  tab.set_reduced_motion(true)
  tab.click("Try it")
  play_with_keys(tab, "ns".repeat(300) + " ee G ee G")
  expect par_on(tab) == "par 2" and copy_link(tab).size < 1000
  show(tab, 0s)
  for _ in 0..35 {
    wait(100ms)
    expect mover_on(tab, "outside").ends_with("3")
  }

  expect tab.is_visible("That was with help, so it sets no par.")
}

test "a trial outlasts a look at its draft, and any change but to the words clears it" {
  tab = open_mine()
  try_it(tab)
  tab.click("Edit")
  tab.type("Hint", "Go east.")
  use(tab, "Wall", "G1")
  tab.reload()
  tab.click("Try it")
  expect heading(tab) == ["Mine", "2 pulls", "par 2"]

  for button in ["Edit", "Cord on row 2", "Undo", "Try it"] { tab.click(button) }
  expect heading(tab) == ["Mine", "0 pulls", "par 2"] and tab.is_disabled("Undo")
  play_with_tassels(tab, "ee G")
  for button in ["Edit", "Cord on row 2"] { tab.click(button) }
  tab.reload()
  tab.click("Try it")
  expect heading(tab) == ["Mine", "0 pulls", "no par yet"] and tab.count(role(:alert)) == 0
}

test "a trial that can't be read is dropped, and its draft and par stay" {
  tab = open_mine()
  try_it(tab)
  tab.store(:local, game_key(house_keys(tab)[0]), "\{")
  tab.reload()
  expect tab.is_visible("Some saved progress couldn't be read.")
  expect heading(tab) == ["Mine", "0 pulls", "par 2"]
}

test "a trail that doesn't lead to its finish sets no par" {
  tab = open_mine()
  tab.click("Try it")
  play_with_tassels(tab, "ee G ee")
  saved = tab.stored(:local, game_key(house_keys(tab)[0])) else panic("the trial isn't saved")
  tab.store(:local, game_key(house_keys(tab)[0]), saved.replace(`"line":6`, `"line":5`))
  tab.reload()
  play_with_tassels(tab, "G")
  expect tab.is_visible("Those moves couldn't be retraced, so they set no par.")
  expect tab.is_disabled("Copy link")
}

test "a par that the browser refused is saved by the next move" {
  tab = open_mine()
  tab.click("Try it")
  tab.set_storage_full(true)
  play_with_tassels(tab, "ee G ee G")
  expect par_on(tab) == "par 2" and tab.count(role(:alert)) == 1
  tab.set_storage_full(false)
  play_with_tassels(tab, "w")
  expect tab.count(role(:alert)) == 0
  tab.reload()
  expect heading(tab) == ["Mine", "2 pulls", "par 2"]
}
