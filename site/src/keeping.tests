// Whatever a player has done, they can look at something else and come back to it.
import random
import test_tabs { BrowserTab, css, open_tab, wait }
import ./testing/playing { play_with_tassels, show }
import ./testing/reading { mover_on, piece_on }

with test_tabs

// Each game takes seconds in Chromium, so these tests draw only this many.
const games = 12

// These are done in the first house, where the mover starts due west of the piano.
type Doing = step_east | pull | undo | redo | start_over | show

fn perform(tab: BrowserTab, doing: Doing) {
  match doing {
    :step_east => tab.press("right")
    :pull => tab.press("g")
    :undo => tab.press("z")
    :redo => tab.press("y")
    :start_over => tab.press("r")
    :show => show(tab, 1s)
  }
}

// It ends with a move of the player's own, so the game is theirs even if it began as a showing.
fn play_first_house(edit rng: random.Rng) -> BrowserTab {
  tab = open_tab("/")
  for _ in 0..rng.below(9) { perform(tab, Doing.all[rng.below(Doing.all.size)]) }
  tab.press("g")
  if tab.count(css(".notice.refusal")) > 0 { tab.press("right") }
  tab
}

fn game_on(tab: BrowserTab) -> List<Text> {
  [piece_on(tab, "outside", "piano"), mover_on(tab, "outside")]
    + tab.texts(css(".pulls strong, figcaption p"))
}

type Watching = glance | to_the_end | walk_off | undo_and_redo

fn watch(tab: BrowserTab, edit rng: random.Rng) {
  show(tab, 0s)
  for _ in 0..rng.below(5) {
    match Watching.all[rng.below(Watching.all.size)] {
      :glance => show(tab, 400ms)
      :to_the_end => show(tab, 3s)
      :walk_off => tab.press("up")
      :undo_and_redo => for key in ["z", "y"] { tab.press(key) }
    }
  }
}

test "one Undo brings any game back, however the solution was watched" {
  set_time_limit(5m)
  var rng = random.new(u64(each(0..games)))
  tab = play_first_house(edit rng)
  own = game_on(tab)
  watch(tab, edit rng)
  tab.click("Undo")
  expect game_on(tab) == own
}

// The game, and then each one that Undo leads back to. It leaves the page as it found it.
fn trail_on(tab: BrowserTab) -> List<List<Text>> {
  var trail: List<List<Text>> = [game_on(tab)]
  while tab.is_enabled("Undo") {
    tab.press("z")
    trail.push(game_on(tab))
  }

  for _ in 1..trail.size { tab.press("y") }
  trail
}

fn open_house(tab: BrowserTab, number: Int) { tab.click(css(".cottage:nth-child({number})")) }

test "a look at another house doesn't lose the game in this one" {
  tab = open_tab("/")
  play_with_tassels(tab, "ee G")
  tab.click("Six Paces")
  tab.click("The Narrow Door")
  expect piece_on(tab, "inside", "piano") == "E3 F3 E4 F4" and tab.is_visible("1 pull")
  play_with_tassels(tab, "ee G")
  expect tab.is_visible("The Narrow Door, finished in 2 pulls")
}

test "each house keeps the player's game, and all that can be undone, while others are open" {
  set_time_limit(5m)
  var rng = random.new(u64(each(0..games)))
  tab = play_first_house(edit rng)
  first = trail_on(tab)

  // A showing that's left behind mustn't pass for the player's game when they come back.
  if rng.below(2) == 0 { watch(tab, edit rng) }

  open_house(tab, 9)
  expect tab.is_visible("0 pulls") and tab.is_disabled("Undo") and tab.is_disabled("Redo")
  for key in ["d", "right", "4"] { tab.press(key) }
  last = trail_on(tab)

  open_house(tab, 2 + rng.below(7))
  open_house(tab, 1)
  expect trail_on(tab) == first
  open_house(tab, 9)
  expect trail_on(tab) == last
}

test "a page that's reloaded at any moment goes on as one that only left the house" {
  set_time_limit(5m)
  var rng = random.new(u64(each(0..games / 2)))
  (tab, twin) = (open_tab("/", browser: "reloaded"), open_tab("/", browser: "left"))
  for _ in 0..4 {
    for _ in 0..1 + rng.below(4) {
      doing = Doing.all[rng.below(Doing.all.size)]
      for it in [tab, twin] {
        if doing == :show { show(it, 0s) } else { perform(it, doing) }
      }

      wait(1s)
    }

    tab.reload()
    for number in [2, 1] { open_house(twin, number) }
    expect tab.screen() == twin.screen() and game_on(tab) == game_on(twin)
  }

  expect trail_on(tab) == trail_on(twin)
}
