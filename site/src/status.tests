// How a count of pulls is written.
import test_tabs { css, open_tab }
import ./flaws { start_of }
import ./street { puzzles }
import ./testing/own_houses { listed, open_row }
import ./testing/playing { play_with_tassels }
import ./testing/reading { heading }
import ./testing/samples { mine, moves_of }
import ./testing/stored { store_house }
import ./timeline { Timeline }

with test_tabs

// The game as it's saved after 1,100 pulls of G.
fn long_game(take timeline: Timeline) -> Text {
  for move in moves_of("G ".repeat(1100)) {
    _ = timeline.make(move) catch _ { panic("G is refused") }
  }

  timeline.encode()
}

test "the heading, the card and the house's button all say 1,102 pulls" {
  tab = open_tab("/")
  tab.store(:local, "missing-rooms-game-narrow-door", long_game(Timeline(puzzles[0].house())))
  tab.reload()
  play_with_tassels(tab, "ee G ee G")
  expect heading(tab) == ["The Narrow Door", "1,102 pulls", "par 2"]
  expect tab.texts(css(".finish p")) == ["1,102 pulls. It can be done in 2."]
  expect tab.name_of(css(".cottage.lit")) == "The Narrow Door, finished in 1,102 pulls"
}

test "My houses writes a score as the heading does" {
  tab = open_tab("/")
  sent = mine("ee G ee G")
  start = start_of(sent.design) else panic("Mine has a flaw")
  store_house(tab, "missing-rooms-own-1", sent, is_sent: true)
  tab.store(:local, "missing-rooms-game-own-1", long_game(Timeline(start)))
  open_row(tab, 1)
  play_with_tassels(tab, "ee G ee G")
  expect listed(tab) == ["Mine", "Sent to me, par 2, finished in 1,102 pulls"]
}
