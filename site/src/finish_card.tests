import test_tabs { BrowserTab, css, open_tab, wait }
import ./testing/playing { play_with_tassels, show }
import ./testing/reading { encloses }

with test_tabs

test "a house is finished only once its strips are restored, and Enter goes on to the next" {
  tab = open_tab("/")
  play_with_tassels(tab, "ee G ee")
  expect not tab.is_visible("The piano is home") and tab.count(css(".music")) == 0
  play_with_tassels(tab, "G")
  expect tab.is_visible("The piano is home") and tab.is_visible("2 pulls, which is par.")
  expect tab.count(css(".music")) == 2
  tab.press("enter")
  expect tab.texts(css("h2")) == ["The Missing Library"]
  expect tab.texts(css(".pulls > *")) == ["0 pulls", "par 6"] and tab.is_disabled("Undo")
}

test "every house can be finished in par, and the last one says so" {
  set_time_limit(3m)
  tab = open_tab("/")
  for index, puzzle in puzzles {
    expect not tab.is_visible("Every house on the street has its music.")
    play_with_tassels(tab, puzzle.solution)
    expect tab.count(css(".cottage.gilded")) == index + 1
    expect not tab.bounding_box(css(".finish")).overlaps(tab.bounding_box(css(".plan-inside")))
    wait(1s)
    expect_piano_uncovered(tab)
    if index + 1 < puzzles.size { tab.click("Next house") }
  }

  expect tab.is_visible("Every house on the street has its music.")
  expect not tab.is_visible("Next house")
}

test "the last house leads to one that's unfinished, but not to itself after a showing" {
  tab = open_tab("/")
  scores = puzzles[1..8].map(puzzle => "\"{puzzle.id}\":20").join(",")
  tab.store(:local, "missing-rooms", "\{\"fewest_pulls\":\{{scores}}}")
  tab.click("Six Paces")
  show(tab, 30s)
  tab.click("Next house")
  expect tab.texts(css("h2")) == ["The Narrow Door"]

  play_with_tassels(tab, "ee G ee G")
  tab.click("Six Paces")
  show(tab, 30s)
  expect tab.is_visible("Play it again") and not tab.is_visible("Next house")
  expect not tab.is_visible("Every house on the street has its music.")
}

fn expect_piano_uncovered(tab: BrowserTab) {
  card = tab.bounding_box(css(".finish"))
  squares = tab.bounding_boxes(css(".plan .piece[data-kind=piano] .artwork"))
  expect squares.size == 8 and not squares.any(square => square.overlaps(card))
}

test "the first house's card leaves the piano to be seen on both plans" {
  tab = open_tab("/")
  tab.set_reduced_motion(true)
  play_with_tassels(tab, "ee G ee G")
  expect_piano_uncovered(tab)
}

test "wherever the piano ends up, in any window, the card is on a plan and off the piano" {
  set_time_limit(5m)
  (width, height) = each((1280, 800), (1280, 580), (760, 900), (390, 700), (360, 640))
  tab = open_tab("/")
  tab.set_reduced_motion(true)
  tab.resize(width, height)

  // With every house scored, the card is as tall as it gets.
  scores = puzzles.map(puzzle => "\"{puzzle.id}\":20").join(",")
  tab.store(:local, "missing-rooms", "\{\"fewest_pulls\":\{{scores}}}")

  // The piano's north edge is at rows 3, 4, 5 and 6 of the first house, and then at 9 of the
  // second.
  for list in ["ee G ee G", "ssseeeennnnw s", "s", "s", puzzles[1].solution] {
    if list == puzzles[1].solution { tab.click("Next house") }
    play_with_tassels(tab, list)
    expect_piano_uncovered(tab)
    card = tab.bounding_box(css(".finish"))
    expect tab.bounding_boxes(css(".sheet")).any(sheet => encloses(sheet, card))
  }
}
