// Saved scores.
import random
import test_tabs { BrowserTab, css, open_blank_tab, open_tab }
import ./testing/playing { play_with_tassels }

with test_tabs

const unreadable = "Some saved progress couldn't be read."

fn open_with_scores(text: Str) -> BrowserTab {
  tab = open_blank_tab()
  tab.store(:local, "missing-rooms", text)
  tab.visit("/")
  tab
}

test "the best score is kept over a worse one, and over a reload" {
  set_time_limit(2m)
  tab = open_tab("/")
  play_with_tassels(tab, "G G ee G ee G")
  expect tab.is_visible("4 pulls. It can be done in 2.")
  expect tab.count(css(".cottage.lit")) == 1 and tab.count(css(".cottage.gilded")) == 0
  tab.click("Play it again")
  play_with_tassels(tab, "ee G ee G")
  play_with_tassels(tab, "G G")
  tab.click("Two Doors Make One")

  tab.reload()
  expect tab.texts(css("h2")) == ["Two Doors Make One"]
  expect tab.attribute(css(".cottage.gilded"), "aria-label")
    == "The Narrow Door, finished in 2 pulls"
}

test "scores that were saved on an earlier visit are read, and bettered one at a time" {
  tab = open_tab("/")
  tab.store(
    :local,
    "missing-rooms",
    `{"last_opened":"sofa","fewest_pulls":{"narrow-door":8,"sofa":4}}`,
  )
  tab.reload()
  tab.click("The Narrow Door, finished in 8 pulls")
  play_with_tassels(tab, "ee G ee G")
  expect tab.stored(:local, "missing-rooms")
    == `{"last_opened":"narrow-door","fewest_pulls":{"narrow-door":2,"sofa":4}}`
}

test "a saved house that no longer exists gives way to the first" {
  tab = open_tab("/")
  tab.store(:local, "missing-rooms", `{"last_opened":"gone","fewest_pulls":{"gone":3}}`)
  tab.reload()
  expect tab.texts(css("h2")) == ["The Narrow Door"] and tab.count(css(".cottage.lit")) == 0
}

test "one score that can't be read costs no other, and the page says so" {
  tab = open_with_scores(`{"last_opened":"sofa","fewest_pulls":{"narrow-door":"x","sofa":4}}`)
  expect tab.texts(css("h2")) == ["Nowhere to Put the Sofa"] and tab.is_visible(unreadable)
  expect tab.attribute(css(".cottage.lit"), "aria-label")
    == "Nowhere to Put the Sofa, finished in 4 pulls"

  tab.click("Six Paces")
  tab.reload()
  expect tab.attribute(css(".cottage.lit"), "aria-label")
    == "Nowhere to Put the Sofa, finished in 4 pulls"
  expect not tab.is_visible(unreadable)
}

const bad_scores: List<Text> = [`"4"`, "null", "true", "2.5", "-2", "1e999", "[4]", `{"sofa":1}`]

test "whichever parts are damaged, and however, just the sound ones are kept" {
  set_time_limit(3m)
  seed = each(0..12)
  var rng = random.new(u64(seed))
  var entries = List<Text>(), labels = List<Text>()
  for puzzle in puzzles {
    pulls = 2 + rng.below(30)
    if rng.below(12) < seed {
      entries.push("\"{puzzle.id}\":{bad_scores[rng.below(bad_scores.size)]}")
    } else {
      entries.push("\"{puzzle.id}\":{pulls}")
      labels.push("{puzzle.title}, finished in {pulls} pulls")
    }
  }

  is_house_bad = seed % 3 == 1
  house = if is_house_bad { "7" } else { `"sofa"` }
  tab = open_with_scores("\{\"last_opened\":{house},\"fewest_pulls\":\{{entries.join(",")}}}")
  expect tab.is_visible(unreadable) == (is_house_bad or labels.size < puzzles.size)
  expect tab.texts(css("h2")) == [puzzles[if is_house_bad { 0 } else { 3 }].title]

  tab.click(css(".cottage:last-child"))
  tab.reload()
  expect tab.count(css(".cottage.lit")) == labels.size
  for label in labels { expect tab.is_visible(label) }
}

test "a record that has no scores to be read is reported, and new ones are kept" {
  set_time_limit(3m)
  tab = open_with_scores(each("", "[]", `{"fewest_pulls":{"sofa":4`, `{"fewest_pulls":[4]}`))
  expect tab.is_visible(unreadable) and tab.count(css(".cottage.lit")) == 0
  play_with_tassels(tab, "ee G ee G")
  tab.reload()
  expect tab.is_visible("The Narrow Door, finished in 2 pulls") and not tab.is_visible(unreadable)
}

test "a score that's damaged while the page is open is reported as it's dropped" {
  tab = open_with_scores(`{"fewest_pulls":{"sofa":4}}`)
  tab.store(:local, "missing-rooms", `{"fewest_pulls":{"library":[],"sofa":4}}`)
  tab.click("Six Paces")
  expect tab.is_visible(unreadable)
  expect tab.stored(:local, "missing-rooms")
    == `{"last_opened":"six-paces","fewest_pulls":{"sofa":4}}`
  tab.click("Dismiss")
  expect not tab.is_visible(unreadable)
}
