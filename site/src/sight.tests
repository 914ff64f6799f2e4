// What's in the window, with no scrolling by the player. These tests pull cords by key, since a
// test's click scrolls to its target.
import random
import test_tabs { BoundingBox, BrowserTab, css, open_tab, role, wait }
import ./street { puzzles }
import ./testing/drafting { use }
import ./testing/hands { point_at }
import ./testing/own_houses { link_for }
import ./testing/playing { move_with_keys, play_with_keys }
import ./testing/reading { encloses }
import ./testing/samples { mine }
import ./testing/stored { store_drafts }

with test_tabs

data Screen { tab: BrowserTab, width: Int, height: Int }

fn open_screen(width: Int, height: Int, title: Str) -> Screen {
  tab = open_tab("/", browser: title)
  tab.set_reduced_motion(true)
  tab.resize(width, height)
  tab.click(title)
  Screen { tab, width, height }
}

fn Screen.window(self) -> BoundingBox {
  BoundingBox { x: 0.0, y: 0.0, width: F64(@width), height: F64(@height) }
}

// Something on a plan is in sight if it's in the window, and isn't under the buttons or the card.
fn Screen.shows(self, selector: Str) -> Bool {
  if @tab.count(css(selector)) == 0 { return false }
  covers = @tab.bounding_boxes(css(".controls, .finish"))
  @tab.bounding_boxes(css(selector)).all(box => {
    box.width > 0.0
      and box.height > 0.0
      and encloses(@window(), box)
      and not covers.any(cover => cover.overlaps(box))
  })
}

fn Screen.shows_controls(self) -> Bool {
  @tab.bounding_boxes(css(".notice, .controls button")).all(box => encloses(@window(), box))
}

test "a small laptop shows both plans, the tassels, a refusal and Undo" {
  screen = open_screen(1280, 580, "The Narrow Door")
  play_with_keys(screen.tab, "ee G e G")
  expect screen.tab.texts(role(:status))
    == ["You can't restore column G. It would cut the piano at F3 in two."]
  expect screen.shows(".sheet, .cord") and screen.shows_controls()

  screen.tab.click("Six Paces")
  expect screen.tab.count(css(".cord")) == 24 and screen.shows(".cord")
}

test "a phone shows the ringed trunk while it's tucked away, and why" {
  screen = open_screen(390, 700, "The Trunk in the Wall")
  for cord in ["Tuck row 9", "Tuck column D"] { screen.tab.click(cord) }
  expect screen.tab.texts(role(:status))
    == ["You can't tuck column D. It would cut the trunk at C9 in two."]
  expect screen.shows(".plan-outside .culprit") and screen.shows_controls()
}

test "a phone shows the mover on the garden path" {
  screen = open_screen(390, 700, "The Garden Window")
  play_with_keys(screen.tab, "sssw")
  expect screen.tab.texts(role(:status)) == ["You're in the garden."]
  expect screen.shows(".plan-outside .mover") and screen.shows_controls()
}

test "a laptop shows the whole game in every house, and a long sentence moves nothing" {
  set_time_limit(3m)
  (width, height) = each((1280, 580), (1366, 600), (1024, 600), (1280, 690), (1366, 768))
  screen = open_screen(width, height, "The Narrow Door")
  for puzzle in puzzles {
    screen.tab.click(puzzle.title)
    expect screen.shows("h1, .cottage, .brief, .sheet, .cord") and screen.shows_controls()
  }

  sheets = screen.tab.bounding_boxes(css(".sheet"))
  play_with_keys(screen.tab, "n 1 wn eeeeeeeeeeeee sw 1 I D wwwwww B")
  expect screen.tab.count(css(".plan-outside .culprit")) == 3
  expect screen.shows(".sheet, .cord") and screen.shows_controls()
  expect screen.tab.bounding_boxes(css(".sheet")) == sheets
}

// That's every ringed piece, or else the mover, on one plan or the other.
fn Screen.shows_what_matters(self) -> Bool {
  rings = @tab.count(css(".plan-outside .culprit"))
  (subject, count) = if rings > 0 { (".culprit", rings) } else { (".mover", 1) }
  @shows_controls() and [".plan-inside", ".plan-outside"].any(plan => {
    @tab.count(css("{plan} {subject}")) == count and @shows("{plan} {subject}")
  })
}

test "a phone shows the ringed pieces, or else the mover, after every move" {
  set_time_limit(10m)
  (width, height, index) = each((390, 700, 4), (390, 700, 5), (360, 600, 7), (844, 390, 6))
  puzzle = puzzles[index]
  screen = open_screen(width, height, puzzle.title)
  var rng = random.new(u64(index))
  for move in puzzle.moves() {
    move_with_keys(screen.tab, move)
    expect screen.shows_what_matters()
  }

  // From the finished house, these also go back, with the page scrolled anywhere.
  keys = ["up", "down", "left", "right", "z", "z", "z"] + puzzle.cords.lower_ascii().words().list()
  for _ in 0..25 {
    screen.tab.scroll_by(css(".notice"), 0.0, F64(rng.below(1200) - 600))
    screen.tab.press(keys[rng.below(keys.size)])
    expect screen.shows_what_matters()
  }
}

test "a phone follows the mover through a showing, and a return to the house" {
  set_time_limit(3m)
  screen = open_screen(390, 700, "The Garden Window")
  for button in ["Hint", "Show me"] { screen.tab.click(button) }
  for _ in 0..6 {
    wait(700ms)
    expect screen.shows_what_matters()
  }

  screen.tab.press("r")
  play_with_keys(screen.tab, "sssw")
  for title in ["Six Paces", "The Garden Window"] {
    screen.tab.click(title)
    expect screen.shows_what_matters()
  }
}

test "a phone stays where the player has scrolled it, for as long as the mover shows there" {
  screen = open_screen(390, 700, "The Narrow Door")
  for distance in [0.0, 1000.0] {
    screen.tab.scroll_by(css(".notice"), 0.0, distance)
    before = screen.tab.bounding_box(css(".plans"))
    play_with_keys(screen.tab, "e G s G")
    expect screen.tab.bounding_box(css(".plans")) == before
  }
}

test "a phone doesn't scroll under a piece that's held, and catches up once it's let go" {
  screen = open_screen(390, 700, "The Garden Window")
  point_at(screen.tab, "inside", "C4")
  before = screen.tab.bounding_box(css(".plans"))
  screen.tab.pointer_down()
  point_at(screen.tab, "inside", "D4")
  play_with_keys(screen.tab, "ssssssss")
  expect screen.tab.texts(role(:status)) == ["You're in the garden."]
  expect screen.tab.bounding_box(css(".plans")) == before
  screen.tab.pointer_up()
  expect screen.shows(".plan-outside .mover")
}

test "nor does the finishing card scroll a phone until the piece is let go" {
  screen = open_screen(390, 700, "The Missing Library")
  play_with_keys(screen.tab, "wss 5 8 ss 6 nnnnwssss 8 6")
  screen.tab.scroll_by(css(".notice"), 0.0, 1000.0)
  point_at(screen.tab, "outside", "B10")
  before = screen.tab.bounding_box(css(".plans"))
  screen.tab.pointer_down()
  play_with_keys(screen.tab, "5")
  expect screen.tab.bounding_box(css(".plans")) == before
  screen.tab.point_at(css(".plan-outside .contents"), -60.0, 380.0)
  screen.tab.pointer_up()
  expect screen.tab.is_focused("Next house") and screen.shows_what_matters()
  expect encloses(screen.window(), screen.tab.bounding_box(css(".finish")))
}

test "a warning about saved progress is in view, and pushes nothing out of it" {
  (width, height) = each((1280, 580), (390, 700))
  screen = open_screen(width, height, "The Narrow Door")
  screen.tab.store(:local, "missing-rooms", "[]")
  screen.tab.click("The Long Way Round")
  expect encloses(screen.window(), screen.tab.bounding_box(role(:alert)))
  expect screen.shows_what_matters()
  if width > height { expect screen.shows(".sheet, .cord") }
}

test "a phone shows the mover after a reload, wherever the page had been scrolled to" {
  screen = open_screen(390, 700, "The Garden Window")
  play_with_keys(screen.tab, "sssw")
  for distance in [-300.0, -1000.0] {
    screen.tab.scroll_by(css(".notice"), 0.0, distance)
    expect not screen.shows(".plan-outside .mover")
    screen.tab.reload()
    wait(1s)
    expect screen.shows(".plan-outside .mover")
  }
}

test "a sent house, its draft and its trial each fit a laptop or a phone, with the longest title" {
  set_time_limit(3m)
  (width, height) = each((1280, 580), (1024, 600), (390, 700), (360, 640))
  screen = open_screen(width, height, "The Narrow Door")
  var sent = mine("ee G ee G")
  sent.title = "W".repeat(40)
  screen.tab.visit(link_for(sent))
  for button in ["Edit a copy", "Try it", "Edit"] {
    expect screen.shows_controls() and not screen.tab.overflows_horizontally(css("html"))
    if width > height { expect screen.shows("h1, .sheet, .cord") }
    screen.tab.click(button)
  }

  expect screen.shows(".sheet, .cord") and screen.shows_controls()
  if height != 640 { expect screen.shows(".choice") }
  use(screen.tab, "Fern", "K12")
  expect screen.shows(".culprit") and screen.shows_controls()
}

test "a full list shows its buttons, and why a game can't be copied, on a laptop or a phone" {
  set_time_limit(3m)
  (width, height) = each((1280, 580), (1024, 600), (390, 700), (360, 640))
  screen = open_screen(width, height, "The Narrow Door")
  tab = screen.tab
  store_drafts(tab, 50)
  tab.reload()
  play_with_keys(tab, "ee G e ssssss e ssss")
  for button in ["My houses", "Copy the open house", "Copy it as it stands"] { tab.click(button) }

  list = tab.bounding_box(role(:dialog))
  boxes = tab.bounding_boxes(css(".shelf > .row button, .shelf > .refusal, .shelf li:first-child"))
  expect encloses(screen.window(), list) and not tab.overflows_horizontally(role(:dialog))
  expect boxes.size == 6 and boxes.all(box => encloses(list, box))
  if width > height { expect boxes[0].y == boxes[2].y }
}
