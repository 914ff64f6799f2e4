// What's in the window, with no scrolling by the player. These tests pull cords by key, since a
// test's click scrolls to its target.
import test_tabs { BoundingBox, BrowserTab, css, open_tab, role }
import ./reading { encloses, press }

with test_tabs

data Screen { tab: BrowserTab, width: Int, height: Int }

fn open_screen(width: Int, height: Int, title: Str) -> Screen {
  tab = open_tab("/", browser: title)
  tab.set_reduced_motion(true)
  tab.resize(width, height)
  tab.click(title)
  Screen { tab, width, height }
}

fn Screen.window(self) -> BoundingBox {
  BoundingBox { x: 0.0, y: 0.0, width: F64(@width), height: F64(@height) }
}

// Something on a plan is in sight if it's in the window, and isn't under the buttons or the card.
fn Screen.shows(self, selector: Str) -> Bool {
  if @tab.count(css(selector)) == 0 { return false }
  covers = @tab.bounding_boxes(css(".controls, .finish"))
  @tab.bounding_boxes(css(selector)).all(box => {
    box.width > 0.0
      and box.height > 0.0
      and encloses(@window(), box)
      and not covers.any(cover => cover.overlaps(box))
  })
}

fn Screen.shows_controls(self) -> Bool {
  @tab.bounding_boxes(css(".notice, .controls button")).all(box => encloses(@window(), box))
}

test "a small laptop shows both plans, the tassels, a refusal and Undo" {
  screen = open_screen(1280, 580, "The Narrow Door")
  press(screen.tab, "ee G e G")
  expect screen.tab.texts(role(:status))
    == ["You can't restore column G. It would cut the piano at F3 in two."]
  expect screen.shows(".sheet, .cord") and screen.shows_controls()

  screen.tab.click("Six Paces")
  expect screen.tab.count(css(".cord")) == 24 and screen.shows(".cord")
}

test "a phone shows the ringed trunk while it's tucked away, and why" {
  screen = open_screen(390, 700, "The Trunk in the Wall")
  for cord in ["Tuck row 9", "Tuck column D"] { screen.tab.click(cord) }
  expect screen.tab.texts(role(:status))
    == ["You can't tuck column D. It would cut the trunk at C9 in two."]
  expect screen.shows(".plan-outside .culprit") and screen.shows_controls()
}

test "a phone shows the mover on the garden path" {
  screen = open_screen(390, 700, "The Garden Window")
  press(screen.tab, "sssw")
  expect screen.tab.texts(role(:status)) == ["You're in the garden."]
  expect screen.shows(".plan-outside .mover") and screen.shows_controls()
}
