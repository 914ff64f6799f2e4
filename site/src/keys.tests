import test_tabs { BrowserTab, css, open_tab, wait }
import ./testing/hands { point_at }
import ./testing/playing { play_with_tassels }
import ./testing/reading { piece_on }

with test_tabs

// Whatever can be under way or on show when a key is pressed.
type Scene = welcome | refused_at_start | refused_in_play | undone | showing | walking | holding

fn set_up(scene: Scene, browser: Str) -> BrowserTab {
  tab = open_tab("/", browser: browser)
  match scene {
    :welcome => {}
    :refused_at_start => tab.press("a")
    :refused_in_play => play_with_tassels(tab, "ee G e G")
    :undone => for key in ["g", "z", "a"] { tab.press(key) }
    :showing => for button in ["Hint", "Show me"] { tab.click(button) }
    :walking | :holding => {
      point_at(tab, "inside", if scene == :walking { "L10" } else { "D3" })
      tab.pointer_down()
      if scene == :walking { tab.pointer_up() }
    }
  }

  tab
}

fn sight_of(tab: BrowserTab) -> List<Text> {
  [tab.screen(), piece_on(tab, "outside", "piano")] + tab.texts(css(".culprit"))
}

const buttons_and_keys: List<(Text, Text)> = [
  ("Undo", "z"),
  ("Undo", "ctrl+z"),
  ("Redo", "y"),
  ("Redo", "ctrl+shift+z"),
  ("Start over", "r"),
]

test "a page goes on just as its twin does, after the keys of all its disabled buttons" {
  set_time_limit(3m)
  scene = Scene.all[each(0..Scene.all.size)]
  (tab, twin) = (set_up(scene, "pressed"), set_up(scene, "left alone"))
  idle = buttons_and_keys.filter(((button, _)) => tab.is_disabled(button))
  expect not idle.is_empty()
  for (_, key) in idle { tab.press(key) }
  expect sight_of(tab) == sight_of(twin)

  if scene == :holding {
    for it in [tab, twin] {
      point_at(it, "inside", "D5")
      it.pointer_up()
    }
  }

  wait(5s)
  expect sight_of(tab) == sight_of(twin)
}
