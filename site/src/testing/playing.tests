// Plays on the page.
import test_tabs { BrowserTab, css, wait }
import ../grid { Direction, Strip }
import ../moves { Move }
import ./samples { moves_of }

table key_for(direction: Direction) -> Str {
  :north => "up"
  :south => "down"
  :west  => "left"
  :east  => "right"
}

// A step is an arrow key, and a pull is a click on the tassel.
pub fn move_with_tassel(tab: BrowserTab, move: Move) {
  match move {
    :step(direction) => tab.press(key_for(direction))
    :pull(strip) => tab.click(css(".cord[aria-label$=' {strip.name()}']"))
  }
}

pub fn play_with_tassels(tab: BrowserTab, list: Str) {
  for move in moves_of(list) { move_with_tassel(tab, move) }
}

// A pull is its cord's key, so nothing is scrolled to or takes the focus.
pub fn move_with_keys(tab: BrowserTab, move: Move) {
  match move {
    :step(direction) => tab.press(key_for(direction))
    :pull(Strip { axis: :column, line }) => tab.press("abcdefghijkl"[line..line + 1])
    :pull(Strip { axis: :row, line }) => tab.press("1234567890-="[line..line + 1])
  }
}

pub fn play_with_keys(tab: BrowserTab, list: Str) {
  for move in moves_of(list) { move_with_keys(tab, move) }
}

pub fn show(tab: BrowserTab, time: Duration) {
  for button in ["Hint", "Show me"] { tab.click(button) }
  wait(time)
}
