// Plays on the page, and reads back from its drawings where things are.
import test_tabs { BoundingBox, BrowserTab, css, wait }
import ./grid { Direction, Strip }
import ./moves { Move }

table key_for(direction: Direction) -> Str {
  :north => "up"
  :south => "down"
  :west  => "left"
  :east  => "right"
}

pub fn make(tab: BrowserTab, move: Move) {
  match move {
    :step(direction) => tab.press(key_for(direction))
    :pull(strip) => tab.click(css(".cord[aria-label$=' {strip.name()}']"))
  }
}

pub fn play(tab: BrowserTab, list: Str) {
  for move in moves.parse(list) else panic("can't read {list}") { make(tab, move) }
}

pub fn press_key(tab: BrowserTab, move: Move) {
  match move {
    :step(direction) => tab.press(key_for(direction))
    :pull(Strip { axis: :column, line }) => tab.press("abcdefghijkl"[line..line + 1])
    :pull(Strip { axis: :row, line }) => tab.press("1234567890-="[line..line + 1])
  }
}

// Plays with the keys alone.
pub fn press(tab: BrowserTab, list: Str) {
  for move in moves.parse(list) else panic("can't read {list}") { press_key(tab, move) }
}

// The style's transform is "translate(Xpx, Ypx) scale(W, H)".
fn placement(tab: BrowserTab, selector: Str) -> List<F64> {
  style = tab.attribute(css(selector), "style") else panic("{selector} has no style")
  var spaced = style.replace("px", "")
  for mark in ["(", ")", ","] { spaced = spaced.replace(mark, " ") }
  spaced.words().list().filter_map(word => word.to_float())
}

// The name of the floor square that something is drawn on. It's "hidden" if that's drawn with no
// size, and "off the floor" if no square is drawn in the same place.
pub fn square_under(tab: BrowserTab, side: Str, selector: Str) -> Text {
  place = placement(tab, ".plan-{side} {selector}")
  if place[2] == 0.0 or place[3] == 0.0 { return "hidden" }

  style = tab.attribute(css(".plan-{side} {selector}"), "style") else ""
  square = css(".plan-{side} .square[style='{style}']")
  if tab.count(square) == 0 { return "off the floor" }
  tab.attribute(square, "data-cell") else panic("a square has no name")
}

pub fn mover_on(tab: BrowserTab, side: Str) -> Text { square_under(tab, side, ".mover") }

// The squares that the only piece of this kind is drawn on, as in "C1 D1".
pub fn piece_on(tab: BrowserTab, side: Str, kind: Str) -> Text {
  piece = ".piece[data-kind={kind}]"
  count = tab.count(css(".plan-{side} {piece} .part"))
  List
    .filled_by(count, i => square_under(tab, side, "{piece} .part:nth-of-type({i + 1})"))
    .join(" ")
}

// How many paces something is drawn from the north-west corner of the full house.
pub fn paces_to(tab: BrowserTab, side: Str, selector: Str) -> (F64, F64) {
  place = placement(tab, ".plan-{side} {selector}")
  (place[0] / 40.0, place[1] / 40.0)
}

// The middle of a square of the floor, in its plan's units.
pub fn point_of(tab: BrowserTab, side: Str, cell: Str) -> (F64, F64) {
  (across, down) = paces_to(tab, side, "[data-cell={cell}]")
  (across * 40.0 + 20.0, down * 40.0 + 20.0)
}

pub fn point_at(tab: BrowserTab, side: Str, cell: Str) {
  (x, y) = point_of(tab, side, cell)
  tab.point_at(css(".plan-{side} .contents"), x, y)
}

// Presses on one square and lets go on another, and then gives the mover time to get there.
pub fn drag(tab: BrowserTab, side: Str, from: Str, to: Str) {
  point_at(tab, side, from)
  tab.pointer_down()
  point_at(tab, side, to)
  tab.pointer_up()
  wait(5s)
}

pub fn click(tab: BrowserTab, side: Str, cell: Str) { drag(tab, side, cell, cell) }

// It allows half a pixel for rounding.
pub fn encloses(outer: BoundingBox, inner: BoundingBox) -> Bool {
  outer.x - 0.5 <= inner.x
    and outer.y - 0.5 <= inner.y
    and inner.x + inner.width <= outer.x + outer.width + 0.5
    and inner.y + inner.height <= outer.y + outer.height + 0.5
}
