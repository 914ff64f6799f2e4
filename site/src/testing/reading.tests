// Reads back what the page says, and from its drawings where things are.
import test_tabs { BoundingBox, BrowserTab, css }

pub fn heading(tab: BrowserTab) -> List<Text> { tab.texts(css(".brief h2, .pulls > *")) }

pub fn pulls_on(tab: BrowserTab) -> Text { tab.texts(css(".pulls strong")).join(" ") }

pub fn par_on(tab: BrowserTab) -> Text { tab.texts(css(".pulls small")).join(" ") }

pub fn said(tab: BrowserTab) -> Text { tab.texts(css(".controls .notice")).join(" ") }

pub fn card_on(tab: BrowserTab) -> Text { tab.texts(css(".finish p")).join(" ") }

// What these squares are drawn as, such as "wall hall".
pub fn tiles_on(tab: BrowserTab, squares: Str) -> Text {
  squares.words()
    .list()
    .map(square => {
      fill = tab.attribute(css(".plan-inside [data-cell={square}] rect"), "fill") else "nothing"
      fill.replace("url(#texture-", "").replace(")", "")
    })
    .join(" ")
}

// The style's transform is "translate(Xpx, Ypx) scale(W, H)".
fn placement(tab: BrowserTab, selector: Str) -> List<F64> {
  style = tab.attribute(css(selector), "style") else panic("{selector} has no style")
  var spaced = style.replace("px", "")
  for mark in ["(", ")", ","] { spaced = spaced.replace(mark, " ") }
  spaced.words().list().filter_map(word => word.to_float())
}

// The name of the floor square that something is drawn on. It's "hidden" if that's drawn with no
// size, and "off the floor" if no square is drawn in the same place.
pub fn square_under(tab: BrowserTab, side: Str, selector: Str) -> Text {
  place = placement(tab, ".plan-{side} {selector}")
  if place[2] == 0.0 or place[3] == 0.0 { return "hidden" }

  style = tab.attribute(css(".plan-{side} {selector}"), "style") else ""
  square = css(".plan-{side} .square[style='{style}']")
  if tab.count(square) == 0 { return "off the floor" }
  tab.attribute(square, "data-cell") else panic("a square has no name")
}

pub fn mover_on(tab: BrowserTab, side: Str) -> Text { square_under(tab, side, ".mover") }

// The squares that the only piece of this kind is drawn on, as in "C1 D1".
pub fn piece_on(tab: BrowserTab, side: Str, kind: Str) -> Text {
  piece = ".piece[data-kind={kind}]"
  count = tab.count(css(".plan-{side} {piece} .part"))
  List
    .filled_by(count, i => square_under(tab, side, "{piece} .part:nth-of-type({i + 1})"))
    .join(" ")
}

// How many paces something is drawn from the north-west corner of the full house.
pub fn paces_to(tab: BrowserTab, side: Str, selector: Str) -> (F64, F64) {
  place = placement(tab, ".plan-{side} {selector}")
  (place[0] / 40.0, place[1] / 40.0)
}

// The middle of a square of the floor, in its plan's units.
pub fn point_of(tab: BrowserTab, side: Str, cell: Str) -> (F64, F64) {
  (across, down) = paces_to(tab, side, "[data-cell={cell}]")
  (across * 40.0 + 20.0, down * 40.0 + 20.0)
}

// It allows half a pixel for rounding.
pub fn encloses(outer: BoundingBox, inner: BoundingBox) -> Bool {
  outer.x - 0.5 <= inner.x
    and outer.y - 0.5 <= inner.y
    and inner.x + inner.width <= outer.x + outer.width + 0.5
    and inner.y + inner.height <= outer.y + outer.height + 0.5
}
