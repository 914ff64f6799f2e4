// Scrolls a small window to the pieces that refused a move, or else to the mover.
import browser
import ./folds { Side }
import ./layout { Frame, Layout, pace, percent }
import ./play
import ./pointer
import ./scrolling { Band, Place }

pub view Follow() {
  var followed: Int? = none

  // After a reload, the browser would put the page back where it was, even away from the mover.
  task forget_old_scroll { window.history.scroll_restoration = :manual }

  // Scrolling under a finger would move it to another square, and drag a piece there.
  task follow {
    run while not pointer.is_pressed
    restart on play.turns

    if @followed == play.turns { return }
    await next_draw()
    @followed = play.turns
    window_bottom = min(Window.size().1, band_of(box_of(".controls")).top)
    distance =
      scrolling.scroll_needed(Band { top: 0, bottom: window_bottom }, Side.all.filter_map(place_on))
    if distance != 0 { window.scroll_by(0, distance) }
  }
}

// It's none if this plan leaves out any of what's to be seen.
fn frames_on(layout: Layout) -> List<Frame>? {
  if not play.notice.is_refusal() or play.culprits.is_empty() {
    return if layout.shows(play.house.mover) { [layout.cell_frame(play.house.mover)] } else { none }
  }

  // A ring has a tag above it.
  var rings = List<Frame>()
  for index in play.culprits {
    rings.push((try layout.ring_round(play.house.pieces[index])).grown(3 * pace / 5))
  }

  rings
}

fn place_on(side: Side) -> Place? {
  frames = try frames_on(Layout { folds: play.house.folds, side })
  sheet = box_of(".plan-{side.name} .sheet")
  thing = band(
    sheet.top + sheet.height * percent(try frames.map(it => it.y).min()) / 100.0,
    sheet.top + sheet.height * percent(try frames.map(it => it.y + it.height).max()) / 100.0,
  )
  if not play.house.is_finished() { return Place { thing, setting: band_of(sheet) } }

  card = box_of(".finish")
  setting = band_of(card)
  is_covered = sheet.left < card.left < sheet.right
    and setting.top < thing.bottom
    and thing.top < setting.bottom
  if is_covered { none } else { Place { thing, setting } }
}

fn box_of(selector: Str) -> DOMRect {
  (document.query_selector(selector)
    else panic("{selector} isn't drawn")).get_bounding_client_rect()
}

fn band_of(box: DOMRect) -> Band { band(box.top, box.bottom) }

fn band(top: F64, bottom: F64) -> Band {
  Band { top: pixels(top.floor()), bottom: pixels(bottom.ceil()) }
}

fn pixels(position: F64) -> Int { position.to_int() else panic("a box has no place") }
