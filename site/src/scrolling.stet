// How far to scroll a page that's taller than its window.

// A stretch of the page, in pixels down from the top of the window.
pub data Band { top: Int, bottom: Int }

// Somewhere that a thing can be seen, and the surroundings that are worth seeing with it.
pub data Place { thing: Band, setting: Band }

spec fn Band.shows(self, band: Band, scroll: Int) -> Bool {
  @top <= band.top - scroll and band.bottom - scroll <= @bottom
}

// The scroll that shows the band, and is nearest to the one that's wanted.
fn Band.scroll_to(self, band: Band, wanted: Int) -> Int {
  min(max(wanted, band.bottom - @bottom), band.top - @top)
}

fn Band.scroll_to_place(self, place: Place) -> Int {
  if @scroll_to(place.thing, 0) == 0 { return 0 }
  @scroll_to(place.thing, @scroll_to(place.setting, 0))
}

pub fn scroll_needed(window: Band, places: [Place]) -> Int {
  // Afterward the thing can be seen in one of its places, if the window has room for it.
  claim if places.all(it => it.thing.bottom - it.thing.top <= window.bottom - window.top) {
    places.is_empty() or any place in places { window.shows(place.thing, result) }
  }

  // The page never moves away from someone who can see it already.
  claim every place in places {
    if window.shows(place.thing, 0) { result == 0 }
  }

  nearest = places.min_by(place => window.scroll_to_place(place).abs()) else return 0
  window.scroll_to_place(nearest)
}
