// Reads and writes the browser's storage, behind the page's back.
import test_tabs { BrowserTab }
import ../blueprint { Blueprint }
import ../shelf { Entry }
import ./samples { mine }

pub fn all_saved(tab: BrowserTab) -> List<(Text, Text?)> {
  tab.stored_keys(:local).map(key => (key, tab.stored(:local, key)))
}

pub fn house_keys(tab: BrowserTab) -> List<Text> {
  tab.stored_keys(:local).filter(key => key.starts_with("missing-rooms-own-"))
}

// The key of the game in the house that's saved under this one.
pub fn game_key(house_key: Str) -> Text { house_key.replace("rooms-", "rooms-game-") }

// Saves a house as another tab would. A tab that's frozen doesn't hear of that.
pub fn store_house(
  tab: BrowserTab,
  key: Str,
  blueprint: Blueprint,
  number: Int = 1,
  is_sent: Bool = false,
  is_heard: Bool = true,
) {
  tab.store(:local, key, Entry { number, is_sent, blueprint }.encode(), is_heard: is_heard)
}

pub fn store_drafts(tab: BrowserTab, count: Int) {
  for number in 0..count {
    store_house(tab, "missing-rooms-own-{number}", mine(""), number: number, is_heard: false)
  }
}
