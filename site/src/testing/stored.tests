// Reads and writes the browser's storage, behind the page's back.
import test_tabs { BrowserTab }
import ../shelf { Entry }
import ./samples { mine }

pub fn all_saved(tab: BrowserTab) -> List<(Text, Text?)> {
  tab.stored_keys(:local).map(key => (key, tab.stored(:local, key)))
}

pub fn house_keys(tab: BrowserTab) -> List<Text> {
  tab.stored_keys(:local).filter(key => key.starts_with("missing-rooms-own-"))
}

pub fn store_drafts(tab: BrowserTab, count: Int) {
  for number in 0..count {
    entry = Entry { number, is_sent: false, blueprint: mine("") }
    tab.store(:local, "missing-rooms-own-{number}", entry.encode(), is_heard: false)
  }
}
