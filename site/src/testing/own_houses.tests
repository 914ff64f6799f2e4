// Works the list of My houses, and makes and copies links.
import test_tabs { BrowserTab, css, role }
import ../blueprint { Blueprint }
import ../parcel

// Each house's title and summary. It leaves the list closed.
pub fn listed(tab: BrowserTab) -> List<Text> {
  tab.click("My houses")
  rows = tab.texts(css(".shelf li b, .shelf li small"))
  tab.click("Close")
  rows
}

pub fn open_row(tab: BrowserTab, number: Int) {
  tab.click("My houses")
  tab.click(css(".shelf li:nth-child({number}) .plain"))
}

pub fn remove_row(tab: BrowserTab, number: Int, answer: Str = "Remove") {
  tab.click("My houses")
  tab.click(css(".shelf li:nth-child({number}) .icon"))
  tab.click(answer)
  tab.click("Close")
}

pub fn link_for(blueprint: Blueprint) -> Text { "/#house={parcel.pack(blueprint)}" }

// The whole link, which has to be both copied and shown.
pub fn copy_link(tab: BrowserTab) -> Text {
  tab.click("Copy link")
  link = tab.value("Link")
  expect tab.copied() == link and tab.has_text(role(:dialog), "It's copied.")
  tab.click("Done")
  link
}

pub fn address_in(link: Str) -> Text {
  (page, some(house)) = link.cut('#') else panic("the link holds no house")
  expect page.starts_with("http") and page.ends_with("/")
  "/#{house}"
}
