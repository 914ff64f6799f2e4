import test_tabs { BrowserTab, css, open_blank_tab }

with test_tabs

const unreadable = "Some saved progress couldn't be read."

fn open_with_scores(text: Str) -> BrowserTab {
  tab = open_blank_tab()
  tab.store(:local, "missing-rooms", text)
  tab.visit("/")
  tab
}

test "one score that can't be read costs no other, and the page says so" {
  tab = open_with_scores(`{"last_opened":"sofa","fewest_pulls":{"narrow-door":"x","sofa":4}}`)
  expect tab.texts(css("h2")) == ["Nowhere to Put the Sofa"] and tab.is_visible(unreadable)
  expect tab.attribute(css(".cottage.lit"), "aria-label")
    == "Nowhere to Put the Sofa, finished in 4 pulls"

  tab.click("Six Paces")
  tab.reload()
  expect tab.attribute(css(".cottage.lit"), "aria-label")
    == "Nowhere to Put the Sofa, finished in 4 pulls"
  expect not tab.is_visible(unreadable)
}
