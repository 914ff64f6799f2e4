import test_tabs { css, open_tab }

with test_tabs

test "the first house is drawn twice, at its full size" {
  tab = open_tab("/")
  expect tab.texts(css("h2")) == ["The Narrow Door"]
  expect tab.texts(css("figcaption p")) == ["12 × 12 paces", "12 × 12 paces"]
  expect tab.count(css(".plan-inside .square")) == 144
  expect tab.texts(css(".plan-inside .room-name"))
    == ["Parlor", "Music room", "Hall", "Library", "Kitchen"]
}
