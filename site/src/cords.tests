import test_tabs { css, open_tab, role }
import ./reading { mover_on, paces_to, piece_on, play }

with test_tabs

test "a cord takes its column out of the inside plan, and leaves the outside one as it was" {
  tab = open_tab("/")
  tab.click("Tuck column G")
  expect tab.texts(css("figcaption p")) == ["11 × 12 paces", "12 × 12 paces"]
  expect tab.texts(role(:status)) == ["You tuck column G away."]
  expect paces_to(tab, "inside", "[data-cell=F1]") == (5.5, 0.0)
  expect paces_to(tab, "inside", "[data-cell=H1]") == (6.5, 0.0)
  expect paces_to(tab, "outside", "[data-cell=H1]") == (7.0, 0.0)
  expect tab.count(css(".seam:not(.gone)")) == 2

  tab.click("Restore column G")
  expect paces_to(tab, "inside", "[data-cell=H1]") == (7.0, 0.0)
  expect tab.texts(role(:status)) == ["You restore column G."]
  expect tab.count(css(".seam:not(.gone)")) == 0
}

test "a piano across a seam is on the same squares of both plans, and is named if it's in the way" {
  tab = open_tab("/")
  play(tab, "ee G e")
  expect piece_on(tab, "inside", "piano") == "F3 H3 F4 H4"
  expect piece_on(tab, "outside", "piano") == "F3 H3 F4 H4"
  expect tab.count(css(".plan-outside .stretch")) == 1
    and tab.count(css(".plan-inside .stretch")) == 0
  expect tab.count(css(".culprit")) == 0

  tab.click("Restore column G")
  expect tab.texts(role(:status))
    == ["You can't restore column G. It would cut the piano at F3 in two."]
  expect tab.texts(css(".culprit")) == ["piano", "piano"]
  expect tab.attribute(css(".plan-outside .culprit .ring"), "x") == "200"
  expect tab.attribute(css(".plan-outside .culprit .ring"), "width") == "120"
  expect tab.texts(css("figcaption p")) == ["11 × 12 paces", "12 × 12 paces"]

  play(tab, "e")
  expect tab.count(css(".culprit")) == 0
}

test "resting on a cord shows its strip and what's in the way, before it's pulled" {
  tab = open_tab("/")
  tab.press("g")
  play(tab, "eee")
  tab.hover("Restore column G")
  expect tab.count(css(".strip-mark.refused")) == 2
    and tab.texts(css(".culprit")) == ["piano", "piano"]
  tab.hover(css("h1"))
  expect tab.count(css(".strip-mark")) == 0 and tab.count(css(".culprit")) == 0
}

test "a mover who's tucked away shows only from the garden" {
  tab = open_tab("/")
  play(tab, "ssseeeee G")
  expect tab.texts(role(:status)) == ["You tuck column G away, with you in it."]
  expect mover_on(tab, "inside") == "hidden" and mover_on(tab, "outside") == "G6"
}

test "the key of a strip that has no cord says so" {
  tab = open_tab("/")
  tab.press("=")
  expect tab.texts(role(:status)) == ["There's no cord on row 12."]
  tab.press("0")
  expect tab.texts(role(:status)) == ["There's no cord on row 10."]
}

test "a strip's window opens when it's tucked, and there's none where it ends in a wall" {
  tab = open_tab("/")
  expect tab.count(css(".window")) == 1 and tab.count(css(".window.open")) == 0
  play(tab, "ssseee ssse ssss e n")
  expect tab.texts(role(:status)) == ["You're in the garden."]
  expect paces_to(tab, "outside", ".mover") == (6.0, 12.0) and mover_on(tab, "inside") == "hidden"

  play(tab, "G n")
  expect tab.attribute(css(".window.open"), "data-sill") == "G12"
  expect mover_on(tab, "outside") == "G12"
}
