import test_tabs { css, open_tab, role }
import ./testing/drafting { open_mine }
import ./testing/hands { drag }
import ./testing/playing { play_with_tassels }
import ./testing/reading { mover_on, paces_to, piece_on }

with test_tabs

test "a cord takes its column out of the inside plan, and leaves the outside one as it was" {
  tab = open_tab("/")
  tab.click("Tuck column G")
  expect tab.texts(css("figcaption p")) == ["11 × 12 paces", "12 × 12 paces"]
  expect tab.texts(role(:status)) == ["You tuck column G away."]
  expect paces_to(tab, "inside", "[data-cell=F1]") == (5.5, 0.0)
  expect paces_to(tab, "inside", "[data-cell=H1]") == (6.5, 0.0)
  expect paces_to(tab, "outside", "[data-cell=H1]") == (7.0, 0.0)
  expect tab.count(css(".seam:not(.gone)")) == 2

  tab.click("Restore column G")
  expect paces_to(tab, "inside", "[data-cell=H1]") == (7.0, 0.0)
  expect tab.texts(role(:status)) == ["You restore column G."]
  expect tab.count(css(".seam:not(.gone)")) == 0
}

test "a piano across a seam is on the same squares of both plans, and is named if it's in the way" {
  tab = open_tab("/")
  play_with_tassels(tab, "ee G e")
  expect piece_on(tab, "inside", "piano") == "F3 H3 F4 H4"
  expect piece_on(tab, "outside", "piano") == "F3 H3 F4 H4"
  expect tab.count(css(".plan-outside .stretch")) == 1
    and tab.count(css(".plan-inside .stretch")) == 0
  expect tab.count(css(".culprit")) == 0

  tab.click("Restore column G")
  expect tab.texts(role(:status))
    == ["You can't restore column G. It would cut the piano at F3 in two."]
  expect tab.texts(css(".culprit")) == ["piano", "piano"]
  expect tab.attribute(css(".plan-outside .culprit .ring"), "x") == "200"
  expect tab.attribute(css(".plan-outside .culprit .ring"), "width") == "120"
  expect tab.texts(css("figcaption p")) == ["11 × 12 paces", "12 × 12 paces"]

  play_with_tassels(tab, "e")
  expect tab.count(css(".culprit")) == 0
}

test "resting on a cord shows its strip and what's in the way, before it's pulled" {
  tab = open_tab("/")
  tab.press("g")
  play_with_tassels(tab, "eee")
  tab.hover("Restore column G")
  expect tab.count(css(".strip-mark.refused")) == 2
    and tab.texts(css(".culprit")) == ["piano", "piano"]
  tab.hover(css("h1"))
  expect tab.count(css(".strip-mark")) == 0 and tab.count(css(".culprit")) == 0
}

test "resting on a cord rings what's in its way, and not the piece that stopped the last step" {
  tab = open_tab("/")
  tab.click("Six Paces")
  play_with_tassels(tab, "e")
  expect tab.texts(role(:status)) == ["The piano has no room to go that way."]
  expect tab.texts(css(".plan-inside .culprit")) == ["piano"]
  tab.hover("Tuck column A")
  expect tab.texts(css(".plan-inside .culprit")) == ["bench"]
  expect tab.texts(role(:status)) == ["You're inside, at A2."]
}

test "a mover who's tucked away shows only from the garden" {
  tab = open_tab("/")
  play_with_tassels(tab, "ssseeeee G")
  expect tab.texts(role(:status)) == ["You tuck column G away, with you in it."]
  expect mover_on(tab, "inside") == "hidden" and mover_on(tab, "outside") == "G6"
}

test "the key of a strip that has no cord says so" {
  tab = open_tab("/")
  tab.press("=")
  expect tab.texts(role(:status)) == ["There's no cord on row 12."]
  tab.press("0")
  expect tab.texts(role(:status)) == ["There's no cord on row 10."]
}

test "a strip's window opens when it's tucked, and there's none where it ends in a wall" {
  tab = open_tab("/")
  expect tab.count(css(".window")) == 1 and tab.count(css(".window.open")) == 0
  play_with_tassels(tab, "ssseee ssse ssss e n")
  expect tab.texts(role(:status)) == ["You're in the garden."]
  expect paces_to(tab, "outside", ".mover") == (6.0, 12.0) and mover_on(tab, "inside") == "hidden"

  play_with_tassels(tab, "G n")
  expect tab.attribute(css(".window.open"), "data-sill") == "G12"
  expect mover_on(tab, "outside") == "G12"
}

test "the house shrinks to six paces each way, and no further" {
  tab = open_tab("/")
  tab.click("Six Paces")
  play_with_tassels(tab, "D E F G H I 4 5 6 7 8 9")
  expect tab.texts(css("figcaption p")) == ["6 × 6 paces", "12 × 12 paces"]
  expect paces_to(tab, "inside", "[data-cell=A1]") == (3.0, 3.0)
  expect paces_to(tab, "inside", "[data-cell=L12]") == (8.0, 8.0)
  expect tab.texts(css(".plan-inside .room-name")) == ["Parlor", "Music room", "Kitchen", "Bath"]

  play_with_tassels(tab, "J")
  expect tab.texts(role(:status))
    == ["The house can't be less than six paces across. Restore another column first."]
  expect tab.texts(css(".pulls strong")) == ["12 pulls"]
}

test "a pull that's both too small and through furniture gives the size as its reason" {
  tab = open_tab("/")
  tab.click("Six Paces")
  play_with_tassels(tab, "D E F G H I B")
  expect tab.texts(role(:status))
    == ["The house can't be less than six paces across. Restore another column first."]
  expect tab.count(css(".culprit")) == 0

  play_with_tassels(tab, "I B")
  expect tab.texts(css(".plan-inside .culprit")) == ["piano", "bench"]
}

test "every piece that's in a strip's way is named, and none that lies within it" {
  tab = open_tab("/")
  tab.click("Six Paces")
  play_with_tassels(tab, "B")
  expect tab.texts(role(:status))
    == ["You can't tuck column B. It would cut the piano at B2 and the bench at A7 in two."]
  expect tab.texts(css(".plan-inside .culprit")) == ["piano", "bench"]
  play_with_tassels(tab, "A")
  expect tab.texts(css(".plan-inside .culprit")) == ["bench"]
}

test "a piece that's tucked away is pushed from a window, and comes back where it was left" {
  tab = open_tab("/")
  tab.click("The Trunk in the Wall")
  play_with_tassels(tab, "9")
  expect tab.texts(role(:status)) == ["You tuck row 9 away, with the trunk in it."]
  expect piece_on(tab, "inside", "trunk") == "hidden hidden"
  expect piece_on(tab, "outside", "trunk") == "C9 D9"

  play_with_tassels(tab, "D")
  expect tab.count(css(".plan-inside .culprit")) == 0
  expect tab.texts(css(".plan-outside .culprit")) == ["trunk"]

  drag(tab, "outside", "C9", "E9")
  play_with_tassels(tab, "9")
  expect piece_on(tab, "inside", "trunk") == "E9 F9"
    and piece_on(tab, "outside", "trunk") == "E9 F9"
}

test "a key that's held down pulls its cord only once" {
  tab = open_tab("/")
  tab.key_down("g")
  tab.key_repeat("g")
  tab.key_up("g")
  expect tab.texts(css(".pulls strong")) == ["1 pull"]
}

test "Y with nothing to redo leaves a refusal and its rings" {
  tab = open_tab("/")
  play_with_tassels(tab, "ee G e G")
  tab.press("y")
  expect tab.texts(role(:status))
    == ["You can't restore column G. It would cut the piano at F3 in two."]
  expect tab.texts(css(".culprit")) == ["piano", "piano"]
}

test "a row takes the bench and the mover with it, and the mover walks on in it" {
  tab = open_mine()
  for button in ["Cord on row 7", "Try it"] { tab.click(button) }
  play_with_tassels(tab, "sss e s 7")
  expect tab.texts(role(:status)) == ["You tuck row 7 away, with the bench and you in it."]
  play_with_tassels(tab, "e")
  expect tab.texts(role(:status))
    == ["You're in a tucked strip, at D7. It shows only from the garden."]
  expect mover_on(tab, "outside") == "D7" and mover_on(tab, "inside") == "hidden"
}
