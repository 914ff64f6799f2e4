import ./testing/samples { bare_house, play, strip }

fn refusal(house: House, label: Str) -> Text {
  snag = house.snag(strip(label)) else panic("{label} can be pulled")
  Notice.snagged(strip(label), snag).sentence(house)
}

test "a refusal's sentence names each piece in the way, and where it is" {
  house = bare_house("fern@A5 dining_table@B4 sofa@E5| bench@G5 bench@J4|")
  expect refusal(house, "5")
    == "You can't tuck row 5. It would cut the dining table at B4, the sofa at E5 and the bench at J4 in two."
}

test "a seventh row is refused by asking for a row to be restored" {
  var house = bare_house("piano@A7")
  play(edit house, "1 2 3 4 5 6")
  expect refusal(house, "7")
    == "The house can't be less than six paces across. Restore another row first."
}

test "a game that can't be copied has each piece across a seam named, and none that's tucked away" {
  var house = bare_house("fern@D5 bench@B1 sofa@F3|", mover: "A1")
  play(edit house, "D e 6 seees")
  expect why_not_copied(house)
    == "It can't be copied as it stands. Restoring every strip would cut the bench at C1 and the sofa at F4 in two."
}
