// The red rings are measured on both plans after each of these moves.
import test_tabs { open_tab }
import ./moves
import ./street { puzzles }
import ./survey

with test_tabs

// Returns the kinds of piece that stopped the last move.
fn ringed_after(title: Str, list: Str) -> List<Text> {
  var house = (puzzles.first_where(it => it.title == title) else panic("no such house")).house()
  tab = open_tab("/", browser: "{title} {list}")
  survey.begin(tab, title, house)
  var culprits = List<Int>()
  for move in moves.parse(list) else panic("can't read {list}") {
    culprits = survey.make(tab, edit house, move)
  }

  culprits.map(index => house.pieces[index].kind.noun())
}

test "a ring is round each piece that a column or a row would cut" {
  expect ringed_after("Six Paces", "B") == ["piano", "bench"]
  expect ringed_after("Six Paces", "11") == ["sofa"]
}

test "three pieces in the way get a ring each" {
  set_time_limit(2m)

  // The trunk is pushed from a window, and then across two seams into column B.
  expect ringed_after("Six Paces", "n 1 wn eeeeeeeeeeeee sw 1 I D wwwwww B")
    == ["piano", "bench", "trunk"]
}

test "a ring follows its piece on a plan that has shrunk" {
  expect ringed_after("Six Paces", "D E F G 1 4 5 K") == ["trunk"]
}

test "a ring goes round both halves of a piece that stands across a seam" {
  set_time_limit(2m)
  expect ringed_after("The Narrow Door", "ee G e G") == ["piano"]
  expect ringed_after("The Missing Library", "5 wss 8 ss 6 nnnnws s 5") == ["piano"]
}

test "a piece that's tucked away is ringed from the garden alone" {
  expect ringed_after("The Trunk in the Wall", "9 D") == ["trunk"]
}

test "a piece that won't be pushed is ringed" {
  expect ringed_after("Six Paces", "4 e") == ["piano"]
}
