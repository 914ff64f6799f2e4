import ./grid { Line }
import ./testing/samples { bare_house, cell, cells_of, play }

// Returns the number of steps that it took.
fn run(edit house: House, errand: Errand) -> Int {
  for steps in 0..400 {
    way = errand.next_step(house) else return steps
    _ = house.step(way)
  }

  panic("the errand never ends")
}

fn drag(house: House, from: Str, to: Str) -> Errand {
  :drag(grip_at(house, cell(from)) else panic("nothing is at {from}"), cell(to))
}

test "a walk goes round furniture by the shortest way" {
  var house = bare_house("sofa@B1|", mover: "A1")
  expect run(edit house, :walk(cell("C1"))) == 8
  expect cells_of(house, 0) == "B1 B2 B3"
}

test "a walk to a tucked strip goes out by the door and in at a window" {
  var house = bare_house("", mover: "F12")
  play(edit house, "H")
  expect run(edit house, :walk(cell("H11"))) == 5
  expect house.mover == cell("H11")
}

test "a drag gets behind the piece, and turns one corner" {
  var house = bare_house("piano@C3", mover: "B3")
  errand = drag(house, "D4", "G6")
  expect run(edit house, errand) == 3 + 2 + 2
  expect cells_of(house, 0) == "F5 G5 F6 G6" and errand.shortfall(house) is none
}

test "a drag that falls short says whether the piece is stuck or out of reach" {
  house = bare_house("armchair@A1 fern@E5", walls: "F5")
  expect drag(house, "A1", "C1").shortfall(house) == Notice.out_of_reach(0)
  expect drag(house, "E5", "H5").shortfall(house) == Notice.stuck(1)
}

test "a drag to anywhere ends, and moves no other piece" (column: Line, row: Line) {
  var house = bare_house("piano@C3 bench@H8", mover: "A1")
  play(edit house, "E F 6")
  _ = run(edit house, :drag(Grip { piece: 0, part: 0 }, Cell { column, row }))
  expect cells_of(house, 1) == "H8 I8"
}
