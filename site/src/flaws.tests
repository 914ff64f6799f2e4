import ./design
import ./furniture { Kind }
import ./grid { Line }
import ./street { puzzles }
import ./testing/samples { at, cell, narrow_door, strip }

test "none of the nine has a flaw, and each starts as it was copied" {
  for puzzle in puzzles {
    design = Design.copy_of(puzzle.house()) else panic("{puzzle.id} can't be copied")
    expect flaws_of(design) == []
    expect Design.copy_of(start_of(design) else panic("{puzzle.id} can't start")) == design
  }
}

test "all that's wrong is listed" {
  var design = narrow_door()
  design.toggle_cord(strip("8"))
  design.paint(cell("F12"), :wall)
  design.remove(at(:piano, "D3"))
  expect flaws_of(design).map(flaw => flaw.sentence())
    == ["There's no piano.", "The front door opens on a wall.", "Row 8 has no window."]
  expect start_of(design) is none

  for corner in ["H5", "D3"] { design.place(at(:piano, corner)) }
  expect flaws_of(design)[..2] == [Flaw.several_pianos, Flaw.piano_in_parlor]
}

fn hall_with_parlor(squares: Str) -> Design {
  var design = Design.bare()
  design.place(at(:piano, "A1"))
  for square in squares.words() { design.paint(cell(square), :floor(:parlor)) }
  design
}

test "the parlor needs two by two squares, clear of the cat" {
  for squares in ["", "G3 H3 I3 J3", "G3 H3 G4 I4", "L3 A4 L4 A5"] {
    expect flaws_of(hall_with_parlor(squares)) == [Flaw.no_room_in_parlor]
  }

  expect flaws_of(hall_with_parlor("B1 C1 B2 C2")) == []
  for kind in [Kind.fern, Kind.cat] {
    var design = hall_with_parlor("K11 L11 K12 L12")
    design.place(at(kind, "L12"))
    expect flaws_of(design).is_empty() == (kind == :fern)
  }
}

test "any design that has no flaw can start" (
  pieces: List<(Kind, Line, Line, Bool)>,
  walls: List<Cell>,
  cords: List<Strip>,
) {
  var design = hall_with_parlor("K11 L11 K12 L12")
  for (kind, column, row, is_turned) in pieces {
    design.place(Placing { kind, column, row, is_turned }) catch _ {}
  }

  for wall in walls.filter(it => it.is_in_house()) {
    design.paint(wall, :wall) catch _ {}
  }

  for cord in cords { design.toggle_cord(cord) }
  expect (start_of(design) is none) == not flaws_of(design).is_empty()
}
