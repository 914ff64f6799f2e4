// A house to move a piano through, in the form that it's written down.
import ./floor_plan { FloorPlan }
import ./furniture
import ./grid { Cell }
import ./house { House }
import ./moves { Move }

// FloorPlan.parse, furniture.parse and moves.parse explain how the fields are written.
pub data Puzzle {
  // Scores are saved under this, so it mustn't change.
  id: Text,
  title: Text,
  brief: Text,
  hint: Text,
  drawing: Text,
  door: Text,
  cords: Text,
  furniture: Text,
  mover: Text,
  solution: Text,
}

pub fn Puzzle.house(self) -> House {
  plan = FloorPlan.parse(@drawing, @door, @cords) else panic("{@id} has a bad drawing")
  pieces = furniture.parse(@furniture) else panic("{@id} has bad furniture")
  mover = Cell.parse(@mover) else panic("{@id} has a bad start")
  House.furnished(plan, pieces, mover) else panic("{@id} breaks a rule")
}

pub fn Puzzle.moves(self) -> List<Move> {
  moves.parse(@solution) else panic("{@id} has a bad solution")
}
