// One attempt at a house. It's a plain value, so Undo keeps copies of it.
import ./furniture { Kind }
import ./grid { Direction }
import ./house { House }
import ./moves { Move }

pub data Game {
  house: House,
  facing: Direction = :south,
  pulls: Int = 0,
  // A game that began as a showing of the solution isn't scored.
  was_shown: Bool = false,
}

pub type Outcome = walked | pushed(Kind) | tucked | restored

// It fails with a Bump or a Snag. The mover still turns to face a step that's refused.
pub fn Game.make(edit self, move: Move) -> Outcome {
  claim @pulls == old @pulls + Int(succeeds and move is :pull(_))
  claim if fails { identical(@house, old @house) }

  match move {
    :step(direction) => {
      @facing = direction
      index = @house.step(direction) else return :walked
      :pushed(@house.pieces[index].kind)
    }
    :pull(strip) => {
      @house.pull(strip)
      @pulls += 1
      if @house.folds.is_tucked(strip) { :tucked } else { :restored }
    }
  }
}
