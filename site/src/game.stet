// One attempt at a house. It's a plain value, so Undo keeps copies of it.
import ./furniture { Kind }
import ./grid { Direction }
import ./house { House, Snag }
import ./moves { Move }

pub type Game {
  pub readonly house: House,
  pub readonly facing: Direction = :south,
  pub readonly pulls: Int = 0,
  // A game that began as a showing of the solution isn't scored.
  pub readonly was_shown: Bool = false,
  // Whether it's only a showing so far, with no push or pull of the player's own in it.
  pub readonly is_showing: Bool = false,
}
  claim if @is_showing { @was_shown }
  // Nothing that's done in a game can hide a showing, or take a pull off its count.
  claim every method { @was_shown == old @was_shown and @pulls >= old @pulls }

pub fn Game.new(take house: House) -> Game {
  claim identical(result.house, house) and result.pulls == 0 and not result.was_shown

  Game { house }
}

pub fn Game.showing(take house: House) -> Game {
  claim identical(result.house, house) and result.pulls == 0 and result.is_showing

  Game { house, was_shown: true, is_showing: true }
}

pub fn Game.take_over(edit self) {
  claim identical(self, Game { ..old self, is_showing: false })

  @is_showing = false
}

pub type Outcome = walked | pushed(Kind) | tucked | restored

// What a move means, which is only for stating the claims on `make`.
fn house_after(take house: House, move: Move) -> House {
  match move {
    :step(direction) => _ = house.step(direction)
    :pull(strip) => house.pull(strip)
  }

  house
}

// It fails with a Bump or a Snag. The mover still turns to face a step that's refused.
pub fn Game.make(edit self, move: Move) -> Outcome {
  claim @pulls == old @pulls + Int(succeeds and move is :pull(_))
  claim if fails { identical(@house, old @house) }

  // It's taken just when the house allows it, and leaves the house as that step or pull would.
  claim succeeds == (house_after(old @house, move) returns _)
  claim if succeeds { identical(@house, house_after(old @house, move)) }
  claim if move is :pull(strip) and fails Snag(snag) { @house.snag(strip) == snag }

  // The page records a move for Undo, and looks for a score, unless it's told that it was a walk.
  claim if succeeds {
    match move {
      :step(_) => match (old @house).piece_at(@house.mover) {
        some(index) => result == :pushed(@house.pieces[index].kind)
        none => result == :walked
      }
      :pull(strip) => result == if old @house.folds.is_tucked(strip) { :restored } else { :tucked }
    }
  }

  match move {
    :step(direction) => {
      @facing = direction
      index = @house.step(direction) else return :walked
      :pushed(@house.pieces[index].kind)
    }
    :pull(strip) => {
      @house.pull(strip)
      @pulls += 1
      if @house.folds.is_tucked(strip) { :tucked } else { :restored }
    }
  }
}
