// One attempt at a house. It's a plain value, so Undo keeps copies of it.
import json { Json }
import ./folds { Folds }
import ./furniture { Kind }
import ./grid { Cell, Coordinate, Direction, Line }
import ./house { House, Snag }
import ./moves { Move }
import ./pleats { Pleats }

pub type Game {
  pub readonly house: House,
  pub readonly facing: Direction = :south,
  pub readonly pulls: Int = 0,
  // A game that began as a showing of the solution isn't scored.
  pub readonly was_shown: Bool = false,
  // Whether it's only a showing so far, with no push or pull of the player's own in it.
  pub readonly is_showing: Bool = false,
}
  claim if @is_showing { @was_shown }
  // Nothing that's done in a game can hide a showing, or take a pull off its count.
  claim every method { @was_shown == old @was_shown and @pulls >= old @pulls }

pub fn Game.new(take house: House) -> Game {
  claim identical(result.house, house) and result.pulls == 0 and not result.was_shown

  Game { house }
}

pub fn Game.showing(take house: House) -> Game {
  claim identical(result.house, house) and result.pulls == 0 and result.is_showing

  Game { house, was_shown: true, is_showing: true }
}

pub fn Game.take_over(edit self) {
  claim identical(self, Game { ..old self, is_showing: false })

  @is_showing = false
}

pub type Outcome = walked | pushed(Kind) | tucked | restored

// What a move means, which is only for stating the claims on `make`.
fn house_after(take house: House, move: Move) -> House {
  match move {
    :step(direction) => _ = house.step(direction)
    :pull(strip) => house.pull(strip)
  }

  house
}

// It fails with a Bump or a Snag. The mover still turns to face a step that's refused.
pub fn Game.make(edit self, move: Move) -> Outcome {
  claim @pulls == old @pulls + Int(succeeds and move is :pull(_))
  claim if fails { identical(@house, old @house) }
  claim every start: House {
    if (old self).belongs_in(start) { @belongs_in(start) }
  }

  // It's taken just when the house allows it, and leaves the house as that step or pull would.
  claim succeeds == (house_after(old @house, move) returns _)
  claim if succeeds { identical(@house, house_after(old @house, move)) }
  claim if move is :pull(strip) and fails Snag(snag) { @house.snag(strip) == snag }

  // The page records a move for Undo, and looks for a score, unless it's told that it was a walk.
  claim if succeeds {
    match move {
      :step(_) => match (old @house).piece_at(@house.mover) {
        some(index) => result == :pushed(@house.pieces[index].kind)
        none => result == :walked
      }
      :pull(strip) => result == if old @house.folds.is_tucked(strip) { :restored } else { :tucked }
    }
  }

  match move {
    :step(direction) => {
      @facing = direction
      index = @house.step(direction) else return :walked
      :pushed(@house.pieces[index].kind)
    }
    :pull(strip) => {
      @house.pull(strip)
      @pulls += 1
      if @house.folds.is_tucked(strip) { :tucked } else { :restored }
    }
  }
}

// A game as it's saved, which leaves out what the house that it began in can supply. No field has
// a default, so that a showing can't lose its mark by losing a field.
pub data Snapshot {
  tucked_columns: List<Line>,
  tucked_rows: List<Line>,
  corners: List<(Coordinate, Coordinate)>,
  mover: (Coordinate, Coordinate),
  facing: Direction,
  pulls: Int,
  was_shown: Bool,
  is_showing: Bool,
}

pub Snapshot is Json

// No player gets near this. A count that had been set at the very top of Int would jam every cord.
pub const most_pulls = 1 << 53

// Whether it keeps the rules of a house that started so. Each tucked strip has taken a pull.
pub spec fn Game.belongs_in(self, start: House) -> Bool {
  @house.is_arrangement_of(start) and @pulls >= @house.tucked_count()
}

pub fn Game.snapshot(self) -> Snapshot {
  Snapshot {
    tucked_columns: @house.folds.columns.tucked_lines(),
    tucked_rows: @house.folds.rows.tucked_lines(),
    corners: @house.corners().map(cell => (cell.column, cell.row)),
    mover: (@house.mover.column, @house.mover.row),
    facing: @facing,
    pulls: @pulls,
    was_shown: @was_shown,
    is_showing: @is_showing,
  }
}

// It's none if the snapshot breaks a rule of the house that started so.
pub fn Snapshot.restore(self, start: House) -> Game? {
  claim if result is some(game) {
    game.belongs_in(start) and (game.pulls, game.was_shown) == (@pulls, @was_shown)
  }

  folds = Folds {
    columns: try Pleats.tucking(@tucked_columns),
    rows: try Pleats.tucking(@tucked_rows),
  }

  corners = @corners.map(((column, row)) => Cell { column, row })
  house = try start.rearranged(folds, corners, Cell { column: @mover.0, row: @mover.1 })
  if not (house.tucked_count() <= @pulls <= most_pulls) { return none }
  if @is_showing and not @was_shown { return none }
  Game { house, facing: @facing, pulls: @pulls, was_shown: @was_shown, is_showing: @is_showing }
}

pub proof fn a_snapshot_brings_its_game_back(game: Game, start: House) {
  require game.belongs_in(start) and game.pulls <= most_pulls
  claim game.snapshot().restore(start) == game
}
