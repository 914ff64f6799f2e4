// What a design needs before it can be played, and the house that it then makes.
import ./design { Design }
import ./floor_plan { FloorPlan }
import ./folds { Folds }
import ./furniture { Piece, Placing }
import ./grid { Cell, Strip, paces }
import ./house { House, has_window }

pub type Flaw =
  | no_piano
  | several_pianos
  | piano_in_parlor
  | no_room_in_parlor
  | door_on_wall
  | no_window(Strip)

fn is_in_parlor(piano: Placing, plan: FloorPlan) -> Bool {
  piano.is_in_house() and every down in 0..2 {
    every across in 0..2 {
      plan.tile_at(piano.column + across, piano.row + down) == :floor(:parlor)
    }
  }
}

// Any other piece could be pushed out of the piano's way, but the cat never moves.
fn has_room_for_piano(design: Design) -> Bool {
  any row in 0..paces {
    any column in 0..paces {
      piano = Placing { kind: :piano, column, row }
      is_in_parlor(piano, design.plan)
        and not design.pieces.any(piece => piece.kind == :cat and piece.overlaps(piano))
    }
  }
}

pub fn flaws_of(design: Design) -> List<Flaw> {
  spec plan = design.plan
  spec pieces = design.pieces
  claim result.has(:no_piano) == (pieces.count(it => it.kind == :piano) == 0)
  claim result.has(:several_pianos) == (pieces.count(it => it.kind == :piano) > 1)
  claim result.has(:piano_in_parlor) == any it in pieces {
    it.kind == :piano and every step in [0, 1, 12, 13] {
      plan.tiles[it.row * 12 + it.column + step] == :floor(:parlor)
    }
  }

  claim result.has(:no_room_in_parlor) == not has_room_for_piano(design)
  claim result.has(:door_on_wall) == (plan.tiles[11 * 12 + plan.door] is not :floor(_))
  claim every strip: Strip {
    (first, step) = if strip.axis == :row { (strip.line * 12, 1) } else { (strip.line, 12) }
    result.has(:no_window(strip))
      == (plan.cords.has(strip)
        and plan.tiles[first] is not :floor(_)
        and plan.tiles[first + 11 * step] is not :floor(_))
  }

  var flaws = List<Flaw>()
  pianos = design.pieces.count(it => it.kind == :piano)
  if pianos == 0 { flaws.push(:no_piano) }
  if pianos > 1 { flaws.push(:several_pianos) }
  if design.pieces.any(it => it.kind == :piano and is_in_parlor(it, design.plan)) {
    flaws.push(:piano_in_parlor)
  }

  if not has_room_for_piano(design) { flaws.push(:no_room_in_parlor) }
  if not design.plan.is_floor(Cell { column: design.plan.door, row: paces - 1 }) {
    flaws.push(:door_on_wall)
  }

  flaws + design.plan.cords
    .filter(cord => not has_window(cord, design.plan))
    .map(cord => Flaw.no_window(cord))
}

pub fn Flaw.sentence(self) -> Text {
  match self {
    :no_piano => "There's no piano."
    :several_pianos => "There's more than one piano."
    :piano_in_parlor => "The piano is in the parlor already."
    :no_room_in_parlor => "The parlor has no four squares that could hold the piano."
    :door_on_wall => "The front door opens on a wall."
    :no_window(strip) =>
      "{if strip.axis == :row { "Row" } else { "Column" }} {strip.label()} has no window."
  }
}

fn furniture_of(design: Design) -> List<Piece> {
  claim result.size == design.pieces.size
  claim every i, piece in result { design.pieces[i].piece() == piece }
  claim every i, piece in result {
    piece.is_whole(Folds {})
      and every cell: Cell { piece.covers(cell) == design.pieces[i].covers(cell) }
  }

  // So they keep the rules of a house.
  claim every i, piece in result {
    not piece.covers(design.mover) and every part in piece.parts {
      design.pieces[i].covers(part.cell) and design.plan.is_floor(part.cell)
    }
  }

  claim every i, a in result {
    every j, b in result { i == j or not a.overlaps(b) }
  }

  var pieces = List<Piece>()
  for placing in design.pieces {
    pieces.push(placing.piece() else panic("a design's pieces are in the house"))
  }

  pieces
}

// The house as its game begins. It's none if the design has a flaw.
pub fn start_of(design: Design) -> House? {
  claim (result is none) == not flaws_of(design).is_empty()
  claim if result is some(house) {
    flaws_of(design).is_empty()
      and (house.plan, house.mover) == (design.plan, design.mover)
      and house.pieces.map(piece => piece.placing()) == design.pieces
      and house.tucked_count() == 0
  }

  if not flaws_of(design).is_empty() { return none }
  pieces = furniture_of(design)
  prove every cord in design.plan.cords {
    not flaws_of(design).has(:no_window(cord)) and has_window(cord, design.plan)
  }

  House.furnished(design.plan, pieces, design.mover)
}

// The house to draw for any design. It leaves out the cords, which may have no windows yet.
pub fn sketch_of(design: Design) -> House {
  House.furnished(FloorPlan { ..design.plan, cords: [] }, furniture_of(design), design.mover)
    else panic("a design keeps a house's other rules")
}
