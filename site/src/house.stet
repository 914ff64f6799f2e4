// A house with its furniture and the person who's moving it. Other files can change one only by
// the functions here, so the claims on House hold whatever the page does.
import ./floor_plan { FloorPlan, Room, windows_of }
import ./folds { Folds }
import ./furniture { Piece }
import ./grid { Axis, Cell, Direction, Line, Strip, paces }
import ./pleats
import ./walking

part proofs/house

pub type House {
  pub readonly plan: FloorPlan,
  pub readonly folds: Folds,
  pub readonly pieces: List<Piece>,
  pub readonly mover: Cell,
}
  // No piece is ever broken, or half inside and half tucked away.
  claim every piece in @pieces { piece.is_whole(@folds) }
  // Nothing is ever in a wall, and no furniture is in the garden.
  claim every piece in @pieces { stands_on_floor(piece, @plan) }
  claim @plan.is_floor(@mover) or not @mover.is_in_house()
  // No two things are ever in the same place.
  claim are_apart(@pieces)
  claim every piece in @pieces { not piece.covers(@mover) }
  // Every strip that can be tucked has a window that opens on floor.
  claim every cord in @plan.cords { has_window(cord, @plan) }
  // No strip is ever tucked that has no cord to restore it.
  claim every strip: Strip {
    if @folds.is_tucked(strip) { @plan.cords.has(strip) }
  }

// Why a cord won't move. Pieces are given by their index.
pub type Snag = no_cord | too_small | furniture(List<Int>)

fn stands_on_floor(piece: Piece, plan: FloorPlan) -> Bool {
  piece.parts.all(part => plan.is_floor(part.cell))
}

fn are_apart(pieces: [Piece]) -> Bool {
  every i, a in pieces {
    every j, b in pieces { i == j or not a.overlaps(b) }
  }
}

pub fn has_window(strip: Strip, plan: FloorPlan) -> Bool {
  windows_of(strip).any(window => plan.is_floor(window.sill))
}

// A house with nothing tucked. It's none if the arrangement breaks one of the rules.
pub fn House.furnished(plan: FloorPlan, pieces: List<Piece>, mover: Cell) -> House? {
  claim if result is some(house) {
    (house.plan, house.pieces, house.mover) == (plan, pieces, mover)
      and every strip: Strip { not house.folds.is_tucked(strip) }
  }

  folds = Folds {}
  is_sound = pieces.all(piece => piece.is_whole(folds) and stands_on_floor(piece, plan))
    and are_apart(pieces)
    and plan.is_floor(mover)
    and not pieces.any(piece => piece.covers(mover))
    and plan.cords.all(cord => has_window(cord, plan))
  if is_sound { House { plan, folds, pieces, mover } } else { none }
}

// Whether it has the same rooms and the same furniture, with the cat where it was.
pub spec fn House.is_arrangement_of(self, start: House) -> Bool {
  @plan == start.plan and @pieces.size == start.pieces.size and every i, piece in @pieces {
    was = start.pieces[i]
    (piece.kind, piece.is_turned) == (was.kind, was.is_turned)
      and (piece.kind != :cat or piece.corner() == was.corner())
  }
}

pub fn House.corners(self) -> List<Cell> { @pieces.map(piece => piece.corner()) }

// This house with other strips tucked, and things elsewhere. It's none if that breaks a rule.
pub fn House.rearranged(self, folds: Folds, corners: [Cell], mover: Cell) -> House? {
  claim every house: House {
    (result == house)
      == (house.is_arrangement_of(self)
        and (house.folds, house.mover) == (folds, mover)
        and house.corners() == corners)
  }

  if corners.size != @pieces.size { return none }
  var pieces = List<Piece>()
  for i, piece in @pieces {
    invariant pieces.size == i and every j in 0..i {
      @pieces[j].placed_at(corners[j], folds) == pieces[j]
        and (@pieces[j].kind != :cat or corners[j] == @pieces[j].corner())
    }

    if piece.kind == :cat and corners[i] != piece.corner() { return none }
    pieces.push(try piece.placed_at(corners[i], folds))
  }

  for line in 0..paces {
    for strip in [Strip { axis: :column, line }, Strip { axis: :row, line }] {
      if folds.is_tucked(strip) and not @plan.cords.has(strip) { return none }
    }
  }

  // No other pieces could have these corners, so if these break a rule, no house has them.
  prove every house: House {
    if house.is_arrangement_of(self) and house.folds == folds and house.corners() == corners {
      every j in 0..pieces.size { house.pieces[j] == pieces[j] }
    }
  }

  is_sound = pieces.all(piece => stands_on_floor(piece, @plan))
    and are_apart(pieces)
    and (@plan.is_floor(mover) or not mover.is_in_house())
    and not pieces.any(piece => piece.covers(mover))
  if is_sound { House { plan: @plan, folds, pieces, mover } } else { none }
}

// A strip that holds a whole piece can still break it, by taking it to the other side while it
// lies across a tucked strip that runs the other way.
fn prevents(piece: Piece, strip: Strip, after: Folds) -> Bool {
  piece.is_crossed_by(strip) or not piece.is_whole(after)
}

spec fn is_clear_of(piece: Piece, strip: Strip) -> Bool {
  piece.parts.all(part => part.cell.line(strip.axis) < strip.line)
    or piece.parts.all(part => part.cell.line(strip.axis) > strip.line)
}

spec fn is_within(piece: Piece, strip: Strip) -> Bool {
  piece.parts.all(part => part.cell.line(strip.axis) == strip.line)
}

// Whether some of the columns from one end of the piece to the other are tucked and some aren't,
// or some of the rows.
spec fn spans_a_seam(piece: Piece, folds: Folds, axis: Axis) -> Bool {
  first = piece.parts[0].cell.line(axis)
  last = piece.parts[piece.parts.size - 1].cell.line(axis)
  any line: Line {
    0 <= first < line <= last
      and folds.along(axis).is_tucked(line) != folds.along(axis).is_tucked(first)
  }
}

// This is the rule as a player would put it, and shares nothing with `prevents`.
spec fn is_in_the_way(piece: Piece, strip: Strip, folds: Folds) -> Bool {
  if is_within(piece, strip) {
    spans_a_seam(piece, folds, strip.axis.other())
  } else {
    not is_clear_of(piece, strip)
  }
}

// What would stop this strip from being tucked or restored, if anything.
pub fn House.snag(self, strip: Strip) -> Snag? {
  // A missing cord is reported first, then the size of the house, and then the furniture.
  spec has_cord = @plan.cords.has(strip)
  spec is_too_small = not @folds.is_tucked(strip) and @folds.along(strip.axis).extent() == 6
  claim (result is some(:no_cord)) == not has_cord
  claim (result is some(:too_small)) == (has_cord and is_too_small)
  claim (result is some(:furniture(_)))
    == (has_cord
      and @folds.toggled(strip) is some(after)
      and any piece in @pieces { prevents(piece, strip, after) })

  // The pieces that are named are all of those that prevent it, and no others.
  claim if result is some(:furniture(named)) {
    not named.is_empty() and @folds.toggled(strip) is some(after) and every i: Int {
      named.has(i) == (0 <= i < @pieces.size and prevents(@pieces[i], strip, after))
    }
  }

  claim (result is none)
    == (@plan.cords.has(strip)
      and @folds.toggled(strip) is some(after)
      and every piece in @pieces { not prevents(piece, strip, after) })

  // A piece that's wholly to one side of the strip is never blamed.
  claim if result is some(:furniture(named)) {
    every i in named { not is_clear_of(@pieces[i], strip) }
  }

  // It never lets off a piece that's in the way, or blames one that could go along with the strip.
  claim if has_cord and not is_too_small {
    every i, piece in @pieces {
      is_in_the_way(piece, strip, @folds) == (result is some(:furniture(named)) and named.has(i))
    }
  }

  if not @plan.cords.has(strip) { return Snag.no_cord }
  after = @folds.toggled(strip) else return Snag.too_small
  var named = List<Int>()
  for i, piece in @pieces {
    proof just_pieces_in_the_way_prevent(piece, strip, @folds, after)
    if prevents(piece, strip, after) { named.push(i) }
  }

  if named.is_empty() { none } else { Snag.furniture(named) }
}

// Tucks a strip that's open, or restores one that's tucked.
pub fn House.pull(edit self, strip: Strip) {
  claim succeeds == (old @snag(strip) is none)
  claim if fails { identical(self, old self) }

  // That strip changes sides, and no other does.
  claim if succeeds {
    every other: Strip {
      (@folds.is_tucked(other) != old @folds.is_tucked(other)) == (other == strip)
    }
  }

  claim @tucked_count() <= old @tucked_count() + 1

  // A strip keeps its contents: everything stays in its true cell.
  claim identical(self, House { ..old self, folds: @folds })

  // It never goes through a piece. Each is wholly before it, wholly in it or wholly beyond it.
  claim if succeeds {
    every piece in @pieces {
      piece.parts.all(part => part.cell.line(strip.axis) < strip.line)
        or piece.parts.all(part => part.cell.line(strip.axis) == strip.line)
        or piece.parts.all(part => part.cell.line(strip.axis) > strip.line)
    }
  }

  if @snag(strip) is some(snag) { fail snag }
  @folds = @folds.toggled(strip) else panic("a cord with no snag can be pulled")
}

// Why the mover can't take a step. `stuck` has the piece that won't move.
pub type Bump = wall | stuck(Int)

pub fn House.piece_at(self, cell: Cell) -> Size? {
  claim every i: Size {
    (result == i) == (i < @pieces.size and @pieces[i].covers(cell))
  }

  @pieces.find_where(piece => piece.covers(cell))
}

// Where a piece would be after one push. It's none if anything is in its way, or it's the cat.
pub fn House.pushed(self, index: Size, direction: Direction) -> Piece? {
  require index < @pieces.size
  claim (result is not none)
    == (@pieces[index].kind != :cat and @pieces[index].parts.all(part => {
      @folds.neighbor(part.cell, direction) is some(next)
        and @plan.is_floor(next)
        and every i, other in @pieces { i == index or not other.covers(next) }
    }))

  claim if result is some(moved) { moved.is_one_pace_from(@pieces[index], @folds, direction) }
  claim if result is some(moved) {
    every i, other in @pieces {
      i == index or not (moved.overlaps(other) or other.overlaps(moved))
    }
  }

  if @pieces[index].kind == :cat { return none }
  moved = try @pieces[index].moved(@folds, direction)
  for i, other in @pieces {
    if i != index and moved.overlaps(other) { return none }
  }

  if stands_on_floor(moved, @plan) { moved } else { none }
}

// Takes one step, and returns the index of the piece that it pushed, if any.
pub fn House.step(edit self, direction: Direction) -> Size? {
  // A step is refused only for a wall, or for a piece that can't be pushed that way.
  spec ahead = walking.step_from(old @plan, old @folds, old @mover, direction)
  claim (fails Bump.wall) == (ahead is none)
  claim succeeds
    == (ahead is some(to) and every i, piece in old @pieces {
      if piece.covers(to) { (old self).pushed(i, direction) is not none }
    })

  claim if fails Bump.stuck(index) { ahead is some(to) and @piece_at(to) == index }

  claim if fails { identical(self, old self) }
  claim identical(self, House { ..old self, pieces: @pieces, mover: @mover })
  claim if succeeds {
    walking.step_from(@plan, @folds, old @mover, direction) == @mover
      and result == (old self).piece_at(@mover)
  }

  // The piece that's pushed goes one pace, on its own side, and no other piece moves.
  claim @pieces.size == old @pieces.size
  claim if succeeds {
    every i, piece in @pieces {
      if result == i {
        piece.is_one_pace_from(old @pieces[i], @folds, direction)
      } else {
        piece == old @pieces[i]
      }
    }
  }

  to = walking.step_from(@plan, @folds, @mover, direction) else fail Bump.wall
  found = @piece_at(to)
  if found is some(index) {
    moved = @pushed(index, direction) else fail Bump.stuck(index)
    proof a_push_makes_room(self, index, direction, to, moved)
    @pieces[index] = moved
  }

  @mover = to
  found
}

pub fn House.is_piano_in_parlor(self) -> Bool {
  // All four of its squares have to be on the parlor's floor.
  claim result == any piece in @pieces {
    piece.kind == :piano and piece.parts.size == 4 and every part in piece.parts {
      @plan.tiles[part.cell.row * paces + part.cell.column] == :floor(:parlor)
    }
  }

  @pieces.any(
    piece => piece.kind == :piano
      and piece.parts.all(part => @plan.room_at(part.cell) == Room.parlor)
  )
}

pub fn House.tucked_count(self) -> Int {
  claim (result == 0) == every line: Line {
    not @folds.columns.is_tucked(line) and not @folds.rows.is_tucked(line)
  }

  2 * paces - @folds.columns.extent() - @folds.rows.extent()
}

// The job is done when the piano is in the parlor, and no room is missing.
pub fn House.is_finished(self) -> Bool {
  claim result
    == (@is_piano_in_parlor() and every line: Line {
      not @folds.columns.is_tucked(line) and not @folds.rows.is_tucked(line)
    })

  // No room of a finished house is missing from the inside.
  claim if result {
    every cell: Cell { @folds.is_inside(cell) == cell.is_in_house() }
  }

  @is_piano_in_parlor() and @tucked_count() == 0
}
