part of house

// The claims on House are worded with the same helpers as the code that keeps them. These say what
// they come to without those helpers, so that a slip in one can't pass unnoticed.
pub proof fn nothing_shares_a_square(house: House) {
  claim every i, piece in house.pieces {
    every part in piece.parts {
      part.cell != house.mover and every j, other in house.pieces {
        i == j or every other_part in other.parts { other_part.cell != part.cell }
      }
    }
  }
}

pub proof fn nothing_is_in_a_wall(house: House) {
  spec (tiles, mover) = (house.plan.tiles, house.mover)
  claim mover.column is -1 | 12
    or mover.row is -1 | 12
    or tiles[mover.row * 12 + mover.column] is :floor(_)
  claim every piece in house.pieces {
    every part in piece.parts {
      Cell { column, row } = part.cell
      0 <= column < 12 and 0 <= row < 12 and tiles[row * 12 + column] is :floor(_)
    }
  }
}

pub proof fn every_corded_strip_ends_in_floor(house: House) {
  spec tiles = house.plan.tiles
  claim every cord in house.plan.cords {
    match cord.axis {
      :column => tiles[cord.line] is :floor(_) or tiles[11 * 12 + cord.line] is :floor(_)
      :row => tiles[cord.line * 12] is :floor(_) or tiles[cord.line * 12 + 11] is :floor(_)
    }
  }
}

pub proof fn no_piece_is_broken(house: House) {
  claim every piece in house.pieces {
    corner = house.folds.spot_of(piece.parts[0].cell)
    every part in piece.parts {
      spot = house.folds.spot_of(part.cell)
      spot.side == corner.side
        and spot.x == corner.x + part.across
        and spot.y == corner.y + part.down
    }
  }
}

proof fn just_pieces_in_the_way_prevent(piece: Piece, strip: Strip, before: Folds, after: Folds) {
  require piece.is_whole(before) and before.toggled(strip) == after
  require piece.parts.all(part => part.cell.is_in_house())
  claim prevents(piece, strip, after) == is_in_the_way(piece, strip, before)

  prove if is_clear_of(piece, strip) { not prevents(piece, strip, after) }

  if is_within(piece, strip) {
    if spans_a_seam(piece, before, strip.axis.other()) {
      a_seam_breaks_a_piece(piece, strip, before, after)
    } else {
      only_a_seam_breaks_a_piece(piece, strip, before, after)
    }
  }
}

// A piece that fits in a strip is a single file of parts, which are in order along it.
proof fn lies_in_single_file(piece: Piece, strip: Strip, folds: Folds) {
  require piece.is_whole(folds) and piece.parts.all(part => strip.has(part.cell))
  claim 1 <= piece.parts.size <= 3
  claim every i, part in piece.parts {
    (part.across, part.down) == if strip.axis == :row { (i, 0) } else { (0, i) }
  }
}

proof fn a_seam_breaks_a_piece(piece: Piece, strip: Strip, before: Folds, after: Folds) {
  require piece.is_whole(before) and before.toggled(strip) == after
  require piece.parts.all(part => strip.has(part.cell))
  require spans_a_seam(piece, before, strip.axis.other())
  claim not piece.is_whole(after)

  axis = strip.axis.other()
  (first, last) = (piece.parts[0].cell, piece.parts[piece.parts.size - 1].cell)
  lies_in_single_file(piece, strip, before)
  pleats.tucked_lines_take_no_room(before.along(axis), first.line(axis), last.line(axis))
  if before.is_inside(first) {
    // Tucking it would leave a gap in it, where the seam was.
    prove last.line(axis) - first.line(axis) > piece.parts.size - 1
  } else {
    // Restoring it would bring only some of its parts inside.
    prove every i, part in piece.parts { part.cell.line(axis) == first.line(axis) + i }
    prove every line: Line {
      if first.line(axis) <= line <= last.line(axis) {
        piece.parts[line - first.line(axis)].cell.line(axis) == line
      }
    }

    prove any part in piece.parts { after.is_inside(part.cell) != after.is_inside(first) } by {
      cases piece.parts.size
    }
  }
}

proof fn only_a_seam_breaks_a_piece(piece: Piece, strip: Strip, before: Folds, after: Folds) {
  require piece.is_whole(before) and before.toggled(strip) == after
  require piece.parts.all(part => strip.has(part.cell))
  require not spans_a_seam(piece, before, strip.axis.other())
  claim piece.is_whole(after)

  axis = strip.axis.other()
  lines = before.along(axis)
  first = piece.parts[0].cell.line(axis)
  last = piece.parts[piece.parts.size - 1].cell.line(axis)
  lies_in_single_file(piece, strip, before)
  prove every part in piece.parts { first <= part.cell.line(axis) <= last }

  // With no seam under it, the piece is all tucked away, or the same length on both plans.
  prove every part in piece.parts {
    line = part.cell.line(axis)
    lines.is_tucked(first) or lines.position_of(line) - lines.position_of(first) == line - first
  } by {
    // No line between the corner and this part is tucked, so none is skipped.
    pleats.tucked_lines_take_no_room(lines, first, part.cell.line(axis))
  }
}

// Only a part that stood where the mover stands could land where the mover is going.
proof fn a_push_makes_room(
  house: House,
  index: Size,
  direction: Direction,
  to: Cell,
  moved: Piece,
) {
  require walking.step_from(house.plan, house.folds, house.mover, direction) == to
  require index < house.pieces.size and house.pieces[index].covers(to)
  require moved.is_one_pace_from(house.pieces[index], house.folds, direction)
  claim not moved.covers(to)

  prove every i, part in house.pieces[index].parts { moved.parts[i].cell != to } by {
    walking.one_way_in(house.plan, house.folds, house.mover, part.cell, direction)
  }
}
