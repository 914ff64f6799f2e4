part of house

// The claims on House are worded with the same helpers as the code that keeps them. These say what
// they come to without those helpers, so that a slip in one can't pass unnoticed.
pub proof fn nothing_shares_a_square(house: House) {
  claim every i, piece in house.pieces {
    every part in piece.parts {
      part.cell != house.mover and every j, other in house.pieces {
        i == j or every other_part in other.parts { other_part.cell != part.cell }
      }
    }
  }
}

pub proof fn nothing_is_in_a_wall(house: House) {
  spec (tiles, mover) = (house.plan.tiles, house.mover)
  claim mover.column is -1 | 12
    or mover.row is -1 | 12
    or tiles[mover.row * 12 + mover.column] is :floor(_)
  claim every piece in house.pieces {
    every part in piece.parts {
      Cell { column, row } = part.cell
      0 <= column < 12 and 0 <= row < 12 and tiles[row * 12 + column] is :floor(_)
    }
  }
}

pub proof fn no_piece_is_broken(house: House) {
  claim every piece in house.pieces {
    corner = house.folds.spot_of(piece.parts[0].cell)
    every part in piece.parts {
      spot = house.folds.spot_of(part.cell)
      spot.side == corner.side
        and spot.x == corner.x + part.across
        and spot.y == corner.y + part.down
    }
  }
}
