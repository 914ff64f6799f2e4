part of design

// Lemmas for Design.copy_of, which turns a house's pieces into placings.
proof fn a_piece_with_no_gap_is_its_placing(piece: Piece) {
  require piece.parts.all(part => part.cell.is_in_house())
  claim piece.is_across_a_seam() == not has_no_gap(piece)
  claim if has_no_gap(piece) {
    piece.placing().is_in_house() and stands_as(piece.placing(), piece)
  }

  prove every part in piece.parts {
    Folds {}.spot_of(part.cell) == Spot { side: :inside, x: part.cell.column, y: part.cell.row }
  }

  placing = piece.placing()
  prove every cell: Cell {
    if has_no_gap(piece) and placing.covers(cell) {
      index = (cell.row - placing.row) * placing.width() + cell.column - placing.column
      piece.parts[index].cell == cell
    }
  }
}

proof fn it_stands_on_floor(placing: Placing, piece: Piece, plan: FloorPlan) {
  require placing.is_in_house() and stands_as(placing, piece)
  require piece.parts.all(part => plan.is_floor(part.cell))
  claim stands_on_floor(placing, plan)
}

proof fn they_overlap_alike(a: Placing, b: Placing, first: Piece, second: Piece) {
  require a.is_in_house() and b.is_in_house() and stands_as(a, first) and stands_as(b, second)
  claim if a.overlaps(b) { first.overlaps(second) }

  shared = Cell { column: max(a.column, b.column), row: max(a.row, b.row) }
  prove if a.overlaps(b) { first.covers(shared) and second.covers(shared) }
}
