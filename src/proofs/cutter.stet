// Why a piece's start is still on its outline once its edges are flipped.
part of cutter

proof fn stays_sound(deal: Deal, grid: Grid, given: Shelf, drawn: Shelf) {
  require is_sound(deal, grid, given)
  require every number in 0..grid.interior_count() + 1 {
    drawn.steps(number).size == given.steps(number).size
  }

  claim is_sound(deal, grid, drawn)

  prove every side in 0..edges_per_piece {
    0 <= grid.edge_of(deal.column, deal.row, side) <= grid.interior_count()
  }
}
