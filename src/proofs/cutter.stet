// Words and lemmas for the proofs about a cut.
part of cutter

spec fn is_sound(deal: Deal, grid: Grid, drawn: Shelf) -> Bool {
  grid.has(deal.column, deal.row)
    and deal.twist / 4 <= grid.outline(drawn, deal.column, deal.row).size
}

// A plan has what its deals need.
spec fn Cut.follows(self, plan: Plan) -> Bool {
  plan.count == plan.deals.size and plan.count <= tracks and every track, deal in plan.deals {
    is_sound(deal, @grid, @edges)
      and plan.starts[track] == deal.twist / 4
      and plan.turns[track] == deal.twist % 4
      and every side in 0..edges_per_piece {
        @edges.is_place(plan.sides[side], track, @grid.edge_of(deal.column, deal.row, side))
      }
  }
}

spec fn are_pieces_with_area(outlines: [List<Step>], area: Int) -> Bool {
  (every outline in outlines { split.is_piece(outline) }) and total_area(outlines) == area
}

spec fn is_area_of(area: Int?, outlines: [List<Step>]) -> Bool {
  area is none or are_pieces_with_area(outlines, area else 0)
}

proof fn batches_add_up(all: [List<Step>], size: Int, areas: [Int?], count: Int) {
  require size > 0, 0 <= count <= areas.size
  require every at, area in areas {
    area is not none
      and 0 <= at * size <= all.size
      and is_area_of(area, all[at * size..min(at * size + size, all.size)])
  }

  decreases count
  claim count * size >= 0
  claim are_pieces_with_area(
    all[..min(count * size, all.size)],
    areas[..count].sum(area => area else 0),
  )

  if count > 0 { batches_add_up(all, size, areas, count - 1) }
}

proof fn stays_sound(deal: Deal, grid: Grid, given: Shelf, drawn: Shelf) {
  require is_sound(deal, grid, given)
  require every number in 0..grid.interior_count() + 1 {
    drawn.steps(number).size == given.steps(number).size
  }

  claim is_sound(deal, grid, drawn)

  prove every side in 0..edges_per_piece {
    0 <= grid.edge_of(deal.column, deal.row, side) <= grid.interior_count()
  }
}
