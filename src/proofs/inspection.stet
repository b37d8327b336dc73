// Why the batches' areas add up to the whole cut's.
part of inspection

spec fn are_pieces_with_area(outlines: [List<Step>], area: Int) -> Bool {
  (every outline in outlines { split.is_piece(outline) }) and total_area(outlines) == area
}

spec fn is_area_of(area: Int?, outlines: [List<Step>]) -> Bool {
  area is none or are_pieces_with_area(outlines, area else 0)
}

proof fn batches_add_up(all: [List<Step>], size: Int, areas: [Int?], count: Int) {
  require size > 0, 0 <= count <= areas.size
  require every at, area in areas {
    area is not none
      and 0 <= at * size <= all.size
      and is_area_of(area, all[at * size..min(at * size + size, all.size)])
  }

  decreases count
  claim count * size >= 0
  claim are_pieces_with_area(
    all[..min(count * size, all.size)],
    areas[..count].sum(area => area else 0),
  )

  if count > 0 { batches_add_up(all, size, areas, count - 1) }
}
