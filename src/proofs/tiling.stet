// Lemmas about edges that have been placed.
part of tiling

// Where the next edge starts, after a right turn.
pub spec fn Laid.next_start(self) -> Pose {
  Pose {
    x: @x_after(@steps.size),
    y: @y_after(@steps.size),
    heading: ((@steps.last() else 0) + 1) % 4,
  }
}

pub proof fn laid_edges_join(outlines: [List<Step>], placements: [Placement], number: Int) {
  require 0 <= number < 4 * outlines.size, placements.size == outlines.size
  require split.is_piece(outlines[number / 4])

  spec edge = laid_edge(outlines, placements, number)
  claim edge.steps.size > 0
  claim laid_edge(outlines, placements, number / 4 * 4 + (number + 1) % 4).start()
    == edge.next_start()

  spec steps = split.edge(outlines[number / 4], number % 4)
  split.edges_join(outlines[number / 4], number % 4)
  split.edges_join(outlines[number / 4], (number + 1) % 4)
  path.moves_alike(edge.steps, 0, steps, steps.size, placements[number / 4].turns)
}

pub proof fn lies_both_ways(edge: Laid, other: Laid) {
  require lies_against(edge, other)
  claim lies_against(other, edge)

  path.walks_back(edge.steps, edge.steps.size)
}
