// Why comparing the ends of edges is enough, given what's known of their mates.
part of layout

spec fn is_ready(pieces: Pieces, placements: [Placement]) -> Bool {
  placements.size == pieces.given.size and pieces.flawed.is_empty() and pieces.twins.is_empty()
}

spec fn Edge.stands_for(self, laid: tiling.Laid) -> Bool {
  laid.steps.size > 0 and @start.pose() == laid.start() and @end.pose() == laid.next_start()
}

spec fn stand_for_all(edges: [Edge], pieces: Pieces, placements: [Placement]) -> Bool {
  require is_ready(pieces, placements)

  edges.size == 4 * placements.size and every number, edge in edges {
    edge.stands_for(tiling.laid_edge(pieces.given, placements, number))
      and edge.mate == pieces.mates.list()[number]
  }
}

// An edge fits, unless that's left to its mate, which comes later.
spec fn is_settled(board: Board, pieces: Pieces, placements: [Placement], number: Int) -> Bool {
  require is_ready(pieces, placements), 0 <= number < 4 * placements.size

  laid = tiling.laid_edges(pieces.given, placements)
  mate = pieces.mates.list()[number]
  mate > number
    or if mate < 0 {
      tiling.is_on_rim(board, laid[number])
    } else {
      tiling.lies_against(laid[number], laid[mate])
    }
}

// The next edge's heading, turned right again.
spec fn is_way_back(laid: tiling.Laid, start: split.Pose) -> Bool {
  start == split.Pose { ..laid.next_start(), heading: (laid.next_start().heading + 1) % 4 }
}

proof fn mates_lie_against(
  first: [Step],
  second: [Step],
  first_turns: word.Turns,
  second_turns: word.Turns,
) {
  require first.size > 0, path.key(second) == path.mate_key(path.key(first))

  spec (edge, other) = (path.turned(first, first_turns), path.turned(second, second_turns))
  claim second.size == first.size
  claim if other[0] == (edge[edge.size - 1] + 2) % 4 { other == path.backwards(edge) }

  spec last = first.size - 1
  prove every at in 0..first.size {
    (second[at] - second[0] + 4) % 4 == (first[last - at] - first[last] + 4) % 4
  }
}

// What an edge's mate says about its steps.
proof fn edge_fits(board: Board, pieces: Pieces, placements: [Placement], number: Int, edge: Edge) {
  require is_ready(pieces, placements), 0 <= number < 4 * placements.size

  spec laid = tiling.laid_edge(pieces.given, placements, number)

  require edge.stands_for(laid), edge.mate == pieces.mates.list()[number]

  claim if edge.mate == straight { path.is_straight(laid.steps) }
  claim if is_on_rim(board, edge) { tiling.is_on_rim(board, laid) }
  claim if edge.mate >= 0 {
    edge.mate < 4 * placements.size and {
      other = tiling.laid_edge(pieces.given, placements, edge.mate)
      not is_way_back(laid, other.start()) or tiling.lies_against(laid, other)
    }
  }

  spec own = split.edge(pieces.given[number / 4], number % 4)
  if edge.mate == straight { path.goes_straight(laid.steps, laid.steps.size) }

  if edge.mate >= 0 {
    spec mates = split.edge(pieces.given[edge.mate / 4], edge.mate % 4)
    mates_lie_against(own, mates, placements[number / 4].turns, placements[edge.mate / 4].turns)
  }
}

proof fn settled_edges_fit(board: Board, pieces: Pieces, placements: [Placement]) {
  require is_ready(pieces, placements)
  require every number in 0..4 * placements.size { is_settled(board, pieces, placements, number) }

  spec laid = tiling.laid_edges(pieces.given, placements)
  claim tiling.edges_fit(board, laid, pieces.mates.list())

  prove every number, mate in pieces.mates.list() {
    mate < 0 or tiling.lies_against(laid[number], laid[mate])
  } by {
    if mate > number { tiling.lies_both_ways(laid[mate], laid[number]) }
  }
}

spec fn partner_of(edges: [Edge], number: Int) -> Int {
  opaque

  require 0 <= number < edges.size
  claim -1 <= result < edges.size
  claim if result >= 0 {
    lies_against(edges[number], edges[result], result)
  } else {
    every other in 0..edges.size { not lies_against(edges[number], edges[other], other) }
  }

  for other in 0..edges.size {
    if lies_against(edges[number], edges[other], other) { return other }
  }

  -1
}

spec fn partners_of(edges: [Edge]) -> [Int] {
  opaque

  claim result.size == edges.size
    and every number, partner in result { partner == partner_of(edges, number) }

  range_list(0, edges.size).map(number => partner_of(edges, number))
}

proof fn found_edge_fits(
  board: Board,
  pieces: Pieces,
  placements: [Placement],
  edges: [Edge],
  number: Int,
  other: Int,
) {
  require is_ready(pieces, placements), stand_for_all(edges, pieces, placements)
  require 0 <= number < edges.size,
    0 <= other < edges.size,
    lies_against(edges[number], edges[other], other)

  spec first = tiling.laid_edge(pieces.given, placements, number)
  spec second = tiling.laid_edge(pieces.given, placements, other)
  claim tiling.lies_against(first, second) and lies_against(edges[other], edges[number], number)

  edge_fits(board, pieces, placements, number, edges[number])
  edge_fits(board, pieces, placements, other, edges[other])
  if edges[number].mate == straight {
    path.goes_straight(first.steps, first.steps.size)
    path.goes_straight(second.steps, second.steps.size)
  }

  tiling.lies_both_ways(first, second)
}

proof fn searched_edges_fit(board: Board, pieces: Pieces, placements: [Placement], edges: [Edge]) {
  require is_ready(pieces, placements),
    stand_for_all(edges, pieces, placements),
    edges_fit(board, edges)

  spec laid = tiling.laid_edges(pieces.given, placements)
  claim tiling.edges_fit(board, laid, partners_of(edges))

  prove every number, partner in partners_of(edges) {
    partner >= 0 or tiling.is_on_rim(board, laid[number])
  } by {
    edge_fits(board, pieces, placements, number, edges[number])
  }

  prove every number, partner in partners_of(edges) {
    partner < 0
      or (partner_of(edges, partner) == number and tiling.lies_against(laid[number], laid[partner]))
  } by {
    found_edge_fits(board, pieces, placements, edges, number, partner)
  }
}
