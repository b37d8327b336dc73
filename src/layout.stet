// Decides whether pieces, as they've been laid out, make up a board. It relies on mates having the
// same steps, but knows nothing of how the solver placed them.
//
// It only looks at areas and at the ends of edges. src/proofs/cover.stet shows why that's enough.
import parallel
import ./frames { Corner }
import ./inventory { Areas, Pieces, owner }
import ./mates { Mate, straight }
import ./path
import ./piece { Placement, edges_per_piece }
import ./puzzle { Board }
import ./split
import ./tiling
import ./walk { Point }
import ./word { Step }

part proofs/layout

// Only `check` makes one of these.
pub type Solution {
  pub readonly board: Board,
  pub readonly areas: Areas,
  pub readonly placements: List<Placement>,
  // The steps of the outlines that were placed, and which edge lies against each of their edges.
  pub readonly outlines: ProofOnly<List<List<Step>>>,
  partners: ProofOnly<List<Int>>,
}
  // Each outline is a piece, and has one place.
  claim @placements.size == @outlines.size
  claim every outline in @outlines { split.is_piece(outline) }
  claim @areas.total == @outlines.sum(outline => path.area(outline))
  claim tiling.edges_fit(@board, tiling.laid_edges(@outlines, @placements), @partners)
  // Nothing is missing, and nothing overlaps or sticks out.
  claim tiling.covers_board(@board, @outlines, @placements)
  claim @areas.total == @board.width * @board.height

// A piece is named by its index.
pub type Misfit = wrong_area | piece(Int)

pub fn check(board: Board, pieces: Pieces, take placements: List<Placement>) -> Solution {
  require placements.size == pieces.size(), pieces.flawed.is_empty(), pieces.twins.is_empty()
  claim if succeeds {
    result.board == board and result.areas == pieces.areas and result.placements == old placements
  }

  claim if succeeds { result.outlines == pieces.given }

  claim if succeeds {
    tiling.start_apart(tiling.laid_edges(pieces.given, result.placements))
  }

  if pieces.areas.total != board.area() { fail Misfit.wrong_area }
  var partners: ProofOnly<List<Int>> = proof_only(pieces.mates.list())
  if not all_against_mates(board, pieces, placements) {
    edges = placed_edges(pieces, placements)
    if find_misfit(board, edges) is some(index) { fail Misfit.piece(owner(index)) }
    partners = proof_only(partners_of(edges))
    proof searched_edges_fit(board, pieces, placements, edges)
  }

  proof tiling.fitting_pieces_cover(board, pieces.given, placements, partners)
  Solution { board, areas: pieces.areas, placements, outlines: pieces.given, partners }
}

// An edge as it's been placed. It ends at the corner where its piece's next edge starts.
data Edge { start: Corner, end: Corner, mate: Mate }

inline fn placed_corner(pieces: Pieces, placements: [Placement], edge: Int) -> Corner {
  proved require is_ready(pieces, placements)
  claim if edge >= 0 {
    edge < 4 * placements.size
      and result.pose() == tiling.laid_edge(pieces.given, placements, edge).start()
  }

  pieces.frames.corner(owner(edge), edge % edges_per_piece).placed(placements[owner(edge)])
}

inline fn placed_edge(pieces: Pieces, placements: [Placement], edge: Int) -> Edge {
  proved require is_ready(pieces, placements) and 0 <= edge < pieces.mates.size()
  claim result.stands_for(tiling.laid_edge(pieces.given, placements, edge))
    and result.mate == pieces.mates.list()[edge]

  proof tiling.laid_edges_join(pieces.given, placements, edge)
  next = owner(edge) * edges_per_piece + (edge + 1) % edges_per_piece
  Edge {
    start: placed_corner(pieces, placements, edge),
    end: placed_corner(pieces, placements, next),
    mate: pieces.mates.of(edge),
  }
}

fn placed_edges(pieces: Pieces, placements: [Placement]) -> List<Edge> {
  proved require is_ready(pieces, placements)
  claim stand_for_all(result, pieces, placements)

  parallel.filled_by(pieces.mates.size(), edge => placed_edge(pieces, placements, edge))
}

const edges_at_once = 1024

// Returns true if each edge lies along the rim, or against its own mate. That settles the usual
// case without a search. Pairs of mates cancel out, so the cover is exact, and no two edges can set
// out the same way from one point.
fn all_against_mates(board: Board, pieces: Pieces, placements: [Placement]) -> Bool {
  proved require is_ready(pieces, placements)
  spec laid = tiling.laid_edges(pieces.given, placements)
  claim if result { tiling.edges_fit(board, laid, pieces.mates.list()) }

  verdicts = parallel.filled_by(pieces.mates.size().ceil_div(edges_at_once), part => {
    part_is_against_mates(board, pieces, placements, part * edges_at_once)
  })

  if verdicts.has(false) { return false }
  prove every edge in 0..pieces.mates.size() { is_settled(board, pieces, placements, edge) } by {
    prove verdicts[edge / edges_at_once]
  }

  proof settled_edges_fit(board, pieces, placements)
  true
}

inline fn part_is_against_mates(
  board: Board,
  pieces: Pieces,
  placements: [Placement],
  first: Int,
) -> Bool {
  proved require is_ready(pieces, placements) and first >= 0
  claim if result {
    every edge in first..min(first + edges_at_once, pieces.mates.size()) {
      is_settled(board, pieces, placements, edge)
    }
  }

  // A pair of mates only needs to be checked from one side.
  var chosen = [0; edges_at_once], count = 0
  for edge in first..min(first + edges_at_once, pieces.mates.size()) {
    invariant every at in 0..count { 0 <= chosen[at] < pieces.mates.size() }
    invariant every done in first..edge {
      pieces.mates.list()[done] > done or any at in 0..count { chosen[at] == done }
    }

    chosen[count] = edge
    count += Int(pieces.mates.of(edge) <= edge)
  }

  for at in 0..count {
    if at + 16 < count {
      later = owner(pieces.mates.of(chosen[at + 16]))
      pieces.frames.prefetch(later)
      placements.prefetch(later)
    }

    if not is_against_mate(board, pieces, placements, chosen[at]) { return false }
  }

  true
}

inline fn is_against_mate(
  board: Board,
  pieces: Pieces,
  placements: [Placement],
  number: Int,
) -> Bool {
  proved require is_ready(pieces, placements) and 0 <= number < pieces.mates.size()
  claim if result { is_settled(board, pieces, placements, number) }

  edge = placed_edge(pieces, placements, number)
  proof edge_fits(board, pieces, placements, number, edge)
  if edge.mate < 0 {
    is_on_rim(board, edge)
  } else {
    placed_corner(pieces, placements, edge.mate) == way_back(edge)
  }
}

// No two edges set out the same way from one point, and each lies along the rim or against another.
spec fn edges_fit(board: Board, edges: [Edge]) -> Bool {
  (every i in 0..edges.size {
    every j in 0..i { edges[i].start != edges[j].start }
  })
    and every i in 0..edges.size {
      is_on_rim(board, edges[i]) or any j in 0..edges.size { lies_against(edges[i], edges[j], j) }
    }
}

// Returns the index of an edge that doesn't fit, if there is one.
fn find_misfit(board: Board, edges: [Edge]) -> Int? {
  claim if result is none { edges_fit(board, edges) }

  var by_start = Map<Corner, Int>()
  for index, edge in edges {
    invariant every i in 0..index { by_start.get(edges[i].start) == i }

    if by_start.has(edge.start) { return index }
    by_start[edge.start] = index
  }

  for index, edge in edges {
    invariant every i in 0..index {
      is_on_rim(board, edges[i]) or any j in 0..edges.size { lies_against(edges[i], edges[j], j) }
    }

    if is_on_rim(board, edge) { continue }
    other = by_start.get(way_back(edge)) else return index
    if not lies_against(edge, edges[other], other) { return index }
  }

  none
}

// Returns how an edge that runs back along this one has to start.
inline fn way_back(edge: Edge) -> Corner {
  Corner { point: edge.end.point, heading: edge.end.heading_back() }
}

// Only an edge's mate has its steps, unless it's straight.
fn lies_against(edge: Edge, other: Edge, other_number: Int) -> Bool {
  other.start == way_back(edge)
    and if edge.mate == straight {
      other.mate == straight and other.end.point == edge.start.point
    } else {
      edge.mate == other_number
    }
}

// Returns true if the edge runs clockwise along the board's rim.
fn is_on_rim(board: Board, edge: Edge) -> Bool {
  start = edge.start.point
  is_on_line = match edge.start.heading {
    word.east => start.y == 0
    word.south => start.x == board.width
    word.west => start.y == board.height
    else => start.x == 0
  }

  is_on_line
    and is_within(board, start)
    and is_within(board, edge.end.point)
    and edge.mate == straight
}

fn is_within(board: Board, point: Point) -> Bool {
  0 <= point.x <= board.width and 0 <= point.y <= board.height
}
