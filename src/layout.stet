// Decides whether pieces, as they've been laid out, make up a board. It knows nothing of how
// the solver matched them.
//
// Each piece's outline goes once clockwise around its own squares. Edges that meet cancel out, and
// if all that's left lies clockwise along the rim, the outlines add up to a whole number of laps
// of the board. The areas make that exactly one lap, so each square is in exactly one piece.
import parallel
import ./piece { Edge, Piece, Placement, edges_per_piece }
import ./puzzle { Board }
import ./walk { Point }
import ./word { Step }

// Only `check` makes one of these.
pub type Solution {
  pub readonly board: Board,
  pub readonly pieces: List<Piece>,
  pub readonly placements: List<Placement>,
}
  claim @placements.size == @pieces.size
  claim @pieces.sum(piece => piece.area) == @board.width * @board.height

// A piece is named by its index.
pub type Misfit = wrong_area | piece(Int)

pub fn check(board: Board, take pieces: List<Piece>, take placements: List<Placement>) -> Solution {
  require placements.size == pieces.size
  claim if succeeds {
    result.board == board and result.pieces == old pieces and result.placements == old placements
  }

  claim if succeeds {
    edges_fit(board, placed_edges(result.pieces, result.placements))
  }

  if total_area(pieces) != board.area() { fail Misfit.wrong_area }
  if find_misfit(board, placed_edges(pieces, placements)) is some(index) {
    fail Misfit.piece(index / edges_per_piece)
  }

  Solution { board, pieces, placements }
}

pub fn total_area(pieces: [Piece]) -> i128 {
  claim result == pieces.sum(piece => piece.area)

  var total: i128 = 0
  for piece in pieces { total += piece.area }
  total
}

fn placed_edges(pieces: [Piece], placements: [Placement]) -> List<Edge> {
  parallel.filled_by(pieces.size * edges_per_piece, index => {
    owner = index / edges_per_piece
    pieces[owner].edges[index % edges_per_piece].placed(placements[owner])
  })
}

// No two edges set out the same way from one point, and each lies along the rim or against another.
spec fn edges_fit(board: Board, edges: [Edge]) -> Bool {
  (every i in 0..edges.size {
    every j in 0..i { departure(edges[i]) != departure(edges[j]) }
  })
    and every i in 0..edges.size {
      is_on_rim(board, edges[i]) or any j in 0..edges.size { lies_against(edges[i], edges[j]) }
    }
}

// Returns the index of an edge that doesn't fit, if there is one.
fn find_misfit(board: Board, edges: [Edge]) -> Int? {
  claim if result is none { edges_fit(board, edges) }

  var by_departure = Map<(Point, Step), Int>()
  for index, edge in edges {
    invariant every i in 0..index { by_departure.get(departure(edges[i])) == i }

    if by_departure.has(departure(edge)) { return index }
    by_departure[departure(edge)] = index
  }

  for index, edge in edges {
    invariant every i in 0..index {
      is_on_rim(board, edges[i]) or any j in 0..edges.size { lies_against(edges[i], edges[j]) }
    }

    if is_on_rim(board, edge) { continue }
    other = by_departure.get((edge.end, edge.heading_back())) else return index
    if not lies_against(edge, edges[other]) { return index }
  }

  none
}

fn departure(edge: Edge) -> (Point, Step) { (edge.start, edge.heading()) }

fn lies_against(edge: Edge, other: Edge) -> Bool {
  other.start == edge.end and other.chain == edge.chain.backwards()
}

// Returns true if the edge runs clockwise along the board's rim.
fn is_on_rim(board: Board, edge: Edge) -> Bool {
  is_on_line = match edge.heading() {
    word.east => edge.start.y == 0
    word.south => edge.start.x == board.width
    word.west => edge.start.y == board.height
    else => edge.start.x == 0
  }

  is_on_line and is_within(board, edge.start) and is_within(board, edge.end) and edge.is_straight()
}

fn is_within(board: Board, point: Point) -> Bool {
  0 <= point.x <= board.width and 0 <= point.y <= board.height
}
