// A plain solver, which keeps every edge as a chain. The tests compare the real one with it.
import ./chain { Chain }
import ./piece { Edge, Piece, Placement, edges_per_piece }
import ./plain_puzzle { Puzzle }
import ./puzzle { Board }
import ./solver { Fault, Unsolved }
import ./walk { Point, origin }
import ./word { Step, Turns }

pub fn solve(puzzle: Puzzle) -> List<Placement> {
  var pieces = List<Piece>(), faults = List<Fault>()
  for index, outline in puzzle.outlines {
    pieces.push(Piece.of(outline)) catch flaw { faults.push(:flawed(index, flaw)) }
  }

  if not faults.is_empty() { fail Unsolved { faults } }

  covered = pieces.sum(piece => piece.area)
  if covered != puzzle.board.area() { faults.push(:wrong_area(covered)) }
  mates = find_mates(pieces, edit faults)
  if not faults.is_empty() { fail Unsolved { faults } }

  placements = lay_on_board(puzzle.board, pieces, mates)
  edges =
    List.filled_by(mates.size, number => placed(edge_at(pieces, number), placements[owner(number)]))
  if find_misfit(puzzle.board, edges) is some(number) {
    fail Unsolved { faults: [:misfit(owner(number))] }
  }

  placements
}

pub fn placed(edge: Edge, placement: Placement) -> Edge {
  Edge {
    start: placement.locate(edge.start),
    end: placement.locate(edge.end),
    chain: edge.chain.turned(placement.turns),
  }
}

// Returns the first step of the way back from the edge's end.
fn heading_back(edge: Edge) -> Step { word.opposite(edge.chain.step(edge.chain.size - 1)) }

// The edges are numbered piece by piece.
fn edge_at(pieces: [Piece], number: Int) -> read Edge {
  pieces[owner(number)].edges[number % edges_per_piece]
}

fn owner(edge_number: Int) -> Int { edge_number / edges_per_piece }

// Returns the number of each edge's mate. A straight edge belongs on the rim, and has none.
fn find_mates(pieces: [Piece], edit faults: List<Fault>) -> List<Int?> {
  var by_key = Map<Chain, Int>()
  for number in 0..pieces.size * edges_per_piece {
    edge = edge_at(pieces, number)
    if edge.is_straight() { continue }
    first = by_key.get_or_insert(edge.chain.key(), number)
    if first != number { faults.push(:twin_edges(owner(number), owner(first))) }
  }

  mates: List<Int?> = List.filled_by(pieces.size * edges_per_piece, number => {
    by_key.get(edge_at(pieces, number).chain.mate_key())
  })

  for number, mate in mates {
    if mate is none and not edge_at(pieces, number).is_straight() {
      faults.push(:no_mate(owner(number)))
    }
  }

  mates
}

// Joins the pieces, turns them if they lie across the board, and slides them to its top left.
fn lay_on_board(board: Board, pieces: [Piece], mates: [Int?]) -> List<Placement> {
  var placements = join(pieces, mates, 0)
  var bounds = corner_bounds(pieces, placements)
  if bounds.right - bounds.left != board.width {
    placements = join(pieces, mates, 1)
    bounds = corner_bounds(pieces, placements)
  }

  top_left = Point { x: bounds.left, y: bounds.top }
  placements.map(placement => Placement { ..placement, start: placement.start.minus(top_left) })
}

// Puts the first piece down with the given turns, and works outward from it, mate by mate.
fn join(pieces: [Piece], mates: [Int?], turns: Turns) -> List<Placement> {
  var placed = List.filled<Placement?>(pieces.size, none), to_visit: List<Int> = [0]
  placed[0] = Placement { start: origin, turns }
  while to_visit.pop() is some(index) {
    placement = placed[index] else panic("a piece is placed before it's visited")
    for number in index * edges_per_piece..(index + 1) * edges_per_piece {
      mate = mates[number] else continue
      if placed[owner(mate)] is not none { continue }
      placed[owner(mate)] = place_against(edge_at(pieces, number), placement, edge_at(pieces, mate))
      to_visit.push(owner(mate))
    }
  }

  if placed.find_where(placement => placement is none) is some(index) {
    fail Unsolved { faults: [:detached(index)] }
  }

  placed.filter_map(placement => placement)
}

// Returns how the mate's piece has to lie for the mate to run back along `edge`.
fn place_against(edge: Edge, placement: Placement, mate: Edge) -> Placement {
  turns = word.turns_between(mate.heading(), word.turned_step(heading_back(edge), placement.turns))
  Placement { start: placement.locate(edge.end).minus(mate.start.turned(turns)), turns }
}

data Bounds { left: Int, top: Int, right: Int }

fn corner_bounds(pieces: [Piece], placements: [Placement]) -> Bounds {
  var left = Int.max_value(), top = Int.max_value(), right = Int.min_value()
  for index, piece in pieces {
    for edge in piece.edges {
      corner = placements[index].locate(edge.start)
      left = min(left, corner.x)
      top = min(top, corner.y)
      right = max(right, corner.x)
    }
  }

  Bounds { left, top, right }
}

// Returns the index of an edge that doesn't fit, if there is one.
fn find_misfit(board: Board, edges: [Edge]) -> Int? {
  var by_departure = Map<(Point, Step), Int>()
  for index, edge in edges {
    if by_departure.has(departure(edge)) { return index }
    by_departure[departure(edge)] = index
  }

  for index, edge in edges {
    if is_on_rim(board, edge) { continue }
    other = by_departure.get((edge.end, heading_back(edge))) else return index
    if not lies_against(edge, edges[other]) { return index }
  }

  none
}

fn departure(edge: Edge) -> (Point, Step) { (edge.start, edge.heading()) }

fn lies_against(edge: Edge, other: Edge) -> Bool {
  other.start == edge.end and other.chain == edge.chain.backwards()
}

// Returns true if the edge runs clockwise along the board's rim.
fn is_on_rim(board: Board, edge: Edge) -> Bool {
  is_on_line = match edge.heading() {
    word.east => edge.start.y == 0
    word.south => edge.start.x == board.width
    word.west => edge.start.y == board.height
    else => edge.start.x == 0
  }

  is_on_line and is_within(board, edge.start) and is_within(board, edge.end) and edge.is_straight()
}

fn is_within(board: Board, point: Point) -> Bool {
  0 <= point.x <= board.width and 0 <= point.y <= board.height
}
