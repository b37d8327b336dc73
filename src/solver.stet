// Puts a puzzle together from its outlines.
import parallel
import ./chain { Chain }
import ./layout { Solution }
import ./piece { Edge, Flaw, Piece, Placement, edges_per_piece }
import ./puzzle { Board, Puzzle }
import ./walk { Point, origin }
import ./word { Turns }

// A piece is named by its index among the puzzle's outlines.
pub type Fault =
  | flawed(piece: Int, flaw: Flaw)
  | wrong_area(covered: i128)
  | twin_edges(piece: Int, twin: Int)
  | no_mate(piece: Int)
  | detached(piece: Int)  // No run of mated edges joins it to the first piece.
  | misfit(piece: Int)    // Its edges have mates, but it doesn't fit where they put it.

// The faults that were found by the first stage that found any.
pub data Unsolved { faults: List<Fault> }

pub fn solve(puzzle: Puzzle) -> Solution {
  claim if succeeds { result.board == puzzle.board }
  claim if succeeds { result.pieces.size == puzzle.outlines.size }
  claim if succeeds {
    every index, piece in result.pieces { piece.outline == puzzle.outlines[index] }
  }

  pieces = pieces_of(puzzle.outlines)

  var faults = List<Fault>()
  covered = layout.total_area(pieces)
  if covered != puzzle.board.area() { faults.push(:wrong_area(covered)) }
  mates = find_mates(pieces, edit faults)
  if not faults.is_empty() { fail Unsolved { faults } }

  placements = lay_on_board(puzzle.board, pieces, mates)
  layout.check(puzzle.board, pieces, placements) catch misfit {
    match misfit {
      :piece(index) => fail Unsolved { faults: [:misfit(index)] }
      :wrong_area => panic("the area has been checked already")
    }
  }
}

type Examined = sound(Piece) | flawed(Flaw)

fn examine(outline: Chain) -> Examined {
  claim if result is :sound(piece) { piece.outline == outline }

  Examined.sound(Piece.of(outline)) catch flaw { :flawed(flaw) }
}

fn pieces_of(outlines: [Chain]) -> List<Piece> {
  claim if succeeds { result.size == outlines.size }
  claim if succeeds {
    every index, piece in result { piece.outline == outlines[index] }
  }

  var pieces = List<Piece>(), faults = List<Fault>()
  results = parallel.map(outlines, outline => examine(outline))

  for index, examined in take results {
    invariant if faults.is_empty() {
      pieces.size == index and every i in 0..index { pieces[i].outline == outlines[i] }
    }

    match take examined {
      :sound(piece) => pieces.push(piece)
      :flawed(flaw) => faults.push(:flawed(index, flaw))
    }
  }

  if not faults.is_empty() { fail Unsolved { faults } }
  pieces
}

// The edges are numbered piece by piece.
fn edge_at(pieces: [Piece], number: Int) -> read Edge {
  pieces[owner(number)].edges[number % edges_per_piece]
}

fn owner(edge_number: Int) -> Int { edge_number / edges_per_piece }

// Returns the number of each edge's mate. A straight edge belongs on the rim, and has none.
fn find_mates(pieces: [Piece], edit faults: List<Fault>) -> List<Int?> {
  var by_key = Map<Chain, Int>()
  for number in 0..pieces.size * edges_per_piece {
    edge = edge_at(pieces, number)
    if edge.is_straight() { continue }
    first = by_key.get_or_insert(edge.chain.key(), number)
    if first != number { faults.push(:twin_edges(owner(number), owner(first))) }
  }

  mates: List<Int?> = parallel.filled_by(pieces.size * edges_per_piece, number => {
    by_key.get(edge_at(pieces, number).chain.mate_key())
  })

  for number, mate in mates {
    if mate is none and not edge_at(pieces, number).is_straight() {
      faults.push(:no_mate(owner(number)))
    }
  }

  mates
}

// Joins the pieces, turns them if they lie across the board, and slides them to its top left.
fn lay_on_board(board: Board, pieces: [Piece], mates: [Int?]) -> List<Placement> {
  var placements = join(pieces, mates, 0)
  var bounds = corner_bounds(pieces, placements)
  if bounds.right - bounds.left != board.width {
    placements = join(pieces, mates, 1)
    bounds = corner_bounds(pieces, placements)
  }

  top_left = Point { x: bounds.left, y: bounds.top }
  placements.map(placement => Placement { ..placement, start: placement.start.minus(top_left) })
}

// Puts the first piece down with the given turns, and works outward from it, mate by mate.
fn join(pieces: [Piece], mates: [Int?], turns: Turns) -> List<Placement> {
  var placed = List.filled<Placement?>(pieces.size, none), to_visit: List<Int> = [0]
  placed[0] = Placement { start: origin, turns }
  while to_visit.pop() is some(index) {
    placement = placed[index] else panic("a piece is placed before it's visited")
    for number in index * edges_per_piece..(index + 1) * edges_per_piece {
      mate = mates[number] else continue
      if placed[owner(mate)] is not none { continue }
      placed[owner(mate)] = place_against(edge_at(pieces, number), placement, edge_at(pieces, mate))
      to_visit.push(owner(mate))
    }
  }

  if placed.find_where(placement => placement is none) is some(index) {
    fail Unsolved { faults: [:detached(index)] }
  }

  placed.filter_map(placement => placement)
}

// Returns how the mate's piece has to lie for the mate to run back along `edge`.
fn place_against(edge: Edge, placement: Placement, mate: Edge) -> Placement {
  turns = word.turns_between(mate.heading(), word.turned_step(edge.heading_back(), placement.turns))
  Placement { start: placement.locate(edge.end).minus(mate.start.turned(turns)), turns }
}

data Bounds { left: Int, top: Int, right: Int }

fn corner_bounds(pieces: [Piece], placements: [Placement]) -> Bounds {
  var left = Int.max_value(), top = Int.max_value(), right = Int.min_value()
  for index, piece in pieces {
    for edge in piece.edges {
      corner = placements[index].locate(edge.start)
      left = min(left, corner.x)
      top = min(top, corner.y)
      right = max(right, corner.x)
    }
  }

  Bounds { left, top, right }
}
