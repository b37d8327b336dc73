// Puts a puzzle together from its pieces' mates.
import ./catalog { unmatched }
import ./frames { Corner }
import ./inventory { Pieces, owner }
import ./layout { Solution }
import ./piece { Flaw, Placement, edges_per_piece }
import ./puzzle { Board }
import ./walk { Point, origin }
import ./word

// A piece is named by its index among the puzzle's outlines.
pub type Fault =
  | flawed(piece: Int, flaw: Flaw)
  | wrong_area(covered: i128)
  | twin_edges(piece: Int, twin: Int)
  | no_mate(piece: Int)
  | detached(piece: Int)  // No run of mated edges joins it to the first piece.
  | misfit(piece: Int)    // Its edges have mates, but it doesn't fit where they put it.

// The faults that were found by the first stage that found any.
pub data Unsolved { faults: List<Fault> }

pub fn solve(board: Board, pieces: Pieces) -> Solution {
  claim if succeeds { result.board == board and result.areas == pieces.areas }
  claim if succeeds {
    result.placements.size == pieces.size() and pieces.flawed.is_empty()
  }

  if not pieces.flawed.is_empty() {
    fail Unsolved { faults: pieces.flawed.map(flawed => Fault.flawed(flawed.piece, flawed.flaw)) }
  }

  var faults = List<Fault>()
  if pieces.areas.total != board.area() { faults.push(:wrong_area(pieces.areas.total)) }
  for twin in pieces.twins {
    faults.push(:twin_edges(owner(twin.edge), owner(twin.first)))
  }

  if pieces.mates.has(unmatched) {
    for edge, mate in pieces.mates {
      if mate == unmatched { faults.push(:no_mate(owner(edge))) }
    }
  }

  if not faults.is_empty() { fail Unsolved { faults } }

  // Pieces that fit end up in the same places in any order. If they don't fit, the order decides
  // which piece is blamed.
  quick = lay_on_board(board, pieces, :oldest_first)
  layout.check(board, pieces, quick) catch _ {
    slow = lay_on_board(board, pieces, :newest_first)
    layout.check(board, pieces, slow) catch misfit {
      match misfit {
        :piece(index) => fail Unsolved { faults: [:misfit(index)] }
        :wrong_area => panic("the area has been checked already")
      }
    }
  }
}

// Joins the pieces, turns them if they lie across the board, and slides them to its top left.
fn lay_on_board(board: Board, pieces: Pieces, order: Order) -> List<Placement> {
  var placements = List.filled(pieces.size(), Placement { start: origin, turns: 0 })
  bounds = join(pieces, order, edit placements)
  move = if bounds.right - bounds.left == board.width {
    Placement { start: Point { x: -bounds.left, y: -bounds.top }, turns: 0 }
  } else {
    Placement { start: Point { x: bounds.bottom, y: -bounds.left }, turns: 1 }
  }

  placements.parallel_each((_, edit placement) => {
    placement = Placement {
      start: move.locate(placement.start),
      turns: word.turned_step(placement.turns, move.turns),
    }
  })

  placements
}

// Which of the pieces that have been reached is placed next. Taking the oldest leaves time for its
// memory to be fetched.
type Order = oldest_first | newest_first

// A piece that has been reached, and where one of its edges has to start.
data Reached { edge: Int, start: Corner }

// How far the pieces' corners reach.
data Bounds { left: Int, top: Int, right: Int, bottom: Int }

inline fn Bounds.including(self, point: Point) -> Bounds {
  Bounds {
    left: min(@left, point.x),
    top: min(@top, point.y),
    right: max(@right, point.x),
    bottom: max(@bottom, point.y),
  }
}

// Puts the first piece down as it is, and works outward from it, mate by mate.
fn join(pieces: Pieces, order: Order, edit placements: [Placement]) -> Bounds {
  first = pieces.frames.corner(0, 0)
  var bounds = Bounds {
    left: first.point.x,
    top: first.point.y,
    right: first.point.x,
    bottom: first.point.y,
  }

  var is_reached = List.filled(pieces.size(), false), waiting = Deque<Reached>()
  is_reached[0] = true
  waiting.push_back(Reached { edge: 0, start: first })
  while (if order is :oldest_first { waiting.pop_front() } else { waiting.pop_back() })
      is some(reached) {
    piece = owner(reached.edge)
    placement =
      placement_for(pieces.frames.corner(piece, reached.edge % edges_per_piece), reached.start)
    placements[piece] = placement
    for side in 0..edges_per_piece {
      end = pieces.frames.corner(piece, (side + 1) % edges_per_piece).placed(placement)
      bounds = bounds.including(end.point)
      mate = pieces.mates[piece * edges_per_piece + side]
      if mate < 0 or is_reached[owner(mate)] { continue }
      is_reached[owner(mate)] = true
      waiting.push_back(Reached {
        edge: mate,
        start: Corner { point: end.point, heading: end.heading_back() },
      })

      pieces.frames.prefetch(owner(mate))
      pieces.mates.prefetch(mate)
      placements.prefetch(owner(mate))
    }
  }

  if is_reached.find(false) is some(index) { fail Unsolved { faults: [:detached(index)] } }
  bounds
}

// Returns how a piece has to lie for one of its corners to be at `target`.
inline fn placement_for(corner: Corner, target: Corner) -> Placement {
  turns = word.turns_between(corner.heading, target.heading)
  Placement { start: target.point.minus(corner.point.turned(turns)), turns }
}
