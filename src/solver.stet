// Puts a puzzle together from its pieces' mates.
import ./inventory { Pieces, owner }
import ./joining { Joined }
import ./layout { Solution }
import ./piece { Flaw, Placement }
import ./puzzle { Board }
import ./walk { Point }
import ./word

// A piece is named by its index among the puzzle's outlines.
pub type Fault =
  | flawed(piece: Int, flaw: Flaw)
  | wrong_area(covered: i128)
  | twin_edges(piece: Int, twin: Int)
  | no_mate(piece: Int)
  | detached(piece: Int)  // No run of mated edges joins it to the first piece.
  | misfit(piece: Int)    // Its edges have mates, but it doesn't fit where they put it.

// The faults that were found by the first stage that found any.
pub data Unsolved { faults: List<Fault> }

pub fn solve(board: Board, pieces: Pieces) -> Solution {
  claim if succeeds { result.board == board and result.areas == pieces.areas }
  claim if succeeds { result.outlines == pieces.given }
  claim if succeeds {
    result.placements.size == pieces.size() and pieces.flawed.is_empty()
  }

  if not pieces.flawed.is_empty() {
    fail Unsolved { faults: pieces.flawed.map(flawed => Fault.flawed(flawed.piece, flawed.flaw)) }
  }

  var faults = List<Fault>()
  if pieces.areas.total != board.area() { faults.push(:wrong_area(pieces.areas.total)) }
  for twin in pieces.twins {
    faults.push(:twin_edges(owner(twin.edge), owner(twin.first)))
  }

  for edge in pieces.mates.unmatched_edges() { faults.push(:no_mate(owner(edge))) }
  if not faults.is_empty() { fail Unsolved { faults } }

  // Pieces that fit end up in the same places however they're joined. If they don't, working
  // outward decides which is blamed.
  if try_columns(board, pieces) is some(solution) { return solution }
  joined = joining.outward(pieces) catch detached {
    fail Unsolved { faults: [:detached(detached.piece)] }
  }

  layout.check(board, pieces, on_board(board, joined)) catch misfit {
    match misfit {
      :piece(index) => fail Unsolved { faults: [:misfit(index)] }
      :wrong_area => panic("the area has been checked already")
    }
  }
}

fn try_columns(board: Board, pieces: Pieces) -> Solution? {
  claim if result is some(solution) {
    solution.board == board
      and solution.areas == pieces.areas
      and solution.placements.size == pieces.size()
      and solution.outlines == pieces.given
  }

  layout.check(board, pieces, on_board(board, try joining.by_columns(pieces))) catch _ { none }
}

// Turns the pieces so that the first is as it came, or a quarter turn more if they'd lie across the
// board, and slides them to its top left.
fn on_board(board: Board, take joined: Joined) -> List<Placement> {
  Joined { placements: unmoved, bounds } = take joined
  var placements = unmoved
  upright = word.turns_between(placements[0].turns, 0)
  is_across = bounds.turned(upright).right - bounds.turned(upright).left != board.width
  turns = word.turned_step(upright, Int(is_across))
  move = Placement {
    start: Point { x: -bounds.turned(turns).left, y: -bounds.turned(turns).top },
    turns,
  }

  placements.parallel_each((_, edit placement) => {
    placement = Placement {
      start: move.locate(placement.start),
      turns: word.turned_step(placement.turns, turns),
    }
  })

  placements
}
