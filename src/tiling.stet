// What it means for placed pieces to fit together, in terms of their steps. Only claims use these.
import ./path
import ./piece { Placement }
import ./puzzle { Board }
import ./split { Pose }
import ./word { Step }

part proofs/tiling, proofs/winding, proofs/cover

// Some steps, and the point on a board where they start.
pub spec data Laid { x: Int, y: Int, steps: List<Step> }

pub spec fn Laid.x_after(self, count: Int) -> Int { @x + path.x_after(@steps, count) }

pub spec fn Laid.y_after(self, count: Int) -> Int { @y + path.y_after(@steps, count) }

pub spec fn Laid.start(self) -> Pose { Pose { x: @x, y: @y, heading: @steps.first() else 0 } }

// One edge of some outlines, where its piece has been placed.
pub spec fn laid_edge(outlines: [List<Step>], placements: [Placement], number: Int) -> Laid {
  require 0 <= number < 4 * outlines.size, placements.size == outlines.size

  (outline, side, placement) = (outlines[number / 4], number % 4, placements[number / 4])
  (x, y) = (split.x(outline, side), split.y(outline, side))
  Laid {
    x: placement.start.x + path.turned_x(x, y, placement.turns),
    y: placement.start.y + path.turned_y(x, y, placement.turns),
    steps: path.turned(split.edge(outline, side), placement.turns),
  }
}

pub spec fn laid_edges(outlines: [List<Step>], placements: [Placement]) -> [Laid] {
  opaque

  require placements.size == outlines.size
  claim result.size == 4 * outlines.size
  claim every number, laid in result { laid == laid_edge(outlines, placements, number) }

  range_list(0, 4 * outlines.size).map(number => laid_edge(outlines, placements, number))
}

// `other` starts at this edge's end, and runs back along it step for step.
pub spec fn lies_against(edge: Laid, other: Laid) -> Bool {
  other.x == edge.x_after(edge.steps.size)
    and other.y == edge.y_after(edge.steps.size)
    and other.steps == path.backwards(edge.steps)
}

// It's straight, and runs clockwise along the board's rim.
pub spec fn is_on_rim(board: Board, edge: Laid) -> Bool {
  size = edge.steps.size
  size > 0 and path.is_straight(edge.steps) and match edge.steps[0] {
    word.east => edge.y == 0 and 0 <= edge.x <= board.width - size
    word.south => edge.x == board.width and 0 <= edge.y <= board.height - size
    word.west => edge.y == board.height and size <= edge.x <= board.width
    else => edge.x == 0 and size <= edge.y <= board.height
  }
}

// The edges pair off, each lying against its partner, apart from some that are on the rim.
pub spec fn edges_fit(board: Board, edges: [Laid], partners: [Int]) -> Bool {
  partners.size == edges.size and every number, partner in partners {
    if partner < 0 {
      is_on_rim(board, edges[number])
    } else {
      partner < edges.size
        and partners[partner] == number
        and lies_against(edges[number], edges[partner])
    }
  }
}

// No two edges set out the same way from one point.
pub spec fn start_apart(edges: [Laid]) -> Bool {
  every later in 0..edges.size {
    every earlier in 0..later { edges[earlier].start() != edges[later].start() }
  }
}

pub spec fn laid_piece(outline: [Step], placement: Placement) -> Laid {
  Laid { x: placement.start.x, y: placement.start.y, steps: path.turned(outline, placement.turns) }
}

// How many of the first `count` steps cross a square's row, to the right of it. A square is named
// by its top left corner.
pub spec fn Laid.crossings(self, count: Int, x: Int, y: Int) -> Int {
  if count <= 0 or count > @steps.size { return 0 }
  (from, to) = (@y_after(count - 1), @y_after(count))
  @crossings(count - 1, x, y) + Int(from != to and min(from, to) == y and @x_after(count) > x)
}

// Along a row of squares, an outline's crossings go in and out by turns.
pub spec fn Laid.covers(self, x: Int, y: Int) -> Bool { @crossings(@steps.size, x, y) % 2 == 1 }

// How many pieces cover a square.
pub spec fn layers(outlines: [List<Step>], placements: [Placement], x: Int, y: Int) -> Int {
  require placements.size == outlines.size

  range_list(0, outlines.size)
    .count(piece => laid_piece(outlines[piece], placements[piece]).covers(x, y))
}

// Each of the board's squares is in exactly one piece, and no other square is in any.
pub spec fn covers_board(board: Board, outlines: [List<Step>], placements: [Placement]) -> Bool {
  placements.size == outlines.size and every x: Int {
    every y: Int {
      layers(outlines, placements, x, y) == Int(0 <= x < board.width and 0 <= y < board.height)
    }
  }
}
