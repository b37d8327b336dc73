// Where each piece's corners are. Once its edges have mates, that's all there is to know of it.
import ./bundle
import ./piece { Piece, Placement, edges_per_piece }
import ./path
import ./split { Pose }
import ./squares { Squares }
import ./survey
import ./walk { Point }
import ./word { Step }

// Where an edge starts, and its first step.
pub data Corner { point: Point, heading: Step }

pub spec fn Corner.pose(self) -> Pose { Pose { x: @point.x, y: @point.y, heading: @heading } }

pub inline fn Corner.placed(self, placement: Placement) -> Corner {
  Corner { point: placement.locate(@point), heading: word.turned_step(@heading, placement.turns) }
}

// Returns the first step of the way back along the edge that ends here. A corner turns right.
pub inline fn Corner.heading_back(self) -> Step { word.turned_step(@heading, 1) }

// A piece's corners, in clockwise order.
pub type Frame = [Corner; edges_per_piece]

// A square piece's first corner, and its span. The span is 0 for any other piece.
data Square { x: i16, y: i16, span: u16, heading: u8 }

const not_square = Square { x: 0, y: 0, span: 0, heading: 0 }

// The corners of a square of span 1 that starts by heading east.
const unit_xs = [0, 1, 1, 0]
const unit_ys = [0, 0, 1, 1]

// Each piece's frame, measured from the start of its outline.
pub type Frames { squares: List<Square> = [], others: Map<Int, Frame> = Map() }
  claim every piece, _ in @others { piece >= 0 }

spec fn Square.pose(self, side: Int) -> Pose {
  (along, down) =
    (if side == 1 or side == 2 { Int(@span) } else { 0 }, if side >= 2 { Int(@span) } else { 0 })
  Pose {
    x: @x + path.turned_x(along, down, @heading % 4),
    y: @y + path.turned_y(along, down, @heading % 4),
    heading: (@heading + side) % 4,
  }
}

// One of a piece's corners. There's none for an outline that isn't a piece.
pub spec fn Frames.pose(self, piece: Int, side: Int) -> Pose? {
  if not (0 <= piece < @squares.size and 0 <= side < edges_per_piece) { return none }
  if @squares[piece].span != 0 { return @squares[piece].pose(side) }
  frame = @others.get(piece) else return none
  frame[side].pose()
}

// It has the corners of each of these outlines.
pub spec fn Frames.are_of(self, outlines: [List<Step>]) -> Bool {
  @squares.size == outlines.size and every piece, outline in outlines {
    every side in 0..edges_per_piece { @pose(piece, side) == split.pose(outline, side) }
  }
}

// It has all that `earlier` had, and then the corners of one more outline.
spec fn Frames.adds(self, earlier: Frames, outline: [Step]) -> Bool {
  @squares.size == earlier.squares.size + 1 and every piece in 0..@squares.size {
    every side in 0..edges_per_piece {
      @pose(piece, side)
        == if piece < earlier.squares.size {
          earlier.pose(piece, side)
        } else {
          some(split.pose(outline, side))
        }
    }
  }
}

pub fn Frames.new() -> Frames { Frames {} }

pub fn Frames.size(self) -> Size { @squares.size }

pub fn Frames.reserve(edit self, more: Size) { @squares.reserve(more) }

pub inline fn Frames.prefetch(self, piece: Int) { @squares.prefetch(piece) }

pub inline fn Frames.corner(self, piece: Int, side: Int) -> Corner {
  claim if 0 <= side < edges_per_piece { @pose(piece, side) == result.pose() }

  square = @squares[piece]
  if square.span == 0 { return @other(piece)[side] }

  // Turning a square moves each corner's offset from the center on to the next corner.
  heading = (Int(square.heading) + side) % 4
  first = Int(square.heading) % 4
  point = Point {
    x: square.x + Int(square.span) * (unit_xs[heading] - unit_xs[first]),
    y: square.y + Int(square.span) * (unit_ys[heading] - unit_ys[first]),
  }

  Corner { point, heading }
}

// Returns where a piece's corners are once it's been placed.
pub inline fn Frames.placed(self, piece: Int, placement: Placement) -> Frame {
  first = @corner(piece, 0).placed(placement)
  span = Int(@squares[piece].span)
  var corners = [first; edges_per_piece]
  for side in 1..edges_per_piece {
    before = corners[side - 1]
    corners[side] = if span == 0 {
      @other(piece)[side].placed(placement)
    } else {
      Corner {
        point: before.point.plus(Point { x: span, y: 0 }.turned(before.heading)),
        heading: word.turned_step(before.heading, 1),
      }
    }
  }

  corners
}

fn Frames.other(self, piece: Int) -> Frame {
  @others.get(piece) else panic("a piece that isn't square has a frame of its own")
}

pub fn Frames.add(edit self, piece: Piece) {
  claim @adds(old self, piece.outline.steps())

  corners = piece.edges.map(edge => Corner { point: edge.start, heading: edge.heading() })
  @others[@size()] = [corners[0], corners[1], corners[2], corners[3]]
  @squares.push(not_square)
}

// Holds the place of an outline that isn't a piece. It has no frame to ask for.
pub fn Frames.skip(edit self) { @squares.push(not_square) }

pub inline fn Frames.add_square(
  edit self,
  found: Squares,
  track: Int,
  outline: ProofOnly<List<Step>>,
) {
  require 0 <= track < bundle.tracks
  proved require found.describes(track, outline)
  claim @adds(old self, outline)

  proof squares.square_has_corners(outline, found.spans[track], 0)
  proof squares.square_has_corners(outline, found.spans[track], 1)
  proof squares.square_has_corners(outline, found.spans[track], 2)
  @squares.push(Square {
    x: found.xs[track],
    y: found.ys[track],
    span: u16(found.spans[track]),
    heading: u8(found.headings[track]),
  })
}

pub fn Frames.append(edit self, take more: Frames) {
  claim @size() == (old self).size() + more.size()
  claim every piece in 0..@size() {
    every side in 0..edges_per_piece {
      spec given = if piece < (old self).size() {
        (old self).pose(piece, side)
      } else {
        more.pose(piece - (old self).size(), side)
      }

      given is none or @pose(piece, side) == given
    }
  }

  first = @size()
  for piece, frame in more.others {
    invariant every other in 0..first { @others.get(other) == (old @others).get(other) }
    invariant every other, moved in more.others {
      _rest.has(other) or @others.get(first + other) == moved
    }

    @others[first + piece] = frame
  }

  @squares.extend(more.squares)
}
