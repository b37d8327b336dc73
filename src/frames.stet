// Where each piece's corners are. Once its edges have mates, that's all there is to know of it.
import ./piece { Piece, Placement, edges_per_piece }
import ./squares { Squares }
import ./walk { Point }
import ./word { Step }

// Where an edge starts, and its first step.
pub data Corner { point: Point, heading: Step }

pub inline fn Corner.placed(self, placement: Placement) -> Corner {
  Corner { point: placement.locate(@point), heading: word.turned_step(@heading, placement.turns) }
}

// Returns the first step of the way back along the edge that ends here. A corner turns right.
pub inline fn Corner.heading_back(self) -> Step { word.turned_step(@heading, 1) }

// A piece's corners, in clockwise order.
pub type Frame = [Corner; edges_per_piece]

// A square piece's first corner, and its span. The span is 0 for any other piece.
data Square { x: i16, y: i16, span: u16, heading: u8 }

const not_square = Square { x: 0, y: 0, span: 0, heading: 0 }

// The corners of a square of span 1 that starts by heading east.
const unit_xs = [0, 1, 1, 0]
const unit_ys = [0, 0, 1, 1]

// Each piece's frame, measured from the start of its outline.
pub type Frames { squares: List<Square> = [], others: Map<Int, Frame> = Map() }

pub fn Frames.new() -> Frames { Frames {} }

pub fn Frames.size(self) -> Size { @squares.size }

pub fn Frames.reserve(edit self, more: Size) { @squares.reserve(more) }

pub inline fn Frames.prefetch(self, piece: Int) { @squares.prefetch(piece) }

pub inline fn Frames.corner(self, piece: Int, side: Int) -> Corner {
  square = @squares[piece]
  if square.span == 0 { return @other(piece)[side] }

  // Turning a square moves each corner's offset from the center on to the next corner.
  heading = (Int(square.heading) + side) % 4
  first = Int(square.heading) % 4
  point = Point {
    x: square.x + Int(square.span) * (unit_xs[heading] - unit_xs[first]),
    y: square.y + Int(square.span) * (unit_ys[heading] - unit_ys[first]),
  }

  Corner { point, heading }
}

// Returns where a piece's corners are once it's been placed.
pub inline fn Frames.placed(self, piece: Int, placement: Placement) -> Frame {
  first = @corner(piece, 0).placed(placement)
  span = Int(@squares[piece].span)
  var corners = [first; edges_per_piece]
  for side in 1..edges_per_piece {
    before = corners[side - 1]
    corners[side] = if span == 0 {
      @other(piece)[side].placed(placement)
    } else {
      Corner {
        point: before.point.plus(Point { x: span, y: 0 }.turned(before.heading)),
        heading: word.turned_step(before.heading, 1),
      }
    }
  }

  corners
}

fn Frames.other(self, piece: Int) -> Frame {
  @others.get(piece) else panic("a piece that isn't square has a frame of its own")
}

pub fn Frames.add(edit self, piece: Piece) {
  corners = piece.edges.map(edge => Corner { point: edge.start, heading: edge.heading() })
  @others[@size()] = [corners[0], corners[1], corners[2], corners[3]]
  @squares.push(not_square)
}

// Holds the place of an outline that isn't a piece. It has no frame to ask for.
pub fn Frames.skip(edit self) { @squares.push(not_square) }

pub inline fn Frames.add_square(edit self, found: Squares, track: Int) {
  @squares.push(Square {
    x: found.xs[track],
    y: found.ys[track],
    span: u16(found.spans[track]),
    heading: u8(found.headings[track]),
  })
}

pub fn Frames.append(edit self, take more: Frames) {
  for piece, frame in more.others { @others[@size() + piece] = frame }
  @squares.extend(more.squares)
}
