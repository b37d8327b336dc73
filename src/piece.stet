// A piece is an outline that has been checked, and split into edges at its corners.
import ./chain { Chain }
import ./path
import ./shape
import ./split
import ./walk { Point, origin }
import ./word { Step, Turns, shoulder }

pub const edges_per_piece = 4

// A part of an outline, from one corner to the next.
pub data Edge { start: Point, end: Point, chain: Chain } where chain.size > 0

pub fn Edge.heading(self) -> Step { @chain.step(0) }

pub fn Edge.is_straight(self) -> Bool {
  claim result == path.is_straight(@chain.steps())

  straight = Chain.straight(@heading(), @chain.size)
  proof chain.equal_by_steps(@chain, straight)
  @chain == straight
}

spec fn Edge.is_side_of(self, outline: [Step], side: Int) -> Bool {
  @chain.steps() == split.edge(outline, side)
    and @start.x == split.x(outline, side)
    and @start.y == split.y(outline, side)
}

// How a piece lies: it's turned around the start of its outline, which is then put at `start`.
pub data Placement { start: Point, turns: Turns }

pub fn Placement.locate(self, point: Point) -> Point { @start.plus(point.turned(@turns)) }

// The edges are in clockwise order, and their points are measured from the start of the outline.
pub type Piece {
  pub readonly outline: Chain,
  pub readonly area: Int,
  pub readonly edges: List<Edge>,
}
  // The outline closes without meeting itself, and `area` is what walking it step by step encloses.
  claim split.is_piece(@outline.steps())
  claim @area == path.area(@outline.steps())
  claim @edges.size == edges_per_piece
  claim every side, edge in @edges { edge.is_side_of(@outline.steps(), side) }

// Why an outline isn't a piece.
pub table Flaw     | message: Str {
  open             | "doesn't close"
  meets_itself     | "crosses or touches itself"
  not_clockwise    | "doesn't run clockwise around an area"
  not_four_corners | "doesn't have four corners"
}

pub fn Piece.of(outline: Chain) -> Piece {
  require outline.size <= shape.max_steps
  claim if succeeds { result.outline == outline }
  claim succeeds == split.is_piece(outline.steps())

  whole = walk.measure(outline)
  if whole.end != origin { fail Flaw.open }
  if shape.meets_itself(outline) { fail Flaw.meets_itself }
  if whole.area <= 0 { fail Flaw.not_clockwise }

  // An outline may start anywhere, so a corner or an edge can span its start. On two laps of it,
  // each of them is in one piece somewhere.
  laps = outline.joined(outline)
  corners = shape.corners(laps).filter(corner => corner < shoulder + outline.size)
  spec steps = outline.steps()
  proof split.these_are_the_corners(steps, corners)
  if corners.size != edges_per_piece { fail Flaw.not_four_corners }

  proof split.first_corner(steps)
  var edges = List<Edge>(), start = walk.measure(laps.slice(0, corners[0])).end
  for side, corner in corners {
    invariant start.x == split.x(steps, side % 4) and start.y == split.y(steps, side % 4)

    proof split.edges_join(steps, side)
    next_corner = if side + 1 < corners.size {
      corners[side + 1]
    } else {
      corners[0] + outline.size
    }

    chain = laps.slice(corner, next_corner)
    end = start.plus(walk.measure(chain).end)
    edges.push(Edge { start, end, chain })
    start = end
  }

  Piece { outline, area: whole.area, edges }
}
