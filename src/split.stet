// What a piece's corners and edges are, in terms of its outline's steps. Only claims use these.
import ./path
import ./word { Step, shoulder }

part proofs/split

// An outline may start anywhere, so a corner or an edge can span its start. On two laps of it, each
// of them is in one piece somewhere.
pub spec fn laps(outline: [Step]) -> [Step] { outline + outline }

// Each corner's first position on the two laps, in order.
pub spec fn corners(outline: [Step]) -> [Int] {
  opaque

  claim path.lists_corners(result, laps(outline), outline.size + shoulder)

  corners_before(laps(outline), outline.size + shoulder)
}

pub spec fn is_piece(outline: [Step]) -> Bool {
  path.closes(outline)
    and not path.meets_itself(outline)
    and path.area(outline) > 0
    and corners(outline).size == 4
}

// Where one side starts on the two laps. Side 4 is the first again, a lap later.
pub spec fn corner(outline: [Step], side: Int) -> Int {
  found = corners(outline)
  if found.size != 4 { return 0 }
  if 0 <= side < 4 { found[side] } else { found[0] + outline.size }
}

// The steps from one corner to the next.
pub spec fn edge(outline: [Step], side: Int) -> [Step] {
  opaque
  (start, end) = (corner(outline, side), corner(outline, side + 1))
  if 0 <= start <= end <= 2 * outline.size { laps(outline)[start..end] } else { [] }
}

// The edges of some outlines are numbered piece by piece.
pub spec fn key(outlines: [List<Step>], number: Int) -> [Step] {
  require 0 <= number < 4 * outlines.size

  path.key(edge(outlines[number / 4], number % 4))
}

pub spec fn are_keys(keys: [List<Step>], outlines: [List<Step>]) -> Bool {
  keys.size == 4 * outlines.size and every number, given in keys { given == key(outlines, number) }
}

// Where a side starts, measured from the start of the outline, and its first step.
pub spec fn x(outline: [Step], side: Int) -> Int {
  opaque
  path.x_after(laps(outline), corner(outline, side))
}

pub spec fn y(outline: [Step], side: Int) -> Int {
  opaque
  path.y_after(laps(outline), corner(outline, side))
}

pub spec fn heading(outline: [Step], side: Int) -> Step {
  opaque
  edge(outline, side).first() else 0
}

pub spec data Pose { x: Int, y: Int, heading: Int }

pub spec fn pose(outline: [Step], side: Int) -> Pose {
  Pose { x: x(outline, side), y: y(outline, side), heading: heading(outline, side) }
}

// A piece's four edges are its whole outline, from its first corner round.
pub proof fn edges_make_up_outline(outline: [Step]) {
  require corners(outline).size == 4
  claim 0 <= corner(outline, 0) <= outline.size
  claim edge(outline, 0) + edge(outline, 1) + edge(outline, 2) + edge(outline, 3)
    == path.restarted(outline, corner(outline, 0))
}

// Each edge ends where the next one starts, and that turns right.
pub proof fn edges_join(outline: [Step], side: Int) {
  require is_piece(outline), 0 <= side < 4

  spec steps = edge(outline, side)
  spec next = (side + 1) % 4
  claim steps.size > 0 and steps[0] == heading(outline, side)
  claim heading(outline, next) == (steps[steps.size - 1] + 1) % 4
  claim x(outline, next) == x(outline, side) + path.x_after(steps, steps.size)
  claim y(outline, next) == y(outline, side) + path.y_after(steps, steps.size)

  edge_is_slice(outline, side)
  path.moves_alike(laps(outline), corner(outline, side), steps, steps.size, 0)
  one_lap_later(outline, corner(outline, 0))
}
