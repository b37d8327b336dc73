// The classic pattern: which way each knob faces, which way it should, and how it's flipped. The
// edges all head east.
import parallel
import ./chain { Chain }
import ./edges
import ./grid { Grid }
import ./path
import ./piece { edges_per_piece }
import ./shelf { Shelf }
import ./walk
import ./word { Step, Turns, east, north, south, west }

part proofs/facing

table Facing | heading: Step {
  north      | word.north
  south      | word.south
}

// How far the first `count` steps lead in one direction.
spec fn reach(steps: [Step], heading: Step, count: Int) -> Int {
  spec (x, y) = (path.x_after(steps, count), path.y_after(steps, count))
  if heading == east { x } else if heading == south { y } else if heading == west { -x } else { -y }
}

// A knob faces the side on which its edge gets farthest from the line between its corners.
spec fn faces(steps: [Step], heading: Step) -> Bool {
  opaque
  reach(steps, heading, steps.size) == 0
    and any tip in 0..steps.size + 1 { is_tip(steps, heading, tip) }
}

spec fn is_tip(steps: [Step], heading: Step, tip: Int) -> Bool {
  every at in 0..steps.size + 1 { reach(steps, heading, tip) > -reach(steps, heading, at) }
}

fn of(edge: Chain) -> Facing {
  claim faces(edge.steps(), result.heading)

  spec steps = edge.steps()
  var y = 0, top = 0, bottom = 0
  for at in 0..edge.size {
    invariant y == path.y_after(steps, at) and spans(steps, at, top, bottom)

    y += walk.y_change(edge.step(at))
    (top, bottom) = (min(top, y), max(bottom, y))
  }

  // The control points in src/knob.stet take a knob over a sixth of the span out, and keep the
  // other side within a tenth.
  if y != 0 or -top == bottom { panic("an edge has a knob on one side of its line") }
  if -top > bottom { :north } else { :south }
}

// Pieces on the top left piece's color of a chessboard have knobs at their left and right, and
// sockets at their top and bottom. The others are the other way about.
spec fn has_classic_piece(grid: Grid, drawn: Shelf, column: Int, row: Int) -> Bool {
  spec is_first = column % 2 == row % 2
  (row == 0 or faces(grid.side(drawn, column, row, 0), if is_first { south } else { north }))
    and (column == grid.columns - 1
      or faces(grid.side(drawn, column, row, 1), if is_first { east } else { west }))
    and (row == grid.rows - 1
      or faces(grid.side(drawn, column, row, 2), if is_first { north } else { south }))
    and (column == 0 or faces(grid.side(drawn, column, row, 3), if is_first { west } else { east }))
}

pub spec fn is_classic(grid: Grid, drawn: Shelf) -> Bool {
  every row in 0..grid.rows {
    every column in 0..grid.columns { has_classic_piece(grid, drawn, column, row) }
  }
}

// Flips those of a grid's edges that aren't in the classic pattern.
pub fn make_classic(grid: Grid, edit drawn: Shelf) {
  proved require grid.interior_count() <= drawn.size
  proved require edges.are_distinct(drawn, grid.interior_count())
  claim is_classic(grid, drawn)
  claim drawn.size == old drawn.size and edges.are_distinct(drawn, grid.interior_count())
  claim every number in 0..drawn.size {
    drawn.steps(number) == once_arranged(old drawn, facings(grid), number)
  }

  wanted = List.filled_by(grid.interior_edges(), number => classic_facing(grid, number))
  prove wanted == facings(grid)
  arrange(edit drawn, wanted)
  prove every row in 0..grid.rows {
    every column in 0..grid.columns { has_classic_piece(grid, drawn, column, row) }
  } by {
    piece_is_classic(grid, drawn, column, row)
  }
}

// Returns the way that an interior edge faces in the classic pattern. It's the bottom or right edge
// of some piece, and facing north gives that piece a socket at its bottom, or a knob at its right.
fn classic_facing(grid: Grid, number: Int) -> Facing {
  claim result == facing_of(grid, number)

  (at, per_row) = if number < grid.horizontal_edges() {
    (number, grid.columns)
  } else {
    (number - grid.horizontal_edges(), grid.columns - 1)
  }

  (column, row) = (at % per_row, at / per_row)
  if (column + row) % 2 == 0 { :north } else { :south }
}

spec fn are_alike(one: [Step], other: [Step]) -> Bool {
  path.key(one) == path.key(other) or path.mate_key(one) == path.key(other)
}

spec fn is_right(drawn: Shelf, wanted: [Facing], number: Int) -> Bool {
  0 <= number < wanted.size and faces(drawn.steps(number), wanted[number].heading)
}

spec fn is_like_one_that_stays(steps: [Step], drawn: Shelf, wanted: [Facing]) -> Bool {
  any other in 0..wanted.size {
    is_right(drawn, wanted, other) and are_alike(steps, drawn.steps(other))
  }
}

// What becomes of an edge.
pub spec fn once_arranged(drawn: Shelf, wanted: [Facing], number: Int) -> [Step] {
  opaque

  claim result.size == drawn.steps(number).size

  spec steps = drawn.steps(number)
  if number >= wanted.size or is_right(drawn, wanted, number) {
    steps
  } else if is_like_one_that_stays(path.mirrored(steps), drawn, wanted) {
    path.turned(path.backwards(steps), 2)
  } else {
    path.mirrored(steps)
  }
}

// Flips each of the first edges on a shelf that doesn't face the way that's wanted.
fn arrange(edit drawn: Shelf, wanted: [Facing]) {
  proved require wanted.size <= drawn.size and edges.are_distinct(drawn, wanted.size)
  claim drawn.size == old drawn.size and edges.are_distinct(drawn, wanted.size)
  claim every number, side in wanted { faces(drawn.steps(number), side.heading) }
  claim every number in 0..drawn.size {
    drawn.steps(number) == once_arranged(old drawn, wanted, number)
  }

  spec given = drawn
  stays = parallel.filled_by(wanted.size, number => is_facing(drawn, number, wanted[number]))
  var kept = Set<Chain>()
  for number in 0..wanted.size {
    invariant has_keys(kept, given, wanted, number)

    if stays[number] { kept.put(drawn.chain(number).key()) }
  }

  for number in 0..wanted.size {
    invariant drawn.size == given.size and every at in 0..drawn.size {
      drawn.steps(at)
        == if at < number { once_arranged(given, wanted, at) } else { given.steps(at) }
    }

    if not stays[number] { drawn.put(number, flipped(drawn.chain(number), kept)) }
    prove drawn.steps(number) == once_arranged(given, wanted, number) by {
      unfold once_arranged(given, wanted, number)
    }
  }

  prove every number, side in wanted { faces(drawn.steps(number), side.heading) } by {
    faces_as_wanted(given, wanted, number)
  }

  proof stay_distinct(given, wanted, drawn)
}

fn is_facing(drawn: Shelf, number: Int, side: Facing) -> Bool {
  spec steps = drawn.steps(number)
  claim result == faces(steps, side.heading)
  claim faces(steps, north) or faces(steps, south)

  of(drawn.chain(number)) == side
}

// Returns an edge's mirror image, unless that's like an edge whose key is in `kept`, and so would
// have two mates. The edge then gets a half turn instead, which leaves it its own pattern. No other
// edge is mirrored into that, since the only one that could be is the one that's kept.
fn flipped(edge: Chain, kept: Set<Chain>) -> Chain {
  spec mirrored = path.mirrored(edge.steps())
  claim result.steps()
    == if has_steps(kept, path.key(mirrored)) or has_steps(kept, path.mate_key(mirrored)) {
      path.turned(path.backwards(edge.steps()), 2)
    } else {
      mirrored
    }

  image = edge.mirrored()
  if is_in(kept, image.key()) or is_in(kept, image.mate_key()) {
    edge.backwards().turned(2)
  } else {
    image
  }
}

fn is_in(kept: Set<Chain>, key: Chain) -> Bool {
  claim result == has_steps(kept, key.steps())

  prove every other in kept { (other == key) == (other.steps() == key.steps()) } by {
    chain.equal_by_steps(other, key)
  }

  kept.has(key)
}
