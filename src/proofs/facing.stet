// Words and lemmas for the proofs about which way knobs face.
part of facing

// The first `count` steps go as far north as `top` and as far south as `bottom`, and no farther.
spec fn spans(steps: [Step], count: Int, top: Int, bottom: Int) -> Bool {
  (every at in 0..count + 1 { top <= path.y_after(steps, at) <= bottom })
    and (any at in 0..count + 1 { path.y_after(steps, at) == top })
    and (any at in 0..count + 1 { path.y_after(steps, at) == bottom })
}

proof fn faces_when_turned(steps: [Step], heading: Step, turns: Turns) {
  spec (other, turned) = (path.turned(steps, turns), word.turned_step(heading, turns))
  claim if faces(steps, heading) { faces(other, turned) }

  prove every at in 0..steps.size + 1 { reach(other, turned, at) == reach(steps, heading, at) }
}

proof fn faces_when_backwards(steps: [Step], heading: Step) {
  spec other = path.backwards(steps)
  claim if faces(steps, heading) { faces(other, heading) }

  prove every at in 0..steps.size + 1 {
    reach(other, heading, at)
      == reach(steps, heading, steps.size - at) - reach(steps, heading, steps.size)
  }
}

proof fn faces_when_mirrored(steps: [Step], heading: Step) {
  require heading == north or heading == south

  spec (other, opposite) = (path.mirrored(steps), word.opposite(heading))
  claim if faces(steps, heading) { faces(other, opposite) }

  prove every at in 0..steps.size + 1 { reach(other, opposite, at) == reach(steps, heading, at) }
}

proof fn faces_as_wanted(drawn: Shelf, wanted: [Facing], number: Int) {
  require 0 <= number < wanted.size

  spec (steps, heading) = (drawn.steps(number), wanted[number].heading)

  require faces(steps, north) or faces(steps, south)

  claim faces(once_arranged(drawn, wanted, number), heading)

  faces_when_mirrored(steps, word.opposite(heading))
  faces_when_backwards(steps, word.opposite(heading))
  faces_when_turned(path.backwards(steps), word.opposite(heading), 2)
}

spec fn has_steps(kept: Set<Chain>, steps: [Step]) -> Bool {
  any key in kept { key.steps() == steps }
}

// The set has just the keys of the edges that stay, among the first `count`.
spec fn has_keys(kept: Set<Chain>, drawn: Shelf, wanted: [Facing], count: Int) -> Bool {
  (every number in 0..count {
    if is_right(drawn, wanted, number) { has_steps(kept, path.key(drawn.steps(number))) }
  })
    and every key in kept {
      any number in 0..count {
        is_right(drawn, wanted, number) and key.steps() == path.key(drawn.steps(number))
      }
    }
}

proof fn key_when_mirrored(steps: [Step]) {
  claim path.key(path.mirrored(steps)) == path.mirrored(path.key(steps))
}

proof fn key_when_turned(steps: [Step], turns: Turns) {
  claim path.key(path.turned(steps, turns)) == path.key(steps)
}

proof fn backwards_when_flipped(steps: [Step]) {
  claim path.backwards(path.mirrored(steps)) == path.mirrored(path.backwards(steps))
  claim path.backwards(path.turned(path.backwards(steps), 2)) == path.turned(steps, 2)
}

proof fn keys_when_flipped(steps: [Step]) {
  spec (image, turned) = (path.mirrored(steps), path.turned(path.backwards(steps), 2))
  claim path.key(image) == path.mirrored(path.key(steps))
  claim path.mate_key(image) == path.mirrored(path.mate_key(steps))
  claim path.key(turned) == path.mate_key(steps) and path.mate_key(turned) == path.key(steps)
  claim path.mirrored(image) == steps

  backwards_when_flipped(steps)
  key_when_mirrored(steps)
  key_when_turned(steps, 2)
}

proof fn alike_both_ways(one: [Step], other: [Step]) {
  claim (path.key(one) == path.key(other)) == (path.mate_key(one) == path.mate_key(other))
  claim (path.key(one) == path.mate_key(other)) == (path.mate_key(one) == path.key(other))

  path.keys_of_keys(one)
  path.keys_of_keys(other)
}

proof fn alike_when_mirrored(one: [Step], other: [Step]) {
  claim are_alike(path.mirrored(one), other) == are_alike(one, path.mirrored(other))
  claim (path.key(path.mirrored(one)) == path.key(path.mirrored(other)))
    == (path.key(one) == path.key(other))
  claim (path.key(path.mirrored(one)) == path.mate_key(path.mirrored(other)))
    == (path.key(one) == path.mate_key(other))

  keys_when_flipped(one)
  keys_when_flipped(other)
  keys_when_flipped(path.key(one))
  keys_when_flipped(path.key(other))
  keys_when_flipped(path.mate_key(one))
  keys_when_flipped(path.mate_key(other))
}

// If one edge's mirror image is like an edge that stays, the only edge whose image is like the
// first is that one.
proof fn only_mirrors_what_stays(drawn: Shelf, wanted: [Facing], turned: Int, other: Int) {
  require edges.are_distinct(drawn, wanted.size),
    0 <= turned < wanted.size,
    0 <= other < wanted.size

  spec (image, steps) = (path.mirrored(drawn.steps(turned)), drawn.steps(other))
  claim if is_like_one_that_stays(image, drawn, wanted)
      and are_alike(path.mirrored(steps), drawn.steps(turned)) {
    is_right(drawn, wanted, other)
  }

  alike_when_mirrored(steps, drawn.steps(turned))
  alike_both_ways(steps, image)
  prove every twin in 0..wanted.size {
    if are_alike(image, drawn.steps(twin)) and are_alike(steps, image) { twin == other }
  } by {
    edges.distinct_from_both_sides(drawn, wanted.size, twin, other)
  }
}

proof fn pair_stays_distinct(drawn: Shelf, wanted: [Facing], first: Int, second: Int) {
  require edges.are_distinct(drawn, wanted.size),
    0 <= first < wanted.size,
    0 <= second < wanted.size

  spec (one, other) = (once_arranged(drawn, wanted, first), once_arranged(drawn, wanted, second))
  claim first == second or path.key(one) != path.key(other)
  claim path.key(one) != path.mate_key(other)

  spec (was_one, was_other) = (drawn.steps(first), drawn.steps(second))
  edges.distinct_from_both_sides(drawn, wanted.size, first, second)
  keys_when_flipped(was_one)
  keys_when_flipped(was_other)
  alike_when_mirrored(was_one, was_other)
  alike_both_ways(was_one, was_other)
  alike_both_ways(one, other)
  only_mirrors_what_stays(drawn, wanted, first, second)
  only_mirrors_what_stays(drawn, wanted, second, first)
}

proof fn stay_distinct(drawn: Shelf, wanted: [Facing], made: Shelf) {
  require edges.are_distinct(drawn, wanted.size)
  require every number in 0..wanted.size {
    made.steps(number) == once_arranged(drawn, wanted, number)
  }

  claim edges.are_distinct(made, wanted.size)

  prove every later in 0..wanted.size {
    every earlier in 0..later + 1 {
      spec (one, other) = (made.steps(earlier), made.steps(later))
      (earlier == later or path.key(one) != path.key(other))
        and path.key(one) != path.mate_key(path.key(other))
    }
  } by {
    pair_stays_distinct(drawn, wanted, earlier, later)
    path.keys_of_keys(made.steps(later))
  }
}

spec fn facing_of(grid: Grid, number: Int) -> Facing {
  opaque
  spec vertical = number - grid.columns * (grid.rows - 1)
  spec diagonal = if vertical < 0 {
    number % grid.columns + number / grid.columns
  } else if grid.columns > 1 {
    vertical % (grid.columns - 1) + vertical / (grid.columns - 1)
  } else {
    0
  }

  if diagonal % 2 == 0 { :north } else { :south }
}

pub spec fn facings(grid: Grid) -> [Facing] {
  range_list(0, grid.interior_count()).map(number => facing_of(grid, number))
}

proof fn faces_above(grid: Grid, column: Int, row: Int) {
  require grid.has(column, row), row > 0

  spec number = grid.edge_above(column, row)
  claim 0 <= number < grid.interior_count()
    and (facing_of(grid, number) is :south) == (column % 2 == row % 2)
}

proof fn faces_left_of(grid: Grid, column: Int, row: Int) {
  require grid.has(column, row), column > 0

  spec number = grid.edge_left_of(column, row)
  claim 0 <= number < grid.interior_count()
    and (facing_of(grid, number) is :south) == (column % 2 == row % 2)
}

proof fn side_faces(grid: Grid, drawn: Shelf, column: Int, row: Int, side: Int, heading: Step) {
  require 0 <= side < edges_per_piece

  spec steps = drawn.steps(grid.edge_of(column, row, side))

  require faces(steps, heading)

  claim faces(grid.side(drawn, column, row, side), word.turned_step(heading, side % 2))

  faces_when_turned(steps, heading, 1)
  faces_when_backwards(steps, heading)
}

proof fn piece_is_classic(grid: Grid, drawn: Shelf, column: Int, row: Int) {
  require grid.has(column, row)
  require every number in 0..grid.interior_count() {
    faces(drawn.steps(number), facing_of(grid, number).heading)
  }

  claim has_classic_piece(grid, drawn, column, row)

  spec first: Step = if column % 2 == row % 2 { south } else { north }

  // The top is the edge above this cell.
  if row > 0 {
    faces_above(grid, column, row)
    side_faces(grid, drawn, column, row, 0, first)
  }

  // The right is the edge to the left of the next cell, which has the other color.
  if column + 1 < grid.columns {
    faces_left_of(grid, column + 1, row)
    side_faces(grid, drawn, column, row, 1, word.opposite(first))
  }

  // The bottom is the edge above the cell below, which has the other color too.
  if row + 1 < grid.rows {
    faces_above(grid, column, row + 1)
    side_faces(grid, drawn, column, row, 2, word.opposite(first))
  }

  // The left is the edge to the left of this cell.
  if column > 0 {
    faces_left_of(grid, column, row)
    side_faces(grid, drawn, column, row, 3, first)
  }
}
