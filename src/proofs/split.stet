part of split

spec fn corners_before(steps: [Step], end: Int) -> [Int] {
  decreases end
  claim path.lists_corners(result, steps, end)

  if end <= 0 { return [] }
  earlier = corners_before(steps, end - 1)
  if path.is_corner(steps, end - 1) { earlier + [end - 1] } else { earlier }
}

proof fn only_one_list(first: [Int], second: [Int], count: Int) {
  require 0 <= count <= first.size
  require every item in first { second.has(item) }
  require every item in second { first.has(item) }
  require path.is_rising(first), path.is_rising(second)
  decreases count
  claim count <= second.size and every at in 0..count { first[at] == second[at] }

  if count > 0 {
    only_one_list(first, second, count - 1)
    prove second.has(first[count - 1])
    prove count <= second.size
    prove first.has(second[count - 1])
  }
}

pub proof fn these_are_the_corners(outline: [Step], found: [Int]) {
  require path.lists_corners(found, laps(outline), outline.size + shoulder)
  claim found == corners(outline)

  only_one_list(found, corners(outline), found.size)
  only_one_list(corners(outline), found, corners(outline).size)
}

pub proof fn edge_is_slice(outline: [Step], side: Int) {
  require corners(outline).size == 4, 0 <= side < 4

  spec start = corner(outline, side)
  spec end = corner(outline, side + 1)
  claim shoulder <= corner(outline, 0) <= outline.size
  claim shoulder <= start < end <= 2 * outline.size
  claim edge(outline, side) == laps(outline)[start..end]
  claim heading(outline, side) == laps(outline)[start]

  spec found = corners(outline)
  prove shoulder <= found[0] < found[1] < found[2] < found[3] < outline.size + shoulder
  unfold edge(outline, side)
  unfold heading(outline, side)
}

pub proof fn turns_right(outline: [Step], side: Int) {
  require corners(outline).size == 4, 0 <= side < 4

  spec steps = edge(outline, side)
  claim steps.size > 0 and steps[0] == heading(outline, side)
  claim heading(outline, (side + 1) % 4) == (steps[steps.size - 1] + 1) % 4

  edge_is_slice(outline, side)
  edge_is_slice(outline, (side + 1) % 4)
  prove path.is_corner(laps(outline), corners(outline)[(side + 1) % 4])
  cases side
}

pub proof fn one_lap_later(outline: [Step], at: Int) {
  require 0 <= at <= outline.size

  spec size = outline.size
  spec both = laps(outline)
  claim path.x_after(both, size + at) == path.x_after(both, at) + path.x_after(outline, size)
  claim path.y_after(both, size + at) == path.y_after(both, at) + path.y_after(outline, size)
  claim if path.closes(outline) {
    path.area_after(both, size + at) == path.area_after(both, at) + path.area(outline)
  }

  path.moves_alike(both, 0, outline, size, 0)
  path.moves_alike(both, 0, outline, at, 0)
  path.moves_alike(both, size, outline, at, 0)
  path.sweeps_alike(both, 0, outline, size, 0)
  path.sweeps_alike(both, 0, outline, at, 0)
  path.sweeps_alike(both, size, outline, at, 0)
}

pub proof fn first_corner(outline: [Step]) {
  require corners(outline).size == 4

  spec first = corner(outline, 0)
  claim 0 <= first <= outline.size
  claim x(outline, 0) == path.x_after(laps(outline)[0..first], first)
  claim y(outline, 0) == path.y_after(laps(outline)[0..first], first)

  edge_is_slice(outline, 0)
  path.moves_alike(laps(outline), 0, laps(outline)[0..first], first, 0)
  unfold x(outline, 0)
  unfold y(outline, 0)
}

pub proof fn corners_are_apart(outline: [Step], earlier: Int, later: Int) {
  require corners(outline).size == 4, 0 <= earlier < later < 4
  claim 0 < corner(outline, later) - corner(outline, earlier) < outline.size
}
