// Lemmas about a piece's corners and edges.
part of split

spec fn corners_before(steps: [Step], end: Int) -> [Int] {
  decreases end
  claim path.lists_corners(result, steps, end)

  if end <= 0 { return [] }
  earlier = corners_before(steps, end - 1)
  if path.is_corner(steps, end - 1) { earlier + [end - 1] } else { earlier }
}

pub proof fn these_are_the_corners(outline: [Step], found: [Int]) {
  require path.lists_corners(found, laps(outline), outline.size + shoulder)
  claim found == corners(outline)
}

pub proof fn edge_is_slice(outline: [Step], side: Int) {
  require corners(outline).size == 4, 0 <= side < 4

  spec start = corner(outline, side)
  spec end = corner(outline, side + 1)
  claim shoulder <= corner(outline, 0) <= outline.size
  claim shoulder <= start < end <= 2 * outline.size
  claim edge(outline, side) == laps(outline)[start..end]
  claim heading(outline, side) == laps(outline)[start]
}

pub proof fn turns_right(outline: [Step], side: Int) {
  require corners(outline).size == 4, 0 <= side < 4

  spec steps = edge(outline, side)
  claim steps.size > 0 and steps[0] == heading(outline, side)
  claim heading(outline, (side + 1) % 4) == (steps[steps.size - 1] + 1) % 4
}

pub proof fn one_lap_later(outline: [Step], at: Int) {
  require 0 <= at <= outline.size

  spec size = outline.size
  spec both = laps(outline)
  claim path.x_after(both, size + at) == path.x_after(both, at) + path.x_after(outline, size)
  claim path.y_after(both, size + at) == path.y_after(both, at) + path.y_after(outline, size)
  claim if path.closes(outline) {
    path.area_after(both, size + at) == path.area_after(both, at) + path.area(outline)
  }
}

pub proof fn first_corner(outline: [Step]) {
  require corners(outline).size == 4

  spec first = corner(outline, 0)
  claim 0 <= first <= outline.size
  claim x(outline, 0) == path.x_after(laps(outline)[0..first], first)
  claim y(outline, 0) == path.y_after(laps(outline)[0..first], first)
}
