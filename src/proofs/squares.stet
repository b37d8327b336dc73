// Why four tame edges make an outline that closes, doesn't meet itself, and has their area.
part of squares

spec fn key_of(outline: [Step], side: Int) -> [Step] { path.key(split.edge(outline, side)) }

// What the first `count` edges add to a plain square's area.
spec fn area_of_edges(outline: [Step], count: Int) -> Int {
  if count <= 0 {
    0
  } else {
    area_of_edges(outline, count - 1) + path.area(key_of(outline, count - 1))
  }
}

// The two laps follow each edge's key, turned to that edge's heading.
proof fn follows_key(outline: [Step], side: Int, count: Int) {
  require split.corners(outline).size == 4, 0 <= side < 4, 0 <= count <= key_of(outline, side).size

  spec laps = split.laps(outline)
  spec start = split.corner(outline, side)
  spec heading = split.heading(outline, side)
  spec (x, y) =
    (path.x_after(key_of(outline, side), count), path.y_after(key_of(outline, side), count))
  claim key_of(outline, side).size == split.corner(outline, side + 1) - start
  claim path.follows(laps, start, key_of(outline, side), count, heading)
  claim path.x_after(laps, start + count)
    == path.x_after(laps, start) + path.turned_x(x, y, heading)
  claim path.y_after(laps, start + count)
    == path.y_after(laps, start) + path.turned_y(x, y, heading)
}

// One side of a square goes `span` steps along its heading, and the next turns right.
proof fn side_goes_on(outline: [Step], span: Int, side: Int) {
  require is_square(outline, span), 0 <= side < 4

  spec laps = split.laps(outline)
  spec (start, end) = (split.corner(outline, side), split.corner(outline, side + 1))
  spec heading = split.heading(outline, side)
  claim split.heading(outline, (side + 1) % 4) == (heading + 1) % 4
  claim path.x_after(laps, end) == path.x_after(laps, start) + path.turned_x(span, 0, heading)
  claim path.y_after(laps, end) == path.y_after(laps, start) + path.turned_y(span, 0, heading)
  claim path.area_after(laps, end)
    == path.area_after(laps, start)
      + path.x_after(laps, start) * path.turned_y(span, 0, heading)
      + path.area(key_of(outline, side))

  // The edge ends heading as it started, so the next is a quarter turn on.
  spec key = key_of(outline, side)
  split.turns_right(outline, side)
  follows_key(outline, side, key.size)
  path.sweeps_alike(laps, start, key, key.size, heading)
}

pub proof fn square_has_corners(outline: [Step], span: Int, side: Int) {
  require is_square(outline, span), 0 <= side < 3

  spec heading = split.heading(outline, side)
  claim split.heading(outline, side + 1) == (heading + 1) % 4
  claim split.x(outline, side + 1) == split.x(outline, side) + path.turned_x(span, 0, heading)
  claim split.y(outline, side + 1) == split.y(outline, side) + path.turned_y(span, 0, heading)

  side_goes_on(outline, span, side)
}

proof fn square_has_area(outline: [Step], span: Int) {
  require is_square(outline, span)
  claim path.closes(outline)
  claim path.area(outline) == span * span + area_of_edges(outline, 4)

  split.edge_is_slice(outline, 0)
  side_goes_on(outline, span, 0)
  side_goes_on(outline, span, 1)
  side_goes_on(outline, span, 2)
  side_goes_on(outline, span, 3)
  split.one_lap_later(outline, split.corner(outline, 0))
  unfold area_of_edges(outline, 4) 5
}

// Which side a position on the two laps is on.
spec fn side_at(outline: [Step], at: Int) -> Int {
  Int(at >= split.corner(outline, 1))
    + Int(at >= split.corner(outline, 2))
    + Int(at >= split.corner(outline, 3))
}

// Seen from its first corner, each point of a square is on one of its corners, or in the diamond of
// the side that starts there.
proof fn point_of_square(outline: [Step], span: Int, at: Int) {
  require is_square(outline, span), split.corner(outline, 0) <= at < split.corner(outline, 4)

  spec laps = split.laps(outline)
  spec side = side_at(outline, at)
  spec count = at - split.corner(outline, side)
  spec (x, y) =
    (path.x_after(key_of(outline, side), count), path.y_after(key_of(outline, side), count))
  spec along = path.turned_x(x, y, side) + if side == 1 or side == 2 { span } else { 0 }
  spec down = path.turned_y(x, y, side) + if side >= 2 { span } else { 0 }
  spec (first, heading) = (split.corner(outline, 0), split.heading(outline, 0))
  claim 0 <= count < key_of(outline, side).size
  claim (x == 0 and y == 0) or survey.is_in_diamond(x, y, span)
  claim path.x_after(laps, at) == path.x_after(laps, first) + path.turned_x(along, down, heading)
  claim path.y_after(laps, at) == path.y_after(laps, first) + path.turned_y(along, down, heading)

  follows_key(outline, side, count)
  side_goes_on(outline, span, 0)
  side_goes_on(outline, span, 1)
  side_goes_on(outline, span, 2)
}

// Diamonds don't overlap.
proof fn points_differ(outline: [Step], span: Int, earlier: Int, later: Int) {
  require is_square(outline, span)
  require split.corner(outline, 0) <= earlier < later < split.corner(outline, 4)
  claim not path.is_same_point(split.laps(outline), earlier, later)

  point_of_square(outline, span, earlier)
  point_of_square(outline, span, later)
  spec side = side_at(outline, earlier)
  spec start = split.corner(outline, side)
  prove side != side_at(outline, later)
    or not path.is_same_point(key_of(outline, side), earlier - start, later - start)
}

proof fn square_keeps_apart(outline: [Step], span: Int) {
  require is_square(outline, span), path.closes(outline)
  claim not path.meets_itself(outline)

  spec first = split.corner(outline, 0)
  prove every later in 0..outline.size {
    every earlier in 0..later { not path.is_same_point(outline, earlier, later) }
  } by {
    spec a = if earlier < first { earlier + outline.size } else { earlier }
    spec b = if later < first { later + outline.size } else { later }
    points_differ(outline, span, min(a, b), max(a, b))
    split.one_lap_later(outline, earlier)
    split.one_lap_later(outline, later)
  }
}
