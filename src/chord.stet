// What a neck is, in terms of an outline's steps. A chord is the straight line between two of its
// points. Only claims use these.
import ./path { area_after, x_after, y_after }
import ./word { Step }

part proofs/chord

pub spec fn across(steps: [Step], from: Int, to: Int) -> Int {
  x_after(steps, to) - x_after(steps, from)
}

pub spec fn down(steps: [Step], from: Int, to: Int) -> Int {
  y_after(steps, to) - y_after(steps, from)
}

pub spec fn width_squared(steps: [Step], first: Int, second: Int) -> Int {
  (x, y) = (across(steps, first, second), down(steps, first, second))
  x * x + y * y
}

pub spec fn way_round(steps: [Step], first: Int, second: Int) -> Int {
  min(second - first, steps.size - (second - first))
}

// Its sign says which side of a chord point `at` is on. It's 0 if they're in line.
pub spec fn side(steps: [Step], first: Int, second: Int, at: Int) -> Int {
  across(steps, first, second) * down(steps, first, at)
    - down(steps, first, second) * across(steps, first, at)
}

pub spec fn are_opposite(one: Int, other: Int) -> Bool {
  (one < 0 and other > 0) or (one > 0 and other < 0)
}

// Step `at` starts on a chord or crosses it, between the chord's ends.
pub spec fn touches(steps: [Step], first: Int, second: Int, at: Int) -> Bool {
  opaque
  along = across(steps, first, second) * across(steps, first, at)
    + down(steps, first, second) * down(steps, first, at)
  starts_on =
    side(steps, first, second, at) == 0 and 0 < along < width_squared(steps, first, second)
  crosses = are_opposite(side(steps, first, second, at), side(steps, first, second, at + 1))
    and are_opposite(side(steps, at, at + 1, first), side(steps, at, at + 1, second))
  starts_on or crosses
}

// Twice the area that's enclosed by going round from `first` to `second`, and back along the chord.
pub spec fn part_area(steps: [Step], first: Int, second: Int) -> Int {
  2 * (area_after(steps, second) - area_after(steps, first))
    + (x_after(steps, first) + x_after(steps, second)) * (
      y_after(steps, first) - y_after(steps, second)
    )
}

// A chord that nothing touches is inside if it parts the piece in two, each with some of its area.
pub spec fn is_inside(steps: [Step], first: Int, second: Int) -> Bool {
  0 < part_area(steps, first, second) < 2 * path.area(steps)
    and every at in 0..steps.size { not touches(steps, first, second, at) }
}

pub spec fn is_neck(steps: [Step], first: Int, second: Int) -> Bool {
  opaque
  way = way_round(steps, first, second)
  0 <= first < second < steps.size
    and way * way >= 16 * width_squared(steps, first, second)
    and is_inside(steps, first, second)
}

pub spec fn has_no_neck_under(steps: [Step], limit: Int) -> Bool {
  every first in 0..steps.size {
    every second in 0..steps.size {
      if is_neck(steps, first, second) { width_squared(steps, first, second) >= limit * limit }
    }
  }
}

pub spec fn has_no_neck(steps: [Step]) -> Bool {
  every first in 0..steps.size {
    every second in 0..steps.size { not is_neck(steps, first, second) }
  }
}
