// Why a chord's width, area and sides change only so much as a point moves along the outline.
part of chord

pub spec fn distance(steps: [Step], from: Int, to: Int) -> Int {
  across(steps, from, to).abs() + down(steps, from, to).abs()
}

pub spec fn longer_gap(steps: [Step], from: Int, to: Int) -> Int {
  max(across(steps, from, to).abs(), down(steps, from, to).abs())
}

pub proof fn moves_slowly(steps: [Step], from: Int, to: Int) {
  require 0 <= from <= steps.size, 0 <= to <= steps.size
  claim distance(steps, from, to) <= (to - from).abs()
}

proof fn product_is_small(factor: Int, other: Int, most: Int) {
  require factor.abs() <= most
  claim -most * other.abs() <= factor * other <= most * other.abs()
}

proof fn cross_is_small(x: Int, y: Int, u: Int, v: Int, most: Int, reach: Int) {
  require x.abs() <= most, y.abs() <= most, u.abs() + v.abs() <= reach
  claim (x * v - y * u).abs() <= most * reach

  product_is_small(x, v, most)
}

// The outline needs `count` steps or more to get from point `at` to a chord's line.
pub proof fn is_out_of_reach(
  steps: [Step],
  first: Int,
  second: Int,
  at: Int,
  count: Int,
  later: Int,
) {
  spec (x, y) = (across(steps, first, second), down(steps, first, second))
  spec most = max(x.abs(), y.abs())

  require 0 <= at <= later < min(at + count, steps.size), most > 0
  require most * count <= side(steps, first, second, at).abs()

  claim not touches(steps, first, second, later)

  side_changes_slowly(steps, first, second, at, later, most)
  side_changes_slowly(steps, first, second, at, later + 1, most)
  product_grows(most, later + 1 - at, most, count)
}

proof fn side_changes_slowly(
  steps: [Step],
  first: Int,
  second: Int,
  at: Int,
  later: Int,
  most: Int,
) {
  spec (x, y) = (across(steps, first, second), down(steps, first, second))

  require 0 <= at <= later <= steps.size, x.abs() <= most, y.abs() <= most

  claim (side(steps, first, second, later) - side(steps, first, second, at)).abs()
    <= most * (later - at)

  spec (u, v) = (across(steps, at, later), down(steps, at, later))
  moves_slowly(steps, at, later)
  cross_is_small(x, y, u, v, most, later - at)
}

// A neck is narrower than anything that's over a quarter of its way round.
pub proof fn neck_is_narrow(steps: [Step], first: Int, second: Int, limit: Int) {
  require is_neck(steps, first, second), way_round(steps, first, second) < 4 * limit
  claim width_squared(steps, first, second) < limit * limit
}

pub proof fn no_neck_is_as_long_as_its_outline(steps: [Step]) {
  claim has_no_neck_under(steps, steps.size) == has_no_neck(steps)

  prove every first in 0..steps.size {
    every second in 0..steps.size {
      not is_neck(steps, first, second)
        or width_squared(steps, first, second) < steps.size * steps.size
    }
  }
}

// There's no neck along a stretch that never doubles back.
pub proof fn direct_has_no_neck(steps: [Step], low: Int, high: Int, first: Int, second: Int) {
  require 0 <= low <= first < second <= high <= steps.size, distance(steps, low, high) >= high - low
  claim not is_neck(steps, first, second)

  moves_slowly(steps, low, first)
  moves_slowly(steps, second, high)
  spec (x, y) = (across(steps, first, second), down(steps, first, second))
  if is_neck(steps, first, second) { neck_is_narrow(steps, first, second, max(x.abs(), y.abs())) }
}

proof fn stays_long(x: Int, y: Int, u: Int, v: Int, length: Int, reach: Int) {
  require length >= 0, u.abs() + v.abs() <= reach, x * x + y * y < length * length
  claim (x + u) * (x + u) + (y + v) * (y + v) < (length + reach) * (length + reach)

  cross_is_small(x, -y, v, u, length, reach)
  cross_is_small(u, -v, v, u, reach, reach)
}

// It takes no more than `reach` steps in all to move one chord's ends to the other's.
pub spec fn are_near(
  steps: [Step],
  from: Int,
  to: Int,
  first: Int,
  second: Int,
  reach: Int,
) -> Bool {
  0 <= min(min(from, to), min(first, second))
    and max(max(from, to), max(first, second)) <= steps.size
    and (first - from).abs() + (second - to).abs() <= reach
}

pub proof fn stays_wide(
  steps: [Step],
  from: Int,
  to: Int,
  first: Int,
  second: Int,
  reach: Int,
  width: Int,
) {
  require are_near(steps, from, to, first, second, reach), width >= 0
  require width_squared(steps, from, to) >= (width + reach) * (width + reach)
  claim width_squared(steps, first, second) >= width * width

  spec (x, y) = (across(steps, first, second), down(steps, first, second))
  moves_slowly(steps, from, first)
  moves_slowly(steps, to, second)
  if x * x + y * y < width * width {
    stays_long(x, y, across(steps, from, to) - x, down(steps, from, to) - y, width, reach)
  }
}

// Moving one end of a chord on by some steps.
proof fn sweeps_slowly(steps: [Step], pivot: Int, from: Int, to: Int, most: Int) {
  require 0 <= from <= steps.size, 0 <= to <= steps.size
  require max(across(steps, pivot, from).abs(), down(steps, pivot, from).abs()) + (to - from).abs()
    <= most
  decreases (to - from).abs()
  claim (part_area(steps, pivot, to) - part_area(steps, pivot, from)).abs()
    <= (to - from).abs() * most

  if from != to {
    spec next = if from < to { from + 1 } else { from - 1 }
    sweeps_slowly(steps, pivot, next, to, most)
  }
}

pub proof fn area_changes_slowly(
  steps: [Step],
  from: Int,
  to: Int,
  first: Int,
  second: Int,
  reach: Int,
  most: Int,
) {
  require are_near(steps, from, to, first, second, reach)
  require max(across(steps, from, to).abs(), down(steps, from, to).abs()) + reach <= most
  claim (part_area(steps, first, second) - part_area(steps, from, to)).abs() <= reach * most

  moves_slowly(steps, to, second)
  sweeps_slowly(steps, from, to, second, most)
  sweeps_slowly(steps, second, from, first, most)
  product_grows((first - from).abs() + (second - to).abs(), most, reach, most)
}

// A point's side of a chord changes by little if the ends move little, and by less still if it's
// near the end that moves less.
pub proof fn side_sways_little(
  steps: [Step],
  from: Int,
  to: Int,
  first: Int,
  second: Int,
  first_reach: Int,
  second_reach: Int,
  at: Int,
) {
  require 0 <= min(min(from, to), min(first, second))
  require max(max(from, to), max(first, second)) <= steps.size
  require (first - from).abs() <= first_reach, (second - to).abs() <= second_reach

  claim (side(steps, first, second, at) - side(steps, from, to, at)).abs()
    <= first_reach * longer_gap(steps, at, to)
      + second_reach * (longer_gap(steps, at, from) + first_reach)

  moves_slowly(steps, from, first)
  moves_slowly(steps, to, second)
  cross_is_small(
    across(steps, at, to),
    down(steps, at, to),
    across(steps, from, first),
    down(steps, from, first),
    longer_gap(steps, at, to),
    first_reach,
  )
  cross_is_small(
    across(steps, at, first),
    down(steps, at, first),
    across(steps, to, second),
    down(steps, to, second),
    longer_gap(steps, at, from) + first_reach,
    second_reach,
  )
}

// Point `at` is nearer to both ends of a chord than they are to each other.
spec fn is_amid(steps: [Step], first: Int, second: Int, at: Int) -> Bool {
  opaque
  max(distance(steps, first, at), distance(steps, second, at)) < distance(steps, first, second)
}

proof fn distance_changes_slowly(steps: [Step], from: Int, to: Int, first: Int, second: Int) {
  spec reach = (first - from).abs() + (second - to).abs()

  require are_near(steps, from, to, first, second, reach)

  claim (distance(steps, first, second) - distance(steps, from, to)).abs() <= reach

  moves_slowly(steps, from, first)
  moves_slowly(steps, to, second)
}

pub proof fn stays_amid(
  steps: [Step],
  from: Int,
  to: Int,
  first: Int,
  second: Int,
  reach: Int,
  low: Int,
  middle: Int,
  high: Int,
) {
  require are_near(steps, from, to, first, second, reach)
  require 0 <= low <= middle <= high <= steps.size, middle - low <= high - middle
  require max(distance(steps, from, middle), distance(steps, to, middle))
      + (high - middle)
      + 2 * reach
    < distance(steps, from, to)
  claim every at in low..high + 1 { is_amid(steps, first, second, at) } by {
    distance_changes_slowly(steps, from, to, first, second)
    distance_changes_slowly(steps, from, middle, first, at)
    distance_changes_slowly(steps, to, middle, second, at)
  }
}

// This is `is_amid`, for a point (u, v) and a chord from the origin to (x, y).
spec fn lies_amid(x: Int, y: Int, u: Int, v: Int) -> Bool {
  max(u.abs() + v.abs(), (x - u).abs() + (y - v).abs()) < x.abs() + y.abs()
}

proof fn in_line_is_between(x: Int, y: Int, u: Int, v: Int) {
  require lies_amid(x, y, u, v), x * v == y * u
  claim 0 < x * u + y * v < x * x + y * y
}

// A step from (u, v) to (u + 1, v) crosses a chord's line.
proof fn crossing_is_between(x: Int, y: Int, u: Int, v: Int) {
  require lies_amid(x, y, u, v), lies_amid(x, y, u + 1, v)
  require are_opposite(x * v - y * u, x * v - y * (u + 1))
  claim are_opposite(v, v - y)
}

proof fn step_touches(steps: [Step], first: Int, second: Int, at: Int) {
  spec (here, next) = (side(steps, first, second, at), side(steps, first, second, at + 1))

  require 0 <= at < steps.size, here == 0 or are_opposite(here, next)
  require is_amid(steps, first, second, at), is_amid(steps, first, second, at + 1)

  claim touches(steps, first, second, at)

  spec (x, y) = (across(steps, first, second), down(steps, first, second))
  spec (u, v) = (across(steps, first, at), down(steps, first, at))
  if here == 0 {
    in_line_is_between(x, y, u, v)
  } else if steps[at] == word.east {
    crossing_is_between(x, y, u, v)
  } else if steps[at] == word.west {
    crossing_is_between(x, y, u - 1, v)
  } else if steps[at] == word.south {
    crossing_is_between(y, x, v, u)
  } else {
    crossing_is_between(y, x, v - 1, u)
  }
}

// A stretch that goes from one side of a chord to the other, amid its ends, touches it somewhere.
pub proof fn crossed_is_no_neck(steps: [Step], first: Int, second: Int, low: Int, high: Int) {
  require 0 <= low <= high <= steps.size
  require are_opposite(side(steps, first, second, low), side(steps, first, second, high))
  require every at in low..high + 1 { is_amid(steps, first, second, at) }
  decreases high - low
  claim not is_neck(steps, first, second)

  spec (here, next) = (side(steps, first, second, low), side(steps, first, second, low + 1))
  if next == 0 {
    step_touches(steps, first, second, low + 1)
  } else if are_opposite(here, next) {
    step_touches(steps, first, second, low)
  } else {
    crossed_is_no_neck(steps, first, second, low + 1, high)
  }
}
