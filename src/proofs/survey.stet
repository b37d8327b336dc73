// Why a walk of 16-bit codes finds an edge's true end, area and crossings.
part of survey

// The code of the point after `count` steps, where the spare lanes go on east.
spec fn code_at(steps: [Step], count: Int) -> Code {
  opaque
  own = min(count, steps.size)
  u16(
    (
      start_code + path.x_after(steps, own) + count - own + 256 * path.y_after(steps, own)
    ).floor_mod(65536)
  )
}

spec fn code_x(steps: [Step], count: Int) -> Int { code_at(steps, count) % 256 }

spec fn code_y(steps: [Step], count: Int) -> Int { Int(code_at(steps, count) / 256) - 128 }

spec fn step_or_east(steps: [Step], at: Int) -> Step {
  if 0 <= at < steps.size { steps[at] } else { 0 }
}

// The area after some pairs of steps, going by their codes.
spec fn code_area(steps: [Step], pairs: Int) -> Int {
  if pairs <= 0 { return 0 }
  code_area(steps, pairs - 1) + pair_area(
    code_x(steps, 2 * pairs - 2),
    step_or_east(steps, 2 * pairs - 2),
    step_or_east(steps, 2 * pairs - 1),
  )
}

spec fn pair_area(x: Int, first: Step, second: Step) -> Int {
  swept(x, first) + swept(x + path.dx(first), second)
}

spec fn swept(x: Int, step: Step) -> Int {
  if step == word.south { x } else if step == word.north { -x } else { 0 }
}

spec fn has_added(steps: [Step], group: Int, pairs: Int, added: u16) -> Bool {
  gain = code_area(steps, pairs) - code_area(steps, 4 * group)
  i16.wrap(added) == gain and -512 * (pairs - 4 * group) <= gain <= 512 * (pairs - 4 * group)
}

spec fn is_pair_of(pair: Pair, edges: Bundle, at: Int) -> Bool {
  every track in 0..tracks {
    pair[0][track] == code_at(edges.steps(track), 2 * at + 1)
      and pair[1][track] == code_at(edges.steps(track), 2 * at + 2)
  }
}

spec fn reach(steps: [Step], at: Int, sign: Int) -> Int {
  out = 6 * max(code_y(steps, at), -code_y(steps, at))
  5 * code_x(steps, at) + if sign > 0 { out } else { -out }
}

// What the running values of `of` say of a track, after some pairs of steps.
spec fn has_watched(
  steps: [Step],
  pairs: Int,
  lowest: Int,
  highest: Int,
  west_low: Int,
  west_high: Int,
  difference: Int,
) -> Bool {
  opaque
  (every at in 1..min(2 * pairs + 1, steps.size) {
    lowest <= reach(steps, at, -1) and highest >= reach(steps, at, 1)
  })
    and (every pair in 0..pairs {
      (from, to) = (code_x(steps, 2 * pair), code_x(steps, 2 * pair + 2))
      to >= from or (west_low <= to and west_high >= from)
    })
    and (difference == 0
      or every at in 0..2 * pairs - 1 { code_at(steps, at) != code_at(steps, at + 2) })
}

proof fn code_moves(steps: [Step], at: Int) {
  require at >= 0

  spec step = step_or_east(steps, at)
  claim code_at(steps, at + 1)
    == (code_at(steps, at) + path.dx(step) + 256 * path.dy(step) + 65536) % 65536
}

proof fn spare_lanes_go_east(steps: [Step], count: u16) {
  require steps.size <= count
  claim code_at(steps, steps.size) == code_at(steps, count) -% count +% u16(steps.size)
}

proof fn pair_in_word(steps: u64, part: Int, quarter: Int) {
  require 0 <= part < 4, 0 <= quarter < 4
  claim (u16.wrap(steps >> (16 * part)) >> (4 * quarter)) & 15
    == word.step_at(steps, 8 * part + 2 * quarter)
      + 4 * word.step_at(steps, 8 * part + 2 * quarter + 1) by bits
}

proof fn pair_has_steps(edges: Bundle, track: Int, group: Int, quarter: Int, pair: Int) {
  require 0 <= track < tracks, 0 <= quarter < 4, 0 <= group < 4 * edges.rows.size
  require pair
    == (u16.wrap(edges.rows[group / 4][track] >> (16 * (group % 4))) >> (4 * quarter)) & 15

  spec at = 8 * group + 2 * quarter
  claim pair == step_or_east(edges.steps(track), at) + 4 * step_or_east(edges.steps(track), at + 1)

  pair_in_word(edges.rows[group / 4][track], group % 4, quarter)
  prove step_or_east(edges.steps(track), at) == bundle.step_in(edges.rows, track, at)
  prove step_or_east(edges.steps(track), at + 1) == bundle.step_in(edges.rows, track, at + 1)
}

proof fn tables_are_right(first: Step, second: Step, from: Code, added: u16) {
  spec pair = first + 4 * second
  spec middle = (from + path.dx(first) + 256 * path.dy(first) + 65536) % 65536
  claim from +% first_changes[pair] == middle
  claim from +% both_changes[pair]
    == (middle + path.dx(second) + 256 * path.dy(second) + 65536) % 65536
  claim if -2048 <= i16.wrap(added) <= 2048 {
    i16.wrap(added +% (from & 255) *% y_changes[pair] +% own_areas[pair])
      == i16.wrap(added) + pair_area(from % 256, first, second)
  }
}

proof fn pair_walks_on(steps: [Step], group: Int, done: Int, pair: Int, from: Code, added: u16) {
  require 0 <= 4 * group <= done < 4 * group + 4
  require pair == step_or_east(steps, 2 * done) + 4 * step_or_east(steps, 2 * done + 1)
  require from == code_at(steps, 2 * done), has_added(steps, group, done, added)
  claim from +% first_changes[pair] == code_at(steps, 2 * done + 1)
  claim from +% both_changes[pair] == code_at(steps, 2 * done + 2)
  claim has_added(
    steps,
    group,
    done + 1,
    added +% (from & 255) *% y_changes[pair] +% own_areas[pair],
  )

  tables_are_right(step_or_east(steps, 2 * done), step_or_east(steps, 2 * done + 1), from, added)
}

proof fn watch_goes_on(
  steps: [Step],
  done: Int,
  odd: Code,
  lowest: Int,
  highest: Int,
  west_low: Int,
  west_high: Int,
  difference: Code,
) {
  require done >= 0, done == 0 or odd == code_at(steps, 2 * done - 1)
  require has_watched(steps, done, lowest, highest, west_low, west_high, difference)

  spec (a, b) = (2 * done + 1, 2 * done + 2)
  spec low = if a < steps.size { min(lowest, reach(steps, a, -1)) } else { lowest }
  spec high = if a < steps.size { max(highest, reach(steps, a, 1)) } else { highest }
  spec (from, to) = (code_x(steps, 2 * done), code_x(steps, b))
  claim has_watched(
    steps,
    done + 1,
    if b < steps.size { min(low, reach(steps, b, -1)) } else { low },
    if b < steps.size { max(high, reach(steps, b, 1)) } else { high },
    if to < from { min(west_low, to) } else { west_low },
    if to < from { max(west_high, from) } else { west_high },
    min(min(difference, code_at(steps, a) ^ odd), code_at(steps, b) ^ code_at(steps, 2 * done)),
  )
}

spec fn is_inside_by_codes(steps: [Step], span: Int, lowest: Int, highest: Int) -> Bool {
  0 < span <= max_span
    and code_x(steps, steps.size) == span
    and code_y(steps, steps.size) == 0
    and lowest > 0
    and highest < 5 * span
}

spec fn is_clear(differences: Pair, track: Int) -> Bool {
  require 0 <= track < tracks

  differences[0][track] != 0 and differences[1][track] != 0
}

spec fn differ(first: Pair, second: Pair, track: Int) -> Bool {
  require 0 <= track < tracks

  first[0][track] != second[0][track] and first[1][track] != second[1][track]
}

// Each of the first `count` pairs differs from all the later ones but its neighbor.
spec fn have_differed(pairs: [Pair], count: Int, track: Int) -> Bool {
  require 0 <= track < tracks, count <= pairs.size

  every earlier in 0..count {
    every later in earlier + 2..pairs.size { differ(pairs[earlier], pairs[later], track) }
  }
}

// From `first` to `last`, points that are an even number of steps apart differ, if it's over two.
spec fn are_apart(steps: [Step], first: Int, last: Int) -> Bool {
  every earlier in max(first, 1)..last {
    every later in earlier + 4..last + 1 {
      (later - earlier) % 2 == 1 or code_at(steps, earlier) != code_at(steps, later)
    }
  }
}

proof fn compared_pairs_are_apart(pairs: [Pair], edges: Bundle, track: Int, first: Int, last: Int) {
  spec (start, end) = ((first - 1) / 2, (last + 1) / 2)

  require 0 <= track < tracks, 0 <= start <= end <= pairs.size
  require every at in 0..pairs.size { is_pair_of(pairs[at], edges, at) }

  spec steps = edges.steps(track)
  claim if have_differed(pairs[start..end], end - start, track) { are_apart(steps, first, last) }
}

spec fn codes_stay_inside(steps: [Step], span: Int) -> Bool {
  0 < span <= max_span
    and code_x(steps, steps.size) == span
    and code_y(steps, steps.size) == 0
    and every at in 1..steps.size { is_in_diamond(code_x(steps, at), code_y(steps, at), span) }
}

// A walk can't wrap around without leaving the widest diamond first.
proof fn codes_are_points(steps: [Step], span: Int, count: Int) {
  require codes_stay_inside(steps, span), 0 <= count <= steps.size
  decreases count
  claim code_x(steps, count) == path.x_after(steps, count)
  claim code_y(steps, count) == path.y_after(steps, count)

  if count > 0 { codes_are_points(steps, span, count - 1) }
}

proof fn code_area_is_area(steps: [Step], span: Int, pairs: Int) {
  require codes_stay_inside(steps, span), pairs >= 0
  decreases pairs
  claim code_area(steps, pairs) == path.area_after(steps, min(2 * pairs, steps.size))

  if pairs > 0 {
    code_area_is_area(steps, span, pairs - 1)
    if 2 * pairs - 2 < steps.size { codes_are_points(steps, span, 2 * pairs - 2) }
  }
}

spec fn never_doubles_back(steps: [Step]) -> Bool {
  every at in 1..steps.size { steps[at] != (steps[at - 1] + 2) % 4 }
}

// With no step west from or into a point's column, a path can only come back to it straight up or
// down.
proof fn keeps_away(steps: [Step], from: Int, to: Int) {
  spec column = path.x_after(steps, from)

  require 0 <= from < to <= steps.size, never_doubles_back(steps)
  require every at in from..to {
    steps[at] != word.west or not (column <= path.x_after(steps, at) <= column + 1)
  }

  decreases to

  claim path.x_after(steps, to) > column
    or (path.x_after(steps, to) == column
      and ((steps[to - 1] == word.south and path.y_after(steps, to) > path.y_after(steps, from))
        or (steps[to - 1] == word.north and path.y_after(steps, to) < path.y_after(steps, from))))

  if to > from + 1 { keeps_away(steps, from, to - 1) }
}

proof fn has_parity(steps: [Step], count: Int) {
  require 0 <= count <= steps.size
  claim (path.x_after(steps, count) + path.y_after(steps, count) + count).floor_mod(2) == 0
}

proof fn goes_no_faster(steps: [Step], from: Int, to: Int) {
  require 0 <= from <= to <= steps.size
  decreases to
  claim path.x_after(steps, to) - path.x_after(steps, from) <= to - from

  if to > from { goes_no_faster(steps, from, to - 1) }
}

// An edge that stays in its diamond has to start and end with a step east.
pub proof fn ends_go_east(steps: [Step], span: Int) {
  require span > 0, path.x_after(steps, steps.size) == span, path.y_after(steps, steps.size) == 0
  require every at in 1..steps.size {
    is_in_diamond(path.x_after(steps, at), path.y_after(steps, at), span)
  }

  claim steps.size > 0 and steps[0] == word.east and steps[steps.size - 1] == word.east
}

proof fn west_step_was_seen(steps: [Step], span: Int, at: Int) {
  require codes_stay_inside(steps, span), never_doubles_back(steps)
  require 0 <= at < steps.size - 1, steps[at] == word.west

  spec (from, to) = (code_x(steps, 2 * (at / 2)), code_x(steps, 2 * (at / 2) + 2))
  claim to < path.x_after(steps, at) <= from

  codes_are_points(steps, span, 2 * (at / 2))
  codes_are_points(steps, span, 2 * (at / 2) + 2)
}

proof fn watched_edge_is_tame(
  steps: [Step],
  pairs: Int,
  span: Int,
  lowest: Int,
  highest: Int,
  west_low: Int,
  west_high: Int,
  difference: Int,
  first: Int,
  last: Int,
) {
  require steps.size <= 2 * pairs, difference != 0
  require has_watched(steps, pairs, lowest, highest, west_low, west_high, difference)
  require is_inside_by_codes(steps, span, lowest, highest)
  require west_high <= 0 or (first <= west_low and last >= steps.size - span + west_high)
  require first >= last or are_apart(steps, first, last)
  claim is_tame(steps, span) and code_area(steps, pairs) == path.area(steps)

  code_area_is_area(steps, span, pairs)
  codes_are_points(steps, span, steps.size)
  prove every at in 1..steps.size {
    is_in_diamond(path.x_after(steps, at), path.y_after(steps, at), span)
  } by {
    codes_are_points(steps, span, at)
  }

  prove every at in 1..steps.size { steps[at] != (steps[at - 1] + 2) % 4 } by {
    code_moves(steps, at - 1)
    code_moves(steps, at)
  }

  prove every at in 0..steps.size {
    if steps[at] == word.west { west_low < path.x_after(steps, at) <= west_high }
  } by {
    west_step_was_seen(steps, span, at)
  }

  prove every later in 0..steps.size {
    every earlier in 0..later { not path.is_same_point(steps, earlier, later) }
  } by {
    never_returns(steps, span, west_low, west_high, first, last, earlier, later)
  }
}

proof fn never_returns(
  steps: [Step],
  span: Int,
  west_low: Int,
  west_high: Int,
  first: Int,
  last: Int,
  earlier: Int,
  later: Int,
) {
  require codes_stay_inside(steps, span),
    never_doubles_back(steps),
    0 <= earlier < later < steps.size
  require every at in 0..steps.size {
    if steps[at] == word.west { west_low < path.x_after(steps, at) <= west_high }
  }

  require west_high <= 0 or (first <= west_low and last >= steps.size - span + west_high)
  require first >= last or are_apart(steps, first, last)
  claim not path.is_same_point(steps, earlier, later)

  codes_are_points(steps, span, earlier)
  codes_are_points(steps, span, later)
  codes_are_points(steps, span, steps.size)

  // Points among the steps west were compared, and a path can't come back to any other.
  if west_low <= path.x_after(steps, earlier) <= west_high {
    has_parity(steps, earlier)
    goes_no_faster(steps, 0, earlier)
    goes_no_faster(steps, later, steps.size)
    path.one_more_step(steps, earlier)
  } else {
    keeps_away(steps, earlier, later)
  }
}
