// Walks a bundle of edges, two steps at a time, to find the ones that are tame.
//
// A tame edge ends due east of its start, doesn't meet itself, and stays inside its diamond
// (src/knob.stet). Diamonds don't overlap, so four tame edges around a square make an outline that
// closes and doesn't meet itself.
import ./bundle { Bundle, Counts, TrackSet, tracks, zeros }
import ./path
import ./walk { x_change, y_change }
import ./word { Step }

part proofs/survey

// A wider diamond wouldn't fit in a Code.
pub const max_span = 250

pub spec fn is_tame(steps: [Step], span: Int) -> Bool {
  span > 0
    and path.x_after(steps, steps.size) == span
    and path.y_after(steps, steps.size) == 0
    and (every at in 1..steps.size {
      is_in_diamond(path.x_after(steps, at), path.y_after(steps, at), span)
    })
    and not path.meets_itself(steps)
}

pub spec fn is_in_diamond(x: Int, y: Int, span: Int) -> Bool {
  6 * max(y, -y) < 5 * min(x, span - x)
}

pub data Survey {
  // How far east each tame edge ends, and 0 for the others. A tame edge may be missed if the
  // bundle has one that's far longer, so that its spare lanes are walked until they wrap around.
  spans: Counts,
  // What each tame edge adds to the area on its right, compared with a straight one.
  areas: [i32; tracks],
  // The edges that are known to leave their diamonds, or to reach beyond max_span.
  strays: TrackSet,
}

// A point, as x + 256 (y + 128) modulo 2^16, so that a step is one addition. A walk can't wrap
// around without leaving the widest diamond first.
type Code = u16
type Codes = [Code; tracks]

const start_code: Code = 0x8000

inline fn x_of(code: Code) -> i16 { i16(code & 255) }

inline fn y_of(code: Code) -> i16 { i16(code >> 8) - 128 }

// These say what the two steps in four bits come to.
const first_changes = pair_table(:first_change)
const both_changes = pair_table(:both_changes)
const y_changes = pair_table(:y_change)
const own_areas = pair_table(:own_area)

type Column = first_change | both_changes | y_change | own_area

fn pair_table(column: Column) -> [u16; 16] {
  var entries = [u16(0); 16]
  for at in 0..16 { entries[at] = u16.wrap(pair_entry(column, at % 4, at / 4)) }

  entries
}

fn pair_entry(column: Column, first: Step, second: Step) -> Int {
  match column {
    :first_change => code_change(first)
    :both_changes => code_change(first) + code_change(second)
    :y_change => y_change(first) + y_change(second)
    :own_area => x_change(first) * y_change(second)
  }
}

fn code_change(step: Step) -> Int { x_change(step) + 256 * y_change(step) }

// The points after an odd and then an even number of steps. An odd point can't equal an even one.
type Pair = [Codes; 2]

pub simd fn of(edges: Bundle) -> Survey {
  claim every track in 0..tracks {
    if result.spans[track] != 0 {
      is_tame(edges.steps(track), result.spans[track])
        and result.areas[track] == path.area(edges.steps(track))
    }
  }

  sizes = edges.sizes
  groups = (bundle.longest(sizes) + 7) / 8
  var pairs = List<Pair>.filled(4 * groups, [[0; tracks]; 2])
  var last: Pair = [[start_code; tracks]; 2]

  var areas = [i32(0); tracks]

  // A point is in the diamond if 5x - 6|y| is above 0, and 5x + 6|y| is below 5 times the span.
  var lowest = [i16.max_value(); tracks], highest = zeros

  // Every step west lies between these two values of x.
  var west_low = [i16(max_span); tracks], west_high = zeros

  // This becomes 0 when two points are found to be the same.
  var difference = [Code.max_value(); tracks]

  for group in 0..groups {
    invariant every track in 0..tracks {
      spec own = edges.steps(track)
      areas[track] == code_area(own, 4 * group)
        and last[1][track] == code_at(own, 8 * group)
        and (group == 0 or last[0][track] == code_at(own, 8 * group - 1))
        and has_watched(
          own,
          4 * group,
          lowest[track],
          highest[track],
          west_low[track],
          west_high[track],
          difference[track],
        )
    }

    row = edges.rows[group / 4]
    var steps = [u16(0); tracks]
    for track in 0..tracks { steps[track] = u16.wrap(row[track] >> (16 * (group % 4))) }

    // What these eight steps add to the area fits in 16 bits.
    var added = [u16(0); tracks]
    edit group_pairs = pairs[4 * group..4 * group + 4]
    for quarter in 0..4 {
      spec done = 4 * group + quarter

      invariant every track in 0..tracks {
        spec own = edges.steps(track)
        has_added(own, group, done, added[track])
          and last[1][track] == code_at(own, 2 * done)
          and (done == 0 or last[0][track] == code_at(own, 2 * done - 1))
          and has_watched(
            own,
            done,
            lowest[track],
            highest[track],
            west_low[track],
            west_high[track],
            difference[track],
          )
      }

      invariant every at in 0..quarter { is_pair_of(group_pairs[at], edges, 4 * group + at) }

      counts = [i16(8 * group + 2 * quarter + 1), i16(8 * group + 2 * quarter + 2)]
      var reached = last
      for track in 0..tracks {
        invariant every other in 0..tracks {
          spec own = edges.steps(other)
          spec so_far = done + Int(other < track)
          has_added(own, group, so_far, added[other])
            and has_watched(
              own,
              so_far,
              lowest[other],
              highest[other],
              west_low[other],
              west_high[other],
              difference[other],
            )
        }

        invariant every other in 0..track {
          reached[0][other] == code_at(edges.steps(other), 2 * done + 1)
            and reached[1][other] == code_at(edges.steps(other), 2 * done + 2)
        }

        pair = Int((steps[track] >> (4 * quarter)) & 15)
        proof pair_has_steps(edges, track, group, quarter, pair)
        proof pair_walks_on(edges.steps(track), group, done, pair, last[1][track], added[track])
        proof watch_goes_on(
          edges.steps(track),
          done,
          last[0][track],
          lowest[track],
          highest[track],
          west_low[track],
          west_high[track],
          difference[track],
        )
        from = last[1][track]
        codes = [from +% first_changes[pair], from +% both_changes[pair]]
        watch(codes[0], counts[0] < sizes[track], edit lowest[track], edit highest[track])
        watch(codes[1], counts[1] < sizes[track], edit lowest[track], edit highest[track])
        difference[track] = min(min(difference[track], codes[0] ^ last[0][track]), codes[1] ^ from)
        (reached[0][track], reached[1][track]) = (codes[0], codes[1])

        (from_x, to_x) = (x_of(from), x_of(codes[1]))
        west_low[track] = if to_x < from_x { min(west_low[track], to_x) } else { west_low[track] }
        west_high[track] = if to_x < from_x {
          max(west_high[track], from_x)
        } else {
          west_high[track]
        }

        added[track] = added[track] +% (from & 255) *% y_changes[pair] +% own_areas[pair]
      }

      group_pairs[quarter] = reached
      last = reached
    }

    for track in 0..tracks { areas[track] += i16.wrap(added[track]) }
  }

  var spans = zeros, strays: u32 = 0
  var first_at = i16.max_value(), last_at: i32 = 0
  walked = u16(8 * groups)
  for track in 0..tracks {
    invariant every done in 0..track {
      spans[done] == 0
        or (is_inside_by_codes(edges.steps(done), spans[done], lowest[done], highest[done])
          and (west_high[done] <= 0
            or (first_at <= west_low[done]
              and last_at >= sizes[done] - spans[done] + west_high[done])))
    }

    // The spare lanes were walked as steps east.
    end = last[1][track] -% walked +% u16.wrap(sizes[track])
    proof spare_lanes_go_east(edges.steps(track), walked)
    span = x_of(end)
    is_inside =
      (y_of(end) == 0) & (span <= max_span) & (lowest[track] > 0) & (highest[track] < 5 * span)
    strays |= if is_inside { 0 } else { u32(1) << track }
    spans[track] = if is_inside { span } else { 0 }

    // Unless it only doubles back, which has been seen to, a loop has steps west at both of its
    // sides. It takes x steps to get to x, and span - x to get from there to the end.
    can_loop = is_inside & (west_high[track] > 0)
    loop_end = i32(sizes[track]) - span + west_high[track]
    first_at = min(first_at, if can_loop { west_low[track] } else { i16.max_value() })
    last_at = max(last_at, if can_loop { loop_end } else { 0 })
  }

  spec near = difference
  if first_at < last_at {
    (first, end) = ((Int(first_at) - 1) / 2, (Int(last_at) + 1) / 2)
    compare_all(pairs[first..end], edit difference)
    prove every track in 0..tracks {
      difference[track] == 0 or are_apart(edges.steps(track), first_at, last_at)
    } by {
      compared_pairs_are_apart(pairs, edges, track, first_at, last_at)
    }
  }

  prove every track in 0..tracks {
    if spans[track] != 0 and difference[track] != 0 {
      is_tame(edges.steps(track), spans[track]) and areas[track] == path.area(edges.steps(track))
    }
  } by {
    watched_edge_is_tame(
      edges.steps(track),
      4 * groups,
      spans[track],
      lowest[track],
      highest[track],
      west_low[track],
      west_high[track],
      near[track],
      first_at,
      last_at,
    )
  }

  for track in 0..tracks {
    spans[track] = if difference[track] == 0 { 0 } else { spans[track] }
  }

  Survey { spans, areas, strays }
}

// Notes how near a point comes to the two ends of its diamond, if it's between the edge's own ends.
inline fn watch(code: Code, is_inner: Bool, edit lowest: i16, edit highest: i16) {
  y = y_of(code)
  (along, out) = (5 * x_of(code), 6 * max(y, -y))
  lowest = if is_inner { min(lowest, along - out) } else { lowest }
  highest = if is_inner { max(highest, along + out) } else { highest }
}

// Compares each pair with all the later ones but its neighbor. Four are kept in registers at once.
inline fn compare_all(pairs: [Pair], edit difference: Codes) {
  claim every track in 0..tracks {
    if difference[track] != 0 {
      (old difference)[track] != 0 and have_differed(pairs, pairs.size, track)
    }
  }

  var differences = [difference, difference], rest = pairs
  spec var done = 0
  while rest.size >= 4 {
    invariant every track in 0..tracks {
      if is_clear(differences, track) {
        difference[track] != 0 and have_differed(pairs, done, track)
      }
    }

    held = [rest[0], rest[1], rest[2], rest[3]]
    compare(held[0], held[2], edit differences)
    compare(held[0], held[3], edit differences)
    compare(held[1], held[3], edit differences)
    rest = rest[4..]
    spec before = differences
    for at, later in rest {
      invariant every track in 0..tracks {
        if is_clear(differences, track) {
          is_clear(before, track) and every other in done + 4..done + 4 + at {
            every earlier in done..done + 4 { differ(pairs[earlier], pairs[other], track) }
          }
        }
      }

      for k in 0..4 { compare(held[k], later, edit differences) }
    }

    spec done += 4
  }

  if rest.size == 3 { compare(rest[0], rest[2], edit differences) }
  for track in 0..tracks {
    difference[track] = min(differences[0][track], differences[1][track])
  }
}

inline fn compare(first: Pair, second: Pair, edit differences: Pair) {
  claim every track in 0..tracks {
    is_clear(differences, track)
      == (is_clear(old differences, track) and differ(first, second, track))
  }

  for half in 0..2 {
    for track in 0..tracks {
      different_bits = first[half][track] ^ second[half][track]
      differences[half][track] = min(differences[half][track], different_bits)
    }
  }
}
