// Walks a bundle of edges, two steps at a time, to find the ones that are tame.
//
// A tame edge ends due east of its start, doesn't meet itself, and stays inside its diamond
// (src/knob.stet). Diamonds don't overlap, so four tame edges around a square make an outline that
// closes and doesn't meet itself.
import ./bundle { Bundle, Counts, TrackSet, tracks, zeros }
import ./walk { x_change, y_change }
import ./word { Step }

// A wider diamond wouldn't fit in a Code.
pub const max_span = 250

pub data Survey {
  // How far east each tame edge ends, and 0 for the others. A tame edge may be missed if the
  // bundle has one that's far longer, so that its spare lanes are walked until they wrap around.
  spans: Counts,
  // What each tame edge adds to the area on its right, compared with a straight one.
  areas: Counts,
  // The edges that are known to leave their diamonds, or to reach beyond max_span.
  strays: TrackSet,
}

// A point, as x + 256 (y + 128) modulo 2^16, so that a step is one addition. A walk can't wrap
// around without leaving the widest diamond first.
type Code = u16
type Codes = [Code; tracks]

const start_code: Code = 0x8000

inline fn x_of(code: Code) -> i16 { i16(code & 255) }

inline fn y_of(code: Code) -> i16 { i16(code >> 8) - 128 }

// These say what the two steps in four bits come to.
const first_changes = pair_table(:first_change)
const both_changes = pair_table(:both_changes)
const y_changes = pair_table(:y_change)
const own_areas = pair_table(:own_area)

type Column = first_change | both_changes | y_change | own_area

fn pair_table(column: Column) -> [u16; 16] {
  var entries = [u16(0); 16]
  for at in 0..16 { entries[at] = u16.wrap(pair_entry(column, at % 4, at / 4)) }

  entries
}

fn pair_entry(column: Column, first: Step, second: Step) -> Int {
  match column {
    :first_change => code_change(first)
    :both_changes => code_change(first) + code_change(second)
    :y_change => y_change(first) + y_change(second)
    :own_area => x_change(first) * y_change(second)
  }
}

fn code_change(step: Step) -> Int { x_change(step) + 256 * y_change(step) }

// The points after an odd and then an even number of steps. An odd point can't equal an even one.
type Pair = [Codes; 2]

pub simd fn of(edges: Bundle) -> Survey {
  sizes = edges.sizes
  groups = (bundle.longest(sizes) + 7) / 8
  var pairs = List<Pair>.filled(4 * groups, [[0; tracks]; 2])
  var last: Pair = [[start_code; tracks]; 2]

  // Areas are added up modulo 2^16 too. A tame edge's fits, though a part of the sum may not.
  var areas = [u16(0); tracks]

  // A point is in the diamond if 5x - 6|y| is above 0, and 5x + 6|y| is below 5 times the span.
  var lowest = [i16.max_value(); tracks], highest = zeros

  // Every step west lies between these two values of x.
  var west_low = [i16(max_span); tracks], west_high = zeros

  // This becomes 0 when two points are found to be the same.
  var difference = [Code.max_value(); tracks]

  for group in 0..groups {
    row = edges.rows[group / 4]
    var steps = [u16(0); tracks]
    for track in 0..tracks { steps[track] = u16.wrap(row[track] >> (16 * (group % 4))) }

    edit group_pairs = pairs[4 * group..4 * group + 4]
    for quarter in 0..4 {
      counts = [i16(8 * group + 2 * quarter + 1), i16(8 * group + 2 * quarter + 2)]
      var reached = last
      for track in 0..tracks {
        pair = Int((steps[track] >> (4 * quarter)) & 15)
        from = last[1][track]
        codes = [from +% first_changes[pair], from +% both_changes[pair]]
        for half in 0..2 {
          y = y_of(codes[half])
          (along, out) = (5 * x_of(codes[half]), 6 * max(y, -y))
          is_inner = counts[half] < sizes[track]
          lowest[track] = if is_inner { min(lowest[track], along - out) } else { lowest[track] }
          highest[track] = if is_inner { max(highest[track], along + out) } else { highest[track] }
          difference[track] = min(difference[track], codes[half] ^ last[half][track])
          reached[half][track] = codes[half]
        }

        (from_x, to_x) = (x_of(from), x_of(codes[1]))
        west_low[track] = if to_x < from_x { min(west_low[track], to_x) } else { west_low[track] }
        west_high[track] = if to_x < from_x {
          max(west_high[track], from_x)
        } else {
          west_high[track]
        }

        areas[track] = areas[track] +% (from & 255) *% y_changes[pair] +% own_areas[pair]
      }

      group_pairs[quarter] = reached
      last = reached
    }
  }

  var spans = zeros, signed_areas = zeros, strays: u32 = 0
  var first_at = i16.max_value(), last_at: i32 = 0
  walked = u16(8 * groups)
  for track in 0..tracks {
    // The spare lanes were walked as steps east.
    end = last[1][track] -% walked +% u16.wrap(sizes[track])
    span = x_of(end)
    is_inside =
      (y_of(end) == 0) & (span <= max_span) & (lowest[track] > 0) & (highest[track] < 5 * span)
    strays |= if is_inside { 0 } else { u32(1) << track }
    spans[track] = if is_inside { span } else { 0 }
    signed_areas[track] = i16.wrap(areas[track])

    // Unless it only doubles back, which has been seen to, a loop has steps west at both of its
    // sides. It takes x steps to get to x, and span - x to get from there to the end.
    can_loop = is_inside & (west_high[track] > 0)
    loop_end = i32(sizes[track]) - span + west_high[track]
    first_at = min(first_at, if can_loop { west_low[track] } else { i16.max_value() })
    last_at = max(last_at, if can_loop { loop_end } else { 0 })
  }

  if first_at < last_at {
    compare_all(pairs[(Int(first_at) - 1) / 2..(Int(last_at) + 1) / 2], edit difference)
  }

  for track in 0..tracks {
    spans[track] = if difference[track] == 0 { 0 } else { spans[track] }
  }

  Survey { spans, areas: signed_areas, strays }
}

// Compares each pair with all the later ones but its neighbor. Four are kept in registers at once.
inline fn compare_all(pairs: [Pair], edit difference: Codes) {
  var differences = [difference, difference], rest = pairs
  while rest.size >= 4 {
    held = [rest[0], rest[1], rest[2], rest[3]]
    compare(held[0], held[2], edit differences)
    compare(held[0], held[3], edit differences)
    compare(held[1], held[3], edit differences)
    rest = rest[4..]
    for later in rest {
      for k in 0..4 { compare(held[k], later, edit differences) }
    }
  }

  if rest.size == 3 { compare(rest[0], rest[2], edit differences) }
  for track in 0..tracks {
    difference[track] = min(differences[0][track], differences[1][track])
  }
}

inline fn compare(first: Pair, second: Pair, edit differences: Pair) {
  for half in 0..2 {
    for track in 0..tracks {
      different_bits = first[half][track] ^ second[half][track]
      differences[half][track] = min(differences[half][track], different_bits)
    }
  }
}
