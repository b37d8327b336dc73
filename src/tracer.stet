// Traces 32 curves at once, to the same steps as the pen in src/knob.stet.
//
// An arc's samples are found by adding up differences in fixed point, whose error is bounded. That
// picks the same grid points as the pen's floats, unless the arc passes very close to halfway
// between two. It's then sampled again with floats.
import ./bundle { Bundle, no_words, tracks, zeros }
import ./knob { Arc, Span, chances_per_edge, controls_per_edge }
import ./streams { Floats }
import ./walk { Point, origin }
import ./word { lanes, shoulder }

type Row = [u32; tracks]

// One coordinate of each track's curve, which runs from `first` to `last`.
type Curves { first: F64, last: F64, controls: List<Floats> }

inline fn Curves.arc(self, at: Int, track: Int) -> Arc {
  Arc.of(at, @first, @last, n => @controls[n][track])
}

// Returns what `knob.draft` would for each track's chances, or an empty chain for one that's
// too long for the room that it was given. No draft has been seen to be.
pub simd fn trace(chances: [Floats; chances_per_edge], span: Span) -> Bundle {
  flat = List<Floats>.filled(controls_per_edge, [0.0; tracks])
  var along = Curves { first: knob.margin(span), last: 1.0 - knob.margin(span), controls: flat }
  var out = Curves { first: 0.0, last: 0.0, controls: flat }
  for at in 0..controls_per_edge {
    var xs = [0.0; tracks], ys = [0.0; tracks]
    for track in 0..tracks {
      control = knob.control_point(at, n => chances[n][track])
      (xs[track], ys[track]) = (control.along, control.out)
    }

    (along.controls[at], out.controls[at]) = (xs, ys)
  }

  // The curves are traced from their ends, since it's easiest to add steps to a chain's start.
  var paths = Paths.new(span), moves = List<Row>.filled(knob.samples_per_arc(span), [0; tracks])
  paths.prepend([0; tracks], [2 * shoulder; tracks])
  for at in reverse 0..controls_per_edge {
    if not sample_quickly(along, out, at, span, edit moves) {
      sample_exactly(along, out, at, span, edit moves)
    }

    for some_moves in moves.chunks(moves_at_once) { paths.prepend_moves(some_moves) }
  }

  paths.prepend([0; tracks], [2 * shoulder; tracks])
  paths.bundle().without_spurs()
}

// With the control points in src/knob.stet, a curve goes between -0.8 and 1.5 steps along from one
// sample to the next, and under 0.8 out. So the pen moves -1 to 2 steps on each axis. A move is
// numbered by those two plus one, as x + 4y.
const move_count = 16

// A coordinate keeps only its fraction, in the low 28 bits. A step is added to its speed, so that
// adding the speed leaves the coordinate's half of the move in the high bits.
const fraction_bits = 28
const one_step: u32 = 1 << fraction_bits

// One coordinate of each track's arc. The numbers are modulo 2^32, so that they can go down.
type Axis { fraction: Row, speed: Row, acceleration: Row }

// Starts at the arcs' ends, with `doubt` added, so that an error can only make a fraction larger.
inline fn Axis.new(curves: Curves, at: Int, span: Span, doubt: u32) -> Axis {
  scale = F64(span) * F64(one_step)
  part = 1.0 / F64(knob.samples_per_arc(span))
  var fraction: Row = [0; tracks], speed: Row = [0; tracks], acceleration: Row = [0; tracks]
  for track in 0..tracks {
    arc = curves.arc(at, track)
    bend = (arc.start + arc.end - 2.0 * arc.control) * (part * part * scale)
    fraction[track] = (fixed(-scale * arc.end) +% (one_step / 2 + doubt)) % one_step
    speed[track] = fixed((arc.end - arc.control) * (2.0 * part * scale) - bend) +% one_step
    acceleration[track] = fixed(-2.0 * bend)
  }

  Axis { fraction, speed, acceleration }
}

// Rounds a number, modulo 2^32. Adding 1.5 times 2^52 leaves that in a float's low bits.
inline fn fixed(number: F64) -> u32 { u32.wrap((number + 6755399441055744.0).bits()) }

// Finds an arc's moves, from its end to its start. Returns false if any is in doubt.
inline fn sample_quickly(
  along: Curves,
  out: Curves,
  at: Int,
  span: Span,
  edit moves: [Row],
) -> Bool {
  // Each of an axis's numbers is rounded by half a unit, and this is over twice what that can come
  // to.
  doubt = u32(moves.size * moves.size / 2 + moves.size + 4)
  var x = Axis.new(along, at, span, doubt), y = Axis.new(out, at, span, doubt)
  var least: Row = [0; tracks]
  for track in 0..tracks { least[track] = min(x.fraction[track], y.fraction[track]) }

  for edit row in moves {
    for track in 0..tracks {
      moved_x = x.fraction[track] +% x.speed[track]
      moved_y = y.fraction[track] +% y.speed[track]
      x.speed[track] = x.speed[track] +% x.acceleration[track]
      y.speed[track] = y.speed[track] +% y.acceleration[track]
      (x.fraction[track], y.fraction[track]) = (moved_x % one_step, moved_y % one_step)
      least[track] = min(least[track], min(x.fraction[track], y.fraction[track]))
      row[track] = moved_x / one_step + 4 * (moved_y / one_step)
    }
  }

  var least_of_all = one_step
  for track in 0..tracks { least_of_all = min(least_of_all, least[track]) }
  least_of_all >= 2 * doubt
}

simd fn sample_exactly(along: Curves, out: Curves, at: Int, span: Span, edit moves: [Row]) {
  samples = moves.size
  var later = [0.0; tracks]
  for back in 0..=samples {
    // The pen starts an arc where the last one's final sample left it.
    (arc, sample) = if back < samples or at == 0 { (at, samples - back) } else { (at - 1, samples) }
    var spots = [0.0; tracks]
    for track in 0..tracks {
      x = along.arc(arc, track).nearest_step(sample, span)
      spots[track] = x + 4.0 * out.arc(arc, track).nearest_step(sample, span)
    }

    if back > 0 {
      edit row = moves[back - 1]
      for track in 0..tracks { row[track] = fixed(later[track] - spots[track] + 5.0) }
    }

    later = spots
  }
}

// The steps that the pen takes for each move, and how many bits they fill.
const move_steps = move_table(move => move.steps)
const move_widths = move_table(move => move.width)

data Move { steps: u32, width: u32 }

fn move_table(column: fn(Move) -> u32) -> [u32; move_count] {
  var entries = [u32(0); move_count]
  for at in 0..move_count {
    var gap = Point { x: at % 4 - 1, y: at / 4 - 1 }, move = Move { steps: 0, width: 0 }
    while gap != origin {
      step = knob.step_toward(gap)
      move = Move { steps: move.steps | (u32(step) << move.width), width: move.width + 2 }
      gap = gap.after(word.opposite(step))
    }

    entries[at] = column(move)
  }

  entries
}

// A curve takes under 2.5 steps a sample, so the steps of this many moves fit in half a word.
const moves_at_once = 6

// Each track's steps so far, in half words, and how many bits they fill.
type Paths { halves: List<Row>, widths: Row }

inline fn Paths.new(span: Span) -> Paths {
  Paths { halves: List.filled(2 * (span * 5 / 2 / lanes + 1), [0; tracks]), widths: [0; tracks] }
}

inline fn Paths.prepend_moves(edit self, moves: [Row]) {
  // A bit above the steps marks how far they reach.
  var steps: Row = [1; tracks], widths: Row = [0; tracks]
  for row in moves {
    for track in 0..tracks {
      move = Int(row[track] % move_count)
      steps[track] = (steps[track] <<% Int(move_widths[move] % 32)) | move_steps[move]
    }
  }

  for track in 0..tracks {
    width = (steps[track] | 1).bit_width() - 1
    (steps[track], widths[track]) = (steps[track] ^ (u32(1) << width), u32(width))
  }

  @prepend(steps, widths)
}

inline fn Paths.prepend(edit self, steps: Row, widths: Row) {
  var widest: u32 = 0
  for track in 0..tracks {
    @widths[track] += widths[track]
    widest = max(widest, @widths[track])
  }

  var carried = copy steps
  for edit half in @halves.first_items(Int(widest) / 32 + 1) {
    for track in 0..tracks {
      (bits, shift) = (half[track], Int(widths[track] % 32))
      half[track] = (bits <<% shift) | carried[track]
      carried[track] = (bits >> 1) >> (31 - shift)
    }
  }
}

inline fn Paths.bundle(self) -> Bundle {
  var rows = List.filled(@halves.size / 2, no_words), sizes = zeros
  for index, edit row in rows {
    (low, high) = (@halves[2 * index], @halves[2 * index + 1])
    for track in 0..tracks { row[track] = u64(low[track]) | (u64(high[track]) << 32) }
  }

  room = u32(32 * @halves.size)
  for track in 0..tracks {
    sizes[track] = if @widths[track] <= room { i16(@widths[track] / 2) } else { 0 }
  }

  Bundle.packed(rows, sizes)
}
