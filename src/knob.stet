// Draws the wandering, knobbed edge between two pieces.
import random { Rng }
import ./chain { Chain }
import ./contour { Contour }
import ./necks
import ./shape
import ./walk { Point, origin }
import ./word { Step, east, north, shoulder, south, west }

// The distance between a piece's corners, in steps. A smaller piece has no room for a knob, and the
// upper limit keeps an outline far below shape.max_steps.
pub type Span = Int where 32 <= it <= 1_000_000

// The most that can be asked of a cut's necks. Most knobs' stems are a little wider than this.
pub fn neck_limit(span: Span) -> Size { span / 10 }

// No piece may have a neck that's narrower than this.
pub type LeastNeck = Size where it >= 1

// What's asked of all of a cut's edges. With no least neck, they needn't be sturdy.
pub data Design { span: Span, least_neck: LeastNeck? }
  where least_neck is none or (least_neck is some(width) and width <= neck_limit(span))

// The edge has to be usable.
pub fn Design.allows(self, edge: Chain) -> Bool {
  least_neck = @least_neck else return true
  is_sturdy(edge, @span, least_neck)
}

// Returns an edge that starts and ends heading east, and ends a span east of its start.
pub fn draw(edit rng: Rng, design: Design) -> Chain {
  loop {
    edge = draft(edit rng, design.span)
    if is_usable(edge, design.span) and design.allows(edge) { return edge }
  }
}

// Returns an edge that may not be usable.
pub fn draft(edit rng: Rng, span: Span) -> Chain {
  var chances = [0.0; chances_per_edge]
  for edit chance in chances { chance = rng.float() }
  controls = List.filled_by(controls_per_edge, at => control_point(at, n => chances[n]))
  Chain.of(trace_curve(controls, span))
}

// Any edges that pass this test can be put together into pieces.
pub fn is_usable(edge: Chain, span: Span) -> Bool {
  stays_in_diamond(edge, span)
    and has_shoulders(edge)
    and not shape.meets_itself(edge)
    // The solver would take a sharp bend for a corner, in the piece on one side or the other.
    and shape.corners(edge).is_empty()
    and shape.corners(edge.backwards()).is_empty()
}

// An edge's diamond reaches from its two ends toward the centers of the pieces on either side. No
// two diamonds overlap, so edges that stay inside their own only meet at their ends. A diamond
// stops a sixth short of those centers, so that two sockets leave more than a sliver between them.
fn stays_in_diamond(edge: Chain, span: Span) -> Bool {
  var point = origin
  for at in 0..edge.size {
    if at > 0 and 6 * point.y.abs() >= 5 * min(point.x, span - point.x) { return false }
    point = point.after(edge.step(at))
  }

  point == Point { x: span, y: 0 }
}

// Two edges make a corner only if both run straight where they meet.
fn has_shoulders(edge: Chain) -> Bool {
  edge.size >= shoulder
    and every_step_is_east(edge, 0)
    and every_step_is_east(edge, edge.size - shoulder)
}

fn every_step_is_east(edge: Chain, start: Int) -> Bool {
  word.first_steps(edge.window(start), shoulder) == word.first_steps(word.repeated(east), shoulder)
}

// Usable edges that pass this test lock, and make no neck narrower than `least_neck`, however
// they're put together. Its ends would be on one edge, or on two that meet at a corner, since the
// diamonds of opposite edges are a sixth of the span apart.
pub fn is_sturdy(edge: Chain, span: Span, least_neck: LeastNeck) -> Bool {
  // This piece has one side of the edge at its top, and the other at its bottom.
  side = Chain.straight(south, span)
  both_sides = edge.joined(side).joined(edge.backwards()).joined(side.backwards())
  has_wider_head(edge)
    and clears_corner(edge, least_neck)
    and clears_corner(edge.mate_key(), least_neck)
    and necks.narrowest(both_sides, limit: least_neck) is none
}

// On a small piece, rounding to the grid can leave a thick stem as wide as its head. This goes down
// both sides of the knob from its tip, a row at a time, until they come closer together.
fn has_wider_head(edge: Chain) -> Bool {
  points = Contour.of(edge)
  var tip = 0
  for at in 0..edge.size {
    if points.gap(0, at).y.abs() > points.gap(0, tip).y.abs() { tip = at }
  }

  var left = tip, right = tip
  for depth in 1..=points.gap(0, tip).y.abs() {
    width_above = points.gap(left, right).x
    while points.gap(tip, left).y.abs() < depth { left -= 1 }
    while points.gap(tip, right).y.abs() < depth { right += 1 }
    if points.gap(left, right).x < width_above { return true }
  }

  false
}

// Two edges that leave a corner lie on either side of its diagonal, so a line between them is at
// least as long as its ends' clearances from that diagonal together. With N for `least_neck`:
// - A point near the corner has to be fewer steps from it than four times its clearance, so two of
//   them are too few steps apart to make a neck.
// - A far point has to have a clearance of N / 2, so it's N from any other that has. One that
//   hasn't is near, and under 2N steps from the corner, which leaves it more than N from every far
//   point.
fn clears_corner(edge: Chain, least_neck: LeastNeck) -> Bool {
  var point = origin
  for steps in 1..=edge.size {
    point = point.after(edge.step(steps - 1))
    is_near = point.x + point.y.abs() < 4 * least_neck
    lead = point.x - point.y.abs()  // This is the clearance times the square root of 2.
    is_clear = if is_near {
      5 * steps <= 14 * lead
    } else {
      2 * lead * lead >= least_neck * least_neck
    }

    if not is_clear { return false }
  }

  true
}

// A point of a curve, in fractions of the span.
pub data Control { along: F64, out: F64 }

// One side of a knob, from the plain part of the edge to the top of the head. `along` is measured
// back from the knob's middle.
const half_knob = [
  Control { along: 0.075, out: -0.035 },
  Control { along: 0.055, out: 0.065 },
  Control { along: 0.165, out: 0.135 },
  Control { along: 0.1, out: 0.265 },
]

pub const controls_per_edge = 12
pub const chances_per_edge = 25

// Returns one of the points that pull the curve into shape between the edge's shoulders. `chance`
// gives the edge's random numbers, which are from 0 to 1.
pub inline fn control_point(at: Int, chance: fn(Int) -> F64) -> Control {
  match at {
    0 => Control { along: 0.18, out: jitter(chance(5), 0.05) }
    1 => Control { along: 0.28, out: jitter(chance(6), 0.08) }
    10 => Control { along: 0.72, out: jitter(chance(23), 0.08) }
    11 => Control { along: 0.82, out: jitter(chance(24), 0.05) }
    else => knob_point(at - 2, chance)
  }
}

inline fn knob_point(at: Int, chance: fn(Int) -> F64) -> Control {
  facing = if chance(0) < 0.5 { 1.0 } else { -1.0 }
  middle = 0.5 + jitter(chance(1), 0.06)
  lift = jitter(chance(2), 0.045)
  lean = jitter(chance(3), 0.25)
  scale = 1.0 + jitter(chance(4), 0.12)

  is_rising = at < half_knob.size
  model = half_knob[if is_rising { at } else { 2 * half_knob.size - 1 - at }]
  along = (if is_rising { -model.along } else { model.along }) + lean * model.out
  Control {
    along: middle + scale * along + jitter(chance(7 + 2 * at), 0.012),
    out: facing * (lift + scale * model.out + jitter(chance(8 + 2 * at), 0.012)),
  }
}

fn jitter(chance: F64, most: F64) -> F64 { most * (2.0 * chance - 1.0) }

// The curve is a quadratic B-spline from shoulder to shoulder, with an arc for each control point.
// This is one coordinate of an arc.
pub data Arc { start: F64, control: F64, end: F64 }

// Returns one coordinate of the arc around control point `at`. The curve runs from `first` to
// `last`.
pub inline fn Arc.of(at: Int, first: F64, last: F64, control: fn(Int) -> F64) -> Arc {
  before = toward(control(max(at - 1, 0)), control(at), 0.5)
  after = toward(control(at), control(min(at + 1, controls_per_edge - 1)), 0.5)
  Arc {
    start: if at == 0 { first } else { before },
    control: control(at),
    end: if at == controls_per_edge - 1 { last } else { after },
  }
}

// Returns the coordinate of the grid point that's nearest to a sample of the arc.
pub inline fn Arc.nearest_step(self, sample: Int, span: Span) -> F64 {
  part = F64(sample) / F64(samples_per_arc(span))
  (toward(toward(@start, @control, part), toward(@control, @end, part), part) * F64(span)).round()
}

fn toward(from: F64, to: F64, part: F64) -> F64 { from + (to - from) * part }

// This is about one for each step of the longest arc.
pub fn samples_per_arc(span: Span) -> Int { span / 4 }

// How far along the edge its curve starts, as a fraction of the span.
pub fn margin(span: Span) -> F64 { F64(shoulder) / F64(span) }

// Follows the curve by the nearest grid points.
fn trace_curve(controls: [Control], span: Span) -> List<Step> {
  var pen = Pen {}
  pen.move_to(Point { x: shoulder, y: 0 })
  for at in 0..controls_per_edge {
    along = Arc.of(at, margin(span), 1.0 - margin(span), n => controls[n].along)
    out = Arc.of(at, 0.0, 0.0, n => controls[n].out)
    for sample in 1..=samples_per_arc(span) {
      (x, y) = (along.nearest_step(sample, span), out.nearest_step(sample, span))
      pen.move_to(Point { x: whole(x), y: whole(y) })
    }
  }

  pen.move_to(Point { x: span, y: 0 })
  take pen.steps
}

fn whole(steps: F64) -> Int { steps.to_int() else panic("a curve stays near its edge") }

type Pen { at: Point = origin, steps: List<Step> = [] }

fn Pen.move_to(edit self, target: Point) {
  while @at != target {
    step = step_toward(target.minus(@at))

    // Where the curve only grazes a grid point, the pen comes straight back, and leaves no spur.
    if @steps.last() == word.opposite(step) { _ = @steps.pop() } else { @steps.push(step) }
    @at = @at.after(step)
  }
}

pub fn step_toward(gap: Point) -> Step {
  if gap.x.abs() >= gap.y.abs() {
    if gap.x > 0 { east } else { west }
  } else {
    if gap.y > 0 { south } else { north }
  }
}
