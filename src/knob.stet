// Draws the wandering, knobbed edge between two pieces.
import random { Rng }
import ./chain { Chain }
import ./shape
import ./walk { Point, origin }
import ./word { Step, east, north, shoulder, south, west }

// The distance between a piece's corners, in steps. A smaller piece has no room for a knob, and the
// upper limit keeps an outline far below shape.max_steps.
pub type Span = Int where 32 <= it <= 1_000_000

// Returns an edge that starts and ends heading east, and ends `span` steps east of its start.
pub fn draw(edit rng: Rng, span: Span) -> Chain {
  loop {
    edge = Chain.of(trace_curve(control_points(edit rng), span))
    if is_usable(edge, span) { return edge }
  }
}

// Any edges that pass this test can be put together into pieces.
pub fn is_usable(edge: Chain, span: Span) -> Bool {
  stays_in_diamond(edge, span)
    and has_shoulders(edge)
    and not shape.meets_itself(edge)
    // The solver would take a sharp bend for a corner, in the piece on one side or the other.
    and shape.corners(edge).is_empty()
    and shape.corners(edge.backwards()).is_empty()
}

// An edge's diamond reaches from its two ends toward the centers of the pieces on either side. No
// two diamonds overlap, so edges that stay inside their own only meet at their ends. A diamond
// stops a sixth short of those centers, so that two sockets leave more than a sliver between them.
fn stays_in_diamond(edge: Chain, span: Span) -> Bool {
  var point = origin
  for at in 0..edge.size {
    if at > 0 and 6 * point.y.abs() >= 5 * min(point.x, span - point.x) { return false }
    point = point.after(edge.step(at))
  }

  point == Point { x: span, y: 0 }
}

// Two edges make a corner only if both run straight where they meet.
fn has_shoulders(edge: Chain) -> Bool {
  edge.size >= shoulder
    and every_step_is_east(edge, 0)
    and every_step_is_east(edge, edge.size - shoulder)
}

fn every_step_is_east(edge: Chain, start: Int) -> Bool {
  word.first_steps(edge.window(start), shoulder) == word.first_steps(word.repeated(east), shoulder)
}

// A point of a curve, in fractions of the span.
data Control { along: F64, out: F64 }

// One side of a knob, from the plain part of the edge to the top of the head. `along` is measured
// back from the knob's middle.
const half_knob = [
  Control { along: 0.075, out: -0.035 },
  Control { along: 0.055, out: 0.065 },
  Control { along: 0.165, out: 0.135 },
  Control { along: 0.1, out: 0.265 },
]

// Returns the points that pull the curve into shape between the edge's shoulders.
fn control_points(edit rng: Rng) -> List<Control> {
  facing = if rng.chance(0.5) { 1.0 } else { -1.0 }
  middle = 0.5 + jitter(edit rng, 0.06)
  lift = jitter(edit rng, 0.045)
  lean = jitter(edit rng, 0.25)
  scale = 1.0 + jitter(edit rng, 0.12)

  var points = List<Control>()
  points.push(Control { along: 0.18, out: jitter(edit rng, 0.05) })
  points.push(Control { along: 0.28, out: jitter(edit rng, 0.08) })
  for at in 0..2 * half_knob.size {
    is_rising = at < half_knob.size
    model = half_knob[if is_rising { at } else { 2 * half_knob.size - 1 - at }]
    along = (if is_rising { -model.along } else { model.along }) + lean * model.out
    points.push(Control {
      along: middle + scale * along + jitter(edit rng, 0.012),
      out: facing * (lift + scale * model.out + jitter(edit rng, 0.012)),
    })
  }

  points.push(Control { along: 0.72, out: jitter(edit rng, 0.08) })
  points.push(Control { along: 0.82, out: jitter(edit rng, 0.05) })
  points
}

fn jitter(edit rng: Rng, most: F64) -> F64 { most * (2.0 * rng.float() - 1.0) }

fn Control.toward(self, other: Control, part: F64) -> Control {
  Control { along: @along + (other.along - @along) * part, out: @out + (other.out - @out) * part }
}

// Follows a quadratic B-spline from shoulder to shoulder, by the nearest grid points.
fn trace_curve(controls: [Control], span: Span) -> List<Step> {
  margin = F64(shoulder) / F64(span)
  samples = span / 4  // This is about one for each step of the longest arc.

  var pen = Pen {}, start = Control { along: margin, out: 0.0 }
  pen.move_to(Point { x: shoulder, y: 0 })
  for at, control in controls {
    end = if at + 1 < controls.size {
      control.toward(controls[at + 1], 0.5)
    } else {
      Control { along: 1.0 - margin, out: 0.0 }
    }

    for sample in 1..=samples {
      part = F64(sample) / F64(samples)
      spot = start.toward(control, part).toward(control.toward(end, part), part)
      pen.move_to(Point { x: nearest_step(spot.along, span), y: nearest_step(spot.out, span) })
    }

    start = end
  }

  pen.move_to(Point { x: span, y: 0 })
  take pen.steps
}

fn nearest_step(fraction: F64, span: Span) -> Int {
  (fraction * F64(span)).round().to_int() else panic("a curve stays near its edge")
}

type Pen { at: Point = origin, steps: List<Step> = [] }

fn Pen.move_to(edit self, target: Point) {
  while @at != target {
    gap = target.minus(@at)
    step = if gap.x.abs() >= gap.y.abs() {
      if gap.x > 0 { east } else { west }
    } else {
      if gap.y > 0 { south } else { north }
    }

    // Where the curve only grazes a grid point, the pen comes straight back, and leaves no spur.
    if @steps.last() == word.opposite(step) { _ = @steps.pop() } else { @steps.push(step) }
    @at = @at.after(step)
  }
}
