// An outline's points, and the straight lines between them. Point K is where the first K steps
// lead.
import ./chain { Chain }
import ./chord
import ./path
import ./walk { Point, Walk, origin }
import ./word { Step }

// It has the walk to each point, and then the walk all the way round.
pub type Contour { walks: List<Walk>, pub readonly steps: ProofOnly<List<Step>> }
  claim @walks.size == @steps.size + 1
    and every at, walked in @walks { is_walk_to(walked, @steps, at) }

spec fn is_walk_to(walked: Walk, steps: [Step], at: Int) -> Bool {
  walked.end.x == path.x_after(steps, at)
    and walked.end.y == path.y_after(steps, at)
    and walked.area == path.area_after(steps, at)
}

pub fn Contour.of(outline: Chain) -> Contour {
  claim result.steps == outline.steps()

  var so_far = Walk { end: origin, area: 0 }
  var walks = List.filled(outline.size + 1, so_far)
  for at in 0..outline.size {
    invariant walks.size == outline.size + 1 and is_walk_to(so_far, outline.steps(), at)

    // The type's claim holds for the points so far.
    invariant every done in 0..at + 1 { is_walk_to(walks[done], outline.steps(), done) }

    step = outline.step(at)
    area = so_far.area + so_far.end.x * walk.y_change(step)
    so_far = Walk { end: so_far.end.after(step), area }
    walks[at + 1] = so_far
  }

  Contour { walks, steps: proof_only(outline.steps()) }
}

pub fn Contour.size(self) -> Int { @walks.size - 1 }

pub inline fn Contour.gap(self, from: Int, to: Int) -> Point {
  claim result.x == chord.across(@steps, from, to) and result.y == chord.down(@steps, from, to)

  @walks[to].end.minus(@walks[from].end)
}

// The fewest steps that could lead from one point to another.
pub inline fn Contour.distance(self, from: Int, to: Int) -> Int {
  claim result == chord.distance(@steps, from, to)

  gap = @gap(from, to)
  gap.x.abs() + gap.y.abs()
}

// How far apart two points are, across or down, whichever is more.
pub inline fn Contour.longer_gap(self, from: Int, to: Int) -> Int {
  claim result == chord.longer_gap(@steps, from, to)

  gap = @gap(from, to)
  max(gap.x.abs(), gap.y.abs())
}

// Returns twice the area that's enclosed by going round from `first` to `second`, and straight
// back. It's negative for a socket, whose outline runs counterclockwise.
inline fn Contour.part_area(self, first: Int, second: Int) -> Int {
  claim result == chord.part_area(@steps, first, second)

  (from, to) = (@walks[first], @walks[second])
  2 * (to.area - from.area) + (from.end.x + to.end.x) * (from.end.y - to.end.y)
}

// A line splits the outline into two loops. Returns twice the lesser of their areas.
pub inline fn Contour.lesser_area(self, first: Int, second: Int) -> Int {
  spec area = chord.part_area(@steps, first, second)
  claim result == min(area, 2 * path.area(@steps) - area)

  part = @part_area(first, second)
  min(part, 2 * @walks[@size()].area - part)
}

// Returns true if a line, apart from its ends, lies inside the piece and doesn't touch the outline.
// One that doesn't touch it is all inside, and parts it in two, or all outside, and closes a
// socket.
pub fn Contour.is_inside(self, first: Int, second: Int) -> Bool {
  require 0 <= first < second < @size()
  claim result == chord.is_inside(@steps, first, second)

  @lesser_area(first, second) > 0 and not @is_touched(first, second)
}

fn Contour.is_touched(self, first: Int, second: Int) -> Bool {
  claim result == any at in 0..@steps.size { chord.touches(@steps, first, second, at) }

  most_per_step = @longer_gap(first, second)
  var at = 0
  while at < @size() {
    invariant at >= 0
      and every done in 0..min(at, @steps.size) { not chord.touches(@steps, first, second, done) }

    // A step can't touch the line until the outline has had enough steps to get there.
    steps_away = @side(first, second, at).abs() / most_per_step
    if steps_away == 0 and @touches(first, second, at) { return true }
    prove every later in at..min(at + steps_away, @steps.size) {
      not chord.touches(@steps, first, second, later)
    } by {
      chord.is_out_of_reach(@steps, first, second, at, steps_away, later)
    }

    at += max(steps_away, 1)
  }

  false
}

// Returns true if step `at` starts on a line or crosses it, between the line's ends.
inline fn Contour.touches(self, first: Int, second: Int, at: Int) -> Bool {
  claim result == chord.touches(@steps, first, second, at)

  line = @gap(first, second)
  if @side(first, second, at) == 0 { return 0 < dot(line, @gap(first, at)) < dot(line, line) }
  are_opposite(@side(first, second, at), @side(first, second, at + 1))
    and are_opposite(@side(at, at + 1, first), @side(at, at + 1, second))
}

// Its sign says which side of a line point `at` is on.
pub inline fn Contour.side(self, first: Int, second: Int, at: Int) -> Int {
  claim result == chord.side(@steps, first, second, at)

  (line, point) = (@gap(first, second), @gap(first, at))
  line.x * point.y - line.y * point.x
}

pub fn are_opposite(one: Int, other: Int) -> Bool { min(one, other) < 0 < max(one, other) }

pub fn dot(one: Point, other: Point) -> Int { one.x * other.x + one.y * other.y }
