// An outline's points, and the straight lines between them. Point K is where the first K steps
// lead.
import ./chain { Chain }
import ./walk { Point, Walk, origin }

// It has the walk to each point, and then the walk all the way round.
pub type Contour { walks: List<Walk> }

pub fn Contour.of(outline: Chain) -> Contour {
  var so_far = Walk { end: origin, area: 0 }
  var walks = List.filled(outline.size + 1, so_far)
  for at in 0..outline.size {
    step = outline.step(at)
    area = so_far.area + so_far.end.x * walk.y_change(step)
    so_far = Walk { end: so_far.end.after(step), area }
    walks[at + 1] = so_far
  }

  Contour { walks }
}

pub fn Contour.size(self) -> Int { @walks.size - 1 }

pub inline fn Contour.gap(self, from: Int, to: Int) -> Point {
  @walks[to].end.minus(@walks[from].end)
}

// Returns twice the area that's enclosed by going round from `first` to `second`, and straight
// back. It's negative for a socket, whose outline runs counterclockwise.
inline fn Contour.part_area(self, first: Int, second: Int) -> Int {
  (from, to) = (@walks[first], @walks[second])
  2 * (to.area - from.area) + (from.end.x + to.end.x) * (from.end.y - to.end.y)
}

// A line splits the outline into two loops. Returns twice the lesser of their areas.
pub inline fn Contour.lesser_area(self, first: Int, second: Int) -> Int {
  part = @part_area(first, second)
  min(part, 2 * @walks[@size()].area - part)
}

// Returns true if a line, apart from its ends, lies inside the piece and doesn't touch the outline.
// One that doesn't touch it is all inside, and parts it in two, or all outside, and closes a
// socket.
pub fn Contour.is_inside(self, first: Int, second: Int) -> Bool {
  require 0 <= first < second < @size()

  @lesser_area(first, second) > 0 and not @is_touched(first, second)
}

fn Contour.is_touched(self, first: Int, second: Int) -> Bool {
  line = @gap(first, second)
  most_per_step = max(line.x.abs(), line.y.abs())
  var at = 0
  while at < @size() {
    // A step can't touch the line until the outline has had enough steps to get there.
    start = @gap(first, at)
    steps_away = cross(line, start).abs() / most_per_step
    if steps_away == 0 and step_touches(line, start, @gap(first, at + 1)) { return true }
    at += max(steps_away, 1)
  }

  false
}

// Returns true if a step starts on a line from the origin, or crosses it, between the line's ends.
fn step_touches(line: Point, start: Point, end: Point) -> Bool {
  if cross(line, start) == 0 { return 0 < dot(line, start) < dot(line, line) }

  step = end.minus(start)
  are_opposite(cross(line, start), cross(line, end))
    and are_opposite(cross(step, start), cross(step, start.minus(line)))
}

fn are_opposite(one: Int, other: Int) -> Bool { min(one, other) < 0 < max(one, other) }

// Its sign says which side of a line from the origin a point is on.
fn cross(line: Point, point: Point) -> Int { line.x * point.y - line.y * point.x }

pub fn dot(one: Point, other: Point) -> Int { one.x * other.x + one.y * other.y }
