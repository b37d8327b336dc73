// A plain version of the rules about necks, and odd shapes to try them on.
import random
import ./necks { Neck }
import ./plain
import ./word { Step }

// Tries every pair of points, in the order that settles ties.
pub fn narrowest(steps: [Step]) -> Neck? {
  points = plain.points(steps)
  var best: Neck? = none
  for first in 0..steps.size {
    for second in first + 1..steps.size {
      (across, down) = (points[second].0 - points[first].0, points[second].1 - points[first].1)
      width_squared = across * across + down * down
      way = min(second - first, steps.size - second + first)
      if way * way < 16 * width_squared { continue }
      if best is some(neck) and neck.width_squared <= width_squared { continue }
      if is_inside(points, first, second) { best = Neck { first, second, width_squared } }
    }
  }

  best
}

// Returns true if the line between two of a closed path's points, apart from its ends, lies inside
// the path and doesn't touch it. Unlike the program, this follows the line, and uses no areas.
pub fn is_inside(points: [(Int, Int)], first: Int, second: Int) -> Bool {
  (x, y) = points[first]
  (across, down) = (points[second].0 - x, points[second].1 - y)

  // This stops wherever the line meets the grid, and at least once on the way there.
  scale = 2 * max(across.abs(), 1) * max(down.abs(), 1)
  for stride in [2 * max(across.abs(), 1), 2 * max(down.abs(), 1)] {
    for meeting in stride..=scale by stride {
      for part in meeting - 1..min(meeting + 1, scale) {
        if not surrounds(points, scale, x * scale + across * part, y * scale + down * part) {
          return false
        }
      }
    }
  }

  true
}

// Returns true if a place is inside a path that's been scaled up, and not on it.
fn surrounds(points: [(Int, Int)], scale: Int, x: Int, y: Int) -> Bool {
  var crossings = 0
  for at in 1..points.size {
    (from, to) = (points[at - 1], points[at])
    (left, right) = (min(from.0, to.0) * scale, max(from.0, to.0) * scale)
    (top, bottom) = (min(from.1, to.1) * scale, max(from.1, to.1) * scale)
    if left <= x <= right and top <= y <= bottom { return false }
    if left > x and top <= y < bottom { crossings += 1 }
  }

  crossings % 2 == 1
}

// Returns a clockwise outline with arms and inlets. It starts as a rectangle, and each dent pushes
// a run of its steps sideways. Now and then it's doubled, so that some of its parts are wide.
pub fn random_outline(dents: Int, seed: Int) -> List<Step> {
  var rng = random.new(seed)
  half = plain.steps_of("E".repeat(1 + rng.below(6)) + "S".repeat(1 + rng.below(6)))
  var steps = half + plain.turned(half, 2)
  for _ in 0..dents {
    if steps.size < 80 and rng.chance(0.04) { steps = steps.flat_map(step => [step, step]) }
    start = rng.below(steps.size)
    steps = steps[start..] + steps[..start]

    (length, push) = (1 + rng.below(min(steps.size / 2, 8)), Step(rng.below(4)))
    dented = without_spurs([push] + steps[..length] + [word.opposite(push)] + steps[length..])
    if plain.area(dented) > 0 and not plain.meets_itself(dented) { steps = dented }
  }

  steps
}

fn without_spurs(steps: [Step]) -> List<Step> {
  var kept = List<Step>()
  for step in steps {
    if kept.last() == word.opposite(step) { _ = kept.pop() } else { kept.push(step) }
  }

  kept
}
