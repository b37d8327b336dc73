// A path is a plain list of steps. Claims use these words to say what packed code does, and none of
// them is ever run.
import ./word { Step, Turns, east, north, shoulder, south, west }

part proofs/path

pub spec fn turned(steps: [Step], turns: Turns) -> [Step] {
  opaque

  claim result.size == steps.size
  claim every at in 0..steps.size { result[at] == (steps[at] + turns) % 4 }

  steps.map(step => Step((step + turns) % 4))
}

// The same path, walked from its other end.
pub spec fn backwards(steps: [Step]) -> [Step] {
  opaque

  claim result.size == steps.size
  claim every at in 0..steps.size { result[at] == (steps[steps.size - 1 - at] + 2) % 4 }

  turned(steps.reversed(), 2)
}

// The path with north and south swapped.
pub spec fn mirrored(steps: [Step]) -> [Step] {
  opaque

  claim result.size == steps.size
  claim every at in 0..steps.size { result[at] == (4 - steps[at]) % 4 }

  steps.map(step => Step((4 - step) % 4))
}

// The path turned to start east.
pub spec fn key(steps: [Step]) -> [Step] {
  opaque

  claim result.size == steps.size
  claim every at in 0..steps.size { result[at] == (steps[at] - steps[0] + 4) % 4 }

  if steps.size == 0 { steps } else { turned(steps, (4 - steps[0]) % 4) }
}

pub spec fn mate_key(steps: [Step]) -> [Step] { key(backwards(steps)) }

// A closed path, starting `start` steps further round.
pub spec fn restarted(steps: [Step], start: Int) -> [Step] {
  require 0 <= start <= steps.size

  steps[start..] + steps[..start]
}

pub spec fn is_straight(steps: [Step]) -> Bool {
  every at in 0..steps.size { steps[at] == steps[0] }
}

// The step at `at` is the first after a right turn that has a straight shoulder on each side.
pub spec fn is_corner(steps: [Step], at: Int) -> Bool {
  shoulder <= at <= steps.size - shoulder
    and steps[at] == (steps[at - 1] + 1) % 4
    and steps[at - 4] == steps[at - 1]
    and steps[at - 3] == steps[at - 1]
    and steps[at - 2] == steps[at - 1]
    and steps[at + 1] == steps[at]
    and steps[at + 2] == steps[at]
    and steps[at + 3] == steps[at]
}

// `found` has each corner that comes before `end`, in order, and nothing else.
pub spec fn lists_corners(found: [Int], steps: [Step], end: Int) -> Bool {
  (every corner in found { corner < end and is_corner(steps, corner) })
    and (every at in 0..end {
      if is_corner(steps, at) { found.has(at) }
    })
    and is_rising(found)
}

pub spec fn is_rising(numbers: [Int]) -> Bool {
  every later in 0..numbers.size {
    every earlier in 0..later { numbers[earlier] < numbers[later] }
  }
}

pub spec fn dx(step: Int) -> Int {
  if step == east { 1 } else if step == west { -1 } else { 0 }
}

pub spec fn dy(step: Int) -> Int {
  if step == south { 1 } else if step == north { -1 } else { 0 }
}

// These three say what walking the first `count` steps one by one comes to.
pub spec fn x_after(steps: [Step], count: Int) -> Int {
  if count <= 0 or count > steps.size { return 0 }
  x_after(steps, count - 1) + dx(steps[count - 1])
}

pub spec fn y_after(steps: [Step], count: Int) -> Int {
  if count <= 0 or count > steps.size { return 0 }
  y_after(steps, count - 1) + dy(steps[count - 1])
}

// Each step south adds its x, and each step north subtracts it. For a closed clockwise outline,
// that leaves the area inside (Green's theorem).
pub spec fn area_after(steps: [Step], count: Int) -> Int {
  if count <= 0 or count > steps.size { return 0 }
  step = steps[count - 1]
  x = x_after(steps, count - 1)
  area_after(steps, count - 1) + if step == south { x } else if step == north { -x } else { 0 }
}

pub spec fn area(steps: [Step]) -> Int { area_after(steps, steps.size) }

pub spec fn closes(steps: [Step]) -> Bool {
  x_after(steps, steps.size) == 0 and y_after(steps, steps.size) == 0
}

pub spec fn is_same_point(steps: [Step], first: Int, second: Int) -> Bool {
  x_after(steps, first) == x_after(steps, second)
    and y_after(steps, first) == y_after(steps, second)
}

// Two of its steps start from the same point.
pub spec fn meets_itself(steps: [Step]) -> Bool {
  any later in 0..steps.size {
    any earlier in 0..later { is_same_point(steps, earlier, later) }
  }
}

// Where (x, y) goes when it's turned clockwise around the origin.
pub spec fn turned_x(x: Int, y: Int, turns: Int) -> Int {
  if turns == 0 { x } else if turns == 1 { -y } else if turns == 2 { -x } else { y }
}

pub spec fn turned_y(x: Int, y: Int, turns: Int) -> Int {
  if turns == 0 { y } else if turns == 1 { x } else if turns == 2 { -y } else { -x }
}
