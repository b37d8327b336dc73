// Plain versions of the packed operations, which walk a list of steps one by one.
import random
import ./chain { Chain }
import ./word { Step }

// Reads steps that are written as letters, such as "ESWN".
pub fn steps_of(letters: Str) -> List<Step> {
  letters.bytes.map(letter => Step("ESWN".find(letter) else panic("not a compass letter")))
}

pub fn random_steps(count: Size, seed: Int) -> List<Step> {
  var rng = random.new(seed), steps = List<Step>()
  for _ in 0..count { steps.push(rng.below(4)) }
  steps
}

pub fn pack(steps: [Step]) -> Chain {
  var words = List<u64>()
  for at, step in steps {
    if at % 32 == 0 { words.push(0) }
    words[at / 32] += u64(step) << (2 * (at % 32))
  }

  Chain.packed(words, steps.size)
}

pub fn unpack(chain: Chain) -> List<Step> { List.filled_by(chain.size, at => chain.step(at)) }

pub fn chain_of(letters: Str) -> Chain { pack(steps_of(letters)) }

pub fn turned(steps: [Step], turns: Int) -> List<Step> {
  steps.map(step => Step((step + turns) % 4))
}

pub fn backwards(steps: [Step]) -> List<Step> { turned(steps.reversed(), 2) }

pub fn mirrored(steps: [Step]) -> List<Step> {
  steps.map(step => if step % 2 == 1 { Step(4 - step) } else { step })
}

// Returns every point on the path from `start`, including both ends.
pub fn points(steps: [Step], start: (Int, Int) = (0, 0)) -> List<(Int, Int)> {
  var visited: List<(Int, Int)> = [start]
  for at, step in steps {
    (x, y) = visited[at]
    visited.push([(x + 1, y), (x, y + 1), (x - 1, y), (x, y - 1)][step])
  }

  visited
}

// Finds the area inside a closed path by the shoelace formula.
pub fn area(steps: [Step]) -> Int {
  path = points(steps)
  var doubled = 0
  for at in 1..path.size {
    doubled += path[at - 1].0 * path[at].1 - path[at].0 * path[at - 1].1
  }

  doubled / 2
}

pub fn meets_itself(steps: [Step]) -> Bool { Set.of(points(steps)[..steps.size]).size < steps.size }

pub fn corners(steps: [Step]) -> List<Int> {
  var found = List<Int>()
  for at in 4..=steps.size - 4 {
    is_corner = steps[at - 4..at].all(step => (step + 1) % 4 == steps[at])
      and steps[at..at + 4].all(step => step == steps[at])
    if is_corner { found.push(at) }
  }

  found
}

// An outline, and the point on a board where it starts.
pub data Laid { start: (Int, Int), steps: List<Step> }

// Returns true if the outlines cover each square of a board once, and nothing outside it. Unlike
// the program, this paints the squares.
pub fn covers_board(width: Int, height: Int, outlines: [Laid]) -> Bool {
  var coats = List.filled(width * height, 0)
  for outline in outlines {
    path = points(outline.steps, outline.start)
    if path.any(((x, y)) => x < 0 or x > width or y < 0 or y > height) { return false }

    // Along each row of squares, the outline's crossings go in and out by turns.
    var crossings = List<(Int, Int)>()
    for at in 1..path.size {
      (x, y) = path[at]
      if y != path[at - 1].1 { crossings.push((min(y, path[at - 1].1), x)) }
    }

    crossings.sort()
    for at in 0..crossings.size by 2 {
      (y, left) = crossings[at]
      for x in left..crossings[at + 1].1 { coats[y * width + x] += 1 }
    }
  }

  coats.all(count => count == 1)
}
