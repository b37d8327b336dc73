import random
import ./plain { chain_of, pack }
import ./word { Step }

// Makes a path of straight runs, with a turn to the left or the right after each.
fn runs(count: Int, longest: Int, seed: Int) -> List<Step> {
  var rng = random.new(seed), steps = List<Step>()
  var heading = rng.below(4)
  for _ in 0..count {
    steps.grow_by(rng.between(1, longest), heading)
    heading = (heading + 1 + 2 * rng.below(2)) % 4
  }

  steps
}

test "a corner is a right turn with four straight steps on each side" {
  expect corners(chain_of("EEEESSSS")) == [4]
  expect corners(chain_of("EEEENNNN")).is_empty()
  expect corners(chain_of("EEESSSS")).is_empty()
  expect corners(chain_of("NNNNEEE")).is_empty()
}

test "a corner is found wherever it lies in a word" {
  for size in 4..100 {
    expect corners(chain_of("N".repeat(size) + "EEEE")) == [size]
  }
}

test "corners agree with a plain search" (count: u8, seed: Int) {
  steps = runs(count, 7, seed)
  expect corners(pack(steps)) == plain.corners(steps)
}

test "closing isn't meeting, but crossing, touching and doubling back are" {
  expect not meets_itself(Chain.new())
  expect not meets_itself(chain_of("ESWN"))
  expect meets_itself(chain_of("EESWNN"))
  expect meets_itself(chain_of("ESESWNWN"))
  expect meets_itself(chain_of("EEWS"))
}

test "meeting agrees with a set of points, at every step of a path" (count: u8, seed: Int) {
  steps = runs(count % 20, 9, seed)
  for size in 0..=steps.size {
    expect meets_itself(pack(steps[..size])) == plain.meets_itself(steps[..size])
  }
}
