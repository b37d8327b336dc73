part of seal

proof fn lane_is_set(steps: u64, lane: Int, step: Step) {
  require 0 <= lane < lanes
  claim if word.step_at(steps, lane) == 0 {
    every other in 0..32 {
      word.step_at(steps | (u64(step) << (2 * lane)), other)
        == if other == lane { step } else { word.step_at(steps, other) }
    }
  } by bits
}

spec fn first_lanes(steps: [Step], start: Int, count: Int) -> u64 {
  require 0 <= count <= lanes
  decreases count
  claim every lane in 0..lanes {
    word.step_at(result, lane) == if lane < count { lane_of(steps, start + lane) } else { 0 }
  }

  if count == 0 { return 0 }
  earlier = first_lanes(steps, start, count - 1)
  step = lane_of(steps, start + count - 1)
  proof lane_is_set(earlier, count - 1, step)
  earlier | (u64(step) << (2 * (count - 1)))
}

proof fn word_is_sealed(steps: [Step], index: Int, unsealed: u64) {
  require index >= 0
  require every lane in 0..lanes {
    word.step_at(unsealed, lane)
      == if index * lanes + lane < steps.size { steps[index * lanes + lane] } else { 0 }
  }

  spec sealed = if steps.size / lanes == index {
    unsealed | (u64(1) << (2 * (steps.size % lanes)))
  } else {
    unsealed
  }

  claim word_of(steps, index) == sealed

  lane_is_set(unsealed, steps.size % lanes, 1)
  word.equal_by_lanes(word_of(steps, index), sealed)
}

pub proof fn ends_in_zeros(steps: [Step], index: Int) {
  require index * lanes > steps.size
  claim word_of(steps, index) == 0

  word.equal_by_lanes(word_of(steps, index), 0)
}

// Comparing sealed words is comparing steps.
pub proof fn equal_by_words(first: [Step], second: [Step], count: Int) {
  require first.size < count * lanes, second.size < count * lanes
  require every index in 0..count { word_of(first, index) == word_of(second, index) }
  claim first == second

  prove every at in 0..count * lanes { lane_of(first, at) == lane_of(second, at) } by {
    prove word.step_at(word_of(first, at / lanes), at % lanes)
      == word.step_at(word_of(second, at / lanes), at % lanes)
  }

  prove lane_of(first, first.size) == lane_of(second, first.size)
  prove lane_of(first, second.size) == lane_of(second, second.size)
  prove every at in 0..first.size { first[at] == second[at] } by {
    prove lane_of(first, at) == lane_of(second, at)
  }
}
