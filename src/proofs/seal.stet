// Why sealed words stand for just one list of steps.
part of seal

proof fn lane_is_set(steps: u64, lane: Int, step: Step) {
  require 0 <= lane < lanes
  claim if word.step_at(steps, lane) == 0 {
    every other in 0..32 {
      word.step_at(steps | (u64(step) << (2 * lane)), other)
        == if other == lane { step } else { word.step_at(steps, other) }
    }
  } by bits
}

spec fn first_lanes(steps: [Step], start: Int, count: Int) -> u64 {
  require 0 <= count <= lanes
  decreases count
  claim every lane in 0..lanes {
    word.step_at(result, lane) == if lane < count { lane_of(steps, start + lane) } else { 0 }
  }

  if count == 0 { return 0 }
  earlier = first_lanes(steps, start, count - 1)
  step = lane_of(steps, start + count - 1)
  proof lane_is_set(earlier, count - 1, step)
  earlier | (u64(step) << (2 * (count - 1)))
}

proof fn word_is_sealed(steps: [Step], index: Int, unsealed: u64) {
  require index >= 0
  require every lane in 0..lanes {
    word.step_at(unsealed, lane)
      == if index * lanes + lane < steps.size { steps[index * lanes + lane] } else { 0 }
  }

  spec sealed = if steps.size / lanes == index {
    unsealed | (u64(1) << (2 * (steps.size % lanes)))
  } else {
    unsealed
  }

  claim word_of(steps, index) == sealed

  lane_is_set(unsealed, steps.size % lanes, 1)
  word.equal_by_lanes(word_of(steps, index), sealed)
}

pub proof fn ends_in_zeros(steps: [Step], index: Int) {
  require index * lanes > steps.size
  claim word_of(steps, index) == 0
}

// Comparing sealed words is comparing steps.
pub proof fn equal_by_words(first: [Step], second: [Step], count: Int) {
  require first.size < count * lanes, second.size < count * lanes
  require every index in 0..count { word_of(first, index) == word_of(second, index) }
  claim first == second

  prove every at in 0..count * lanes { lane_of(first, at) == lane_of(second, at) } by {
    prove word.step_at(word_of(first, at / lanes), at % lanes)
      == word.step_at(word_of(second, at / lanes), at % lanes)
  }

  prove lane_of(first, first.size) == lane_of(second, first.size)
  prove lane_of(first, second.size) == lane_of(second, second.size)
}

// Where the seal is, going by the first `count` words.
spec fn size_in(words: [u64], count: Int) -> Int {
  decreases count
  claim 0 <= result <= max(min(count, words.size), 0) * lanes

  if count <= 0 or count > words.size { return 0 }
  last = words[count - 1]
  if last == 0 { size_in(words, count - 1) } else { (count - 1) * lanes + last.bit_width() / 2 }
}

pub spec fn is_padded(short: [u64], long: [u64]) -> Bool {
  short.size <= long.size and every index, steps in long {
    steps == if index < short.size { short[index] } else { 0 }
  }
}

proof fn padding_keeps_size(short: [u64], long: [u64], count: Int) {
  require is_padded(short, long), 0 <= count <= long.size
  decreases count
  claim size_in(long, count) == size_in(short, min(count, short.size))

  if count > 0 { padding_keeps_size(short, long, count - 1) }
}

pub proof fn padding_keeps_steps(short: [u64], long: [u64]) {
  require is_padded(short, long)
  claim steps_of(long) == steps_of(short)

  padding_keeps_size(short, long, long.size)
}

proof fn seal_is_highest(steps: u64, lane: Int) {
  require 0 <= lane < lanes
  claim if every other in 0..32 {
    other < lane or word.step_at(steps, other) == Int(other == lane)
  } {
    steps != 0 and steps.bit_width() / 2 == lane
  } by bits
}

// Unsealing undoes sealing.
pub proof fn comes_back(steps: [Step], words: [u64]) {
  require words.size == steps.size / lanes + 1,
    every index, sealed in words { sealed == word_of(steps, index) }
  claim steps_of(words) == steps

  seal_is_highest(words[words.size - 1], steps.size % lanes)
}
