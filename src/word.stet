// Compass steps, and operations on a whole word of them at once.
//
// A word holds 32 steps in two-bit lanes, with the first step in the lowest lane.

// The steps are numbered clockwise, so adding one to a step turns it to the right. As on a page,
// x grows to the east and y to the south.
pub type Step = Int where 0 <= it < 4

pub const east = 0
pub const south = 1
pub const west = 2
pub const north = 3

// A number of clockwise quarter turns.
pub type Turns = Int where 0 <= it < 4

pub const lanes = 32

pub const low_bits: u64 = 0x5555_5555_5555_5555
const high_bits: u64 = 0xaaaa_aaaa_aaaa_aaaa

pub fn turned_step(step: Step, turns: Turns) -> Step { (step + turns) % 4 }

pub fn opposite(step: Step) -> Step { turned_step(step, 2) }

// Returns how far `from` has to turn to point the same way as `to`.
pub fn turns_between(from: Step, to: Step) -> Turns {
  claim turned_step(from, result) == to

  (to - from + 4) % 4
}

pub fn step_at(word: u64, lane: Int) -> Step {
  require 0 <= lane < lanes

  Int((word >> (2 * lane)) & 3)
}

pub proof fn equal_by_lanes(first: u64, second: u64) {
  claim if every lane in 0..32 { step_at(first, lane) == step_at(second, lane) } {
    first == second
  } by bits
}

pub proof fn lanes_overlay(first: u64, second: u64) {
  claim every lane in 0..32 {
    if step_at(first, lane) == 0 or step_at(second, lane) == 0 {
      step_at(first | second, lane) == step_at(first, lane) + step_at(second, lane)
    }
  } by bits
}

// Returns the four steps in one of a word's bytes.
pub fn byte_at(word: u64, byte: Int) -> u8 {
  require 0 <= byte < 8
  claim every lane in 0..4 { step_at(result, lane) == step_at(word, 4 * byte + lane) } by bits

  u8.wrap(word >> (8 * byte))
}

// Returns a word with this step in every lane.
pub fn repeated(step: Step) -> u64 {
  claim every lane in 0..32 { step_at(result, lane) == step } by bits

  low_bits * u64(step)
}

// Keeps the first `count` steps, and clears the other lanes.
pub fn first_steps(word: u64, count: Int) -> u64 {
  require 1 <= count <= lanes
  claim every lane in 0..32 {
    step_at(result, lane) == if lane < count { step_at(word, lane) } else { 0 }
  } by bits

  word & (u64.max_value() >> (64 - 2 * count))
}

// Returns the 32 steps that begin `skipped` lanes into `first` and run on into `second`.
pub fn spanning(first: u64, second: u64, skipped: Int) -> u64 {
  require 0 <= skipped < lanes
  claim every lane in 0..32 {
    step_at(result, lane)
      == if lane + skipped < lanes {
        step_at(first, lane + skipped)
      } else {
        step_at(second, lane + skipped - lanes)
      }
  } by bits

  // `second` is shifted in two parts, since one shift can't move it by all 64 bits.
  (first >> (2 * skipped)) | ((second <<% 2) <<% (62 - 2 * skipped))
}

// Returns the first `count` steps of `first`, followed by as many of `second` as fit.
pub fn spliced(first: u64, count: Int, second: u64) -> u64 {
  require 1 <= count < lanes
  claim every lane in 0..32 {
    step_at(result, lane)
      == if lane < count { step_at(first, lane) } else { step_at(second, lane - count) }
  } by bits

  first_steps(first, count) | (second <<% (2 * count))
}

// Turns all 32 steps.
pub fn turned(word: u64, turns: Turns) -> u64 {
  claim every lane in 0..32 {
    step_at(result, lane) == turned_step(step_at(word, lane), turns)
  } by bits

  // This is a two-bit addition in each lane, with no carry from one lane to the next.
  addend = repeated(turns)
  carries = (word & addend & low_bits) << 1
  word ^ addend ^ carries
}

// Reverses the 32 steps and gives each a half turn, which walks the same path from its other end.
pub fn backwards(word: u64) -> u64 {
  claim every lane in 0..32 { step_at(result, lane) == opposite(step_at(word, 31 - lane)) } by bits

  bytes = word.swap_bytes()
  nibbles = ((bytes >> 4) & 0x0f0f_0f0f_0f0f_0f0f) | ((bytes & 0x0f0f_0f0f_0f0f_0f0f) << 4)
  steps = ((nibbles >> 2) & 0x3333_3333_3333_3333) | ((nibbles & 0x3333_3333_3333_3333) << 2)
  steps ^ high_bits
}

// Swaps north and south.
pub fn mirrored(word: u64) -> u64 {
  claim every lane in 0..32 { step_at(result, lane) == (4 - step_at(word, lane)) % 4 } by bits

  word ^ ((word & low_bits) << 1)
}

// A corner is this many steps in one direction, a right turn, and as many in the new direction.
pub const shoulder = 4

// A word has room for a whole corner that begins in any of its first 25 lanes.
pub const corner_lanes = lanes - 2 * shoulder + 1

// Returns a word that has 1 in each lane where a corner begins, and 0 in the others.
pub fn corner_starts(word: u64) -> u64 {
  claim every lane in 0..32 { step_at(result, lane) == Int(begins_corner(word, lane)) } by bits

  between_shoulders(word, equal_lanes(turned(word, 1), word >> 2))
}

// Like `corner_starts`, for corners that turn either way.
pub fn bend_starts(word: u64) -> u64 {
  claim result == corner_starts(word) | corner_starts(mirrored(word)) by bits

  between_shoulders(word, (word ^ (word >> 2)) & low_bits)
}

// `turns` has 1 in each lane whose step is followed by the right kind of turn.
fn between_shoulders(word: u64, turns: u64) -> u64 {
  straight = equal_lanes(word, word >> 2)
  shoulders = straight & (straight >> 2) & (straight >> 4)
  first_steps(shoulders & (turns >> 6) & (shoulders >> 8), corner_lanes)
}

pub spec fn begins_corner(word: u64, lane: Int) -> Bool {
  0 <= lane < corner_lanes and every k in 0..8 {
    step_at(word, lane + k) == turned_step(step_at(word, lane), if k < shoulder { 0 } else { 1 })
  }
}

pub proof fn corner_spelled_out(word: u64, lane: Int) {
  require 0 <= lane < corner_lanes

  spec before = step_at(word, lane + 3)
  spec after = step_at(word, lane + 4)
  claim begins_corner(word, lane)
    == (after == (before + 1) % 4
      and step_at(word, lane) == before
      and step_at(word, lane + 1) == before
      and step_at(word, lane + 2) == before
      and step_at(word, lane + 5) == after
      and step_at(word, lane + 6) == after
      and step_at(word, lane + 7) == after) by bits
}

// Returns a word that has 1 in each lane where the two words have the same step.
pub fn equal_lanes(first: u64, second: u64) -> u64 {
  differences = first ^ second
  ~(differences | (differences >> 1)) & low_bits
}
