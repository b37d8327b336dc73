// Words and lemmas for finding corners and crossings.
part of shape

proof fn window_has_corners(chain: Chain, start: Int) {
  require 0 <= start < chain.size
  claim every at in start + shoulder..start + shoulder + corner_lanes {
    path.is_corner(chain.steps(), at)
      == (at + shoulder <= chain.size
        and word.begins_corner(chain.window(start), at - start - shoulder))
  } by {
    word.corner_spelled_out(chain.window(start), at - start - shoulder)
  }
}

proof fn lowest_lane(starts: u64) {
  require starts != 0

  spec lowest = starts.trailing_zeros() / 2
  claim 0 <= lowest < lanes and word.step_at(starts, lowest) != 0 by bits
  claim every lane in 0..32 {
    if lane < lowest { word.step_at(starts, lane) == 0 }
  } by bits

  claim if word.step_at(starts, lowest) == 1 {
    every lane in 0..32 {
      word.step_at(starts & (starts - 1), lane)
        == if lane == lowest { 0 } else { word.step_at(starts, lane) }
    }
  } by bits
}

spec fn packed_point(steps: [Step], count: Int) -> Int {
  first_point + path.x_after(steps, count) + path.y_after(steps, count) * (1 << 32)
}

// Each point has a number of its own, which isn't 0.
proof fn points_pack(steps: [Step], at: Int) {
  require 0 <= at < steps.size <= max_steps
  claim 0 < packed_point(steps, at) < 1 << 64 and 0 < packed_point(steps, at + 1) < 1 << 64
  claim packed_point(steps, at + 1)
    == packed_point(steps, at) + path.dx(steps[at]) + path.dy(steps[at]) * (1 << 32)
  claim every earlier in 0..at {
    (packed_point(steps, earlier) == packed_point(steps, at))
      == path.is_same_point(steps, earlier, at)
  } by {
    path.stays_near(steps, earlier)
  }
}

// A search that starts at `from` comes to `slot` before it comes to `to`.
spec fn is_between(from: Int, slot: Int, to: Int) -> Bool {
  if from <= to { from <= slot < to } else { slot >= from or slot < to }
}

spec fn is_full_between(slots: [u64], from: Int, to: Int) -> Bool {
  every slot in 0..slots.size {
    if is_between(from, slot, to) { slots[slot] != 0 }
  }
}

proof fn wraps_around(slot: Int, slot_bits: Int) {
  require 0 <= slot_bits <= 40, 0 <= slot < 1 << slot_bits
  claim (slot + 1) & ((1 << slot_bits) - 1)
    == if slot + 1 < 1 << slot_bits { slot + 1 } else { 0 } by bits
}
