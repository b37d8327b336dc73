// Finds a chain's corners, and whether it runs into itself.
import ./chain { Chain }
import ./path
import ./word { Step, corner_lanes, lanes, shoulder }

part proofs/shape

// The longest chain whose points all have coordinates of 32 bits.
pub const max_steps = (1 << 31) - 1

// Returns the position of the first step after each corner, in order.
pub fn corners(chain: Chain) -> List<Int> {
  claim path.lists_corners(result, chain.steps(), chain.size)

  var found = List<Int>()
  for start in 0..chain.size by corner_lanes {
    invariant path.lists_corners(found, chain.steps(), start + shoulder)

    var starts = word.corner_starts(chain.window(start))
    proof window_has_corners(chain, start)
    spec all_starts = starts
    spec var passed = 0
    while starts != 0 {
      invariant 0 <= passed <= corner_lanes
      invariant every lane in 0..lanes {
        word.step_at(starts, lane) == if lane < passed { 0 } else { word.step_at(all_starts, lane) }
      }

      invariant path.lists_corners(found, chain.steps(), start + passed + shoulder)

      proof lowest_lane(starts)
      corner = start + starts.trailing_zeros() / 2 + shoulder
      spec passed = corner - start - shoulder + 1

      // The lanes past the chain's end look like steps east, and mustn't complete a corner.
      if corner + shoulder <= chain.size { found.push(corner) }
      starts &= starts - 1
    }
  }

  found
}

// A point is packed with y in its high half and x in its low half, so a step is one addition. A
// walk starts in the middle of that range, and can't reach 0, which marks an empty slot.
const first_point: u64 = 0x8000_0000_8000_0000
const point_changes: [u64; 4] = [1, 1 << 32, u64.wrap(-1), u64.wrap(-1 << 32)]

// Returns true if two steps start from the same point, so that the chain crosses or touches
// itself. The points go in a hash table, whose size depends on the chain's length and not on the
// area that it covers.
pub fn meets_itself(chain: Chain) -> Bool {
  require chain.size <= max_steps
  claim result == path.meets_itself(chain.steps())

  spec steps = chain.steps()
  spec var places: [Int] = []
  slot_bits = u64(chain.size).bit_width() + 2
  var slots = List.filled(1 << slot_bits, u64(0)), point = first_point
  for at in 0..chain.size {
    invariant slots.size == 1 << slot_bits and places.size == at
    invariant point == packed_point(steps, at)
    invariant every slot in 0..slots.size {
      slots[slot] == 0 or any earlier in 0..at { slots[slot] == packed_point(steps, earlier) }
    }

    invariant every earlier in 0..at {
      0 <= places[earlier] < slots.size
        and slots[places[earlier]] == packed_point(steps, earlier)
        and is_full_between(slots, home(slots[places[earlier]], slot_bits), places[earlier])
    }

    invariant every later in 0..at {
      every earlier in 0..later { not path.is_same_point(steps, earlier, later) }
    }

    proof points_pack(steps, at)
    var slot = home(point, slot_bits)
    while slots[slot] != 0 {
      invariant 0 <= slot < slots.size and is_full_between(slots, home(point, slot_bits), slot)
      invariant every other in 0..slots.size {
        if is_between(home(point, slot_bits), other, slot) { slots[other] != point }
      }

      if slots[slot] == point { return true }
      proof wraps_around(slot, slot_bits)
      slot = (slot + 1) & (slots.size - 1)
    }

    slots[slot] = point
    spec places = places + [slot]
    point = point +% point_changes[chain.step(at)]
  }

  false
}

inline fn home(point: u64, slot_bits: Int) -> Int { Int(hash(point) >> (64 - slot_bits)) }

fn hash(point: u64) -> u64 {
  mixed = point *% 0x9e37_79b9_7f4a_7c15
  (mixed ^ (mixed >> 32)) *% 0xd6e8_feb8_6659_fd93
}
