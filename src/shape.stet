// Finds a chain's corners, and whether it runs into itself.
import ./chain { Chain }
import ./word { corner_lanes, shoulder }

// The longest chain whose points all have coordinates of 32 bits.
pub const max_steps = (1 << 31) - 1

// Returns the position of the first step after each corner, in order.
pub fn corners(chain: Chain) -> List<Int> {
  var found = List<Int>()
  for start in 0..chain.size by corner_lanes {
    var starts = word.corner_starts(chain.window(start))
    while starts != 0 {
      corner = start + starts.trailing_zeros() / 2 + shoulder

      // The lanes past the chain's end look like steps east, and mustn't complete a corner.
      if corner + shoulder <= chain.size { found.push(corner) }
      starts &= starts - 1
    }
  }

  found
}

// A point is packed with y in its high half and x in its low half, so a step is one addition. A
// walk starts in the middle of that range, and can't reach 0, which marks an empty slot.
const first_point: u64 = 0x8000_0000_8000_0000
const point_changes: [u64; 4] = [1, 1 << 32, u64.wrap(-1), u64.wrap(-1 << 32)]

// Returns true if two steps start from the same point, so that the chain crosses or touches
// itself. The points go in a hash table, whose size depends on the chain's length and not on the
// area that it covers.
pub fn meets_itself(chain: Chain) -> Bool {
  require chain.size <= max_steps

  slot_bits = u64(chain.size).bit_width() + 2
  var slots = List.filled(1 << slot_bits, u64(0)), point = first_point
  for at in 0..chain.size {
    var slot = Int(hash(point) >> (64 - slot_bits))
    while slots[slot] != 0 {
      if slots[slot] == point { return true }
      slot = (slot + 1) & (slots.size - 1)
    }

    slots[slot] = point
    point = point +% point_changes[chain.step(at)]
  }

  false
}

fn hash(point: u64) -> u64 {
  mixed = point *% 0x9e37_79b9_7f4a_7c15
  (mixed ^ (mixed >> 32)) *% 0xd6e8_feb8_6659_fd93
}
