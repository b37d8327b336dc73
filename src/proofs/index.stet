// Why a search of the index doesn't miss a number.
part of index

// A search that starts at `from` comes to `bucket` before it comes to `to`.
spec fn is_between(from: Int, bucket: Int, to: Int) -> Bool {
  if from <= to { from <= bucket < to } else { bucket >= from or bucket < to }
}

spec fn are_full_between(buckets: [Bucket], from: Int, to: Int) -> Bool {
  every at, bucket in buckets {
    not is_between(from, at, to) or every slot in 0..slots_per_bucket { bucket[slot] != 0 }
  }
}

spec fn slot_for(hash: u64, mask: Mask, number: Int) -> u32 {
  opaque

  require number >= 0

  (u32.wrap(hash) & ~mask) | u32(1 + number % mask)
}

// An entry is in its slot, and a search for its hash doesn't stop before it gets there.
spec fn can_be_found(buckets: [Bucket], mask: Mask, entry: Entry) -> Bool {
  0 <= entry.number <= 1 << 56
    and 0 <= entry.bucket < buckets.size <= 1 << 56
    and 0 <= entry.slot < slots_per_bucket
    and buckets[entry.bucket][entry.slot] == slot_for(entry.hash, mask, entry.number)
    and buckets[entry.bucket][entry.slot] != 0
    and are_full_between(buckets, entry.hash.mul_high(u64(buckets.size)), entry.bucket)
}

pub spec fn is_sought(entry: Entry, hash: u64, number: Size) -> Bool {
  entry.hash == hash and 0 <= entry.number < number
}

spec fn has_slot(slots: u16, slot: Int) -> Bool { has_bit(slots, slot) }

proof fn lowest_slot(slots: u16) {
  require slots != 0

  spec lowest = slots.trailing_zeros()
  claim 0 <= lowest < 16 and has_slot(slots, lowest) by bits
  claim every slot in 0..16 {
    has_slot(slots & (slots - 1), slot) == (has_slot(slots, slot) and slot != lowest)
  } by bits
}

proof fn slot_splits(hash: u64, mask: u32, low: u32) {
  require mask & (mask +% 1) == 0, 1 <= low <= mask

  spec tag = u32.wrap(hash) & ~mask
  claim (tag | low) != 0 and (tag | low) & mask == low and ((tag | low) ^ tag) -% 1 < mask by bits
}

proof fn slot_keeps_number(hash: u64, mask: Mask, number: Int) {
  require mask & (mask +% 1) == 0, number >= 0

  spec slot = slot_for(hash, mask, number)
  spec tag = u32.wrap(hash) & ~mask
  claim slot == tag | u32(1 + number % mask) and slot != 0
  claim slot & mask == 1 + number % mask and (slot ^ tag) -% 1 < mask

  slot_splits(hash, mask, u32(1 + number % mask))
}

proof fn none_in_between(number: Int, mask: Int, laps: Int) {
  require number >= 0, mask > 0
  claim number <= number % mask + laps * mask or number >= number % mask + laps * mask + mask
}
