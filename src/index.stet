// A hash table of numbers that stand for things kept elsewhere. It holds only a part of each hash,
// and asks its caller whether a number is the one that's wanted.

// A bucket is one cache line, and fills from its start.
const slots_per_bucket = 8
type Bucket = [u64; slots_per_bucket]

// A slot has a number plus one in its low bits, and the hash's low bits above them. No memory holds
// more things than these bits can count.
const number_bits = 44
const number_mask: u64 = (1 << number_bits) - 1

pub type Index { buckets: List<Bucket>, pub readonly capacity: Size }

// The expected numbers fill three quarters of the slots. The caller mustn't add more than the
// index's `capacity`, which is a little more.
pub fn Index.new(expected: Size) -> Index {
  buckets = expected / 6 + 1
  Index { buckets: List.filled(buckets, [0; slots_per_bucket]), capacity: 7 * buckets }
}

inline fn Index.home(self, hash: u64) -> Int { Int(hash.mul_high(u64(@buckets.size))) }

// Starts to fetch the memory that a search for this hash will read.
pub inline fn Index.prefetch(self, hash: u64) { @buckets.prefetch(@home(hash)) }

// Returns true if the slot is in use, and has the hash's low bits.
inline fn is_likely(slot: u64, hash: u64) -> Bool {
  (slot ^ (hash <<% number_bits)) -% 1 < number_mask
}

inline fn likely_slots(bucket: Bucket, hash: u64) -> u32 {
  var found: u32 = 0
  for slot in 0..slots_per_bucket {
    found |= if is_likely(bucket[slot], hash) { u32(1) << slot } else { 0 }
  }

  found
}

inline fn first_free_slot(bucket: Bucket) -> Int {
  var free: u32 = 1 << slots_per_bucket
  for slot in 0..slots_per_bucket {
    free |= if bucket[slot] == 0 { u32(1) << slot } else { 0 }
  }

  free.trailing_zeros()
}

inline fn number_in(slot: u64) -> Int { Int(slot & number_mask) - 1 }

// Returns a number that a search is likely to ask about, or -1.
pub inline fn Index.guess(self, hash: u64) -> Int {
  bucket = @buckets[@home(hash)]
  var found: u64 = 0
  for slot in 0..slots_per_bucket {
    found = max(found, if is_likely(bucket[slot], hash) { bucket[slot] } else { 0 })
  }

  number_in(found)
}

// Returns the number with this hash that `is_wanted`. If there's none, it adds `number`.
pub inline fn Index.find_or_add(
  edit self,
  hash: u64,
  number: Size,
  is_wanted: fn(Int) -> Bool,
) -> Int? {
  require number < number_mask

  var at = @home(hash)
  loop {
    edit bucket = @buckets[at]
    var likely = likely_slots(bucket, hash)
    while likely != 0 {
      found = number_in(bucket[likely.trailing_zeros()])
      if is_wanted(found) { return found }
      likely &= likely - 1
    }

    free = first_free_slot(bucket)
    if free < slots_per_bucket {
      bucket[free] = (hash <<% number_bits) | u64(number + 1)
      return none
    }

    at = if at + 1 < @buckets.size { at + 1 } else { 0 }
  }
}
