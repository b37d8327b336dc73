// A hash table of numbers that stand for things kept elsewhere. It holds only a part of each hash,
// and asks its caller whether a number is the one that's wanted.
import masks

// A bucket is one cache line, and fills from its start.
const slots_per_bucket = 16
type Bucket = [u32; slots_per_bucket]

// A slot's low bits, those in `number_mask`, are never zero if it's in use. They have one more than
// a number's remainder by the mask, which for all but a vast table is the number itself. The other
// bits come from its hash.
pub type Index { buckets: List<Bucket>, number_mask: Mask, pub readonly capacity: Size }

type Mask = u32 where it > 0

// The expected numbers fill five eighths of the slots. The caller mustn't add more than the index's
// `capacity`, which is a little more. Numbers that are larger than expected are slower to find.
pub fn Index.new(expected: Size, expected_largest: Size) -> Index {
  buckets = expected / 10 + 1
  Index {
    buckets: List.filled(buckets, [0; slots_per_bucket]),
    number_mask: u32.max_value() >> max(31 - u64(expected_largest).bit_width(), 0),
    capacity: 13 * buckets,
  }
}

inline fn Index.home(self, hash: u64) -> Int { Int(hash.mul_high(u64(@buckets.size))) }

// Starts to fetch the memory that a search for this hash will read.
pub inline fn Index.prefetch(self, hash: u64) { @buckets.prefetch(@home(hash)) }

inline fn Index.tag(self, hash: u64) -> u32 { u32.wrap(hash) & ~@number_mask }

// Returns a bit for each slot that's in use and has this tag.
inline fn Index.slots_with(self, bucket: Bucket, tag: u32) -> u16 {
  masks.bitmask_x16(slot => (bucket[slot] ^ tag) -% 1 < @number_mask)
}

// Returns a number that a search is likely to ask about, or -1.
pub inline fn Index.guess(self, hash: u64) -> Int {
  bucket = @buckets[@home(hash)]
  likely = @slots_with(bucket, @tag(hash))
  slot = bucket[likely.trailing_zeros() % slots_per_bucket]
  Int(slot & @number_mask) * Int(likely != 0) - 1
}

// Returns the number with this hash that `is_wanted`. If there's none, it adds `number`, which has
// to be larger than all the others.
pub inline fn Index.find_or_add(
  edit self,
  hash: u64,
  number: Size,
  is_wanted: fn(Int) -> Bool,
) -> Int? {
  (tag, mask) = (@tag(hash), Int(@number_mask))
  var at = @home(hash)
  loop {
    var likely = @slots_with(@buckets[at], tag)
    edit bucket = @buckets[at]
    while likely != 0 {
      var found = (Int(bucket[likely.trailing_zeros()]) & mask) - 1
      while found < number {
        if is_wanted(found) { return found }
        found += mask
      }

      likely &= likely - 1
    }

    free = masks.bitmask_x16(slot => bucket[slot] == 0)
    if free != 0 {
      bucket[free.trailing_zeros()] =
        tag | u32(1 + if number < mask { number } else { number % mask })
      return none
    }

    at = if at + 1 < @buckets.size { at + 1 } else { 0 }
  }
}
