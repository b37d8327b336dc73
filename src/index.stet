// A hash table of numbers that stand for things kept elsewhere. It holds only a part of each hash,
// and asks its caller whether a number is the one that's wanted.
import masks

part proofs/index

// A bucket is one cache line, and fills from its start.
const slots_per_bucket = 16
type Bucket = [u32; slots_per_bucket]

// A slot's low bits, those in `number_mask`, are never zero if it's in use. They have one more than
// a number's remainder by the mask, which for all but a vast table is the number itself. The other
// bits come from its hash.
pub type Index {
  buckets: List<Bucket>,
  number_mask: Mask,
  pub readonly capacity: Size,
  pub readonly entries: ProofOnly<List<Entry>> = proof_only([]),
}
  claim @number_mask & (@number_mask +% 1) == 0
  claim every entry in @entries { can_be_found(@buckets, @number_mask, entry) }

// A number that has been added, and where it went.
pub spec data Entry { hash: u64, number: Int, bucket: Int, slot: Int }

type Mask = u32 where it > 0

// The expected numbers fill five eighths of the slots. The caller mustn't add more than the index's
// `capacity`, which is a little more. Numbers that are larger than expected are slower to find.
pub fn Index.new(expected: Size, expected_largest: Size) -> Index {
  claim result.entries.size == 0

  buckets = expected / 10 + 1
  Index {
    buckets: List.filled(buckets, [0; slots_per_bucket]),
    number_mask: u32.max_value() >> max(31 - u64(expected_largest).bit_width(), 0),
    capacity: 13 * buckets,
  }
}

inline fn Index.home(self, hash: u64) -> Int { Int(hash.mul_high(u64(@buckets.size))) }

// Starts to fetch the memory that a search for this hash will read.
pub inline fn Index.prefetch(self, hash: u64) { @buckets.prefetch(@home(hash)) }

inline fn Index.tag(self, hash: u64) -> u32 { u32.wrap(hash) & ~@number_mask }

// Returns a bit for each slot that's in use and has this tag.
inline fn Index.slots_with(self, bucket: Bucket, tag: u32) -> u16 {
  claim every slot in 0..slots_per_bucket {
    has_slot(result, slot) == ((bucket[slot] ^ tag) -% 1 < @number_mask)
  }

  masks.bitmask_x16(slot => (bucket[slot] ^ tag) -% 1 < @number_mask)
}

// Returns a number that a search is likely to ask about, or -1.
pub inline fn Index.guess(self, hash: u64) -> Int {
  bucket = @buckets[@home(hash)]
  likely = @slots_with(bucket, @tag(hash))
  slot = bucket[likely.trailing_zeros() % slots_per_bucket]
  Int(slot & @number_mask) * Int(likely != 0) - 1
}

// Returns the number with this hash that `is_wanted`. If there's none, it adds `number`, which has
// to be larger than all the others.
pub inline fn Index.find_or_add(
  edit self,
  hash: u64,
  number: Size,
  is_wanted: fn(Int) -> Bool,
) -> Int? {
  claim if result is not none { @entries == old @entries }
  claim if result is none {
    @entries.size == old @entries.size + 1
      and (every at, entry in old @entries { @entries[at] == entry })
      and @entries[old @entries.size].hash == hash
      and @entries[old @entries.size].number == number
  }

  // Nothing is missed.
  claim if result is none {
    every entry in old @entries {
      not is_sought(entry, hash, number) or not is_wanted(entry.number)
    }
  }

  (tag, mask) = (@tag(hash), Int(@number_mask))
  var at = @home(hash)
  loop {
    invariant identical(self, old self) and at >= 0 and are_full_between(@buckets, @home(hash), at)
    invariant every entry in @entries {
      not (is_sought(entry, hash, number) and is_between(@home(hash), entry.bucket, at))
        or not is_wanted(entry.number)
    }

    var likely = @slots_with(@buckets[at], tag)
    prove every entry in @entries {
      not (is_sought(entry, hash, number) and entry.bucket == at) or has_slot(likely, entry.slot)
    } by {
      slot_keeps_number(hash, @number_mask, entry.number)
    }

    while likely != 0 {
      invariant every entry in @entries {
        not (is_sought(entry, hash, number) and entry.bucket == at)
          or has_slot(likely, entry.slot)
          or not is_wanted(entry.number)
      }

      slot = likely.trailing_zeros()
      proof lowest_slot(likely)
      var found = Int(@buckets[at][slot] & @number_mask) - 1
      spec remainder = found
      spec var laps = 0
      prove every entry in @entries {
        not (is_sought(entry, hash, number) and entry.bucket == at and entry.slot == slot)
          or entry.number % mask == remainder
      } by {
        slot_keeps_number(hash, @number_mask, entry.number)
      }

      while found < number {
        invariant laps >= 0 and found == remainder + laps * mask
        invariant every entry in @entries {
          not (is_sought(entry, hash, number) and entry.bucket == at and entry.slot == slot)
            or entry.number >= found
            or not is_wanted(entry.number)
        }

        if is_wanted(found) { return found }
        prove every entry in @entries {
          not (is_sought(entry, hash, number) and entry.bucket == at and entry.slot == slot)
            or entry.number <= found
            or entry.number >= found + mask
        } by {
          none_in_between(entry.number, mask, laps)
        }

        found += mask
        spec laps += 1
      }

      likely &= likely - 1
    }

    free = free_slots(@buckets[at])
    if free != 0 {
      slot = free.trailing_zeros()
      proof lowest_slot(free)
      proof slot_keeps_number(hash, @number_mask, number)
      @buckets[at][slot] = tag | u32(1 + if number < mask { number } else { number % mask })
      @entries = proof_only(@entries + [Entry { hash, number, bucket: at, slot }])
      return none
    }

    at = if at + 1 < @buckets.size { at + 1 } else { 0 }
  }
}

inline fn free_slots(bucket: Bucket) -> u16 {
  claim every slot in 0..slots_per_bucket { has_slot(result, slot) == (bucket[slot] == 0) }

  masks.bitmask_x16(slot => bucket[slot] == 0)
}
