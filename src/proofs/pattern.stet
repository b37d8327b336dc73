// Why an edge and its mate have one pattern, and one hash.
part of pattern

spec fn agree_before(first: [Step], second: [Step], count: Int) -> Bool {
  every index in 0..count { seal.word_of(first, index) == seal.word_of(second, index) }
}

// The first of their words that differ is less.
spec fn is_less(first: [Step], second: [Step]) -> Bool {
  any index in 0..first.size / lanes + 1 {
    seal.word_of(first, index) < seal.word_of(second, index) and agree_before(first, second, index)
  }
}

spec fn first_difference(own: [u64], mates: [u64]) -> Int {
  opaque

  require own.size == mates.size
  claim 0 <= result <= own.size and every index in 0..result { own[index] == mates[index] }
  claim result == own.size or own[result] != mates[result]

  for index in 0..own.size {
    if own[index] != mates[index] { return index }
  }

  own.size
}

// The first word in which a key differs from its mate's settles its side.
proof fn decided_at(key: [Step], index: Int) {
  require index >= 0

  spec mate_key = path.mate_key(key)
  spec (own, mates) = (seal.word_of(key, index), seal.word_of(mate_key, index))
  claim if agree_before(key, mate_key, index) {
    if index * lanes > key.size {
      side_of(key) is :both
    } else {
      own == mates or side_of(key) == if own < mates { :front } else { :back }
    }
  }

  if index * lanes > key.size and agree_before(key, mate_key, index) {
    seal.equal_by_words(key, mate_key, index)
  }
}

spec fn has_compared(key: [Step], count: Int, is_front: Bool, is_back: Bool) -> Bool {
  (not is_front or side_of(key) is :front)
    and (not is_back or side_of(key) is :back)
    and (is_front or is_back or agree_before(key, path.mate_key(key), count))
}

proof fn compares_on(key: [Step], index: Int, is_front: Bool, is_back: Bool) {
  require index >= 0, has_compared(key, index, is_front, is_back)

  spec (own, mates) = (seal.word_of(key, index), seal.word_of(path.mate_key(key), index))
  spec is_now_front = is_front or (not is_back and own < mates)
  claim has_compared(key, index + 1, is_now_front, is_back or (not is_front and own > mates))
  claim seal.word_of(steps_of(key), index) == if is_now_front { own } else { mates }
}

spec fn hash_of_words(words: [u64], count: Int) -> u64 {
  if count <= 0 or count > words.size or count > 1 << 48 { return 0 }
  hash_of_words(words, count - 1) +% word_hash(words[count - 1], count - 1)
}

spec fn hash_up_to(steps: [Step], count: Int) -> u64 {
  if count <= 0 or count > 1 << 48 { return 0 }
  hash_up_to(steps, count - 1) +% word_hash(seal.word_of(steps, count - 1), count - 1)
}

proof fn hash_is_of_steps(words: [u64], steps: [Step], count: Int) {
  require 0 <= count <= words.size,
    every index in 0..count { words[index] == seal.word_of(steps, index) }
  decreases count
  claim hash_of_words(words, count) == hash_up_to(steps, count)

  if count > 0 { hash_is_of_steps(words, steps, count - 1) }
}

proof fn zeros_add_nothing(key: [Step], count: Int) {
  require key.size < count * lanes, count <= 1 << 48
  decreases count
  claim hash_up_to(steps_of(key), count) == hash_of(key)

  if key.size < (count - 1) * lanes {
    zeros_add_nothing(key, count - 1)
    seal.ends_in_zeros(steps_of(key), count - 1)
  }
}

// An edge and its mate have one pattern.
pub proof fn mates_hash_alike(key: [Step]) {
  require path.key(key) == key
  claim hash_of(path.mate_key(key)) == hash_of(key)

  spec mate_key = path.mate_key(key)
  path.keys_of_keys(key)
  spec count = key.size / lanes + 1
  spec own = range_list(0, count).map(index => seal.word_of(key, index))
  spec mates = range_list(0, count).map(index => seal.word_of(mate_key, index))
  spec at = first_difference(own, mates)
  prove every index in 0..at { seal.word_of(key, index) == seal.word_of(mate_key, index) } by {
    prove own[index] == mates[index]
  }

  decided_at(key, at)
  decided_at(mate_key, at)
  prove steps_of(mate_key) == steps_of(key)
}
