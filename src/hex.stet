// Hex digits, eight at a time. They're the bytes of a word, with the first digit in the highest.

const ones: u64 = 0x0101_0101_0101_0101
pub const zero_digits: u64 = '0' * ones

// Returns a word's first eight digits and its last eight.
pub inline fn digits(word: u64) -> (u64, u64) {
  (half_digits(u32(word >> 32)), half_digits(u32.wrap(word)))
}

inline fn half_digits(half: u32) -> u64 {
  quarters = (u64(half) | (u64(half) << 16)) & 0x0000_ffff_0000_ffff
  bytes = (quarters | (quarters << 8)) & 0x00ff_00ff_00ff_00ff
  digits_for((bytes | (bytes << 4)) & (15 * ones))
}

// Takes a value from 0 to 15 in each byte.
inline fn digits_for(values: u64) -> u64 {
  letters = ((values + 6 * ones) >> 4) & ones
  values + zero_digits + letters * ('a' - '0' - 10)
}

// Returns the word that has these digits, in either case, and some bits that are only 0 if they
// really are digits.
pub inline fn word_of(first: u64, second: u64) -> (u64, u64) {
  (high, bad_high) = half_of(first)
  (low, bad_low) = half_of(second)
  ((high << 32) | low, bad_high | bad_low)
}

inline fn half_of(bytes: u64) -> (u64, u64) {
  letters = (bytes >> 6) & ones
  values = ((bytes & (15 * ones)) + 9 * letters) & (15 * ones)
  pairs = (values | (values >> 4)) & 0x00ff_00ff_00ff_00ff
  quarters = (pairs | (pairs >> 8)) & 0x0000_ffff_0000_ffff
  lower_case = bytes | (letters << 5)
  ((quarters | (quarters >> 16)) & 0xffff_ffff, digits_for(values) ^ lower_case)
}
