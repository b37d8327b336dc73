// Hex digits, eight at a time. They're the bytes of a word, with the first digit in the highest.

const ones: u64 = 0x0101_0101_0101_0101

// Returns a word's first eight digits and its last eight.
pub inline fn digits(word: u64) -> (u64, u64) {
  (half_digits(u32(word >> 32)), half_digits(u32.wrap(word)))
}

inline fn half_digits(half: u32) -> u64 {
  quarters = (u64(half) | (u64(half) << 16)) & 0x0000_ffff_0000_ffff
  bytes = (quarters | (quarters << 8)) & 0x00ff_00ff_00ff_00ff
  values = (bytes | (bytes << 4)) & (15 * ones)
  letters = ((values + 6 * ones) >> 4) & ones
  values + '0' * ones + letters * ('a' - '0' - 10)
}
