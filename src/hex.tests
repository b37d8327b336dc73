test "a word's digits are those that std writes" (word: u64) {
  (first, second) = digits(word)
  expect concat([first.be_bytes(), second.be_bytes()]) == word.hex(16).bytes
}

test "a word's digits read back, in either case" (word: u64) {
  for text in [word.hex(16), word.hex(16).upper_ascii()] {
    expect word_of(text.bytes.load_be64(0), text.bytes.load_be64(8)) == (word, 0)
  }
}

test "any other byte is noticed, wherever it is" {
  for at in 0..16 {
    for byte in 0..256 {
      var text = copy "0123456789abcdef".bytes
      text[at] = u8(byte)
      (_, bad_digits) = word_of(text.load_be64(0), text.load_be64(8))
      expect (bad_digits == 0) == (u8(byte).to_digit(16) is not none)
    }
  }
}
