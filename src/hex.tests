test "a word's digits are those that std writes" (word: u64) {
  (first, second) = digits(word)
  expect concat([first.be_bytes(), second.be_bytes()]) == word.hex(16).bytes
}
