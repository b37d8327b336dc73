test "an index agrees with a search of a list, however its hashes collide" (
  items: List<u8>,
  spread: u64,
  largest: u8,
) {
  var index = Index.new(items.size, expected_largest: largest)
  for at, item in items {
    first = items.find(item) else panic("it's there")
    found = index.find_or_add(u64(item % 8) *% spread, at, other => other == first)
    expect found == if first < at { first } else { none }
  }
}

test "numbers that overflow the last bucket are found in the first" {
  var index = Index.new(30, expected_largest: each(0, 30))
  for number in 0..30 {
    expect index.find_or_add(u64.max_value(), number, _ => false) is none
  }

  for number in 0..30 {
    expect index.find_or_add(u64.max_value(), 30, other => other == number) == number
  }
}
