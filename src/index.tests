test "an index agrees with a search of a list, however its hashes collide" (
  items: List<u8>,
  spread: u64,
) {
  var index = Index.new(items.size)
  for at, item in items {
    first = items.find(item) else panic("it's there")
    found = index.find_or_add(u64(item % 8) *% spread, at, other => items[other] == item)
    expect found == if first < at { first } else { none }
  }
}

test "numbers that overflow the last bucket are found in the first" {
  var index = Index.new(30)
  for number in 0..30 {
    expect index.find_or_add(u64.max_value(), number, _ => false) is none
  }

  for number in 0..30 {
    expect index.find_or_add(u64.max_value(), 0, other => other == number) == number
  }
}
