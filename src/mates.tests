type Sample = Int where 0 <= it < 7

const samples = [unmatched, straight, 0, 5, (1 << 32) - 3, (1 << 32) - 2, 1 << 50]

test "mates agree with a plain list, however large their numbers" (changes: List<(u8, Sample)>) {
  var mates = Mates.new(), expected = List<Int>()
  for (edge, sample) in changes {
    mates.grow_by(1)
    expected.push(straight)
    mates.set(edge % mates.size(), samples[sample])
    expected[edge % mates.size()] = samples[sample]
  }

  edges = List.filled_by(mates.size(), edge => edge)
  expect edges.map(edge => Int(mates.of(edge))) == expected
  expect mates.unmatched_edges() == edges.filter(edge => expected[edge] == unmatched)
}
