import ./plain { chain_of, pack, random_steps, unpack }

test "a knob, turned, mirrored and walked backwards" {
  knob = chain_of("EENESE")
  expect knob.turned(1) == chain_of("SSESWS")
  expect knob.mirrored() == chain_of("EESENE")
  expect knob.backwards() == chain_of("WNWSWW")
}

test "chains that differ only in how many steps east they end with aren't equal" {
  expect chain_of("SE") != chain_of("SEE")
}

test "whole chains agree with plain lists, at every size up to four words" {
  for size in 0..=128 {
    steps = random_steps(size, size)
    chain = pack(steps)
    expect Chain.of(steps) == chain
    expect unpack(chain) == steps
    expect chain.backwards() == pack(plain.backwards(steps))
    expect chain.mirrored() == pack(plain.mirrored(steps))
    for turns in 0..4 {
      expect chain.turned(turns) == pack(plain.turned(steps, turns))
      expect Chain.straight(turns, size) == pack(List.filled(size, Step(turns)))
    }
  }
}

test "slicing and joining agree with plain lists" (before: u8, size: u8, after: u8, seed: Int) {
  end = Int(before) + size
  steps = random_steps(end + after, seed)
  expect pack(steps).slice(before, end) == pack(steps[before..end])
  expect pack(steps[..before]).joined(pack(steps[before..])) == pack(steps)
}

test "an edge and its mate find each other, however they're turned" (
  size: u8,
  seed: Int,
  turns: Turns,
) {
  steps = random_steps(size, seed)
  mate = pack(plain.turned(plain.backwards(steps), turns))
  expect pack(steps).mate_key() == mate.key()
  expect mate.mate_key() == pack(steps).key()
}
