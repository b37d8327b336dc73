import ./plain { chain_of, pack, random_steps }

test "a clockwise outline has a positive area, and a counterclockwise one a negative area" {
  expect measure(chain_of("EEESSWWWNN")) == Walk { end: origin, area: 6 }
  expect measure(chain_of("SSEEENNWWW")) == Walk { end: origin, area: -6 }
  expect measure(Chain.new()) == Walk { end: origin, area: 0 }
}

test "a chain ends where walking it step by step does" (size: u8, seed: Int) {
  steps = random_steps(size, seed)
  (x, y) = plain.points(steps)[size]
  expect measure(pack(steps)).end == Point { x, y }
}

test "a closed chain's area agrees with the shoelace formula" (size: u8, seed: Int) {
  // The same steps half-turned lead back to the start, by another route.
  outward = random_steps(size, seed)
  steps = outward + plain.turned(outward, 2)
  expect measure(pack(steps)) == Walk { end: origin, area: plain.area(steps) }
}

test "turning a chain turns its end point" (size: u8, seed: Int, turns: Turns) {
  chain = pack(random_steps(size, seed))
  expect measure(chain.turned(turns)).end == measure(chain).end.turned(turns)
}
