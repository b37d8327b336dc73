import ./plain { chain_of, unpack }

fn expect_knobbed_edge(span: Span, seed: Int) {
  var rng = random.new(seed)
  steps = unpack(draw(edit rng, span))
  points = plain.points(steps)
  expect points[steps.size] == (span, 0)
  expect Set.of(points).size == points.size
  expect points.any(((_, y)) => y.abs() > span / 8)

  // A knob's head is wider than its neck, so the edge has to double back.
  expect steps.has(west)
}

test "an edge crosses its span by way of a knob" (extra: u8, seed: Int) {
  expect_knobbed_edge(32 + Int(extra), seed)
}

test "a long edge has a knob too" { expect_knobbed_edge(20_000, 1) }

// Returns an edge of span 32, with `middle` between two straight runs.
fn edge_with(before: Int, middle: Str, after: Int) -> Chain {
  chain_of("E".repeat(before) + middle + "E".repeat(after))
}

test "an edge that could spoil a piece isn't usable" {
  expect is_usable(edge_with(15, "NNEESS", 15), 32)

  expect not is_usable(edge_with(15, "NNEESS", 14), 32)  // It stops short.
  expect not is_usable(edge_with(4, "NENNENNEESESSESS", 22), 32)  // It touches its diamond.
  expect not is_usable(edge_with(3, "NES", 28), 32)  // Its first shoulder is too short.
  expect not is_usable(edge_with(28, "NES", 3), 32)  // So is its last.
  expect not is_usable(edge_with(16, "NWSSEEN", 15), 32)  // It crosses itself.
  expect not is_usable(edge_with(14, "SSSSENNENN", 16), 32)  // It has a corner.
  expect not is_usable(edge_with(14, "NNNNESSESS", 16), 32)  // Its mate has a corner.
}
