import ./handmade { edge_with }

test "each edge is the one that its own stream draws" (
  seed: u64,
  first: u32,
  count: u8,
  extra: u8,
) {
  design = Design { span: 32 + Int(extra) % 20, least_neck: none }
  edges = draw(seed, first, count % 80, design)
  expect edges.size == count % 80
  for at in 0..edges.size {
    expect edges.chain(at) == draw_alone(seed, Int(first) + at, design)
  }
}

test "an edge is its own stream's on either side of the widest span that's bundled" {
  design = Design { span: each(survey.max_span, survey.max_span + 1), least_neck: none }
  edges = draw(1, 5, 3, design)
  for at in 0..3 { expect edges.chain(at) == draw_alone(1, 5 + at, design) }
}

test "an edge that could spoil a piece is never judged usable" {
  edges: List<Chain> = [
    edge_with(15, "NNEESS", 15),
    edge_with(4, "NENNENNEESESSESS", 22),
    edge_with(3, "NES", 28),
    edge_with(28, "NES", 3),
    edge_with(14, "SSSSENNENN", 16),
    edge_with(14, "NNNNESSESS", 16),
    // These two are left to the plain test, as are the empty tracks.
    edge_with(15, "NNEESS", 14),
    edge_with(16, "NWSSEEN", 15),
  ]
  expect judge(Bundle.of(edges), 32) == Verdict { usable: 0b1, unusable: 0b111110 }
}

test "a bend is found wherever it lies in a word" {
  for before in 10..70 {
    edge = edge_with(before, "NNNNESSESS", 78 - before)
    expect judge(Bundle.of([edge]), 80) == Verdict { usable: 0, unusable: 1 }
  }
}
