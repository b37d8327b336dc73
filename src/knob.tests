import ./handmade { edge_with, flipped_over, piece_with }
import ./plain { unpack }

fn expect_knobbed_edge(span: Span, seed: Int) {
  var rng = random.new(seed)
  steps = unpack(draw(edit rng, Design { span, least_neck: none }))
  points = plain.points(steps)
  expect points[steps.size] == (span, 0)
  expect Set.of(points).size == points.size
  expect points.any(((_, y)) => y.abs() > span / 8)

  // A knob's head is wider than its stem, so the edge has to double back.
  expect steps.has(west)
}

test "an edge crosses its span by way of a knob" (extra: u8, seed: Int) {
  expect_knobbed_edge(32 + Int(extra), seed)
}

test "a long edge has a knob too" { expect_knobbed_edge(20_000, 1) }

test "an edge that could spoil a piece isn't usable" {
  expect is_usable(edge_with(15, "NNEESS", 15), 32)

  expect not is_usable(edge_with(15, "NNEESS", 14), 32)  // It stops short.
  expect not is_usable(edge_with(4, "NENNENNEESESSESS", 22), 32)  // It touches its diamond.
  expect not is_usable(edge_with(3, "NES", 28), 32)  // Its first shoulder is too short.
  expect not is_usable(edge_with(28, "NES", 3), 32)  // So is its last.
  expect not is_usable(edge_with(16, "NWSSEEN", 15), 32)  // It crosses itself.
  expect not is_usable(edge_with(14, "SSSSENNENN", 16), 32)  // It has a corner.
  expect not is_usable(edge_with(14, "NNNNESSESS", 16), 32)  // Its mate has a corner.
}

test "an edge with a narrow neck on either side isn't sturdy" {
  stem = each("NNNWNNEEEESSWSSS", "SSSWSSEEEENNWNNN")
  expect is_sturdy(edge_with(15, stem, 15), 32, 2)
  expect not is_sturdy(edge_with(15, stem, 15), 32, 3)
}

test "an edge whose knob's head is no wider than its stem isn't sturdy, even if it leans" {
  edge = edge_with(15, each("NNNEEESSS", "NNWNNEEESSESS", "SSESSEEENNWNN"), 14)
  expect is_usable(edge, 32) and not is_sturdy(edge, 32, 1)
}

// Returns an edge of span 400, with a flat-topped hill on its right, and then a taller knob.
fn edge_with_hill(before: Int, height: Int) -> Chain {
  hill = "SSE".repeat(height / 2) + "E".repeat(30) + "EN".repeat(height / 2 * 2)
  knob = "NE" + "N".repeat(78) + "WNN" + "E".repeat(26) + "SSW" + "S".repeat(78) + "ES"
  edge_with(before, hill + "E".repeat(170 - before - height / 2 * 3) + knob, 174)
}

test "an edge that would make a neck with the next edge round isn't sturdy" {
  straight = Chain.straight(east, 400)
  var pinched = 0, sturdy = 0
  for before in 10..=40 {
    for height in 10..=70 by 2 {
      hill = edge_with_hill(before, height)
      if not is_usable(hill, 400) { continue }
      if is_sturdy(hill, 400, 20) { sturdy += 1 }
      if necks.narrowest(piece_with([hill, straight, straight, flipped_over(hill)]), 20) is none {
        continue
      }

      pinched += 1
      expect not is_sturdy(hill, 400, 20) and not is_sturdy(flipped_over(hill), 400, 20)
    }
  }

  expect pinched > 0 and sturdy > 0
}

// Returns true if an edge's knob, going by its rows of squares, has a head that's wider than its
// stem.
fn locks(edge: Chain) -> Bool {
  points = plain.points(unpack(edge))
  tip = points.find_max_by(((_, y)) => y.abs()) else panic("no points")
  var widest = 0
  for depth in 1..=points[tip].1.abs() {
    level = points[tip].1 - depth * points[tip].1.sign()
    left = points[..tip].last_where(((_, y)) => y == level) else panic("no way up")
    right = points[tip..].first_where(((_, y)) => y == level) else panic("no way down")
    if right.0 - left.0 < widest { return true }
    widest = right.0 - left.0
  }

  false
}

test "sturdy edges lock, and any four make a piece with no narrow neck" (
  extra: u8,
  less: u8,
  seed: Int,
) {
  span = 32 + Int(extra)
  least_neck = each(span / 10, span / 10 - Int(less) % (span / 10))
  var rng = random.new(seed), edges = List<Chain>()
  for _ in 0..4 { edges.push(draw(edit rng, Design { span, least_neck })) }
  expect edges.all(edge => is_usable(edge, span) and locks(edge))
  expect necks.narrowest(piece_with(edges), least_neck) is none

  // An edge comes closest to its own mirror image.
  for edge in edges {
    expect necks.narrowest(
      piece_with([edge, flipped_over(edge), edge, flipped_over(edge)]),
      least_neck,
    ) is none
  }
}
