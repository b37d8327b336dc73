import random { Rng }
import ./chain { Chain }
import ./knob
import ./plain { chain_of, pack, unpack }
import ./word { east }

// Returns the span of an edge that ends due east and stays inside its diamond.
fn span_of_diamond(steps: [Step]) -> Int? {
  points = plain.points(steps)
  (span, end_y) = points[steps.size]
  if end_y != 0 or span < 1 or span > max_span { return none }
  is_inside = points[1..steps.size].all(((x, y)) => 6 * y.abs() < 5 * min(x, span - x))
  if is_inside { span } else { none }
}

fn expect_plain_answers(edges: [Chain]) {
  survey = of(Bundle.of(edges))
  for track, edge in edges {
    steps = unpack(edge)
    span = span_of_diamond(steps)
    expect bundle.has(survey.strays, track) == (span is none)

    is_tame = span is not none and not plain.meets_itself(steps + [Step(east)])
    expect survey.spans[track] == if is_tame { span else 0 } else { 0 }
    if is_tame { expect survey.areas[track] == plain.area(steps) }
  }
}

// Returns an edge with straight ends and a random middle, which may run into itself.
fn scribble(edit rng: Rng, lead: Int, size: Int) -> Chain {
  var steps = List<Step>.filled(lead + rng.below(3), east), heading: Step = east
  for _ in 0..rng.between(0, size) {
    heading = (heading + if rng.below(40) == 0 { 2 } else { [0, 0, 1, 3][rng.below(4)] }) % 4
    steps.push(heading)
  }

  (_, y) = plain.points(steps)[steps.size]
  steps.grow_by(y.abs(), if y > 0 { word.north } else { word.south })
  steps.grow_by(lead + rng.below(3), east)
  pack(steps)
}

test "a survey agrees with walking each edge" (count: u8, lead: u8, size: u8, seed: Int) {
  var rng = random.new(seed), edges = List<Chain>()
  for _ in 0..=count % tracks { edges.push(scribble(edit rng, lead % 20, size % 50)) }
  expect_plain_answers(edges)
}

test "knobbed edges are tame, up to the widest" {
  span = each(32, 48, max_span)
  var rng = random.new(1), edges = List<Chain>()
  for _ in 0..8 {
    edges.push(knob.draw(edit rng, knob.Design { span, least_neck: none }))
  }

  expect_plain_answers(edges)
  expect of(Bundle.of(edges)).spans[..8].all(found => found == span)
}

test "the smallest loops are found wherever they start" {
  middle = each("NS", "WE", "NWSE", "SWNE", "SENWNEES", "EENWSSEEN", "NNWNEESWSS")
  for lead in 8..24 {
    edge = chain_of("E".repeat(lead) + middle + "E".repeat(8))
    expect of(Bundle.of([edge])).spans[0] == 0
    expect_plain_answers([edge])
  }
}

test "an edge that's long enough to wrap around isn't taken for a short one" {
  edges: List<Chain> = [
    Chain.straight(east, max_span + 1),
    chain_of("N" + "E".repeat(256 + 40)),
    chain_of("E".repeat(256 + 40) + "N"),
    chain_of("E".repeat(20) + "S".repeat(256) + "E".repeat(20)),
    Chain.new(),
  ]
  expect_plain_answers(edges)
}
