import ./plain_cutter
import ./word { east }

fn Shelf.list(self) -> List<Chain> { List.filled_by(@size, number => @chain(number)) }

test "the edges are the plain cutter's" (count: u8, extra: u8, seed: Int) {
  span = 32 + Int(extra) % 20
  design = Design { span, least_neck: none }
  var rng = random.new(seed), plain_rng = random.new(seed)
  expect draw(count % 20, design, edit rng).list()
    == plain_cutter.draw_edges(count % 20, design, edit plain_rng) + [Chain.straight(east, span)]
  expect rng.next() == plain_rng.next()
}

test "an edge that would have a second mate is redrawn" {
  span = each(32, survey.max_span + 1)
  design = Design { span, least_neck: none }
  var rng = random.new(1)
  first = knob.draw(edit rng, design)

  // The first to be redrawn comes out as the last draft, which then has to be redrawn too.
  var ahead = copy rng
  next = knob.draw(edit ahead, design)
  drawn: List<Chain> = [first, first, first.mate_key(), Chain.straight(east, span), next]

  var sieve = Sieve.new(drawn.size, design, rng)
  for pair in drawn.chunks(2) {
    var shelf = Shelf.new(0)
    for edge in pair { shelf.push(edge) }
    sieve.add(Drawn.of(shelf, span))
  }

  edges = sieve.edges.list()
  expect edges[..2] == [first, next]
  expect Set.of(edges + edges.map(edge => edge.mate_key())).size == 10
  expect edges == plain_cutter.without_repeats(drawn, design, edit rng)
}

test "sturdy edges are the plain cutter's too, bundled or not" (seed: Int) {
  span = each(40, survey.max_span + 1)
  design = Design { span, least_neck: span / 10 }
  var rng = random.new(seed), plain_rng = random.new(seed)
  expect draw(40, design, edit rng).list()[..40]
    == plain_cutter.draw_edges(40, design, edit plain_rng)
}

test "an edge that's redrawn is sturdy too" {
  var shelf = Shelf.new(0)
  for _ in 0..50 { shelf.push(Chain.straight(east, 40)) }

  var sieve = Sieve.new(50, Design { span: 40, least_neck: 4 }, random.new(1))
  sieve.add(Drawn.of(shelf, 40))
  expect sieve.edges.list().all(edge => edge.size > 40 and knob.is_sturdy(edge, 40, 4))
}
