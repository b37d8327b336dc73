import random { Rng }
import ./chain { Chain }
import ./handmade { piece_with }
import ./knob { Design, Span }
import ./piece { Piece }
import ./plain { chain_of, pack, unpack }
import ./walk
import ./word { east }

fn random_outline(edit rng: Rng, span: Span) -> Chain {
  design = Design { span, least_neck: none }
  var edges = List<Chain>()
  for _ in 0..4 {
    edges.push(
      if rng.chance(0.2) { Chain.straight(east, span) } else { knob.draw(edit rng, design) }
    )
  }

  piece_with(edges)
}

fn restarted(outline: Chain, start: Int) -> Chain {
  outline.slice(start, outline.size).joined(outline.slice(0, start))
}

// Returns the tracks that are found to be square, having compared each with Piece.of.
fn checked_squares(outlines: [Chain]) -> TrackSet {
  squares = of(Bundle.of(outlines))
  for track in 0..tracks {
    if not bundle.has(squares.found, track) { continue }
    piece = Piece.of(outlines[track]) catch _ { panic("a square is a piece") }
    first = piece.edges[0]
    expect squares.areas[track] == piece.area
    expect squares.spans[track] == walk.measure(first.chain.key()).end.x
    expect squares.keys.map(keys => keys.chain(track)) == piece.edges.map(edge => edge.chain.key())
    expect walk.Point { x: squares.xs[track], y: squares.ys[track] } == first.start
    expect squares.headings[track] == first.heading()
  }

  squares.found
}

test "a cut piece is square wherever its outline starts and however it's turned" {
  var rng = random.new(1)
  outline = random_outline(edit rng, 32)
  outlines = List.filled_by(outline.size, start => restarted(outline, start).turned(start % 4))
  for some_outlines in outlines.chunks(tracks) {
    expect checked_squares(some_outlines).count_ones() == some_outlines.size
  }
}

test "squares of different spans can share a bundle" {
  var rng = random.new(1), outlines = List<Chain>()
  for span in [32, 48, 100, 33] { outlines.push(random_outline(edit rng, span)) }
  expect checked_squares(outlines) == 0b1111
  expect checked_squares([random_outline(edit rng, survey.max_span)]) == 1
}

test "a damaged outline is only called square if it's a piece" (seed: Int) {
  var rng = random.new(seed), outlines = List<Chain>()
  outline = random_outline(edit rng, 32)
  for track in 0..tracks {
    var steps = unpack(restarted(outline, rng.below(outline.size)))
    (at, other) = (rng.below(steps.size), rng.below(steps.size))
    match track % 4 {
      0 => steps[at] = rng.below(4)
      1 => steps.swap(at, other)
      2 => steps.swap(at, (at + rng.below(6)) % steps.size)
      else => steps.replace_range(at, at, plain.steps_of(["NS", "ESWN", "ENWS"][other % 3]))
    }

    outlines.push(pack(steps))
  }

  _ = checked_squares(outlines)
}

test "other outlines are left to Piece.of" {
  (short, long) = (Chain.straight(east, 40), Chain.straight(east, 41))
  square = piece_with([short, short, short, short])
  stepped = chain_of("E".repeat(18) + "NNNNEEEESSSS" + "E".repeat(18))
  outlines: List<Chain> = [
    square,
    piece_with([short, long, short, long]),
    piece_with([short, short, short, long]),
    piece_with([short, short, short]),
    piece_with([short, stepped, short, short]),
    square.joined(square),
    square.backwards(),
    chain_of("ESSSSWWWWNNNNEEE"),
    chain_of("ESWN"),
    Chain.new(),
  ]
  expect checked_squares(outlines) == 1
}
