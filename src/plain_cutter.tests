// A plain cutter, which works on one chain at a time. The tests compare the real one with it.
import random { Rng }
import ./chain { Chain }
import ./knob { Span }

pub fn draw_edges(count: Size, span: Span, edit rng: Rng) -> List<Chain> {
  seed = rng.next()
  drafts = List.filled_by(count, index => {
    var own_rng = random.stream(seed, index)
    knob.draw(edit own_rng, span)
  })

  without_repeats(drafts, span, edit rng)
}

// Redraws each edge that looks like an earlier one from either side, or the same from both sides.
pub fn without_repeats(drafts: [Chain], span: Span, edit rng: Rng) -> List<Chain> {
  var edges = List<Chain>(), used = Set<Chain>()
  for draft in drafts { edges.push(first_unused(edit used, draft, span, edit rng)) }
  edges
}

// Returns the draft or a replacement, whose two sides are both new, and adds their keys to `used`.
fn first_unused(edit used: Set<Chain>, draft: Chain, span: Span, edit rng: Rng) -> Chain {
  var edge = draft
  loop {
    key = edge.key()
    mate_key = edge.mate_key()
    if key != mate_key and not used.has(key) and not used.has(mate_key) {
      used.add(key)
      used.add(mate_key)
      return edge
    }

    edge = knob.draw(edit rng, span)
  }
}
