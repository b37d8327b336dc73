// Edges and pieces that tests put together by hand.
import ./chain { Chain }
import ./plain { chain_of, pack, unpack }

// Returns an edge that has `middle` between two straight runs east.
pub fn edge_with(before: Int, middle: Str, after: Int) -> Chain {
  chain_of("E".repeat(before) + middle + "E".repeat(after))
}

// Returns the piece that has these edges, clockwise from its top. They're all given heading east.
pub fn piece_with(edges: [Chain]) -> Chain {
  var outline = Chain.new()
  for side, edge in edges { outline = outline.joined(edge.turned(side)) }
  outline
}

// Returns a chain as it's seen from the back: mirrored, and with its steps in reverse order. So an
// edge still heads east with its knob on the same side, and an outline still runs clockwise.
pub fn flipped_over(chain: Chain) -> Chain { pack(plain.mirrored(unpack(chain)).reversed()) }
