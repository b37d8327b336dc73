// Which way the knobs face, on edges that head east.
import parallel
import ./chain { Chain }
import ./shelf { Shelf }
import ./walk

pub type Facing = north | south

// A knob faces the side on which its edge gets farthest from the line between its corners.
pub fn of(edge: Chain) -> Facing {
  var y = 0, top = 0, bottom = 0
  for at in 0..edge.size {
    y += walk.y_change(edge.step(at))
    (top, bottom) = (min(top, y), max(bottom, y))
  }

  // The control points in src/knob.stet take a knob over a sixth of the span out, and keep the
  // other side within a tenth.
  if y != 0 or -top == bottom { panic("an edge has a knob on one side of its line") }
  if -top > bottom { :north } else { :south }
}

// Flips each of the first edges on a shelf that doesn't face the way that's wanted. If no two of
// them were alike, then no two are afterward.
pub fn arrange(edit drawn: Shelf, wanted: [Facing]) {
  stays = parallel.filled_by(wanted.size, number => of(drawn.chain(number)) == wanted[number])
  var kept = Set<Chain>()
  for number in 0..wanted.size {
    if stays[number] { kept.put(drawn.chain(number).key()) }
  }

  for number in 0..wanted.size {
    if not stays[number] { drawn.put(number, flipped(drawn.chain(number), kept)) }
  }
}

// Returns an edge's mirror image, unless that's like an edge whose key is in `kept`, and so would
// have two mates. The edge then gets a half turn instead, which leaves it its own pattern. No other
// edge is mirrored into that, since the only one that could be is the one that's kept.
fn flipped(edge: Chain, kept: Set<Chain>) -> Chain {
  image = edge.mirrored()
  if kept.has(image.key()) or kept.has(image.mate_key()) {
    edge.backwards().turned(2)
  } else {
    image
  }
}
