// Which way the knobs face, on edges that head east.
import ./chain { Chain }
import ./walk

pub type Facing = north | south

// A knob faces the side on which its edge gets farthest from the line between its corners.
pub fn of(edge: Chain) -> Facing {
  var y = 0, top = 0, bottom = 0
  for at in 0..edge.size {
    y += walk.y_change(edge.step(at))
    (top, bottom) = (min(top, y), max(bottom, y))
  }

  // The control points in src/knob.stet take a knob over a sixth of the span out, and keep the
  // other side within a tenth.
  if y != 0 or -top == bottom { panic("an edge has a knob on one side of its line") }
  if -top > bottom { :north } else { :south }
}
