import random
import ./knob
import ./plain { chain_of, unpack }

test "a knob faces the side that its edge gets farthest on, even if the other has more area" {
  expect of(chain_of("ESEEEEEEENNNESSE")) == :north
  expect of(chain_of("ENNESSSEEEEEEENE")) == :north
  expect of(chain_of("ENEEEEEEESSSENNE")) == :south
}

test "a drawn edge gets far out on just one side, which mirroring swaps" (extra: u8, seed: Int) {
  var rng = random.new(seed)
  edge = knob.draw(edit rng, each(32, 32 + Int(extra)))
  points = plain.points(unpack(edge))
  (span, ahead) = (points[edge.size].0, if of(edge) is :south { 1 } else { -1 })
  expect points.any(((_, y)) => 6 * ahead * y > span)
  expect points.all(((_, y)) => -8 * ahead * y < span)
  expect of(edge.mirrored()) != of(edge)
}
