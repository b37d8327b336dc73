import random
import ./knob { Design }
import ./plain { chain_of, unpack }

test "a knob faces the side that its edge gets farthest on, even if the other has more area" {
  expect of(chain_of("ESEEEEEEENNNESSE")) == :north
  expect of(chain_of("ENNESSSEEEEEEENE")) == :north
  expect of(chain_of("ENEEEEEEESSSENNE")) == :south
}

test "a drawn edge gets far out on just one side, which mirroring swaps" (extra: u8, seed: Int) {
  var rng = random.new(seed)
  edge = knob.draw(edit rng, Design { span: each(32, 32 + Int(extra)), least_neck: none })
  points = plain.points(unpack(edge))
  (span, ahead) = (points[edge.size].0, if of(edge) is :south { 1 } else { -1 })
  expect points.any(((_, y)) => 6 * ahead * y > span)
  expect points.all(((_, y)) => -8 * ahead * y < span)
  expect of(edge.mirrored()) != of(edge)
}

fn arranged(given: [Chain], wanted: [Facing]) -> List<Chain> {
  var drawn = Shelf.new(0)
  for edge in given { drawn.push(edge) }
  arrange(edit drawn, wanted)
  List.filled_by(drawn.size, number => drawn.chain(number))
}

test "only the edges that face the wrong way are mirrored" {
  given = ["ENESEE", "ENNESSEE", "ESEENE", "ESSEENNE", "EEEE"].map(letters => chain_of(letters))
  expect arranged(given, [:north, :south, :north, :south])
    == ["ENESEE", "ESSENNEE", "ENEESE", "ESSEENNE", "EEEE"].map(letters => chain_of(letters))
}

test "an edge gets a half turn if its mirror image is like one that stays, from either side" {
  (edge, turned, other) =
    (chain_of("ENESEE"), chain_of("EESENE"), chain_of(each("ESENEE", "EENESE")))
  expect arranged([edge, other], [:south, of(other)]) == [turned, other]
  expect arranged([other, edge], [of(other), :south]) == [other, turned]
}

test "two edges that are each other's mirror images can both be mirrored" {
  (edge, other) = (chain_of("ENESEE"), chain_of("ESENEE"))
  expect arranged([edge, other], [:south, :north]) == [other, edge]
}

test "an edge whose mirror image is like itself can be mirrored" {
  expect arranged([chain_of("ENESE")], [:south]) == [chain_of("ESENE")]
}

test "whatever is wanted of edges that mirror each other, they get it and stay distinct" {
  given = ["ENESEE", "ESENEE", "ENNESSEE", "EENNESSE", "ENESE"].map(letters => chain_of(letters))
  choice = each(0..32)
  wanted = List.filled_by(given.size, number => Facing.all[(choice >> number) & 1])
  made = arranged(given, wanted)
  expect made.map(edge => of(edge)) == wanted
  expect Set.of(made + made.map(edge => edge.mate_key())).size == 2 * given.size
}
