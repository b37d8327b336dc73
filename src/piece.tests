import ./plain { chain_of, pack, steps_of }
import ./plain_solver { placed }

// A square of side 10, with a knob of area 2 on its top edge.
const knobbed = "EEEENEESEEEE" + "SSSSSSSSSS" + "WWWWWWWWWW" + "NNNNNNNNNN"

test "a piece has the same edges wherever its outline starts and however it's turned" {
  steps = steps_of(knobbed)
  corners = [(0, 0), (10, 0), (10, 10), (0, 10)].map(((x, y)) => Point { x, y })
  expected = [
    Edge { start: corners[0], end: corners[1], chain: pack(steps[..12]) },
    Edge { start: corners[1], end: corners[2], chain: pack(steps[12..22]) },
    Edge { start: corners[2], end: corners[3], chain: pack(steps[22..32]) },
    Edge { start: corners[3], end: corners[0], chain: pack(steps[32..]) },
  ]

  for first, (x, y) in plain.points(steps) {
    for turns in 0..4 {
      piece = Piece.of(pack(plain.turned(steps[first..] + steps[..first], turns)))
      put_back = Placement { start: Point { x, y }, turns: (4 - turns) % 4 }
      edges = piece.edges.map(edge => placed(edge, put_back))
      expect piece.area == 102
      expect expected.all(edge => edges.has(edge))
      expect edges.count(edge => edge.is_straight()) == 3
    }
  }
}

test "the smallest piece is all corners" {
  expect Piece.of(chain_of("ESSSSWWWWNNNNEEE")).area == 16
}

test "an outline that isn't a piece is refused" {
  expect Piece.of(chain_of(knobbed + "N")) fails :open
  expect Piece.of(chain_of(knobbed + "NS")) fails :meets_itself
  expect Piece.of(chain_of(knobbed + knobbed)) fails :meets_itself
  expect Piece.of(chain_of(knobbed).backwards()) fails :not_clockwise
  expect Piece.of(chain_of("EW")) fails :not_clockwise
  expect Piece.of(Chain.new()) fails :not_clockwise
  expect Piece.of(chain_of("ESWN")) fails :not_four_corners
  expect Piece.of(chain_of("EEEESSSSEEEESSSSWWWWWWWWNNNNNNNN")) fails :not_four_corners
}
