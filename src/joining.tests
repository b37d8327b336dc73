import ./grid { Grid }
import ./plain { chain_of }
import ./whole { cut_whole, pieces_of }

// Returns each piece's placement as seen from the first piece.
fn Joined.relative(self) -> List<Placement> {
  first = @placements[0]
  back = word.turns_between(first.turns, 0)
  @placements.map(placement => Placement {
    start: placement.start.minus(first.start).turned(back),
    turns: word.turned_step(placement.turns, back),
  })
}

test "a grid comes out the same by columns as by working outward" {
  (columns, rows) = each((1, 1), (1, 5), (5, 4), (columns_at_once + 1, 1), (2, columns_at_once + 1))
  seed = each(1, 2)
  pieces = pieces_of(cut_whole(Grid { columns, rows, span: 32 }, seed).outlines)
  joined = by_columns(pieces) else panic("it's a grid")
  expect joined.relative() == outward(pieces).relative()
}

test "two grids aren't joined either way" {
  grid = Grid { columns: 2, rows: 2, span: 32 }
  pieces = pieces_of(cut_whole(grid, 1).outlines + cut_whole(grid, 2).outlines)
  expect by_columns(pieces) is none
  expect outward(pieces) fails Detached { piece: 4 }
}

test "a column that comes back to a piece doesn't make up for one that it never reaches" {
  // The second piece's bottom edge is its own mate, so the column turns round there.
  (right, left) = ("SSSSSSSSSS", "NNNNNNNNNN")
  pieces = pieces_of([
    chain_of("{left}EEEEEEEEEE{right}WWWWWSWNWWWW"),
    chain_of("EEEESENEEEEE{right}WWWWSWNNWSWWWW{left}"),
    chain_of("EEEEEEEEEE{right}WWWWWWWWWW{left}"),
  ])

  expect pieces.flawed.is_empty() and pieces.mates.unmatched_edges().is_empty()
  expect by_columns(pieces) is none
  expect outward(pieces) fails Detached { piece: 2 }
}
