import ./plain { Laid, chain_of, unpack }

type Few = Int where 1 <= it <= 4
type SmallSpan = Int where 32 <= it <= 50

test "the pieces cover the board" (columns: Few, rows: Few, span: SmallSpan, seed: Int) {
  grid = Grid { columns, rows, span }
  var rng = random.new(seed), laid = List<Laid>()
  drawn = draw_edges(grid, edit rng)
  for row in 0..rows {
    for column in 0..columns {
      steps = unpack(outline_at(grid, drawn, column, row))
      laid.push(Laid { start: (column * span, row * span), steps })
    }
  }

  expect plain.covers_board(columns * span, rows * span, laid)
}

test "outlines close, don't cross, and add up to the board" (
  columns: Few,
  rows: Few,
  span: SmallSpan,
  seed: Int,
) {
  outlines = cut(Grid { columns, rows, span }, seed).outlines.map(outline => unpack(outline))
  expect outlines.size == columns * rows
  expect outlines.all(steps => plain.points(steps)[steps.size] == (0, 0))
  expect outlines.all(steps => not plain.meets_itself(steps))
  expect outlines.sum(steps => plain.area(steps)) == columns * rows * span * span
}

test "the final check refuses a bad outline, and a wrong total" {
  square = chain_of("EEEESSSSWWWWNNNN")
  board = Board { width: 8, height: 4 }
  expect has_sound_pieces(board, [square, square])
  expect not has_sound_pieces(board, [square])
  expect not has_sound_pieces(board, [square, square.joined(chain_of("EW"))])
}

test "a seed repeats its puzzle, and another seed doesn't" {
  grid = Grid { columns: 3, rows: 2, span: 32 }
  expect cut(grid, 1) == cut(grid, 1)
  expect cut(grid, 1) != cut(grid, 2)
}

test "scrambling changes the order, the heading and the start" {
  // Each has its own length, and one step that shows where it started and which way it faced.
  var outlines = List.filled_by(40, extra => chain_of("S" + "E".repeat(10 + extra)))
  var rng = random.new(1)
  scramble(edit outlines, edit rng)

  sizes = outlines.map(outline => outline.size)
  expect not sizes.is_sorted() and sizes.sorted() == List.filled_by(40, extra => 11 + extra)
  expect Set.of(outlines.map(outline => unpack(outline).sorted()[5])).size == 4
  expect outlines.count(outline => outline.step(0) == outline.step(1)) > 20
}
