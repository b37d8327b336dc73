import ./bundle { Bundle }
import ./plain { chain_of }

fn has_sound_pieces(board: Board, outlines: [Chain]) -> Bool {
  is_sound = add_up(outlines.map(outline => plus_area(0, :single(outline))), board)
  expect add_up([plus_area(0, :bundled(Bundle.of(outlines), outlines.size))], board) == is_sound
  is_sound
}

test "the final check refuses a bad outline, and a wrong total" {
  square = chain_of("EEEESSSSWWWWNNNN")
  board = Board { width: 8, height: 4 }
  expect has_sound_pieces(board, [square, square])
  expect not has_sound_pieces(board, [square])
  expect not has_sound_pieces(board, [square, square.joined(chain_of("EW"))])
  expect not has_sound_pieces(board, [square, square, chain_of("EW")])
}
