test "a ring's stroke is at most a tenth of an average piece's side, and at least 1" {
  board = Board { width: 4000, height: 10 }
  expect ring_width_on(board, piece_count: 4, line_width: 1) == 10
  expect ring_width_on(board, piece_count: 5, line_width: 1) == 8
  expect ring_width_on(board, piece_count: 401, line_width: 1) == 1

  // A long, jagged outline is drawn thickly, but its ring keeps to the limit.
  expect ring_width_on(board, piece_count: 4, line_width: 25) == 10
}
