// Pieces whose edges fit, and whose areas add up, cover their board exactly.
//
// Edges that meet cancel out, and what's left lies clockwise along the rim. So the outlines wind
// equally often around each of the board's squares, and not at all around any other. The areas make
// that once, and no piece winds around a square less than never or more than once.
part of tiling

spec fn are_pieces(outlines: [List<Step>], placements: [Placement]) -> Bool {
  placements.size == outlines.size and every outline in outlines { split.is_piece(outline) }
}

spec fn fit_board(
  board: Board,
  outlines: [List<Step>],
  placements: [Placement],
  partners: [Int],
) -> Bool {
  are_pieces(outlines, placements)
    and edges_fit(board, laid_edges(outlines, placements), partners)
    and outlines.sum(outline => path.area(outline)) == board.width * board.height
}

pub proof fn fitting_pieces_cover(
  board: Board,
  outlines: [List<Step>],
  placements: [Placement],
  partners: [Int],
) {
  require fit_board(board, outlines, placements, partners)
  claim covers_board(board, outlines, placements)
  claim start_apart(laid_edges(outlines, placements))

  prove every x: Int {
    every y: Int {
      layers(outlines, placements, x, y) == Int(0 <= x < board.width and 0 <= y < board.height)
    }
  } by {
    winds_once_around_board(board, outlines, placements, partners, x, y)
    windings_are_layers(outlines, placements, outlines.size, x, y)
  }

  spec edges = laid_edges(outlines, placements)
  prove every later in 0..edges.size {
    every earlier in 0..later { edges[earlier].start() != edges[later].start() }
  } by {
    starts_differ(board, outlines, placements, partners, earlier, later)
  }
}

// A gauge's total over the first `count` pieces.
spec fn over_pieces(
  outlines: [List<Step>],
  placements: [Placement],
  count: Int,
  gauge: Gauge,
) -> Int {
  if count <= 0 or count > outlines.size or count > placements.size { return 0 }
  over_pieces(outlines, placements, count - 1, gauge)
    + laid_piece(outlines[count - 1], placements[count - 1]).total(gauge)
}

// Its total over those of the first `count` edges that have no partner, or one from `least` on.
spec fn over_edges(edges: [Laid], partners: [Int], count: Int, least: Int, gauge: Gauge) -> Int {
  if count <= 0 or count > edges.size or count > partners.size { return 0 }
  over_edges(edges, partners, count - 1, least, gauge)
    + if partners[count - 1] < 0 or partners[count - 1] >= least {
      edges[count - 1].total(gauge)
    } else {
      0
    }
}

proof fn piece_is_loop(outline: [Step], placement: Placement) {
  require split.is_piece(outline)

  spec laid = laid_piece(outline, placement)
  claim laid.is_loop() and path.area(laid.steps) == path.area(outline)
  claim laid.total(:area) == path.area(outline)

  path.moves_alike(laid.steps, 0, outline, outline.size, placement.turns)
  path.sweeps_alike(laid.steps, 0, outline, outline.size, placement.turns)
  box_has_area(laid, outline.size)
  prove every later in 0..outline.size {
    every earlier in 0..later { not path.is_same_point(laid.steps, earlier, later) }
  } by {
    path.moves_alike(laid.steps, 0, outline, earlier, placement.turns)
    path.moves_alike(laid.steps, 0, outline, later, placement.turns)
  }
}

proof fn runs_alike(whole: Laid, start: Int, part: Laid, count: Int, gauge: Gauge) {
  require path.follows(whole.steps, start, part.steps, count, 0), whole.is_at(start, part.x, part.y)
  decreases count
  claim whole.up_to(start + count, gauge) == whole.up_to(start, gauge) + part.up_to(count, gauge)
  claim whole.is_at(start + count, part.x_after(count), part.y_after(count))

  if count > 0 { runs_alike(whole, start, part, count - 1, gauge) }
}

// An edge is a stretch of two laps of its piece.
proof fn edge_is_on_laps(
  outlines: [List<Step>],
  placements: [Placement],
  number: Int,
  gauge: Gauge,
) {
  require are_pieces(outlines, placements), 0 <= number < 4 * outlines.size

  spec (outline, side) = (outlines[number / 4], number % 4)
  spec laps = laid_piece(split.laps(outline), placements[number / 4])
  spec edge = laid_edge(outlines, placements, number)
  spec start = split.corner(outline, side)
  claim 0 <= start < 2 * outline.size and edge.steps.size > 0
  claim laps.is_at(start, edge.x, edge.y) and laps.steps[start] == edge.steps[0]
  claim laps.up_to(split.corner(outline, side + 1), gauge)
    == laps.up_to(start, gauge) + edge.total(gauge)

  path.moves_alike(laps.steps, 0, split.laps(outline), start, placements[number / 4].turns)
  runs_alike(laps, start, edge, edge.steps.size, gauge)
}

proof fn laps_repeat(outline: [Step], placement: Placement, at: Int, gauge: Gauge) {
  require split.is_piece(outline), 0 <= at <= outline.size

  spec (laps, laid) = (laid_piece(split.laps(outline), placement), laid_piece(outline, placement))
  claim laps.up_to(outline.size + at, gauge) == laps.up_to(at, gauge) + laid.total(gauge)
  claim laps.is_at(at, laid.x_after(at), laid.y_after(at))
  claim laps.is_at(outline.size + at, laid.x_after(at), laid.y_after(at))

  piece_is_loop(outline, placement)
  runs_alike(laps, 0, laid, outline.size, gauge)
  runs_alike(laps, 0, laid, at, gauge)
  runs_alike(laps, outline.size, laid, at, gauge)
}

proof fn pieces_are_their_edges(
  outlines: [List<Step>],
  placements: [Placement],
  partners: [Int],
  count: Int,
  gauge: Gauge,
) {
  require are_pieces(outlines, placements),
    0 <= count <= outlines.size,
    partners.size == 4 * outlines.size
  decreases count

  spec edges = laid_edges(outlines, placements)
  claim over_pieces(outlines, placements, count, gauge)
    == over_edges(edges, partners, 4 * count, 0, gauge)

  if count > 0 {
    pieces_are_their_edges(outlines, placements, partners, count - 1, gauge)
    spec outline = outlines[count - 1]
    edge_is_on_laps(outlines, placements, 4 * count - 4, gauge)
    edge_is_on_laps(outlines, placements, 4 * count - 3, gauge)
    edge_is_on_laps(outlines, placements, 4 * count - 2, gauge)
    edge_is_on_laps(outlines, placements, 4 * count - 1, gauge)
    laps_repeat(outline, placements[count - 1], split.corner(outline, 0), gauge)
  }
}

proof fn way_back_cancels(edge: Laid, other: Laid, count: Int, gauge: Gauge) {
  require lies_against(edge, other), 0 <= count <= edge.steps.size
  decreases count
  claim other.up_to(count, gauge) == edge.up_to(edge.steps.size - count, gauge) - edge.total(gauge)

  if count > 0 {
    way_back_cancels(edge, other, count - 1, gauge)
    path.walks_back(edge.steps, count - 1)
  }
}

proof fn one_partner_less(
  board: Board,
  edges: [Laid],
  partners: [Int],
  count: Int,
  least: Int,
  gauge: Gauge,
) {
  require edges_fit(board, edges, partners), 0 <= count <= edges.size, 0 <= least < edges.size
  decreases count

  spec partner = partners[least]
  claim over_edges(edges, partners, count, least, gauge)
    == over_edges(edges, partners, count, least + 1, gauge)
      + if 0 <= partner < count { edges[partner].total(gauge) } else { 0 }

  if count > 0 {
    one_partner_less(board, edges, partners, count - 1, least, gauge)
  }
}

proof fn pairs_cancel(board: Board, edges: [Laid], partners: [Int], count: Int, gauge: Gauge) {
  require edges_fit(board, edges, partners), 0 <= count <= edges.size
  decreases count
  claim over_edges(edges, partners, count, 0, gauge)
    == over_edges(edges, partners, count, count, gauge)

  if count > 0 {
    spec (edge, partner) = (edges[count - 1], partners[count - 1])
    pairs_cancel(board, edges, partners, count - 1, gauge)
    one_partner_less(board, edges, partners, count - 1, count - 1, gauge)
    if partner >= 0 {
      way_back_cancels(edge, edges[partner], edge.steps.size, gauge)
    }
  }
}

// On the rim, these two gauges read the same.
spec fn agree_on_rim(board: Board, first: Gauge, second: Gauge) -> Bool {
  every x in 0..board.width + 1 {
    every y in 0..board.height + 1 {
      every step in 0..4 {
        not is_rim_step(board, x, y, step)
          or reading(first, x, y, step) == reading(second, x, y, step)
      }
    }
  }
}

spec fn is_rim_step(board: Board, x: Int, y: Int, step: Int) -> Bool {
  (step == word.east and y == 0 and 0 <= x < board.width)
    or (step == word.south and x == board.width and 0 <= y < board.height)
    or (step == word.west and y == board.height and 0 < x <= board.width)
    or (step == word.north and x == 0 and 0 < y <= board.height)
}

proof fn rim_edge_agrees(board: Board, edge: Laid, count: Int, first: Gauge, second: Gauge) {
  require is_on_rim(board, edge), agree_on_rim(board, first, second), 0 <= count <= edge.steps.size
  decreases count
  claim edge.up_to(count, first) == edge.up_to(count, second)

  if count > 0 {
    rim_edge_agrees(board, edge, count - 1, first, second)
    path.goes_straight(edge.steps, count - 1)
  }
}

proof fn rim_edges_agree(
  board: Board,
  edges: [Laid],
  partners: [Int],
  count: Int,
  first: Gauge,
  second: Gauge,
) {
  require edges_fit(board, edges, partners),
    agree_on_rim(board, first, second),
    0 <= count <= edges.size
  decreases count
  claim over_edges(edges, partners, count, edges.size, first)
    == over_edges(edges, partners, count, edges.size, second)

  if count > 0 {
    rim_edges_agree(board, edges, partners, count - 1, first, second)
    if partners[count - 1] < 0 {
      rim_edge_agrees(board, edges[count - 1], edges[count - 1].steps.size, first, second)
    }
  }
}

// Only the rim counts.
proof fn totals_agree(
  board: Board,
  outlines: [List<Step>],
  placements: [Placement],
  partners: [Int],
  first: Gauge,
  second: Gauge,
) {
  require fit_board(board, outlines, placements, partners), agree_on_rim(board, first, second)
  claim over_pieces(outlines, placements, outlines.size, first)
    == over_pieces(outlines, placements, outlines.size, second)

  spec edges = laid_edges(outlines, placements)
  pieces_are_their_edges(outlines, placements, partners, outlines.size, first)
  pieces_are_their_edges(outlines, placements, partners, outlines.size, second)
  pairs_cancel(board, edges, partners, edges.size, first)
  pairs_cancel(board, edges, partners, edges.size, second)
  rim_edges_agree(board, edges, partners, edges.size, first, second)
}

spec fn nothing() -> Gauge { :box(0, 0, 0, 0) }

// What holds of each piece holds of their total.
proof fn totals_add_up(
  outlines: [List<Step>],
  placements: [Placement],
  count: Int,
  x: Int,
  y: Int,
) {
  require are_pieces(outlines, placements), 0 <= count <= outlines.size
  decreases count
  claim over_pieces(outlines, placements, count, square(x, y))
      - over_pieces(outlines, placements, count, square(x, y - 1))
    == over_pieces(outlines, placements, count, :along(x, y, 0))
  claim over_pieces(outlines, placements, count, nothing()) == 0
  claim over_pieces(outlines, placements, count, :area)
    == outlines[..count].sum(outline => path.area(outline))

  if count > 0 {
    spec laid = laid_piece(outlines[count - 1], placements[count - 1])
    totals_add_up(outlines, placements, count - 1, x, y)
    piece_is_loop(outlines[count - 1], placements[count - 1])
    winding_changes(laid, laid.steps.size, x, y)
    box_splits(laid, laid.steps.size, 0, 0, 0, 0)
  }
}

proof fn total_box_splits(
  outlines: [List<Step>],
  placements: [Placement],
  count: Int,
  left: Int,
  right: Int,
  top: Int,
  bottom: Int,
) {
  require placements.size == outlines.size, 0 <= count <= outlines.size, left < right, top < bottom
  decreases count

  spec whole = over_pieces(outlines, placements, count, :box(left, right, top, bottom))
  claim whole
    == over_pieces(outlines, placements, count, :box(left, right, top, bottom - 1))
      + over_pieces(outlines, placements, count, :box(left, right, bottom - 1, bottom))
  claim whole
    == over_pieces(outlines, placements, count, :box(left, right - 1, top, bottom))
      + over_pieces(outlines, placements, count, :box(right - 1, right, top, bottom))

  if count > 0 {
    spec laid = laid_piece(outlines[count - 1], placements[count - 1])
    total_box_splits(outlines, placements, count - 1, left, right, top, bottom)
    box_splits(laid, laid.steps.size, left, right, top, bottom)
  }
}

spec fn total_winding(outlines: [List<Step>], placements: [Placement], x: Int, y: Int) -> Int {
  over_pieces(outlines, placements, outlines.size, square(x, y))
}

proof fn winds_evenly(
  board: Board,
  outlines: [List<Step>],
  placements: [Placement],
  partners: [Int],
  x: Int,
  y: Int,
) {
  require fit_board(board, outlines, placements, partners)
  decreases max(y + 1, 0)
  claim total_winding(outlines, placements, x, y)
    == if 0 <= x < board.width and 0 <= y < board.height {
      total_winding(outlines, placements, 0, 0)
    } else {
      0
    }

  totals_add_up(outlines, placements, outlines.size, x, y)
  if y < 0 or y >= board.height {
    totals_agree(board, outlines, placements, partners, square(x, y), nothing())
  } else if y == 0 and 0 <= x < board.width {
    totals_agree(board, outlines, placements, partners, square(x, y), square(0, 0))
  } else {
    winds_evenly(board, outlines, placements, partners, x, y - 1)
    totals_agree(board, outlines, placements, partners, :along(x, y, 0), nothing())
  }
}

proof fn box_winds_evenly(
  board: Board,
  outlines: [List<Step>],
  placements: [Placement],
  partners: [Int],
  left: Int,
  right: Int,
  top: Int,
  bottom: Int,
) {
  require fit_board(board, outlines, placements, partners)
  require 0 <= left < right <= board.width, 0 <= top < bottom <= board.height
  decreases right - left + bottom - top
  claim over_pieces(outlines, placements, outlines.size, :box(left, right, top, bottom))
    == total_winding(outlines, placements, 0, 0) * (right - left) * (bottom - top)

  total_box_splits(outlines, placements, outlines.size, left, right, top, bottom)
  if bottom > top + 1 {
    box_winds_evenly(board, outlines, placements, partners, left, right, top, bottom - 1)
    box_winds_evenly(board, outlines, placements, partners, left, right, bottom - 1, bottom)
  } else if right > left + 1 {
    box_winds_evenly(board, outlines, placements, partners, left, right - 1, top, bottom)
    box_winds_evenly(board, outlines, placements, partners, right - 1, right, top, bottom)
  } else {
    winds_evenly(board, outlines, placements, partners, left, top)
  }
}

proof fn winds_once_around_board(
  board: Board,
  outlines: [List<Step>],
  placements: [Placement],
  partners: [Int],
  x: Int,
  y: Int,
) {
  require fit_board(board, outlines, placements, partners)
  claim total_winding(outlines, placements, x, y)
    == Int(0 <= x < board.width and 0 <= y < board.height)

  totals_add_up(outlines, placements, outlines.size, x, y)
  totals_agree(board, outlines, placements, partners, :area, :box(0, board.width, 0, board.height))
  box_winds_evenly(board, outlines, placements, partners, 0, board.width, 0, board.height)
  winds_evenly(board, outlines, placements, partners, x, y)
}

proof fn windings_are_layers(
  outlines: [List<Step>],
  placements: [Placement],
  count: Int,
  x: Int,
  y: Int,
) {
  require are_pieces(outlines, placements), 0 <= count <= outlines.size
  decreases count
  claim over_pieces(outlines, placements, count, square(x, y)) == range_list(0, count)
    .count(piece => laid_piece(outlines[piece], placements[piece]).covers(x, y))

  if count > 0 {
    windings_are_layers(outlines, placements, count - 1, x, y)
    piece_is_loop(outlines[count - 1], placements[count - 1])
    winds_once(laid_piece(outlines[count - 1], placements[count - 1]), x, y)
  }
}

proof fn two_layers(
  outlines: [List<Step>],
  placements: [Placement],
  count: Int,
  x: Int,
  y: Int,
  first: Int,
  second: Int,
) {
  require are_pieces(outlines, placements),
    0 <= count <= outlines.size,
    0 <= first < second < outlines.size
  require laid_piece(outlines[first], placements[first]).winding(x, y) == 1
  require laid_piece(outlines[second], placements[second]).winding(x, y) == 1
  decreases count
  claim over_pieces(outlines, placements, count, square(x, y))
    >= Int(first < count) + Int(second < count)

  if count > 0 {
    two_layers(outlines, placements, count - 1, x, y, first, second)
    piece_is_loop(outlines[count - 1], placements[count - 1])
    winds_once(laid_piece(outlines[count - 1], placements[count - 1]), x, y)
  }
}

// Where an edge starts on its piece's own outline.
spec fn start_of(outline: [Step], side: Int) -> Int {
  corner = split.corner(outline, side)
  if corner < outline.size { corner } else { corner - outline.size }
}

proof fn piece_is_on_right(outlines: [List<Step>], placements: [Placement], number: Int) {
  require are_pieces(outlines, placements), 0 <= number < 4 * outlines.size

  spec laid = laid_piece(outlines[number / 4], placements[number / 4])
  spec edge = laid_edge(outlines, placements, number)
  spec at = start_of(outlines[number / 4], number % 4)
  claim laid.is_loop() and 0 <= at < laid.steps.size and laid.is_at(at, edge.x, edge.y)
  claim laid.on_right(edge.x, edge.y, edge.start().heading) == 1

  piece_is_loop(outlines[number / 4], placements[number / 4])
  edge_is_on_laps(outlines, placements, number, :area)
  laps_repeat(outlines[number / 4], placements[number / 4], at, :area)
  winds_once(laid, 0, 0)
  same_all_round(laid, at)
}

// Two pieces with such edges would share a square, and one piece would meet itself.
proof fn starts_differ(
  board: Board,
  outlines: [List<Step>],
  placements: [Placement],
  partners: [Int],
  earlier: Int,
  later: Int,
) {
  require fit_board(board, outlines, placements, partners), 0 <= earlier < later < 4 * outlines.size

  spec start = laid_edge(outlines, placements, earlier).start()
  claim start != laid_edge(outlines, placements, later).start()

  piece_is_on_right(outlines, placements, earlier)
  piece_is_on_right(outlines, placements, later)
  spec outline = outlines[later / 4]
  if earlier / 4 == later / 4 {
    points_differ(
      laid_piece(outline, placements[later / 4]),
      start_of(outline, earlier % 4),
      start_of(outline, later % 4),
    )
  } else if start == laid_edge(outlines, placements, later).start() {
    spec x = start.x - Int(start.heading == word.south or start.heading == word.west)
    spec y = start.y - Int(start.heading == word.west or start.heading == word.north)
    two_layers(outlines, placements, outlines.size, x, y, earlier / 4, later / 4)
    winds_once_around_board(board, outlines, placements, partners, x, y)
  }
}
