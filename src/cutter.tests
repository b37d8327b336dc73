import io
import sim
import system { FakeDisk }
import tasks
import ./assembly
import ./plain { Laid, chain_of, unpack }
import ./plain_cutter
import ./plain_necks
import ./solver
import ./storage
import ./survey
import ./whole { cut_whole, pieces_of }

type Few = Int where 1 <= it <= 4
type SmallSpan = Int where 32 <= it <= 50

test "the pieces cover the board" (columns: Few, rows: Few, span: SmallSpan, seed: Int) {
  grid = Grid { columns, rows, span }
  made = cut(grid, seed, least_neck: none)
  laid = made.deals.map(deal => Laid {
    start: (Int(deal.column) * span, Int(deal.row) * span),
    steps: unpack(assembly.outline(made, Deal { ..deal, twist: 0 })),
  })

  expect plain.covers_board(columns * span, rows * span, laid)
}

test "outlines close, don't cross, and add up to the board" (
  columns: Few,
  rows: Few,
  span: SmallSpan,
  seed: Int,
) {
  outlines = cut_whole(Grid { columns, rows, span }, seed).outlines.map(outline => unpack(outline))
  expect outlines.size == columns * rows
  expect outlines.all(steps => plain.points(steps)[steps.size] == (0, 0))
  expect outlines.all(steps => not plain.meets_itself(steps))
  expect outlines.sum(steps => plain.area(steps)) == columns * rows * span * span
}

test "a cut is the plain cutter's" (columns: Few, rows: Few, span: SmallSpan, seed: Int) {
  grid = Grid { columns, rows, span }
  expect cut_whole(grid, seed) == plain_cutter.cut(grid, seed)
}

test "a cut of several bundles or batches, or of pieces too large to bundle, is the plain cutter's" {
  (columns, rows, span) = each((9, 8, 48), (2, 2, survey.max_span), (3, 2, 2000))
  grid = Grid { columns, rows, span }
  expect cut_whole(grid, 1) == plain_cutter.cut(grid, 1)
}

test "a cut counts the steps of all its outlines" (
  columns: Few,
  rows: Few,
  span: SmallSpan,
  seed: Int,
) {
  grid = Grid { columns, rows, span }
  expect cut(grid, seed, least_neck: none).steps
    == plain_cutter.cut(grid, seed).outlines.sum(outline => outline.size)
}

test "a seed repeats its puzzle, and another seed doesn't" {
  grid = Grid { columns: 3, rows: 2, span: 32 }
  expect cut_whole(grid, 1) == cut_whole(grid, 1)
  expect cut_whole(grid, 1) != cut_whole(grid, 2)
}

test "a cut with a bad piece doesn't replace a file"
    with Fs, Disk, FileInfo, FileControl = FakeDisk.new() {
  sim.allow_panics(1)
  var made = cut(Grid { columns: 2, rows: 2, span: 32 }, 1, least_neck: none)
  storage.save("puzzle", made)
  saved = io.read("puzzle")

  made.edges.put(0, made.edges.chain(0).joined(chain_of("E")))
  expect tasks.isolated(() => storage.save("puzzle", made)) fails tasks.StopReport { .. }
  expect io.read("puzzle") == saved
}

test "a cut with a least neck has none narrower, is the plain cutter's, and is solved" (
  columns: Few,
  rows: Few,
  span: SmallSpan,
  less: u8,
  seed: Int,
) {
  (grid, least_neck) = (Grid { columns, rows, span }, span / 10 - Int(less) % (span / 10))
  made = cut_whole(grid, seed, least_neck)
  for outline in made.outlines {
    neck = plain_necks.narrowest(unpack(outline)) else continue
    expect neck.width_squared >= least_neck * least_neck
  }

  expect made == plain_cutter.cut(grid, seed, least_neck)
  expect solver.solve(made.board, pieces_of(made.outlines)).placements.size == columns * rows
}

test "a cut with a narrow neck isn't saved" with Fs, Disk, FileInfo, FileControl = FakeDisk.new() {
  sim.allow_panics(1)
  var made = cut(Grid { columns: 2, rows: 2, span: 32 }, 1, least_neck: 3)
  made.edges.put(0, chain_of("E".repeat(15) + "NNNEESSS" + "E".repeat(15)))
  expect tasks.isolated(() => storage.save("puzzle", made)) fails tasks.StopReport { .. }
  expect not io.exists("puzzle")

  made.least_neck = 2
  storage.save("puzzle", made)
}

test "a classic cut is the plain cutter's, and is solved" (
  columns: Few,
  rows: Few,
  span: SmallSpan,
  seed: Int,
) {
  grid = Grid { columns, rows, span }
  least_neck: LeastNeck? = each(none, span / 10)
  made = cut_whole(grid, seed, least_neck, is_classic: true)
  expect made == plain_cutter.cut(grid, seed, least_neck, is_classic: true)
  expect solver.solve(made.board, pieces_of(made.outlines)).placements.size == columns * rows
}

test "a classic cut of many pieces, or of large ones, is the plain cutter's, and is solved" {
  (columns, rows, span) = each((9, 8, 48), (2, 2, survey.max_span), (3, 2, 2000))
  grid = Grid { columns, rows, span }
  made = cut_whole(grid, 1, is_classic: true)
  expect made == plain_cutter.cut(grid, 1, is_classic: true)
  expect solver.solve(made.board, pieces_of(made.outlines)).placements.size == columns * rows
}

// Draws a board's pieces by their top, right, bottom and left edges, with K for a knob, s for a
// socket and - for the rim.
fn knobs_of(made: Cut) -> List<Text> {
  var rows = List<Text>.filled(made.grid.rows, "")
  for deal in made.deals.sorted_by(each_deal => each_deal.column) {
    outline = unpack(assembly.outline(made, Deal { ..deal, twist: 0 }))
    ends = [0] + plain.corners(outline) + [outline.size]
    if deal.column > 0 { rows[deal.row].add(" ") }
    for side in 0..4 {
      points = plain.points(plain.turned(outline[ends[side]..ends[side + 1]], 4 - side))
      (_, inward) = points.max_by(((_, y)) => y.abs()) else panic("no points")
      rows[deal.row].add(["K", "-", "s"][inward.sign() + 1])
    }
  }

  rows
}

test "classic pieces are laid out like a chessboard" (span: SmallSpan, seed: Int) {
  var made = cut(Grid { columns: 4, rows: 3, span }, seed, least_neck: none)
  made.make_classic()
  expect knobs_of(made) == ["-Ks- -sKs -KsK --Ks", "KsK- sKsK KsKs s-sK", "sK-- Ks-s sK-K K--s"]
}

// These cuts each have two edges that are mirror images. In the first, just one faces the wrong
// way.
test "a classic cut is solved even if mirroring would make two edges alike" {
  (seed, half_turns) = each((670_410, 1), (22_917, 0), (190_944, 0))
  grid = Grid { columns: 5, rows: 4, span: 32 }
  usual = cut(grid, seed, least_neck: none)
  var made = copy usual
  made.make_classic()
  pairs = List.filled_by(usual.edges.size, at => (usual.edges.chain(at), made.edges.chain(at)))
  expect pairs.count(((was, now)) => now != was and now != was.mirrored()) == half_turns

  whole = cut_whole(grid, seed, is_classic: true)
  expect whole == plain_cutter.cut(grid, seed, is_classic: true)
  expect solver.solve(whole.board, pieces_of(whole.outlines)).placements.size == 20
}
