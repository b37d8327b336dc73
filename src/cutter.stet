// Cuts a board into pieces, and scrambles them.
//
// A cut keeps only its edges, and builds its outlines from them when they're wanted, a batch at a
// time.
import cores
import random { Rng }
import ./bundle { Bundle, no_words, tracks, zeros }
import ./chain { Chain }
import ./edges { Edges }
import ./knob { Span }
import ./piece { Piece, edges_per_piece }
import ./puzzle { Board, Extent, Outlines }
import ./seal
import ./squares
import ./survey
import ./word { Turns }

// The pieces' corners lie on this grid.
pub data Grid { columns: Extent, rows: Extent, span: Span }
  where columns * span < 1 << 31 and rows * span < 1 << 31

pub fn Grid.board(self) -> Board { Board { width: @columns * @span, height: @rows * @span } }

// The interior edges are numbered row by row, with all of the horizontal ones first.
fn Grid.horizontal_edges(self) -> Int { @columns * (@rows - 1) }

fn Grid.vertical_edges(self) -> Int { (@columns - 1) * @rows }

// Returns the numbers of a piece's top, right, bottom and left edges. The rim has one number, which
// comes after all the interior edges'.
inline fn Grid.edges_around(self, column: Int, row: Int) -> [Int; edges_per_piece] {
  rim = @horizontal_edges() + @vertical_edges()
  below = row * @columns + column
  right = @horizontal_edges() + row * (@columns - 1) + column
  [
    if row > 0 { below - @columns } else { rim },
    if column + 1 < @columns { right } else { rim },
    if row + 1 < @rows { below } else { rim },
    if column > 0 { right - 1 } else { rim },
  ]
}

// One of the pieces, as it's saved. Its twist is 4 times the steps from its top left corner to the
// start of its outline, plus its turns.
data Deal { column: u32, row: u32, twist: u32 }

inline fn Deal.start(self) -> Int { @twist / 4 }

inline fn Deal.turns(self) -> Turns { @twist % 4 }

pub type Cut { pub readonly grid: Grid, edges: Edges, deals: List<Deal>, pub readonly steps: Int }

// The same grid and seed always give the same puzzle.
pub fn cut(grid: Grid, seed: Int) -> Cut {
  var rng = random.new(seed)
  drawn = edges.draw(grid.horizontal_edges() + grid.vertical_edges(), grid.span, edit rng)
  var deals = List.filled(grid.columns * grid.rows, Deal { column: 0, row: 0, twist: 0 })
  deals.parallel_chunks(16_384, (first, edit part) => lay_out(grid, drawn, first, edit part))
  steps = scramble(edit deals, edit rng)
  Cut { grid, edges: drawn, deals, steps }
}

// Fills in the pieces from `first` on, row by row, with each one's number of steps as its twist.
simd fn lay_out(grid: Grid, drawn: Edges, first: Int, edit deals: [Deal]) {
  var column = first % grid.columns, row = first / grid.columns
  for edit deal in deals {
    var size = 0
    for number in grid.edges_around(column, row) { size += seal.size_of(drawn.sealed(number)) }
    deal = Deal { column: u32(column), row: u32(row), twist: u32(size) }
    (column, row) = if column + 1 < grid.columns { (column + 1, row) } else { (0, row + 1) }
  }
}

// Leaves no clue to where a piece came from: not its order, its heading or where its outline
// starts. It takes the pieces as `lay_out` left them, and returns their total number of steps.
fn scramble(edit deals: [Deal], edit rng: Rng) -> Int {
  var steps = 0
  for edit deal in deals {
    size = deal.twist
    steps += size
    start = rng.below(size)
    deal.twist = u32(4 * start + rng.below(4))
  }

  rng.shuffle(edit deals)
  steps
}

pub fn Cut.piece_count(self) -> Int { @deals.size }

// A batch is a few hundred kilobytes of a file.
fn Cut.batch_size(self) -> Int { max(50_000 / @grid.span / tracks * tracks, 1) }

// Returns the number of each batch's first piece.
pub fn Cut.batches(self) -> List<Int> {
  List.filled_by(@deals.size.ceil_div(@batch_size()), batch => batch * @batch_size())
}

// Passes on the outlines of one batch, in order.
pub inline fn Cut.each_outlines(self, batch: Int, visit: fn(Outlines)) {
  deals = @deals[batch..].first_items(@batch_size())
  if @grid.span > survey.max_span {
    for deal in deals { visit(:single(@outline(deal))) }
    return
  }

  for first in 0..deals.size by tracks {
    count = min(tracks, deals.size - first)
    visit(:bundled(@outlines(deals[first..first + count], @deals[batch + first + count..]), count))
  }
}

// Returns a piece's outline. Its edges are all kept heading east.
fn Cut.outline(self, deal: Deal) -> Chain {
  sides = @grid.edges_around(deal.column, deal.row).map(number => @edges.chain(number))
  whole = sides[0]
    .joined(sides[1].turned(1))
    .joined(sides[2].backwards())
    .joined(sides[3].turned(1).backwards())
  restarted = whole.slice(deal.start(), whole.size).joined(whole.slice(0, deal.start()))
  restarted.turned(deal.turns())
}

// The same for up to a bundle of pieces. Meanwhile it fetches the edges for the `upcoming` ones.
simd fn Cut.outlines(self, deals: [Deal], upcoming: [Deal]) -> Bundle {
  var rows = List.filled(edges_per_piece, List.filled(@edges.stride, no_words))
  var starts = zeros, turns: [Turns; tracks] = [0; tracks]
  for track, deal in deals {
    if upcoming.get(track) is some(later) {
      for number in @grid.edges_around(later.column, later.row) { @edges.prefetch(number) }
    }

    (starts[track], turns[track]) = (i16(deal.start()), deal.turns())
    for side, number in @grid.edges_around(deal.column, deal.row) {
      edit side_rows = rows[side]
      for index, steps in @edges.sealed(number) { side_rows[index][track] = steps }
    }
  }

  quarter: [Turns; tracks] = [1; tracks]
  left = seal.unsealed_rows(rows.remove(3)).turned(quarter).backwards()
  bottom = seal.unsealed_rows(rows.remove(2)).backwards()
  right = seal.unsealed_rows(rows.remove(1)).turned(quarter)
  top = seal.unsealed_rows(rows.remove(0))
  top.joined(right).joined(bottom.joined(left)).restarted(starts).turned(turns)
}

// Returns the lines of the puzzle's file for one batch.
pub fn Cut.lines(self, batch: Int) -> List<u8> {
  var text = List<u8>()
  text.reserve(@steps / @deals.size * @batch_size() * 5 / 8)
  @each_outlines(batch, outlines => puzzle.encode(outlines, edit text))
  text
}

// Panics unless every outline is a piece, and their areas add up to the board's.
pub fn Cut.check(self) {
  areas = cores.map(@batches(), batch => {
    var area: Int? = 0
    @each_outlines(batch, outlines => { area = plus_area(area, outlines) })
    area
  })

  if not add_up(areas, @grid.board()) { panic("the cutter made a bad piece") }
}

fn add_up(areas: [Int?], board: Board) -> Bool {
  areas.all(area => area is not none) and areas.sum(area => area else 0) == board.area()
}

// Adds the outlines' areas to a total. Returns none if any of them isn't a piece.
fn plus_area(total: Int?, outlines: Outlines) -> Int? {
  var sum = try total
  match outlines {
    :single(outline) => sum += try area_of(outline)
    :bundled(chains, count) => {
      found = squares.of(chains)
      for track in 0..count {
        sum += if bundle.has(found.found, track) {
          found.areas[track]
        } else {
          try area_of(chains.chain(track))
        }
      }
    }
  }

  sum
}

fn area_of(outline: Chain) -> Int? {
  Piece.of(outline).area catch _ { none }
}
