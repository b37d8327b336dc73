// Cuts a board into pieces, and scrambles them.
//
// A cut keeps only its edges, and builds its outlines from them when they're wanted, a batch at a
// time.
import parallel
import random { Rng }
import ./bundle { Bundle, Counts, tracks, zeros }
import ./chain { Chain }
import ./edges
import ./knob { Span }
import ./piece { Piece, edges_per_piece }
import ./puzzle { Board, Extent, Outlines }
import ./seal
import ./shelf { Places, Shelf }
import ./squares
import ./survey
import ./word { Turns }

// The pieces' corners lie on this grid.
pub data Grid { columns: Extent, rows: Extent, span: Span }
  where columns * span < 1 << 31 and rows * span < 1 << 31

pub fn Grid.board(self) -> Board { Board { width: @columns * @span, height: @rows * @span } }

// The interior edges are numbered row by row, with all of the horizontal ones first.
fn Grid.horizontal_edges(self) -> Int { @columns * (@rows - 1) }

fn Grid.vertical_edges(self) -> Int { (@columns - 1) * @rows }

// Returns the numbers of a piece's top, right, bottom and left edges. The rim has one number, which
// comes after all the interior edges'.
inline fn Grid.edges_around(self, column: Int, row: Int) -> [Int; edges_per_piece] {
  rim = @horizontal_edges() + @vertical_edges()
  below = row * @columns + column
  right = @horizontal_edges() + row * (@columns - 1) + column
  [
    if row > 0 { below - @columns } else { rim },
    if column + 1 < @columns { right } else { rim },
    if row + 1 < @rows { below } else { rim },
    if column > 0 { right - 1 } else { rim },
  ]
}

// One of the pieces, as it's saved. Its twist is 4 times the steps from its top left corner to the
// start of its outline, plus its turns.
data Deal { column: u32, row: u32, twist: u32 }

inline fn Deal.start(self) -> Int { @twist / 4 }

inline fn Deal.turns(self) -> Turns { @twist % 4 }

pub type Cut { pub readonly grid: Grid, edges: Shelf, deals: List<Deal>, pub readonly steps: Int }

// The same grid and seed always give the same puzzle.
pub fn cut(grid: Grid, seed: Int) -> Cut {
  var rng = random.new(seed)
  drawn = edges.draw(grid.horizontal_edges() + grid.vertical_edges(), grid.span, edit rng)
  var deals = List.filled(grid.columns * grid.rows, Deal { column: 0, row: 0, twist: 0 })
  deals.parallel_chunks(16_384, (first, edit part) => lay_out(grid, drawn, first, edit part))
  steps = scramble(edit deals, edit rng)
  Cut { grid, edges: drawn, deals, steps }
}

// Fills in the pieces from `first` on, row by row, with each one's number of steps as its twist.
simd fn lay_out(grid: Grid, drawn: Shelf, first: Int, edit deals: [Deal]) {
  var column = first % grid.columns, row = first / grid.columns
  for edit deal in deals {
    var size = 0
    for number in grid.edges_around(column, row) { size += seal.size_of(drawn.sealed(number)) }
    deal = Deal { column: u32(column), row: u32(row), twist: u32(size) }
    (column, row) = if column + 1 < grid.columns { (column + 1, row) } else { (0, row + 1) }
  }
}

// Leaves no clue to where a piece came from: not its order, its heading or where its outline
// starts. It takes the pieces as `lay_out` left them, and returns their total number of steps.
fn scramble(edit deals: [Deal], edit rng: Rng) -> Int {
  var steps = 0
  for edit deal in deals {
    size = deal.twist
    steps += size
    start = rng.below(size)
    deal.twist = u32(4 * start + rng.below(4))
  }

  shuffle(edit deals, edit rng)
  steps
}

// Does what `rng.shuffle` does, but picks some swaps ahead so that their memory can be fetched.
fn shuffle(edit deals: [Deal], edit rng: Rng) {
  var partners = [0; 32], left = deals.size
  while left > 1 {
    count = min(partners.size, left - 1)
    for at in 0..count {
      partners[at] = rng.below(left - at)
      deals.prefetch(partners[at])
    }

    for at in 0..count { deals.swap(left - 1 - at, partners[at]) }
    left -= count
  }
}

pub fn Cut.piece_count(self) -> Int { @deals.size }

// A batch is a few hundred kilobytes of a file.
fn Cut.batch_size(self) -> Int { max(50_000 / @grid.span / tracks * tracks, 1) }

// Returns the number of each batch's first piece.
pub fn Cut.batches(self) -> List<Int> {
  List.filled_by(@deals.size.ceil_div(@batch_size()), batch => batch * @batch_size())
}

// Passes on the outlines of one batch, in order.
pub inline fn Cut.each_outlines(self, batch: Int, visit: fn(Outlines)) {
  deals = @deals[batch..].first_items(@batch_size())
  if @grid.span > survey.max_span {
    for deal in deals { visit(:single(@outline(deal))) }
    return
  }

  plans = deals.chunks(tracks).map(some_deals => @plan(some_deals))
  for at, plan in plans {
    visit(:bundled(@outlines(plan, upcoming: plans[min(at + 1, plans.size - 1)]), plan.count))
  }
}

// Returns a piece's outline. Its edges are all kept heading east.
fn Cut.outline(self, deal: Deal) -> Chain {
  sides = @grid.edges_around(deal.column, deal.row).map(number => @edges.chain(number))
  whole = sides[0]
    .joined(sides[1].turned(1))
    .joined(sides[2].backwards())
    .joined(sides[3].turned(1).backwards())
  restarted = whole.slice(deal.start(), whole.size).joined(whole.slice(0, deal.start()))
  restarted.turned(deal.turns())
}

// What's needed to build a bundle of outlines. The tracks after the first `count` repeat the last.
data Plan { count: Int, sides: [Places; edges_per_piece], starts: Counts, turns: [Turns; tracks] }

fn Cut.plan(self, deals: [Deal]) -> Plan {
  var numbers = [[0; tracks]; edges_per_piece]
  var starts = zeros, turns: [Turns; tracks] = [0; tracks]
  for track in 0..tracks {
    deal = deals[min(track, deals.size - 1)]
    (starts[track], turns[track]) = (i16(deal.start()), deal.turns())
    for side, number in @grid.edges_around(deal.column, deal.row) { numbers[side][track] = number }
  }

  var sides = [@edges.places(_ => 0); edges_per_piece]
  for side, edit places in sides { places = @edges.places(track => numbers[side][track]) }
  Plan { count: deals.size, sides, starts, turns }
}

// Does what `outline` does, for a bundle. Meanwhile it fetches the edges for the next, a few at a
// time, since a core stalls if it asks for more.
fn Cut.outlines(self, plan: Plan, upcoming: Plan) -> Bundle {
  quarter: [Turns; tracks] = [1; tracks]
  @fetch(upcoming, 0)
  top = @edges.bundle(plan.sides[0])
  @fetch(upcoming, 1)
  right = @edges.bundle(plan.sides[1]).turned(quarter)
  @fetch(upcoming, 2)
  bottom = @edges.bundle(plan.sides[2]).backwards()
  @fetch(upcoming, 3)
  left = @edges.bundle(plan.sides[3]).turned(quarter).backwards()
  @fetch(upcoming, 4)
  first_half = top.joined(right)
  @fetch(upcoming, 5)
  second_half = bottom.joined(left)
  @fetch(upcoming, 6)
  whole = first_half.joined(second_half)
  @fetch(upcoming, 7)
  whole.restarted(plan.starts).turned(plan.turns)
}

inline fn Cut.fetch(self, plan: Plan, eighth: Int) {
  @edges.prefetch(plan.sides[eighth / 2], eighth % 2 * tracks / 2, tracks / 2)
}

// Returns the lines of the puzzle's file for one batch.
pub fn Cut.lines(self, batch: Int) -> List<u8> {
  var text = List<u8>()
  text.reserve(@steps / @deals.size * @batch_size() * 5 / 8)
  @each_outlines(batch, outlines => puzzle.encode(outlines, edit text))
  text
}

// Panics unless every outline is a piece, and their areas add up to the board's.
pub fn Cut.check(self) {
  areas = parallel.map(@batches(), batch => {
    var area: Int? = 0
    @each_outlines(batch, outlines => { area = plus_area(area, outlines) })
    area
  })

  if not add_up(areas, @grid.board()) { panic("the cutter made a bad piece") }
}

fn add_up(areas: [Int?], board: Board) -> Bool {
  areas.all(area => area is not none) and areas.sum(area => area else 0) == board.area()
}

// Adds the outlines' areas to a total. Returns none if any of them isn't a piece.
fn plus_area(total: Int?, outlines: Outlines) -> Int? {
  var sum = try total
  match outlines {
    :single(outline) => sum += try area_of(outline)
    :bundled(chains, count) => {
      found = squares.of(chains)
      for track in 0..count {
        sum += if bundle.has(found.found, track) {
          found.areas[track]
        } else {
          try area_of(chains.chain(track))
        }
      }
    }
  }

  sum
}

fn area_of(outline: Chain) -> Int? {
  Piece.of(outline).area catch _ { none }
}
