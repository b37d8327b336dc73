// Cuts a board into pieces, and scrambles them.
//
// A cut keeps only its edges, and builds its outlines from them when they're wanted, a batch at a
// time.
import parallel
import random
import ./bundle { Bundle, Counts, tracks, zeros }
import ./chain { Chain }
import ./chord
import ./dealer { Deal }
import ./edges
import ./facing
import ./grid { Grid }
import ./knob { Design, LeastNeck }
import ./necks
import ./path
import ./piece { Piece, edges_per_piece }
import ./puzzle { Board, Outlines }
import ./shelf { Places, Shelf }
import ./spelling
import ./split
import ./squares
import ./survey
import ./word { Step, Turns }

part proofs/cutter

pub type Cut {
  pub readonly grid: Grid,
  edges: Shelf,
  deals: List<Deal>,
  pub readonly steps: Int,
  pub readonly least_neck: LeastNeck?,
}
  claim @edges.size == @grid.interior_count() + 1
    and edges.are_distinct(@edges, @grid.interior_count())
  // Each cell of the grid is dealt once.
  claim is_permutation(@deals.map(deal => deal.cell()), @grid.cells())
  claim every deal in @deals { is_sound(deal, @grid, @edges) }

// A piece's outline is its cell's, started anywhere and turned.
spec fn Cut.steps_of(self, deal: Deal) -> [Step] {
  whole = @grid.outline(@edges, deal.column, deal.row)
  path.turned(path.restarted(whole, min(deal.twist / 4, whole.size)), deal.twist % 4)
}

// Every piece's outline, in the order that they're saved.
pub spec fn Cut.all_outlines(self) -> [List<Step>] {
  opaque

  claim result.size == @deals.size
    and every at, outline in result { outline == @steps_of(@deals[at]) }

  @deals.map(deal => @steps_of(deal))
}

// The same arguments always give the same puzzle.
pub fn cut(grid: Grid, seed: Int, least_neck: LeastNeck?) -> Cut {
  claim result.grid == grid and result.all_outlines().size == grid.columns * grid.rows
  claim result.least_neck == least_neck

  var rng = random.new(seed)
  design = Design { span: grid.span, least_neck }
  drawn = edges.draw(grid.interior_edges(), design, edit rng)
  sizes = grid.outline_sizes(drawn)
  deals = dealer.scramble(grid, sizes, edit rng)
  Cut { grid, edges: drawn, deals, steps: sizes.sum(size => Int(size)), least_neck }
}

pub spec fn Cut.is_classic(self) -> Bool { facing.is_classic(@grid, @edges) }

// Flips the knobs that aren't in the classic pattern. Each edge keeps its number of steps, so each
// outline starts where it did.
pub fn Cut.make_classic(edit self) {
  claim @is_classic()
  claim identical(self, Cut { ..old self, edges: @edges })
  claim every number in 0..@edges.size {
    @edges.steps(number) == facing.once_arranged(old @edges, facing.facings(@grid), number)
  }

  spec given = @edges
  facing.make_classic(@grid, edit @edges)
  prove every deal in @deals { is_sound(deal, @grid, @edges) } by {
    stays_sound(deal, @grid, given, @edges)
  }
}

pub fn Cut.piece_count(self) -> Int { @deals.size }

// A batch is a few hundred kilobytes of a file.
pub fn Cut.batch_size(self) -> Int { max(50_000 / @grid.span / tracks * tracks, 1) }

// Returns the number of each batch's first piece.
pub fn Cut.batches(self) -> List<Int> {
  List.filled_by(@deals.size.ceil_div(@batch_size()), batch => batch * @batch_size())
}

// The outlines of the batch that starts with this piece.
pub spec fn Cut.batch_outlines(self, batch: Int) -> [List<Step>] {
  all = @all_outlines()
  if 0 <= batch <= all.size { all[batch..min(batch + @batch_size(), all.size)] } else { [] }
}

// Passes on the outlines of one batch, in order, along with how many came before them in it.
pub inline fn Cut.each_outlines(self, batch: Int, visit: fn(Int, Outlines)) {
  deals = @deals[batch..].first_items(@batch_size())
  spec wanted = @batch_outlines(batch)
  if @grid.span > survey.max_span {
    for at, deal in deals {
      outlines = Outlines.single(@outline(deal))
      prove outlines.steps() == wanted[at..at + 1]
      visit(at, outlines)
    }

    return
  }

  plans = List.filled_by(deals.size.ceil_div(tracks), at => @plan(deals.chunk_up_to(at, tracks)))
  for at, plan in plans {
    outlines =
      Outlines.bundled(@outlines(plan, upcoming: plans[min(at + 1, plans.size - 1)]), plan.count)
    prove outlines.steps() == wanted[at * tracks..min(at * tracks + tracks, wanted.size)]
    visit(at * tracks, outlines)
  }
}

// Returns a piece's outline.
fn Cut.outline(self, deal: Deal) -> Chain {
  proved require is_sound(deal, @grid, @edges)
  claim result.steps() == @steps_of(deal)

  sides = @grid.edges_around(deal.column, deal.row).map(number => @edges.chain(number))
  whole = sides[0]
    .joined(sides[1].turned(1))
    .joined(sides[2].backwards())
    .joined(sides[3].turned(1).backwards())
  restarted = whole.slice(deal.start(), whole.size).joined(whole.slice(0, deal.start()))
  restarted.turned(deal.turns())
}

// What's needed to build a bundle of outlines. The tracks after the first `count` repeat the last.
data Plan {
  count: Int,
  sides: [Places; edges_per_piece],
  starts: Counts,
  turns: [Turns; tracks],
  deals: ProofOnly<List<Deal>>,
}

fn Cut.plan(self, deals: [Deal]) -> Plan {
  proved require deals.size <= tracks and every deal in deals { is_sound(deal, @grid, @edges) }
  claim result.deals == deals and @follows(result)

  var numbers = [[0; edges_per_piece]; tracks]
  var starts = zeros, turns: [Turns; tracks] = [0; tracks]
  for track in 0..tracks {
    invariant every done in 0..min(track, deals.size) {
      spec deal = deals[done]
      starts[done] == deal.twist / 4
        and turns[done] == deal.twist % 4
        and every side in 0..edges_per_piece {
          numbers[done][side] == @grid.edge_of(deal.column, deal.row, side)
            and 0 <= numbers[done][side] < @edges.size
        }
    }

    deal = deals[min(track, deals.size - 1)]
    (starts[track], turns[track]) = (i16(deal.start()), deal.turns())
    numbers[track] = @grid.edges_around(deal.column, deal.row)
  }

  sides = [
    @edges.places(track => numbers[track][0]),
    @edges.places(track => numbers[track][1]),
    @edges.places(track => numbers[track][2]),
    @edges.places(track => numbers[track][3]),
  ]
  Plan { count: deals.size, sides, starts, turns, deals: proof_only(deals) }
}

// Does what `outline` does, for a bundle. Meanwhile it fetches the edges for the next, a few at a
// time, since a core stalls if it asks for more.
fn Cut.outlines(self, plan: Plan, upcoming: Plan) -> Bundle {
  proved require @follows(plan)
  claim every track, deal in plan.deals { result.steps(track) == @steps_of(deal) }

  quarter: [Turns; tracks] = [1; tracks]
  @fetch(upcoming, 0)
  top = @edges.bundle(plan.sides[0])
  @fetch(upcoming, 1)
  right = @edges.bundle(plan.sides[1]).turned(quarter)
  @fetch(upcoming, 2)
  bottom = @edges.bundle(plan.sides[2]).backwards()
  @fetch(upcoming, 3)
  left = @edges.bundle(plan.sides[3]).turned(quarter).backwards()
  @fetch(upcoming, 4)
  first_half = top.joined(right)
  @fetch(upcoming, 5)
  second_half = bottom.joined(left)
  @fetch(upcoming, 6)
  whole = first_half.joined(second_half)
  @fetch(upcoming, 7)
  whole.restarted(plan.starts).turned(plan.turns)
}

inline fn Cut.fetch(self, plan: Plan, eighth: Int) {
  @edges.prefetch(plan.sides[eighth / 2], eighth % 2 * tracks / 2, tracks / 2)
}

// Returns the lines of the puzzle's file for one batch.
pub fn Cut.lines(self, batch: Int) -> List<u8> {
  claim spelling.spells(result, @batch_outlines(batch))

  spec wanted = @batch_outlines(batch)
  var text = List<u8>()
  text.reserve(@steps / @deals.size * @batch_size() * 5 / 8)
  proof unfold spelling.outlines_in(text)
  @each_outlines(batch, (done, outlines) => {
    invariant done >= 0 and spelling.spells(text, wanted[..min(done, wanted.size)])

    spec earlier = text
    puzzle.encode(outlines, edit text)
    prove text == earlier + text[earlier.size..]
    proof spelling.lines_join(earlier, text[earlier.size..])
    prove wanted[..done + outlines.steps().size] == wanted[..done] + outlines.steps()
  })

  text
}

spec fn total_area(outlines: [List<Step>]) -> Int { outlines.sum(outline => path.area(outline)) }

// Panics unless every outline is a piece with no neck that's too narrow, and their areas add up to
// the board's.
pub fn Cut.check(self) {
  claim every outline in @all_outlines() { split.is_piece(outline) }
  claim total_area(@all_outlines()) == @grid.board().width * @grid.board().height
  claim if @least_neck is some(width) {
    every outline in @all_outlines() { chord.has_no_neck_under(outline, width) }
  }

  batches = @batches()
  areas = parallel.map(batches, batch => @batch_area(batch))
  if not add_up(areas, @grid.board()) { panic("the cutter made a bad piece") }
  proof batches_add_up(@all_outlines(), @batch_size(), areas, areas.size)

  least_neck = @least_neck else return
  verdicts = parallel.filled_by(@deals.size, at => @has_no_neck_under(at, least_neck))
  if verdicts.has(false) { panic("the cutter made a narrow neck") }
}

fn Cut.has_no_neck_under(self, at: Int, limit: Size) -> Bool {
  claim result == chord.has_no_neck_under(@all_outlines()[at], limit)

  necks.narrowest(@outline(@deals[at]), limit) is none
}

fn Cut.batch_area(self, batch: Int) -> Int? {
  claim is_area_of(result, @batch_outlines(batch))

  spec wanted = @batch_outlines(batch)
  var area: Int? = 0
  @each_outlines(batch, (done, outlines) => {
    invariant done >= 0 and is_area_of(area, wanted[..min(done, wanted.size)])

    area = plus_area(area, outlines)
  })

  area
}

fn add_up(areas: [Int?], board: Board) -> Bool {
  areas.all(area => area is not none) and areas.sum(area => area else 0) == board.area()
}

// Adds the outlines' areas to a total. Returns none if any of them isn't a piece.
fn plus_area(total: Int?, outlines: Outlines) -> Int? {
  claim if result is some(sum) {
    total is some(before) and are_pieces_with_area(outlines.steps(), sum - before)
  }

  var sum = try total
  spec before = sum
  match outlines {
    :single(outline) => sum += try area_of(outline)
    :bundled(chains, count) => {
      found = squares.of(chains)
      for track in 0..count {
        invariant track <= tracks and are_pieces_with_area(outlines.steps()[..track], sum - before)

        sum += if bundle.has(found.found, track) {
          found.areas[track]
        } else {
          try area_of(chains.chain(track))
        }
      }
    }
  }

  sum
}

fn area_of(outline: Chain) -> Int? {
  claim if result is some(area) {
    split.is_piece(outline.steps()) and area == path.area(outline.steps())
  }

  Piece.of(outline).area catch _ { none }
}
