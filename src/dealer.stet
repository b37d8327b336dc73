// Scrambles a cut's pieces.
import random { Rng }
import ./grid { Grid }
import ./word { Turns }

// One of the pieces, as it's saved. Its twist is 4 times the steps from its top left corner to the
// start of its outline, plus its turns.
pub data Deal { column: u32, row: u32, twist: u32 }

pub inline fn Deal.start(self) -> Int { @twist / 4 }

pub inline fn Deal.turns(self) -> Turns { @twist % 4 }

pub spec fn Deal.cell(self) -> (Int, Int) { (Int(@column), Int(@row)) }

// Deals each cell of a grid once, and leaves no clue to where it came from: not its order, its
// heading or where its outline starts. `sizes` has the number of steps round each, row by row.
pub fn scramble(grid: Grid, sizes: [u32], edit rng: Rng) -> List<Deal> {
  proved require sizes.size == grid.columns * grid.rows
  claim is_permutation(result.map(deal => deal.cell()), grid.cells())
  claim every deal in result { starts_on_outline(deal, grid, sizes) }

  var deals = List<Deal>(), column = 0, row = 0
  deals.reserve_exact(sizes.size)
  for at, size in sizes {
    invariant 0 <= column < grid.columns and row >= 0 and row * grid.columns + column == at
    invariant deals.size == at and every done, deal in deals {
      deal.cell() == grid.cells()[done] and starts_on_outline(deal, grid, sizes)
    }

    start = rng.below(size)
    deals.push(Deal { column: u32(column), row: u32(row), twist: u32(4 * start + rng.below(4)) })
    (column, row) = if column + 1 < grid.columns { (column + 1, row) } else { (0, row + 1) }
  }

  prove deals.map(deal => deal.cell()) == grid.cells()
  shuffle(edit deals, edit rng)
  deals
}

spec fn starts_on_outline(deal: Deal, grid: Grid, sizes: [u32]) -> Bool {
  spec at = deal.row * grid.columns + deal.column
  grid.has(deal.column, deal.row) and at < sizes.size and deal.twist / 4 < sizes[at]
}

// Does what `rng.shuffle` does, but picks some swaps ahead so that their memory can be fetched.
fn shuffle(edit deals: [Deal], edit rng: Rng) {
  claim is_permutation(deals, old deals)

  var partners = [0; 32], left = deals.size
  while left > 1 {
    count = min(partners.size, left - 1)
    for at in 0..count {
      partners[at] = rng.below(left - at)
      deals.prefetch(partners[at])
    }

    for at in 0..count { deals.swap(left - 1 - at, partners[at]) }
    left -= count
  }
}
