// Cuts a board into pieces.
//
// A cut keeps only its edges, and how each piece is scrambled. src/assembly.stet builds its
// outlines from those when they're wanted.
import random
import ./dealer { Deal }
import ./edges
import ./facing
import ./grid { Grid }
import ./knob { Design, LeastNeck }
import ./path
import ./piece { edges_per_piece }
import ./shelf { Shelf }
import ./word { Step }

part proofs/cutter

pub type Cut {
  pub readonly grid: Grid,
  pub readonly edges: Shelf,
  pub readonly deals: List<Deal>,
  pub readonly steps: Int,
  pub readonly least_neck: LeastNeck?,
}
  claim @edges.size == @grid.interior_count() + 1
    and edges.are_distinct(@edges, @grid.interior_count())
  // Each cell of the grid is dealt once.
  claim is_permutation(@deals.map(deal => deal.cell()), @grid.cells())
  claim every deal in @deals { is_sound(deal, @grid, @edges) }

pub spec fn is_sound(deal: Deal, grid: Grid, drawn: Shelf) -> Bool {
  grid.has(deal.column, deal.row)
    and deal.twist / 4 <= grid.outline(drawn, deal.column, deal.row).size
}

// A piece's outline is its cell's, started anywhere and turned.
pub spec fn Cut.steps_of(self, deal: Deal) -> [Step] {
  whole = @grid.outline(@edges, deal.column, deal.row)
  path.turned(path.restarted(whole, min(deal.twist / 4, whole.size)), deal.twist % 4)
}

// Every piece's outline, in the order that they're saved.
pub spec fn Cut.all_outlines(self) -> [List<Step>] {
  opaque

  claim result.size == @deals.size
    and every at, outline in result { outline == @steps_of(@deals[at]) }

  @deals.map(deal => @steps_of(deal))
}

// The same arguments always give the same puzzle.
pub fn cut(grid: Grid, seed: Int, least_neck: LeastNeck?) -> Cut {
  claim result.grid == grid and result.all_outlines().size == grid.columns * grid.rows
  claim result.least_neck == least_neck

  var rng = random.new(seed)
  design = Design { span: grid.span, least_neck }
  drawn = edges.draw(grid.interior_edges(), design, edit rng)
  sizes = grid.outline_sizes(drawn)
  deals = dealer.scramble(grid, sizes, edit rng)
  Cut { grid, edges: drawn, deals, steps: sizes.sum(size => Int(size)), least_neck }
}

pub spec fn Cut.is_classic(self) -> Bool { facing.is_classic(@grid, @edges) }

// Flips the knobs that aren't in the classic pattern. Each edge keeps its number of steps, so each
// outline starts where it did.
pub fn Cut.make_classic(edit self) {
  claim @is_classic()
  claim identical(self, Cut { ..old self, edges: @edges })
  claim every number in 0..@edges.size {
    @edges.steps(number) == facing.once_arranged(old @edges, facing.facings(@grid), number)
  }

  spec given = @edges
  facing.make_classic(@grid, edit @edges)
  prove every deal in @deals { is_sound(deal, @grid, @edges) } by {
    stays_sound(deal, @grid, given, @edges)
  }
}

pub fn Cut.piece_count(self) -> Int { @deals.size }
