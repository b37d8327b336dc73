// Cuts a board into pieces, and scrambles them.
import parallel
import random { Rng }
import ./chain { Chain }
import ./drafts
import ./knob { Span }
import ./piece { Piece }
import ./puzzle { Board, Extent, Puzzle }
import ./word { east, south }

// The pieces' corners lie on this grid.
pub data Grid { columns: Extent, rows: Extent, span: Span }
  where columns * span < 1 << 31 and rows * span < 1 << 31

pub fn Grid.board(self) -> Board { Board { width: @columns * @span, height: @rows * @span } }

// The interior edges are numbered row by row, with all of the horizontal ones first.
fn Grid.horizontal_edges(self) -> Int { @columns * (@rows - 1) }

fn Grid.vertical_edges(self) -> Int { (@columns - 1) * @rows }

// The same grid and seed always give the same puzzle.
pub fn cut(grid: Grid, seed: Int) -> Puzzle {
  var rng = random.new(seed)
  edges = draw_edges(grid, edit rng)
  var outlines = parallel.filled_by(grid.columns * grid.rows, index => {
    outline_at(grid, edges, index % grid.columns, index / grid.columns)
  })

  scramble(edit outlines, edit rng)
  if not has_sound_pieces(grid.board(), outlines) { panic("the cutter made a bad piece") }
  Puzzle { board: grid.board(), outlines }
}

// Returns true if every outline is a piece, and their areas add up to the board's.
fn has_sound_pieces(board: Board, outlines: [Chain]) -> Bool {
  areas = parallel.map(outlines, outline => Piece.of(outline).area) catch _ { return false }
  areas.sum() == board.area()
}

fn draw_edges(grid: Grid, edit rng: Rng) -> List<Chain> {
  seed = rng.next()
  count = grid.horizontal_edges() + grid.vertical_edges()
  at_once = max(200_000 / grid.span, 1)
  batches = parallel.filled_by(count.ceil_div(at_once), batch => {
    drafts.draw(seed, batch * at_once, min(at_once, count - batch * at_once), grid.span)
  })

  without_repeats(batches.flatten(), grid.span, edit rng)
}

// Redraws each edge that looks like an earlier one from either side, or the same from both sides.
fn without_repeats(drawn: [Chain], span: Span, edit rng: Rng) -> List<Chain> {
  claim result.size == drawn.size

  // No edge could stand in for another.
  claim every i in 0..result.size {
    every j in 0..i {
      result[i].key() != result[j].key() and result[i].mate_key() != result[j].mate_key()
    }
  }

  // An edge only fits the other side of its own cut.
  claim every i in 0..result.size {
    every j in 0..result.size { result[i].key() != result[j].mate_key() }
  }

  var edges = List<Chain>(), used = Set<Chain>()
  for index, draft in drawn {
    invariant edges.size == index
    invariant every i in 0..index { used.has(edges[i].key()) and used.has(edges[i].mate_key()) }
    invariant every i in 0..index {
      every j in 0..i {
        edges[i].key() != edges[j].key() and edges[i].mate_key() != edges[j].mate_key()
      }
    }

    invariant every i in 0..index {
      every j in 0..index { edges[i].key() != edges[j].mate_key() }
    }

    edges.push(first_unused(edit used, draft, span, edit rng))
  }

  edges
}

// Returns the draft or a replacement, whose two sides are both new, and adds their keys to `used`.
fn first_unused(edit used: Set<Chain>, draft: Chain, span: Span, edit rng: Rng) -> Chain {
  claim result.key() != result.mate_key()
  claim not (old used).has(result.key()) and not (old used).has(result.mate_key())
  claim used.has(result.key()) and used.has(result.mate_key()) and used.has_all(old used)

  var edge = draft
  loop {
    key = edge.key()
    mate_key = edge.mate_key()
    if key != mate_key and not used.has(key) and not used.has(mate_key) {
      used.add(key)
      used.add(mate_key)
      return edge
    }

    edge = knob.draw(edit rng, span)
  }
}

// Returns a piece's outline, clockwise from its top left corner.
fn outline_at(grid: Grid, edges: [Chain], column: Int, row: Int) -> Chain {
  top = edge_above(grid, edges, column, row)
  right = edge_left_of(grid, edges, column + 1, row)
  bottom = edge_above(grid, edges, column, row + 1)
  left = edge_left_of(grid, edges, column, row)
  top.joined(right).joined(bottom.backwards().joined(left.backwards()))
}

// Returns an edge that heads east.
fn edge_above(grid: Grid, edges: [Chain], column: Int, row: Int) -> Chain {
  if row == 0 or row == grid.rows { return Chain.straight(east, grid.span) }
  edges[(row - 1) * grid.columns + column]
}

// Returns an edge that heads south.
fn edge_left_of(grid: Grid, edges: [Chain], column: Int, row: Int) -> Chain {
  if column == 0 or column == grid.columns { return Chain.straight(south, grid.span) }
  edges[grid.horizontal_edges() + row * (grid.columns - 1) + column - 1].turned(1)
}

// Leaves no clue to where a piece came from: not its order, its heading or where its outline
// starts.
fn scramble(edit outlines: [Chain], edit rng: Rng) {
  for edit outline in outlines {
    start = rng.below(outline.size)
    restarted = outline.slice(start, outline.size).joined(outline.slice(0, start))
    outline = restarted.turned(rng.below(4))
  }

  rng.shuffle(edit outlines)
}
