// Cuts a board into pieces, and scrambles them.
import parallel
import random { Rng }
import ./chain { Chain }
import ./edges { Edges }
import ./knob { Span }
import ./piece { Piece }
import ./puzzle { Board, Extent, Puzzle }
import ./word { east, south }

// The pieces' corners lie on this grid.
pub data Grid { columns: Extent, rows: Extent, span: Span }
  where columns * span < 1 << 31 and rows * span < 1 << 31

pub fn Grid.board(self) -> Board { Board { width: @columns * @span, height: @rows * @span } }

// The interior edges are numbered row by row, with all of the horizontal ones first.
fn Grid.horizontal_edges(self) -> Int { @columns * (@rows - 1) }

fn Grid.vertical_edges(self) -> Int { (@columns - 1) * @rows }

// The same grid and seed always give the same puzzle.
pub fn cut(grid: Grid, seed: Int) -> Puzzle {
  var rng = random.new(seed)
  drawn = draw_edges(grid, edit rng)
  var outlines = parallel.filled_by(grid.columns * grid.rows, index => {
    outline_at(grid, drawn, index % grid.columns, index / grid.columns)
  })

  scramble(edit outlines, edit rng)
  if not has_sound_pieces(grid.board(), outlines) { panic("the cutter made a bad piece") }
  Puzzle { board: grid.board(), outlines }
}

// Returns true if every outline is a piece, and their areas add up to the board's.
fn has_sound_pieces(board: Board, outlines: [Chain]) -> Bool {
  areas = parallel.map(outlines, outline => Piece.of(outline).area) catch _ { return false }
  areas.sum() == board.area()
}

fn draw_edges(grid: Grid, edit rng: Rng) -> Edges {
  edges.draw(grid.horizontal_edges() + grid.vertical_edges(), grid.span, edit rng)
}

// Returns a piece's outline, clockwise from its top left corner.
fn outline_at(grid: Grid, drawn: Edges, column: Int, row: Int) -> Chain {
  top = edge_above(grid, drawn, column, row)
  right = edge_left_of(grid, drawn, column + 1, row)
  bottom = edge_above(grid, drawn, column, row + 1)
  left = edge_left_of(grid, drawn, column, row)
  top.joined(right).joined(bottom.backwards().joined(left.backwards()))
}

// Returns an edge that heads east.
fn edge_above(grid: Grid, drawn: Edges, column: Int, row: Int) -> Chain {
  if row == 0 or row == grid.rows { return Chain.straight(east, grid.span) }
  drawn.chain((row - 1) * grid.columns + column)
}

// Returns an edge that heads south.
fn edge_left_of(grid: Grid, drawn: Edges, column: Int, row: Int) -> Chain {
  if column == 0 or column == grid.columns { return Chain.straight(south, grid.span) }
  drawn.chain(grid.horizontal_edges() + row * (grid.columns - 1) + column - 1).turned(1)
}

// Leaves no clue to where a piece came from: not its order, its heading or where its outline
// starts.
fn scramble(edit outlines: [Chain], edit rng: Rng) {
  for edit outline in outlines {
    start = rng.below(outline.size)
    restarted = outline.slice(start, outline.size).joined(outline.slice(0, start))
    outline = restarted.turned(rng.below(4))
  }

  rng.shuffle(edit outlines)
}
