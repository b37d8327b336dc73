// A plain cutter, which works on one chain at a time. The tests compare the real one with it.
import random { Rng }
import ./chain { Chain }
import ./grid { Grid }
import ./knob { Design, LeastNeck }
import ./plain { pack, unpack }
import ./plain_puzzle { Puzzle }
import ./word { east, south }

pub fn cut(
  grid: Grid,
  seed: Int,
  least_neck: LeastNeck? = none,
  is_classic: Bool = false,
) -> Puzzle {
  var rng = random.new(seed)
  var edges = draw_edges(
    horizontal_edges(grid) + (grid.columns - 1) * grid.rows,
    Design { span: grid.span, least_neck },
    edit rng,
  )
  if is_classic { edges = made_classic(grid, edges) }
  var outlines = List.filled_by(grid.columns * grid.rows, index => {
    outline_at(grid, edges, index % grid.columns, index / grid.columns)
  })

  scramble(edit outlines, edit rng)
  Puzzle { board: grid.board(), outlines }
}

fn horizontal_edges(grid: Grid) -> Int { grid.columns * (grid.rows - 1) }

pub fn draw_edges(count: Size, design: Design, edit rng: Rng) -> List<Chain> {
  seed = rng.next()
  drafts = List.filled_by(count, index => {
    var own_rng = random.stream(seed, index)
    knob.draw(edit own_rng, design)
  })

  without_repeats(drafts, design, edit rng)
}

// Redraws each edge that looks like an earlier one from either side, or the same from both sides.
pub fn without_repeats(drafts: [Chain], design: Design, edit rng: Rng) -> List<Chain> {
  var edges = List<Chain>(), used = Set<Chain>()
  for draft in drafts { edges.push(first_unused(edit used, draft, design, edit rng)) }

  edges
}

// Returns the draft or a replacement, whose two sides are both new, and adds their keys to `used`.
fn first_unused(edit used: Set<Chain>, draft: Chain, design: Design, edit rng: Rng) -> Chain {
  var edge = draft
  loop {
    key = edge.key()
    mate_key = edge.mate_key()
    if key != mate_key and not used.has(key) and not used.has(mate_key) {
      used.add(key)
      used.add(mate_key)
      return edge
    }

    edge = knob.draw(edit rng, design)
  }
}

// Mirrors each edge whose knob faces the wrong way. One that would then be like an edge that stays
// has its steps put in reverse order instead.
fn made_classic(grid: Grid, edges: [Chain]) -> List<Chain> {
  var are_right = List<Bool>()
  for row in 1..grid.rows {
    for column in 0..grid.columns {
      points = plain.points(unpack(edge_above(grid, edges, column, row)))
      has_top_knob = farthest(points.map(point => point.1)) < 0
      are_right.push(has_top_knob != is_like_top_left(column, row))
    }
  }

  for row in 0..grid.rows {
    for column in 1..grid.columns {
      points = plain.points(unpack(edge_left_of(grid, edges, column, row)))
      has_left_knob = farthest(points.map(point => point.0)) < 0
      are_right.push(has_left_knob == is_like_top_left(column, row))
    }
  }

  var staying = List<Chain>()
  for number, edge in edges {
    if are_right[number] { staying.append([edge.key(), edge.mate_key()]) }
  }

  List.filled_by(edges.size, number => {
    if are_right[number] { return edges[number] }
    steps = unpack(edges[number])
    image = pack(plain.mirrored(steps))
    if staying.has(image) { pack(steps.reversed()) } else { image }
  })
}

fn is_like_top_left(column: Int, row: Int) -> Bool { column % 2 == row % 2 }

fn farthest(offsets: [Int]) -> Int {
  offsets.max_by(offset => offset.abs()) else panic("no points")
}

// Returns a piece's outline, clockwise from its top left corner.
fn outline_at(grid: Grid, edges: [Chain], column: Int, row: Int) -> Chain {
  top = edge_above(grid, edges, column, row)
  right = edge_left_of(grid, edges, column + 1, row)
  bottom = edge_above(grid, edges, column, row + 1)
  left = edge_left_of(grid, edges, column, row)
  top.joined(right).joined(bottom.backwards().joined(left.backwards()))
}

// Returns an edge that heads east.
fn edge_above(grid: Grid, edges: [Chain], column: Int, row: Int) -> Chain {
  if row == 0 or row == grid.rows { return Chain.straight(east, grid.span) }
  edges[(row - 1) * grid.columns + column]
}

// Returns an edge that heads south.
fn edge_left_of(grid: Grid, edges: [Chain], column: Int, row: Int) -> Chain {
  if column == 0 or column == grid.columns { return Chain.straight(south, grid.span) }
  edges[horizontal_edges(grid) + row * (grid.columns - 1) + column - 1].turned(1)
}

// Leaves no clue to where a piece came from: not its order, its heading or where its outline
// starts.
fn scramble(edit outlines: [Chain], edit rng: Rng) {
  for edit outline in outlines {
    start = rng.below(outline.size)
    restarted = outline.slice(start, outline.size).joined(outline.slice(0, start))
    outline = restarted.turned(rng.below(4))
  }

  rng.shuffle(edit outlines)
}
