// A board's grid of cells, and which edges go round each.
import ./knob { Span }
import ./path
import ./piece { edges_per_piece }
import ./puzzle { Board, Extent }
import ./seal
import ./shelf { Shelf }
import ./word { Step }

// The pieces' corners lie on this grid.
pub data Grid { columns: Extent, rows: Extent, span: Span }
  where columns * span < 1 << 31 and rows * span < 1 << 31

pub fn Grid.board(self) -> Board { Board { width: @columns * @span, height: @rows * @span } }

// The interior edges are numbered row by row, with all of the horizontal ones first. The rim has
// one number, which comes after all of theirs.
pub fn Grid.horizontal_edges(self) -> Int { @columns * (@rows - 1) }

pub fn Grid.interior_edges(self) -> Int {
  claim result == @interior_count()

  @horizontal_edges() + (@columns - 1) * @rows
}

pub spec fn Grid.interior_count(self) -> Int { @columns * (@rows - 1) + (@columns - 1) * @rows }

// Neighbors share an edge, since one's bottom or right edge is the other's top or left.
pub spec fn Grid.edge_above(self, column: Int, row: Int) -> Int {
  if 0 < row < @rows { (row - 1) * @columns + column } else { @interior_count() }
}

pub spec fn Grid.edge_left_of(self, column: Int, row: Int) -> Int {
  if 0 < column < @columns {
    @columns * (@rows - 1) + row * (@columns - 1) + column - 1
  } else {
    @interior_count()
  }
}

pub spec fn Grid.edge_of(self, column: Int, row: Int, side: Int) -> Int {
  opaque
  match side {
    0 => @edge_above(column, row)
    1 => @edge_left_of(column + 1, row)
    2 => @edge_above(column, row + 1)
    else => @edge_left_of(column, row)
  }
}

pub spec fn Grid.has(self, column: Int, row: Int) -> Bool {
  0 <= column < @columns and 0 <= row < @rows
}

pub spec fn Grid.cells(self) -> [(Int, Int)] {
  range_list(0, @columns * @rows).map(at => (at % @columns, at / @columns))
}

// A cell's top, right, bottom or left edge, going clockwise. The edges are all kept heading east.
pub spec fn Grid.side(self, drawn: Shelf, column: Int, row: Int, side: Int) -> [Step] {
  spec steps = drawn.steps(@edge_of(column, row, side))
  match side {
    0 => steps
    1 => path.turned(steps, 1)
    2 => path.backwards(steps)
    else => path.backwards(path.turned(steps, 1))
  }
}

// A cell's outline, clockwise from its top left corner.
pub spec fn Grid.outline(self, drawn: Shelf, column: Int, row: Int) -> [Step] {
  @side(drawn, column, row, 0)
    + @side(drawn, column, row, 1)
    + @side(drawn, column, row, 2)
    + @side(drawn, column, row, 3)
}

// Returns the numbers of a piece's top, right, bottom and left edges.
pub inline fn Grid.edges_around(self, column: Int, row: Int) -> [Int; edges_per_piece] {
  claim every side in 0..edges_per_piece {
    if @has(column, row) {
      result[side] == @edge_of(column, row, side) and 0 <= result[side] <= @interior_count()
    }
  }

  rim = @interior_edges()
  below = row * @columns + column
  right = @horizontal_edges() + row * (@columns - 1) + column
  [
    if row > 0 { below - @columns } else { rim },
    if column + 1 < @columns { right } else { rim },
    if row + 1 < @rows { below } else { rim },
    if column > 0 { right - 1 } else { rim },
  ]
}

// Returns the number of steps in each cell's outline, row by row.
pub fn Grid.outline_sizes(self, drawn: Shelf) -> List<u32> {
  claim result.size == @columns * @rows
  claim every at, size in result { @is_outline_size(drawn, at, size) }

  var sizes = List.filled(@columns * @rows, u32(0))
  sizes.parallel_chunks(16_384, (first, edit part) => @fill_sizes(drawn, first, edit part))
  sizes
}

pub spec fn Grid.is_outline_size(self, drawn: Shelf, at: Int, size: Int) -> Bool {
  spec (column, row) = (at % @columns, at / @columns)
  not @has(column, row) or size == @outline(drawn, column, row).size
}

simd fn Grid.fill_sizes(self, drawn: Shelf, first: Int, edit sizes: [u32]) {
  proved require first >= 0
  claim every at, size in sizes { @is_outline_size(drawn, first + at, size) }

  var column = first % @columns, row = first / @columns
  for at, edit size in sizes {
    invariant 0 <= column < @columns and row >= 0 and row * @columns + column == first + at

    size = u32(@steps_around(drawn, column, row))
    (column, row) = if column + 1 < @columns { (column + 1, row) } else { (0, row + 1) }
  }
}

inline fn Grid.steps_around(self, drawn: Shelf, column: Int, row: Int) -> Int {
  claim if @has(column, row) { result == @outline(drawn, column, row).size }

  var size = 0
  for number in @edges_around(column, row) { size += seal.size_of(drawn.sealed(number)) }
  size
}
