// Two ways to lay pieces against their mates. Neither checks that the result fits together.
import parallel
import ./frames { Corner, Frame }
import ./inventory { Pieces, owner }
import ./mates { straight }
import ./piece { Placement, edges_per_piece }
import ./walk { Point, origin }
import ./word

// How far some corners reach.
pub data Bounds { left: Int, top: Int, right: Int, bottom: Int }

const no_bounds = Bounds {
  left: Int.max_value(),
  top: Int.max_value(),
  right: Int.min_value(),
  bottom: Int.min_value(),
}

inline fn Bounds.including(self, point: Point) -> Bounds {
  @union(Bounds { left: point.x, top: point.y, right: point.x, bottom: point.y })
}

inline fn Bounds.union(self, other: Bounds) -> Bounds {
  Bounds {
    left: min(@left, other.left),
    top: min(@top, other.top),
    right: max(@right, other.right),
    bottom: max(@bottom, other.bottom),
  }
}

pub fn Bounds.turned(self, turns: word.Turns) -> Bounds {
  no_bounds
    .including(Point { x: @left, y: @top }.turned(turns))
    .including(Point { x: @right, y: @bottom }.turned(turns))
}

// A placement for every piece, anywhere and any way up.
pub data Joined { placements: List<Placement>, bounds: Bounds }

const unplaced = Placement { start: origin, turns: 0 }

// A piece that has been reached, and where one of its edges has to start.
data Reached { edge: Int, start: Corner }

// Returns how the piece has to lie.
inline fn Reached.placement(self, pieces: Pieces) -> Placement {
  corner = pieces.frames.corner(owner(@edge), @edge % edges_per_piece)
  turns = word.turns_between(corner.heading, @start.heading)
  Placement { start: @start.point.minus(corner.point.turned(turns)), turns }
}

// Returns the edge that's `count` further round the same piece.
inline fn edge_after(edge: Int, count: Int) -> Int {
  owner(edge) * edges_per_piece + (edge + count) % edges_per_piece
}

// Returns the piece across an edge, given the edge's own piece's corners, as they've been placed.
inline fn across(pieces: Pieces, edge: Int, corners: Frame) -> Reached? {
  mate = pieces.mates.of(edge)
  if mate < 0 { return none }
  end = corners[(edge + 1) % edges_per_piece]
  Reached { edge: mate, start: Corner { point: end.point, heading: end.heading_back() } }
}

// The first piece that no run of mates leads to.
pub data Detached { piece: Int }

// Puts the first piece down, and works outward from it, mate by mate.
pub fn outward(pieces: Pieces) -> Joined {
  var placements = List.filled(pieces.size(), unplaced), bounds = no_bounds
  var is_reached = List.filled(pieces.size(), false)
  var to_place: List<Reached> = [Reached { edge: 0, start: pieces.frames.corner(0, 0) }]
  is_reached[0] = true
  while to_place.pop() is some(reached) {
    piece = owner(reached.edge)
    placements[piece] = reached.placement(pieces)
    corners = pieces.frames.placed(piece, placements[piece])
    for side, corner in corners {
      bounds = bounds.including(corner.point)
      next = across(pieces, piece * edges_per_piece + side, corners) else continue
      if is_reached[owner(next.edge)] { continue }
      is_reached[owner(next.edge)] = true
      to_place.push(next)
    }
  }

  if is_reached.find(false) is some(piece) { fail Detached { piece } }
  Joined { placements, bounds }
}

// A core goes down this many columns together, so that it can wait for their memory all at once.
const columns_at_once = 64

// The placements are put in order in this many parts.
const ranges = 16

// Lays a row along the rim from a corner, and then a column down from each of its pieces, which all
// cores can share. Returns none unless that comes to each piece once, as it does in a grid.
pub fn by_columns(pieces: Pieces) -> Joined? {
  tops = try top_row(pieces)
  if pieces.size() % tops.size != 0 { return none }
  range_bits = u64(pieces.size() / ranges).bit_width()
  strips = parallel.map(tops.chunks(columns_at_once).list(), some_tops => {
    lay_strip(pieces, some_tops, pieces.size() / tops.size, range_bits)
  })

  var bounds = no_bounds
  for strip in strips { bounds = bounds.union((try strip).bounds) }

  var placements = List.filled(pieces.size(), unplaced)
  var is_whole = List.filled(pieces.size().ceil_div(1 << range_bits), false)
  parallel.each_index(is_whole.size, range => {
    is_whole[range] = fill_range(
      strips,
      range,
      range << range_bits,
      edit placements.chunk_up_to(range, 1 << range_bits),
    )
  })

  if is_whole.has(false) { none } else { Joined { placements, bounds } }
}

// Returns the top edge of each piece in the top row.
fn top_row(pieces: Pieces) -> List<Reached>? {
  var top = try first_corner(pieces), tops = List<Reached>()
  while tops.size < pieces.size() {
    tops.push(top)
    corners = pieces.frames.placed(owner(top.edge), top.placement(pieces))
    left = across(pieces, edge_after(top.edge, 1), corners) else return tops
    next_top = edge_after(left.edge, 1)
    start =
      pieces.frames.placed(owner(next_top), left.placement(pieces))[next_top % edges_per_piece]
    top = Reached { edge: next_top, start }
  }

  none
}

// Returns a straight edge that follows another, laid along the top.
fn first_corner(pieces: Pieces) -> Reached? {
  for edge in 0..pieces.mates.size() {
    if pieces.mates.of(edge) == straight and pieces.mates.of(edge_after(edge, 3)) == straight {
      return Reached { edge, start: Corner { point: origin, heading: word.east } }
    }
  }

  none
}

// Some columns of pieces, sorted into ranges by their indexes.
data Strip { ranges: List<List<(Int, Placement)>>, bounds: Bounds }

fn lay_strip(pieces: Pieces, tops: [Reached], rows: Int, range_bits: Int) -> Strip? {
  var laid = List.filled(ranges, List<(Int, Placement)>()), bounds = no_bounds
  share = rows * tops.size / max(pieces.size() >> range_bits, 1)
  for edit range in laid { range.reserve(share + share / 8) }

  var row = copy tops
  for rows_below in reverse 0..rows {
    for edit top in row {
      (piece, placement) = (owner(top.edge), top.placement(pieces))
      laid[piece >> range_bits].push((piece, placement))
      corners = pieces.frames.placed(piece, placement)
      for corner in corners { bounds = bounds.including(corner.point) }
      if rows_below == 0 { continue }

      top = try across(pieces, edge_after(top.edge, 2), corners)
      pieces.frames.prefetch(owner(top.edge))
      pieces.mates.prefetch(edge_after(top.edge, 2))
    }
  }

  Strip { ranges: laid, bounds }
}

// Fills in the placements of the pieces from `first` on. Returns false if any is missing.
fn fill_range(strips: [Strip?], range: Int, first: Int, edit placements: [Placement]) -> Bool {
  var is_placed = List.filled(placements.size, false)
  for strip in strips {
    for (piece, placement) in (strip else return false).ranges[range] {
      (placements[piece - first], is_placed[piece - first]) = (placement, true)
    }
  }

  not is_placed.has(false)
}
