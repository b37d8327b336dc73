// Takes in a puzzle's outlines a batch at a time, and keeps just what the solver needs of them.
import ./bundle { Bundle }
import ./catalog { Cards, Catalog, Twin }
import ./chain { Chain }
import ./frames { Frames }
import ./mates { Mates }
import ./pattern
import ./piece { Flaw, Piece, edges_per_piece }
import ./puzzle { Outlines }
import ./seal
import ./squares

// The areas of some pieces.
pub data Areas { smallest: Int = Int.max_value(), largest: Int = 0, total: i128 = 0 }

fn Areas.plus(self, other: Areas) -> Areas {
  Areas {
    smallest: min(@smallest, other.smallest),
    largest: max(@largest, other.largest),
    total: @total + other.total,
  }
}

fn Areas.add(edit self, area: Int) {
  self = @plus(Areas { smallest: area, largest: area, total: area })
}

// An outline that isn't a piece, by its index.
pub data Flawed { piece: Int, flaw: Flaw }

// Some outlines that have been examined. Batches are independent, so any core can make one.
pub type Batch {
  bytes: Size,
  frames: Frames = Frames.new(),
  areas: Areas = Areas {},
  flawed: List<Flawed> = [],
  cards: Cards,
  // The outlines themselves, if they're wanted.
  outlines: List<Chain>?,
}

// About how much of a file an edge of the default size takes.
const bytes_per_edge = 50

// `bytes` is how much of a file its outlines take. It's only a hint.
pub fn Batch.new(bytes: Size, keeps_outlines: Bool) -> Batch {
  Batch {
    bytes,
    cards: Cards.new(bytes / bytes_per_edge),
    outlines: if keeps_outlines { List<Chain>() } else { none },
  }
}

pub fn Batch.add(edit self, outlines: Outlines) {
  match outlines {
    :bundled(chains, count) => @add_bundle(chains, count)
    :single(outline) => @add_one(outline)
  }

  if edit @outlines is some(kept) { kept.append(outlines.list()) }
}

fn Batch.add_one(edit self, outline: Chain) {
  index = @frames.size()
  piece = Piece.of(outline) catch flaw {
    @flawed.push(Flawed { piece: index, flaw })
    @frames.skip()
    return
  }

  for side, edge in piece.edges {
    if not edge.is_straight() {
      @cards.add(index * edges_per_piece + side, pattern.of(edge.chain))
    }
  }

  @frames.add(piece)
  @areas.add(piece.area)
}

simd fn Batch.add_bundle(edit self, outlines: Bundle, count: Int) {
  found = squares.of(outlines)
  patterns = found.keys.map(keys => pattern.of_keys(keys))
  for track in 0..count {
    if not bundle.has(found.found, track) {
      @add_one(outlines.chain(track))
      continue
    }

    first_edge = @frames.size() * edges_per_piece
    for side, keys in found.keys {
      // Only a straight edge is as short as its span.
      size = keys.sizes[track]
      if size > found.spans[track] {
        @cards.add_track(first_edge + side, patterns[side], track, seal.words_for(size))
      }
    }

    @frames.add_square(found, track)
    @areas.add(found.areas[track])
  }
}

// All of a puzzle's pieces. Their edges are numbered piece by piece.
pub type Pieces {
  pub readonly frames: Frames = Frames.new(),
  pub readonly areas: Areas = Areas {},
  pub readonly mates: Mates = Mates.new(),
  // If there are any of these, the other fields are incomplete.
  pub readonly flawed: List<Flawed> = [],
  pub readonly twins: List<Twin> = [],
  // This is empty unless the batches kept their outlines.
  pub readonly outlines: List<Chain> = [],
}

pub fn Pieces.size(self) -> Size { @frames.size() }

pub inline fn owner(edge: Int) -> Int { edge / edges_per_piece }

pub type Inventory {
  pieces: Pieces = Pieces {},
  catalog: Catalog = Catalog.new(Cards.new(0), 0),
  bytes: Size,
}

// `bytes` is how much of a file all the outlines take. It's only a hint.
pub fn Inventory.new(bytes: Size) -> Inventory { Inventory { bytes } }

pub fn Inventory.size(self) -> Size { @pieces.size() }

pub fn Inventory.add(edit self, take batch: Batch) {
  first = @pieces.size()
  if first == 0 {
    // The first batch is a guide to the size of the rest.
    samples = @bytes.ceil_div(max(batch.bytes, 1))
    expected = batch.frames.size() * samples
    @pieces.frames.reserve(expected + expected / 16)
    @pieces.mates.reserve((expected + expected / 16) * edges_per_piece)
    @catalog = Catalog.new(batch.cards, samples)
  }

  for flawed in batch.flawed {
    @pieces.flawed.push(Flawed { ..flawed, piece: first + flawed.piece })
  }

  @pieces.areas = @pieces.areas.plus(batch.areas)
  @pieces.mates.grow_by(batch.frames.size() * edges_per_piece)
  @pieces.frames.append(take batch.frames)
  if take batch.outlines is some(outlines) { @pieces.outlines.append(outlines) }
  if @pieces.flawed.is_empty() {
    @catalog.add(batch.cards, first * edges_per_piece, edit @pieces.mates)
  }
}

// Lets go of the edges' patterns, which are most of the memory.
pub fn Inventory.finish(take self) -> Pieces {
  var pieces = take @pieces
  pieces.twins = @catalog.all_twins()

  // A twin is at fault already, and only lacks a mate if the first of its kind does.
  for twin in pieces.twins { pieces.mates.set(twin.edge, pieces.mates.of(twin.first)) }
  pieces
}
