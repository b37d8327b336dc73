// Takes in a puzzle's outlines a batch at a time, and keeps just what the solver needs of them.
import ./bundle { Bundle }
import ./catalog { Cards, Catalog, Twin }
import ./chain { Chain }
import ./frames { Frames }
import ./mates { Mates }
import ./path
import ./pattern
import ./piece { Flaw, Piece, edges_per_piece }
import ./puzzle { Outlines }
import ./seal
import ./split
import ./squares { Squares }
import ./survey
import ./word { Step }

// The areas of some pieces.
pub data Areas { smallest: Int = Int.max_value(), largest: Int = 0, total: i128 = 0 }

fn Areas.plus(self, other: Areas) -> Areas {
  Areas {
    smallest: min(@smallest, other.smallest),
    largest: max(@largest, other.largest),
    total: @total + other.total,
  }
}

fn Areas.add(edit self, area: Int) {
  self = @plus(Areas { smallest: area, largest: area, total: area })
}

// An outline that isn't a piece, by its index.
pub data Flawed { piece: Int, flaw: Flaw }

// No piece is blamed wrongly.
spec fn are_flawed(all: [Flawed], given: [List<Step>]) -> Bool {
  every flawed in all {
    0 <= flawed.piece < given.size and not split.is_piece(given[flawed.piece])
  }
}

// Some outlines that have been examined. Batches are independent, so any core can make one.
pub type Batch {
  bytes: Size,
  frames: Frames = Frames.new(),
  areas: Areas = Areas {},
  flawed: List<Flawed> = [],
  cards: Cards,
  // The outlines themselves, if they're wanted.
  outlines: List<Chain>?,
  // The steps of every outline that has been added.
  pub readonly given: ProofOnly<List<List<Step>>> = proof_only([]),
}
  claim @frames.size() == @given.size
  claim are_flawed(@flawed, @given)
  claim if @flawed.is_empty() {
    are_examined(@given, @areas, @cards.keys) and @frames.are_of(@given)
  }
  claim @cards.keys.size == edges_per_piece * @given.size

// Each outline is a piece, and these are their areas and their edges' keys.
spec fn are_examined(given: [List<Step>], areas: Areas, keys: [List<Step>]) -> Bool {
  (every outline in given { split.is_piece(outline) })
    and areas.total == given.sum(outline => path.area(outline))
    and split.are_keys(keys, given)
}

// About how much of a file an edge of the default size takes.
const bytes_per_edge = 50

// `bytes` is how much of a file its outlines take. It's only a hint.
pub fn Batch.new(bytes: Size, keeps_outlines: Bool) -> Batch {
  claim result.given.size == 0

  Batch {
    bytes,
    cards: Cards.new(bytes / bytes_per_edge),
    outlines: if keeps_outlines { List<Chain>() } else { none },
  }
}

pub fn Batch.add(edit self, outlines: Outlines) {
  claim @given == old @given + outlines.steps()

  match outlines {
    :bundled(chains, count) => @add_bundle(chains, count)
    :single(outline) => @add_one(outline)
  }

  if edit @outlines is some(kept) { kept.append(outlines.list()) }
}

fn Batch.add_one(edit self, outline: Chain) {
  claim @given == old @given + [outline.steps()]

  index = @frames.size()
  @given = proof_only(@given + [outline.steps()])
  piece = Piece.of(outline) catch flaw {
    @flawed.push(Flawed { piece: index, flaw })
    @frames.skip()
    for _ in 0..edges_per_piece { @cards.add_straight(proof_only([])) }
    return
  }

  add_cards(edit @cards, index * edges_per_piece, piece)
  @frames.add(piece)
  @areas.add(piece.area)
}

fn add_cards(edit cards: Cards, first_edge: Int, piece: Piece) {
  proved require first_edge == cards.keys.size
  claim has_more_keys(cards.keys, old cards.keys, piece.outline.steps(), edges_per_piece)

  for side, edge in piece.edges {
    if edge.is_straight() {
      cards.add_straight(proof_only(path.key(edge.chain.steps())))
    } else {
      cards.add(first_edge + side, pattern.of(edge.chain))
    }
  }
}

// The keys of an outline's first `count` edges have been added.
spec fn has_more_keys(now: [List<Step>], was: [List<Step>], outline: [Step], count: Int) -> Bool {
  now.size == was.size + count and every edge, key in now {
    key == if edge < was.size { was[edge] } else { path.key(split.edge(outline, edge - was.size)) }
  }
}

simd fn Batch.add_bundle(edit self, outlines: Bundle, count: Int) {
  require count <= bundle.tracks
  claim @given == old @given + range_list(0, count).map(track => outlines.steps(track))

  found = squares.of(outlines)
  patterns = found.keys.map(keys => pattern.of_keys(keys))
  for track in 0..count {
    invariant @given == old @given + range_list(0, track).map(done => outlines.steps(done))

    if bundle.has(found.found, track) {
      @add_square(found, patterns, track, proof_only(outlines.steps(track)))
    } else {
      @add_one(outlines.chain(track))
    }
  }
}

inline fn Batch.add_square(
  edit self,
  found: Squares,
  patterns: [pattern.Patterns],
  track: Int,
  outline: ProofOnly<List<Step>>,
) {
  require 0 <= track < bundle.tracks
  proved require found.describes(track, outline) and patterns.size == edges_per_piece
  proved require every side, keys in found.keys { patterns[side].keys == keys }
  claim @given == old @given + [outline]

  first_edge = @frames.size() * edges_per_piece
  for side, keys in found.keys {
    invariant has_more_keys(@cards.keys, old @cards.keys, outline, side)

    // Only a straight edge is as short as its span.
    size = keys.sizes[track]
    proof path.keys_of_keys(split.edge(outline, side))
    proof path.is_shortest_if_straight(keys.steps(track), size)
    prove survey.is_tame(keys.steps(track), found.spans[track])
    if size > found.spans[track] {
      @cards.add_track(first_edge + side, patterns[side], track, seal.words_for(size))
    } else {
      @cards.add_straight(proof_only(keys.steps(track)))
    }
  }

  @frames.add_square(found, track, outline)
  @areas.add(found.areas[track])
  @given = proof_only(@given + [outline])
}

// All of a puzzle's pieces. Their edges are numbered piece by piece.
pub type Pieces {
  pub readonly frames: Frames = Frames.new(),
  pub readonly areas: Areas = Areas {},
  pub readonly mates: Mates = Mates.new(),
  // If there are any of these, the other fields are incomplete.
  pub readonly flawed: List<Flawed> = [],
  pub readonly twins: List<Twin> = [],
  // This is empty unless the batches kept their outlines.
  pub readonly outlines: List<Chain> = [],
  // The steps of every outline that was given, and the key of each of their edges.
  pub readonly given: ProofOnly<List<List<Step>>> = proof_only([]),
  pub readonly keys: ProofOnly<List<List<Step>>> = proof_only([]),
}
  claim @frames.size() == @given.size and @mates.size() == edges_per_piece * @given.size
  claim are_flawed(@flawed, @given)
  claim if @flawed.is_empty() {
    are_examined(@given, @areas, @keys) and @frames.are_of(@given)
  }
  claim if @flawed.is_empty() and @twins.is_empty() { catalog.are_mates(@mates.list(), @keys) }

pub fn Pieces.size(self) -> Size { @frames.size() }

pub inline fn owner(edge: Int) -> Int { edge / edges_per_piece }

pub type Inventory {
  pieces: Pieces = Pieces {},
  catalog: Catalog = Catalog.new(Cards.new(0), 0),
  bytes: Size,
}
  claim @pieces.twins.is_empty()
  claim if @pieces.flawed.is_empty() {
    @catalog.keys == @pieces.keys and @catalog.found == @pieces.mates.list()
  }

pub spec fn Inventory.given(self) -> [List<Step>] { @pieces.given }

// `bytes` is how much of a file all the outlines take. It's only a hint.
pub fn Inventory.new(bytes: Size) -> Inventory {
  claim result.given().size == 0

  Inventory { bytes }
}

pub fn Inventory.size(self) -> Size { @pieces.size() }

pub fn Inventory.add(edit self, take batch: Batch) {
  claim @given() == (old self).given() + batch.given

  first = @pieces.size()
  if first == 0 {
    // The first batch is a guide to the size of the rest.
    samples = @bytes.ceil_div(max(batch.bytes, 1))
    expected = batch.frames.size() * samples
    @pieces.frames.reserve(expected + expected / 16)
    @pieces.mates.reserve((expected + expected / 16) * edges_per_piece)
    @catalog = Catalog.new(batch.cards, samples)
  }

  spec given = @pieces.given + batch.given
  for at, flawed in batch.flawed {
    invariant are_flawed(@pieces.flawed, given)
      and @pieces.flawed.size == old @pieces.flawed.size + at

    @pieces.flawed.push(Flawed { ..flawed, piece: first + flawed.piece })
  }

  @pieces.given = proof_only(given)
  @pieces.keys = proof_only(@pieces.keys + batch.cards.keys)
  @pieces.areas = @pieces.areas.plus(batch.areas)
  @pieces.mates.grow_by(batch.frames.size() * edges_per_piece)
  @pieces.frames.append(take batch.frames)
  if take batch.outlines is some(outlines) { @pieces.outlines.append(outlines) }
  if @pieces.flawed.is_empty() {
    @catalog.add(batch.cards, first * edges_per_piece, edit @pieces.mates)
  }
}

// Lets go of the edges' patterns, which are most of the memory.
pub fn Inventory.finish(take self) -> Pieces {
  claim result.given == @given()

  var pieces = take @pieces
  pieces.twins = @catalog.all_twins()

  // A twin is at fault already, and only lacks a mate if the first of its kind does.
  for twin in pieces.twins { pieces.mates.set(twin.edge, pieces.mates.of(twin.first)) }
  pieces
}
