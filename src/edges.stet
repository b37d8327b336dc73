// A board's interior edges, no two of them alike, and then one straight edge for its rim. They're
// all drawn heading east.
import cores
import random { Rng }
import ./bundle { tracks }
import ./chain { Chain }
import ./drafts
import ./index { Index }
import ./knob { Span }
import ./pattern
import ./shelf { Shelf }
import ./survey
import ./word

// Each shelf but the last has 2^shelf_bits edges, and is drawn by one core.
pub type Edges {
  shelf_bits: ShelfBits,
  shelves: List<Shelf> = [],
  pub readonly size: Size = 0,    // This leaves out the rim's.
  pub readonly stride: Size = 0,  // No sealed edge has more words than this.
}

type ShelfBits = Int where 0 <= it <= 12

inline fn Edges.place(self, number: Int) -> Int { number & ((1 << @shelf_bits) - 1) }

pub inline fn Edges.sealed(self, number: Int) -> [u64] {
  @shelves[number >> @shelf_bits].sealed(@place(number))
}

pub inline fn Edges.prefetch(self, number: Int) {
  @shelves[number >> @shelf_bits].prefetch(@place(number))
}

pub fn Edges.chain(self, number: Int) -> Chain {
  @shelves[number >> @shelf_bits].chain(@place(number))
}

pub fn draw(count: Size, span: Span, edit rng: Rng) -> Edges {
  tested claim result.size == count

  // No edge could stand in for another.
  tested claim every i in 0..result.size {
    every j in 0..i {
      result.chain(i).key() != result.chain(j).key()
        and result.chain(i).mate_key() != result.chain(j).mate_key()
    }
  }

  // An edge only fits the other side of its own cut.
  tested claim every i in 0..result.size {
    every j in 0..result.size { result.chain(i).key() != result.chain(j).mate_key() }
  }

  seed = rng.next()
  shelf_bits = u64(200_000 / span).bit_width() - 1
  edges = Edges { shelf_bits: max(shelf_bits, 0) }
  per_shelf = 1 << edges.shelf_bits
  firsts = List.filled_by(count.ceil_div(per_shelf), at => at * per_shelf)
  var sieve = cores.fold(
    firsts,
    :in_order,
    Sieve { edges, used: Index.new(count, expected_largest: count), span, rng },
    first => Drawn.of(drafts.draw(seed, first, min(per_shelf, count - first), span), span),
    (edit so_far, take drawn) => so_far.add(drawn),
  )

  rng = sieve.rng
  sieve.edges.add_rim(span)
  take sieve.edges
}

fn Edges.add_rim(edit self, span: Span) {
  if @place(@size) == 0 { @shelves.push(Shelf.new(0)) }
  @shelves[@size >> @shelf_bits].push(Chain.straight(word.east, span))
  for shelf in @shelves { @stride = max(@stride, shelf.stride) }
}

// Some drafts, and the hash of each one's pattern. There's none for one that fits itself.
data Drawn { shelf: Shelf, hashes: List<u64?> }

simd fn Drawn.of(take shelf: Shelf, span: Span) -> Drawn {
  var hashes = List<u64?>.filled(shelf.size, none)
  if span > survey.max_span {
    for at, edit hash in hashes { hash = hash_of(shelf.chain(at)) }
    return Drawn { shelf, hashes }
  }

  for first in 0..shelf.size by tracks {
    patterns = pattern.of_keys(shelf.bundle(first))
    for track, edit hash in hashes[first..].first_items(tracks) {
      if patterns.side(track) is not :both { hash = patterns.hashes[track] }
    }
  }

  Drawn { shelf, hashes }
}

fn hash_of(edge: Chain) -> u64? {
  found = pattern.of(edge)
  if found.side is :both { none } else { found.hash }
}

// The edges so far, with an index of their patterns.
type Sieve { edges: Edges, used: Index, span: Span, rng: Rng }

// Redraws each edge that looks like an earlier one from either side, or the same from both sides.
simd fn Sieve.add(edit self, take drawn: Drawn) {
  Drawn { shelf, hashes } = take drawn
  @edges.shelves.push(shelf)
  for at, hash in hashes {
    if hashes.get(at + 16) is some(some(later)) { @used.prefetch(later) }
    if not @take_if_new(hash) { @redraw() }
  }
}

// Counts the next edge on the last shelf as one of the board's, unless its pattern is in use.
inline fn Sieve.take_if_new(edit self, pattern_hash: u64?) -> Bool {
  hash = pattern_hash else return false
  number = @edges.size
  twin = @used.find_or_add(hash, number, other => @edges.have_one_pattern(number, other))
  if twin is none { @edges.size += 1 }
  twin is none
}

fn Sieve.redraw(edit self) {
  loop {
    edge = knob.draw(edit @rng, @span)
    number = @edges.size
    @edges.shelves[number >> @edges.shelf_bits].put(@edges.place(number), edge)
    if @take_if_new(hash_of(edge)) { return }
  }
}

fn Edges.have_one_pattern(self, first: Int, second: Int) -> Bool {
  (edge, other) = (@chain(first), @chain(second))
  edge.size == other.size and (edge == other or edge == other.mate_key())
}
