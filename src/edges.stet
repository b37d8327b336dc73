// A board's interior edges, no two of them alike, and then one straight edge for its rim. They're
// all drawn heading east.
import cores
import random { Rng }
import ./bundle { tracks }
import ./chain { Chain }
import ./drafts
import ./index { Index }
import ./knob { Span }
import ./pattern
import ./shelf { Shelf }
import ./survey
import ./word

pub fn draw(count: Size, span: Span, edit rng: Rng) -> Shelf {
  tested claim result.size == count + 1

  // No edge could stand in for another.
  tested claim every i in 0..count {
    every j in 0..i {
      result.chain(i).key() != result.chain(j).key()
        and result.chain(i).mate_key() != result.chain(j).mate_key()
    }
  }

  // An edge only fits the other side of its own cut.
  tested claim every i in 0..count {
    every j in 0..count { result.chain(i).key() != result.chain(j).mate_key() }
  }

  seed = rng.next()
  at_once = max(200_000 / span, 1)
  firsts = List.filled_by(count.ceil_div(at_once), batch => batch * at_once)
  var sieve = cores.fold(
    firsts,
    :in_order,
    Sieve.new(count, span, rng),
    first => Drawn.of(drafts.draw(seed, first, min(at_once, count - first), span), span),
    (edit so_far, take drawn) => so_far.add(drawn),
  )

  rng = sieve.rng
  sieve.edges.push(Chain.straight(word.east, span))
  take sieve.edges
}

// Some drafts, and the hash of each one's pattern. There's none for one that fits itself.
data Drawn { shelf: Shelf, hashes: List<u64?> }

simd fn Drawn.of(take shelf: Shelf, span: Span) -> Drawn {
  var hashes = List<u64?>.filled(shelf.size, none)
  if span > survey.max_span {
    for at, edit hash in hashes { hash = hash_of(shelf.chain(at)) }
    return Drawn { shelf, hashes }
  }

  for first in 0..shelf.size by tracks {
    patterns =
      pattern.of_keys(shelf.bundle(shelf.places(track => min(first + track, shelf.size - 1))))
    for track, edit hash in hashes[first..].first_items(tracks) {
      if patterns.side(track) is not :both { hash = patterns.hashes[track] }
    }
  }

  Drawn { shelf, hashes }
}

fn hash_of(edge: Chain) -> u64? {
  found = pattern.of(edge)
  if found.side is :both { none } else { found.hash }
}

// The edges so far, out of `count`, with an index of their patterns.
type Sieve { edges: Shelf, used: Index, count: Size, span: Span, rng: Rng }

fn Sieve.new(count: Size, span: Span, rng: Rng) -> Sieve {
  Sieve { edges: Shelf.new(0), used: Index.new(count, expected_largest: count), count, span, rng }
}

// Redraws each edge that looks like an earlier one from either side, or the same from both sides.
simd fn Sieve.add(edit self, take drawn: Drawn) {
  Drawn { shelf, hashes } = take drawn
  first = @edges.size
  @edges.append(shelf, final_size: @count + 1)
  for at, hash in hashes {
    if hashes.get(at + 24) is some(some(later)) { @used.prefetch(later) }
    if not @take_if_new(first + at, hash) { @redraw(first + at) }
  }
}

// Puts an edge in the index, unless its pattern is in use.
inline fn Sieve.take_if_new(edit self, number: Size, pattern_hash: u64?) -> Bool {
  hash = pattern_hash else return false
  @used.find_or_add(hash, number, other => have_one_pattern(@edges, number, other)) is none
}

fn Sieve.redraw(edit self, number: Size) {
  loop {
    edge = knob.draw(edit @rng, @span)
    @edges.put(number, edge)
    if @take_if_new(number, hash_of(edge)) { return }
  }
}

fn have_one_pattern(edges: Shelf, first: Int, second: Int) -> Bool {
  (edge, other) = (edges.chain(first), edges.chain(second))
  edge.size == other.size and (edge == other or edge == other.mate_key())
}
