// A board's interior edges, no two of them alike, and then one straight edge for its rim. They're
// all drawn heading east.
import cores
import random { Rng }
import ./bundle { tracks }
import ./chain { Chain }
import ./drafts
import ./index { Index }
import ./knob { Design, Span }
import ./path
import ./pattern
import ./shelf { Shelf }
import ./survey
import ./word { Step }

spec fn key_at(edges: Shelf, number: Int) -> [Step] { path.key(edges.steps(number)) }

// Among the first `count` edges, none could stand in for another, and each only fits the other side
// of its own cut.
pub spec fn are_distinct(edges: Shelf, count: Int) -> Bool {
  every later in 0..count {
    every earlier in 0..later + 1 {
      spec (first, second) = (key_at(edges, earlier), key_at(edges, later))
      (earlier == later or first != second) and first != path.mate_key(second)
    }
  }
}

// That holds whichever side of each edge is looked at.
pub proof fn distinct_from_both_sides(edges: Shelf, count: Int, first: Int, second: Int) {
  require are_distinct(edges, count), 0 <= first < count, 0 <= second < count

  spec (one, other) = (edges.steps(first), edges.steps(second))
  claim first == second
    or (path.key(one) != path.key(other) and path.mate_key(one) != path.mate_key(other))
  claim path.key(one) != path.mate_key(other)

  path.keys_of_keys(one)
  path.keys_of_keys(other)
  prove key_at(edges, min(first, second)) != path.mate_key(key_at(edges, max(first, second)))
}

pub fn draw(count: Size, design: Design, edit rng: Rng) -> Shelf {
  claim result.size == count + 1 and are_distinct(result, count)
  claim result.steps(count).size == design.span and path.is_straight(result.steps(count))

  seed = rng.next()
  at_once = max(200_000 / design.span, 1)
  firsts = List.filled_by(count.ceil_div(at_once), batch => batch * at_once)
  sieve = cores.fold(
    firsts,
    :in_order,
    Sieve.new(count, design, rng),
    first => Drawn.of(drafts.draw(seed, first, min(at_once, count - first), design), design.span),
    (edit so_far, take drawn) => so_far.add(drawn),
  )

  rng = sieve.rng
  var edges = take sieve.edges
  if edges.size != count { panic("each batch is added once") }
  edges.push(Chain.straight(word.east, design.span))
  edges
}

// Some drafts, and the hash of each one's pattern. There's none for one that fits itself.
type Drawn { shelf: Shelf, hashes: List<u64?> }
  claim @hashes.size == @shelf.size
    and every at, hash in @hashes { is_hash_of(hash, key_at(@shelf, at)) }

spec fn is_hash_of(hash: u64?, key: [Step]) -> Bool {
  hash is none or (hash == pattern.hash_of(key) and key != path.mate_key(key))
}

simd fn Drawn.of(take shelf: Shelf, span: Span) -> Drawn {
  claim result.shelf.size == shelf.size

  var hashes = List<u64?>.filled(shelf.size, none)
  if span > survey.max_span {
    for at in 0..shelf.size { hashes[at] = hash_of(shelf.chain(at)) }

    return Drawn { shelf, hashes }
  }

  for first in 0..shelf.size by tracks {
    invariant hashes.size == shelf.size
      and every at, hash in hashes { is_hash_of(hash, key_at(shelf, at)) }

    places = shelf.places(track => min(first + track, shelf.size - 1))
    patterns = pattern.of_keys(shelf.bundle(places).key())
    for track in 0..min(tracks, shelf.size - first) {
      if patterns.side(track) is not :both { hashes[first + track] = patterns.hashes[track] }
    }
  }

  Drawn { shelf, hashes }
}

fn hash_of(edge: Chain) -> u64? {
  claim is_hash_of(result, path.key(edge.steps()))

  found = pattern.of(edge)
  if found.side is :both { none } else { found.hash }
}

// The edges so far, out of `count`, with an index of their patterns.
type Sieve { edges: Shelf, used: Index, count: Size, design: Design, rng: Rng }
  claim are_sifted(@edges, @used, @edges.size)

// The first `count` edges are distinct, and they're all that's in the index.
spec fn are_sifted(edges: Shelf, used: Index, count: Int) -> Bool {
  count <= edges.size
    and are_distinct(edges, count)
    and used.entries.size == count
    and every number, entry in used.entries {
      entry.number == number and entry.hash == pattern.hash_of(key_at(edges, number))
    }
}

fn Sieve.new(count: Size, design: Design, rng: Rng) -> Sieve {
  Sieve { edges: Shelf.new(0), used: Index.new(count, expected_largest: count), count, design, rng }
}

// Redraws each edge that looks like an earlier one from either side, or the same from both sides.
simd fn Sieve.add(edit self, take drawn: Drawn) {
  claim @edges.size == old @edges.size + drawn.shelf.size

  Drawn { shelf, hashes } = take drawn
  first = @edges.size
  @edges.append(shelf, final_size: @count + 1)
  for at, hash in hashes {
    if hashes.get(at + 24) is some(some(later)) { @used.prefetch(later) }
    if not take_if_new(edit @used, @edges, first + at, hash) {
      redraw(edit @used, edit @edges, first + at, @design, edit @rng)
    }
  }
}

// Puts an edge in the index, unless its pattern is in use.
inline fn take_if_new(edit used: Index, edges: Shelf, number: Size, pattern_hash: u64?) -> Bool {
  proved require number < edges.size and are_sifted(edges, used, number)
  proved require is_hash_of(pattern_hash, key_at(edges, number))
  claim are_sifted(edges, used, number + Int(result))

  hash = pattern_hash else return false
  spec (key, earlier) = (key_at(edges, number), used.entries)
  if used.find_or_add(hash, number, other => have_one_pattern(edges, number, other) else true)
      is not none {
    return false
  }

  proof pattern.mates_hash_alike(key)
  prove every other in 0..number {
    key_at(edges, other) != key and key_at(edges, other) != path.mate_key(key)
  } by {
    prove earlier[other].number == other and earlier[other].hash == hash
  }

  true
}

fn redraw(edit used: Index, edit edges: Shelf, number: Size, design: Design, edit rng: Rng) {
  proved require number < edges.size and are_sifted(edges, used, number)
  claim edges.size == (old edges).size and are_sifted(edges, used, number + 1)
  claim every other in number + 1..edges.size { edges.steps(other) == (old edges).steps(other) }

  loop {
    invariant edges.size == (old edges).size and are_sifted(edges, used, number)

    edge = knob.draw(edit rng, design)
    edges.put(number, edge)
    if take_if_new(edit used, edges, number, hash_of(edge)) { return }
  }
}

// It's never none. That's how a proof sees a call that panics, which a plain Bool would hide.
fn have_one_pattern(edges: Shelf, first: Int, second: Int) -> Bool? {
  spec key = key_at(edges, first)
  spec other_key = key_at(edges, second)
  claim result == (other_key == key or other_key == path.mate_key(key))

  (edge, other) = (edges.chain(first), edges.chain(second))
  proof path.keys_of_keys(edge.steps())
  if edge.size != other.size { return false }
  (own, mates, others) = (edge.key(), edge.mate_key(), other.key())
  proof chain.equal_by_steps(others, own)
  proof chain.equal_by_steps(others, mates)
  others == own or others == mates
}
