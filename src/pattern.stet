// An edge's pattern is what it shares with its mate: the lesser of its key and its mate's key,
// sealed. One lookup of a pattern finds both an edge that fits and an edge that's alike.
import ./bundle { Bundle, TrackSet, Words, no_words, tracks }
import ./chain { Chain }
import ./path
import ./seal
import ./word { Step, lanes }

part proofs/pattern

// An edge is its pattern's front if the pattern is its own key. An edge that fits itself is both.
pub type Side = front | back | both

pub type Pattern {
  pub readonly words: List<u64>,
  pub readonly hash: u64,
  pub readonly side: Side,
  pub readonly key: ProofOnly<List<Step>>,
}
  claim @side == side_of(@key) and @hash == hash_of(@key) and @words.size == @key.size / lanes + 1
  claim every index, steps in @words { steps == seal.word_of(steps_of(@key), index) }

// These three are about an edge that starts east.
pub spec fn side_of(key: [Step]) -> Side {
  opaque

  claim (result is :both) == (key == path.mate_key(key))

  mate_key = path.mate_key(key)
  if key == mate_key { :both } else if is_less(key, mate_key) { :front } else { :back }
}

pub spec fn steps_of(key: [Step]) -> [Step] {
  if side_of(key) is :back { path.mate_key(key) } else { key }
}

pub spec fn hash_of(key: [Step]) -> u64 {
  opaque
  hash_up_to(steps_of(key), key.size / lanes + 1)
}

pub fn of(edge: Chain) -> Pattern {
  claim result.key == path.key(edge.steps())

  spec key = path.key(edge.steps())
  proof path.keys_of_keys(edge.steps())
  (own, mates) = (seal.sealed(edge.key()), seal.sealed(edge.mate_key()))
  side = compared(own, mates)
  proof decided_at(key, first_difference(own, mates))
  words = if side is :back { mates } else { own }
  proof hash_is_of_steps(words, steps_of(key), words.size)
  Pattern { hash: hash(words), words, side, key: proof_only(key) }
}

fn compared(own: [u64], mates: [u64]) -> Side {
  proved require own.size == mates.size
  spec at = first_difference(own, mates)
  claim result == if at == own.size { :both } else if own[at] < mates[at] { :front } else { :back }

  for index, steps in own {
    if steps != mates[index] {
      return if steps < mates[index] { :front } else { :back }
    }
  }

  :both
}

// Words of zeros at the end make no difference to it.
pub fn hash(words: [u64]) -> u64 {
  claim result == hash_of_words(words, words.size)

  var sum: u64 = 0
  for index, steps in words { sum = sum +% word_hash(steps, index) }
  sum
}

inline fn word_hash(steps: u64, index: Size) -> u64 {
  mixed = (steps ^ (steps >> 29)) *% ((2 * u64(index) + 1) *% 0x9e37_79b9_7f4a_7c15)
  remixed = (mixed ^ (mixed >> 32)) *% 0xd6e8_feb8_6659_fd93
  remixed ^ (remixed >> 32)
}

// The patterns of a bundle of edges.
pub type Patterns {
  pub readonly rows: List<Words>,
  pub readonly hashes: Words,
  fronts: TrackSet,
  backs: TrackSet,
  pub readonly keys: ProofOnly<Bundle>,
}
  claim every track in 0..tracks {
    spec key = @keys.steps(track)
    bundle.has(@fronts, track) == (side_of(key) is :front)
      and bundle.has(@backs, track) == (side_of(key) is :back)
      and @hashes[track] == hash_of(key)
      and key.size < @rows.size * lanes
  }
  claim every index, row in @rows {
    every track in 0..tracks {
      row[track] == seal.word_of(steps_of(@keys.steps(track)), index)
    }
  }

pub inline fn Patterns.side(self, track: Int) -> Side {
  require 0 <= track < tracks
  claim result == side_of(@keys.steps(track))

  sides: [Side; 4] = [:both, :front, :back, :both]
  sides[Int(bundle.has(@fronts, track)) + 2 * Int(bundle.has(@backs, track))]
}

// Each of the edges has to start east, so that it's its own key.
pub simd fn of_keys(keys: Bundle) -> Patterns {
  claim result.keys == keys

  var rows = seal.sealed_rows(keys.mate_key()), hashes = no_words
  var fronts: TrackSet = 0, backs: TrackSet = 0
  own_rows = seal.sealed_rows(keys)
  spec mate_rows = rows
  for index, own in own_rows {
    invariant every track in 0..tracks {
      spec key = keys.steps(track)
      has_compared(key, index, bundle.has(fronts, track), bundle.has(backs, track))
        and hashes[track] == hash_up_to(steps_of(key), index)
    }

    invariant every other in 0..rows.size {
      every track in 0..tracks {
        rows[other][track]
          == if other < index {
            seal.word_of(steps_of(keys.steps(track)), other)
          } else {
            mate_rows[other][track]
          }
      }
    }

    edit row = rows[index]
    spec (were_fronts, were_backs) = (fronts, backs)
    (fronts, backs) = decided(fronts, backs, own, row)
    prove every track in 0..tracks {
      spec key = keys.steps(track)
      has_compared(key, index + 1, bundle.has(fronts, track), bundle.has(backs, track))
        and seal.word_of(steps_of(key), index)
          == if bundle.has(fronts, track) { own[track] } else { row[track] }
    } by {
      compares_on(
        keys.steps(track),
        index,
        bundle.has(were_fronts, track),
        bundle.has(were_backs, track),
      )
    }

    spec (mates, earlier_hashes) = (row, hashes)
    for track in 0..tracks {
      invariant every other in 0..tracks {
        spec steps = seal.word_of(steps_of(keys.steps(other)), index)
        row[other] == (if other < track { steps } else { mates[other] })
          and hashes[other]
            == if other < track {
              earlier_hashes[other] +% word_hash(steps, index)
            } else {
              earlier_hashes[other]
            }
      }

      row[track] = if bundle.has(fronts, track) { own[track] } else { row[track] }
      hashes[track] = hashes[track] +% word_hash(row[track], index)
    }
  }

  prove every track in 0..tracks {
    spec key = keys.steps(track)
    bundle.has(fronts, track) == (side_of(key) is :front)
      and bundle.has(backs, track) == (side_of(key) is :back)
      and hashes[track] == hash_of(key)
  } by {
    decided_at(keys.steps(track), own_rows.size)
    zeros_add_nothing(keys.steps(track), own_rows.size)
  }

  prove every index in own_rows.size..rows.size {
    every track in 0..tracks {
      rows[index][track] == seal.word_of(steps_of(keys.steps(track)), index)
    }
  } by {
    seal.ends_in_zeros(keys.steps(track), index)
  }

  Patterns { rows, hashes, fronts, backs, keys: proof_only(keys) }
}

// Adds the tracks whose side is settled by one more word of their keys and their mates' keys.
inline fn decided(
  fronts: TrackSet,
  backs: TrackSet,
  own: Words,
  mates: Words,
) -> (TrackSet, TrackSet) {
  claim every track in 0..tracks {
    spec (is_front, is_back) = (bundle.has(fronts, track), bundle.has(backs, track))
    bundle.has(result.0, track) == (is_front or (not is_back and own[track] < mates[track]))
      and bundle.has(result.1, track) == (is_back or (not is_front and own[track] > mates[track]))
  }

  less = bundle.tracks_where(track => own[track] < mates[track])
  greater = bundle.tracks_where(track => own[track] > mates[track])
  (fronts | (less & ~backs), backs | (greater & ~fronts))
}
