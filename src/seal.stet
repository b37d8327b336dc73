// A sealed chain is its words with a 1 bit after the last step, and any number of zero words after
// that. It needs no size stored beside it.
import ./bundle { Bundle, Words, no_words, tracks, zeros }
import ./chain { Chain }
import ./word { Step, lanes }

part proofs/seal

pub fn words_for(steps: Size) -> Size { steps / lanes + 1 }

pub spec fn lane_of(steps: [Step], at: Int) -> Step {
  if 0 <= at < steps.size { steps[at] } else { Int(at == steps.size) }
}

// One of the words of these steps, once they're sealed.
pub spec fn word_of(steps: [Step], index: Int) -> u64 {
  opaque

  claim every lane in 0..lanes {
    word.step_at(result, lane) == lane_of(steps, index * lanes + lane)
  }

  first_lanes(steps, index * lanes, lanes)
}

// The steps that some words stand for. Any words stand for some.
pub spec fn steps_of(words: [u64]) -> [Step] {
  opaque

  claim result.size == size_in(words, words.size)
  claim every at in 0..result.size { result[at] == word.step_at(words[at / lanes], at % lanes) }

  range_list(0, size_in(words, words.size)).map(at => word.step_at(words[at / lanes], at % lanes))
}

pub fn sealed(chain: Chain) -> List<u64> {
  claim result.size == words_for(chain.size)
  claim every index, steps in result { steps == word_of(chain.steps(), index) } by {
    word_is_sealed(chain.steps(), index, chain.words.get(index) else 0)
  }

  var words = chain.words
  words.grow_to(words_for(chain.size), 0)
  words[chain.size / lanes] |= u64(1) << (2 * (chain.size % lanes))
  words
}

pub inline fn size_of(words: [u64]) -> Size {
  claim result == steps_of(words).size

  var last = words.size - 1
  while last > 1 and words[last] | words[last - 1] == 0 {
    invariant last < words.size and size_in(words, words.size) == size_in(words, last + 1)

    last -= 1
  }

  // It's a toss-up which of the last two words has the seal, so that isn't left to a branch.
  last -= Int(words[last] == 0)
  last * lanes + words[last].bit_width() / 2
}

pub fn unsealed(words: [u64]) -> Chain {
  claim result.steps() == steps_of(words)

  size = size_of(words)
  Chain.packed(copy words[..chain.words_for(size)], size)
}

pub simd fn sealed_rows(take chains: Bundle) -> List<Words> {
  claim every track in 0..tracks { chains.sizes[track] < result.size * lanes }
  claim every index, row in result {
    every track in 0..tracks { row[track] == word_of(chains.steps(track), index) }
  }

  spec given = chains
  sizes = copy chains.sizes
  var rows = chains.into_rows()
  rows.grow_to(words_for(bundle.longest(sizes)), no_words)
  spec unsealed = rows
  for index, edit row in rows {
    invariant every other in 0..rows.size {
      every track in 0..tracks {
        rows[other][track]
          == if other < index { word_of(given.steps(track), other) } else { unsealed[other][track] }
      }
    }

    prove every track in 0..tracks {
      with_seal(row[track], index, sizes[track]) == word_of(given.steps(track), index)
    } by {
      prove every lane in 0..lanes {
        word.step_at(row[track], lane) == bundle.step_in(given.rows, track, index * lanes + lane)
      }

      word_is_sealed(given.steps(track), index, row[track])
    }

    for track in 0..tracks { row[track] = with_seal(row[track], index, sizes[track]) }
  }

  rows
}

// Adds the seal to one of a chain's words, if that's where it goes.
inline fn with_seal(steps: u64, index: Int, size: Int) -> u64 {
  steps | if size >> 5 == index { u64(1) << (2 * (size & 31)) } else { 0 }
}

pub spec fn track_of(rows: [Words], track: Int) -> [u64] {
  opaque

  require 0 <= track < tracks
  claim result.size == rows.size and every index, steps in result { steps == rows[index][track] }

  rows.map(row => row[track])
}

// A track of zeros gives an empty chain.
pub simd fn unsealed_rows(take rows: List<Words>) -> Bundle {
  claim every track in 0..tracks { result.steps(track) == steps_of(track_of(rows, track)) }

  var last_words = no_words, last_indexes = [0; tracks]
  for index, row in rows {
    invariant every track in 0..tracks {
      last_indexes[track] * lanes + last_words[track].bit_width() / 2
        == size_in(track_of(rows, track), index)
    }

    for track in 0..tracks {
      last_words[track] = if row[track] == 0 { last_words[track] } else { row[track] }
      last_indexes[track] = if row[track] == 0 { last_indexes[track] } else { index }
    }
  }

  var sizes = zeros
  for track in 0..tracks {
    sizes[track] = i16(last_indexes[track] * lanes + last_words[track].bit_width() / 2)
  }

  Bundle.packed(rows, sizes)
}
