// A sealed chain is its words with a 1 bit after the last step, and any number of zero words after
// that. It needs no size stored beside it.
import ./bundle { Bundle, Words, no_words, tracks, zeros }
import ./chain { Chain }
import ./word { lanes }

pub fn words_for(steps: Size) -> Size { steps / lanes + 1 }

pub fn sealed(chain: Chain) -> List<u64> {
  var words = chain.words
  words.grow_to(words_for(chain.size), 0)
  words[chain.size / lanes] |= u64(1) << (2 * (chain.size % lanes))
  words
}

pub inline fn size_of(words: [u64]) -> Size {
  var last = words.size - 1
  while last > 1 and words[last] | words[last - 1] == 0 { last -= 1 }

  // It's a toss-up which of the last two words has the seal, so that isn't left to a branch.
  last -= Int(words[last] == 0)
  last * lanes + words[last].bit_width() / 2
}

pub fn unsealed(words: [u64]) -> Chain {
  size = size_of(words)
  Chain.packed(copy words[..chain.words_for(size)], size)
}

pub simd fn sealed_rows(take chains: Bundle) -> List<Words> {
  sizes = copy chains.sizes
  var rows = chains.into_rows()
  rows.grow_to(words_for(bundle.longest(sizes)), no_words)
  for index, edit row in rows {
    for track in 0..tracks {
      size = Int(sizes[track])
      row[track] |= if size >> 5 == index { u64(1) << (2 * (size & 31)) } else { 0 }
    }
  }

  rows
}

// A track of zeros gives an empty chain.
pub simd fn unsealed_rows(take rows: List<Words>) -> Bundle {
  var last_words = no_words, last_indexes = [0; tracks]
  for index, row in rows {
    for track in 0..tracks {
      last_words[track] = if row[track] == 0 { last_words[track] } else { row[track] }
      last_indexes[track] = if row[track] == 0 { last_indexes[track] } else { index }
    }
  }

  var sizes = zeros
  for track in 0..tracks {
    sizes[track] = i16(last_indexes[track] * lanes + last_words[track].bit_width() / 2)
  }

  Bundle.packed(rows, sizes)
}
