// A row of sealed chains in one list. Each has as many words as the longest needs.
import ./bundle { Bundle, Words, no_words, tracks }
import ./chain { Chain }
import ./seal

pub type Shelf { pub readonly size: Size, pub readonly stride: Size = 0, words: List<u64> = [] }

// Every place has to be filled before it's read.
pub fn Shelf.new(size: Size) -> Shelf { Shelf { size } }

pub inline fn Shelf.sealed(self, at: Int) -> [u64] { @words.chunk(at, @stride) }

pub inline fn Shelf.prefetch(self, at: Int) {
  @words.prefetch(at * @stride)
  @words.prefetch((at + 1) * @stride - 1)
}

pub fn Shelf.chain(self, at: Int) -> Chain { seal.unsealed(@sealed(at)) }

pub fn Shelf.put(edit self, at: Int, chain: Chain) {
  words = seal.sealed(chain)
  if words.size > @stride { @widen(words.size) }
  edit place = @words.chunk(at, @stride)
  place.fill(0)
  place[..words.size].copy_from(words)
}

pub fn Shelf.push(edit self, chain: Chain) {
  @words.grow_by(@stride, 0)
  @size += 1
  @put(@size - 1, chain)
}

// Fills an empty place with the chain of `size` steps in one track of some sealed rows.
pub inline fn Shelf.put_track(edit self, at: Int, rows: [Words], track: Int, size: Size) {
  if seal.words_for(size) > @stride { @widen(seal.words_for(size)) }
  edit place = @words.chunk(at, @stride)
  for index in 0..min(place.size, rows.size) { place[index] = rows[index][track] }
}

fn Shelf.widen(edit self, stride: Size) {
  var words = List.filled(@size * stride, u64(0))
  for at in 0..@size { words.chunk(at, stride)[..@stride].copy_from(@sealed(at)) }
  (@words, @stride) = (words, stride)
}

// Returns the chains from `first` on, as far as they go.
pub inline fn Shelf.bundle(self, first: Int) -> Bundle {
  var rows = List.filled(@stride, no_words)
  for track in 0..min(tracks, @size - first) {
    for index, steps in @sealed(first + track) { rows[index][track] = steps }
  }

  seal.unsealed_rows(rows)
}
