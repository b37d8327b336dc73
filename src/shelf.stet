// A row of sealed chains in one list. Each has as many words as the longest needs.
import ./bundle { Bundle, Words, no_words, tracks }
import ./chain { Chain }
import ./seal

// A chain is shorter than 2^31 steps.
type Stride = Int where 0 <= it <= 1 << 26

pub type Shelf { pub readonly size: Size, pub readonly stride: Stride = 0, words: List<u64> = [] }

// Every place has to be filled before it's read.
pub fn Shelf.new(size: Size) -> Shelf { Shelf { size } }

pub inline fn Shelf.sealed(self, at: Int) -> [u64] { @words.chunk(at, @stride) }

pub fn Shelf.chain(self, at: Int) -> Chain { seal.unsealed(@sealed(at)) }

pub fn Shelf.put(edit self, at: Int, chain: Chain) {
  words = seal.sealed(chain)
  if words.size > @stride { @widen(words.size) }
  edit place = @words.chunk(at, @stride)
  place.fill(0)
  place[..words.size].copy_from(words)
}

pub fn Shelf.push(edit self, chain: Chain) {
  @words.grow_by(@stride, 0)
  @size += 1
  @put(@size - 1, chain)
}

// Adds another shelf's chains, and leaves room for `final_size` in all.
pub fn Shelf.append(edit self, take more: Shelf, final_size: Size) {
  if more.stride > @stride { @widen(more.stride) }
  if more.stride < @stride { more.widen(@stride) }
  @words.reserve_exact(max(final_size - @size, 0) * @stride)
  @words.extend(more.words)
  @size += more.size
}

// Fills an empty place with the chain of `size` steps in one track of some sealed rows.
pub inline fn Shelf.put_track(edit self, at: Int, rows: [Words], track: Int, size: Size) {
  if seal.words_for(size) > @stride { @widen(seal.words_for(size)) }
  edit place = @words.chunk(at, @stride)
  for index in 0..min(place.size, rows.size) { place[index] = rows[index][track] }
}

// Spreads the chains out where they are, last first, so that there's never a second copy.
fn Shelf.widen(edit self, stride: Stride) {
  @words.grow_to(@size * stride, 0)
  if @stride > 0 {
    for at in reverse 0..@size {
      @words.copy_items(at * @stride, at * stride, @stride)
      @words.chunk(at, stride)[@stride..].fill(0)
    }
  }

  @stride = stride
}

// Some places on a shelf, one for each track, as the indexes of their first words.
pub type Places { starts: [Size; tracks] }

pub inline fn Shelf.places(self, place: fn(Int) -> Size) -> Places {
  var starts: [Size; tracks] = [0; tracks]
  for track in 0..tracks { starts[track] = place(track) * @stride }
  Places { starts }
}

// Starts to fetch the chains for some of the tracks.
pub inline fn Shelf.prefetch(self, places: Places, first_track: Int, count: Int) {
  for start in places.starts[first_track..first_track + count] {
    @words.prefetch(start)
    @words.prefetch(start + @stride - 1)
  }
}

pub simd fn Shelf.bundle(self, places: Places) -> Bundle {
  var rows = List.filled(@stride, no_words)
  for index, edit row in rows {
    words = @words[index..]
    for track in 0..tracks { row[track] = words[places.starts[track]] }
  }

  seal.unsealed_rows(rows)
}
