// A row of sealed chains in one list. Each has as many words as the longest needs.
import ./bundle { Bundle, Words, no_words, tracks }
import ./chain { Chain }
import ./seal
import ./word { Step }

// A chain is shorter than 2^31 steps.
type Stride = Int where 0 <= it <= 1 << 26

pub type Shelf { pub readonly size: Size, pub readonly stride: Stride = 0, words: List<u64> = [] }
  claim @words.size == @size * @stride

spec fn place_in(words: [u64], stride: Int, at: Int) -> [u64] {
  if at >= 0 and stride >= 0 and at * stride + stride <= words.size {
    words[at * stride..at * stride + stride]
  } else {
    []
  }
}

pub spec fn Shelf.steps(self, at: Int) -> [Step] { seal.steps_of(place_in(@words, @stride, at)) }

// Every place has to be filled before it's read.
pub fn Shelf.new(size: Size) -> Shelf { Shelf { size } }

pub inline fn Shelf.sealed(self, at: Int) -> [u64] {
  claim seal.steps_of(result) == @steps(at)

  @words.chunk(at, @stride)
}

pub fn Shelf.chain(self, at: Int) -> Chain {
  claim result.steps() == @steps(at)

  seal.unsealed(@sealed(at))
}

pub fn Shelf.put(edit self, at: Int, chain: Chain) {
  claim @size == old @size and @steps(at) == chain.steps()
  claim every other in 0..@size { other == at or @steps(other) == (old self).steps(other) }

  words = seal.sealed(chain)
  if words.size > @stride { @widen(words.size) }
  spec earlier = @words
  edit place = @words.chunk(at, @stride)
  place.fill(0)
  place[..words.size].copy_from(words)
  proof seal.comes_back(chain.steps(), words)
  proof seal.padding_keeps_steps(words, place_in(@words, @stride, at))
  prove every other in 0..@size {
    other == at or place_in(@words, @stride, other) == place_in(earlier, @stride, other)
  }
}

pub fn Shelf.push(edit self, chain: Chain) {
  claim @size == old @size + 1 and @steps(@size - 1) == chain.steps()
  claim every at in 0..old @size { @steps(at) == (old self).steps(at) }

  @words.grow_by(@stride, 0)
  @size += 1

  @put(@size - 1, chain)
}

// Adds another shelf's chains, and leaves room for `final_size` in all.
pub fn Shelf.append(edit self, take more: Shelf, final_size: Size) {
  claim @size == old @size + more.size
  claim every at in 0..@size {
    @steps(at) == if at < old @size { (old self).steps(at) } else { more.steps(at - old @size) }
  }

  if more.stride > @stride { @widen(more.stride) }
  if more.stride < @stride { more.widen(@stride) }
  @words.reserve_exact(max(final_size - @size, 0) * @stride)
  @words.extend(more.words)
  @size += more.size
}

// Fills an empty place with the chain of `size` steps in one track of some sealed rows.
pub inline fn Shelf.put_track(edit self, at: Int, rows: [Words], track: Int, size: Size) {
  claim @size == old @size

  if seal.words_for(size) > @stride { @widen(seal.words_for(size)) }
  edit place = @words.chunk(at, @stride)
  for index in 0..min(place.size, rows.size) { place[index] = rows[index][track] }
}

// Spreads the chains out where they are, last first, so that there's never a second copy.
fn Shelf.widen(edit self, stride: Stride) {
  proved require stride > @stride
  claim @size == old @size and @stride == stride
  claim every at in 0..@size { @steps(at) == (old self).steps(at) } by {
    seal.padding_keeps_steps(place_in(old @words, old @stride, at), place_in(@words, stride, at))
  }

  spec (narrow, given) = (@stride, @words)
  @words.grow_to(@size * stride, 0)
  if @stride > 0 {
    for at in reverse 0..@size {
      invariant every index in 0..at * narrow { @words[index] == given[index] }
      invariant every moved in at..@size {
        seal.is_padded(place_in(given, narrow, moved), place_in(@words, stride, moved))
      }

      @words.copy_items(at * @stride, at * stride, @stride)
      @words.chunk(at, stride)[@stride..].fill(0)
    }
  }

  @stride = stride
}

// Some places on a shelf, one for each track, as the indexes of their first words.
pub type Places { starts: [Size; tracks] }

pub spec fn Shelf.is_place(self, places: Places, track: Int, at: Int) -> Bool {
  0 <= track < tracks and 0 <= at < @size and places.starts[track] == at * @stride
}

pub inline fn Shelf.places(self, place: fn(Int) -> Size) -> Places {
  var starts: [Size; tracks] = [0; tracks]
  for track in 0..tracks { starts[track] = place(track) * @stride }
  Places { starts }
}

// Starts to fetch the chains for some of the tracks.
pub inline fn Shelf.prefetch(self, places: Places, first_track: Int, count: Int) {
  for start in places.starts[first_track..first_track + count] {
    @words.prefetch(start)
    @words.prefetch(start + @stride - 1)
  }
}

pub simd fn Shelf.bundle(self, places: Places) -> Bundle {
  claim every track in 0..tracks {
    every at in 0..@size {
      not @is_place(places, track, at) or result.steps(track) == @steps(at)
    }
  }

  var rows = List.filled(@stride, no_words)
  for index, edit row in rows {
    invariant every done in 0..index {
      every track in 0..tracks { @words.get(places.starts[track] + done) == rows[done][track] }
    }

    words = @words[index..]
    for track in 0..tracks { row[track] = words[places.starts[track]] }
  }

  seal.unsealed_rows(rows)
}
