// Up to 32 short chains side by side, so that vector instructions can work on all of them at once.
//
// Each chain has a track. A row holds one value for each track, and a loop over a row becomes a few
// vector instructions. A method that's named as one of Chain's does the same, to each track.
import masks
import ./chain { Chain }
import ./path
import ./word { Step, Turns, lanes }

part proofs/bundle

pub const tracks = 32

// A bundle is as long as its longest chain, so far longer chains than this are better off alone.
pub const max_steps = 4000

// A number of steps for each track.
pub type Counts = [i16; tracks]

pub type Words = [u64; tracks]

// A bit for each track.
pub type TrackSet = u32

pub inline fn has(set: TrackSet, track: Int) -> Bool {
  require 0 <= track < tracks

  (set >> track) & 1 == 1
}

pub inline fn tracks_where(is_chosen: fn(Int) -> Bool) -> TrackSet {
  claim every track in 0..tracks { has(result, track) == is_chosen(track) }

  masks.bitmask_x32(track => is_chosen(track))
}

pub inline fn each_track(set: TrackSet, visit: fn(Int)) {
  var left = set
  while left != 0 {
    visit(left.trailing_zeros())
    left &= left - 1
  }
}

pub const no_words: Words = [0; tracks]

// Row n has each chain's nth word. As in a Chain, the lanes after the last step are zero. A track
// that isn't in use has an empty chain.
pub type Bundle { pub readonly rows: List<Words>, pub readonly sizes: Counts }
  claim every track in 0..tracks { 0 <= @sizes[track] <= @rows.size * lanes }
  claim every track in 0..tracks {
    every at in Int(@sizes[track])..@rows.size * lanes { step_in(@rows, track, at) == 0 }
  }

pub Bundle is Equal

// There are zeros before and after the rows.
pub spec fn step_in(rows: [Words], track: Int, at: Int) -> Step {
  require 0 <= track < tracks

  if 0 <= at < rows.size * lanes { word.step_at(rows[at / lanes][track], at % lanes) } else { 0 }
}

pub spec fn Bundle.steps(self, track: Int) -> [Step] {
  opaque

  require 0 <= track < tracks
  claim result.size == @sizes[track]
  claim every at in 0..result.size { result[at] == step_in(@rows, track, at) }

  range_list(0, @sizes[track]).map(at => step_in(@rows, track, at))
}

pub inline fn longest(sizes: Counts) -> Int {
  claim result >= 0 and every track in 0..tracks { sizes[track] <= result }

  var most: i16 = 0
  for track in 0..tracks { most = max(most, sizes[track]) }
  most
}

// Makes a bundle of the first `sizes[track]` steps in each track of `rows`.
pub simd fn Bundle.packed(take rows: List<Words>, sizes: Counts) -> Bundle {
  proved require every track in 0..tracks { 0 <= sizes[track] <= rows.size * lanes }
  claim result.sizes == sizes
  claim every track in 0..tracks {
    every at in 0..Int(sizes[track]) {
      step_in(result.rows, track, at) == step_in(old rows, track, at)
    }
  }

  rows.truncate(chain.words_for(longest(sizes)))
  for index, edit row in rows {
    for track in 0..tracks {
      row[track] = kept(row[track], Int(sizes[track]) - index * lanes)
    }
  }

  Bundle { rows, sizes }
}

// Like word.first_steps, for any count.
pub inline fn kept(steps: u64, count: Int) -> u64 {
  claim every lane in 0..32 {
    word.step_at(result, lane) == if lane < count { word.step_at(steps, lane) } else { 0 }
  } by bits

  // One shift can't move a bit by all 64 places.
  shift = min(max(count, 0), lanes)
  steps & ~((u64.max_value() <<% shift) <<% shift)
}

pub fn Bundle.of(chains: [Chain]) -> Bundle {
  require chains.size <= tracks

  var rows = List<Words>(), sizes: Counts = [0; tracks]
  for track, chain in chains {
    sizes[track] = i16(chain.size)
    rows.grow_to(chain.words.size, no_words)
    for index, steps in chain.words { rows[index][track] = steps }
  }

  Bundle.packed(rows, sizes)
}

pub fn Bundle.into_rows(take self) -> List<Words> {
  claim result == @rows

  take @rows
}

pub fn Bundle.chain(self, track: Int) -> Chain {
  require 0 <= track < tracks
  claim result.steps() == @steps(track)

  size = @sizes[track]
  Chain.packed(List.filled_by(chain.words_for(size), index => @rows[index][track]), size)
}

// Returns `count` rows of the steps from `starts[track]` on. A start may be negative, and there are
// zeros before and after each chain.
simd fn rows_from(rows: [Words], starts: Counts, count: Int) -> List<Words> {
  proved require count >= 0
  claim result.size == count
  claim every track in 0..tracks {
    every at in 0..count * lanes {
      step_in(result, track, at) == step_in(rows, track, starts[track] + at)
    }
  }

  var skipped_rows = [0; tracks], skipped_lanes = [0; tracks]
  var fewest = Int.max_value(), most = Int.min_value()
  for track in 0..tracks {
    invariant every done in 0..track {
      skipped_rows[done] * lanes + skipped_lanes[done] == starts[done]
        and 0 <= skipped_lanes[done] < lanes
        and fewest <= skipped_rows[done] <= most
    }

    skipped_rows[track] = Int(starts[track]) >> 5
    skipped_lanes[track] = Int(starts[track]) & 31
    fewest = min(fewest, skipped_rows[track])
    most = max(most, skipped_rows[track])
  }

  var shifted = List<Words>(), previous = no_words
  shifted.reserve(count + 1)
  for index in 0..count + 1 {
    invariant shifted.size == max(index - 1, 0)
    invariant index == 0 or every track in 0..tracks {
      previous[track] == word_in(rows, track, index - 1 + skipped_rows[track])
    }

    invariant every done in 0..shifted.size {
      every track in 0..tracks {
        shifted[done][track] == word.spanning(
          word_in(rows, track, done + skipped_rows[track]),
          word_in(rows, track, done + 1 + skipped_rows[track]),
          skipped_lanes[track],
        )
      }
    }

    // Each track picks its word from the few rows that any of them needs.
    var picked = no_words
    for skip in max(fewest, -index)..min(most + 1, rows.size - index) {
      invariant every track in 0..tracks {
        picked[track]
          == if skipped_rows[track] < skip {
            word_in(rows, track, index + skipped_rows[track])
          } else {
            0
          }
      }

      row = rows[index + skip]
      for track in 0..tracks {
        picked[track] = if skipped_rows[track] == skip { row[track] } else { picked[track] }
      }
    }

    if index > 0 {
      var row = no_words
      for track in 0..tracks {
        row[track] = word.spanning(previous[track], picked[track], skipped_lanes[track] & 31)
      }

      shifted.push(row)
    }

    previous = picked
  }

  shifted
}

pub inline fn plus(first: Counts, second: Counts) -> Counts {
  claim every track in 0..tracks { result[track] == first[track] + second[track] }

  var sums = first
  for track in 0..tracks { sums[track] += second[track] }
  sums
}

pub inline fn minus(first: Counts, second: Counts) -> Counts {
  claim every track in 0..tracks { result[track] == first[track] - second[track] }

  var differences = first
  for track in 0..tracks { differences[track] -= second[track] }
  differences
}

pub const zeros: Counts = [0; tracks]

// A slice may run past either end of its chain, and has steps east there.
pub simd fn Bundle.slice(self, starts: Counts, ends: Counts) -> Bundle {
  proved require every track in 0..tracks { starts[track] <= ends[track] }
  claim every track in 0..tracks { result.sizes[track] == ends[track] - starts[track] }
  claim every track in 0..tracks {
    if starts[track] >= 0 and ends[track] <= @sizes[track] {
      result.steps(track) == @steps(track)[starts[track]..ends[track]]
    }
  }

  sizes = minus(ends, starts)
  Bundle.packed(rows_from(@rows, starts, chain.words_for(longest(sizes))), sizes)
}

pub simd fn Bundle.joined(self, other: Bundle) -> Bundle {
  claim every track in 0..tracks { result.steps(track) == @steps(track) + other.steps(track) }
  claim every track in 0..tracks { result.sizes[track] == @sizes[track] + other.sizes[track] }

  sizes = plus(@sizes, other.sizes)
  var rows = rows_from(other.rows, minus(zeros, @sizes), chain.words_for(longest(sizes)))
  overlay(edit rows, @rows)

  Bundle { rows, sizes }
}

// Puts more steps in lanes that are empty.
inline fn overlay(edit rows: [Words], more: [Words]) {
  claim rows.size == old rows.size
  claim every track in 0..tracks {
    every at in 0..rows.size * lanes {
      if step_in(old rows, track, at) == 0 or step_in(more, track, at) == 0 {
        step_in(rows, track, at) == step_in(old rows, track, at) + step_in(more, track, at)
      }
    }
  } by {
    word.lanes_overlay((old rows)[at / lanes][track], word_in(more, track, at / lanes))
  }

  for index, added in more {
    invariant every other in 0..rows.size {
      every track in 0..tracks {
        rows[other][track]
          == if other < index {
            (old rows)[other][track] | more[other][track]
          } else {
            (old rows)[other][track]
          }
      }
    }

    edit row = rows[index]
    for track in 0..tracks { row[track] |= added[track] }
  }
}

// Returns each closed chain, starting `starts[track]` steps further round.
pub simd fn Bundle.restarted(self, starts: Counts) -> Bundle {
  claim every track in 0..tracks {
    if 0 <= starts[track] <= @sizes[track] {
      result.steps(track) == path.restarted(@steps(track), starts[track])
    }
  }

  var rows = rows_from(@rows, starts, @rows.size)
  overlay(edit rows, rows_from(@rows, minus(starts, @sizes), @rows.size))
  Bundle.packed(rows, @sizes)
}

pub simd fn Bundle.turned(take self, turns: [Turns; tracks]) -> Bundle {
  claim every track in 0..tracks {
    result.steps(track) == path.turned(@steps(track), turns[track])
  }

  spec given = @rows
  var rows = take @rows
  for index, edit row in rows {
    invariant every other in 0..rows.size {
      every track in 0..tracks {
        rows[other][track]
          == if other < index {
            word.turned(given[other][track], turns[track])
          } else {
            given[other][track]
          }
      }
    }

    for track in 0..tracks { row[track] = word.turned(row[track], turns[track]) }
  }

  Bundle.packed(rows, @sizes)
}

pub simd fn Bundle.backwards(self) -> Bundle {
  claim every track in 0..tracks { result.steps(track) == path.backwards(@steps(track)) }

  var rows = @rows.reversed()
  for index, edit row in rows {
    invariant every other in 0..rows.size {
      every track in 0..tracks {
        rows[other][track]
          == if other < index {
            word.backwards(@rows[rows.size - 1 - other][track])
          } else {
            @rows[rows.size - 1 - other][track]
          }
      }
    }

    for track in 0..tracks { row[track] = word.backwards(row[track]) }
  }

  // The spare lanes are now at the start.
  spare_lanes = minus([i16(rows.size * lanes); tracks], @sizes)
  Bundle { rows: rows_from(rows, spare_lanes, rows.size), sizes: @sizes }
}

pub simd fn Bundle.key(take self) -> Bundle {
  claim every track in 0..tracks { result.steps(track) == path.key(@steps(track)) }

  first_row = row_at(@rows, 0)
  var turns: [Turns; tracks] = [0; tracks]
  for track in 0..tracks {
    turns[track] = word.turns_between(word.step_at(first_row[track], 0), word.east)
  }

  @turned(turns)
}

pub fn Bundle.mate_key(self) -> Bundle {
  claim every track in 0..tracks { result.steps(track) == path.mate_key(@steps(track)) }

  @backwards().key()
}

// Returns a row, or zeros if it's past the end.
pub inline fn row_at(rows: [Words], index: Int) -> Words {
  if index < rows.size { rows[index] } else { no_words }
}

// Takes out each step that's followed by its opposite, along with that one, until there are none.
// Every chain has to end with a step east that stays.
pub simd fn Bundle.without_spurs(take self) -> Bundle {
  var rows = take @rows, sizes = copy @sizes
  loop {
    // Each pass takes out one spur from each track. This has the lanes that are after it.
    var moved = no_words
    for index in 0..rows.size {
      next_row = row_at(rows, index + 1)
      edit row = rows[index]
      for track in 0..tracks {
        (steps, next) = (row[track], next_row[track])
        spurs = word.equal_lanes(word.turned(steps, 2), word.spanning(steps, next, 1))
        moved[track] = if moved[track] != 0 { u64.max_value() } else { spurs | (0 -% spurs) }
        row[track] = (steps & ~moved[track]) | (word.spanning(steps, next, 2) & moved[track])
      }
    }

    var any_moved: u64 = 0
    for track in 0..tracks {
      any_moved |= moved[track]
      sizes[track] -= if moved[track] != 0 { 2 } else { 0 }
    }

    if any_moved == 0 { break }
  }

  if tracks_where(track => sizes[track] < 0) != 0 { panic("a chain's last step stays") }
  Bundle.packed(rows, sizes)
}
