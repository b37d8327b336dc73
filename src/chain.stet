// A path of compass steps, packed into words.
import ./path
import ./word { Step, Turns, lanes }

pub type Chain { pub readonly words: List<u64>, pub readonly size: Size }
  claim @words.size == words_for(@size)
  // The lanes after the last step are zero, so equal paths have equal words.
  claim every at in @size..@words.size * lanes { step_in(@words, at) == 0 }

pub Chain is Equal

pub fn words_for(steps: Size) -> Size { (steps + lanes - 1) / lanes }

pub fn step_in(words: [u64], at: Int) -> Step {
  require 0 <= at < words.size * lanes

  word.step_at(words[at / lanes], at % lanes)
}

// The step in every lane, including the spare ones.
pub spec fn Chain.all_lanes(self) -> [Step] {
  opaque

  claim result.size == @words.size * lanes
  claim every at in 0..result.size { result[at] == step_in(@words, at) }

  range_list(0, @words.size * lanes).map(at => step_in(@words, at))
}

pub spec fn Chain.steps(self) -> [Step] {
  opaque

  claim result.size == @size
  claim every at in 0..@size { result[at] == step_in(@words, at) }

  @all_lanes()[..@size]
}

// Comparing words is comparing steps.
pub proof fn equal_by_steps(first: Chain, second: Chain) {
  claim (first == second) == (first.steps() == second.steps())

  if first.steps() == second.steps() {
    prove every index in 0..first.words.size { first.words[index] == second.words[index] } by {
      prove every lane in 0..lanes {
        word.step_at(first.words[index], lane) == word.step_at(second.words[index], lane)
      } by {
        prove step_in(first.words, index * lanes + lane)
          == step_in(second.words, index * lanes + lane)
      }

      word.equal_by_lanes(first.words[index], second.words[index])
    }
  }
}

pub fn Chain.new() -> Chain { Chain { words: [], size: 0 } }

// Makes a chain of the first `size` steps in `words`.
pub fn Chain.packed(take words: List<u64>, size: Size) -> Chain {
  require words.size == words_for(size)
  claim result.size == size
  claim every at in 0..size { result.step(at) == step_in(old words, at) }

  if size % lanes > 0 {
    words[size / lanes] = word.first_steps(words[size / lanes], size % lanes)
  }

  Chain { words, size }
}

pub fn Chain.of(steps: [Step]) -> Chain {
  var words = List.filled(words_for(steps.size), u64(0))
  for at, step in steps { words[at / lanes] |= u64(step) << (2 * (at % lanes)) }
  Chain.packed(words, steps.size)
}

pub fn Chain.straight(step: Step, size: Size) -> Chain {
  claim result.size == size
  claim every at in 0..size { result.step(at) == step }

  Chain.packed(List.filled(words_for(size), word.repeated(step)), size)
}

pub fn Chain.step(self, at: Int) -> Step {
  require 0 <= at < @size

  step_in(@words, at)
}

// Returns the 32 steps that begin at `start`. Those past the end of the chain are zero.
pub fn Chain.window(self, start: Int) -> u64 {
  require 0 <= start < @size
  claim every lane in 0..lanes {
    word.step_at(result, lane) == if start + lane < @size { @step(start + lane) } else { 0 }
  }

  index = start / lanes
  following = if index + 1 < @words.size { @words[index + 1] } else { 0 }
  steps = word.spanning(@words[index], following, start % lanes)
  prove every lane in 0..lanes {
    word.step_at(steps, lane)
      == if start + lane < @words.size * lanes { step_in(@words, start + lane) } else { 0 }
  }

  steps
}

pub fn Chain.slice(self, start: Int, end: Int) -> Chain {
  require 0 <= start <= end <= @size
  claim result.size == end - start
  claim every at in 0..result.size { result.step(at) == @step(start + at) }
  claim result.steps() == @steps()[start..end]

  size = end - start
  Chain.packed(List.filled_by(words_for(size), index => @window(start + index * lanes)), size)
}

// Returns this chain's steps and then those of `other`.
pub fn Chain.joined(self, other: Chain) -> Chain {
  claim result.size == @size + other.size
  claim every at in 0..result.size {
    result.step(at) == if at < @size { @step(at) } else { other.step(at - @size) }
  }

  claim result.steps() == @steps() + other.steps()

  size = @size + other.size
  words = List.filled_by(words_for(size), index => {
    start = index * lanes
    if start >= @size {
      other.window(start - @size)
    } else if start + lanes <= @size or other.size == 0 {
      @words[index]
    } else {
      word.spliced(@words[index], @size - start, other.words[0])
    }
  })

  Chain.packed(words, size)
}

pub fn Chain.turned(self, turns: Turns) -> Chain {
  claim result.size == @size
  claim every at in 0..@size { result.step(at) == word.turned_step(@step(at), turns) }
  claim result.steps() == path.turned(@steps(), turns)

  Chain.packed(@words.map(steps => word.turned(steps, turns)), @size)
}

// Returns the chain reversed and half-turned, which is the same path walked from its other end.
// That's how the piece across an edge walks it.
pub fn Chain.backwards(self) -> Chain {
  claim result.size == @size
  claim every at in 0..@size { result.step(at) == word.opposite(@step(@size - 1 - at)) }
  claim result.steps() == path.backwards(@steps())

  words = List.filled_by(@words.size, index => {
    end = @size - index * lanes
    word.backwards(
      if end >= lanes { @window(end - lanes) } else { word.spanning(0, @words[0], end) }
    )
  })

  Chain.packed(words, @size)
}

// Returns the chain's mirror image in the line that runs east from its start.
pub fn Chain.mirrored(self) -> Chain {
  claim result.steps() == path.mirrored(@steps())

  Chain.packed(@words.map(steps => word.mirrored(steps)), @size)
}

// Returns the chain turned to start east, which is the same however its piece has been turned.
pub fn Chain.key(self) -> Chain {
  claim result.size == @size
  claim every at in 0..@size { result.step(at) == (@step(at) - @step(0) + 4) % 4 }
  claim result.steps() == path.key(@steps())

  if @size == 0 { self } else { @turned(word.turns_between(@step(0), word.east)) }
}

// Returns the key of the edge that fits against this one.
pub fn Chain.mate_key(self) -> Chain {
  claim result.size == @size
  claim every at in 0..@size {
    result.step(at) == (@step(@size - 1 - at) - @step(@size - 1) + 4) % 4
  }

  claim result.steps() == path.mate_key(@steps())

  @backwards().key()
}
