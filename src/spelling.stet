// The outlines that some lines of a puzzle's file stand for. Only claims use these.
import ./word { Step, lanes }

part proofs/spelling

// The word that some hex digits stand for.
pub spec fn word_in(field: [u8]) -> u64 { u64(value_of_digits(field, 16) % (1 << 64)) }

spec fn field_of(line: [u8], at: Int) -> [u8] { line.word_list().get(at) else [] }

// A line has a number of steps, and then their words.
pub spec fn steps_on(line: [u8]) -> [Step] {
  opaque

  claim result.size == value_of_digits(field_of(line, 0), 10)
  claim every at, step in result {
    step == word.step_at(word_in(field_of(line, 1 + at / lanes)), at % lanes)
  }

  range_list(0, value_of_digits(field_of(line, 0), 10))
    .map(at => word.step_at(word_in(field_of(line, 1 + at / lanes)), at % lanes))
}

// Each line is one outline. The last needn't end with a newline.
pub spec fn outlines_in(text: [u8]) -> [List<Step>] {
  opaque

  decreases text.size

  if text.size == 0 { return [] }
  end = line_end(text)
  [steps_on(text[..end])] + outlines_in(text[min(end + 1, text.size)..])
}

// Some whole lines, which stand for just these outlines.
pub spec fn spells(text: [u8], outlines: [List<Step>]) -> Bool {
  (text.size == 0 or text[text.size - 1] == '\n') and outlines_in(text) == outlines
}

// So it makes no difference where a file is split into batches, if it's between lines.
pub proof fn lines_join(first: [u8], second: [u8]) {
  require first.size == 0 or first[first.size - 1] == '\n'
  decreases first.size
  claim outlines_in(first + second) == outlines_in(first) + outlines_in(second)

  if first.size > 0 {
    spec end = line_end(first)
    lines_join(first[end + 1..], second)
  }
}
