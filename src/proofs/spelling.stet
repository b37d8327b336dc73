// Why a line that's spaced as `cut` writes it stands for its steps.
part of spelling

spec fn line_end(text: [u8]) -> Int {
  opaque

  claim 0 <= result <= text.size and every at in 0..result { text[at] != '\n' }
  claim result == text.size or text[result] == '\n'

  for at in 0..text.size {
    if text[at] == '\n' { return at }
  }

  text.size
}

pub spec fn is_field(field: [u8], steps: u64) -> Bool {
  field.size == 16 and (every digit in field { digit_of(digit) < 16 }) and word_in(field) == steps
}

// A field has one of the words of these steps.
pub spec fn is_field_of(field: [u8], steps: [Step], index: Int) -> Bool {
  is_field(field, word_in(field))
    and every at in max(index * lanes, 0)..min(index * lanes + lanes, steps.size) {
      steps[at] == word.step_at(word_in(field), at % lanes)
    }
}

// A line as `cut` writes it, with its ending. Its count has `first` digits.
pub spec fn is_plain(line: [u8], first: Int, steps: [Step]) -> Bool {
  end = first + (steps.size + lanes - 1) / lanes * 17
  first > 0
    and (line.size == end + 1 or (line.size == end + 2 and line[end] == '\r'))
    and line[line.size - 1] == '\n'
    and (every at in 0..first { '0' <= line[at] <= '9' })
    and value_of_digits(line[..first], 10) == steps.size
    and every index in 0..(steps.size + lanes - 1) / lanes {
      line[first + 17 * index] == ' '
        and is_field_of(line[first + 17 * index + 1..first + 17 * index + 17], steps, index)
    }
}

proof fn first_field(text: [u8], start: Int, end: Int) {
  require 0 <= start <= 1, start < end <= text.size, start == 0 or text[0] == ' '
  require every at in start..end { text[at] > ' ' }
  require end == text.size or text[end] == ' ' or text[end] == '\r'
  claim text.word_list() == [text[start..end]] + text[end..].word_list()
}

proof fn later_fields(line: [u8], first: Int, steps: [Step], from: Int) {
  spec count = (steps.size + lanes - 1) / lanes

  require is_plain(line, first, steps), 0 <= from <= count
  decreases count - from

  spec rest = line[first + 17 * from..line.size - 1]
  claim rest.word_list().size == count - from
  claim every index in from..count {
    rest.word_list()[index - from] == line[first + 17 * index + 1..first + 17 * index + 17]
  }

  claim rest.size == 0 or rest[0] == ' ' or rest[0] == '\r'
  claim every at in first + 17 * from..line.size - 1 { line[at] != '\n' }

  if from < count {
    later_fields(line, first, steps, from + 1)
    spec start = first + 17 * from
    prove every at in start + 1..start + 17 { line[at] > ' ' }
  }
}

pub proof fn plain_line_spells(line: [u8], first: Int, steps: [Step]) {
  require is_plain(line, first, steps)
  claim spells(line, [steps])

  spec bare = line[..line.size - 1]
  later_fields(line, first, steps, 0)
  first_field(bare, 0, first)
  prove every at in 0..steps.size { steps_on(bare)[at] == steps[at] } by {
    spec start = first + 17 * (at / lanes)
    prove is_field_of(line[start + 1..start + 17], steps, at / lanes)
  }
}

// Two digits for each byte.
pub spec fn is_hex_of(digits: [u8], bytes: [u8]) -> Bool {
  digits.size == 2 * bytes.size
    and (every digit in digits { digit_of(digit) < 16 })
    and every at, byte in bytes {
      byte == 16 * digit_of(digits[2 * at]) + digit_of(digits[2 * at + 1])
    }
}

pub proof fn digits_join(digits: [u8], split: Int, count: Int) {
  require 0 <= split, 0 <= count <= 8, split + count <= digits.size
  decreases count
  claim value_of_digits(digits[..split + count], 16)
    == value_of_digits(digits[..split], 16) * (1 << (4 * count))
      + value_of_digits(digits[split..split + count], 16)

  if count > 0 { digits_join(digits, split, count - 1) }
}

pub proof fn field_is_word(digits: [u8], bytes: [u8], index: Int, steps: u64) {
  require is_hex_of(digits, bytes), index >= 0, 8 * index + 8 <= bytes.size
  require big_endian(bytes[8 * index..8 * index + 8]) == steps
  claim is_field(digits[16 * index..16 * index + 16], steps)
}
