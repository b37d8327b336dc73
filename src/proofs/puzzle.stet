// Why the lines that are written and read 32 at a time mean what single ones do.
part of puzzle

spec fn field_in(digits: [u8], index: Int) -> [u8] {
  if 0 <= index and 16 * index + 16 <= digits.size {
    digits[16 * index..16 * index + 16]
  } else {
    []
  }
}

// From `first` on, a text has a space and then one word of `digits`, `count` times.
spec fn has_fields(
  text: [u8],
  first: Int,
  digits: [u8],
  track: Int,
  stride: Int,
  count: Int,
) -> Bool {
  first >= 0 and first + 17 * count <= text.size and every index in 0..count {
    text[first + 17 * index] == ' '
      and text[first + 17 * index + 1..first + 17 * index + 17]
        == field_in(digits, index * stride + track)
  }
}

// A line has a count from `start` to `first`, then room for its words, and then its ending.
spec fn is_line(text: [u8], start: Int, first: Int, end: Int, size: Int) -> Bool {
  last = first + (size + 31) / 32 * 17
  0 <= start < first
    and size >= 0
    and end <= text.size
    and (end == last + 1 or (end == last + 2 and text[last] == '\r'))
    and text[end - 1] == '\n'
    and (every at in start..first { '0' <= text[at] <= '9' })
    and value_of_digits(text[start..first], 10) == size
}

spec fn is_row_of(row: Words, bytes: [u8], index: Int) -> Bool {
  index >= 0 and 8 * tracks * (index + 1) <= bytes.size and every track in 0..tracks {
    row[track] == big_endian(bytes[8 * (index * tracks + track)..8 * (index * tracks + track) + 8])
  }
}

spec fn are_rows_of(rows: [Words], bytes: [u8]) -> Bool {
  rows.size == bytes.size / (8 * tracks)
    and every index, row in rows { is_row_of(row, bytes, index) }
}

proof fn additions_join(
  first: [u8],
  second: [u8],
  third: [u8],
  earlier: [List<Step>],
  later: [List<Step>],
) {
  require has_added(second, first, earlier), has_added(third, second, later)
  claim has_added(third, first, earlier + later)

  spelling.lines_join(second[first.size..], third[second.size..])
}

proof fn line_spells(
  text: [u8],
  start: Int,
  first: Int,
  end: Int,
  digits: [u8],
  track: Int,
  stride: Int,
  steps: [Step],
) {
  spec count = (steps.size + 31) / 32

  require is_line(text, start, first, end, steps.size),
    has_fields(text, first, digits, track, stride, count)
  require every index in 0..count {
    spelling.is_field_of(field_in(digits, index * stride + track), steps, index)
  }

  claim spelling.spells(text[start..end], [steps])

  spec line = text[start..end]

  spelling.plain_line_spells(line, first - start, steps)
}

proof fn written_line_spells(
  was: [u8],
  text: [u8],
  first: Int,
  digits: [u8],
  stride: Int,
  steps: [Step],
) {
  spec count = (steps.size + 31) / 32

  require steps.size <= 1 << 56,
    first >= 0,
    text.size == first + 17 * count + 1,
    text[text.size - 1] == '\n'
  require text[..first] == was + signed_decimal(steps.size)
  require has_fields(text, first, digits, 0, stride, count)
  require every index in 0..count {
    spelling.is_field_of(field_in(digits, index * stride), steps, index)
  }

  claim has_added(text, was, [steps])

  line_spells(text, was.size, first, text.size, digits, 0, stride, steps)
}

proof fn fields_stay(
  text: [u8],
  first: Int,
  was: [u8],
  now: [u8],
  track: Int,
  changed: Int,
  count: Int,
) {
  require 0 <= track < changed < tracks,
    was.size <= now.size,
    has_fields(text, first, was, track, tracks, count)
  require every at, digit in was { at / digits_per_word % tracks == changed or now[at] == digit }
  claim has_fields(text, first, now, track, tracks, count)
}

proof fn gathered_line_spells(
  text: [u8],
  start: Int,
  first: Int,
  end: Int,
  digits: [u8],
  bytes: [u8],
  rows: [Words],
  chains: Bundle,
  track: Int,
) {
  require 0 <= track < tracks, spelling.is_hex_of(digits, bytes), are_rows_of(rows, bytes)

  spec steps = chains.steps(track)
  spec count = (steps.size + 31) / 32

  require count <= rows.size,
    is_line(text, start, first, end, steps.size),
    has_fields(text, first, digits, track, tracks, count)
  require every at in 0..steps.size {
    bundle.step_in(chains.rows, track, at) == bundle.step_in(rows, track, at)
  }

  claim spelling.spells(text[start..end], [steps])

  prove every index in 0..count {
    spelling.is_field_of(field_in(digits, index * tracks + track), steps, index)
  } by {
    prove is_row_of(rows[index], bytes, index)
    spelling.field_is_word(digits, bytes, index * tracks + track, rows[index][track])
  }

  line_spells(text, start, first, end, digits, track, tracks, steps)
}

proof fn lines_follow(text: [u8], starts: [Int; tracks + 1], chains: Bundle, count: Int) {
  require 0 <= count <= tracks, starts[0] == 0
  require every track in 0..count {
    0 <= starts[track] <= starts[track + 1] <= text.size
      and spelling.spells(text[starts[track]..starts[track + 1]], [chains.steps(track)])
  }

  decreases count
  claim 0 <= starts[count] <= text.size
  claim spelling.outlines_in(text)
    == range_list(0, count).map(track => chains.steps(track))
      + spelling.outlines_in(text[starts[count]..])

  if count > 0 {
    lines_follow(text, starts, chains, count - 1)
    spec (start, end) = (starts[count - 1], starts[count])
    spelling.lines_join(text[start..end], text[end..])
  }
}

proof fn last_pair_is_decoded(digits: [u8]) {
  require digits.size >= 2, codec.hex_decoded(digits) is not none

  spec size = digits.size
  claim (codec.hex_decoded(digits) else [])
    == (codec.hex_decoded(digits[..size - 2]) else [])
      + [u8(16 * digit_of(digits[size - 2]) + digit_of(digits[size - 1]))]
}

proof fn hex_is_decoded(digits: [u8]) {
  decreases digits.size
  claim if codec.hex_decoded(digits) is some(bytes) { spelling.is_hex_of(digits, bytes) }

  if digits.size >= 2 and codec.hex_decoded(digits) is not none {
    last_pair_is_decoded(digits)
    hex_is_decoded(digits[..digits.size - 2])
  }
}
