// A puzzle, and the text that it's saved as:
//
//     jigsaw/1 WIDTH HEIGHT
//     STEPS WORD WORD ...
//
// Each line after the first is one outline: its number of steps, and then its words, each as 16
// hex digits. Blank lines may follow the last of them.
import codec
import ./bundle { Bundle, Words, no_words, tracks, zeros }
import ./chain { Chain }
import ./shape
import ./spelling
import ./word { Step }

part proofs/puzzle

// A board's width or height, in steps. The limit lets its area fit in an Int.
pub type Extent = Int where 1 <= it < 1 << 31

pub data Board { width: Extent, height: Extent }

pub fn Board.area(self) -> Int { @width * @height }

// Some outlines that follow each other in a puzzle.
pub type Outlines = bundled(Bundle, count: Int) | single(Chain)

pub spec fn Outlines.steps(self) -> [List<Step>] {
  match self {
    :bundled(chains, count) => range_list(0, min(count, tracks)).map(track => chains.steps(track))
    :single(chain) => [chain.steps()]
  }
}

pub fn Outlines.list(self) -> List<Chain> {
  match self {
    :bundled(chains, count) => List.filled_by(count, track => chains.chain(track))
    :single(chain) => [chain]
  }
}

const format_name = "jigsaw/1"
const byte_order_mark = "\u{feff}"
const digits_per_word = 16
const bytes_per_word = 1 + digits_per_word

pub fn encode_board(board: Board) -> Text { "{format_name} {board.width} {board.height}\n" }

pub fn encode(outlines: Outlines, edit text: List<u8>) {
  claim has_added(text, old text, outlines.steps())

  match outlines {
    :bundled(chains, count) => encode_bundle(chains, count, edit text)
    :single(chain) => {
      digits = digits_of(chain.words)

      encode_line(chain.size, digits, 1, proof_only(chain.steps()), edit text)
    }
  }
}

// Lines for these outlines have been added to a text.
pub spec fn has_added(now: [u8], was: [u8], outlines: [List<Step>]) -> Bool {
  was.size <= now.size and now[..was.size] == was and spelling.spells(now[was.size..], outlines)
}

simd fn encode_bundle(chains: Bundle, count: Int, edit text: List<u8>) {
  require count <= tracks
  claim has_added(text, old text, range_list(0, count).map(track => chains.steps(track)))

  digits = digits_of_rows(chains.rows)
  for track in 0..count {
    own = digits.bytes[min(track * digits_per_word, digits.size)..]
    prove every index in 0..chain.words_for(chains.sizes[track]) {
      spelling.is_field_of(field_in(own, index * tracks), chains.steps(track), index)
    } by {
      prove field_in(own, index * tracks) == field_in(digits, index * tracks + track)
    }

    spec earlier = text
    encode_line(chains.sizes[track], own, tracks, proof_only(chains.steps(track)), edit text)
    proof additions_join(
      old text,
      earlier,
      text,
      range_list(0, track).map(done => chains.steps(done)),
      [chains.steps(track)],
    )
  }
}

inline fn digits_of_rows(rows: [Words]) -> Text {
  claim result.size == rows.size * tracks * digits_per_word
  claim every index, row in rows {
    every track in 0..tracks {
      spelling.is_field(field_in(result, index * tracks + track), row[track])
    }
  }

  var bytes = List<u8>()
  bytes.reserve(rows.size * tracks * 8)
  for index, row in rows {
    invariant bytes.size == index * tracks * 8
    invariant every at in 0..index * tracks {
      has_le64(bytes, 8 * at, rows[at / tracks][at % tracks].swap_bytes())
    }

    bytes.put_le64s(row, steps => steps.swap_bytes())
    prove every at in index * tracks..(index + 1) * tracks {
      has_le64(bytes, 8 * at, row[at % tracks].swap_bytes())
    }
  }

  digits = hex(bytes)

  digits
}

fn digits_of(words: [u64]) -> Text {
  claim result.size == words.size * digits_per_word
  claim every index, steps in words { spelling.is_field(field_in(result, index), steps) }

  var bytes = List<u8>()
  bytes.put_le64s(words, steps => steps.swap_bytes())
  digits = hex(bytes)

  digits
}

inline fn hex(bytes: [u8]) -> Text {
  claim spelling.is_hex_of(result, bytes)

  proof codec.hex_digits_match_bytes(bytes)
  codec.hex(bytes)
}

inline fn from_hex(digits: [u8]) -> List<u8>? {
  claim if result is some(bytes) { spelling.is_hex_of(digits, bytes) }

  proof hex_is_decoded(digits)
  codec.from_hex(digits)
}

// The line's words are `stride` words apart in `digits`.
inline fn encode_line(
  size: Size,
  digits: [u8],
  stride: Size,
  steps: ProofOnly<List<Step>>,
  edit text: List<u8>,
) {
  proved require size == steps.size and (stride == 1 or stride == tracks)
  proved require every index in 0..chain.words_for(size) {
    spelling.is_field_of(field_in(digits, index * stride), steps, index)
  }

  claim has_added(text, old text, [steps])

  text.extend_number(size, 10)
  start = text.size
  count = chain.words_for(size)
  text.grow_by(count * bytes_per_word + 1, ' ')
  spread_digits(digits, stride, count, edit text[start..])
  text[text.size - 1] = '\n'
  proof written_line_spells(old text, text, start, digits, stride, steps)
}

// Fills in the words of a line that starts out as all spaces, and leaves a space before each.
inline fn spread_digits(digits: [u8], stride: Size, count: Size, edit line: [u8]) {
  proved require every byte in line { byte == ' ' }
  claim has_fields(line, 0, digits, 0, stride, count)

  for index in 0..count {
    line.chunk(index, bytes_per_word)[1..].copy_from(digits.chunk(index * stride, digits_per_word))
  }
}

pub table Mistake | message: Str {
  bad_header      | "expected jigsaw/1, and then the board's width and height"
  blank_line      | "it's blank, which is only allowed at the end of the file"
  bad_step_count  | "expected a number of steps that's below 2^31"
  bad_word        | "expected words of 16 hex digits"
  bad_word_count  | "expected a word for every 32 steps"
  spare_steps     | "the last word has more steps than the line says"
}

pub data FormatError { line: Int, mistake: Mistake }

// Blank lines have only these bytes.
pub fn is_blank(byte: u8) -> Bool { byte is ' ' | '\t' | '\r' | '\n' }

// Reads a file's first line.
pub fn decode_board(line: [u8]) -> Board? {
  fields = (line.strip_prefix(byte_order_mark) else line).words().list()
  [name, width, height] = fields else return none
  if name != format_name { return none }
  Board {
    width: try Extent.of(try width.parse_digits(10)),
    height: try Extent.of(try height.parse_digits(10)),
  }
}

// Reads some whole lines of outlines, and passes those on in order, along with where their lines
// start. A failure counts its line from the first of these, as 1.
pub inline fn decode(text: [u8], visit: fn(Int, Outlines)) {
  var at = 0, line = 1
  while at < text.size {
    run = decode_run(text[at..]) catch mistake { fail FormatError { line, mistake } }
    visit(at, run.outlines)
    (at, line) = (at + run.size, line + run.count)
  }
}

// The outlines on some lines, and how many bytes those take.
data Run { outlines: Outlines, count: Int, size: Int }

spec fn Run.begins(self, text: [u8]) -> Bool {
  0 <= @size <= text.size
    and spelling.outlines_in(text) == @outlines.steps() + spelling.outlines_in(text[@size..])
}

// Reads at least one line.
inline fn decode_run(text: [u8]) -> Run {
  proved require text.size > 0
  claim if succeeds { result.begins(text) }

  run = decode_bundle(text)
  if run.count > 0 { return run }
  end = text.find_or_end('\n')
  Run { outlines: :single(decode_outline(text[..end])), count: 1, size: min(end + 1, text.size) }
}

// Reads up to a bundle of lines. It stops at any that's long, or isn't spaced as `encode` would, or
// has a mistake.
simd fn decode_bundle(text: [u8]) -> Run {
  claim result.count == 0 or result.begins(text)

  // The digits are put in the order of a bundle's words, to be decoded together.
  var digits = List<u8>(), sizes = zeros, starts = [0; tracks + 1], count = 0
  spec var firsts: [Int] = []
  while count < tracks and plain_line(text[starts[count]..]) is some(line) {
    invariant 0 <= count <= tracks and firsts.size == count and starts[0] == 0
    invariant every track in 0..tracks {
      sizes[track] >= 0 and chain.words_for(sizes[track]) * tracks * digits_per_word <= digits.size
    }

    invariant every track in 0..count {
      is_line(text, starts[track], firsts[track], starts[track + 1], sizes[track])
        and has_fields(text, firsts[track], digits, track, tracks, chain.words_for(sizes[track]))
    }

    words = chain.words_for(line.steps)
    spec earlier = digits
    spec first = starts[count] + line.first
    digits.grow_to(words * tracks * digits_per_word, '0')
    is_spaced = gather_digits(line.fields, words, count, edit digits)
    prove every track in 0..count {
      has_fields(text, firsts[track], digits, track, tracks, chain.words_for(sizes[track]))
    } by {
      fields_stay(text, firsts[track], earlier, digits, track, count, chain.words_for(sizes[track]))
    }

    if not is_spaced { break }

    sizes[count] = i16(line.steps)
    starts[count + 1] = starts[count] + line.size
    spec firsts = firsts + [first]
    count += 1
  }

  bytes = from_hex(digits)
    else return Run { outlines: :bundled(Bundle.of([]), 0), count: 0, size: 0 }
  rows = rows_of(bytes)
  count = min(count, first_with_spare_steps(rows, sizes))
  sizes[count..].fill(0)
  spec words = rows
  chains = Bundle.packed(rows, sizes)
  prove every track in 0..count {
    spelling.spells(text[starts[track]..starts[track + 1]], [chains.steps(track)])
  } by {
    gathered_line_spells(
      text,
      starts[track],
      firsts[track],
      starts[track + 1],
      digits,
      bytes,
      words,
      chains,
      track,
    )
  }

  proof lines_follow(text, starts, chains, count)
  Run { outlines: :bundled(chains, count), count, size: starts[count] }
}

inline fn rows_of(bytes: [u8]) -> List<Words> {
  claim are_rows_of(result, bytes)

  var rows = List.filled(bytes.size / (8 * tracks), no_words)
  for index, edit row in rows {
    row_bytes = bytes.chunk(index, 8 * tracks)
    var steps = no_words
    for track in 0..tracks { steps[track] = row_bytes.load_be64(8 * track) }

    row = steps
  }

  rows
}

// Returns the first track that has more steps than its size says, or else `tracks`.
inline fn first_with_spare_steps(rows: [Words], sizes: bundle.Counts) -> Int {
  claim result >= 0

  var spare_steps = no_words
  for index, row in rows {
    before = i16(index * word.lanes)
    for track in 0..tracks {
      spare_steps[track] |= row[track] ^ bundle.kept(row[track], Int(sizes[track]) - before)
    }
  }

  bundle.tracks_where(track => spare_steps[track] != 0).trailing_zeros()
}

// Copies a line's words to one track of `digits`. Returns false unless each follows a space.
inline fn gather_digits(fields: [u8], words: Size, track: Int, edit digits: [u8]) -> Bool {
  require 0 <= track < tracks
  claim if result { has_fields(fields, 0, digits, track, tracks, words) }
  claim every at, digit in digits {
    at / digits_per_word % tracks == track or digit == (old digits)[at]
  }

  var not_spaces: u8 = 0
  for index in 0..words {
    field = fields.chunk(index, bytes_per_word)
    not_spaces |= field[0] ^ ' '
    digits.chunk(index * tracks + track, digits_per_word).copy_from(field[1..])
  }

  not_spaces == 0
}

// A line's number of steps, the bytes where its words should be and where those start, and its size
// with its ending.
data Line { steps: Int, fields: [u8], first: Int, size: Int }

// Returns the line that `text` starts with, if it ends where its number of steps says it should.
inline fn plain_line(text: [u8]) -> Line? {
  claim if result is some(line) {
    is_line(text, 0, line.first, line.size, line.steps)
      and line.fields == text[line.first..line.first + (line.steps + 31) / 32 * bytes_per_word]
  }

  var steps = 0, at = 0
  while text.get(at) is some(digit) and digit.is_digit() {
    steps = 10 * steps + (digit - '0')
    if steps > bundle.max_steps { return none }
    at += 1
  }

  end = at + chain.words_for(steps) * bytes_per_word
  newline = end + Int(text.get(end) == '\r')
  if at == 0 or text.get(newline) != '\n' { return none }
  Line { steps, fields: text[at..end], first: at, size: newline + 1 }
}

fn decode_outline(line: [u8]) -> Chain {
  claim if succeeds { result.steps() == spelling.steps_on(line) }

  if line.all(is_blank) { fail Mistake.blank_line }
  fields = line.words().list()
  count = fields.first() else fail Mistake.bad_step_count
  size = count.parse_digits(10) else fail Mistake.bad_step_count
  if size > shape.max_steps { fail Mistake.bad_step_count }
  if fields.size - 1 != chain.words_for(size) { fail Mistake.bad_word_count }

  var words = List<u64>()
  for index, digits in fields[1..] {
    invariant words.size == index
      and every done, steps in words { steps == spelling.word_in(fields[done + 1]) }

    words.push(decode_word(digits) else fail Mistake.bad_word)
  }

  outline = Chain.packed(words, size)
  if outline.words != words { fail Mistake.spare_steps }
  outline
}

// A word is read in halves, since it may not fit in an Int.
fn decode_word(digits: [u8]) -> u64? {
  claim if result is some(steps) { steps == spelling.word_in(digits) }

  if digits.size != digits_per_word { return none }
  high = try digits[..8].parse_digits(16)
  low = try digits[8..].parse_digits(16)
  (u64(high) << 32) | u64(low)
}
