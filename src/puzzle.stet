// A puzzle, and the text that it's saved as:
//
//     jigsaw/1 WIDTH HEIGHT
//     STEPS WORD WORD ...
//
// Each line after the first is one outline: its number of steps, and then its words, each as 16
// hex digits.
import codec
import ./bundle { Bundle, no_words, tracks, zeros }
import ./chain { Chain }
import ./shape
import ./word

// A board's width or height, in steps. The limit lets its area fit in an Int.
pub type Extent = Int where 1 <= it < 1 << 31

pub data Board { width: Extent, height: Extent }

pub fn Board.area(self) -> Int { @width * @height }

// Some outlines that follow each other in a puzzle.
pub type Outlines = bundled(Bundle, count: Int) | single(Chain)

pub spec fn Outlines.steps(self) -> [List<word.Step>] {
  match self {
    :bundled(chains, count) => range_list(0, min(count, tracks)).map(track => chains.steps(track))
    :single(chain) => [chain.steps()]
  }
}

pub fn Outlines.list(self) -> List<Chain> {
  match self {
    :bundled(chains, count) => List.filled_by(count, track => chains.chain(track))
    :single(chain) => [chain]
  }
}

const format_name = "jigsaw/1"
const byte_order_mark = "\u{feff}"
const digits_per_word = 16
const bytes_per_word = 1 + digits_per_word

pub fn encode_board(board: Board) -> Text { "{format_name} {board.width} {board.height}\n" }

pub fn encode(outlines: Outlines, edit text: List<u8>) {
  match outlines {
    :bundled(chains, count) => encode_bundle(chains, count, edit text)
    :single(chain) => encode_line(chain.size, digits_of(chain.words), 1, edit text)
  }
}

simd fn encode_bundle(chains: Bundle, count: Int, edit text: List<u8>) {
  var bytes = List<u8>()
  bytes.reserve(chains.rows.size * tracks * 8)
  for row in chains.rows { bytes.put_le64s(row, steps => steps.swap_bytes()) }
  digits = codec.hex(bytes)
  for track in 0..count {
    encode_line(
      chains.sizes[track],
      digits.bytes[min(track * digits_per_word, digits.size)..],
      tracks,
      edit text,
    )
  }
}

fn digits_of(words: [u64]) -> Text {
  var bytes = List<u8>()
  bytes.put_le64s(words, steps => steps.swap_bytes())
  codec.hex(bytes)
}

// The line's words are `stride` words apart in `digits`.
inline fn encode_line(size: Size, digits: [u8], stride: Size, edit text: List<u8>) {
  text.extend_number(size, 10)
  start = text.size
  count = chain.words_for(size)
  text.grow_by(count * bytes_per_word + 1, ' ')
  edit line = text[start..]
  for index in 0..count {
    line.chunk(index, bytes_per_word)[1..].copy_from(digits.chunk(index * stride, digits_per_word))
  }

  line[line.size - 1] = '\n'
}

pub table Mistake | message: Str {
  bad_header      | "expected jigsaw/1, and then the board's width and height"
  bad_step_count  | "expected a number of steps that's below 2^31"
  bad_word        | "expected words of 16 hex digits"
  bad_word_count  | "expected a word for every 32 steps"
  spare_steps     | "the last word has more steps than the line says"
}

pub data FormatError { line: Int, mistake: Mistake }

// Reads a file's first line.
pub fn decode_board(line: [u8]) -> Board? {
  fields = (line.strip_prefix(byte_order_mark) else line).words().list()
  [name, width, height] = fields else return none
  if name != format_name { return none }
  Board {
    width: try Extent.of(try width.parse_digits(10)),
    height: try Extent.of(try height.parse_digits(10)),
  }
}

// Reads some whole lines of outlines, and passes those on in order. A failure counts its line from
// the first of these, as 1.
pub inline fn decode(text: [u8], visit: fn(Outlines)) {
  var at = 0, line = 1
  while at < text.size {
    run = decode_bundle(text[at..])
    if run.count > 0 {
      (at, line) = (at + run.size, line + run.count)
      visit(:bundled(take run.chains, run.count))
    } else {
      end = at + text[at..].find_or_end('\n')
      visit(:single(decode_outline(text[at..end]) catch mistake {
        fail FormatError { line, mistake }
      }))

      (at, line) = (end + 1, line + 1)
    }
  }
}

// Some lines, and how many bytes they take.
data Run { chains: Bundle, count: Int, size: Int }

// Reads up to a bundle of lines. It stops at any that's long, or isn't spaced as `encode` would, or
// has a mistake.
simd fn decode_bundle(text: [u8]) -> Run {
  // The digits are put in the order of a bundle's words, to be decoded together.
  var digits = List<u8>(), sizes = zeros, starts = [0; tracks + 1], count = 0
  while count < tracks and plain_line(text[starts[count]..]) is some(line) {
    invariant every track in 0..tracks {
      sizes[track] >= 0 and chain.words_for(sizes[track]) * tracks * digits_per_word <= digits.size
    }

    words = chain.words_for(line.steps)
    digits.grow_to(words * tracks * digits_per_word, '0')
    if not gather_digits(
      line.fields,
      words,
      edit digits[min(count * digits_per_word, digits.size)..],
    ) {
      break
    }

    sizes[count] = i16(line.steps)
    starts[count + 1] = starts[count] + line.size
    count += 1
  }

  bytes = codec.from_hex(digits) else return Run { chains: Bundle.of([]), count: 0, size: 0 }
  var rows = List.filled(bytes.size / (8 * tracks), no_words), spare_steps = no_words
  for index, edit row in rows {
    (row_bytes, before) = (bytes.chunk(index, 8 * tracks), i16(index * word.lanes))
    var steps = no_words
    for track in 0..tracks { steps[track] = row_bytes.load_be64(8 * track) }
    for track in 0..tracks {
      spare_steps[track] |= steps[track] ^ bundle.kept(steps[track], Int(sizes[track]) - before)
    }

    row = steps
  }

  count = min(count, bundle.tracks_where(track => spare_steps[track] != 0).trailing_zeros())
  sizes[count..].fill(0)
  Run { chains: Bundle.packed(rows, sizes), count, size: starts[count] }
}

// Copies a line's words to one track of `digits`. Returns false unless each follows a space.
inline fn gather_digits(fields: [u8], words: Size, edit digits: [u8]) -> Bool {
  var not_spaces: u8 = 0
  for index in 0..words {
    field = fields.chunk(index, bytes_per_word)
    not_spaces |= field[0] ^ ' '
    digits.chunk(index * tracks, digits_per_word).copy_from(field[1..])
  }

  not_spaces == 0
}

// A line's number of steps, the bytes where its words should be, and its size with its ending.
data Line { steps: Int, fields: [u8], size: Int }

// Returns the line that `text` starts with, if it ends where its number of steps says it should.
inline fn plain_line(text: [u8]) -> Line? {
  var steps = 0, at = 0
  while text.get(at) is some(digit) and digit.is_digit() {
    steps = 10 * steps + (digit - '0')
    if steps > bundle.max_steps { return none }
    at += 1
  }

  end = at + chain.words_for(steps) * bytes_per_word
  newline = end + Int(text.get(end) == '\r')
  if at == 0 or text.get(newline) != '\n' { return none }
  Line { steps, fields: text[at..end], size: newline + 1 }
}

fn decode_outline(line: [u8]) -> Chain {
  fields = line.words().list()
  count = fields.first() else fail Mistake.bad_step_count
  size = count.parse_digits(10) else fail Mistake.bad_step_count
  if size > shape.max_steps { fail Mistake.bad_step_count }
  if fields.size - 1 != chain.words_for(size) { fail Mistake.bad_word_count }

  var words = List<u64>()
  for digits in fields[1..] { words.push(decode_word(digits) else fail Mistake.bad_word) }

  outline = Chain.packed(words, size)
  if outline.words != words { fail Mistake.spare_steps }
  outline
}

// A word is read in halves, since it may not fit in an Int.
fn decode_word(digits: [u8]) -> u64? {
  if digits.size != digits_per_word { return none }
  high = try digits[..8].parse_digits(16)
  low = try digits[8..].parse_digits(16)
  (u64(high) << 32) | u64(low)
}
