// A puzzle, and the text that it's saved as:
//
//     jigsaw/1 WIDTH HEIGHT
//     STEPS WORD WORD ...
//
// Each line after the first is one outline: its number of steps, and then its words, each as 16
// hex digits.
import ./bundle { Bundle, Words, no_words, tracks, zeros }
import ./chain { Chain }
import ./hex
import ./shape
import ./word

// A board's width or height, in steps. The limit lets its area fit in an Int.
pub type Extent = Int where 1 <= it < 1 << 31

pub data Board { width: Extent, height: Extent }

pub fn Board.area(self) -> Int { @width * @height }

// Some outlines that follow each other in a puzzle.
pub type Outlines = bundled(Bundle, count: Int) | single(Chain)

pub fn Outlines.list(self) -> List<Chain> {
  match self {
    :bundled(chains, count) => List.filled_by(count, track => chains.chain(track))
    :single(chain) => [chain]
  }
}

const format_name = "jigsaw/1"
const byte_order_mark = "\u{feff}"
const digits_per_word = 16
const bytes_per_word = 1 + digits_per_word

pub fn encode_board(board: Board) -> Text { "{format_name} {board.width} {board.height}\n" }

pub fn encode(outlines: Outlines, edit text: List<u8>) {
  match outlines {
    :bundled(chains, count) => encode_bundle(chains, count, edit text)
    :single(chain) => encode_line(chain.size, edit text, index => hex.digits(chain.words[index]))
  }
}

simd fn encode_bundle(chains: Bundle, count: Int, edit text: List<u8>) {
  var rows = List<[Words; 2]>.filled(chains.rows.size, [no_words; 2])
  for index, row in chains.rows {
    var firsts = no_words, seconds = no_words
    for track in 0..tracks { (firsts[track], seconds[track]) = hex.digits(row[track]) }
    rows[index] = [firsts, seconds]
  }

  for track in 0..count {
    encode_line(
      chains.sizes[track],
      edit text,
      index => (rows[index][0][track], rows[index][1][track]),
    )
  }
}

inline fn encode_line(size: Size, edit text: List<u8>, digits: fn(Int) -> (u64, u64)) {
  text.extend_number(size, 10)
  start = text.size
  count = chain.words_for(size)
  text.grow_by(count * bytes_per_word + 1, ' ')
  edit line = text[start..]
  for index in 0..count {
    (first, second) = digits(index)
    edit field = line.chunk(index, bytes_per_word)
    field.store_be64(1, first)
    field.store_be64(9, second)
  }

  line[line.size - 1] = '\n'
}

pub table Mistake | message: Str {
  bad_header      | "expected jigsaw/1, and then the board's width and height"
  bad_step_count  | "expected a number of steps that's below 2^31"
  bad_word        | "expected words of 16 hex digits"
  bad_word_count  | "expected a word for every 32 steps"
  spare_steps     | "the last word has more steps than the line says"
}

pub data FormatError { line: Int, mistake: Mistake }

// Reads a file's first line.
pub fn decode_board(line: [u8]) -> Board? {
  fields = (line.strip_prefix(byte_order_mark) else line).words().list()
  [name, width, height] = fields else return none
  if name != format_name { return none }
  Board {
    width: try Extent.of(try width.parse_digits(10)),
    height: try Extent.of(try height.parse_digits(10)),
  }
}

// Reads some whole lines of outlines, and passes those on in order. A failure counts its line from
// the first of these, as 1.
pub inline fn decode(text: [u8], visit: fn(Outlines)) {
  var at = 0, line = 1
  while at < text.size {
    run = decode_bundle(text[at..])
    if run.count > 0 {
      (at, line) = (at + run.size, line + run.count)
      visit(:bundled(take run.chains, run.count))
    } else {
      end = at + text[at..].find_or_end('\n')
      visit(:single(decode_outline(text[at..end]) catch mistake {
        fail FormatError { line, mistake }
      }))

      (at, line) = (end + 1, line + 1)
    }
  }
}

// Some lines, and how many bytes they take.
data Run { chains: Bundle, count: Int, size: Int }

// Reads up to a bundle of lines. It stops at any that's long, or isn't spaced as `encode` would, or
// has a mistake.
simd fn decode_bundle(text: [u8]) -> Run {
  var digits = List<[Words; 2]>(), sizes = zeros, starts = [0; tracks + 1], count = 0
  while count < tracks and plain_line(text[starts[count]..]) is some(line) {
    digits.grow_to(chain.words_for(line.steps), [[hex.zero_digits; tracks]; 2])
    var not_spaces: u8 = 0
    for index, edit row in digits[..chain.words_for(line.steps)] {
      field = line.fields.chunk(index, bytes_per_word)
      not_spaces |= field[0] ^ ' '
      (row[0][count], row[1][count]) = (field.load_be64(1), field.load_be64(9))
    }

    if not_spaces != 0 { break }
    sizes[count] = i16(line.steps)
    starts[count + 1] = starts[count] + line.size
    count += 1
  }

  var rows = List.filled(digits.size, no_words), mistakes = no_words
  for index, edit row in rows {
    (firsts, seconds) = (digits[index][0], digits[index][1])
    before = i16(index * word.lanes)
    for track in 0..tracks {
      (steps, bad_digits) = hex.word_of(firsts[track], seconds[track])
      row[track] = steps
      mistakes[track] |= bad_digits | (steps ^ bundle.kept(steps, Int(sizes[track]) - before))
    }
  }

  count = min(count, bundle.tracks_where(track => mistakes[track] != 0).trailing_zeros())
  sizes[count..].fill(0)
  Run { chains: Bundle.packed(rows, sizes), count, size: starts[count] }
}

// A line's number of steps, the bytes where its words should be, and its size with its ending.
data Line { steps: Int, fields: [u8], size: Int }

// Returns the line that `text` starts with, if it ends where its number of steps says it should.
inline fn plain_line(text: [u8]) -> Line? {
  var steps = 0, at = 0
  while text.get(at) is some(digit) and digit.is_digit() {
    steps = 10 * steps + (digit - '0')
    if steps > bundle.max_steps { return none }
    at += 1
  }

  end = at + chain.words_for(steps) * bytes_per_word
  newline = end + Int(text.get(end) == '\r')
  if at == 0 or text.get(newline) != '\n' { return none }
  Line { steps, fields: text[at..end], size: newline + 1 }
}

fn decode_outline(line: [u8]) -> Chain {
  fields = line.words().list()
  count = fields.first() else fail Mistake.bad_step_count
  size = count.parse_digits(10) else fail Mistake.bad_step_count
  if size > shape.max_steps { fail Mistake.bad_step_count }
  if fields.size - 1 != chain.words_for(size) { fail Mistake.bad_word_count }

  var words = List<u64>()
  for digits in fields[1..] { words.push(decode_word(digits) else fail Mistake.bad_word) }

  outline = Chain.packed(words, size)
  if outline.words != words { fail Mistake.spare_steps }
  outline
}

// A word is read in halves, since it may not fit in an Int.
fn decode_word(digits: [u8]) -> u64? {
  if digits.size != digits_per_word { return none }
  high = try digits[..8].parse_digits(16)
  low = try digits[8..].parse_digits(16)
  (u64(high) << 32) | u64(low)
}
