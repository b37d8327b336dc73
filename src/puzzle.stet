// A puzzle, and the text that it's saved as:
//
//     jigsaw/1 WIDTH HEIGHT
//     STEPS WORD WORD ...
//
// Each line after the first is one outline: its number of steps, and then its words, each as 16
// hex digits.
import parallel
import ./bundle { Bundle, Words, no_words, tracks }
import ./chain { Chain }
import ./hex
import ./shape

// A board's width or height, in steps. The limit lets its area fit in an Int.
pub type Extent = Int where 1 <= it < 1 << 31

pub data Board { width: Extent, height: Extent }

pub fn Board.area(self) -> Int { @width * @height }

pub data Puzzle { board: Board, outlines: List<Chain> }

// Some outlines that follow each other in a puzzle.
pub type Outlines = bundled(Bundle, count: Int) | single(Chain)

pub fn Outlines.list(self) -> List<Chain> {
  match self {
    :bundled(chains, count) => List.filled_by(count, track => chains.chain(track))
    :single(chain) => [chain]
  }
}

const format_name = "jigsaw/1"
const digits_per_word = 16
const bytes_per_word = 1 + digits_per_word

pub fn encode_board(board: Board) -> Text { "{format_name} {board.width} {board.height}\n" }

pub fn encode(outlines: Outlines, edit text: List<u8>) {
  match outlines {
    :bundled(chains, count) => encode_bundle(chains, count, edit text)
    :single(chain) => encode_line(chain.size, edit text, index => hex.digits(chain.words[index]))
  }
}

simd fn encode_bundle(chains: Bundle, count: Int, edit text: List<u8>) {
  var rows = List<[Words; 2]>.filled(chains.rows.size, [no_words; 2])
  for index, row in chains.rows {
    var firsts = no_words, seconds = no_words
    for track in 0..tracks { (firsts[track], seconds[track]) = hex.digits(row[track]) }
    rows[index] = [firsts, seconds]
  }

  for track in 0..count {
    encode_line(
      chains.sizes[track],
      edit text,
      index => (rows[index][0][track], rows[index][1][track]),
    )
  }
}

inline fn encode_line(size: Size, edit text: List<u8>, digits: fn(Int) -> (u64, u64)) {
  text.extend_number(size, 10)
  start = text.size
  count = chain.words_for(size)
  text.grow_by(count * bytes_per_word + 1, ' ')
  edit line = text[start..]
  for index in 0..count {
    (first, second) = digits(index)
    edit field = line.chunk(index, bytes_per_word)
    field.store_be64(1, first)
    field.store_be64(9, second)
  }

  line[line.size - 1] = '\n'
}

pub table Mistake | message: Str {
  bad_header      | "expected jigsaw/1, and then the board's width and height"
  bad_step_count  | "expected a number of steps that's below 2^31"
  bad_word        | "expected words of 16 hex digits"
  bad_word_count  | "expected a word for every 32 steps"
  spare_steps     | "the last word has more steps than the line says"
}

pub data FormatError { line: Int, mistake: Mistake }

pub fn decode(text: Str) -> Puzzle {
  lines = text.lines()
  header = lines.first() else fail FormatError { line: 1, mistake: :bad_header }
  board = decode_board(header) else fail FormatError { line: 1, mistake: :bad_header }
  outlines = parallel.filled_by(lines.size - 1, index => {
    decode_outline(lines[index + 1]) catch mistake { fail FormatError { line: index + 2, mistake } }
  })

  Puzzle { board, outlines }
}

fn decode_board(line: Str) -> Board? {
  fields = line.words().list()
  [name, width, height] = fields else return none
  if name != format_name { return none }
  Board {
    width: try Extent.of(try width.parse_digits(10)),
    height: try Extent.of(try height.parse_digits(10)),
  }
}

fn decode_outline(line: Str) -> Chain {
  fields = line.words().list()
  count = fields.first() else fail Mistake.bad_step_count
  size = count.parse_digits(10) else fail Mistake.bad_step_count
  if size > shape.max_steps { fail Mistake.bad_step_count }
  if fields.size - 1 != chain.words_for(size) { fail Mistake.bad_word_count }

  var words = List<u64>()
  for digits in fields[1..] { words.push(decode_word(digits) else fail Mistake.bad_word) }

  outline = Chain.packed(words, size)
  if outline.words != words { fail Mistake.spare_steps }
  outline
}

// A word is read in halves, since it may not fit in an Int.
fn decode_word(digits: [u8]) -> u64? {
  if digits.size != digits_per_word { return none }
  high = try digits[..8].parse_digits(16)
  low = try digits[8..].parse_digits(16)
  (u64(high) << 32) | u64(low)
}
