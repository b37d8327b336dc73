// A whole puzzle, and a plain way to read one. The tests compare the real one with it.
import ./chain { Chain }
import ./puzzle { Board, Extent, FormatError, Mistake }
import ./shape

pub data Puzzle { board: Board, outlines: List<Chain> }

pub fn decode(text: Str) -> Puzzle {
  lines = text.lines()
  header = lines.first() else fail FormatError { line: 1, mistake: :bad_header }
  board = decode_board(header) else fail FormatError { line: 1, mistake: :bad_header }
  var count = lines.size - 1
  while count > 0 and is_blank(lines[count]) { count -= 1 }
  outlines = List.filled_by(count, index => {
    decode_outline(lines[index + 1]) catch mistake { fail FormatError { line: index + 2, mistake } }
  })

  Puzzle { board, outlines }
}

fn is_blank(line: Str) -> Bool { line.chars.all(char => char is ' ' | '\t' | '\r') }

fn decode_board(line: Str) -> Board? {
  fields = line.words().list()
  [name, width, height] = fields else return none
  if name != "jigsaw/1" { return none }
  Board {
    width: try Extent.of(try width.parse_digits(10)),
    height: try Extent.of(try height.parse_digits(10)),
  }
}

fn decode_outline(line: Str) -> Chain {
  if is_blank(line) { fail Mistake.blank_line }
  fields = line.words().list()
  count = fields.first() else fail Mistake.bad_step_count
  size = count.parse_digits(10) else fail Mistake.bad_step_count
  if size > shape.max_steps { fail Mistake.bad_step_count }
  if fields.size - 1 != chain.words_for(size) { fail Mistake.bad_word_count }

  var words = List<u64>()
  for digits in fields[1..] { words.push(decode_word(digits) else fail Mistake.bad_word) }

  outline = Chain.packed(words, size)
  if outline.words != words { fail Mistake.spare_steps }
  outline
}

// A word is read in halves, since it may not fit in an Int.
fn decode_word(digits: [u8]) -> u64? {
  if digits.size != 16 { return none }
  high = try digits[..8].parse_digits(16)
  low = try digits[8..].parse_digits(16)
  (u64(high) << 32) | u64(low)
}
