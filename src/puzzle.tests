import ./plain { chain_of, pack, random_steps }
import ./plain_puzzle { Puzzle }

const sample = "jigsaw/1 4 5\n4 00000000000000e4\n33 ffffffffffffffff 0000000000000001\n"

// Encodes the outlines one at a time and in bundles, which has to come to the same.
fn encode_whole(puzzle: Puzzle) -> Text {
  var singly = List<u8>(), bundled = List<u8>()
  for outline in puzzle.outlines { encode(:single(outline), edit singly) }
  for outlines in puzzle.outlines.chunks(tracks) {
    encode(:bundled(Bundle.of(outlines), outlines.size), edit bundled)
  }

  expect singly == bundled
  encode_board(puzzle.board) + singly.utf8_lossy()
}

fn decode_whole(text: Str) -> Puzzle {
  (header, rest) = text.cut('\n')
  board = decode_board(header) else fail FormatError { line: 1, mistake: :bad_header }
  var all = List<Chain>()
  decode(rest else "", (_, outlines) => all.append(outlines.list())) catch error {
    fail FormatError { ..error, line: error.line + 1 }
  }

  Puzzle { board, outlines: all }
}

test "a puzzle is a header, and a line for each outline" {
  outlines: List<Chain> = [chain_of("ESWN"), chain_of("N".repeat(32) + "S")]
  puzzle = Puzzle { board: Board { width: 4, height: 5 }, outlines }
  expect encode_whole(puzzle) == sample
  expect decode_whole(sample) == puzzle
  expect decode_whole(sample.replace("\n", "\r\n")) == puzzle
}

test "a saved puzzle reads back the same" (board: Board, sizes: List<u8>, seed: Int) {
  puzzle = Puzzle { board, outlines: sizes.map(size => pack(random_steps(size, seed))) }
  expect decode_whole(encode_whole(puzzle)) == puzzle
}

test "a bad header is refused" {
  header = each("", "jigsaw/2 4 5", "jigsaw/1 4", "jigsaw/1 0 5", "jigsaw/1 4 2147483648")
  expect decode_whole(header) fails FormatError { line: 1, mistake: :bad_header }
}

fn mistake_in(line: Str) -> Mistake? {
  _ = decode_whole("{sample}{line}\n") catch e {
    expect e.line == 4
    return e.mistake
  }

  none
}

test mistake_in {
  "3 0000000000000024"                  => none
  ""                                    => :blank_line
  " \t\r"                               => :blank_line
  "-1"                                  => :bad_step_count
  "2147483648"                          => :bad_step_count
  "2147483647 0000000000000000"         => :bad_word_count
  "4 00000000000000e4 0000000000000000" => :bad_word_count
  "4 e4"                                => :bad_word
  "4 00000000000000g4"                  => :bad_word
  "3 00000000000000e4"                  => :spare_steps
}

test "a spare step is noticed in any lane, however many words its line has" {
  for size in 1..100 {
    for at in size..chain.words_for(size) * word.lanes {
      var text = List<u8>()
      encode(:single(chain_of("E".repeat(at) + "S")), edit text)
      (_, words) = text.utf8_lossy().trim_end().cut(' ')
      expect mistake_in("{size} {words else ""}") == :spare_steps
    }
  }
}

test "a digit may be in either case, and any other byte in a word is noticed" {
  for at in 0..digits_per_word {
    for byte in 0..256 {
      var line = copy "32 0123456789abcdef\n".bytes
      line[3 + at] = u8(byte)
      expect (decode_bundle(line).count == 1) == (u8(byte).to_digit(16) is not none)
    }
  }
}
