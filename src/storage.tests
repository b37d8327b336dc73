import random
import sim
import system { FakeDisk }
import tasks
import ./bundle
import ./cutter
import ./grid { Grid }
import ./plain { pack, random_steps }
import ./plain_puzzle { Puzzle }
import ./whole { cut_whole }

type Outcome = read_as(Puzzle) | refused(FormatError)

fn expect_plain_outcome(text: Str, bytes_at_once: Int) {
  expected = Outcome.read_as(plain_puzzle.decode(text)) catch error { :refused(error) }
  (board, pieces) = load_text(text, bytes_at_once, keeps_outlines: true) catch FormatError(error) {
    expect expected == :refused(error)
    return
  }

  expect expected == :read_as(Puzzle { board, outlines: pieces.outlines })
}

fn text_of(sizes: [Int], seed: Int) -> Text {
  var text = copy "jigsaw/1 4 5\n".bytes
  for size in sizes {
    puzzle.encode(:single(pack(random_steps(size, seed))), edit text)
  }

  text.utf8_lossy()
}

const odd_bits: List<Text> = [
  "",
  " ",
  "\t",
  "\r",
  "\n",
  "\r\n",
  "0",
  "7",
  "F",
  "g",
  "+",
  "\u{feff}",
  " 0000000000000000",
]

test "a file that's been edited reads as it would plainly, wherever its batches end" (
  sizes: List<u8>,
  edits: u8,
  extra_bytes_at_once: u8,
  seed: Int,
) {
  var rng = random.new(seed)
  var text = text_of(sizes.first_items(40).map(size => Int(size)), seed).into_bytes()
  for _ in 0..edits % 3 {
    // Most edits go next to a space or a newline, where they may do no harm.
    var at = rng.below(text.size + 1)
    if rng.chance(0.7) {
      at += text[at..].find_or_end(if rng.chance(0.5) { ' ' } else { '\n' })
    }

    text.replace_range(
      at,
      min(at + rng.below(2), text.size),
      copy odd_bits[rng.below(odd_bits.size)].bytes,
    )
  }

  expect_plain_outcome(
    text.utf8_lossy(),
    if seed % 2 == 0 { batch_bytes } else { 30 + Int(extra_bytes_at_once) },
  )
}

// A form feed doesn't count as blank.
table Line | text: Str {
  empty    | ""
  spaces   | "   "
  mixed    | "\t \r"
  piece    | "4 00000000000000e4"
  padded   | " 4 00000000000000e4 \r"
  feed     | "\u{c}"
}

test "blank lines are ignored at the end, and refused anywhere else" (
  pieces: u8,
  lines: List<Line>,
  has_last_newline: Bool,
) {
  ending = lines.first_items(8).map(line => line.text).join("\n")
  text = text_of(List.filled(pieces % 4, 40), 1) + ending + "\n".repeat(Int(has_last_newline))
  for bytes_at_once in [1, 2, 7, 50, batch_bytes] { expect_plain_outcome(text, bytes_at_once) }
}

test "a batch can end at any byte" {
  lines = text_of([4, 0, 33, 64], 1)
  text = each(
    lines,
    lines.trim_end(),
    lines.replace("\n", "\r\n"),
    "\u{feff}{lines}",
    "{lines}\n",
    "{lines}\r",
    "",
    "\n",
  )
  for bytes_at_once in 1..50 { expect_plain_outcome(text, bytes_at_once) }
}

test "a line can be longer than a bundle's, or than several batches" {
  text = text_of([5, bundle.max_steps, bundle.max_steps + 1, 30_000, 5, 20_000], 1)
  expect_plain_outcome(each(text, text.trim_end()), 1000)
}

test "batches are loaded in order, whichever core finishes first" {
  text = text_of([4, 5, 6, 7, 8, 9], 1)
  simulate(only: [], () => expect_plain_outcome(text, 1))
}

test "batches are saved in order, whichever core finishes first"
    with Fs, Disk, FileInfo, FileControl = FakeDisk.new() {
  grid = Grid { columns: 3, rows: 1, span: 2000 }
  made = cutter.cut(grid, 1, least_neck: none)
  expect assembly.batches(made).size == 3

  simulate(only: [], () => save("puzzle", made))
  expect plain_puzzle.decode(io.read_text("puzzle")) == cut_whole(grid, 1)
}

test "a file that's rewritten while it's read is one version or the other"
    with Fs, Disk, FileInfo, FileControl = FakeDisk.new() {
  before = text_of([4, 40], 1)
  after = each(
    // The same size, with another board and other outlines.
    text_of([40, 4], 2).replace("jigsaw/1 4 5", "jigsaw/1 6 7"),
    // Longer, so that the old size ends in the middle of a line.
    text_of([4, 100], 2),
    // Shorter, so that a read comes up short.
    text_of([4], 1),
  )
  versions = [plain_puzzle.decode(before), plain_puzzle.decode(after)]
  io.save("puzzle", before)
  file = io.open_to_write("puzzle")

  // A change is told by the file's size and time, so it has to come later than the save.
  _ = tasks.sleep(1s)
  simulate(only: [], () => {
    ((board, pieces), _) = tasks.all(
      () => load("puzzle", keeps_outlines: true),
      () => {
        for _ in 0..Sim.below(12) { _ = io.stat("puzzle") }
        file.write_at(0, after)
        file.resize(after.size)
      },
    )

    expect versions.has(Puzzle { board, outlines: pieces.outlines })
  })
}
