// Saves and loads puzzles a batch at a time, on all cores.
import cores
import file_changes { Writer }
import file_details
import io
import tasks
import ./assembly
import ./cutter { Cut }
import ./inspection
import ./inventory { Batch, Inventory, Pieces }
import ./puzzle { Board, FormatError }
import ./spelling

spec fn is_checked(made: Cut) -> Bool {
  any inspection.check(checked) returned _ { identical(checked, made) }
}

// The file is only replaced once the cut has passed its check.
pub fn save(path: Path, made: Cut) {
  claim if succeeds { is_checked(made) }
  claim before io.save_or_print(_, _) { is_checked(made) }

  // A Writer lets the check run during the sync, but can't reach a device or a pipe.
  kind = file_details.metadata(path, follow: false)?.kind
  if kind is none or kind == :file {
    file_changes.save_by_writer(path, out => write(edit out, made))
  } else {
    inspection.check(made)
    io.save_or_print(path, add => stream(made, add))
  }
}

const batches_at_once = 16

fn stream(made: Cut, add: fn([u8]) fails io.Error) {
  add(puzzle.encode_board(made.grid.board()))
  batches = assembly.batches(made)
  for some_batches in batches.chunks(batches_at_once) {
    for lines in cores.map(some_batches, batch => lines_of(made, batch)) { add(lines) }
  }
}

fn write(edit out: Writer, made: Cut) {
  claim if succeeds { is_checked(made) }

  out.add(puzzle.encode_board(made.grid.board()))
  out = cores.fold(
    assembly.batches(made),
    :in_order,
    out.take(),
    batch => lines_of(made, batch),
    (edit writer, take lines) => writer.add(lines),
  )

  // The cores have nothing else to do while the disk catches up.
  _ = tasks.all(
    () => out.sync(),
    () => {
      _ = tasks.sleep(100us)  // A sync only starts once every task is waiting.
      inspection.check(made)
    },
  )
}

// Returns the lines of the puzzle's file for one batch.
fn lines_of(made: Cut, batch: Int) -> List<u8> {
  claim spelling.spells(result, assembly.batch_outlines(made, batch))

  spec wanted = assembly.batch_outlines(made, batch)
  var text = List<u8>()
  text.reserve(made.steps / made.deals.size * assembly.batch_size(made) * 5 / 8)
  proof unfold spelling.outlines_in(text)
  assembly.each_outlines(made, batch, (done, outlines) => {
    invariant done >= 0 and spelling.spells(text, wanted[..min(done, wanted.size)])

    spec earlier = text
    puzzle.encode(outlines, edit text)
    prove text == earlier + text[earlier.size..]
    proof spelling.lines_join(earlier, text[earlier.size..])
    prove wanted[..done + outlines.steps().size] == wanted[..done] + outlines.steps()
  })

  text
}

// A batch is the lines that start in this many bytes, which stay in a core's own cache.
const batch_bytes = 1 << 18

pub fn load(path: Path, keeps_outlines: Bool) -> (Board, Pieces) {
  // Reading it whole copes with a pipe or a changing file, and meets any other failure again.
  in_place = load_in_place(path, keeps_outlines) catch io.Error(_) { none }
  in_place else load_text(io.read_text(path), batch_bytes, keeps_outlines)
}

fn load_in_place(path: Path, keeps_outlines: Bool) -> (Board, Pieces)? {
  // Some files that the system makes up have text, but no size.
  stat = try io.stat(path)
  if stat.kind != :file or stat.size == 0 { return none }

  file = io.open(path)
  file.fail_if_changed(() => load_from(file.size(), batch_bytes, keeps_outlines, (start, end) => {
    file.read_exact(start, end - start) else fail file.error(:changed)
  })) catch FormatError(error) {
    // A line isn't to blame if the file isn't text, or has changed.
    _ = io.read_text(path)
    if io.stat(path) != stat { return none }
    fail error
  }
}

fn load_text(text: Str, least_bytes: Int, keeps_outlines: Bool) -> (Board, Pieces) {
  load_from(text.size, least_bytes, keeps_outlines, (start, end) => copy text.bytes[start..end])
}

type Loaded = examined(Batch) | bad(FormatError)

// `read` gives the bytes between two offsets of a file that has `file_size` of them.
inline fn load_from(
  file_size: Size,
  least_bytes: Int,
  keeps_outlines: Bool,
  read: concurrent fn(Int, Int) -> List<u8> fails io.Error,
) -> (Board, Pieces) {
  // Any blank line that's left has something after it, so a batch can refuse it on sight.
  size = size_without_blank_end(file_size, least_bytes, read)
  header = lines_starting_in(0, min(1, size), size, read).text()
  board = puzzle.decode_board(header) else fail FormatError { line: 1, mistake: :bad_header }

  // Only a few batches are under way at once, so each should have a line to keep its core busy.
  first_line = lines_starting_in(header.size, min(header.size + 1, size), size, read).text()
  bytes_at_once = max(least_bytes, first_line.size)
  starts = List.filled_by(
    (size - header.size).ceil_div(bytes_at_once),
    at => header.size + at * bytes_at_once,
  )

  inventory = cores.fold(
    starts,
    :in_order,
    Inventory.new(size - header.size),
    start => examine(
      lines_starting_in(start, min(start + bytes_at_once, size), size, read).text(),
      keeps_outlines,
    ),
    (edit so_far, take loaded) => match take loaded {
      :examined(batch) => so_far.add(batch)
      :bad(error) => fail FormatError { ..error, line: 1 + so_far.size() + error.line }
    },
  )

  (board, inventory.finish())
}

inline fn size_without_blank_end(
  size: Size,
  bytes_at_once: Int,
  read: concurrent fn(Int, Int) -> List<u8> fails io.Error,
) -> Size {
  var end = size
  while end > 0 {
    start = max(end - bytes_at_once, 0)
    last = read(start, end).find_last_where(byte => not puzzle.is_blank(byte))
    if last is some(at) { return start + at + 1 }
    end = start
  }

  0
}

fn examine(text: [u8], keeps_outlines: Bool) -> Loaded {
  claim if result is :examined(batch) { batch.given == spelling.outlines_in(text) }

  var batch = Batch.new(text.size, keeps_outlines)
  puzzle.decode(text, (at, outlines) => {
    invariant 0 <= at <= text.size
      and batch.given + spelling.outlines_in(text[at..]) == spelling.outlines_in(text)

    batch.add(outlines)
  }) catch error {
    return :bad(error)
  }

  :examined(batch)
}

// Some whole lines, among the bytes that were read to find them.
type Lines { bytes: List<u8>, start: Int, end: Int }

fn Lines.text(self) -> [u8] { @bytes[@start..@end] }

// This is enough to reach the end of most lines.
const extra_bytes = 4096

inline fn lines_starting_in(
  from: Int,
  to: Int,
  size: Size,
  read: concurrent fn(Int, Int) -> List<u8> fails io.Error,
) -> Lines {
  // A line starts where the file does, and after each newline.
  offset = max(from - 1, 0)
  var bytes = read(offset, min(to + extra_bytes, size))
  start = if from == 0 { 0 } else { bytes[..to - offset].find_or_end('\n') + 1 }
  if offset + start >= to { return Lines { bytes, start: 0, end: 0 } }

  var searched = to - 1 - offset
  loop {
    if bytes[searched..].find('\n') is some(at) {
      return Lines { bytes, start, end: searched + at + 1 }
    }

    searched = bytes.size
    if offset + searched == size { return Lines { bytes, start, end: searched } }
    bytes.append(read(offset + searched, min(offset + 2 * searched, size)))
  }
}
