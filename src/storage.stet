// Saves puzzles a batch at a time, on all cores.
import cores
import file_changes { Writer }
import io
import tasks
import ./cutter { Cut }
import ./puzzle

// The file is only replaced once the cut has passed its check.
pub fn save(path: Path, made: Cut) {
  file_changes.save_by_writer(
    path,
    out => write(edit out, made),
  ) catch io.Error { reason: :invalid, .. } {
    // A device, such as /dev/stdout, has to be given the whole file at once.
    made.check()
    var text = puzzle.encode_board(made.grid.board()).into_bytes()
    for lines in take cores.map(made.batches(), batch => made.lines(batch)) { text.append(lines) }
    io.save(path, text)
  }
}

fn write(edit out: Writer, made: Cut) {
  out.add(puzzle.encode_board(made.grid.board()))
  out = cores.fold(
    made.batches(),
    :in_order,
    out.take(),
    batch => made.lines(batch),
    (edit writer, take lines) => writer.add(lines),
  )

  // The cores have nothing else to do while the disk catches up.
  _ = tasks.all(() => out.sync(), () => made.check())
}
