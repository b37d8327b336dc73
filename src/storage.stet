// Saves and loads puzzles a batch at a time, on all cores.
import cores
import file_changes { Writer }
import io
import tasks
import ./cutter { Cut }
import ./bundle { Bundle, tracks }
import ./inventory { Batch, Inventory, Pieces }
import ./puzzle { Board }

// The file is only replaced once the cut has passed its check.
pub fn save(path: Path, made: Cut) {
  file_changes.save_by_writer(
    path,
    out => write(edit out, made),
  ) catch io.Error { reason: :invalid, .. } {
    // A device, such as /dev/stdout, has to be given the whole file at once.
    made.check()
    var text = puzzle.encode_board(made.grid.board()).into_bytes()
    for lines in take cores.map(made.batches(), batch => made.lines(batch)) { text.append(lines) }
    io.save(path, text)
  }
}

fn write(edit out: Writer, made: Cut) {
  out.add(puzzle.encode_board(made.grid.board()))
  out = cores.fold(
    made.batches(),
    :in_order,
    out.take(),
    batch => made.lines(batch),
    (edit writer, take lines) => writer.add(lines),
  )

  // The cores have nothing else to do while the disk catches up.
  _ = tasks.all(() => out.sync(), () => made.check())
}

pub fn load(path: Path, keeps_outlines: Bool) -> (Board, Pieces) {
  whole = puzzle.decode(io.read_text(path))
  batches = whole.outlines.chunks(32 * tracks).list()
  inventory = cores.fold(
    batches,
    :in_order,
    Inventory.new(batches.size),
    outlines => {
      var batch = Batch.new(outlines.size, keeps_outlines)
      for some_outlines in outlines.chunks(tracks) {
        if some_outlines.all(outline => outline.size <= bundle.max_steps) {
          batch.add(:bundled(Bundle.of(some_outlines), some_outlines.size))
        } else {
          for outline in some_outlines { batch.add(:single(outline)) }
        }
      }

      batch
    },
    (edit so_far, take batch) => so_far.add(batch),
  )

  (whole.board, inventory.finish())
}
