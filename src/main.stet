// The command line of jigsaw.
import cli
import io
import ./cutter { Grid }
import ./knob { Span }
import ./puzzle { Extent }

// Cuts jigsaw puzzles.
type Command =
  | cut(Cut)  // cut a board into pieces, and save them shuffled and turned

data Cut {
  columns: Extent,
  rows: Extent,
  file: cli.File,
  size: Span = 48,  // steps from one corner of a piece to the next
  seed: Int?,       // repeat the cut that had this seed
}
  where columns * size < 1 << 31 and rows * size < 1 << 31,
    "the board's sides must be below 2^31 steps"

Command is cli.Cli
Cut is cli.Cli { columns as "COLUMNS", rows as "ROWS", file as "FILE" }

const exit_trouble = 2

fn cut(options: Cut) -> u8 {
  seed = options.seed else Random.below(1_000_000_000)
  made = cutter.cut(Grid { columns: options.columns, rows: options.rows, span: options.size }, seed)
  io.save(options.file.path(), puzzle.encode(made))

  pieces = made.outlines.size
  steps = made.outlines.sum(outline => outline.size)
  Console.print(
    "cut: {pieces.with_noun("piece", "pieces")} from a board of {made.board.width} by {made.board.height}, with seed {seed}"
  )
  Console.print("outlines: {steps} steps, about {steps / pieces} each")
  0
}

fn main() -> u8 {
  command = cli.read<Command>("jigsaw") catch e { return cli.report(e) }
  match command {
    :cut(options) => cut(options)
  } catch e {
    io.report(exit_trouble, "jigsaw: {e}")
  }
}
