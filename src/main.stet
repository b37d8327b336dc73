// The command line of jigsaw.
import cli
import io
import system
import ./chord
import ./cutter
import ./grid { Grid }
import ./inventory { Pieces }
import ./knob { LeastNeck, Span }
import ./layout { Solution }
import ./necks { Finding }
import ./puzzle { Board, Extent }
import ./report
import ./solver
import ./storage
import ./svg

// Cuts, scrambles and solves jigsaw puzzles.
type Command =
  | cut(Cut)      // cut a board into pieces, and save them shuffled and turned
  | solve(Solve)  // put the pieces back together, and exit with 1 if they don't fit
  | necks(Necks)  // find where the pieces are narrowest

data Cut {
  columns: Extent,
  rows: Extent,
  file: cli.File,
  size: Span = 48,  // steps from one corner of a piece to the next
  seed: Int?,       // repeat the cut that had this seed
  neck: Text?,      // leave no neck narrower than this (1 to a tenth of the size)
  classic: Bool,    // make knobs and sockets alternate round every piece
}
  where columns * size < 1 << 31 and rows * size < 1 << 31,
    "the board's sides must be below 2^31 steps"

data Solve {
  file: cli.File,
  places: Bool,    // list where each piece goes
  svg: cli.File?,  // save a drawing of the solved puzzle
}

data Necks {
  file: cli.File,
  under: Width?,   // list the pieces with a neck narrower than this, and exit with 1 if any
  svg: cli.File?,  // save a drawing of the solved puzzle, with the listed necks marked
} where svg is none or under is not none, "--svg needs --under"

type Width = Int where 1 <= it <= 1_000_000

Command is cli.Cli

Cut is cli.Cli {
  columns as "COLUMNS", rows as "ROWS", file as "FILE", neck as "--neck N"
}

Solve is cli.Cli { file as "FILE" }
Necks is cli.Cli { file as "FILE" }

const exit_ok = 0
const exit_unsolved = 1
const exit_fragile = 1
const exit_unmeasured = 1
const exit_undrawn = 1
const exit_trouble = 2

type Stream = stdout | stderr

// A report keeps out of the file that's being written. A terminal or /dev/null can take both. Ask
// this first, since saving puts a new file at the path.
fn report_stream(output: cli.File?) -> Stream {
  file = output else return :stdout
  is_shared =
    io.is_same_file(file.path(), "/dev/stdout") and io.stat(file.path())?.kind != :char_device
  if is_shared { :stderr } else { :stdout }
}

fn Stream.print(self, text: Str) {
  match self {
    // Unlike io.write_stdout, this ends the program quietly if a reader such as `head` goes away.
    :stdout => io.with_stdout(add => add(text))
    :stderr => io.print_error(text.trim_suffix("\n"))
  }
}

// Returns none if there's no --neck, and fails if it's wrong. Its range depends on the size, so
// it's read here.
fn Cut.least_neck(self) -> LeastNeck? {
  text = @neck else return none
  limit = knob.neck_limit(@size)
  if text.to_int() is some(neck) and 1 <= neck <= limit { return neck }
  fail cli.invalid("jigsaw", "--neck must be a whole number from 1 to {limit}, a tenth of the size")
}

fn cut(options: Cut) -> u8 {
  claim before report.cut(made, _) {
    any storage.save(_, saved) returned _ { identical(saved, made) }
  }

  claim before storage.save(_, saved) {
    if options.neck is some(text) { saved.least_neck is some(width) and text.to_int() == width }
  }

  claim before storage.save(_, saved) {
    if options.classic { saved.is_classic() }
  }

  least_neck = options.least_neck() catch e { return cli.report(e) }
  stream = report_stream(options.file)
  seed = options.seed else Random.below(1_000_000_000)
  grid = Grid { columns: options.columns, rows: options.rows, span: options.size }
  var made = cutter.cut(grid, seed, least_neck)
  if options.classic { made.make_classic() }
  storage.save(options.file.path(), made)
  stream.print(report.cut(made, seed))
  exit_ok
}

// A puzzle that has been read, and where the report on it goes.
data Opened { board: Board, pieces: Pieces, stream: Stream }

type WouldOverwrite {}

fn open(file: cli.File, drawing: cli.File?, keeps_outlines: Bool) -> Opened {
  if drawing is some(output) and io.is_same_file(output.path(), file.path()) {
    fail WouldOverwrite {}
  }

  stream = report_stream(drawing)
  (board, pieces) = storage.load(file.path(), keeps_outlines)
  Opened { board, pieces, stream }
}

fn save_drawing(drawing: cli.File, solution: Solution, pieces: Pieces, marked: [Finding]) {
  io.save_or_print(drawing.path(), add => add(svg.draw(solution, pieces.outlines, marked)))
}

fn solve(options: Solve) -> u8 {
  claim if succeeds and result == exit_ok { solver.solve returned _ }
  claim before report.solved(solution) {
    last storage.load returned loaded
      and solution.board == loaded.0
      and solution.outlines == loaded.1.given
  }

  Opened { board, pieces, stream } =
    open(options.file, options.svg, keeps_outlines: options.svg is not none)
  solution = solver.solve(board, pieces) catch unsolved {
    stream.print(report.unsolved(board, unsolved.faults))
    return exit_unsolved
  }

  if options.svg is some(drawing) { save_drawing(drawing, solution, pieces, marked: []) }
  stream.print(report.solved(solution))
  if options.places { stream.print(report.places(solution)) }
  exit_ok
}

fn find_necks(options: Necks) -> u8 {
  // A puzzle with a narrow neck never passes.
  claim if succeeds and result == exit_ok and options.under is some(limit) {
    last storage.load returned loaded
      and every outline in loaded.1.outlines { chord.has_no_neck_under(outline.steps(), limit) }
  }

  Opened { board, pieces, stream } = open(options.file, options.svg, keeps_outlines: true)
  (text, verdict) = judge_necks(options, board, pieces)
  stream.print(text)
  match verdict {
    :passed => exit_ok
    :fragile => exit_fragile
    :unmeasured => exit_unmeasured
    :undrawn => io.report(exit_undrawn, "jigsaw: the puzzle isn't solved, so nothing is drawn")
  }
}

type Verdict = passed | fragile | unmeasured | undrawn

// Measures the pieces and saves any drawing. Returns the report, which is printed after that.
fn judge_necks(options: Necks, board: Board, pieces: Pieces) -> (Text, Verdict) {
  if not pieces.flawed.is_empty() { return (report.unmeasured(pieces.flawed), :unmeasured) }

  // Measuring a few pieces alone is a fair use, so this is only a warning.
  if pieces.areas.total != board.area() {
    io.print_error("jigsaw: {report.wrong_area(board, pieces.areas.total)}")
  }

  findings = necks.measure(pieces.outlines)
  limit = options.under else return (report.narrowest_neck(findings), :passed)
  listed = necks.under(findings, limit)
  text = report.narrowest_neck(findings) + report.necks_under(limit, listed, pieces.size())
  if options.svg is some(drawing) {
    solution = solver.solve(board, pieces) catch _ { return (text, :undrawn) }
    save_drawing(drawing, solution, pieces, listed)
  }

  (text, if listed.is_empty() { :passed } else { :fragile })
}

fn run(command: Command) -> u8 {
  match command {
    :cut(options) => cut(options)
    :solve(options) => solve(options)
    :necks(options) => find_necks(options)
  }
}

fn main() -> u8 {
  command = cli.read<Command>("jigsaw") catch e { return cli.report(e) }
  run(command) catch e {
    match e {
      io.Error(error) => io.report(exit_trouble, "jigsaw: {error}")
      WouldOverwrite(_) => io.report(exit_trouble, "jigsaw: --svg would overwrite the puzzle")
      puzzle.FormatError(error) => io.report(
        exit_trouble,
        "jigsaw: line {error.line}: {system.unquoted_line(error.mistake.message)}",
      )
    }
  }
}
