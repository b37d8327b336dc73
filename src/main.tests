// These tests run the real main on a simulated machine.
import server/scenarios {
  CommandResult, check_all_or_nothing, read_file, run_command, start_command, write_file,
}
import ./plain { Laid, unpack }
import ./plain_puzzle
import ./word { Step }

fn with_tool(scene: fn()) {
  scenarios.run(main, autostart: false, files: [("old", "old\n")], scene)
}

fn saved(name: Str) -> Text { read_file(name) else panic("the file wasn't saved") }

test "a single piece is the whole board" with scenarios {
  with_tool(() => {
    expect run_command("cut 1 1 one --size 32 --seed 5") == CommandResult {
      stdout: "cut: 1 piece from a board of 32 by 32, with seed 5\noutlines: about 128 steps each\n",
    }

    expect saved("one").starts_with("jigsaw/1 32 32\n128 ")
  })
}

test "the seed that a cut reports repeats it" with scenarios {
  with_tool(() => {
    seed = run_command("cut 3 2 first").stdout.lines()[0].words().last() else panic("no seed")
    expect run_command("cut 3 2 second --seed {seed}").exit_code == 0
    expect saved("first") == saved("second")
    expect plain_puzzle.decode(saved("first")).outlines.size == 6
  })
}

test "cuts that aren't given a seed differ" with scenarios {
  with_tool(() => {
    for name in ["first", "second"] { expect run_command("cut 3 2 {name}").exit_code == 0 }
    expect saved("first") != saved("second")
  })
}

test "a cut that's out of range is refused" with scenarios {
  arguments = each(
    "0 2 out",
    "2 -1 out",
    "2 2 out --size 31",
    "2 2 out --size 1000001",
    "44739243 1 out",
    "2 2",
  )
  with_tool(() => {
    expect run_command("cut {arguments}").exit_code == 2
    expect read_file("out") is none
  })
}

test "a cut that can't be saved isn't reported" with scenarios {
  with_tool(() => {
    expect run_command("cut 1 1 no/such")
      == CommandResult { exit_code: 2, stderr: "jigsaw: \"no/such\": no such file or folder\n" }
  })
}

test "whatever fails, a file holds what it had or the whole puzzle" with scenarios {
  with_tool(() => check_all_or_nothing("cut 2 1 old --seed 1"))
}

// A board of 20 by 10 in two pieces, with a knob of one square between them. The second is upside
// down.
const first_piece = "42 aaaaa55645500000 00000000000fffff\n"
const second_piece = "42 500000fffffaaaaa 0000000000055195\n"

fn solve_text(text: Str, flags: Str = "") -> CommandResult {
  write_file("in", text)
  run_command("solve in {flags}")
}

test "a solved puzzle says where its pieces go" with scenarios {
  with_tool(() => {
    expect solve_text("jigsaw/1 20 10\n{first_piece}{second_piece}", "--places") == CommandResult {
      stdout: """
        solved: 2 pieces on a board of 20 by 10
        areas: 99 to 101, and 200 in all
        piece 1: turn 0, start at 0,0
        piece 2: turn 180, start at 10,0

        """,
    }
  })
}

test "a puzzle with a missing piece exits with 1" with scenarios {
  with_tool(() => {
    expect solve_text("jigsaw/1 20 10\n{first_piece}", "--places") == CommandResult {
      exit_code: 1,
      stdout: """
        not solved
        the pieces' areas add up to 101, but the board's is 200
        piece 1: an edge has no mate

        """,
    }
  })
}

test "a solved puzzle is drawn with a path for each piece" with scenarios {
  with_tool(() => {
    expect solve_text("jigsaw/1 20 10\n{first_piece}{second_piece}", "--svg out").exit_code == 0
    expect saved("out") == """
      <svg xmlns='http://www.w3.org/2000/svg' viewBox='-1 -1 22 12' stroke='#332b25' stroke-width='1' stroke-linejoin='round'>
      <path fill='#f2c48d' d='M0 0h10v4h1v1h-1v5h-10v-10z'><title>piece 1</title></path>
      <path fill='#e8998d' d='M10 0h10v10h-10v-5h1v-1h-1v-4z'><title>piece 2</title></path>
      </svg>

      """
  })
}

test "nothing is drawn of an unsolved puzzle, or over the puzzle's own file" with scenarios {
  with_tool(() => {
    text = "jigsaw/1 20 10\n{first_piece}"
    expect solve_text(text, "--svg out").exit_code == 1
    expect read_file("out") is none

    expect solve_text(text + second_piece, "--svg ./in")
      == CommandResult { exit_code: 2, stderr: "jigsaw: --svg would overwrite the puzzle\n" }
    expect saved("in") == text + second_piece
  })
}

test "a file that can't be read exits with 2" with scenarios {
  with_tool(() => {
    expect solve_text("jigsaw/1 20 10\n{first_piece[..25]}")
      == CommandResult { exit_code: 2, stderr: "jigsaw: line 2: expected words of 16 hex digits\n" }
    expect run_command("solve x")
      == CommandResult { exit_code: 2, stderr: "jigsaw: \"x\": no such file or folder\n" }
  })
}

test "a file that isn't text says so, even if a line before that is bad" with scenarios {
  with_tool(() => {
    write_file("in", concat(["jigsaw/1 20 10\nbad\n", [u8(0xff)]]))
    expect run_command("solve in")
      == CommandResult { exit_code: 2, stderr: "jigsaw: \"in\": it isn't UTF-8 text\n" }
  })
}

test "what's cut is solved" with scenarios {
  with_tool(() => {
    expect run_command("cut 3 2 out --seed 1").exit_code == 0
    expect run_command("solve out").stdout.starts_with("solved: 6 pieces on a board of 144 by 96\n")
  })
}

fn number(text: Str) -> Int { text.to_int() else panic("not a number") }

// Does as a line of --places says.
fn laid_as_listed(line: Str, outline: [Step]) -> Laid {
  spaced = line.replace(",", " ")
  words = spaced.words().list()
  ["piece", _, "turn", degrees, "start", "at", x, y] = words else panic("not a place")
  Laid { start: (number(x), number(y)), steps: plain.turned(outline, number(degrees) / 90) }
}

// Follows one of a drawing's paths.
fn laid_as_drawn(line: Str) -> Laid {
  (_, some(rest)) = line.cut_text("d='M") else panic("not a path")
  spaced = rest.cut('z').0.replace("h", " h ").replace("v", " v ")
  words = spaced.words().list()
  var steps = List<Step>()
  for command in words[2..].chunks(2) {
    distance = number(command[1])
    forward: Step = if command[0] == "h" { word.east } else { word.south }
    steps.grow_by(distance.abs(), if distance > 0 { forward } else { word.opposite(forward) })
  }

  Laid { start: (number(words[0]), number(words[1])), steps }
}

test "the listed places cover the board, and the drawing shows the pieces there" with scenarios {
  (columns, rows, seed) = each((4, 3, 1), (3, 3, 2), (1, 9, 3))
  with_tool(() => {
    expect run_command("cut {columns} {rows} in --size 32 --seed {seed}").exit_code == 0
    outlines = plain_puzzle.decode(saved("in")).outlines
    printed = run_command("solve in --places --svg out").stdout
    places = printed.lines().filter(line => line.starts_with("piece "))
    listed = List.filled_by(places.size, at => laid_as_listed(places[at], unpack(outlines[at])))
    expect plain.covers_board(columns * 32, rows * 32, listed)

    drawing = saved("out")
    paths = drawing.lines().filter(line => line.starts_with("<path "))
    expect paths.map(line => laid_as_drawn(line)) == listed
  })
}

test "a reader that goes away ends the tool with 141" with scenarios {
  with_tool(() => {
    process = start_command("cut 1 1 out")
    process.close_output()
    expect process.wait_for_exit(1m) == 141
  })
}

// Two pieces that go together.
const knobbed_pair = """
  jigsaw/1 24 48
  114 5555000000000000 c3eaaaaa55555555 fffaaaaa5056aaaf 0000000fffffffff
  114 16950003faf00000 5555555555500000 fffaaaaaaaaaaaa5 0000000fffffffff

  """

// These don't go together, and nor do the next.
const odd_pieces = """
  jigsaw/1 72 48
  144 00003f3f15150000 aa55555555555500 555afffffff3faaa ffffaaaaaa565555 00000000ffffffff
  100 5500000050f00000 aaaaaa5555555555 ffffffffffaaaaaa 00000000000000ff
  102 aaaaaaa9555556a5 fffffffffffeaaaa 5554000000000003 0000000000000015
  102 50000003f1500000 aaaaa55555555555 fffffffffaaaaaaa 0000000000000fff
  102 5000000543f00000 aaaaa55555555555 fffffffffaaaaaaa 0000000000000fff
  114 16950003faf00000 5555555555500000 fffaaaaaaaaaaaa5 0000000fffffffff

  """

const neckless_pieces = """
  jigsaw/1 48 24
  100 5500000050f00000 aaaaaa5555555555 ffffffffffaaaaaa 00000000000000ff
  102 50000003f1500000 aaaaa55555555555 fffffffffaaaaaaa 0000000000000fff

  """

fn necks_of(text: Str, flags: Str = "") -> CommandResult {
  write_file("in", text)
  run_command("necks in {flags}")
}

fn area_warning(pieces: Int, board: Int) -> Text {
  "jigsaw: the pieces' areas add up to {pieces}, but the board's is {board}\n"
}

test "the narrowest neck is named, if there is one" with scenarios {
  with_tool(() => {
    expect necks_of(knobbed_pair) == CommandResult { stdout: "narrowest neck: 3.0 on piece 2\n" }
    expect necks_of(neckless_pieces)
      == CommandResult { stdout: "narrowest neck: none\n", stderr: area_warning(1153, 1152) }
  })
}

test "necks under a limit are listed, and exit with 1" with scenarios {
  with_tool(() => {
    expect necks_of(odd_pieces, "--under 4") == CommandResult {
      exit_code: 1,
      stdout: """
        narrowest neck: 2.0 on piece 3
        pieces under 4: 4 of 6
        piece 3: 2.0 from point 5 to 99
        piece 5: 2.0 from point 10 to 18
        piece 6: 3.0 from point 10 to 31
        piece 1: 3.1 from point 16 to 90

        """,
      stderr: area_warning(3450, 3456),
    }
  })
}

test "with no necks under the limit, the exit is 0" with scenarios {
  with_tool(() => {
    expect necks_of(knobbed_pair, "--under 3")
      == CommandResult { stdout: "narrowest neck: 3.0 on piece 2\npieces under 3: 0 of 2\n" }
    expect necks_of("jigsaw/1 5 5\n", "--under 1000000") == CommandResult {
      stdout: "narrowest neck: none\npieces under 1000000: 0 of 0\n",
      stderr: area_warning(0, 25),
    }
  })
}

test "necks says when pieces are missing, and still reports on the rest" with scenarios {
  with_tool(() => {
    expect run_command("cut 8 5 p --seed 7").exit_code == 0
    missing = necks_of(saved("p").lines()[..12].join("\n"), "--under 2")
    expect missing.exit_code == 0 and missing.stdout.ends_with("\npieces under 2: 0 of 11\n")
    expect missing.stderr == "jigsaw: the pieces' areas add up to 24799, but the board's is 92160\n"

    expect necks_of(knobbed_pair.lines()[..2].join("\n"), "--under 4") == CommandResult {
      stdout: "narrowest neck: none\npieces under 4: 0 of 1\n",
      stderr: "jigsaw: the pieces' areas add up to 549, but the board's is 1152\n",
    }
  })
}

type Copies = Int where 0 <= it <= 2

test "necks warns just if the pieces' areas don't add up to the board's" (
  copies: [Copies; 3],
  seed: u32,
) with scenarios {
  flags = each("", "--under 1", "--under 32", "--under 32 --svg out")
  with_tool(() => {
    expect run_command("cut 3 1 p --size 32 --seed {seed}").exit_code == 0
    whole = saved("p")
    (lines, outlines) = (whole.lines(), plain_puzzle.decode(whole).outlines)
    var text = "{lines[0]}\n", area = 0
    for piece, count in copies {
      text.add("{lines[piece + 1]}\n".repeat(count))
      area += count * plain.area(unpack(outlines[piece]))
    }

    warning = area_warning(area, 3072)
    undrawn = "jigsaw: the puzzle isn't solved, so nothing is drawn\n"
    expect necks_of(text, flags).stderr
      == warning.repeat(Int(area != 3072))
        + undrawn.repeat(Int(flags.contains("--svg") and copies != [1, 1, 1]))
  })
}

test "nothing is measured if an outline is flawed" with scenarios {
  text = knobbed_pair.replace("114 1695", "113 1695").replace("a5 0000000f", "a5 00000003")
  with_tool(() => {
    expect necks_of(text, "--under 4") == CommandResult {
      exit_code: 1,
      stdout: "not measured\npiece 2: its outline doesn't close\n",
    }
  })
}

test "necks refuses a bad argument" with scenarios {
  flags = each("--under 0", "--under 1000001", "--under 2.5", "--svg out")
  with_tool(() => {
    refusal = necks_of(knobbed_pair, flags)
    expect refusal.exit_code == 2 and refusal.stdout == "" and refusal.stderr.contains("--under")
  })
}

test "necks refuses a bad file as solve does" with scenarios {
  with_tool(() => {
    expect necks_of(knobbed_pair[..40]) == solve_text(knobbed_pair[..40])
    expect run_command("necks x") == run_command("solve x")
  })
}

test "blank lines at the end of a file are ignored" with scenarios {
  with_tool(() => {
    expect solve_text("{knobbed_pair}\n") == CommandResult {
      stdout: "solved: 2 pieces on a board of 24 by 48\nareas: 549 to 603, and 1152 in all\n",
    }

    expect necks_of("{knobbed_pair}\r\n \t\n\n  ", "--under 4") == CommandResult {
      exit_code: 1,
      stdout: """
        narrowest neck: 3.0 on piece 2
        pieces under 4: 1 of 2
        piece 2: 3.0 from point 10 to 31

        """,
    }
  })
}

test "a blank line with a piece after it is refused" with scenarios {
  with_tool(() => {
    expect solve_text("{knobbed_pair}\n\n{knobbed_pair.lines()[2]}\n") == CommandResult {
      exit_code: 2,
      stderr: "jigsaw: line 4: it's blank, which is only allowed at the end of the file\n",
    }
  })
}

test "with no necks to mark, the drawing is solve's" with scenarios {
  with_tool(() => {
    expect necks_of(knobbed_pair, "--under 3 --svg out")
      == CommandResult { stdout: "narrowest neck: 3.0 on piece 2\npieces under 3: 0 of 2\n" }
    expect run_command("solve in --svg solved").exit_code == 0
    expect saved("out") == saved("solved")
  })
}

fn attribute(element: Str, name: Str) -> F64 {
  (_, some(rest)) = element.cut_text(" {name}='") else panic("no such attribute")
  rest.cut('\'').0.to_float() else panic("not a number")
}

test "each listed neck gets a line and a ring, where its piece lies" with scenarios {
  with_tool(() => {
    expect run_command("cut 4 3 in --seed 1").exit_code == 0
    expect run_command("solve in --svg solved").exit_code == 0
    printed = run_command("necks in --under 7 --svg out")
    expect printed == run_command("necks in --under 7")

    (solved, drawing) = (saved("solved"), saved("out"))
    added = drawing.strip_prefix(solved.trim_suffix("</svg>\n")) else panic("not solve's drawing")
    (listed, marks) = (printed.stdout.lines(), added.lines())
    expect listed.size > 5 and marks[2 * (listed.size - 2)..] == ["</svg>"]
    for at, entry in listed[2..] {
      words = entry.words().list()
      laid = laid_as_drawn(solved.lines()[number(words[1].trim_suffix(":"))])
      points = plain.points(laid.steps, laid.start)
      ((x1, y1), (x2, y2)) = (points[number(words[5])], points[number(words[7])])
      expect marks[2 * at] == "<line x1='{x1}' y1='{y1}' x2='{x2}' y2='{y2}' stroke='red'/>"

      ring = marks[2 * at + 1]
      expect ring.starts_with("<circle ") and ring.contains("fill='none' stroke='red'")
      for (x, y) in [(x1, y1), (x2, y2)] {
        distance = (F64(x) - attribute(ring, "cx")).hypot(F64(y) - attribute(ring, "cy"))
        expect distance < attribute(ring, "r") - attribute(ring, "stroke-width") < 24.0
      }
    }
  })
}

type Length = Int where 2 <= it <= 120
type SmallSpan = Int where 32 <= it <= 70

test "a ring grows with the board, until its stroke is a tenth of a piece" (
  length: Length,
  size: SmallSpan,
  is_upright: Bool,
  seed: u32,
) with scenarios {
  grid = if is_upright { "2 {length}" } else { "{length} 2" }
  with_tool(() => {
    expect run_command("cut {grid} in --size {size} --seed {seed}").exit_code == 0
    printed = run_command("necks in --under {size} --svg out").stdout
    drawing = saved("out")
    rings = drawing.lines().filter(line => line.starts_with("<circle "))
    listed = printed.lines()
    expect rings.size > 0 and rings.size == listed.size - 2

    outline_stroke = attribute(drawing.lines()[0], "stroke-width")
    board_stroke = max(F64(length * size / 400), outline_stroke)
    for at, ring in rings {
      width = F64(number(listed[at + 2].words().list()[2].cut('.').0))
      (radius, stroke) = (attribute(ring, "r"), attribute(ring, "stroke-width"))

      // However long the board is, a ring reaches less than half a piece beyond its neck.
      expect radius + stroke / 2.0 - width < F64(size) / 2.0
      expect stroke == min(board_stroke, F64(size / 10)) and radius == width + 4.0 * stroke
    }
  })
}

test "a puzzle that isn't solved is measured, but not drawn" with scenarios {
  with_tool(() => {
    expect necks_of(neckless_pieces, "--under 2 --svg out") == CommandResult {
      exit_code: 1,
      stdout: "narrowest neck: none\npieces under 2: 0 of 2\n",
      stderr: area_warning(1153, 1152) + "jigsaw: the puzzle isn't solved, so nothing is drawn\n",
    }

    expect read_file("out") is none
  })
}

test "necks draws nothing of a flawed puzzle, or over the puzzle's own file" with scenarios {
  with_tool(() => {
    expect necks_of("{knobbed_pair}1 0000000000000000\n", "--under 4 --svg out") == CommandResult {
      exit_code: 1,
      stdout: "not measured\npiece 3: its outline doesn't close\n",
    }

    expect read_file("out") is none

    expect necks_of(knobbed_pair, "--under 4 --svg ./in")
      == CommandResult { exit_code: 2, stderr: "jigsaw: --svg would overwrite the puzzle\n" }
    expect saved("in") == knobbed_pair
  })
}

test "a single piece has no neck to widen" with scenarios {
  with_tool(() => {
    expect run_command("cut 1 1 one --size 50 --neck 5 --seed 1") == CommandResult {
      stdout: "cut: 1 piece from a board of 50 by 50, with seed 1\noutlines: about 200 steps each\n",
    }

    expect run_command("necks one --under 5")
      == CommandResult { stdout: "narrowest neck: none\npieces under 5: 0 of 1\n" }
  })
}

test "--neck leaves out the narrow necks that a seed would give, and repeats" with scenarios {
  with_tool(() => {
    expect run_command("cut 4 3 fragile --size 50 --seed 1").exit_code == 0
    expect run_command("necks fragile --under 5").exit_code == 1

    for name in ["first", "second"] {
      expect run_command("cut 4 3 {name} --size 50 --seed 1 --neck 5").exit_code == 0
    }

    expect run_command("necks first --under 5").exit_code == 0
    expect saved("first") == saved("second")
  })
}

test "a --neck that's out of range is refused, with its range" with scenarios {
  neck = each("5", "0", "-1", "2.5", "wide", "99999999999999999999")
  with_tool(() => {
    expect run_command("cut 8 5 out --size 49 --neck {neck} --seed 1") == CommandResult {
      exit_code: 2,
      stderr: "jigsaw: --neck must be a whole number from 1 to 4, a tenth of the size (see --help)\n",
    }

    expect read_file("out") is none
  })
}

test "a classic cut is solved and measured" with scenarios {
  with_tool(() => {
    expect run_command("cut 8 4 p --seed 7 --classic") == CommandResult {
      stdout: "cut: 32 pieces from a board of 384 by 192, with seed 7\noutlines: about 354 steps each\n",
    }

    expect run_command("solve p") == CommandResult {
      stdout: "solved: 32 pieces on a board of 384 by 192\nareas: 2114 to 2436, and 73728 in all\n",
    }

    expect run_command("necks p --under 3") == CommandResult {
      exit_code: 1,
      stdout: """
        narrowest neck: 1.4 on piece 11
        pieces under 3: 8 of 32
        piece 11: 1.4 from point 1 to 365
        piece 19: 1.4 from point 59 to 77
        piece 16: 2.0 from point 266 to 288
        piece 1: 2.2 from point 3 to 338
        piece 3: 2.2 from point 74 to 87
        piece 26: 2.2 from point 131 to 140
        piece 9: 2.8 from point 219 to 233
        piece 20: 2.8 from point 44 to 58

        """,
    }
  })
}

test "--classic works on one column of large pieces" with scenarios {
  with_tool(() => {
    expect run_command("cut 1 3 p --size 300 --seed 2 --classic") == CommandResult {
      stdout: "cut: 3 pieces from a board of 300 by 900, with seed 2\noutlines: about 1604 steps each\n",
    }

    expect run_command("solve p --places") == CommandResult {
      stdout: """
        solved: 3 pieces on a board of 300 by 900
        areas: 87176 to 94423, and 270000 in all
        piece 1: turn 0, start at 124,233
        piece 2: turn 0, start at 175,307
        piece 3: turn 180, start at 207,583

        """,
    }
  })
}

test "--classic works with --neck" with scenarios {
  with_tool(() => {
    expect run_command("cut 4 4 p --size 60 --neck 6 --seed 4 --classic") == CommandResult {
      stdout: "cut: 16 pieces from a board of 240 by 240, with seed 4\noutlines: about 423 steps each\n",
    }

    expect run_command("necks p --under 7") == CommandResult {
      exit_code: 1,
      stdout: """
        narrowest neck: 6.0 on piece 8
        pieces under 7: 2 of 16
        piece 8: 6.0 from point 75 to 129
        piece 15: 6.0 from point 266 to 318

        """,
    }
  })
}

test "--classic makes no difference to a single piece" with scenarios {
  with_tool(() => {
    expect run_command("cut 1 1 p --seed 1 --classic") == CommandResult {
      stdout: "cut: 1 piece from a board of 48 by 48, with seed 1\noutlines: about 192 steps each\n",
    }

    expect run_command("cut 1 1 usual --seed 1").exit_code == 0
    expect saved("p") == saved("usual")
  })
}

test "--classic is in the help, and takes no value" with scenarios {
  with_tool(() => {
    expect run_command("cut --help").stdout.contains("--classic  make knobs and sockets alternate")
    expect run_command("cut 2 2 out --classic=yes").exit_code == 2
    expect read_file("out") is none
  })
}
