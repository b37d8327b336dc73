// Tests of `jigsaw necks`: its report, its warning about areas, and then its drawing.
import server/scenarios { CommandResult, read_file, run_command }
import ./main { knobbed_pair, laid_as_drawn, necks_of, number, saved, with_tool }
import ./plain { unpack }
import ./plain_puzzle

// These don't go together, and nor do the next.
const odd_pieces = """
  jigsaw/1 72 48
  144 00003f3f15150000 aa55555555555500 555afffffff3faaa ffffaaaaaa565555 00000000ffffffff
  100 5500000050f00000 aaaaaa5555555555 ffffffffffaaaaaa 00000000000000ff
  102 aaaaaaa9555556a5 fffffffffffeaaaa 5554000000000003 0000000000000015
  102 50000003f1500000 aaaaa55555555555 fffffffffaaaaaaa 0000000000000fff
  102 5000000543f00000 aaaaa55555555555 fffffffffaaaaaaa 0000000000000fff
  114 16950003faf00000 5555555555500000 fffaaaaaaaaaaaa5 0000000fffffffff

  """

const neckless_pieces = """
  jigsaw/1 48 24
  100 5500000050f00000 aaaaaa5555555555 ffffffffffaaaaaa 00000000000000ff
  102 50000003f1500000 aaaaa55555555555 fffffffffaaaaaaa 0000000000000fff

  """

fn area_warning(pieces: Int, board: Int) -> Text {
  "jigsaw: the pieces' areas add up to {pieces}, but the board's is {board}\n"
}

test "the narrowest neck is named, if there is one" with scenarios {
  with_tool(() => {
    expect necks_of(knobbed_pair) == CommandResult { stdout: "narrowest neck: 3.0 on piece 2\n" }
    expect necks_of(neckless_pieces)
      == CommandResult { stdout: "narrowest neck: none\n", stderr: area_warning(1153, 1152) }
  })
}

test "necks under a limit are listed, and exit with 1" with scenarios {
  with_tool(() => {
    expect necks_of(odd_pieces, "--under 4") == CommandResult {
      exit_code: 1,
      stdout: """
        narrowest neck: 2.0 on piece 3
        pieces under 4: 4 of 6
        piece 3: 2.0 from point 5 to 99
        piece 5: 2.0 from point 10 to 18
        piece 6: 3.0 from point 10 to 31
        piece 1: 3.1 from point 16 to 90

        """,
      stderr: area_warning(3450, 3456),
    }
  })
}

test "with no necks under the limit, the exit is 0" with scenarios {
  with_tool(() => {
    expect necks_of(knobbed_pair, "--under 3")
      == CommandResult { stdout: "narrowest neck: 3.0 on piece 2\npieces under 3: 0 of 2\n" }
    expect necks_of("jigsaw/1 5 5\n", "--under 1000000") == CommandResult {
      stdout: "narrowest neck: none\npieces under 1000000: 0 of 0\n",
      stderr: area_warning(0, 25),
    }
  })
}

test "nothing is measured if an outline is flawed" with scenarios {
  text = knobbed_pair.replace("114 1695", "113 1695").replace("a5 0000000f", "a5 00000003")
  with_tool(() => {
    expect necks_of(text, "--under 4") == CommandResult {
      exit_code: 1,
      stdout: "not measured\npiece 2: its outline doesn't close\n",
    }
  })
}

test "necks refuses a bad argument" with scenarios {
  flags = each("--under 0", "--under 1000001", "--under 2.5", "--svg out")
  with_tool(() => {
    refusal = necks_of(knobbed_pair, flags)
    expect refusal.exit_code == 2 and refusal.stdout == "" and refusal.stderr.contains("--under")
    expect read_file("out") is none and saved("in") == knobbed_pair
  })
}

test "necks says when pieces are missing, and still reports on the rest" with scenarios {
  with_tool(() => {
    expect run_command("cut 8 5 p --seed 7").exit_code == 0
    missing = necks_of(saved("p").lines()[..12].join("\n"), "--under 2")
    expect missing.exit_code == 0 and missing.stdout.ends_with("\npieces under 2: 0 of 11\n")
    expect missing.stderr == "jigsaw: the pieces' areas add up to 24799, but the board's is 92160\n"

    expect necks_of(knobbed_pair.lines()[..2].join("\n"), "--under 4") == CommandResult {
      stdout: "narrowest neck: none\npieces under 4: 0 of 1\n",
      stderr: "jigsaw: the pieces' areas add up to 549, but the board's is 1152\n",
    }
  })
}

test "necks warns of an extra piece, and measures it too" with scenarios {
  extra = "114 aaaaa555556bea55 fffffffffaaaaaaa 5000000000000fff 0000000540f05555"
  with_tool(() => {
    expect necks_of(knobbed_pair.replace("24 48\n", "24 48\n{extra}\n"), "--under 4")
      == CommandResult {
        exit_code: 1,
        stdout: """
          narrowest neck: 3.0 on piece 1
          pieces under 4: 2 of 3
          piece 1: 3.0 from point 9 to 106
          piece 3: 3.0 from point 10 to 31

          """,
        stderr: area_warning(1755, 1152),
      }
  })
}

type Copies = Int where 0 <= it <= 2

test "necks warns just if the pieces' areas don't add up to the board's" (
  copies: [Copies; 3],
  seed: u32,
) with scenarios {
  flags = each("", "--under 1", "--under 32", "--under 32 --svg out")
  with_tool(() => {
    expect run_command("cut 3 1 p --size 32 --seed {seed}").exit_code == 0
    whole = saved("p")
    (lines, outlines) = (whole.lines(), plain_puzzle.decode(whole).outlines)
    var text = "{lines[0]}\n", area = 0
    for piece, count in copies {
      text.add("{lines[piece + 1]}\n".repeat(count))
      area += count * plain.area(unpack(outlines[piece]))
    }

    warning = area_warning(area, 3072)
    undrawn = "jigsaw: the puzzle isn't solved, so nothing is drawn\n"
    expect necks_of(text, flags).stderr
      == warning.repeat(Int(area != 3072))
        + undrawn.repeat(Int(flags.contains("--svg") and copies != [1, 1, 1]))
  })
}

test "with no necks to mark, the drawing is solve's" with scenarios {
  with_tool(() => {
    expect necks_of(knobbed_pair, "--under 3 --svg out")
      == CommandResult { stdout: "narrowest neck: 3.0 on piece 2\npieces under 3: 0 of 2\n" }
    expect run_command("solve in --svg solved").exit_code == 0
    expect saved("out") == saved("solved")
  })
}

fn attribute(element: Str, name: Str) -> F64 {
  (_, some(rest)) = element.cut_text(" {name}='") else panic("no such attribute")
  rest.cut('\'').0.to_float() else panic("not a number")
}

test "each listed neck gets a line and a ring, where its piece lies" with scenarios {
  with_tool(() => {
    expect run_command("cut 4 3 in --seed 1").exit_code == 0
    expect run_command("solve in --svg solved").exit_code == 0
    printed = run_command("necks in --under 7 --svg out")
    expect printed == run_command("necks in --under 7")

    (solved, drawing) = (saved("solved"), saved("out"))
    added = drawing.strip_prefix(solved.trim_suffix("</svg>\n")) else panic("not solve's drawing")
    (listed, marks) = (printed.stdout.lines(), added.lines())
    expect listed.size > 5 and marks[2 * (listed.size - 2)..] == ["</svg>"]
    for at, entry in listed[2..] {
      words = entry.words().list()
      laid = laid_as_drawn(solved.lines()[number(words[1].trim_suffix(":"))])
      points = plain.points(laid.steps, laid.start)
      ((x1, y1), (x2, y2)) = (points[number(words[5])], points[number(words[7])])
      expect marks[2 * at] == "<line x1='{x1}' y1='{y1}' x2='{x2}' y2='{y2}' stroke='red'/>"

      ring = marks[2 * at + 1]
      expect ring.starts_with("<circle ") and ring.contains("fill='none' stroke='red'")
      for (x, y) in [(x1, y1), (x2, y2)] {
        distance = (F64(x) - attribute(ring, "cx")).hypot(F64(y) - attribute(ring, "cy"))
        expect distance < attribute(ring, "r") - attribute(ring, "stroke-width") < 24.0
      }
    }
  })
}

type Length = Int where 2 <= it <= 120
type SmallSpan = Int where 32 <= it <= 70

test "a ring grows with the board, until its stroke is a tenth of a piece" (
  length: Length,
  size: SmallSpan,
  is_upright: Bool,
  seed: u32,
) with scenarios {
  grid = if is_upright { "2 {length}" } else { "{length} 2" }
  with_tool(() => {
    expect run_command("cut {grid} in --size {size} --seed {seed}").exit_code == 0
    printed = run_command("necks in --under {size} --svg out").stdout
    drawing = saved("out")
    rings = drawing.lines().filter(line => line.starts_with("<circle "))
    listed = printed.lines()
    expect rings.size > 0 and rings.size == listed.size - 2

    outline_stroke = attribute(drawing.lines()[0], "stroke-width")
    board_stroke = max(F64(length * size / 400), outline_stroke)
    for at, ring in rings {
      width = F64(number(listed[at + 2].words().list()[2].cut('.').0))
      (radius, stroke) = (attribute(ring, "r"), attribute(ring, "stroke-width"))

      // However long the board is, a ring reaches less than half a piece beyond its neck.
      expect radius + stroke / 2.0 - width < F64(size) / 2.0
      expect stroke == min(board_stroke, F64(size / 10)) and radius == width + 4.0 * stroke
    }
  })
}

test "a puzzle that isn't solved is measured, but not drawn" with scenarios {
  with_tool(() => {
    expect necks_of(neckless_pieces, "--under 2 --svg out") == CommandResult {
      exit_code: 1,
      stdout: "narrowest neck: none\npieces under 2: 0 of 2\n",
      stderr: area_warning(1153, 1152) + "jigsaw: the puzzle isn't solved, so nothing is drawn\n",
    }

    expect read_file("out") is none
  })
}

test "necks draws nothing of a flawed puzzle, or over the puzzle's own file" with scenarios {
  with_tool(() => {
    expect necks_of("{knobbed_pair}1 0000000000000000\n", "--under 4 --svg out") == CommandResult {
      exit_code: 1,
      stdout: "not measured\npiece 3: its outline doesn't close\n",
    }

    expect read_file("out") is none

    expect necks_of(knobbed_pair, "--under 4 --svg ./in")
      == CommandResult { exit_code: 2, stderr: "jigsaw: --svg would overwrite the puzzle\n" }
    expect saved("in") == knobbed_pair
  })
}

test "necks prints no report if its drawing can't be saved" with scenarios {
  with_tool(() => {
    expect necks_of(knobbed_pair, "--under 4 --svg no/such")
      == CommandResult { exit_code: 2, stderr: "jigsaw: \"no/such\": no such file or folder\n" }
  })
}
