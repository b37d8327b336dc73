// Tests of `jigsaw solve`: its report, and then its drawing.
import server/scenarios { CommandResult, read_file, run_command }
import ./main {
  first_piece, knobbed_pair, laid_as_drawn, number, saved, second_piece, solve_text, with_tool,
}
import ./plain { Laid, unpack }
import ./plain_puzzle
import ./word { Step }

test "a solved puzzle says where its pieces go" with scenarios {
  with_tool(() => {
    expect solve_text("jigsaw/1 20 10\n{first_piece}{second_piece}", "--places") == CommandResult {
      stdout: """
        solved: 2 pieces on a board of 20 by 10
        areas: 99 to 101, and 200 in all
        piece 1: turn 0, start at 0,0
        piece 2: turn 180, start at 10,0

        """,
    }
  })
}

test "a board may be given either way up, in a file that's spaced and spelled loosely"
    with scenarios {
  lines = knobbed_pair.lines()
  text = "jigsaw/1 48 24\r\n{lines[1].upper_ascii()}\r\n{lines[2].replace(" ", "\t")}"
  with_tool(() => {
    expect solve_text(text, "--places") == CommandResult {
      stdout: """
        solved: 2 pieces on a board of 48 by 24
        areas: 549 to 603, and 1152 in all
        piece 1: turn 90, start at 48,0
        piece 2: turn 90, start at 24,0

        """,
    }
  })
}

test "a puzzle with a missing piece exits with 1" with scenarios {
  with_tool(() => {
    expect solve_text("jigsaw/1 20 10\n{first_piece}", "--places") == CommandResult {
      exit_code: 1,
      stdout: """
        not solved
        the pieces' areas add up to 101, but the board's is 200
        piece 1: an edge has no mate

        """,
    }

    expect solve_text("jigsaw/1 24 48\n{knobbed_pair.lines()[2]}\n", "--places") == CommandResult {
      exit_code: 1,
      stdout: """
        not solved
        the pieces' areas add up to 603, but the board's is 1152
        piece 1: an edge has no mate

        """,
    }
  })
}

test "a piece that's there twice is named, though it's turned and starts elsewhere" with scenarios {
  again = "114 50f01555abe95555 aaaaaaaaaaaa5555 0000ffffffffffff 0000000500000000\n"
  with_tool(() => {
    expect solve_text(knobbed_pair + again) == CommandResult {
      exit_code: 1,
      stdout: """
        not solved
        the pieces' areas add up to 1701, but the board's is 1152
        piece 3: an edge is the same as one on piece 1

        """,
    }
  })
}

test "each flawed outline is named, with its flaw" with scenarios {
  text = """
    jigsaw/1 24 48
    114 5555000000000000 c3eaaaaa55555555 fffaaaaa5056aaaf 0000000fffffffff
    116 16950003faf00000 5555555555500000 fffaaaaaaaaaaaa5 0000007fffffffff
    114 0000555555555555 000016950003faf0 aaaffffffffffff0 0000000aaaaaaaaa
    12 0000000000fea540

    """
  with_tool(() => {
    expect solve_text(text) == CommandResult {
      exit_code: 1,
      stdout: """
        not solved
        piece 2: its outline crosses or touches itself
        piece 3: its outline doesn't run clockwise around an area
        piece 4: its outline doesn't have four corners

        """,
    }
  })
}

test "a piece that nothing joins to the rest is named" with scenarios {
  square = "96 5555000000000000 aaaaaaaa55555555 ffffffffffffaaaa\n"
  with_tool(() => {
    expect solve_text(knobbed_pair.replace("24 48", "24 72") + square) == CommandResult {
      exit_code: 1,
      stdout: "not solved\npiece 3: nothing joins it to piece 1\n",
    }
  })
}

test "a solved puzzle is drawn with a path for each piece" with scenarios {
  with_tool(() => {
    expect solve_text("jigsaw/1 20 10\n{first_piece}{second_piece}", "--svg out").exit_code == 0
    expect saved("out") == """
      <svg xmlns='http://www.w3.org/2000/svg' viewBox='-1 -1 22 12' stroke='#332b25' stroke-width='1' stroke-linejoin='round'>
      <path fill='#f2c48d' d='M0 0h10v4h1v1h-1v5h-10v-10z'><title>piece 1</title></path>
      <path fill='#e8998d' d='M10 0h10v10h-10v-5h1v-1h-1v-4z'><title>piece 2</title></path>
      </svg>

      """
  })
}

test "nothing is drawn of an unsolved puzzle, or over the puzzle's own file" with scenarios {
  with_tool(() => {
    text = "jigsaw/1 20 10\n{first_piece}"
    expect solve_text(text, "--svg out").exit_code == 1
    expect read_file("out") is none

    expect solve_text(text + second_piece, "--svg ./in")
      == CommandResult { exit_code: 2, stderr: "jigsaw: --svg would overwrite the puzzle\n" }
    expect saved("in") == text + second_piece
  })
}

// Does as a line of --places says.
fn laid_as_listed(line: Str, outline: [Step]) -> Laid {
  spaced = line.replace(",", " ")
  words = spaced.words().list()
  ["piece", _, "turn", degrees, "start", "at", x, y] = words else panic("not a place")
  Laid { start: (number(x), number(y)), steps: plain.turned(outline, number(degrees) / 90) }
}

test "the listed places cover the board, and the drawing shows the pieces there" with scenarios {
  (columns, rows, seed) = each((4, 3, 1), (3, 3, 2), (1, 9, 3))
  with_tool(() => {
    expect run_command("cut {columns} {rows} in --size 32 --seed {seed}").exit_code == 0
    outlines = plain_puzzle.decode(saved("in")).outlines
    printed = run_command("solve in --places --svg out").stdout
    places = printed.lines().filter(line => line.starts_with("piece "))
    listed = List.filled_by(places.size, at => laid_as_listed(places[at], unpack(outlines[at])))
    expect plain.covers_board(columns * 32, rows * 32, listed)

    drawing = saved("out")
    paths = drawing.lines().filter(line => line.starts_with("<path "))
    expect paths.map(line => laid_as_drawn(line)) == listed
  })
}
