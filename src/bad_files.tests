// Tests of what `solve` and `necks` do with a file that's missing, damaged or has blank lines.
import server/scenarios { CommandResult, run_command, write_file }
import ./main { first_piece, knobbed_pair, necks_of, solve_text, with_tool }

test "a file that can't be read exits with 2" with scenarios {
  with_tool(() => {
    expect solve_text("jigsaw/1 20 10\n{first_piece[..25]}")
      == CommandResult { exit_code: 2, stderr: "jigsaw: line 2: expected words of 16 hex digits\n" }
    expect run_command("solve x")
      == CommandResult { exit_code: 2, stderr: "jigsaw: \"x\": no such file or folder\n" }
  })
}

test "a file that isn't text says so, even if a line before that is bad" with scenarios {
  with_tool(() => {
    write_file("in", concat(["jigsaw/1 20 10\nbad\n", [u8(0xff)]]))
    expect run_command("solve in")
      == CommandResult { exit_code: 2, stderr: "jigsaw: \"in\": it isn't UTF-8 text\n" }
  })
}

test "necks refuses a bad file as solve does" with scenarios {
  with_tool(() => {
    expect necks_of(knobbed_pair[..40]) == solve_text(knobbed_pair[..40])
    expect run_command("necks x") == run_command("solve x")
  })
}

test "blank lines at the end of a file are ignored" with scenarios {
  with_tool(() => {
    expect solve_text("{knobbed_pair}\n") == CommandResult {
      stdout: "solved: 2 pieces on a board of 24 by 48\nareas: 549 to 603, and 1152 in all\n",
    }

    expect necks_of("{knobbed_pair}\r\n \t\n\n  ", "--under 4") == CommandResult {
      exit_code: 1,
      stdout: """
        narrowest neck: 3.0 on piece 2
        pieces under 4: 1 of 2
        piece 2: 3.0 from point 10 to 31

        """,
    }
  })
}

test "a blank line with a piece after it is refused" with scenarios {
  with_tool(() => {
    expect solve_text("{knobbed_pair}\n\n{knobbed_pair.lines()[2]}\n") == CommandResult {
      exit_code: 2,
      stderr: "jigsaw: line 4: it's blank, which is only allowed at the end of the file\n",
    }
  })
}
