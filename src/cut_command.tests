// Tests of `jigsaw cut`: first alone, then with --neck, and then with --classic.
import server/scenarios { CommandResult, check_all_or_nothing, read_file, run_command }
import ./main { saved, with_tool }
import ./plain_puzzle

test "a single piece is the whole board" with scenarios {
  with_tool(() => {
    expect run_command("cut 1 1 one --size 32 --seed 5") == CommandResult {
      stdout: "cut: 1 piece from a board of 32 by 32, with seed 5\noutlines: about 128 steps each\n",
    }

    expect saved("one").starts_with("jigsaw/1 32 32\n128 ")
  })
}

test "what's cut is solved" with scenarios {
  with_tool(() => {
    expect run_command("cut 3 2 out --seed 1").exit_code == 0
    expect run_command("solve out").stdout.starts_with("solved: 6 pieces on a board of 144 by 96\n")
  })
}

test "the seed that a cut reports repeats it" with scenarios {
  with_tool(() => {
    seed = run_command("cut 3 2 first").stdout.lines()[0].words().last() else panic("no seed")
    expect run_command("cut 3 2 second --seed {seed}").exit_code == 0
    expect saved("first") == saved("second")
    expect plain_puzzle.decode(saved("first")).outlines.size == 6
  })
}

test "cuts that aren't given a seed differ" with scenarios {
  with_tool(() => {
    for name in ["first", "second"] { expect run_command("cut 3 2 {name}").exit_code == 0 }
    expect saved("first") != saved("second")
  })
}

test "a cut that's out of range is refused" with scenarios {
  arguments = each(
    "0 2 out",
    "2 -1 out",
    "2 2 out --size 31",
    "2 2 out --size 1000001",
    "44739243 1 out",
    "2 2",
  )
  with_tool(() => {
    expect run_command("cut {arguments}").exit_code == 2
    expect read_file("out") is none
  })
}

test "a cut that can't be saved isn't reported" with scenarios {
  with_tool(() => {
    expect run_command("cut 1 1 no/such")
      == CommandResult { exit_code: 2, stderr: "jigsaw: \"no/such\": no such file or folder\n" }
  })
}

test "whatever fails, a file holds what it had or the whole puzzle" with scenarios {
  with_tool(() => check_all_or_nothing("cut 2 1 old --seed 1"))
}

test "a single piece has no neck to widen" with scenarios {
  with_tool(() => {
    expect run_command("cut 1 1 one --size 50 --neck 5 --seed 1") == CommandResult {
      stdout: "cut: 1 piece from a board of 50 by 50, with seed 1\noutlines: about 200 steps each\n",
    }

    expect run_command("necks one --under 5")
      == CommandResult { stdout: "narrowest neck: none\npieces under 5: 0 of 1\n" }
  })
}

test "--neck leaves out the narrow necks that a seed would give, and repeats" with scenarios {
  with_tool(() => {
    expect run_command("cut 4 3 fragile --size 50 --seed 1").exit_code == 0
    expect run_command("necks fragile --under 5").exit_code == 1

    for name in ["first", "second"] {
      expect run_command("cut 4 3 {name} --size 50 --seed 1 --neck 5").exit_code == 0
    }

    expect run_command("necks first --under 5").exit_code == 0
    expect saved("first") == saved("second")
  })
}

test "a --neck that's out of range is refused, with its range" with scenarios {
  neck = each("5", "0", "-1", "2.5", "wide", "99999999999999999999")
  with_tool(() => {
    expect run_command("cut 8 5 out --size 49 --neck {neck} --seed 1") == CommandResult {
      exit_code: 2,
      stderr: "jigsaw: --neck must be a whole number from 1 to 4, a tenth of the size (see --help)\n",
    }

    expect read_file("out") is none
  })
}

test "a classic cut is solved and measured" with scenarios {
  with_tool(() => {
    expect run_command("cut 8 4 p --seed 7 --classic") == CommandResult {
      stdout: "cut: 32 pieces from a board of 384 by 192, with seed 7\noutlines: about 354 steps each\n",
    }

    expect run_command("solve p") == CommandResult {
      stdout: "solved: 32 pieces on a board of 384 by 192\nareas: 2114 to 2436, and 73728 in all\n",
    }

    expect run_command("necks p --under 3") == CommandResult {
      exit_code: 1,
      stdout: """
        narrowest neck: 1.4 on piece 11
        pieces under 3: 8 of 32
        piece 11: 1.4 from point 1 to 365
        piece 19: 1.4 from point 59 to 77
        piece 16: 2.0 from point 266 to 288
        piece 1: 2.2 from point 3 to 338
        piece 3: 2.2 from point 74 to 87
        piece 26: 2.2 from point 131 to 140
        piece 9: 2.8 from point 219 to 233
        piece 20: 2.8 from point 44 to 58

        """,
    }
  })
}

test "--classic works on one column of large pieces" with scenarios {
  with_tool(() => {
    expect run_command("cut 1 3 p --size 300 --seed 2 --classic") == CommandResult {
      stdout: "cut: 3 pieces from a board of 300 by 900, with seed 2\noutlines: about 1604 steps each\n",
    }

    expect run_command("solve p --places") == CommandResult {
      stdout: """
        solved: 3 pieces on a board of 300 by 900
        areas: 87176 to 94423, and 270000 in all
        piece 1: turn 0, start at 124,233
        piece 2: turn 0, start at 175,307
        piece 3: turn 180, start at 207,583

        """,
    }
  })
}

test "--classic works with --neck" with scenarios {
  with_tool(() => {
    expect run_command("cut 4 4 p --size 60 --neck 6 --seed 4 --classic") == CommandResult {
      stdout: "cut: 16 pieces from a board of 240 by 240, with seed 4\noutlines: about 423 steps each\n",
    }

    expect run_command("necks p --under 7") == CommandResult {
      exit_code: 1,
      stdout: """
        narrowest neck: 6.0 on piece 8
        pieces under 7: 2 of 16
        piece 8: 6.0 from point 75 to 129
        piece 15: 6.0 from point 266 to 318

        """,
    }
  })
}

test "--classic makes no difference to a single piece" with scenarios {
  with_tool(() => {
    expect run_command("cut 1 1 p --seed 1 --classic") == CommandResult {
      stdout: "cut: 1 piece from a board of 48 by 48, with seed 1\noutlines: about 192 steps each\n",
    }

    expect run_command("cut 1 1 usual --seed 1").exit_code == 0
    expect saved("p") == saved("usual")
  })
}

test "--classic is in the help, and takes no value" with scenarios {
  with_tool(() => {
    expect run_command("cut --help").stdout.contains("--classic  make knobs and sockets alternate")
    expect run_command("cut 2 2 out --classic=yes").exit_code == 2
    expect read_file("out") is none
  })
}
