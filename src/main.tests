// These tests run the real main on a simulated machine.
import server/scenarios { CommandResult, check_all_or_nothing, read_file, run_command }

fn with_tool(scene: fn()) {
  scenarios.run(main, autostart: false, files: [("old", "old\n")], scene)
}

fn saved(name: Str) -> Text { read_file(name) else panic("the file wasn't saved") }

test "a single piece is the whole board" with scenarios {
  with_tool(() => {
    expect run_command("cut 1 1 one --size 32 --seed 5") == CommandResult {
      stdout: "cut: 1 piece from a board of 32 by 32, with seed 5\noutlines: 128 steps, about 128 each\n",
    }

    expect saved("one").starts_with("jigsaw/1 32 32\n128 ")
  })
}

test "the seed that a cut reports repeats it" with scenarios {
  with_tool(() => {
    seed = run_command("cut 3 2 first").stdout.lines()[0].words().last() else panic("no seed")
    expect run_command("cut 3 2 second --seed {seed}").exit_code == 0
    expect saved("first") == saved("second")
    expect puzzle.decode(saved("first")).outlines.size == 6
  })
}

test "a cut that's out of range is refused" with scenarios {
  arguments = each(
    "0 2 out",
    "2 -1 out",
    "2 2 out --size 31",
    "2 2 out --size 1000001",
    "44739243 1 out",
    "2 2",
  )
  with_tool(() => {
    expect run_command("cut {arguments}").exit_code == 2
    expect read_file("out") is none
  })
}

test "a cut that can't be saved isn't reported" with scenarios {
  with_tool(() => {
    expect run_command("cut 1 1 no/such")
      == CommandResult { exit_code: 2, stderr: "jigsaw: \"no/such\": no such file or folder\n" }
  })
}

test "whatever fails, a file holds what it had or the whole puzzle" with scenarios {
  with_tool(() => check_all_or_nothing("cut 2 1 old --seed 1"))
}
