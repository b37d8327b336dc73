// Runs the real main on a simulated machine. The tests that use these helpers are in
// *_command.tests and bad_files.tests.
import server/scenarios { CommandResult, read_file, run_command, start_command, write_file }
import ./plain { Laid }
import ./word { Step }

pub fn with_tool(scene: fn()) {
  scenarios.run(main, autostart: false, files: [("old", "old\n")], scene)
}

pub fn saved(name: Str) -> Text { read_file(name) else panic("the file wasn't saved") }

pub fn solve_text(text: Str, flags: Str = "") -> CommandResult {
  write_file("in", text)
  run_command("solve in {flags}")
}

pub fn necks_of(text: Str, flags: Str = "") -> CommandResult {
  write_file("in", text)
  run_command("necks in {flags}")
}

// A board of 20 by 10 in two pieces, with a knob of one square between them. The second is upside
// down.
pub const first_piece = "42 aaaaa55645500000 00000000000fffff\n"
pub const second_piece = "42 500000fffffaaaaa 0000000000055195\n"

// Two pieces that go together.
pub const knobbed_pair = """
  jigsaw/1 24 48
  114 5555000000000000 c3eaaaaa55555555 fffaaaaa5056aaaf 0000000fffffffff
  114 16950003faf00000 5555555555500000 fffaaaaaaaaaaaa5 0000000fffffffff

  """

pub fn number(text: Str) -> Int { text.to_int() else panic("not a number") }

// Follows one of a drawing's paths.
pub fn laid_as_drawn(line: Str) -> Laid {
  (_, some(rest)) = line.cut_text("d='M") else panic("not a path")
  spaced = rest.cut('z').0.replace("h", " h ").replace("v", " v ")
  words = spaced.words().list()
  var steps = List<Step>()
  for command in words[2..].chunks(2) {
    distance = number(command[1])
    forward: Step = if command[0] == "h" { word.east } else { word.south }
    steps.grow_by(distance.abs(), if distance > 0 { forward } else { word.opposite(forward) })
  }

  Laid { start: (number(words[0]), number(words[1])), steps }
}

test "a reader that goes away ends the tool with 141" with scenarios {
  with_tool(() => {
    process = start_command("cut 1 1 out")
    process.close_output()
    expect process.wait_for_exit(1m) == 141
  })
}
