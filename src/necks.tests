import ./grid { Grid }
import ./plain { chain_of, pack, unpack }
import ./plain_necks
import ./whole { cut_whole }

fn rectangle(width: Int, height: Int) -> Chain {
  chain_of("E".repeat(width) + "S".repeat(height) + "W".repeat(width) + "N".repeat(height))
}

test "the way round has to be at least four times the width" {
  expect narrowest(rectangle(6, 2), 100) == Neck { first: 3, second: 11, width_squared: 4 }
  expect narrowest(rectangle(5, 2), 100) is none
}

test "a neck that's as wide as the limit isn't under it" {
  expect narrowest(rectangle(6, 2), 2) is none
  expect narrowest(rectangle(6, 2), 3) is not none
}

test "a socket's mouth isn't a neck" {
  expect narrowest(chain_of("EEEEESSENNEEEEESSSSSSSSSSSWWWWWWWWWWWNNNNNNNNNNN"), 100) is none
}

test "a block is ruled out if a socket lies across all of its lines" {
  // This is 60 by 40, with a socket that's 10 wide and 30 deep in the middle of its top.
  runs = [("E", 25), ("S", 30), ("E", 10), ("N", 30), ("E", 25), ("S", 40), ("W", 60), ("N", 40)]
  contour = Contour.of(chain_of(runs.map(((step, count)) => step.repeat(count)).join("")))

  // These go from 10 to 20 steps down its left side, to its right side.
  left = Run { low: 240, high: 250 }
  expect is_crossed(contour, Block.of(contour, Run { low: 130, high: 135 }, left))

  // The lowest of these pass under the socket.
  low_left = Run { low: 222, high: 250 }
  expect not is_crossed(contour, Block.of(contour, Run { low: 130, high: 158 }, low_left))
}

test "an odd shape's neck is what trying every pair gives" (dents: u8, limit: u8, seed: Int) {
  steps = plain_necks.random_outline(dents % 100, seed)
  expected = plain_necks.narrowest(steps)
  expect narrowest(pack(steps), steps.size) == expected

  is_under = expected is some(neck) and neck.width_squared < Int(limit % 8).pow(2)
  expect narrowest(pack(steps), limit % 8) == if is_under { expected } else { none }
}

test "a cut piece's neck is what trying every pair gives" (extra: u8, seed: Int) {
  grid = Grid { columns: 2, rows: 2, span: 32 + Int(extra) % 20 }
  for outline in cut_whole(grid, seed).outlines {
    expect narrowest(outline, outline.size) == plain_necks.narrowest(unpack(outline))
  }
}

test "pieces are listed narrowest first, and then by their numbers" {
  findings = measure([rectangle(20, 3), rectangle(4, 4), rectangle(2, 9), rectangle(8, 2)])
  expect findings.map(finding => finding.piece) == [2, 3, 0]
  expect under(findings, 3) == findings[..2]
  expect measure([]).is_empty()
}
