import ./grid { Grid }
import ./plain { Laid, chain_of, unpack }
import ./solver
import ./whole { cut_whole, pieces_of }

// These three have corners 10 steps apart. The first two make a board of 20 by 10.
const with_knob = "EEEEEEEEEE" + "SSSSESWSSSSS" + "WWWWWWWWWW" + "NNNNNNNNNN"
const with_socket = "EEEEEEEEEE" + "SSSSSSSSSS" + "WWWWWWWWWW" + "NNNNNENWNNNN"
const with_low_socket = "EEEEEEEEEE" + "SSSSSSSSSS" + "WWWWWWWWWW" + "NNNNENWNNNNN"
const square = "EEEEEEEEEE" + "SSSSSSSSSS" + "WWWWWWWWWW" + "NNNNNNNNNN"

fn at(x: Int, y: Int, turns: word.Turns = 0) -> Placement {
  Placement { start: Point { x, y }, turns }
}

fn check_strip(width: puzzle.Extent, outlines: [Str], placements: [Placement]) -> Solution {
  pieces = pieces_of(outlines.map(letters => chain_of(letters)))
  check(Board { width, height: 10 }, pieces, placements)
}

test "two pieces that fit are a solution, either way up" {
  expect check_strip(20, [with_knob, with_socket], [at(0, 0), at(10, 0)]) succeeds
  expect check_strip(20, [with_knob, with_socket], [at(20, 10, 2), at(10, 10, 2)]) succeeds
}

test "a missing piece, or a second layer, has the wrong area" {
  expect check_strip(20, [], []) fails :wrong_area
  expect check_strip(20, [with_knob], [at(0, 0)]) fails :wrong_area
  expect check_strip(10, [square, square], [at(0, 0), at(0, 0)]) fails :wrong_area
}

test "the right area isn't enough" {
  expect check_strip(20, [with_knob, with_low_socket], [at(0, 0), at(10, 0)]) fails :piece(0)
  expect check_strip(20, [with_knob, with_socket], [at(10, 0), at(0, 0)]) fails :piece(0)
  expect check_strip(20, [with_knob, with_socket], [at(1, 0), at(11, 0)]) fails :piece(0)
  expect check_strip(20, [square, square], [at(0, 0), at(0, 0)]) fails :piece(1)
}

fn laid(letters: Str, placement: Placement) -> Laid {
  Laid {
    start: (placement.start.x, placement.start.y),
    steps: plain.turned(plain.steps_of(letters), placement.turns),
  }
}

test "the check agrees with painting the board, for every way to lay two pieces on a grid" {
  outlines = [each(with_knob, square), each(with_socket, with_low_socket, square)]
  pieces = pieces_of(outlines.map(letters => chain_of(letters)))
  spots = List.filled_by(32, n => at(n % 4 * 10, n / 4 % 2 * 10, n / 8))
  for first in spots {
    for second in spots {
      is_accepted = {
        _ = check(Board { width: 20, height: 10 }, pieces, [first, second])
        true
      } catch _ {
        false
      }

      painted = [laid(outlines[0], first), laid(outlines[1], second)]
      expect is_accepted == plain.covers_board(20, 10, painted)
    }
  }
}

test "a piece that's out of place is noticed, wherever it comes in a large puzzle" {
  puzzle = cut_whole(Grid { columns: 27, rows: 20, span: 32 }, 1)
  pieces = pieces_of(puzzle.outlines)
  solved = solver.solve(puzzle.board, pieces).placements
  expect pieces.mates.size() > 2 * edges_at_once
  for index, placement in solved {
    var moved = copy solved
    moved[index].start.x = placement.start.x + 1
    expect not all_against_mates(puzzle.board, pieces, moved)
  }

  var moved = copy solved
  moved.swap(solved.size - 2, solved.size - 1)
  expect check(puzzle.board, pieces, moved) fails :piece(_)
}
