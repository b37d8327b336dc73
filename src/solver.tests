import ./chain { Chain }
import ./grid { Grid }
import ./handmade { flipped_over, piece_with }
import ./piece { Piece }
import ./plain { Laid, chain_of, pack, unpack }
import ./plain_solver
import ./plain_puzzle { Puzzle }
import ./whole { cut_whole, pieces_of }

type Few = Int where 1 <= it <= 4

fn small_puzzle(columns: Few, rows: Few, seed: Int) -> Puzzle {
  cut_whole(Grid { columns, rows, span: 32 }, seed)
}

type Outcome = solved(List<Placement>) | unsolved(Unsolved)

// Whatever the outcome, it has to be the plain solver's too.
fn solve_whole(puzzle: Puzzle) -> Solution {
  expected = Outcome.solved(plain_solver.solve(puzzle)) catch unsolved { :unsolved(unsolved) }
  solution = solve(puzzle.board, pieces_of(puzzle.outlines)) catch unsolved {
    expect expected == :unsolved(unsolved)
    fail unsolved
  }

  expect expected == :solved(solution.placements)
  areas = puzzle.outlines.map(outline => plain.area(unpack(outline)))
  expect (areas.min(), areas.max()) == (solution.areas.smallest, solution.areas.largest)
  solution
}

fn faults_of(puzzle: Puzzle) -> List<Fault> {
  _ = solve_whole(puzzle) catch unsolved { return unsolved.faults }
  []
}

test "a cut goes back together, and covers the board" (columns: Few, rows: Few, seed: Int) {
  puzzle = small_puzzle(columns, rows, seed)
  var laid = List<Laid>()
  for index, placement in solve_whole(puzzle).placements {
    steps = plain.turned(unpack(puzzle.outlines[index]), placement.turns)
    laid.push(Laid { start: (placement.start.x, placement.start.y), steps })
  }

  expect plain.covers_board(columns * 32, rows * 32, laid)
}

// With one column, a piece has a single knob, and its mirror image could really fit.
type Several = Int where 2 <= it <= 4
type Damage = remove | repeat | copy_another | borrow | mirror | dent | change_step

// Swaps the first two unequal steps from `start` on, which moves the outline by one square.
fn dented(outline: Chain, start: Int) -> Chain {
  var steps = unpack(outline), at = start % outline.size
  while steps[at] == steps[(at + 1) % steps.size] { at = (at + 1) % steps.size }
  steps.swap(at, (at + 1) % steps.size)
  pack(steps)
}

test "a puzzle with a missing, extra or misfitting piece isn't solved" (
  columns: Several,
  seed: u32,
  victim: u8,
  position: u16,
) {
  intact = small_puzzle(columns, 2, seed)
  index = Int(victim) % intact.outlines.size
  outline = intact.outlines[index]
  for damage in Damage.all {
    var outlines = copy intact.outlines
    match damage {
      :remove => _ = outlines.remove(index)
      :repeat => outlines.push(outline)
      :copy_another => outlines[index] = intact.outlines[(index + 1) % outlines.size]
      :borrow => outlines[index] = small_puzzle(columns, 2, Int(seed) + 1).outlines[index]
      :mirror => outlines[index] = flipped_over(outline)
      :dent => outlines[index] = dented(outline, position)
      :change_step => {
        var steps = unpack(outline)
        steps[position % steps.size] = (steps[position % steps.size] + 1) % 4
        outlines[index] = pack(steps)
      }
    }

    expect solve_whole(Puzzle { ..intact, outlines }) fails Unsolved { .. }
  }
}

// Edges for pieces whose corners are 10 steps apart. A knob or a socket is one square.
const top = "EEEEEEEEEE"
const right = "SSSSSSSSSS"
const bottom = "WWWWWWWWWW"
const left = "NNNNNNNNNN"
const right_knob = "SSSSESWSSSSS"
const left_socket = "NNNNNENWNNNN"
const left_low_socket = "NNNNENWNNNNN"

fn faults_in(
  width: puzzle.Extent,
  height: puzzle.Extent,
  rights_and_lefts: [(Str, Str)],
) -> List<Fault> {
  outlines = rights_and_lefts.map(((east, west)) => chain_of("{top}{east}{bottom}{west}"))
  faults_of(Puzzle { board: Board { width, height }, outlines })
}

test "each fault is told apart" {
  knobbed: (Str, Str) = (right_knob, left)
  socketed: (Str, Str) = (right, left_socket)
  expect faults_in(20, 10, [knobbed, socketed]).is_empty()
  expect faults_in(10, 20, [knobbed, socketed]).is_empty()

  expect faults_in(20, 10, []) == [:wrong_area(0)]
  expect faults_in(20, 10, [knobbed]) == [:wrong_area(101), :no_mate(0)]
  expect faults_in(20, 10, [knobbed, (right, "N")]) == [:flawed(1, :open)]
  expect faults_in(20, 10, [knobbed, (right, left_low_socket)]) == [:no_mate(0), :no_mate(1)]
  expect faults_in(30, 10, [knobbed, (right_knob, left_socket), socketed])
    == [:twin_edges(1, 0), :twin_edges(2, 1)]
  expect faults_in(30, 10, [knobbed, socketed, (right, left)]) == [:detached(2)]
  expect faults_in(40, 5, [knobbed, socketed]) == [:misfit(0)]
}

test "a flawed outline is named by its place in the whole puzzle, whichever batch it's in" {
  intact = small_puzzle(4, 4, 1)
  for index, outline in intact.outlines {
    var outlines = copy intact.outlines
    outlines[index] = outline.joined(chain_of("N"))
    expect faults_of(Puzzle { ..intact, outlines }) == [:flawed(index, :open)]
  }
}

test "a piece whose knob only fits its own socket isn't a solution" {
  expect faults_in(10, 10, [(right_knob, left_socket)]) == [:misfit(0)]
}

// Swapping edges between pieces keeps the total area and every mate, so only the layout is wrong.
test "edges that all have mates, but not in a grid, are blamed as the plain solver would" (
  columns: Several,
  seed: Int,
  swaps: [(u8, u8); 2],
  is_stretched: Bool,
) {
  var sides = small_puzzle(columns, 3, seed).outlines.flat_map(outline => {
    found = Piece.of(outline) catch _ { panic("it was cut") }
    found.edges.map(edge => edge.chain.key())
  })

  for (first, second) in swaps[..1 + Int(is_stretched)] {
    sides.swap(Int(first) % sides.size, Int(second) % sides.size)
  }

  outlines = sides.chunks(4).map(edges => piece_with(edges))
  board = if is_stretched {
    Board { width: Int(columns) * 64, height: 48 }
  } else {
    Board { width: columns * 32, height: 96 }
  }

  _ = faults_of(Puzzle { board, outlines })
}
