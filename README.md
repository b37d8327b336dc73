# jigsaw

Cuts, scrambles and solves jigsaw puzzles. Each piece is a chain of two-bit compass steps, packed 32
to a word, and no bitmap is ever made. Build it with `stet build -o tmp/jigsaw`.

    $ tmp/jigsaw cut 8 5 tmp/demo.jigsaw --seed 7
    cut: 40 pieces from a board of 384 by 240, with seed 7
    outlines: about 359 steps each
    $ tmp/jigsaw solve tmp/demo.jigsaw --svg tmp/demo.svg
    solved: 40 pieces on a board of 384 by 240
    areas: 1953 to 2724, and 92160 in all
    $ sed 3d tmp/demo.jigsaw > tmp/short.jigsaw
    $ tmp/jigsaw solve tmp/short.jigsaw
    not solved
    the pieces' areas add up to 89707, but the board's is 92160
    piece 1: an edge has no mate
    piece 5: an edge has no mate
    piece 8: an edge has no mate

- `cut COLUMNS ROWS FILE` saves the pieces shuffled and turned, each starting at a random point of
  its outline. `--size` is the distance between a piece's corners: 32 to 1,000,000 steps, and 48 by
  default. `--seed` repeats a cut.
- `solve FILE` puts them together. `--svg PATH` saves a drawing of the result. `--places` lists how
  many degrees to turn each piece clockwise, and where its outline then starts, measured right and
  down from the board's top left.
- The exit code is 0 for success, 1 for a puzzle that isn't solved, and 2 for a bad argument or file.

On four cores with AVX-512:

| Pieces | Cutting | Solving |
|-|-|-|
| 50,000 of the default size | 0.03 s, 12 MB | 0.02 s, 16 MB |
| A million of the default size | 0.36 s, 84 MB | 0.26 s, 129 MB |
| Four million of the smallest | 1.4 s, 250 MB | 1.0 s, 480 MB |

With only AVX2, the million take 0.57 s and 0.31 s. Square pieces up to `--size 250` are handled 32
at a time, side by side in vectors (src/bundle.stet). Others go one at a time, several times slower.

## The file
The first line is `jigsaw/1 WIDTH HEIGHT`. Each other line is one piece's outline, clockwise: its
number of steps, and then its words as 16 hex digits each. A word's first step is in its lowest two
bits, where 0 is east, 1 south, 2 west and 3 north, and spare bits are zero.

Nothing marks the corners. The solver finds them as right turns with four straight steps on each
side, a shape that the cutter keeps out of its edges.

## What's proved
- Turning, reversing, slicing and joining one packed chain give the same steps as doing it one by
  one. Doing so to 32 at a time is only tested.
- For a piece that's examined alone, the end point and area that are added up four steps at a time
  are those of a step-by-step walk, and it's only accepted if it closes.
- `solve` only succeeds if no outline was found to be flawed, each has a place, and the total of
  their areas is the board's. Reading the outlines and keeping that total are only tested.

## What's checked on every run
- Before a cut is saved: every outline closes, doesn't cross or touch itself and has four corners,
  and the areas add up to the board's. The outlines are built a second time for this.
- Before a puzzle is called solved: the same, and also that every edge, where it's been put, lies
  along the board's rim or exactly against another.

## What's only tested
- Everything that's done 32 at a time: drawing edges, building outlines, finding their corners,
  crossings and areas, and reading and writing them. Each is compared with doing it to one chain.
- That no two of the interior edges that the cutter draws are alike, from either side.
- Finding a crossing, splitting an outline at its corners, finding mates, and moving edges into
  place. The checks rely on these, and each is compared with a plain version or with known answers.
- That passing the checks means covering the board exactly. src/layout.stet gives the argument, and
  the tests compare it with painting the squares.
- That what's cut is solved, and isn't once a piece is removed, repeated, swapped, mirrored or dented.
- That cuts, solutions and faults are those of the plain cutter, reader and solver in
  src/plain_*.tests.
- The file format, the reports and the drawing. test/run.sh runs the built program on up to a million
  pieces, and checks that seeds still give the puzzles that they always have.
