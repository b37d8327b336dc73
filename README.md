# jigsaw

Cuts, scrambles and solves jigsaw puzzles. Each piece is a chain of two-bit compass steps, packed 32
to a word, and no bitmap is ever made. Build it with `stet build -o tmp/jigsaw`.

    $ tmp/jigsaw cut 8 5 tmp/demo.jigsaw --seed 7
    cut: 40 pieces from a board of 384 by 240, with seed 7
    outlines: about 359 steps each
    $ tmp/jigsaw solve tmp/demo.jigsaw --svg tmp/demo.svg
    solved: 40 pieces on a board of 384 by 240
    areas: 1953 to 2724, and 92160 in all
    $ sed 3d tmp/demo.jigsaw > tmp/short.jigsaw
    $ tmp/jigsaw solve tmp/short.jigsaw
    not solved
    the pieces' areas add up to 89707, but the board's is 92160
    piece 1: an edge has no mate
    piece 5: an edge has no mate
    piece 8: an edge has no mate
    $ tmp/jigsaw necks tmp/demo.jigsaw --under 2 --svg tmp/necks.svg
    narrowest neck: 1.4 on piece 12
    pieces under 2: 2 of 40
    piece 12: 1.4 from point 38 to 44
    piece 19: 1.4 from point 234 to 252
    $ tmp/jigsaw cut 8 5 tmp/sturdy.jigsaw --seed 7 --neck 4
    cut: 40 pieces from a board of 384 by 240, with seed 7
    outlines: about 358 steps each
    $ tmp/jigsaw necks tmp/sturdy.jigsaw
    narrowest neck: 4.0 on piece 22

- `cut COLUMNS ROWS FILE` saves the pieces shuffled and turned, each starting at a random point of
  its outline. `--size` is the distance between a piece's corners: 32 to 1,000,000 steps, and 48 by
  default. `--seed` repeats a cut. `--neck N` leaves no neck narrower than N, which is whole, from 1
  to a tenth of the size. `--classic` makes knobs and sockets alternate round every piece.
- `solve FILE` puts them together. `--svg PATH` saves a drawing of the result. `--places` lists how
  many degrees to turn each piece clockwise, and where its outline then starts, measured right and
  down from the board's top left.
- `necks FILE` finds the narrowest neck, whether or not the pieces go together. `--under N`, from 1 to
  1,000,000, lists each piece whose narrowest neck is under N. With that, `--svg PATH` saves `solve`'s
  drawing, if the puzzle is solved, with a red line across each listed neck and a red ring round it.
  Rings are kept in scale with the pieces, so on a very large board you have to zoom in to see them.
  If any outline is flawed, nothing is measured. If the pieces' areas don't add up to the board's, as when
  some are missing, it says so on standard error, and the report and the exit code are as usual.
- `cut` and `--svg` replace a file that exists, all at once or not at all. Nothing is drawn of a puzzle
  that isn't solved, and `necks` only tries to solve one for `--svg`.
- FILE and PATH may be pipes or devices. If a puzzle or a drawing goes where standard output is piped
  or redirected, the report goes to standard error, so `cut 8 5 /dev/stdout | gzip` gets just the puzzle.
- The exit code is 0 for success, 1 for a puzzle that isn't solved, and 2 for a bad argument or file.
  `necks` exits with 1 if it lists a piece, or can't measure or draw the puzzle. The code is 102 if
  memory runs out, and 141 if standard output's reader goes away.

On four cores with AVX-512:

| Pieces | Cutting | Solving |
|-|-|-|
| 50,000 of the default size | 0.03 s, 12 MB | 0.02 s, 16 MB |
| A million of the default size | 0.36 s, 84 MB | 0.26 s, 129 MB |
| Four million of the smallest | 1.4 s, 250 MB | 1.0 s, 480 MB |

With only AVX2, the million take 0.57 s and 0.31 s. Square pieces up to `--size 250` are handled 32
at a time, side by side in vectors (src/bundle.stet). Others go one at a time, several times slower.

## The classic pattern
Each knob usually faces either way by chance. With `cut --classic`, the board's top left piece has
knobs at its left and right, and sockets at its top and bottom. The pieces beside and below it are the
other way about, and so on, like a chessboard. The rim stays straight. A knob faces the side on which
its edge gets farthest from the line between its corners.

The cut is the one that the same arguments and seed give without `--classic`, with each edge that
faces the wrong way mirrored in that line. Each piece keeps its line in the file, its turn and its start,
and the report is the same.

There's one exception, so that the puzzle can always be solved. If an edge's mirror image would be just
like an edge that stays, it gets a half turn about the middle of its line instead. With seed 1, that's
10 of the 99,550 edges in `cut 250 200 --size 32`, and none at the default size.

Cutting 50,000 classic pieces of the default size takes 0.06 s and 16 MB, and a million 1.1 s and 165 MB.

## Necks
A neck is a place where a piece would snap. It's a straight line between two points of an outline,
where point K is where the first K steps lead. Apart from its ends, it lies inside the piece without
touching the outline, and the shorter way round between its ends is at least four times its length.
That length is its width, which is compared exactly, and printed rounded down to one decimal. Ties go
to the lowest first point, then the lowest second, and between pieces to the lower number.

`cut --neck` draws edges as usual, but passes over any that could make a narrow neck, alone or with
the next edge round a corner. On four cores, with the widest `--neck` that's allowed:

| Pieces | `cut --neck` | `necks` |
|-|-|-|
| 50,000 of the default size | 1.8 s, 13 MB | 1.0 s, 24 MB |
| 50,000 of size 170 | 3.0 s, 21 MB | 2.1 s, 46 MB |
| 1,000 of size 2,000 | 0.5 s, 14 MB | 0.2 s, 23 MB |
| A million of the default size | 33 s, 87 MB | 19 s, 275 MB |

On larger pieces, `necks` takes about 0.1 s for 40 of size 20,000 or 9 of size 100,000, and 0.5 s and
800 MB for 4 of size 1,000,000.

## The file
The first line is `jigsaw/1 WIDTH HEIGHT`. Each other line is one piece's outline, clockwise: its
number of steps, and then its words as 16 hex digits each. A word's first step is in its lowest two
bits, where 0 is east, 1 south, 2 west and 3 north, and spare bits are zero.

A blank line is empty, or has only spaces, tabs and carriage returns. Any number of them may end the
file. One that has anything else after it is refused, so that piece N is always on line N + 1.

Nothing marks the corners. The solver finds them as right turns with four straight steps on each
side, a shape that the cutter keeps out of its edges.

## What's proved
The claims are about plain lists of steps, in the terms of src/path.stet, split.stet, tiling.stet,
chord.stet, facing.stet and spelling.stet. Here an outline is *sound* if it closes, runs clockwise,
has four corners and doesn't cross or touch itself. Three gaps apply throughout:
- No claim rules out a panic, or limits how long a run takes.
- A file is written and read in batches of lines. That each batch goes to and from the disk once and
  in order is only tested. So is the first line, which has the board's size, and that only blank
  space is left off the end.
- What's printed or drawn is only tested.

**Solving**
- A puzzle is only called solved if each outline is sound and used once, and their areas add up to the
  board's. That a good puzzle is solved is only tested.
- In a solution, each of the board's squares is inside exactly one piece, and no piece has a square
  off the board. Every edge is straight and on the rim, or lies step for step against another, and
  no two set out the same way from one point.
- Two edges are only made mates if they have the same steps, reversed and half-turned. An edge is only
  taken for straight if it is, and a sound outline is never marked as flawed.

**Cutting**
- No two interior edges are alike, from either side, and none fits itself. That the solver splits the
  outlines into those same edges is only tested.
- A cut has one piece for each cell of its grid. A piece's outline is the four edges around its cell,
  which it shares with its neighbors, started somewhere and turned.
- Saving a cut only succeeds if every outline is sound, and their areas add up to the board's. That's
  checked on every run, by a check that's proved to miss nothing. That cuts pass it, and that one which
  fails leaves the old file alone, is only tested.

**The classic pattern**
- In a cut that's saved with `--classic`, every interior edge faces as the chessboard says, and all
  that's under Cutting still holds. That each edge ends on its line, and gets farther out on one side
  than on the other, is checked on every run.
- Making a cut classic leaves the rim, and each edge that faces the right way, as they were. It mirrors
  the others, except that one whose mirror image would be like an edge that stays gets a half turn.
- The pieces' order, turns and starts, and every edge's number of steps, don't change. That the command
  starts from the seed's usual cut is only tested.

**Necks**
- Measuring finds what trying every pair of points would: the narrowest neck of each outline that has
  one, with ties settled as above. Each such piece comes once, narrowest first and then by number.
- `necks --under N` only exits with 0 if no outline that it measured has a neck narrower than N. That
  it measures all of the file's outlines, in order, and lists no piece whose necks are wide enough, is
  only tested. An exit of 0 doesn't mean that the file has all of its pieces, and the warning about
  their areas is only tested.
- Saving a cut with `--neck N` only succeeds if no piece has a neck narrower than N. That's part of the
  check under Cutting.
- In these claims a line is inside a piece if it doesn't touch the outline, and splits the piece into
  two parts that each have some area. That this agrees with following the line is only tested.

**Packed steps,** for one chain and for 32 at a time
- Turning, reversing, slicing and joining give the same steps as doing it one by one.
- An outline that's accepted as a piece is sound, and has the area of a step-by-step walk. Its four
  edges are its outline, split at its corners.
- For one chain, finding its corners, telling whether it meets itself, and mirroring it also agree
  with going step by step.

**The file**
- The lines that are written for a batch stand for that batch's outlines, in order. If the reader
  accepts some lines, it gives just the outlines that they stand for. So a line can't read back as
  another outline. That the reader accepts what was written is only tested.

## What's checked on every run
- Before a cut is saved: that it has the right number of edges, and the check above. The outlines are
  built a second time for that. With `--neck`, every piece is measured too.
- With `--classic`, that each edge's knob faces one way or the other.

## What's only tested
- That what's cut is solved. That takes finding every mate, and moving each piece into place. It's
  also tried with a piece removed, repeated, swapped, mirrored or dented.
- Drawing edges, 32 at a time or alone, and that a cut is well shuffled.
- That every `--neck` in range gives a cut, that its knobs lock, and that one out of range is refused.
- That `--classic` gives a cut at every size, and with `--neck`.
- Which piece and which flaw a fault names, and the smallest and largest areas.
- That cuts, solutions, faults and necks are those of the plain versions in src/plain_*.tests.
- Refusing a bad file, reading one that changes meanwhile, and replacing one all at once.
- The reports and the drawings. The scripts in test/ run the built program on up to a million pieces, or
  50,000 for necks, and check that seeds still give the puzzles that they always have.
  test/outputs.sh writes to pipes, devices and links. test/necks.sh times `necks` on large
  pieces of many seeds.
