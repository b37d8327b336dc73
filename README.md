# jigsaw

`jigsaw` is a command for people who design jigsaw puzzles. It cuts a rectangular board into pieces
with wandering, knobbed edges, and saves them shuffled and turned. It can then put them back together
from their outlines alone, which confirms that the cut works, and draw the result. It can also find
the places where a piece is so narrow that it might snap.

It works with the pieces' shapes, and not with a picture. Lengths are in *steps*, where a step is one
unit up, down, left or right, and a piece's *outline* is the list of steps that goes round it.

## Cut a puzzle, and check that it goes together
Build the program from the top of this project:

    $ stet build -o tmp/jigsaw

Cut a board into 8 columns and 5 rows. The seed makes the cut repeatable, so you'll see these numbers:

    $ tmp/jigsaw cut 8 5 tmp/demo.jigsaw --seed 7
    cut: 40 pieces from a board of 384 by 240, with seed 7
    outlines: about 359 steps each

Now solve it, and open tmp/demo.svg in a browser to see the finished puzzle:

    $ tmp/jigsaw solve tmp/demo.jigsaw --svg tmp/demo.svg
    solved: 40 pieces on a board of 384 by 240
    areas: 1953 to 2724, and 92160 in all

If the pieces don't go together, `solve` says why. Each piece is a line of the file, so removing a
line loses a piece, and leaves its neighbors without their *mates*, the edges that fit theirs:

    $ sed 3d tmp/demo.jigsaw > tmp/short.jigsaw
    $ tmp/jigsaw solve tmp/short.jigsaw
    not solved
    the pieces' areas add up to 89707, but the board's is 92160
    piece 1: an edge has no mate
    piece 5: an edge has no mate
    piece 8: an edge has no mate

## Find and avoid fragile pieces
A *neck* is a narrow place on a piece, such as the stem of a knob. This lists the pieces that have one
under 2 steps wide, and marks them in a drawing:

    $ tmp/jigsaw necks tmp/demo.jigsaw --under 2 --svg tmp/necks.svg
    narrowest neck: 1.4 on piece 12
    pieces under 2: 2 of 40
    piece 12: 1.4 from point 38 to 44
    piece 19: 1.4 from point 234 to 252

To be rid of them, cut again, and say how wide every neck has to be:

    $ tmp/jigsaw cut 8 5 tmp/sturdy.jigsaw --seed 7 --neck 4
    cut: 40 pieces from a board of 384 by 240, with seed 7
    outlines: about 358 steps each
    $ tmp/jigsaw necks tmp/sturdy.jigsaw
    narrowest neck: 4.0 on piece 22

## The commands
- `cut COLUMNS ROWS FILE` saves the pieces shuffled and turned, each starting at a random point of
  its outline. `--size` is the distance between a piece's corners: 32 to 1,000,000 steps, and 48 by
  default. `--seed` repeats a cut. `--neck N` leaves no neck narrower than N, which is whole, from 1
  to a tenth of the size. `--classic` makes knobs and sockets alternate round every piece.
- `solve FILE` puts them together. `--svg PATH` saves a drawing of the result. `--places` lists how
  many degrees to turn each piece clockwise, and where its outline then starts, measured right and
  down from the board's top left.
- `necks FILE` finds the narrowest neck, whether or not the pieces go together. `--under N`, from 1 to
  1,000,000, lists each piece whose narrowest neck is under N. With that, `--svg PATH` saves `solve`'s
  drawing, if the puzzle is solved, with a red line across each listed neck and a red ring round it.
  Rings are kept in scale with the pieces, so on a very large board you have to zoom in to see them.
  If any outline is flawed, as when it doesn't close or doesn't have four corners, nothing is measured.
  If the pieces' areas don't add up to the board's, as when some are missing, it says so on standard
  error, and the report and the exit code are as usual.
- `cut` and `--svg` replace a file that exists, all at once or not at all. Nothing is drawn of a puzzle
  that isn't solved, and `necks` only tries to solve one for `--svg`.
- FILE and PATH may be pipes or devices. If a puzzle or a drawing goes where standard output is piped
  or redirected, the report goes to standard error, so `cut 8 5 /dev/stdout | gzip` gets just the puzzle.
- The exit code is 0 for success, 1 for a puzzle that isn't solved, and 2 for a bad argument or file.
  `necks` exits with 1 if it lists a piece, or can't measure or draw the puzzle. The code is 102 if
  memory runs out, and 141 if standard output's reader goes away.

### The classic pattern
Each knob usually faces either way by chance. With `cut --classic`, the board's top left piece has
knobs at its left and right, and sockets at its top and bottom. The pieces beside and below it are the
other way about, and so on, like a chessboard. The rim stays straight. A knob faces the side on which
its edge gets farthest from the line between its corners.

The cut is the one that the same arguments and seed give without `--classic`, with each edge that
faces the wrong way mirrored in that line. Each piece keeps its line in the file, its turn and its start,
and the report is the same.

There's one exception, so that the puzzle can always be solved. If an edge's mirror image would be just
like an edge that stays, it gets a half turn about the middle of its line instead. With seed 1, that's
10 of the 99,550 edges in `cut 250 200 --size 32`, and none at the default size.

### Necks
A neck is a place where a piece would snap. It's a straight line between two points of an outline,
where point K is where the first K steps lead. Apart from its ends, it lies inside the piece without
touching the outline, and the shorter way round between its ends is at least four times its length.
That length is its width, which is compared exactly, and printed rounded down to one decimal. Ties go
to the lowest first point, then the lowest second, and between pieces to the lower number.

`cut --neck` draws edges as usual, but passes over any that could make a narrow neck, alone or with
the next edge round a corner.

### The file
The first line is `jigsaw/1 WIDTH HEIGHT`. Each other line is one piece's outline, clockwise. A step
takes two bits, and they're packed 32 to a 64-bit word. The line has the number of steps, and then the
words as 16 hex digits each. A word's first step is in its lowest two bits, where 0 is east, 1 south,
2 west and 3 north, and spare bits are zero.

A blank line is empty, or has only spaces, tabs and carriage returns. Any number of them may end the
file. One that has anything else after it is refused, so that piece N is always on line N + 1.

Nothing marks the corners. The solver finds them as right turns with four straight steps on each
side, a shape that the cutter keeps out of its edges.

## Speed
The program works on whole words of steps, and never makes a bitmap. These times are for four cores
with AVX-512:

| Pieces | Cutting | Solving |
|-|-|-|
| 50,000 of the default size | 0.03 s, 12 MB | 0.02 s, 16 MB |
| A million of the default size | 0.36 s, 88 MB | 0.26 s, 129 MB |
| Four million of the smallest | 1.4 s, 256 MB | 1.0 s, 480 MB |

With only AVX2, the million take 0.57 s and 0.31 s. Square pieces up to `--size 250` are handled 32
at a time, side by side in vectors (src/bundle.stet). Others go one at a time, several times slower.

Cutting 50,000 classic pieces of the default size takes 0.06 s and 16 MB, and a million 1.1 s and 165 MB.

These are for the same four cores, with the widest `--neck` that's allowed:

| Pieces | `cut --neck` | `necks` |
|-|-|-|
| 50,000 of the default size | 1.8 s, 13 MB | 1.0 s, 24 MB |
| 50,000 of size 170 | 3.0 s, 21 MB | 2.1 s, 46 MB |
| 1,000 of size 2,000 | 0.5 s, 14 MB | 0.2 s, 23 MB |
| A million of the default size | 33 s, 87 MB | 19 s, 275 MB |

On larger pieces, `necks` takes about 0.1 s for 40 of size 20,000 or 9 of size 100,000, and 0.5 s and
800 MB for 4 of size 1,000,000.

## What's proved
Stet's compiler proves these for every input. Here an outline is *sound* if it closes, runs clockwise,
has four corners and doesn't cross or touch itself. The proofs don't rule out a crash, or limit how
long a run takes. The next section says what's only tested.

**Solving**
- A puzzle is only called solved if each outline is sound and used once, and their areas add up to the
  board's.
- In a solution, each of the board's squares is inside exactly one piece, and no piece has a square
  off the board. Every edge is straight and on the rim, or lies step for step against another, and
  no two set out the same way from one point.
- Two edges are only made mates if they have the same steps, reversed and half-turned. An edge is only
  taken for straight if it is, and a sound outline is never marked as flawed.

**Cutting**
- No two interior edges are alike, from either side, and none fits itself.
- A cut has one piece for each cell of its grid. A piece's outline is the four edges around its cell,
  which it shares with its neighbors, started somewhere and turned.
- Saving a cut only succeeds if every outline is sound, and their areas add up to the board's. With
  `--neck N`, it also needs no piece to have a neck narrower than N. These are checked on every run,
  by building the outlines a second time, and it's the check that's proved to miss nothing. That the
  cut has the right number of edges is checked on every run too.

**The classic pattern**
- In a cut that's saved with `--classic`, every interior edge faces as the chessboard says, and all
  that's under Cutting still holds. That each edge ends on its line, and gets farther out on one side
  than on the other, is checked on every run.
- Making a cut classic leaves the rim, and each edge that faces the right way, as they were. It mirrors
  the others, except that one whose mirror image would be like an edge that stays gets a half turn.
- It doesn't change the pieces' order, turns or starts, or any edge's number of steps.

**Necks**
- Measuring finds what trying every pair of points would: the narrowest neck of each outline that has
  one, with ties settled as above. Each such piece comes once, narrowest first and then by number.
- `necks --under N` only exits with 0 if no outline that it measured has a neck narrower than N. That
  doesn't mean that the file has all of its pieces.
- In these proofs a line is inside a piece if it doesn't touch the outline, and splits the piece into
  two parts that each have some area.

**The shortcuts for speed**

The program packs many steps into a word, and often works on many outlines side by side.
- Either way, turning, reversing, slicing and joining give the same steps as doing it one by one.
- Either way, an outline that's accepted as a piece is sound, and has the area of a step-by-step walk.
  Its four edges are its outline, split at its corners.
- For an outline that's handled alone, finding its corners, telling whether it meets itself, and
  mirroring it also agree with going step by step.

**The file**
- A file is written and read a group of lines at a time. The lines that are written for a group of
  pieces stand for just those pieces' outlines, in order. If the reader accepts some lines, it gives
  just the outlines that they stand for. So a line can't read back as another outline.

The exact statements are the `claim` lines in src/. They're about plain lists of steps, in terms that
src/path.stet, split.stet, tiling.stet, chord.stet, grid.stet, facing.stet and spelling.stet define.

## What's only tested
**Solving**
- That a good puzzle is solved, including whatever is cut. That takes splitting the outlines into the
  edges that they were cut with, finding every mate, and moving each piece into place. It's also tried
  with a piece removed, repeated, swapped, mirrored or dented.
- Which piece and which flaw a fault names, and the smallest and largest areas.

**Cutting**
- How edges get their shapes, that a cut is well shuffled, and that a seed gives the puzzle that it
  always has.
- That cuts pass the check before they're saved, and that one which fails leaves the old file alone.
- That every `--neck` in range gives a cut, that its knobs lock, and that one out of range is refused.
- That `--classic` starts from the seed's usual cut, and gives a cut at every size, and with `--neck`.

**Necks**
- That `necks` measures all of the file's outlines, in order, and lists no piece whose necks are wide
  enough.
- That the proofs' meaning of "inside" agrees with following the line.

**Files and output**
- That each group of lines goes to and from the disk once and in order, and that the reader accepts
  what was written.
- The first line, which has the board's size, and that only blank space is left off the end.
- Refusing a bad file, reading one that changes meanwhile, and replacing one all at once.
- All that's printed or drawn, including the warning about areas, and writing to pipes, devices and
  links.

The tests also compare cuts, solutions, faults and necks with those of the slow, plain versions in
src/plain_*.tests. The scripts in test/ run the built program on up to a million pieces, or 50,000 for
necks, and time `necks` on large pieces of many seeds. To check the proofs and run all of the tests:

    $ stet prove --thorough
    $ stet test --thorough --scripts
