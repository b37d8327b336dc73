# Notes

## Open questions about the spec
- "The solver works from those outlines alone." A puzzle file also gives the board's width and
  height, as a jigsaw's box does. They play no part in matching edges. They only say which way up
  the board lies, and what the finished puzzle has to cover.
- Will `solve` be given files by people who mean harm? It's taken that it won't. Its hash of edges
  has no seed, so a file that's made to collide takes quadratic time: 9 s for 200,000 pieces, against
  0.2 s. A seed for each run would stop that, and would have to go through the proofs about patterns.
- Should Ctrl-C clean up? If it comes during a save, it leaves a hidden `.NAME.….saving~`, up to the
  size of the output, until the next save of that file. The alternative is to catch the signal, and
  stop a little later.

## Rules that must always hold
1. Every piece that's cut has an outline that closes and never crosses or touches itself.
2. The pieces' areas add up to the board's.
3. Every interior edge has exactly one mate.
4. Working on packed steps gives the same answer as walking them one by one.
5. A puzzle with a missing, extra or misfitting piece is never reported as solved.
6. Whatever is cut goes back together, however its pieces are shuffled and turned.
7. Fifty thousand pieces are cut and solved in seconds, with no bitmap at any stage.

## Other rules
- Pieces are numbered from 1 in the order of their file, so piece N is on line N + 1.
- Outlines don't say which way is up, so a solution may be the cut board turned by a half turn, or by
  any quarter turn if it's square.
- A piece may be turned but not flipped over, and must have exactly four corners.
- A straight edge is taken to belong on the rim, and is never used to join two pieces.
- A puzzle in which two edges that aren't straight are alike isn't solved, even if it could be.
- `solve` lists the faults from the first stage that finds any: outlines, then areas and mates, then
  the layout. For the layout it names only the first piece at fault.
- `cut` and `--svg` replace a file that exists, all at once or not at all. `--svg` refuses to replace
  the puzzle, and writes nothing if the puzzle isn't solved.
- `solve` reads a file again if its size or time changes meanwhile. It can't tell if a rewrite keeps
  both, as one through a memory mapping or within a tick of the file's clock can. It then judges a
  mix of the two versions, and may refuse a good puzzle.
- A board's sides and an outline's length are below 2^31 steps, so that an area fits in 64 bits.
  Otherwise only memory limits a puzzle's size.
