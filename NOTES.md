# Notes

## Rules that must always hold
A rule about cuts holds at every size, and with any options, unless it names one.

1. Every piece that's cut has an outline that closes and never crosses or touches itself.
2. The pieces' areas add up to the board's.
3. Every interior edge wanders, has a knob, and has exactly one mate.
4. Whatever is cut goes back together, however its pieces are shuffled and turned.
5. The same arguments and seed give the file that they always have.
6. A cut that's saved with `--neck N` has no neck narrower than N, and every knob's head is wider
   than its stem. Every N from 1 to a tenth of the size works with every seed.
7. `--classic` gives the pattern that README.md describes, and changes nothing else about a cut.
8. A puzzle with a missing, extra or misfitting piece is never reported as solved.
9. Blank lines at the end of a file change no answer, and no piece after a blank line is ever silently
   dropped.
10. `necks` gives what trying every pair of an outline's points would.
11. Working on packed steps gives the same answer as walking them one by one, and no bitmap is made at
    any stage.
12. Each of these takes seconds at most:
    - cutting and solving 50,000 pieces
    - `necks` and `cut --neck` on 50,000 pieces of size 48 or 170, or on 1,000 of size 2,000
    - `necks` on any cut of 40 pieces of size 20,000, 9 of 100,000 or 4 of 1,000,000

## Other rules
Cutting:
- A seed's cut with `--neck` may differ from its cut without, even if that has no narrow neck.
- Without `--neck`, a very few of the smallest pieces' knobs have a head no wider than their stem.

Solving:
- The board's size in a file's first line plays no part in matching edges. It only says which way up
  the board lies, and what the finished puzzle has to cover.
- Outlines don't say which way is up, so a solution may be the cut board turned by a half turn, or by
  any quarter turn if it's square.
- A piece may be turned but not flipped over.
- A straight edge is taken to belong on the rim, and is never used to join two pieces.
- A puzzle in which two edges that aren't straight are alike isn't solved, even if it could be.
- `solve` lists the faults from the first stage that finds any: outlines, then areas and mates, then
  the layout. For the layout it names only the first piece at fault.

Necks:
- `necks` warns about the pieces' areas before its report, and not at all if an outline is flawed.
- A ring's stroke is a 400th of the board's longer side, or as thick as the outlines if that's more. But
  it's never over a tenth of an average piece's side, or 1 if that rounds down to 0. That side is the
  square root of the board's area per piece. Its radius is the neck's width, rounded down, plus four strokes.

Files:
- A blank first line is refused as a bad first line, and not as a blank one.
- `--svg` refuses to replace the puzzle.
- Ctrl-C during a save leaves a hidden `.NAME.….saving~` until the next save of that file.
- `solve` reads a file again if its size or time changes meanwhile. It can't tell if a rewrite keeps
  both, as one through a memory mapping or within a tick of the file's clock can. It then judges a
  mix of the two versions, and may refuse a good puzzle.
- Files are taken not to be hostile. One that's made to collide in the hash of edges takes quadratic time.
- A board's sides and an outline's length are below 2^31 steps, so that an area fits in 64 bits.
  Otherwise only memory limits a puzzle's size.
