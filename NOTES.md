# Notes

## Open questions about the spec
None.

## Rules that must always hold
1. Every piece that's cut has an outline that closes and never crosses or touches itself.
2. The pieces' areas add up to the board's.
3. Every interior edge has exactly one mate.
4. Working on packed steps gives the same answer as walking them one by one.
5. A puzzle with a missing, extra or misfitting piece is never reported as solved.
6. Whatever is cut goes back together, however its pieces are shuffled and turned.
7. Fifty thousand pieces are cut and solved in seconds, with no bitmap at any stage.
8. A cut that's saved with `--neck N` has no neck narrower than N, on any piece, and rules 1 to 7
   hold for it too. Every N from 1 to a tenth of the size works with every seed.
9. Interior edges wander and have knobs. With `--neck`, every knob's head is wider than its stem.
10. The same arguments and seed repeat a cut. Without `--neck` or `--classic`, a seed gives the file
    that it always has. Without `--classic`, a seed's cut with `--neck` stays the same too.
11. `necks` gives what trying every pair of an outline's points would.
12. `necks` and `cut --neck` take seconds at most on 50,000 pieces of size 48 or 170, and on 1,000 of
    size 2,000. So does `necks` on any cut of 40 pieces of size 20,000, 9 of 100,000 or 4 of 1,000,000.
13. With `--classic`, knobs and sockets alternate round every piece, apart from its edges on the rim.
    The top left piece has its knobs at its left and right, and the rest follow like a chessboard.
    Rules 1 to 9 hold for it too, at every size.
14. A cut with `--classic` is the cut without it, with each edge whose knob faces the wrong way mirrored
    in the line between its corners. Only if that would make it like an edge that stays is it given a
    half turn instead. Each piece keeps its line, its turn and its start, and the report is the same.
15. Blank lines at the end of a file change no answer, and no piece after a blank line is ever silently
    dropped.

## Other rules
- The board's size in a file's first line plays no part in matching edges. It only says which way up
  the board lies, and what the finished puzzle has to cover.
- Pieces are numbered from 1 in the order of their file, so piece N is on line N + 1.
- A blank first line is refused as a bad first line, and not as a blank one.
- Outlines don't say which way is up, so a solution may be the cut board turned by a half turn, or by
  any quarter turn if it's square.
- A piece may be turned but not flipped over, and must have exactly four corners.
- A straight edge is taken to belong on the rim, and is never used to join two pieces.
- A puzzle in which two edges that aren't straight are alike isn't solved, even if it could be.
- `solve` lists the faults from the first stage that finds any: outlines, then areas and mates, then
  the layout. For the layout it names only the first piece at fault.
- `cut` and `--svg` replace a file that exists, all at once or not at all. `--svg` refuses to replace
  the puzzle, and writes nothing if the puzzle isn't solved.
- Ctrl-C during a save leaves a hidden `.NAME.….saving~` until the next save of that file.
- Files are taken not to be hostile. One that's made to collide in the hash of edges takes quadratic time.
- `necks` only tries to solve a puzzle for `--svg`. If it lists no necks, its drawing is just `solve`'s.
- `necks` warns about the pieces' areas before its report, and not at all if an outline is flawed.
- Without `--neck`, a very few of the smallest pieces' knobs have a head no wider than their stem.
  Rule 10 keeps them that way.
- A ring's stroke is a 400th of the board's longer side, or as thick as the outlines if that's more. But
  it's never over a tenth of an average piece's side, or 1 if that rounds down to 0. That side is the
  square root of the board's area per piece. Its radius is the neck's width, rounded down, plus four strokes.
- A seed's cut with `--neck` may differ from its cut without, even if that has no narrow neck.
- `solve` reads a file again if its size or time changes meanwhile. It can't tell if a rewrite keeps
  both, as one through a memory mapping or within a tick of the file's clock can. It then judges a
  mix of the two versions, and may refuse a good puzzle.
- A board's sides and an outline's length are below 2^31 steps, so that an area fits in 64 bits.
  Otherwise only memory limits a puzzle's size.
