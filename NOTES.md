# Notes

## Open questions about the spec
- "The solver works from those outlines alone." A puzzle file also gives the board's width and
  height, as a jigsaw's box does. They play no part in matching edges. They only say which way up
  the board lies, and what the finished puzzle has to cover.

## Rules that must always hold
1. Every piece that's cut has an outline that closes and never crosses or touches itself.
2. The pieces' areas add up to the board's.
3. Every interior edge has exactly one mate.
4. Working on packed steps gives the same answer as walking them one by one.
5. A puzzle with a missing, extra or misfitting piece is never reported as solved.
6. Whatever is cut goes back together, however its pieces are shuffled and turned.
7. Fifty thousand pieces are cut and solved in seconds, with no bitmap at any stage.
