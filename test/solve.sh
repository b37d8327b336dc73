#!/bin/sh
# Cuts and solves 50,000 pieces: whole, with one missing, and with blank lines after them.
set -eu
. "$(dirname "$0")/helpers.sh"

expect_exit 0 cut 250 200 big.jigsaw --seed 1
expect_line 'cut: 50,000 pieces from a board of 12000 by 9600, with seed 1'

expect_exit 0 solve big.jigsaw --places
expect_line 'solved: 50,000 pieces on a board of 12000 by 9600'
expect_line 'areas: .*, and 115200000 in all'
test "$(grep -c '^piece ' out)" -eq 50000

sed 31415d big.jigsaw > missing.jigsaw
expect_exit 1 solve missing.jigsaw
expect_line 'not solved'
expect_line 'piece [0-9]*: an edge has no mate'

# Blank lines at the end are ignored, in a file or a pipe, however many batches they'd fill.
{ cat big.jigsaw; yes ' ' | head -n 1000000; } > padded.jigsaw
expect_exit 0 solve padded.jigsaw
cat padded.jigsaw | expect_exit 0 solve /dev/stdin
expect_line 'solved: 50,000 pieces on a board of 12000 by 9600'

tail -n 1 big.jigsaw >> padded.jigsaw
expect_exit 2 solve padded.jigsaw 2> errors
grep -q "line 50002: it's blank" errors

# A puzzle can be thrown away, or go through a pipe.
expect_exit 0 cut 3 2 /dev/null
"$PROGRAM" cut 40 30 /dev/stdout | expect_exit 0 solve /dev/stdin
expect_line 'solved: 1,200 pieces on a board of 1920 by 1440'
