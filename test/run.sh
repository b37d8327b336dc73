#!/bin/sh
# Runs the built program, $PROGRAM, on puzzles of up to a million pieces.
set -eu

# Runs the program with its output in the file out, and checks its exit code. No run takes over
# a few seconds, so the time limit only catches one that has become far slower.
expect_exit() {
  expected_code=$1
  shift
  code=0
  timeout 30 "$PROGRAM" "$@" > out || code=$?
  if [ "$code" != "$expected_code" ]; then
    echo "$*: expected exit code $expected_code, but got $code"
    exit 1
  fi
}

expect_line() {
  grep -qx -- "$1" out || { echo "expected '$1', but got: $(head -5 out)"; exit 1; }
}

expect_exit 0 cut 250 200 big.jigsaw --seed 1
expect_line 'cut: 50,000 pieces from a board of 12000 by 9600, with seed 1'

expect_exit 0 solve big.jigsaw --places
expect_line 'solved: 50,000 pieces on a board of 12000 by 9600'
expect_line 'areas: .*, and 115200000 in all'
test "$(grep -c '^piece ' out)" -eq 50000

# The rings are small enough to leave the board in view.
expect_exit 1 necks big.jigsaw --under 2 --svg big.svg
grep '^<circle ' big.svg | cut -d' ' -f4,7 | sort | uniq -c > out
expect_line " *4157 r='17' stroke-width='4'/>"

sed 31415d big.jigsaw > missing.jigsaw
expect_exit 1 solve missing.jigsaw
expect_line 'not solved'
expect_line 'piece [0-9]*: an edge has no mate'

# A seed gives the same puzzle in every version, and a puzzle the same solution. This takes a cut's
# columns, rows, size and seed, and then the checksums of its file and of its places.
expect_same_as_ever() {
  expect_exit 0 cut "$1" "$2" same.jigsaw --size "$3" --seed="$4"
  expect_exit 0 solve same.jigsaw --places
  sums="$(cksum < same.jigsaw | cut -d' ' -f1) $(cksum < out | cut -d' ' -f1)"
  [ "$sums" = "$5 $6" ] || { echo "$*: the checksums are now $sums"; exit 1; }
}

expect_same_as_ever 1000 1000 48 1 3165731584 997895875
expect_same_as_ever 250 200 48 1 1398302853 2954252014
expect_same_as_ever 90 70 64 -5 2789167561 1381793264
expect_same_as_ever 40 30 250 2 1952906166 438283935
expect_same_as_ever 20 10 251 2 3839599743 2106612290
expect_same_as_ever 2 1 1000000 1 2074754768 2531328374

# The smallest pieces have the fewest different edges to choose from, so some are redrawn.
expect_same_as_ever 500 500 32 1 2741105616 2695835728

# A puzzle can be thrown away, or go through a pipe.
expect_exit 0 cut 3 2 /dev/null
"$PROGRAM" cut 40 30 /dev/stdout | expect_exit 0 solve /dev/stdin
expect_line 'solved: 1,200 pieces on a board of 1920 by 1440'

# Blank lines at the end are ignored, in a file or a pipe, however many batches they'd fill.
{ cat big.jigsaw; yes ' ' | head -n 1000000; } > padded.jigsaw
expect_exit 0 solve padded.jigsaw
cat padded.jigsaw | expect_exit 0 solve /dev/stdin
expect_line 'solved: 50,000 pieces on a board of 12000 by 9600'

tail -n 1 big.jigsaw >> padded.jigsaw
expect_exit 2 solve padded.jigsaw 2> errors
grep -q "line 50002: it's blank" errors

expect_exit 0 cut 40 25 fragile.jigsaw --size 170 --seed 1
expect_exit 1 necks fragile.jigsaw --under 10
expect_line 'narrowest neck: 3.6 on piece 760'
expect_line 'pieces under 10: 99 of 1000'

# Necks are found quickly, on many pieces or on large ones. This takes a cut's columns, rows and
# size, and then its narrowest neck.
expect_narrowest() {
  expect_exit 0 cut "$1" "$2" fragile.jigsaw --size "$3" --seed 1
  expect_exit 1 necks fragile.jigsaw --under 1000000
  expect_line "narrowest neck: $4"
}

expect_narrowest 250 200 48 '1.0 on piece 10'
expect_narrowest 250 200 170 '1.4 on piece 48583'
expect_narrowest 40 25 2000 '55.6 on piece 760'
expect_narrowest 2 2 1000000 '119828.1 on piece 3'

# In these, many lines that are narrow enough for a neck run across a socket.
expect_exit 0 cut 3 3 fragile.jigsaw --size 100000 --seed 10
expect_exit 1 necks fragile.jigsaw --under 8000
diff - out << END
narrowest neck: 7962.9 on piece 4
pieces under 8000: 1 of 9
piece 4: 7962.9 from point 193420 to 225274
END

expect_exit 0 cut 8 5 fragile.jigsaw --size 20000 --seed 1
expect_exit 1 necks fragile.jigsaw --under 1200
diff - out << END
narrowest neck: 1099.7 on piece 30
pieces under 1200: 3 of 40
piece 30: 1099.7 from point 116526 to 123236
piece 7: 1149.8 from point 68773 to 75584
piece 24: 1160.8 from point 30586 to 37169
END

# A cut without them is quick too, and goes back together. This takes its columns, rows and size,
# and asks for the widest necks that the size allows.
expect_sturdy() {
  neck=$(($3 / 10))
  expect_exit 0 cut "$1" "$2" sturdy.jigsaw --size "$3" --neck "$neck" --seed 1
  expect_exit 0 necks sturdy.jigsaw --under "$neck"
  expect_line "pieces under $neck: 0 of $(($1 * $2))"
  expect_exit 0 solve sturdy.jigsaw
}

expect_sturdy 250 200 48
expect_sturdy 250 200 170
expect_sturdy 40 25 2000
expect_sturdy 2 2 1000000

# The smallest pieces have some edges redrawn, and a seed repeats those too.
expect_sturdy 250 200 32
expect_exit 0 cut 250 200 again.jigsaw --size 32 --neck 3 --seed 1
cmp sturdy.jigsaw again.jigsaw
sum=$(cksum < sturdy.jigsaw | cut -d' ' -f1)
[ "$sum" = 163120903 ] || { echo "the checksum with --neck is now $sum"; exit 1; }

# A classic cut has the usual cut's report and numbers of steps, and goes back together. This takes
# its columns and rows, and then any options.
expect_classic() {
  expect_exit 0 cut "$@" usual.jigsaw --seed 1
  mv out usual.out
  expect_exit 0 cut "$@" classic.jigsaw --seed 1 --classic
  cmp usual.out out
  cut -d' ' -f1 usual.jigsaw > usual.steps
  cut -d' ' -f1 classic.jigsaw | cmp usual.steps -
  expect_exit 0 solve classic.jigsaw
}

expect_classic 250 200
expect_classic 1000 1000
expect_classic 2 2 --size 1000000

# Among the smallest pieces, some edges' mirror images are like other edges.
expect_classic 250 200 --size 32
expect_classic 250 200 --size 32 --neck 3
expect_exit 0 necks classic.jigsaw --under 3
