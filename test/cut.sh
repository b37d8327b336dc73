#!/bin/sh
# Cuts up to a million pieces, and large ones: alone, with --neck, and then with --classic.
set -eu
. "$(dirname "$0")/helpers.sh"

# A seed gives the same puzzle in every version, and a puzzle the same solution. This takes a cut's
# columns, rows, size and seed, and then the checksums of its file and of its places.
expect_same_as_ever() {
  expect_exit 0 cut "$1" "$2" same.jigsaw --size "$3" --seed="$4"
  expect_exit 0 solve same.jigsaw --places
  sums="$(cksum < same.jigsaw | cut -d' ' -f1) $(cksum < out | cut -d' ' -f1)"
  [ "$sums" = "$5 $6" ] || { echo "$*: the checksums are now $sums"; exit 1; }
}

expect_same_as_ever 1000 1000 48 1 3165731584 997895875
expect_same_as_ever 250 200 48 1 1398302853 2954252014
expect_same_as_ever 90 70 64 -5 2789167561 1381793264
expect_same_as_ever 40 30 250 2 1952906166 438283935
expect_same_as_ever 20 10 251 2 3839599743 2106612290
expect_same_as_ever 2 1 1000000 1 2074754768 2531328374

# The smallest pieces have the fewest different edges to choose from, so some are redrawn.
expect_same_as_ever 500 500 32 1 2741105616 2695835728

# A cut without narrow necks is quick, and goes back together. This takes its columns, rows and
# size, and asks for the widest necks that the size allows.
expect_sturdy() {
  neck=$(($3 / 10))
  expect_exit 0 cut "$1" "$2" sturdy.jigsaw --size "$3" --neck "$neck" --seed 1
  expect_exit 0 necks sturdy.jigsaw --under "$neck"
  expect_line "pieces under $neck: 0 of $(($1 * $2))"
  expect_exit 0 solve sturdy.jigsaw
}

expect_sturdy 250 200 48
expect_sturdy 250 200 170
expect_sturdy 40 25 2000
expect_sturdy 2 2 1000000

# The smallest pieces have some edges redrawn, and a seed repeats those too.
expect_sturdy 250 200 32
expect_exit 0 cut 250 200 again.jigsaw --size 32 --neck 3 --seed 1
cmp sturdy.jigsaw again.jigsaw
sum=$(cksum < sturdy.jigsaw | cut -d' ' -f1)
[ "$sum" = 163120903 ] || { echo "the checksum with --neck is now $sum"; exit 1; }

# A classic cut has the usual cut's report and numbers of steps, and goes back together. This takes
# its columns and rows, and then any options.
expect_classic() {
  expect_exit 0 cut "$@" usual.jigsaw --seed 1
  mv out usual.out
  expect_exit 0 cut "$@" classic.jigsaw --seed 1 --classic
  cmp usual.out out
  cut -d' ' -f1 usual.jigsaw > usual.steps
  cut -d' ' -f1 classic.jigsaw | cmp usual.steps -
  expect_exit 0 solve classic.jigsaw
}

expect_classic 250 200
expect_classic 1000 1000
expect_classic 2 2 --size 1000000

# Among the smallest pieces, some edges' mirror images are like other edges.
expect_classic 250 200 --size 32
expect_classic 250 200 --size 32 --neck 3
expect_exit 0 necks classic.jigsaw --under 3
