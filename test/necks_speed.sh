#!/bin/sh
# Whatever shapes a cut's large pieces have, $PROGRAM measures them in seconds.
set -eu

# This takes a seed, and then a cut's columns, rows, size and any options. Measuring takes under a
# second, so the time limit only catches a search that has lost its way.
expect_quick() {
  seed=$1 columns=$2 rows=$3 size=$4
  shift 4
  "$PROGRAM" cut "$columns" "$rows" large.jigsaw --size "$size" --seed "$seed" "$@" > out
  timeout 10 "$PROGRAM" necks large.jigsaw > out || {
    echo "necks exited with $? on cut $columns $rows --size $size --seed $seed $*"
    exit 1
  }
}

# This takes a number of seeds, and then a cut's columns, rows and size.
expect_all_quick() {
  seeds=$1
  shift
  for each_seed in $(seq "$seeds"); do
    expect_quick "$each_seed" "$@"
    expect_quick "$each_seed" "$@" --classic
    expect_quick "$each_seed" "$@" --neck $(($3 / 10))
  done
}

expect_all_quick 10 8 5 20000
expect_all_quick 10 3 3 100000
expect_all_quick 4 2 2 1000000

# A piece in a single row has the fewest knobs, and so the widest necks, or none.
expect_all_quick 5 9 1 100000

# Here the search meets many wide lines that graze a socket before it meets any narrow neck.
expect_quick 102 2 2 1000000 --neck 100000
