#!/bin/sh
# Finds the necks of many pieces and of large ones, and then times that on many seeds.
set -eu
. "$(dirname "$0")/helpers.sh"

expect_exit 0 cut 40 25 fragile.jigsaw --size 170 --seed 1
expect_exit 1 necks fragile.jigsaw --under 10
expect_line 'narrowest neck: 3.6 on piece 760'
expect_line 'pieces under 10: 99 of 1000'

# Necks are found quickly, on many pieces or on large ones. This takes a cut's columns, rows and
# size, and then its narrowest neck.
expect_narrowest() {
  expect_exit 0 cut "$1" "$2" fragile.jigsaw --size "$3" --seed 1
  expect_exit 1 necks fragile.jigsaw --under 1000000
  expect_line "narrowest neck: $4"
}

expect_narrowest 250 200 48 '1.0 on piece 10'
expect_narrowest 250 200 170 '1.4 on piece 48583'
expect_narrowest 40 25 2000 '55.6 on piece 760'
expect_narrowest 2 2 1000000 '119828.1 on piece 3'

# In these, many lines that are narrow enough for a neck run across a socket.
expect_exit 0 cut 3 3 fragile.jigsaw --size 100000 --seed 10
expect_exit 1 necks fragile.jigsaw --under 8000
diff - out << END
narrowest neck: 7962.9 on piece 4
pieces under 8000: 1 of 9
piece 4: 7962.9 from point 193420 to 225274
END

expect_exit 0 cut 8 5 fragile.jigsaw --size 20000 --seed 1
expect_exit 1 necks fragile.jigsaw --under 1200
diff - out << END
narrowest neck: 1099.7 on piece 30
pieces under 1200: 3 of 40
piece 30: 1099.7 from point 116526 to 123236
piece 7: 1149.8 from point 68773 to 75584
piece 24: 1160.8 from point 30586 to 37169
END

# The rings are small enough to leave the board in view.
expect_exit 0 cut 250 200 big.jigsaw --seed 1
expect_exit 1 necks big.jigsaw --under 2 --svg big.svg
grep '^<circle ' big.svg | cut -d' ' -f4,7 | sort | uniq -c > out
expect_line " *4157 r='17' stroke-width='4'/>"

# Whatever shapes a cut's large pieces have, they're measured in seconds. This takes a seed, and then
# a cut's columns, rows, size and any options. Measuring takes under a second, so the time limit only
# catches a search that has lost its way.
expect_quick() {
  seed=$1 columns=$2 rows=$3 size=$4
  shift 4
  "$PROGRAM" cut "$columns" "$rows" large.jigsaw --size "$size" --seed "$seed" "$@" > out
  timeout 10 "$PROGRAM" necks large.jigsaw > out || {
    echo "necks exited with $? on cut $columns $rows --size $size --seed $seed $*"
    exit 1
  }
}

# This takes a number of seeds, and then a cut's columns, rows and size.
expect_all_quick() {
  seeds=$1
  shift
  for each_seed in $(seq "$seeds"); do
    expect_quick "$each_seed" "$@"
    expect_quick "$each_seed" "$@" --classic
    expect_quick "$each_seed" "$@" --neck $(($3 / 10))
  done
}

expect_all_quick 10 8 5 20000
expect_all_quick 10 3 3 100000
expect_all_quick 4 2 2 1000000

# A piece in a single row has the fewest knobs, and so the widest necks, or none.
expect_all_quick 5 9 1 100000

# Here the search meets many wide lines that graze a socket before it meets any narrow neck.
expect_quick 102 2 2 1000000 --neck 100000
