#!/bin/sh
# Runs the built program, $PROGRAM, on a puzzle of fifty thousand pieces.
set -eu

# Runs the program with its output in the file out, and checks its exit code. Each run takes about
# a second, so the time limit only catches one that has become far slower.
expect_exit() {
  expected_code=$1
  shift
  code=0
  timeout 30 "$PROGRAM" "$@" > out || code=$?
  if [ "$code" != "$expected_code" ]; then
    echo "$*: expected exit code $expected_code, but got $code"
    exit 1
  fi
}

expect_line() {
  grep -qx -- "$1" out || { echo "expected '$1', but got: $(head -5 out)"; exit 1; }
}

expect_exit 0 cut 250 200 big.jigsaw --seed 1
expect_line 'cut: 50,000 pieces from a board of 12000 by 9600, with seed 1'

expect_exit 0 solve big.jigsaw --places
expect_line 'solved: 50,000 pieces on a board of 12000 by 9600'
expect_line 'areas: .*, and 115200000 in all'
test "$(grep -c '^piece ' out)" -eq 50000

sed 31415d big.jigsaw > missing.jigsaw
expect_exit 1 solve missing.jigsaw
expect_line 'not solved'
expect_line 'piece [0-9]*: an edge has no mate'

# The smallest pieces have the fewest different edges to choose from.
expect_exit 0 cut 500 500 small.jigsaw --size 32 --seed 1
expect_exit 0 solve small.jigsaw

expect_exit 0 cut 2 1 large.jigsaw --size 1000000 --seed 1
expect_exit 0 solve large.jigsaw
