#!/bin/sh
# Runs the built program, $PROGRAM, on a puzzle of fifty thousand pieces.
set -eu

timeout 60 "$PROGRAM" cut 250 200 big.jigsaw --seed 1 > out
grep -q '^cut: 50,\?000 pieces from a board of 12000 by 9600' out
test "$(wc -l < big.jigsaw)" -eq 50001
