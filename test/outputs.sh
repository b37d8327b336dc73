#!/bin/sh
# Has the built program, $PROGRAM, write to pipes and devices, which the simulated disk lacks.
set -eu

jigsaw() { timeout 30 "$PROGRAM" "$@"; }

# Each of these writes to the path that it's given, and far more than a pipe holds. The puzzle has
# some twenty batches.
write_puzzle() { jigsaw cut 150 140 "$1" --seed 1; }
write_drawing() { jigsaw solve puzzle --places --svg "$1"; }
write_necks() { jigsaw necks puzzle --under 1 --svg "$1"; }

# Runs the current writer, and notes its exit code, which a pipeline would lose.
write_to() {
  code=0
  "$writer" "$1" || code=$?
  echo "$code" > code
}

fail() { echo "$writer, $1" >&2; exit 1; }

expect_code() { [ "$(cat code)" = "$1" ] || fail "$2: exit code $(cat code), and not $1"; }

# What arrived and what was reported have to be just what they are for a plain file.
expect_as_for_a_file() {
  expect_code 0 "$1"
  cmp -s arrived expected || fail "$1: the output differs from a file's"
  cmp -s report expected_report || fail "$1: the report differs from a file's"
  rm arrived report code
}

write_puzzle puzzle > /dev/null
mkfifo pipe
ln -s arrived shortcut
ln -s /dev/stdout link

for writer in write_puzzle write_drawing write_necks; do
  "$writer" expected > expected_report

  write_to shortcut > report
  expect_as_for_a_file "a link to a file"

  timeout 30 cat pipe > arrived &
  write_to pipe > report
  wait
  expect_as_for_a_file "a named pipe"

  write_to /dev/fd/3 3>&1 > report | cat > arrived
  expect_as_for_a_file "a pipe on another descriptor"

  # However standard output is named, and wherever it leads, the report stays out of it.
  for name in /dev/stdout /dev/fd/1 link; do
    write_to "$name" 2> report | cat > arrived
    expect_as_for_a_file "$name as a pipe"

    write_to "$name" 2> report > arrived
    expect_as_for_a_file "$name as a file"
  done

  write_to arrived 2> report > arrived
  expect_as_for_a_file "standard output's own file"

  write_to /dev/null > /dev/null 2> report
  expect_code 0 "/dev/null"
  [ ! -s report ] || fail "/dev/null: a report that was thrown away has come back"

  write_to /dev/stdout | head -n 1 > /dev/null
  expect_code 141 "a reader that goes away"

  write_to /dev/full 2> /dev/null
  expect_code 2 "a full device"
done
