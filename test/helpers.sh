# What the scripts here share. Each of them is given the built program as $PROGRAM.
#
# They run side by side, and each uses every core. So add to one of them, and don't start another
# that's heavy, or an unoptimized build will pass its time limits.

# Runs the program with its output in the file out, and checks its exit code. No run takes over
# a few seconds, so the time limit only catches one that has become far slower.
expect_exit() {
  expected_code=$1
  shift
  code=0
  timeout 30 "$PROGRAM" "$@" > out || code=$?
  if [ "$code" != "$expected_code" ]; then
    echo "$*: expected exit code $expected_code, but got $code"
    exit 1
  fi
}

expect_line() {
  grep -qx -- "$1" out || { echo "expected '$1', but got: $(head -5 out)"; exit 1; }
}
