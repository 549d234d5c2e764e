# What the scripts here share. Each runs the built program, $PROGRAM, with both C modules loaded as
# they ship.

# expect_exit_within TIME CODE ARGUMENT...
# Runs the program, saves what it prints in the file out, and checks its exit code. A run that takes
# too long exits with 124.
expect_exit_within() {
  time_limit=$1 expected=$2
  shift 2
  code=0
  timeout "$time_limit" "$PROGRAM" "$@" > out 2>&1 || code=$?
  [ "$code" = "$expected" ] || { echo "$*: exited with $code, not $expected: $(cat out)"; exit 1; }
}

# expect_exit CODE ARGUMENT...
# The same with no time limit, which is what timeout takes 0 to mean.
expect_exit() { expect_exit_within 0 "$@"; }

expect_line() {
  grep -qxF -- "$1" out || { echo "expected the line '$1', but got: $(cat out)"; exit 1; }
}

# Each example in the last output is short, and replays with a difference at its last key alone.
# This overwrites out.
expect_examples_replay() {
  sed -n 's/^  keys: //p' out | sort -u > examples
  [ -s examples ]
  while IFS= read -r example; do
    printf '%s\n' "$example" | expect_exit 1 replay
    [ "$(wc -l < out)" -le 9 ]
    [ "$(grep -c '^!' out)" = 1 ]
    tail -n 1 out | grep -q '^!'
  done < examples
}
