#!/bin/sh
# Tests the output and exit codes of the built program, $PROGRAM. It runs in an empty folder.
set -eu

# Runs a command, saves what it prints in the files out and err, and checks its exit code.
expect_exit() {
  expected_code=$1
  shift
  code=0
  "$@" > out 2> err || code=$?
  if [ "$code" != "$expected_code" ]; then
    echo "$*: expected exit code $expected_code, but got $code: $(cat err)"
    exit 1
  fi
}

expect_text() {
  grep -qF -- "$2" "$1" || { echo "expected '$2' in $1, but got: $(cat "$1")"; exit 1; }
}

cat > degree <<'END'
course A1 3 "Alpha"
course B1 3 "Beta"
degree "Both": all of { "X": 1 course from A1, B1  "Y": 3 credits from A1, B1 }
END

echo 'A1, B1' > plan
expect_exit 0 "$PROGRAM" degree plan
expect_text out '[x] Both'

expect_exit 3 "$PROGRAM" degree plan --tries 0
expect_text out 'Undecided'

echo 'A1, A1' > plan
expect_exit 1 "$PROGRAM" degree plan
expect_text out 'earns its credits once'

expect_exit 2 "$PROGRAM" degree missing
expect_text err 'no such file or folder'

expect_exit 0 "$PROGRAM" --help
expect_text out usage

# A report that's lost mustn't look like a verdict.
if [ -w /dev/full ]; then
  expect_exit 4 sh -c '"$0" degree plan > /dev/full' "$PROGRAM"
  expect_text err 'the output is incomplete'
fi
