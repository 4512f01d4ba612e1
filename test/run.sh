#!/bin/sh
# Tests the output and exit codes of the built program, $PROGRAM. It runs in an empty folder.
set -eu
project=$(dirname "$0")/..

# Runs a command, saves what it prints in the files out and err, and checks its exit code.
expect_exit() {
  expected_code=$1
  shift
  code=0
  "$@" > out 2> err || code=$?
  if [ "$code" != "$expected_code" ]; then
    echo "$*: expected exit code $expected_code, but got $code: $(cat err)"
    exit 1
  fi
}

expect_text() {
  grep -qF -- "$2" "$1" || { echo "expected '$2' in $1, but got: $(cat "$1")"; exit 1; }
}

expect_exit 0 "$PROGRAM" "$project/examples/maple-falls.txt" 2027
diff "$project/test/expected/maple-falls-2027.out" out

expect_exit 2 "$PROGRAM" missing 2027
expect_text err 'no such file or folder'

expect_exit 0 "$PROGRAM" --help
expect_text out usage
expect_text out 'the year to print'
expect_text out --holidays

# A list of holidays that can't be written isn't taken for an empty one.
if [ -w /dev/full ]; then
  expect_exit 4 sh -c '"$PROGRAM" "$1" 2027 --holidays > /dev/full' - "$project/examples/maple-falls.txt"
  expect_text err 'the output is incomplete'
fi
