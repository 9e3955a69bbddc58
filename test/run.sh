#!/bin/sh
# Tests the output and exit codes of the built program, $PROGRAM. It runs in an empty folder.
set -eu

# Runs a command, saves what it prints in the files out and err, and checks its exit code.
expect_exit() {
  expected_code=$1
  shift
  code=0
  "$@" > out 2> err || code=$?
  if [ "$code" != "$expected_code" ]; then
    echo "$*: expected exit code $expected_code, but got $code: $(cat err)"
    exit 1
  fi
}

expect_text() {
  grep -qF -- "$2" "$1" || { echo "expected '$2' in $1, but got: $(cat "$1")"; exit 1; }
}

# The example prints the tables that README.md shows.
project=$(dirname "$0")/..
expect_exit 0 "$PROGRAM" "$project/examples/positions.csv" "$project/examples/log.csv"
grep -E '^(KIND|pause|swelling|sinking) ' "$project/README.md" | diff - out
expect_exit 0 "$PROGRAM" "$project/examples/positions.csv" "$project/examples/log.csv" \
  --outlook --as-of 2024-04-15
grep -E '^(SINKING|2024-03-26) ' "$project/README.md" | diff - out

# A catalog that couldn't be written isn't reported as a success.
if [ -w /dev/full ]; then
  expect_exit 3 sh -c '"$@" > /dev/full' sh \
    "$PROGRAM" "$project/examples/positions.csv" "$project/examples/log.csv"
  expect_text err 'the output is incomplete'
fi

printf 'station,date,up_mm\nA,2024-01-01,0\n' > positions
printf 'station,date,event\n' > log
expect_exit 1 "$PROGRAM" positions log
expect_text err 'no two stations'

expect_exit 2 "$PROGRAM" missing log
expect_text err 'no such file or folder'

expect_exit 0 "$PROGRAM" --help
expect_text out usage
