#!/bin/sh
# Tests the output and exit codes of the built program, $PROGRAM. It runs in an empty folder.
set -eu

# Runs a command, saves what it prints in the files out and err, and checks its exit code.
expect_exit() {
  expected_code=$1
  shift
  code=0
  "$@" > out 2> err || code=$?
  if [ "$code" != "$expected_code" ]; then
    echo "$*: expected exit code $expected_code, but got $code: $(cat err)"
    exit 1
  fi
}

expect_text() {
  grep -qF -- "$2" "$1" || { echo "expected '$2' in $1, but got: $(cat "$1")"; exit 1; }
}

printf '##.\n#?.\n' > map
expect_exit 0 "$PROGRAM" -t 0.05 map
expect_text out '3 stressed'
expect_text out 'Along rows, 1 or more pairs: 5 in 10'

printf '.........\n' > wide
expect_exit 1 "$PROGRAM" -t 0.05 wide
expect_text err 'the limit is 8'

expect_exit 2 "$PROGRAM" -t 0.05 missing
expect_text err 'no such file or folder'

expect_exit 0 "$PROGRAM" --help
expect_text out usage

# A report that couldn't be written isn't passed off as a success.
if [ -w /dev/full ]; then
  expect_exit 3 sh -c '"$PROGRAM" -t 0.05 map > /dev/full'
  expect_text err 'the report is incomplete'
fi
