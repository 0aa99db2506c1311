#!/bin/sh
# Tests the output and exit codes of the built program, $PROGRAM. It runs in an empty folder.
set -eu

# Runs a command, saves what it prints in the files out and err, and checks its exit code.
expect_exit() {
  expected_code=$1
  shift
  code=0
  "$@" > out 2> err || code=$?
  if [ "$code" != "$expected_code" ]; then
    echo "$*: expected exit code $expected_code, but got $code: $(cat err)"
    exit 1
  fi
}

expect_text() {
  grep -qF -- "$2" "$1" || { echo "expected '$2' in $1, but got: $(cat "$1")"; exit 1; }
}

printf 'branch,members,minimum\nNorth,50,2\nSouth,50,\n' > branches.csv
expect_exit 0 "$PROGRAM" --size 5 branches.csv
expect_text out 'Adams: North and South are tied for 1 place.'

expect_exit 1 "$PROGRAM" --size 1 branches.csv
expect_text err 'the minimums add up to 2'

expect_exit 2 "$PROGRAM" --size 5 missing
expect_text err 'no such file or folder'

expect_exit 3 sh -c '"$PROGRAM" --size 5 branches.csv > /dev/full'
expect_text err 'the output is incomplete'

expect_exit 0 "$PROGRAM" --help
expect_text out usage
expect_text out 'minimum, cap and held'
expect_text out --keep-held
