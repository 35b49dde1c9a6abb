#!/bin/sh
# Tests the output and exit codes of the built program, $PROGRAM. It runs in an empty folder.
set -eu

# Runs a command, saves what it prints in the files out and err, and checks its exit code.
expect_exit() {
  expected_code=$1
  shift
  code=0
  "$@" > out 2> err || code=$?
  if [ "$code" != "$expected_code" ]; then
    echo "$*: expected exit code $expected_code, but got $code: $(cat err)"
    exit 1
  fi
}

expect_text() {
  grep -qF -- "$2" "$1" || { echo "expected '$2' in $1, but got: $(cat "$1")"; exit 1; }
}

examples=$(dirname "$0")/../examples

expect_exit 0 "$PROGRAM" numbers "$examples/stairs.sketch"
expect_text out '       13 12 11 10  9  8'

expect_exit 0 "$PROGRAM" load "$examples/stairs.sketch"
expect_text out 'A     10:20  0.720 A     12  C:2-13'

expect_exit 0 "$PROGRAM" load "$examples/shelf.sketch"
expect_exit 3 "$PROGRAM" drop "$examples/shelf.sketch"
expect_text out 'DIM TO: 83%'

expect_exit 0 "$PROGRAM" map "$examples/stairs.sketch"
expect_text out 'C,17,7,0,8,18'

expect_exit 0 "$PROGRAM" paint "$examples/stairs.sketch" "$examples/sunset.picture"
expect_text out 'C,8,136,255,0'

sed 's/~B/~-/' "$examples/stairs.sketch" > dark
expect_exit 3 "$PROGRAM" load dark
expect_text out 'UNPOWERED: 4 lamps, needing 0.240 A'

sed 's/<A/>A/' "$examples/stairs.sketch" > backward
expect_exit 1 "$PROGRAM" numbers backward
expect_text err 'backward:10:19: the signal enters this strip against its arrow'

expect_exit 2 "$PROGRAM" numbers missing
expect_text err 'no such file or folder'

if [ -w /dev/full ]; then
  expect_exit 2 sh -c '"$0" map "$1" > /dev/full' "$PROGRAM" "$examples/stairs.sketch"
  expect_text err 'the output is incomplete'
fi

expect_exit 0 "$PROGRAM" --help
expect_text out usage
