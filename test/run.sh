#!/bin/sh
# Tests the output and exit codes of the built program, $PROGRAM. It runs in an empty folder.
set -eu

# Runs a command, saves what it prints in the files out and err, and checks its exit code.
expect_exit() {
  expected_code=$1
  shift
  code=0
  "$@" > out 2> err || code=$?
  if [ "$code" != "$expected_code" ]; then
    echo "$*: expected exit code $expected_code, but got $code: $(cat err)"
    exit 1
  fi
}

expect_text() {
  grep -qF -- "$2" "$1" || { echo "expected '$2' in $1, but got: $(cat "$1")"; exit 1; }
}

example="$(dirname "$0")/../examples/limestone.json"

expect_exit 0 "$PROGRAM" wedges "$example"
expect_text out 'North wall: 12 m high'

expect_exit 0 "$PROGRAM" faces "$example"
expect_text out 'Best direction:'

expect_exit 0 "$PROGRAM" pattern "$example"
expect_text out '2.9 m square, along 000/18'

expect_exit 0 "$PROGRAM" pattern "$example" --round
expect_text out '2.5 m square, along 000/18, rounded down from 2.9 m'

echo '{}' > empty.json
expect_exit 1 "$PROGRAM" wedges empty.json

expect_exit 2 "$PROGRAM" wedges missing
expect_text err 'no such file or folder'

# A report that couldn't be written mustn't look complete.
expect_exit 3 sh -c '"$PROGRAM" wedges "$1" > /dev/full' sh "$example"
expect_text err 'the output is incomplete'

expect_exit 0 "$PROGRAM" --help
expect_text out usage
