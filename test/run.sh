#!/bin/sh
# Tests the output and exit codes of the built program, $PROGRAM. It runs in an empty folder.
set -eu

# Runs a command, saves what it prints in the files out and err, and checks its exit code.
expect_exit() {
  expected_code=$1
  shift
  code=0
  "$@" > out 2> err || code=$?
  if [ "$code" != "$expected_code" ]; then
    echo "$*: expected exit code $expected_code, but got $code: $(cat err)"
    exit 1
  fi
}

expect_text() {
  grep -qF -- "$2" "$1" || { echo "expected '$2' in $1, but got: $(cat "$1")"; exit 1; }
}

printf 'unit ft = 0.3048 m\nheight = 36 ft -> m\n' > sheet
expect_exit 0 "$PROGRAM" sheet
expect_text out 'height = 11.0 m'

printf 'unit ft = 0.3 m\n' > supplier
expect_exit 1 "$PROGRAM" sheet supplier
expect_text out 'height is withheld'

printf 'check height <= 36 ft\n' > limits
expect_exit 4 "$PROGRAM" sheet limits
expect_text out 'check height <= 36 ft: undecided'

expect_exit 2 "$PROGRAM" missing
expect_text err 'no such file or folder'

expect_exit 3 sh -c '"$PROGRAM" sheet > /dev/full'
expect_text err 'the output is incomplete'

expect_exit 0 "$PROGRAM" --help
expect_text out usage
