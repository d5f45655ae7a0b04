#!/bin/sh
# Tests the output and exit codes of the built program, $PROGRAM. It runs in an empty folder.
set -eu
examples=$(dirname "$0")/../examples

# Runs a command, saves what it prints in the files out and err, and checks its exit code.
expect_exit() {
  expected_code=$1
  shift
  code=0
  "$@" > out 2> err || code=$?
  if [ "$code" != "$expected_code" ]; then
    echo "$*: expected exit code $expected_code, but got $code: $(cat err)"
    exit 1
  fi
}

expect_exit 0 "$PROGRAM" "$examples/assembly.json"
diff "$examples/assembly.txt" out

expect_exit 1 "$PROGRAM" "$examples/overpromised.json"
diff "$examples/overpromised.txt" err
test ! -s out

expect_exit 2 "$PROGRAM" missing
grep -q 'no such file or folder' err

if [ -e /dev/full ]; then
  expect_exit 3 sh -c '"$PROGRAM" "$1" > /dev/full' sh "$examples/assembly.json"
fi
