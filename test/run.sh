#!/bin/sh
# Tests the output and exit codes of the built program, $PROGRAM. It runs in an empty folder.
set -eu

examples=$(dirname "$0")/../examples

# Runs a command, saves what it prints in the files out and err, and checks its exit code.
expect_exit() {
  expected_code=$1
  shift
  code=0
  "$@" > out 2> err || code=$?
  if [ "$code" != "$expected_code" ]; then
    echo "$*: expected exit code $expected_code, but got $code: $(cat err)"
    exit 1
  fi
}

expect_text() {
  grep -qF -- "$2" "$1" || { echo "expected '$2' in $1, but got: $(cat "$1")"; exit 1; }
}

expect_exit 0 "$PROGRAM" "$examples/ferry.json"
expect_text out 'port wing floods through duct "cross duct"'
expect_text out 'OVER the limit'
expect_text out 'Final lean: 0.11° stbd'
expect_text out 'Smallest that stays within 15.00°: 1 m².'

expect_exit 0 "$PROGRAM" "$examples/ferry_cases.json" --size 1 --size 3
expect_text out 'Ferry, worst case "wing and store"'
expect_text out '17.80°'
expect_text out 'Smallest that stays within 15.00°: 3 m².'

expect_exit 0 "$PROGRAM" "$examples/ferry_ballast.json" --show 1 --size 1 --size 3
expect_text out 'as a weight      13.16°'
expect_text out 'half full        16.72°'
expect_text out 'Smallest that stays within 15.00°: 3 m².'

expect_exit 2 "$PROGRAM" missing
expect_text err 'no such file or folder'

expect_exit 0 "$PROGRAM" --help
expect_text out usage
