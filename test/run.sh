#!/bin/sh
# Tests the output and exit codes of the built program, $PROGRAM. It runs in an empty folder.
set -eu

# Runs the program, saves what it prints in the files out and err, and checks its exit code.
expect_exit() {
  expected_code=$1
  shift
  code=0
  "$PROGRAM" "$@" > out 2> err || code=$?
  if [ "$code" != "$expected_code" ]; then
    echo "$*: expected exit code $expected_code, but got $code: $(cat err)"
    exit 1
  fi
}

expect_failure() {
  message=$1
  shift
  expect_exit "$@"
  echo "$message" | diff - err
  diff /dev/null out
}

expect_failure 'usage: expected one SCENARIO, after any options' 2
expect_failure 'missing: no such/file.txt' 3 'no such/file.txt'
expect_failure 'missing: .' 3 .
expect_failure 'missing: ' 3 ''
