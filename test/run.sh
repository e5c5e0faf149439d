#!/bin/sh
# Tests the output and exit codes of the built program, $PROGRAM. It runs in an empty folder.
set -eu

# Runs the program, saves what it prints in the files out and err, and checks its exit code.
expect_exit() {
  expected_code=$1
  shift
  code=0
  "$PROGRAM" "$@" > out 2> err || code=$?
  if [ "$code" != "$expected_code" ]; then
    echo "$*: expected exit code $expected_code, but got $code: $(cat err)"
    exit 1
  fi
}

expect_failure() {
  message=$1
  shift
  expect_exit "$@"
  echo "$message" | diff - err
  diff /dev/null out
}

expect_failure 'usage: expected one SCENARIO, after any options' 2
expect_failure 'missing: no such/file.txt' 3 'no such/file.txt'
expect_failure 'missing: .' 3 .
expect_failure 'missing: ' 3 ''

printf 'register ash 1\nbatch 0 ok ash:1:a1\n' > plain
expect_exit 0 plain
diff - out <<END
ash: published
  page 1 a1 pass 1
deliveries: accepted 1, repeated 0, refused 0
END

# An answer that's due at once meets even the shortest deadline.
expect_exit 0 --deadline 1 --tries 1 plain

# With no publish under way, a signal ends the run at once, and not an hour later.
printf 'register ash 1\nbatch 0 ok ash:1:a1\nbatch 0 silence\nlook a1 0 silence\n' > silent
for signal in INT TERM; do
  code=0
  timeout --preserve-status -s "$signal" -k 5 2 "$PROGRAM" --deadline 3600000 silent > out || code=$?
  [ "$code" = 4 ] || { echo "SIG$signal: expected exit code 4, but got $code"; exit 1; }
  diff - out <<END
ash: held stopped
  page 1 a1 cancelled 1
deliveries: accepted 1, repeated 0, refused 0
END
done
