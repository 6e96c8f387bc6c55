#!/bin/sh
# Tests the output and exit codes of the built program, $PROGRAM. It runs in an empty folder.
set -e
set -u

# Runs a command, saves what it prints in the files out and err, and checks its exit code.
expect_exit() {
  expected_code=$1
  shift
  code=0
  "$@" > out 2> err || code=$?
  if [ "$code" != "$expected_code" ]; then
    echo "$*: expected exit code $expected_code, but got $code: $(cat err)"
    exit 1
  fi
}

expect_text() {
  grep -qF -- "$2" "$1" || { echo "expected '$2' in $1, but got: $(cat "$1")"; exit 1; }
}

printf 'members A B C D\ncut B C\nsubmit 0 washer 1 pass\n' > script
expect_exit 0 "$PROGRAM" script
expect_text out 'B accuses C over #1, so chain 2 is A D B | C'
expect_text out '#1 washer 1 pass'

if [ -w /dev/full ]; then
  expect_exit 3 sh -c '"$PROGRAM" script > /dev/full'
  expect_text err 'the output is incomplete'
fi

echo 'lose 100' >> script
expect_exit 1 "$PROGRAM" script
expect_text out Unfinished

expect_exit 2 "$PROGRAM" missing
expect_text err 'no such file or folder'

expect_exit 0 "$PROGRAM" --help
expect_text out usage
