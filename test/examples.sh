#!/bin/sh
# Runs each script in examples/ through the built program, $PROGRAM, and checks how it ends.
set -e
examples=$(dirname "$0")/../examples

expect_end() {
  code=0
  "$PROGRAM" "$examples/$1" > out || code=$?
  if [ "$code" != "$2" ] || [ "$(tail -n 1 out)" != "$3" ]; then
    echo "$1: expected exit code $2 and '$3', but got $code and: $(cat out)"
    exit 1
  fi
}

expect_end liar.txt 0 'Finished: 2 of 2 results committed, 2 rearrangements.'
expect_end bad_day.txt 0 'Finished: 4 of 4 results committed, 2 rearrangements.'
expect_end crashed_head.txt 0 'Finished: 3 of 3 results committed, 0 rearrangements, 1 head voted out.'
expect_end dead_server.txt 0 'Finished: 5 of 5 results committed, 6 rearrangements.'
expect_end too_many_liars.txt 4 \
  'Conflict: #2 "washer 1001 pass" and #1 "washer 1001 pass" were both committed, with 2 of 4 members faulty.'
