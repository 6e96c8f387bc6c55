#!/bin/sh
# Runs scripts with 100,000 results, and a fault or an outage for each, through the built program,
# $PROGRAM. Each takes a few seconds at most.
set -e

# Takes the start of the line for each result, and its window, in terms of that result's tick, t.
check() {
  awk -v line="$1" 'BEGIN {
    print "members A B C D"
    for (t = 0; t < 10000000; t += 100) print line, '"$2"'
    for (t = 0; t < 10000000; t += 100) print "submit", t, "unit", t
  }' > script
  timeout 45 "$PROGRAM" script > out || { echo "$1 $2: exit code $?"; exit 1; }
}

brief='"from", t, "until", t + 50'
check 'fault D crash' "$brief"
check 'cut A D' "$brief"
check 'lose 100' "$brief"
