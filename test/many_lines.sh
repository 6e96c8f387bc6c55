#!/bin/sh
# Runs scripts with 100,000 results, and a fault or an outage for each, through the built program,
# $PROGRAM. Each takes a few seconds at most.
set -e

# Takes the start of the line for each result, its window, in terms of that result's tick, t, and
# any other line for the script.
check() {
  awk -v line="$1" -v other="$3" 'BEGIN {
    print "members A B C D\n" other
    for (t = 0; t < 10000000; t += 100) print line, '"$2"'
    for (t = 0; t < 10000000; t += 100) print "submit", t, "unit", t
  }' > script
  timeout 45 "$PROGRAM" script > out || { echo "$1 $2: exit code $?"; exit 1; }
}

exit_early=
brief='"from", t, "until", t + 50'
for line in 'fault D crash' 'cut A D' 'lose 100' 'lose 10' 'fault B drop' 'fault B withhold' \
    'fault B blame' 'fault B frame D' 'fault B renumber' 'fault D slow 3'; do
  check "$line" "$brief"
done

check 'fault D mutiny' "$brief" 'patience 60'

# Nor does it matter if the windows overlap, or follow on from each other in any order.
overlapping='"from", t, "until", t + 5000000'
for line in 'fault D crash' 'cut A D' 'fault B blame' 'fault D slow 1'; do
  check "$line" "$overlapping"
done

check 'fault A crash' '"from", 9999900 - t, "until", 10000000 - t'
