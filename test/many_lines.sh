#!/bin/sh
# Runs scripts with 100,000 results, and a fault or an outage for each, through the built program,
# $PROGRAM. Each takes a few seconds at most.
set -e
. "$(dirname "$0")/common.sh"

# Takes the start of the line for each result, its window, in terms of that result's tick, t, and
# any other line for the script.
check() {
  lines=$(awk -v line="$1" 'BEGIN { for (t = 0; t < 10000000; t += 100) print line, '"$2"' }')
  write_script 4 100000 0 100 "$3\n$lines"
  expect_finished 45 "$1 $2"
}

brief='"from", t, "until", t + 50'
for line in 'fault m3 crash' 'cut m0 m3' 'lose 100' 'lose 10' 'fault m1 drop' 'fault m1 withhold' \
    'fault m1 blame' 'fault m1 frame m3' 'fault m1 renumber' 'fault m3 slow 3'; do
  check "$line" "$brief"
done

check 'fault m3 mutiny' "$brief" 'patience 60'

# Nor does it matter if the windows overlap, or follow on from each other in any order.
overlapping='"from", t, "until", t + 5000000'
for line in 'fault m3 crash' 'cut m0 m3' 'fault m1 blame' 'fault m3 slow 1'; do
  check "$line" "$overlapping"
done

check 'fault m0 crash' '"from", 9999900 - t, "until", 10000000 - t'
