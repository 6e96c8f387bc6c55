#!/bin/sh
# Runs long and wide scripts through the built program, $PROGRAM.
set -e
. "$(dirname "$0")/common.sh"

# Takes the numbers of members and results, and any more lines for the script. Every third member
# blames its successor and drops results, and every result still has to commit, in order.
check_liars() {
  liars=$(awk -v members="$1" 'BEGIN {
    for (i = 1; i < members; i += 3) printf "fault m%d blame\nfault m%d drop\n", i, i
  }')
  write_script "$1" "$2" 1 1 "delay 1 4\n$liars\n$3"
  expect_finished 0 "$*"
  awk -v results="$2" 'BEGIN { for (i = 1; i <= results; i++) printf "  #%d unit %d pass\n", i, i }' > expected
  grep '^  #' out | cmp - expected
}

check_liars 4 100000
check_liars 100 300
check_liars 1000 3
check_liars 4 100000 'patience 200'
check_liars 7 50000 'strikes 3\nlose 1'
check_liars 1000 3 'strikes 1'

# Takes the numbers of members and results, more lines for the script, and how the output must end.
check_patience() {
  write_script "$1" "$2" 1 1 "$3"
  expect_finished 60 "$*"
  tail -n 1 out | grep -q ", $4 voted out.\$" || { tail -n 1 out; exit 1; }
}

check_patience 4 100000 'patience 20\ncut m0 m3' '0 heads'
check_patience 4 50000 'patience 3' '50,000 heads'
check_patience 1000 3 'patience 5000\nfault m0 crash' '1 head'
check_patience 4 1 'patience 20\nfault m0 crash\nfault m1 crash until 4294967295' '1 head'

# An outage that lasts until the last tick takes no longer than a short one.
write_script 4 1 0 0 'fault m3 crash until 4294967295'
expect_finished 30 'the longest outage'

# Takes the ticks between 100,000 results, and the faults of a spare that's very slow.
check_slow_spare() {
  write_script 4 100000 0 "$1" "patience 60\n$2"
  expect_finished 45 "$2"
}

check_slow_spare 10 'fault m3 crash until 1000000\nfault m3 slow 100000 until 3000000'

# Here its votes arrive while a result is in the chain, so they can't be skipped.
check_slow_spare 100 'fault m3 crash until 5000000\nfault m3 slow 1000036'

# And here it lets go of 500 votes at once.
check_slow_spare 100 'fault m3 crash until 5000000\nfault m3 slow 100000\nfault m3 crash from 5050000 until 5200000'
