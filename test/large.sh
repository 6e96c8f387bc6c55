#!/bin/sh
# Runs long and wide scripts through the built program, $PROGRAM.
set -e

# Takes the numbers of members and results. Every third member blames its successor and drops
# results, and every result still has to commit, in order.
check() {
  awk -v members="$1" -v results="$2" 'BEGIN {
    printf "members"
    for (i = 0; i < members; i++) printf " m%d", i
    print "\ndelay 1 4"
    for (i = 1; i < members; i += 3) printf "fault m%d blame\nfault m%d drop\n", i, i
    for (i = 1; i <= results; i++) printf "submit %d unit %d pass\n", i, i
  }' > script
  awk -v results="$2" 'BEGIN { for (i = 1; i <= results; i++) printf "  #%d unit %d pass\n", i, i }' > expected
  "$PROGRAM" script > out
  grep '^  #' out | cmp - expected
}

check 4 100000
check 100 300
check 1000 3

# An outage that lasts until the last tick takes no longer than a short one.
printf 'members A B C D\nfault D crash until 4294967295\nsubmit 0 x\n' > script
timeout 30 "$PROGRAM" script > out
