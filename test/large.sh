#!/bin/sh
# Runs long and wide scripts through the built program, $PROGRAM.
set -e

# Takes the numbers of members and results, and any more lines for the script. Every third member
# blames its successor and drops results, and every result still has to commit, in order.
check() {
  awk -v members="$1" -v results="$2" 'BEGIN {
    printf "members"
    for (i = 0; i < members; i++) printf " m%d", i
    print "\ndelay 1 4"
    for (i = 1; i < members; i += 3) printf "fault m%d blame\nfault m%d drop\n", i, i
    for (i = 1; i <= results; i++) printf "submit %d unit %d pass\n", i, i
  }' > script
  printf '%b\n' "$3" >> script
  awk -v results="$2" 'BEGIN { for (i = 1; i <= results; i++) printf "  #%d unit %d pass\n", i, i }' > expected
  "$PROGRAM" script > out
  grep '^  #' out | cmp - expected
}

check 4 100000
check 100 300
check 1000 3
check 4 100000 'patience 200'
check 7 50000 'strikes 3\nlose 1'
check 1000 3 'strikes 1'

# Takes the numbers of members and results, more lines for the script, and how the output must end.
check_patience() {
  awk -v members="$1" -v results="$2" -v lines="$3" 'BEGIN {
    printf "members"
    for (i = 0; i < members; i++) printf " m%d", i
    print "\n" lines
    for (i = 1; i <= results; i++) printf "submit %d unit %d pass\n", i, i
  }' > script
  timeout 60 "$PROGRAM" script > out
  tail -n 1 out | grep -q ", $4 voted out.\$" || { tail -n 1 out; exit 1; }
}

check_patience 4 100000 'patience 20\ncut m0 m3' '0 heads'
check_patience 4 50000 'patience 3' '50,000 heads'
check_patience 1000 3 'patience 5000\nfault m0 crash' '1 head'
check_patience 4 1 'patience 20\nfault m0 crash\nfault m1 crash until 4294967295' '1 head'

# An outage that lasts until the last tick takes no longer than a short one.
printf 'members A B C D\nfault D crash until 4294967295\nsubmit 0 x\n' > script
timeout 30 "$PROGRAM" script > out

# Takes the ticks between 100,000 results, and the faults of a spare that's very slow.
check_slow_spare() {
  awk -v gap="$1" -v faults="$2" 'BEGIN {
    print "members A B C D\npatience 60\n" faults
    for (i = 0; i < 100000; i++) printf "submit %d unit %d pass\n", gap * i, i
  }' > script
  timeout 45 "$PROGRAM" script > out || { echo "$2: exit code $?"; exit 1; }
}

check_slow_spare 10 'fault D crash until 1000000\nfault D slow 100000 until 3000000'

# Here its votes arrive while a result is in the chain, so they can't be skipped.
check_slow_spare 100 'fault D crash until 5000000\nfault D slow 1000036'

# And here it lets go of 500 votes at once.
check_slow_spare 100 'fault D crash until 5000000\nfault D slow 100000\nfault D crash from 5050000 until 5200000'
