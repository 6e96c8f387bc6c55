# Reviews

## 2027-01-09, after `strikes`
Three bugs, all on unusual scripts. None is in the members' rules or in `strikes`.

### What was tried
- 30,000 random scripts on 4 to 13 members, with every kind of fault and outage, with and without
  `patience` and `strikes`. A separate checker read the output for each rearrangement, quorum and
  term, the results' order, and that a run finishes where NOTES.md's rules 6 and 9 say so. It checked
  who is benched only up to a run's first commit. One script failed, with bug 1.
- 30,000 more, with fixed delays and no partial loss, against a build that skips no resend or vote.
  The output was the same every time.
- The 16 given cases, and 1,000 results with a dead server under `strikes` 1 to 3 and `lose` 1 and 5.
- The ends of each number's range, repeated lines, CR LF, odd Unicode, members named like keywords, a
  full disk, the program's output as its input, 100,000 results, and outages up to the last tick.

### Bugs, worst first
**1. A run exits 0 and says "Finished", though #1 was never committed.**

    members A B C D
    fault A renumber
    fault B crash from 1000
    fault C crash from 1000
    fault D crash from 1000
    submit 0 x

It should say "Unfinished" and exit 1, since README.md gives 0 only if the results are "numbered from
1 with no gap". It does that without the three `crash` lines. With them, it lists just `#2 x`, prints
`Finished: 1 of 1 result committed, 182 rearrangements.` and exits 0. It was seen only where every
member has a fault that never ends, and `slow 0` will do for one.

**2. A very slow spare makes an idle stretch cost gigabytes.**

    members A B C D
    fault D slow 100000000
    submit 0 a
    submit 100000000 b

It should end at once, as it does with `crash` in place of `slow`, since only two commits happen. It
gives the right answer after 23 s, and takes 2.8 GB. With 4294967295 for both numbers, it had printed
nothing after 40 s, held 4.4 GB, and was killed.

**3. A long script with an outage for each result takes minutes.** This is examples/dead_server.txt,
carried on to the 100,000 results that test/large.sh uses:

    awk 'BEGIN {
      print "members A B C D E F G\nstrikes 2\nfault B crash"
      for (i = 1; i < 100000; i++) printf "lose 100 from %d until %d\n", 100 * i, 100 * i + 1
      for (i = 0; i < 100000; i++) printf "submit %d r%d\n", 100 * i, i
    }' | tmp/main

It should take seconds: with one `lose 10` line in place of the outages, the run has more
rearrangements and takes 2 s. It gives the right answer after 140 s. 10,000 results take 1.4 s, and
30,000 take 12 s.

### For the owner to decide
README.md or NOTES.md names each of these, so they aren't counted as bugs.
- **A mutineer that recovers from a crash can use up the memory.** On four members with `patience 60`,
  `fault D mutiny` and `fault D crash until 100000`, 3,000 results took 2.3 GB. With 5,000, the run
  was killed at about 6 GB.
- **A dead server is still drawn in when every spare is benched.** With 1,000 results, `lose 1` and D
  dead, `strikes 1` on seven members puts D out 39 times, just as no `strikes` does. No COUNT helps
  with one spare, as on four members. With `lose 5` on seven, `strikes 2` still puts D out 55 times.
- **A benched member that has recovered isn't drawn in when it's needed.** On seven members with
  `strikes 50`, B was benched and recovered, and then C and D died. The next result took 100
  rearrangements. With `patience 276`, the sound head was voted out.
- **A fault that hasn't begun excuses a member from holding results.** On four members with
  `cut A D until 50`, `fault D crash from 1000000` and `submit 0 x`, the run exits 0 with D holding
  nothing, though D had nearly a million sound ticks to catch up in.
- **A replaced head that's cut off floods the output.** On four members with `patience 60`, A cut from
  the rest from tick 50, and results at ticks 0, 100 and 1000000, the run prints and counts 166,742
  rearrangements, in 10 MB. With the last result at 100000000, it was killed at 500 MB.

## 2027-01-09, a second look
Three more bugs. None breaks the spec's three rules, or `strikes`. The code hasn't changed since the
review above, so its findings still stand.

### What was tried
- 20,000 random scripts on 4 to 22 members. About 12,800 traces were checked against a separate count of
  strikes, through later commits and terms, over 121,000 rearrangements. Runs were also compared with
  and without `--trace`, cut short by `stop`, moved later by up to 4,000,000,000 ticks, and with each
  window split in two. All agreed.
- A search over 180,000 scripts for the liars that hold a result up longest, on 7 to 19 members. It
  broke none of README.md's bounds on patience, on giving up, or on the cost of one liar.
- 8,000 scripts with outages of billions of ticks, and 4,400 with 8,000 results each, for time and
  memory. No run hung in silence, though 2,300 of the first kind were cut off at 300 KB of output.
- What each kind of fault sends, against README.md's table.
- Every Unicode space, control and format character in ten places in a script, odd numbers and seeds,
  a script through a link or a pipe, the same script twice, and closed input and output.

### Bugs, worst first
**1. A member that renumbers still endorses the right number, so a run finishes that shouldn't.**

    members A B C D
    fault B renumber
    fault C renumber
    fault D renumber
    submit 0 x

README.md says that such a member "endorses each result under the next number". So only A endorses x
as #1, and the run should commit nothing and exit 1. It prints `tick 10: A commits #1, endorsed by A B D`
and `Finished: 1 of 1 result committed, 2 rearrangements.`, and exits 0. Someone trying out this fault
would conclude that the chain survives it in three members of four. With `fault B renumber` alone, it
prints `B commits #1, endorsed by A B D`. If the fault is meant to be this mild, the table is wrong.

**2. A script with many `fault` lines takes minutes.** This is like bug 3 above, but has no `lose` or
`cut` line, so mending that one could leave it. A spare goes down briefly for each result:

    awk 'BEGIN {
      print "members A B C D"
      for (i = 0; i < 100000; i++) printf "fault D crash from %d until %d\n", 100 * i, 100 * i + 50
      for (i = 0; i < 100000; i++) printf "submit %d r%d\n", 100 * i, i
    }' | tmp/main

It should take seconds, as there's no rearrangement, and one `fault D crash until 10000000` in place
of those lines takes 2 s. It gives the right answer after 112 s.

**3. With `patience`, a member that recovers from a crash while it's very slow takes minutes.**

    awk 'BEGIN {
      print "members A B C D\npatience 60"
      print "fault D crash until 1000000\nfault D slow 100000 until 3000000"
      for (i = 0; i < 100000; i++) printf "submit %d r%d\n", 10 * i, i
    }' | tmp/main

It should take seconds: without either `fault` line, or without `patience`, it takes 2 s. It gives the
right answer after 117 s. README.md warns of such a cost only for a mutineer. With `slow 1000`, it
takes 3.5 s.

### For the owner to decide
README.md or NOTES.md names the first four. Each is on four members unless it says otherwise.
- **A stuck chain floods the output until the script's last line takes effect.** With B and C crashed,
  and results at ticks 0 and 10000000, the run prints over 1.6 million rearrangements, in 107 MB.
  `lose 100 until 10000000` does much the same, and so does `fault A drop` with `patience 10000000`.
- **A run can give up on a chain that's still working.** With `lose 50` and 1,000 results, it ends
  "Unfinished" after 234, and doesn't say that it gave up. With `stop 10000000`, it commits them all.
- **Without `patience`, one bad tick or one cut link is for good.** With `fault A renumber until 1` and
  results at ticks 0 and 100, the second never commits. With `cut A D`, the sound spare gets nothing.
- **Too little patience draws no warning.** On seven sound members, `patience 3` votes out 14 heads
  and commits nothing.
- **Memory grows with members × members × results, and README.md gives no limit.** With no faults,
  31 members and 100,000 results take 3.6 GB, 100 and 10,000 take 3.3 GB, and 1,000 and 100 take 3.1 GB.
- **A no-break space joins two names.** With one between D and E, `members A B C D E` runs with four
  members, and prints `chain 1 is A B C | D E`.
