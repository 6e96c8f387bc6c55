# Moving Suspects Down the Chain

An appliance plant stores its test results on a chain of servers, which are called members. A faulty
member may drop results or blame its neighbor, so the chain moves suspects out of key positions and
draws in spares. This program simulates that. You give it a script of members, results and faults, and
it prints each rearrangement of the chain and the results that were committed.

A member is **faulty**, or a liar, if a `fault` line in the script names it. All the others are **sound**.

## Running a script
This script is examples/liar.txt. It has four members, and the plant submits two results at tick 0.

    # B blames its neighbor, and drops results as well.
    members A B C D
    fault B blame
    fault B drop
    submit 0 washer 1001 pass
    submit 0 dryer 2001 fail

From the top of the project, these commands build the program and run that script:

    stet build
    tmp/main examples/liar.txt

The program prints the following. Each chain runs from its head to its tail, and the spares come after
the bar.

    tick 0: chain 1 is A B C | D
    tick 2: B accuses C over #1, so chain 2 is A D B | C
    tick 7: D accuses B over #1, so chain 3 is A C D | B
    tick 7: A commits #1, endorsed by A B D
    tick 9: D commits #2, endorsed by A C D

    Committed results
      #1 washer 1001 pass
      #2 dryer 2001 fail

    Members
      A: head, holds 2 of 2
      C: middle, holds 2 of 2
      D: tail, holds 2 of 2
      B: spare, holds 2 of 2

    Finished: 2 of 2 results committed, 2 rearrangements.

If you name no file, the program reads the script from standard input. `--trace` prints every message
too, and `--seed N` chooses other delays and losses. The same script and seed always give the same run.

| Exit code | Meaning |
|-|-|
| 0 | Every result is committed, numbered from 1 with no gap, and held by every member apart from those whose faults never end. |
| 1 | The run stopped before that. |
| 2 | The script or the command line can't be used. |
| 3 | The output couldn't be written. |
| 4 | Two commits conflict. That takes more than a third of the members, as in examples/too_many_liars.txt. |

## Writing a script
Each line is one of these, or is blank, or begins with `#`. Time is in ticks, from 0 to 4294967295.

| Line | Meaning |
|-|-|
| `members A B C D` | Comes first, and names at least four members in their first order, from the head. No name may begin with `#`. |
| `submit TICK TEXT` | The plant hands the head a result, which is all the rest of the line. With `patience`, it hands it to every member. |
| `delay LEAST MOST` | The ticks that a message takes, 1 and 1 by default. Timeouts follow from MOST. |
| `fault MEMBER KIND` | The member misbehaves. It may have several faults at once. |
| `cut MEMBER MEMBER` | The network loses all that the two send each other. |
| `lose PERCENT` | The network loses this share of all messages. |
| `patience TICKS` | A member votes against the head after waiting this long for a result. It may appear once, and TICKS is at least 1. |
| `strikes COUNT` | A member with this many strikes is benched, and the head draws in the other spares instead. It may appear once, and COUNT is from 1 to 4294967295. |
| `stop TICK` | The run ends after this tick at the latest. Otherwise it gives up when nothing has committed for a long time. |

A `fault`, `cut` or `lose` lasts for the whole run, unless it ends with `from TICK`, `until TICK` or
both, as in `fault B crash from 10 until 50`.

| Kind of fault | What the member does |
|-|-|
| `crash` | Nothing at all, but it keeps its memory. |
| `drop` | Takes no result from its predecessor, and passes none on. |
| `withhold` | Sends no acknowledgment back. |
| `blame` | Accuses its successor over every result, without waiting. |
| `frame MEMBER` | Accuses that member over every result, wherever it is. |
| `renumber` | Endorses each result under the next number, and only that. So its accusations don't count, and as the tail it doesn't commit. |
| `slow TICKS` | Holds each message that long before sending it. |
| `mutiny` | Also votes over each result as soon as it's handed it. This needs `patience`. |

`withhold` and `frame` do nothing while the member is the head, and without `patience` the head can't
be given them.

## How the chain works
The chain has just over two thirds of the members, which is a quorum, and the rest are spares. The head
numbers a result and sends it forward, and each member adds its endorsement. The tail then has a
quorum's endorsements, and commits. Acknowledgments gather on the way back, where each member commits
the result to its own ledger, and the head tells the spares.

A member that gets no answer in time accuses its successor. Those nearer the tail wait less, so the
accusation comes from next to the fault. The head makes the accused the last spare and the accuser
the tail, draws the first spare in behind itself, and sends the same result again under the same
number. It keeps the endorsements that come with accusations, and commits if they add up to a quorum,
so that several liars can't stall it by taking turns. Without `patience`, the head is never replaced.

### Voting out a head
With a `patience TICKS` line, the plant hands each result to every member, and a result's number is
its place in the plant's order. This is examples/crashed_head.txt, and how its output begins:

    members A B C D
    patience 20
    fault A crash from 10
    submit 0 washer 1001 pass
    submit 30 dryer 2001 fail
    submit 30 oven 3001 pass

    tick 0: chain 1 is A B C | D
    tick 2: C commits #1, endorsed by A B C
    tick 51: B C D vote out A over #2, so chain 2.1 is B C D | A
    tick 53: D commits #2, endorsed by B C D
    tick 57: D commits #3, endorsed by B C D

Each member waits for the first result that it's missing, afresh whenever it commits or enters a term,
which is one head's time in charge. Every TICKS, it sends the others a vote against the head. Votes for
the same term and result from more than two thirds of all members begin the next term, which the next
of the `members` heads. Chain 2.1 is term 2's first. The others reply to a vote with a catch-up, which
has the results that the voter is missing and news of any later term. So a member that's cut off from
the head still catches up.

**How much patience is enough?** A sound head needs time to get a result past the liars, and
(members × (spares + 1) + 2) of its timeouts are enough. Its timeout is (2 × MOST + 1) ticks for each
member behind it in the chain. With the default delay, that's a patience of 60 for four members, and
276 for seven. With a `strikes COUNT` line, add members × COUNT timeouts to that, for the reason that
the next section gives. Less will often do. Too little loses no committed result, but can vote out one
sound head after another, with nothing committed.

### Benching a dead server
Spares are drawn in by turns, so a dead one keeps coming back, and costs a timeout and a rearrangement
each time. With a `strikes COUNT` line, the head gives a member a strike each time it moves it out as
the accused. When it commits on a chain's acknowledgments, that chain's members lose all their strikes.
A member with COUNT strikes is benched. It keeps its place among the spares and is still sent every
result, but the head draws in the first of the others. In examples/dead_server.txt, B is passed over:

    tick 312: A accuses F over #4, so chain 6 is A G C D E | B F
    tick 412: A accuses G over #5, so chain 7 is A F C D E | B G

If every spare is benched, the head draws in the first all the same. So `strikes` changes nothing with
one spare, and `strikes 1`, which benches every member that's put out, does little. Try 2 or 3. Each
term starts with no strikes.

While a sound member is benched, faulty ones can take turns in the chain until they're benched too, so
a result can take longer. Without the extra patience, the head may be voted out in that time, which
clears the bench.

### When a run gives up
With no `stop` line, a run gives up when nothing has committed for a long time. It counts from the last
commit, or from the script's last change if that's later. Its limit is 2 × members × (spares + 1)
rearrangements, or that many of the head's timeouts, whichever comes first.
- Without `patience`, it gives up at that limit. But if the head has passed over a benched spare, the
  run goes on until half the limit has gone by since it last did so.
- With `patience`, it gives up once 2 × members heads have been voted out. It also gives up when it has
  reached the limit and over 2 × members × (TICKS + MOST) ticks have passed. For those two, a new term
  starts the count afresh.

## What a run costs
100,000 results on four members take a few seconds, even with a `fault`, `cut` or `lose` line for each.
An idle stretch costs next to nothing, whether a member is down, cut off or very slow, since repeats
that change nothing are skipped. With a fixed delay and no partial loss, that shows only in `--trace`.
These things do cost time or memory:
- Memory grows with members × members × results, since each member keeps every result's endorsements.
  100 members and 3,000 results take about 1 GB.
- A catch-up carries every later result. So a member with `mutiny` that recovers from a crash, and votes
  over all that it missed at once, is costly to simulate: 3,000 results take over 2 GB.
- A chain that's stuck on a result is rearranged at every timeout, and each time is played and printed.
  A slow member keeps all that it sends meanwhile in memory, so a very slow head can use that up.
- A slow member's replies aren't skipped if what they reply to takes exactly as long to reach it as the
  sender waits between repeats, as with `patience 1` and the default delay. Time and memory then grow
  with its slowness.
- Each message takes its chance with every `lose` line that's in force, so thousands at once are slow.

## What's proved, and what's tested
The proofs say what may be committed, and how the chain may change. That results get through at all is
only tested. `stet prove` checks the proofs, and `stet test --scripts` runs the tests.

### Proved of a sound member, whatever it's sent
Each rule is about what one member does with one message, timer or result. That the member is given
the script's `patience` and `strikes` is only tested. The rules on accusations, strikes and doing its
part are proved of its role, as the head or a follower. That it hands each message and timer to that
role is only tested too.
- **Accusations.** A good one names the accuser's immediate successor in the current chain, is about the
  result that's under way, and shows the endorsements of everyone up to the accuser. The head
  rearranges the chain whenever it gets a good one or its own wait for an answer runs out, and at no
  other time. Any other member accuses only its successor in the latest chain that it knows, and only
  when its wait runs out. While it waits, it relays a good accusation, and no other. That it sends the
  endorsements along with an accusation is only tested.
- **Rearranging** draws in a spare behind the head, makes the accused the last spare, makes the
  accuser the tail unless it's the head, keeps the others in order, and loses or repeats no member.
- **Strikes.** The head draws in the first spare that isn't benched, or the first spare if they all are.
  Without `strikes`, nobody is benched. A head starts with no strikes against anyone. A rearrangement
  gives the accused a strike, up to COUNT. A commit on a chain's acknowledgments clears the strikes of
  that chain's members. Nothing else changes them.
- **Commits.** Every result in a ledger has matching endorsements from more than two thirds of all
  members. No message, timeout, rearrangement or new head changes a committed result or its number.
- **Endorsements.** A member never endorses two results under one number, or one result under two, even
  after a rearrangement or in a new term.
- **Numbers.** With `patience`, each result that a member holds is numbered by its place among those
  that the member was handed.
- **Terms.** A member enters a new term only with matching signed votes against the previous term's
  head from more than two thirds of all members. With `patience`, it enters the next term as soon as a
  vote that it's sent makes that many, and joins a later term that a catch-up or a result tells it of.
  It never goes back. A term's first chain is the `members` line, turned to begin at that term's head.
- **Votes.** A member sends all the others a vote when the timer for its latest wait runs out, over the
  first result that it's been handed and doesn't hold. No other timer, message or result makes it vote.
- **Doing its part.** The head works on the first result that it doesn't hold, numbers it by the order
  that it was given them in, and drops none. It sends each one down each new chain, and sets a timer.
  A member passes on a new result from its predecessor if everyone before it has endorsed it, and it
  can too. It commits the result once the chain has endorsed and acknowledged it, and acknowledges only
  what it holds. A spare commits a result that it's sent with a quorum's endorsements.
- **Reports.** A member reports each commit that it makes and each term that it enters, and no other.
  The head reports each rearrangement once, with the accusation that caused it and the chain that it made.
- **Bad messages** can't crash a member while it checks them. The proof leaves out some of what it does
  next, which is only tested: storing a commit, sending a result down from the head, rearranging the
  chain, counting a vote, finding the results for its catch-up, and starting a wait.

### Proved of every run, for any script and seed
- No endorsement in a sound member's name is ever held or sent unless that member gave it.
- So while at most a third of the members are faulty, even if the head is one, no two members hold
  different results under one number, or one result under two, and the exit code is never 4.
- Each commit that the simulator announces is in that member's ledger, with those endorsements. Each
  rearrangement that it announces is a head's, and gave the chain that this head then has. Each term
  that it announces is the one that the member is then in. No fault hides a report or makes one up.
- The list of committed results has only what some member holds. It has all of that, unless a conflict
  ended the run, and a conflict is always between two commits that members really hold.
- The exit code is 0 only if that list has as many results as the script, numbered from 1 with no gap,
  and none twice. That's so whichever members are faulty.
- No message leaves a member while the simulator has it crashed. That those are the ticks which its
  `crash` lines name is only tested.

These proofs leave out reading the script and printing the output. They cover the eight kinds of fault
above, and a new kind would have to be proved too. Signatures are stand-ins: the compiler checks that
only the simulator hands out keys and makes results, and that a signature takes the signer's key.

With any number of liars, the simulator also compares each commit with the earlier ones as it runs.

### Only tested
- **Results get through.** With a sound head, fewer than a third faulty and a network that recovers,
  every result reaches every sound member. With enough patience, that holds though the head is faulty,
  and results are numbered in the plant's order. Both hold with `strikes` too. On a timely network, one
  liar costs at most two rearrangements, and a sound head with enough patience isn't voted out.
- **The rest of a member's rules.** Tests check how long each member waits, and when a wait starts
  afresh. They check that the head adds up endorsements from one chain to the next, and sends results to
  the spares, benched or not, and to members that are behind. They check that a member keeps the votes
  that it's sent and counts its own, what a catch-up holds, and that a new head starts at once, with no
  strikes and the script's COUNT.
- **The simulated world.** Tests cover reading scripts, the plant handing every member each result in
  order, the network's delays and losses, when a run stops, and the rest of what each fault does. That
  includes that a member which always renumbers never endorses a result under its place in the plant's
  order.
- **Speed and shortcuts.** A long crash, cut, total loss or slowness takes no longer to simulate than a
  short one, apart from the costs above, and a script with 100,000 `fault`, `cut` or `lose` lines takes
  seconds. A slow member's held votes don't each bring it all that it once missed. The shortcuts for
  this, which NOTES.md describes, agree with the members' rules, and skipping changes no result.
- **The output.** Tests cover handing each event on to be printed, its wording, the closing list of
  members, the counts, and the rest of choosing the exit code. They check that each voter in a printed
  term sent its vote. One reads the output of generated scripts, and checks it against the spec's rules
  and the members' ledgers.

## Where the code is
- The members' rules are in src/head.stet and src/follower.stet, and those for votes in src/member.stet
  and src/term.stet. src/chain.stet has the rearrangement, and src/bench.stet the strikes.
- The simulator is src/simulation.stet. src/agenda.stet orders what happens, src/commits.stet audits the
  commits, and src/watchdog.stet stops a run. src/misbehavior.stet plays the faults, and
  src/timetable.stet finds those that are in force.
- The simulator's shortcuts begin in src/skipping.stet, which skips idle stretches, and src/trimming.stet,
  which shortens catch-ups. Both ask src/foresight.stet what a member would do.
- A module's tests are beside it. src/runs/ has the tests of whole runs, and test/ tries the built program.
