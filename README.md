# Moving Suspects Down the Chain

Simulates a chain of servers that stores an appliance plant's test results, though some members may
drop results or blame their neighbors. It prints every rearrangement and the committed results.

    stet build
    tmp/main examples/liar.txt

That script has four members, of which B blames its neighbor and drops results. The output begins
like this, with the spares after the bar:

    tick 0: chain 1 is A B C | D
    tick 2: B accuses C over #1, so chain 2 is A D B | C
    tick 7: D accuses B over #1, so chain 3 is A C D | B
    tick 7: A commits #1, endorsed by A B D
    tick 9: D commits #2, endorsed by A C D

    Committed results
      #1 washer 1001 pass
      #2 dryer 2001 fail

With no file, it reads standard input. `--trace` prints every message too, and `--seed N` chooses
other delays and losses. The same script and seed always give the same run.

| Exit code | Meaning |
|-|-|
| 0 | Every result is committed, and held by every member apart from those whose faults never end. |
| 1 | The run stopped before that. |
| 2 | The script or the command line can't be used. |
| 3 | The output couldn't be written. |
| 4 | Two commits conflict. That takes more than a third of the members, as in examples/too_many_liars.txt. |

## How the chain works
The chain has just over two thirds of the members, and the rest are spares. The head numbers a result
and sends it forward, and each member adds its endorsement. The tail then has a quorum and commits.
Acknowledgments gather on the way back, where each member commits, and the head tells the spares.

A member that gets no answer in time accuses its successor. Those nearer the tail wait less, so the
accusation comes from next to the fault. The head makes the accused the last spare and the accuser
the tail, draws the first spare in behind itself, and sends the same result again under the same
number. It keeps the endorsements that come with accusations, and commits if they add up to a quorum,
so that several liars can't stall it by taking turns. The head itself is never replaced (NOTES.md).

src/head.stet and src/follower.stet have the members' rules, src/chain.stet the rearrangement, and
src/simulation.stet the simulator.

## Scripts
Each line is one of these, or is blank, or begins with `#`. Time is in ticks, from 0 to 4294967295.

| Line | Meaning |
|-|-|
| `members A B C D` | Comes first, and names at least four members in their first order, from the head. |
| `submit TICK TEXT` | The plant hands the head a result. |
| `delay LEAST MOST` | The ticks that a message takes, 1 and 1 by default. Timeouts follow from MOST. |
| `fault MEMBER KIND` | The member misbehaves. It may have several faults at once. |
| `cut MEMBER MEMBER` | The network loses all that the two send each other. |
| `lose PERCENT` | The network loses this share of all messages. |
| `stop TICK` | The run ends after this tick at the latest. Otherwise it gives up when nothing has committed for a long time. |

A `fault`, `cut` or `lose` lasts for the whole run, unless it ends with `from TICK`, `until TICK` or
both, as in `fault B crash from 10 until 50`.

| Kind of fault | What the member does |
|-|-|
| `crash` | Nothing at all, but it keeps its memory. |
| `drop` | Takes no result from its predecessor, and passes none on. |
| `withhold` | Sends no acknowledgment back. |
| `blame` | Accuses its successor over every result, without waiting. |
| `frame MEMBER` | Accuses that member over every result, wherever it is. |
| `renumber` | Endorses each result under the next number. |
| `slow TICKS` | Holds each message that long before sending it. |

## What's proved, and what's tested
Proved:
- Only an accusation of the accuser's immediate successor in the head's current chain makes the head
  rearrange it. A sound member sends or relays no other kind, going by the latest chain that it knows.
- Every result in a member's ledger has matching endorsements from more than two thirds of all members.
- No message, timeout or rearrangement changes a committed result or its number, and the head keeps
  a result under the same number until it commits it.
- A rearrangement draws in the first spare, makes the accused a spare, makes the accuser the tail
  unless it's the head, and loses or repeats no member.
- While at most a third of the members lie, no two ledgers have different results under one number,
  or one result under two. This assumes that a sound member's endorsements all come from its
  `Endorser`. That the members sign in no other way is only tested, and the simulator also compares
  every commit with the earlier ones as it runs.

The compiler checks that only the simulator hands out keys and makes results, and that a signature
takes the signer's key.

Only tested:
- With a sound head, fewer than a third faulty and a network that recovers, every result reaches every
  sound member. On a timely network, one liar costs at most two rearrangements.
- The members' timeouts, their checks of acknowledgments, and catching up.
- Reading scripts, the simulated network and faults, and the printed report.
