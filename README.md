# Moving Suspects Down the Chain

Simulates a chain of servers that stores an appliance plant's test results, though some members may
drop results or blame their neighbors. It prints every rearrangement and the committed results.

    stet build
    tmp/main examples/liar.txt

That script has four members, of which B blames its neighbor and drops results. The output begins
like this, with the spares after the bar:

    tick 0: chain 1 is A B C | D
    tick 2: B accuses C over #1, so chain 2 is A D B | C
    tick 7: D accuses B over #1, so chain 3 is A C D | B
    tick 7: A commits #1, endorsed by A B D
    tick 9: D commits #2, endorsed by A C D

    Committed results
      #1 washer 1001 pass
      #2 dryer 2001 fail

With no file, it reads standard input. `--trace` prints every message too, and `--seed N` chooses
other delays and losses. The same script and seed always give the same run.

| Exit code | Meaning |
|-|-|
| 0 | Every result is committed, numbered from 1 with no gap, and held by every member apart from those whose faults never end. |
| 1 | The run stopped before that. |
| 2 | The script or the command line can't be used. |
| 3 | The output couldn't be written. |
| 4 | Two commits conflict. That takes more than a third of the members, as in examples/too_many_liars.txt. |

## How the chain works
The chain has just over two thirds of the members, and the rest are spares. The head numbers a result
and sends it forward, and each member adds its endorsement. The tail then has a quorum and commits.
Acknowledgments gather on the way back, where each member commits, and the head tells the spares.

A member that gets no answer in time accuses its successor. Those nearer the tail wait less, so the
accusation comes from next to the fault. The head makes the accused the last spare and the accuser
the tail, draws the first spare in behind itself, and sends the same result again under the same
number. It keeps the endorsements that come with accusations, and commits if they add up to a quorum,
so that several liars can't stall it by taking turns. The head itself is never replaced (NOTES.md).

src/head.stet and src/follower.stet have the members' rules, src/chain.stet the rearrangement, and
src/simulation.stet the simulator.

## Scripts
Each line is one of these, or is blank, or begins with `#`. Time is in ticks, from 0 to 4294967295.

| Line | Meaning |
|-|-|
| `members A B C D` | Comes first, and names at least four members in their first order, from the head. No name may begin with `#`. |
| `submit TICK TEXT` | The plant hands the head a result, which is all the rest of the line. |
| `delay LEAST MOST` | The ticks that a message takes, 1 and 1 by default. Timeouts follow from MOST. |
| `fault MEMBER KIND` | The member misbehaves. It may have several faults at once. |
| `cut MEMBER MEMBER` | The network loses all that the two send each other. |
| `lose PERCENT` | The network loses this share of all messages. |
| `stop TICK` | The run ends after this tick at the latest. Otherwise it gives up when nothing has committed for a long time. |

A `fault`, `cut` or `lose` lasts for the whole run, unless it ends with `from TICK`, `until TICK` or
both, as in `fault B crash from 10 until 50`.

| Kind of fault | What the member does |
|-|-|
| `crash` | Nothing at all, but it keeps its memory. |
| `drop` | Takes no result from its predecessor, and passes none on. |
| `withhold` | Sends no acknowledgment back. |
| `blame` | Accuses its successor over every result, without waiting. |
| `frame MEMBER` | Accuses that member over every result, wherever it is. |
| `renumber` | Endorses each result under the next number. |
| `slow TICKS` | Holds each message that long before sending it. |

## What's proved, and what's tested
### Proved of a sound member, whatever it's sent
- **Accusations.** The head rearranges the chain in just two cases, and always does in those. One is an
  accusation of the accuser's immediate successor in the current chain, about the result that's under
  way, with the endorsements of everyone up to the accuser. The other is its own timer for that chain
  and result, and then it's the accuser. Any other member accuses only its successor in the latest
  chain that it knows, and only on its timer for that chain and result. It relays good accusations,
  and no others.
- **Rearranging** draws in the first spare behind the head, makes the accused the last spare, makes the
  accuser the tail unless it's the head, keeps the others in order, and loses or repeats no member.
- **Commits.** Every result in a ledger has matching endorsements from more than two thirds of all
  members. No message, timeout or rearrangement changes a committed result or its number.
- **Endorsements.** A member signs one only through its `Endorser`, which forgets nothing in a
  rearrangement. That refuses a second result for a number or a second number for a result, and
  nothing else.
- **Doing its part.** The head commits results in the order that it's given them, numbers them from 1,
  and drops none. It sends each one down each new chain, and sets a timer. A member passes on a result
  that's due, commits it once the chain has endorsed and acknowledged it, and acknowledges only what it
  holds. A spare commits what a quorum has endorsed. Each of these is about one step, and doesn't say
  that the next message comes.
- **Reports.** A member reports each commit that it makes, and no other. The head reports each
  rearrangement once, with the accusation that caused it and the chain that it made.
- **Bad messages** can't crash a member, short of billions of members, results or rearrangements. This
  leaves out the head's `send_down`, which checks as it runs that no result gets two numbers, and
  `Chain.rearranged`, which checks that the accusation is allowed.

### Proved of every run, for any script and seed
- No endorsement in a sound member's name is ever held or sent unless its `Endorser` gave it. A member
  is sound here if no `fault` line names it.
- So while at most a third of the members are faulty, even if the head is one, no two members hold
  different results under one number, or one result under two, and the exit code is never 4.
- Each commit that the simulator announces is in that member's ledger, with those endorsements. Each
  rearrangement that it announces is the head's, and gave the chain that the head then has. No fault
  hides a report or makes one up.
- The list of committed results has only what some member holds. It has all of that, unless a conflict
  ended the run, and a conflict is always between two commits that members really hold.
- No message leaves a member while it's crashed.

These start from the script once it's been read, and stop at the events and the list that the simulator
has ready to print. They cover the seven kinds of fault above, and a new kind would have to be proved
too. Signatures are stand-ins: the compiler checks that only the simulator hands out keys and makes
results, and that a signature takes the signer's key.

With any number of liars, the simulator also compares each commit with the earlier ones as it runs.

### Only tested
- With a sound head, fewer than a third faulty and a network that recovers, every result reaches every
  sound member. On a timely network, one liar costs at most two rearrangements.
- How long each member waits, that the head adds up endorsements from one chain to the next, and that
  it sends results to the spares and to members that are behind.
- Reading scripts, the network's delays and losses, the rest of what each fault does, and when a run
  stops.
- That a long crash, cut or total loss takes no longer to simulate than a short one, apart from the
  rearrangements that it causes, and that skipping resends for that (NOTES.md) changes no result.
- Handing each event on to be printed, wording it, and choosing the exit code. A test reads the output
  of generated scripts, and checks it against the spec's rules and the members' ledgers.
