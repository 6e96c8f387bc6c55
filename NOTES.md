# Notes

## Open questions
- **Who replaces a faulty head?** SPEC.md has the head answer accusations, and gives nobody a way to
  accuse it, since it's no member's successor. So the head is never replaced. A faulty head can stop
  new results from committing, and the run then says so, but it can't break rules 1 to 4. When the
  head is itself the accuser, it stays where it is, and only the accused moves. Even a brief fault can
  stop the chain for good: after `fault A renumber until 1`, the first result commits as #2, and
  nothing commits again. The alternative is to let the members vote a head out.
- **Should a member that's cut off from the head still follow along?** It gets committed results only
  from the head, so with `cut A D`, a sound spare D gets none, and the run is unfinished. The
  alternative is for other members to pass results on too.
- **What are the "key positions"?** Taken to be those from which a member can do the same harm
  again. The accused becomes the last spare, where no result waits for it. The accuser becomes the
  tail, where it has nobody to accuse.

## Rules that must always hold
1. A member can accuse only its immediate successor in the current chain.
2. A result commits only with matching endorsements from more than two thirds of all members.
3. Rearranging the chain never changes a committed result or its number.
4. While at most a third of the members lie, no two members hold different results under one number,
   or one result under two numbers.
5. A rearrangement moves the accuser and the accused out of key positions, draws in a spare, and
   loses or repeats no member.
6. If the head is sound, fewer than a third of the members are faulty and the network delivers on
   time, every result reaches every sound member, spares included.
7. The commits and rearrangements that are printed are just those that the members made.

## Other rules
- The head has one result in the chain at a time. It numbers results from 1 in the order that they're
  submitted, and by their order in the script within a tick.
- A member waits (2 × MOST + 1) ticks for each member behind it in the chain. An answer that arrives
  on the tick that the wait ends is too late.
- An accusation counts only if it's about the result that's under way, and shows the endorsements of
  the accuser and of everyone before it. One that names the wrong member or chain is printed as
  dismissed, and other bad messages are ignored.
- Spares, and members that have fallen behind, get committed results only from the head, which sends
  them again until they're confirmed, or the run is finished. A run doesn't wait for a member with a
  fault that never ends, even one that hasn't begun yet, so that member may be left behind.
- Once the head has resent 100 times with no member that's behind able to hear it, the simulator
  skips such resends up to the next thing that happens, and `--trace` doesn't show them.
- A commit is printed once, for the first member that makes it.
- The plant's results wait for a crashed head, and a crashed member's timers wait until it recovers.
  So do the messages that a `slow` member is holding when it crashes.
- A fault that several lines give a member at once counts once. But `slow` lines add up, and each
  `lose` line takes its share of what the others let through.
- A script can't have the head `withhold` or `frame`, since it sends nothing back. Nor can it hold a
  control character other than a tab, outside its comments.
- With no `stop` line, a run gives up after 2 × members × (spares + 1) rearrangements with no commit,
  or after that many of the head's timeouts. It counts from the script's last change.
- A run ends at the first conflict.
