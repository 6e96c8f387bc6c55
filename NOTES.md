# Notes

## Rules that must always hold
1. A member can accuse only its immediate successor in the current chain.
2. A result commits only with matching endorsements from more than two thirds of all members.
3. Neither rearranging the chain nor replacing a head ever changes a committed result or its number.
4. While at most a third of the members lie, no two members hold different results under one number,
   or one result under two numbers.
5. A rearrangement moves the accuser and the accused out of key positions, draws in a spare, and
   loses or repeats no member. The accused becomes the last spare, and the accuser the tail, unless
   it's the head. It draws in the spare that has waited longest, unless `strikes` has benched that one.
6. While fewer than a third of the members are faulty, every result reaches every sound member. Without
   `patience`, that takes a sound head and a network that delivers on time. With enough `patience`, the
   head may be faulty, the network only has to recover, and results are numbered in the plant's order.
7. Every spare is sent every committed result, even if it's benched.
8. No sound member enters a new term unless more than two thirds of all members cast matching votes
   for it.
9. The commits, rearrangements and new terms that are printed are just those that the members made.
10. A run exits 0 only if every result is committed, numbered from 1 with no gap.
11. A member that renumbers for the whole run is never among the endorsers of a result that's committed
    under its place in the plant's order.

## Other rules

### The chain
- The head has one result in the chain at a time. It numbers results from 1 in the order that they're
  submitted, and by their order in the script within a tick.
- A member waits (2 × MOST + 1) ticks for each member behind it in the chain. An answer that arrives
  on the tick that the wait ends is too late.
- An accusation that names the wrong member, or another chain of this or an earlier term, is printed
  as dismissed. Other bad messages are ignored.
- The head sends committed results to spares, and to members that have fallen behind, again and again
  until they're confirmed, or the run is finished. A new head takes every member to be behind at first.
  Without `patience`, nobody else sends them, so a spare that's cut off from the head gets none.

### Votes and terms
- With `patience`, a member ignores a result that's passed under a number other than its place in the
  plant's order, or down an earlier term's chain.
- A vote counts until its term is over, even at a member that holds the result. Votes against a later
  term's head count too, and enough of them take a member straight to the term after that.
- The catch-up for a vote has whichever of that result and the later ones its sender holds. The sender
  counts the vote first, so the catch-up tells of a term that this vote began.
- News of a term, and each result that's sent in it, carry the votes that began it. Such a result
  brings a member into the term even if it's then ignored for its number.
- A replaced head goes on until it hears of the new term. Its rearrangements until then are printed and
  counted, and the others still take committed results from it.
- Once a run is finished, only a head still votes, since it may have no other way to learn that its
  result has committed.

### Scripts and faults
- A script can't hold a control character other than a tab, outside its comments.
- A fault that several lines give a member at once counts once. But `slow` lines add up, and each
  `lose` line takes its share of what the others let through.
- The plant's results wait for a crashed member, and so do its timers, until it recovers. So do the
  messages that a `slow` member is holding when it crashes.
- `blame` and `frame` accuse nobody over a result from an earlier term's chain.
- A member that renumbers still takes committed results, passes on others' accusations as they are,
  and learns of a new chain or term from a result that it can't commit as the tail.
- If a `renumber` fault begins or ends while the member waits for its successor, its accusation still
  counts. It lacks the matching endorsement only if the member renumbers both when it passes the result
  on and when it accuses. An acknowledgment that it sends back during the fault has its endorsement
  under the next number, even if it passed the result on before.

### Runs and their output
- A run ends at the first conflict. It doesn't wait for a member with a fault that never ends, even one
  that hasn't begun yet, so that member may be left behind.
- A commit is printed once, for the first member that makes it.
- The closing list of members follows the latest term's last chain, even if some haven't heard of it.
- A run plays its first 100 futile repeats in full. Both of these kinds count toward that one 100:
  - A resend or a vote that can't reach any member that it would make a difference to, or can't make
    one until a slow member lets go of a message. Later ones are skipped up to the next thing that
    happens, and `--trace` doesn't show them. A held message from a skipped turn may still be sent, and
    `--trace` then shows it at the tick that it leaves.
  - In a script with a `slow` line, a catch-up that repeats results which the voter has got since it
    voted, or which the same member has already sent on their way to it. Later ones leave those results
    out, and aren't sent if they have no news.
