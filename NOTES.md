# Notes

## Open questions
- **What if a `renumber` fault begins or ends while the member waits for its successor?** The ticket
  says that its accusations lack its matching endorsement while the fault lasts, and that endorsements
  from before or after it count as they did. So an accusation lacks it only if the member renumbers both
  when it passes the result on and when it accuses. An acknowledgment that it sends back during the
  fault has its endorsement under the next number, even if it passed the result on before.

## Rules that must always hold
1. A member can accuse only its immediate successor in the current chain.
2. A result commits only with matching endorsements from more than two thirds of all members.
3. Neither rearranging the chain nor replacing a head ever changes a committed result or its number.
4. While at most a third of the members lie, no two members hold different results under one number,
   or one result under two numbers.
5. A rearrangement moves the accuser and the accused out of key positions, draws in a spare, and
   loses or repeats no member. The accused becomes the last spare, and the accuser the tail, unless
   it's the head.
6. Without `patience`, if the head is sound, fewer than a third of the members are faulty and the
   network delivers on time, every result reaches every sound member, spares included.
7. The commits, rearrangements and new terms that are printed are just those that the members made.
8. No sound member enters a new term unless more than two thirds of all members cast matching votes
   for it.
9. With enough `patience`, a network that recovers and fewer than a third faulty, the head perhaps
   among them, every result reaches every sound member, numbered in the plant's order.
10. Without `strikes`, nobody is benched, and the spare that has waited longest is always drawn in.
11. A benched member is sent every committed result, like any spare.
12. A run exits 0 only if every result is committed, numbered from 1 with no gap.
13. A member that renumbers for the whole run is never among the endorsers of a result that's committed
    under its place in the plant's order.

## Other rules
- The head has one result in the chain at a time. It numbers results from 1 in the order that they're
  submitted, and by their order in the script within a tick.
- A member waits (2 × MOST + 1) ticks for each member behind it in the chain. An answer that arrives
  on the tick that the wait ends is too late.
- An accusation counts only if it's about the result that's under way, and shows the endorsements of
  the accuser and of everyone before it. One that names the wrong member or chain is printed as
  dismissed, and other bad messages are ignored.
- The head sends committed results to spares, and to members that have fallen behind, again and again
  until they're confirmed, or the run is finished. A run doesn't wait for a member with a fault that
  never ends, even one that hasn't begun yet, so that member may be left behind.
- After 100 resends or votes that can't reach any member that they'd make a difference to, the
  simulator skips such ones up to the next thing that happens, and `--trace` doesn't show them. It also
  skips those that can't make one until a slow member lets go of a message. A held message from a
  skipped turn may still be sent, and `--trace` then shows it at the tick that it leaves.
- In a script with a `slow` line, an answer counts toward that 100 if it repeats results that the voter
  has got since it voted, or that the same member has already sent on their way to it. After those, such
  an answer leaves them out, and isn't sent if it has no news.
- A commit is printed once, for the first member that makes it.
- The plant's results wait for a crashed member, and so do its timers, until it recovers. So do the
  messages that a `slow` member is holding when it crashes.
- A member that renumbers still takes committed results, passes on others' accusations as they are,
  and learns of a new chain or term from a result that it can't commit as the tail.
- A fault that several lines give a member at once counts once. But `slow` lines add up, and each
  `lose` line takes its share of what the others let through.
- A script can't hold a control character other than a tab, outside its comments.
- A run ends at the first conflict.

### With `strikes`
- A member gets a strike each time a rearrangement moves it out as the accused, and in no other way.
  With COUNT strikes it's benched.
- The head draws in the spare that has waited longest of those that aren't benched, or of all if they
  all are. The other spares keep their order. So a benched member has no other way back before a new term.
- When the head commits on a chain's acknowledgments, that chain's members lose all their strikes.
  Being drawn in clears none, and nor does a commit on endorsements that came with accusations or in
  the answer to a vote.
- Each term starts with no strikes, even if its head has headed an earlier one.

### Without `patience`
- The head is never replaced, so even a brief fault of its can stop the chain for good. Only it sends
  on committed results, so a spare that's cut off from it gets none.
- With no `stop` line, a run gives up after 2 × members × (spares + 1) rearrangements with no commit,
  or after that many of the head's timeouts. It counts from the script's last change. So that rule 6
  holds with `strikes`, half that many of either must have gone by since a spare was last passed over.

### With `patience`
- A member ignores a result that's passed under a number other than its place in the plant's order, or
  down an earlier term's chain.
- The closing list of members follows the latest term's last chain, even if some haven't heard of it.
- A member answers a vote with whichever of that result and the later ones it holds, and with news of
  any later term. It counts the vote first, so the answer tells of a term that this vote began.
- A vote counts until its term is over, even at a member that holds the result. Votes against a later
  term's head count too, and enough of them take a member straight to the term after that.
- News of a term, and each result that's sent in it, carry the votes that began it. Such a result
  brings a member into the term even if it's then ignored for its number.
- A new head doesn't know who holds which results, so it takes every member to be behind at first.
- An accusation from an earlier term is printed as dismissed.
- A replaced head goes on until it hears of the new term. Its rearrangements until then are printed and
  counted, and the others still take committed results from it.
- `blame` and `frame` accuse nobody over a result from an earlier term's chain.
- Once a run is finished, only a head still votes, since it may have no other way to learn that its
  result has committed.
