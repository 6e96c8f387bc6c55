# Notes

## Open questions
- **Who replaces a faulty head?** SPEC.md has the head answer accusations, and gives nobody a way to
  accuse it, since it's no member's successor. So the head is never replaced. A faulty head can stop
  new results from committing, and the run then says so, but it can't break rules 1 to 4. When the
  head is itself the accuser, it stays where it is, and only the accused moves.
- **What are the "key positions"?** Taken to be those from which a member can do the same harm
  again. The accused becomes the last spare, where no result waits for it. The accuser becomes the
  tail, where it has nobody to accuse.

## Rules that must always hold
1. A member can accuse only its immediate successor in the current chain.
2. A result commits only with matching endorsements from more than two thirds of all members.
3. Rearranging the chain never changes a committed result or its number.
4. While at most a third of the members lie, no two members hold different results under one number,
   or one result under two numbers.
5. A rearrangement moves the accuser and the accused out of key positions, draws in a spare, and
   loses or repeats no member.
6. If the head is sound, fewer than a third of the members are faulty and the network delivers on
   time, every result reaches every sound member, spares included.
