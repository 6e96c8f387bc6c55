// A member that has passed a result on waits for one answer from its successor, which is either
// acknowledgments or an accusation. These rules, for the head and the rest alike, say how long it
// waits and which answers it believes.
import ./chain { Accusation, Chain, accuses_successor }
import ./ledger { Endorsement, Entry, Tally }
import ./message { Acknowledgment, Receipt, Ticks }
import ./signing { MemberId }

// The most ticks that a message takes while the network is well.
pub type MaxDelay = u32

pub fn timeout(hops_to_tail: Size, max_delay: MaxDelay) -> Ticks {
  hops_to_tail * (2 * Int(max_delay) + 1)
}

// A member waits longer than it takes for a result to reach its successor, for the successor to
// time out, and for that accusation to come back. Otherwise one fault would have every member
// before it accuse a sound neighbor.
pub proof fn successor_times_out_first(hops_to_tail: u16, max_delay: MaxDelay) {
  claim timeout(Int(hops_to_tail) + 1, max_delay)
    > Int(max_delay) + timeout(hops_to_tail, max_delay) + Int(max_delay)
}

// Returns a tally of the endorsements, unless one of the `needed` members hasn't endorsed the
// entry.
pub fn tally_with(
  chain: Chain,
  needed: [MemberId],
  entry: Entry,
  endorsements: [Endorsement],
) -> Tally? {
  claim if result is some(tally) { tally.entry == entry }

  var tally = Tally(entry, chain.member_count())
  tally.add(endorsements)
  if tally.has_all(needed) { tally } else { none }
}

// True if each member behind `position` has acknowledged the entry in turn, starting with the tail.
pub fn is_acknowledged(
  chain: Chain,
  position: Size,
  entry: Entry,
  acknowledgments: [Acknowledgment],
) -> Bool {
  receipt = Receipt { epoch: chain.epoch, entry }
  acknowledgments.all(signed => signed.statement == receipt)
    and acknowledgments.map(signed => signed.signer) == chain.active[position + 1..].reversed()
}

// Returns the endorsements that back an accusation from further down the chain, or none if it isn't
// to be believed. The accuser has to show that the result got as far as itself.
pub fn evidence(
  chain: Chain,
  position: Size,
  entry: Entry,
  accusation: Accusation,
  endorsements: [Endorsement],
) -> Tally? {
  claim if result is not none { accuses_successor(chain, accusation) }

  if chain.dismissal(accusation) is not none or accusation.statement.number != entry.number {
    return none
  }

  accuser_at = chain.position(accusation.signer) else panic("an accuser is in the chain")
  if accuser_at <= position { return none }
  tally_with(chain, chain.active[..accuser_at + 1], entry, endorsements)
}
