// A member that has passed a result on waits for one answer from its successor, which is either
// acknowledgments or an accusation. These rules, for the head and the rest alike, say how long it
// waits and which answers it believes.
import ./chain { Accusation, Chain, accuses_successor }
import ./ledger { Endorsement, Entry, Tally, has_over_two_thirds }
import ./message { Acknowledgment, Receipt, Ticks }
import ./signing { MemberId }

// The most ticks that a message takes while the network is well.
pub type MaxDelay = u32

pub fn timeout(hops_to_tail: Size, max_delay: MaxDelay) -> Ticks {
  hops_to_tail * (2 * Int(max_delay) + 1)
}

// How long the head waits for its successor. No member waits longer.
pub fn head_timeout(chain: Chain, max_delay: MaxDelay) -> Ticks {
  timeout(chain.active.size - 1, max_delay)
}

// A member waits longer than it takes for a result to reach its successor, for the successor to
// time out, and for that accusation to come back. Otherwise one fault would have every member
// before it accuse a sound neighbor.
pub proof fn successor_times_out_first(hops_to_tail: u16, max_delay: MaxDelay) {
  claim timeout(Int(hops_to_tail) + 1, max_delay)
    > Int(max_delay) + timeout(hops_to_tail, max_delay) + Int(max_delay)
}

// True if the tally has the members' endorsements of the entry that are in the list, and no others.
pub spec fn is_tally_of(
  tally: Tally,
  chain: Chain,
  entry: Entry,
  endorsements: [Endorsement],
) -> Bool {
  tally.entry == entry
    and tally.slots.size == chain.active.size + chain.spares.size
    and every signed: Endorsement {
      tally.has(signed)
        == (endorsements.has(signed)
          and signed.statement == entry
          and signed.signer < tally.slots.size)
    }
}

// True if the member has endorsed exactly this entry.
pub spec fn endorses(member: Int, entry: Entry, endorsements: [Endorsement]) -> Bool {
  any signed in endorsements { signed.signer == member and signed.statement == entry }
}

pub spec fn all_endorse(members: [MemberId], entry: Entry, endorsements: [Endorsement]) -> Bool {
  every member in members { endorses(member, entry, endorsements) }
}

// Returns a tally of the endorsements, unless one of the `needed` members hasn't endorsed the
// entry.
pub fn tally_with(
  chain: Chain,
  needed: [MemberId],
  entry: Entry,
  endorsements: [Endorsement],
) -> Tally? {
  proved require every member in needed { member < chain.member_count() }
  claim (result is not none) == all_endorse(needed, entry, endorsements)
  claim if result is some(tally) { is_tally_of(tally, chain, entry, endorsements) }
  claim if result is some(tally) {
    every member in needed { tally.slots[member] is not none }
  }

  var tally = Tally(entry, chain.member_count())
  tally.add(endorsements)
  if tally.has_all(needed) { tally } else { none }
}

pub proof fn lists_endorsers(tally: Tally, members: [MemberId]) {
  require every member in members { tally.slots.get(member) is some(some(_)) }

  claim all_endorse(members, tally.entry, tally.endorsements())
}

// The endorsements of the whole chain are enough to commit a result.
pub proof fn chain_is_quorum(chain: Chain, tally: Tally) {
  require tally.slots.size == chain.active.size + chain.spares.size
  require every member in chain.active { tally.slots.get(member) is some(some(_)) }

  claim has_over_two_thirds(tally, tally.slots.size)

  members = range_list(0, tally.slots.size)
  prove chain.active.count(member => tally.slots.get(member) is some(some(_))) == chain.active.size
  prove (chain.active + chain.spares).count(member => tally.slots.get(member) is some(some(_)))
    == members.count(member => tally.slots.get(member) is some(some(_)))
}

// True if each member behind `position` has acknowledged the entry in turn, starting with the tail.
pub spec fn all_acknowledge(
  chain: Chain,
  position: Int,
  entry: Entry,
  acknowledgments: [Acknowledgment],
) -> Bool {
  position >= 0
    and position + 1 + acknowledgments.size == chain.active.size
    and every turn, signed in acknowledgments {
      signed.signer == chain.active[chain.active.size - 1 - turn]
        and signed.statement.epoch == chain.epoch
        and signed.statement.entry == entry
    }
}

pub fn is_acknowledged(
  chain: Chain,
  position: Size,
  entry: Entry,
  acknowledgments: [Acknowledgment],
) -> Bool {
  proved require position < chain.active.size
  claim result == all_acknowledge(chain, position, entry, acknowledgments)

  receipt = Receipt { epoch: chain.epoch, entry }
  acknowledgments.all(signed => signed.statement == receipt)
    and acknowledgments.map(signed => signed.signer) == chain.active[position + 1..].reversed()
}

// True if a member behind `position` accuses its successor over this entry, and shows that everyone
// up to itself has endorsed it.
pub spec fn is_good_accusation(
  chain: Chain,
  position: Int,
  entry: Entry,
  accusation: Accusation,
  endorsements: [Endorsement],
) -> Bool {
  accuses_successor(chain, accusation)
    and accusation.statement.number == entry.number
    and any at in 0..chain.active.size {
      at > position
        and chain.active[at] == accusation.signer
        and all_endorse(chain.active[..at + 1], entry, endorsements)
    }
}

// Returns the endorsements that back an accusation from further down the chain, or none if it isn't
// to be believed. The accuser has to show that the result got as far as itself.
pub fn evidence(
  chain: Chain,
  position: Size,
  entry: Entry,
  accusation: Accusation,
  endorsements: [Endorsement],
) -> Tally? {
  claim (result is not none) == is_good_accusation(chain, position, entry, accusation, endorsements)
  claim if result is some(tally) { is_tally_of(tally, chain, entry, endorsements) }

  if chain.dismissal(accusation) is not none or accusation.statement.number != entry.number {
    return none
  }

  accuser_at = chain.position(accusation.signer) else panic("an accuser is in the chain")
  if accuser_at <= position { return none }
  tally_with(chain, chain.active[..accuser_at + 1], entry, endorsements)
}
