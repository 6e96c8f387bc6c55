// What a sound member is willing to endorse, and why that keeps all members' ledgers in agreement.
import ./ledger { Endorsement, Entry, Ledger, Tally }
import ./plant { TestResult }
import ./signing { Key }

// All that one member has ever endorsed. A rearrangement doesn't clear it.
pub type Endorser {
  results: Map<Int, TestResult> = Map(),  // By number.
  numbers: Map<Size, Int> = Map(),        // By serial.
}
  // The two maps say the same.
  claim every number, endorsed in @results { @numbers.get(endorsed.serial) == number }
  claim every serial, number in @numbers { @results.get(number)?.serial == serial }

pub spec fn has_endorsed(endorser: Endorser, entry: Entry) -> Bool {
  endorser.results.get(entry.number) == entry.result
}

// True if `now` remembers all that `before` did.
pub spec fn remembers(before: Endorser, now: Endorser) -> Bool {
  every entry: Entry {
    if has_endorsed(before, entry) { has_endorsed(now, entry) }
  }
}

// True if these are two results under one number, or one result under two numbers.
pub spec fn are_rivals(a: Entry, b: Entry) -> Bool {
  if a.number == b.number { a.result != b.result } else { a.result.serial == b.result.serial }
}

pub spec fn has_endorsed_rival(endorser: Endorser, entry: Entry) -> Bool {
  any number, endorsed in endorser.results { are_rivals(Entry { number, result: endorsed }, entry) }
}

pub fn Endorser.new() -> Endorser {
  claim every entry: Entry { not has_endorsed(result, entry) }

  Endorser {}
}

// Returns none if the member has endorsed another result under this number, or this result under
// another number. It endorses the same entry as often as it's asked.
pub fn Endorser.endorse(edit self, key: Key, entry: Entry) -> Endorsement? {
  claim (result is none) == has_endorsed_rival(old self, entry)
  claim if result is some(signed) { signed.signer == key.owner and signed.statement == entry }

  // Whatever it signs is remembered, and nothing else is. Nothing is forgotten.
  claim every other: Entry {
    has_endorsed(self, other)
      == (has_endorsed(old self, other) or (result is not none and other == entry))
  }

  if @results.get(entry.number) is some(earlier) and earlier != entry.result { return none }
  if @numbers.get(entry.result.serial) is some(earlier) and earlier != entry.number { return none }
  @results[entry.number] = entry.result
  @numbers[entry.result.serial] = entry.number
  key.sign(entry)
}

// In what follows, `members` has each sound member's Endorser, and none for each liar.

// True if each sound member's endorsement in the tally came from that member's Endorser.
pub spec fn is_unforged(tally: Tally, members: [Endorser?]) -> Bool {
  tally.slots.size == members.size and every member in 0..members.size {
    if tally.slots[member] is not none and members[member] is some(endorser) {
      has_endorsed(endorser, tally.entry)
    }
  }
}

// If at most a third of the members lie and nobody forges an endorsement, then no two ledgers have
// different results under one number, or one result under two numbers. The head may be a liar.
pub proof fn ledgers_agree(a: Ledger, b: Ledger, members: [Endorser?]) {
  require 3 * members.count(member => member is none) <= members.size
  require every _, tally in a.committed { is_unforged(tally, members) }
  require every _, tally in b.committed { is_unforged(tally, members) }

  claim every a_number, in_a in a.committed {
    every b_number, in_b in b.committed {
      (a_number == b_number) == (in_a.entry.result == in_b.entry.result)
        and not are_rivals(in_a.entry, in_b.entry)
    }
  } by {
    quorums_agree(in_a, in_b, members)
  }
}

// Two quorums share more than a third of the members, so they share a sound one.
proof fn quorums_agree(a: Tally, b: Tally, members: [Endorser?]) {
  require 3 * members.count(member => member is none) <= members.size
  require is_unforged(a, members), ledger.has_over_two_thirds(a, members.size)
  require is_unforged(b, members), ledger.has_over_two_thirds(b, members.size)

  claim not are_rivals(a.entry, b.entry)

  overlap(a.slots, b.slots, members, members.size)
}

// Among the first `size` members, either a sound one is in both tallies, or only liars count twice.
proof fn overlap(a: [Endorsement?], b: [Endorsement?], members: [Endorser?], size: Int) {
  require 0 <= size <= members.size, a.size == members.size, b.size == members.size

  claim (any at in 0..size {
    a[at] is not none and b[at] is not none and members[at] is not none
  })
    or a[..size].count(slot => slot is not none) + b[..size].count(slot => slot is not none)
      <= size + members[..size].count(member => member is none)

  if size > 0 { overlap(a, b, members, size - 1) }
}
