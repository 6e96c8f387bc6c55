// Endorsements, and the results that a member has committed because it saw enough of them.
import ./chain { quorum }
import ./plant { TestResult }
import ./signing { MemberId, Signed }

// A result, and the number that the head gave it. Numbers start at 1.
pub data Entry { number: Int, result: TestResult }

// True if its number is the result's place among those that the plant has handed out.
pub fn Entry.is_in_place(self, results: [TestResult]) -> Bool {
  1 <= @number <= results.size and results[@number - 1] == @result
}

// An endorsement names no chain, so it stays good when the chain is rearranged.
pub type Endorsement = Signed<Entry>

// The endorsements of one entry, with a slot for each member, so that nobody counts twice.
pub type Tally { pub readonly entry: Entry, pub readonly slots: List<Endorsement?> }
  // A slot only holds its own member's endorsement of exactly this entry.
  claim every member, slot in @slots {
    if slot is some(endorsement) {
      endorsement.signer == member and endorsement.statement == @entry
    }
  }

pub spec fn Tally.has(self, endorsement: Endorsement) -> Bool {
  endorsement.signer < @slots.size and @slots[endorsement.signer] == endorsement
}

pub fn Tally.new(entry: Entry, member_count: Size) -> Tally {
  claim result.entry == entry and result.slots.size == member_count
  claim every slot in result.slots { slot is none }

  Tally { entry, slots: List<Endorsement?>.filled(member_count, none) }
}

// Ignores any that endorse something else, or that aren't from a member.
pub fn Tally.add(edit self, endorsements: [Endorsement]) {
  claim @entry == old @entry and @slots.size == old @slots.size

  // It gains every matching endorsement, loses none and makes none up.
  claim every signed: Endorsement {
    @has(signed)
      == ((old self).has(signed)
        or (endorsements.has(signed)
          and signed.statement == @entry
          and signed.signer < @slots.size))
  }

  for endorsement in endorsements {
    if endorsement.statement == @entry and endorsement.signer < @slots.size {
      @slots[endorsement.signer] = endorsement
    }
  }
}

pub fn Tally.has_all(self, members: [MemberId]) -> Bool {
  members.all(member => @slots[member] is not none)
}

pub fn Tally.endorsements(self) -> List<Endorsement> {
  claim every signed: Endorsement { result.has(signed) == @has(signed) }

  @slots.filter_map(slot => slot)
}

pub spec fn has_over_two_thirds(tally: Tally, member_count: Int) -> Bool {
  tally.slots.size == member_count
    and 3 * tally.slots.count(slot => slot is not none) > 2 * member_count
}

// What one member has committed. A member that missed some results has gaps until it catches up.
pub type Ledger {
  pub readonly member_count: Size,
  pub readonly committed: Map<Int, Tally> = Map(),  // The key is the result's number.
  pub readonly height: Size = 0,                    // There is no gap up to this number.
  highest: Int = 0,
}
  // Every committed result has matching endorsements from more than two thirds of all members.
  claim every number, tally in @committed {
    tally.entry.number == number and has_over_two_thirds(tally, @member_count)
  }

  // The height is as far as the results go without a gap.
  claim every number in 1..=@height { @committed.has(number) }
  claim not @committed.has(@height + 1)
  claim every number, _ in @committed { number <= @highest }

// True if `now` has every result that `before` had, under the same number.
pub spec fn keeps_results(before: Ledger, now: Ledger) -> Bool {
  now.member_count == before.member_count and every number, tally in before.committed {
    now.committed.get(number) is some(kept) and kept.entry == tally.entry
  }
}

// True if `now` has just the tallies that `before` had, and some that were offered under their own
// numbers.
pub spec fn gains_only(
  before: Ledger,
  now: Ledger,
  offered: [Tally],
  results: [TestResult],
) -> Bool {
  (every number, tally in before.committed { now.committed.get(number) == tally })
    and every number, tally in now.committed {
      before.committed.has(number) or (offered.has(tally) and tally.entry.is_in_place(results))
    }
}

// True if each result's number is its place in the plant's order.
pub spec fn Ledger.is_in_order(self, results: [TestResult]) -> Bool {
  every _, tally in @committed { tally.entry.is_in_place(results) }
}

pub spec fn Ledger.has(self, endorsement: Endorsement) -> Bool {
  @committed.get(endorsement.statement.number) is some(tally) and tally.has(endorsement)
}

pub fn Ledger.new(member_count: Size) -> Ledger {
  claim result.member_count == member_count and result.committed.is_empty()

  Ledger { member_count }
}

pub fn Ledger.holds(self, entry: Entry) -> Bool {
  @committed.get(entry.number) is some(tally) and tally.entry == entry
}

// True if it holds a result that the other is missing.
pub fn Ledger.is_ahead_of(self, other: Ledger) -> Bool {
  for number in other.height + 1..=@highest {
    if @committed.has(number) and not other.committed.has(number) { return true }
  }

  false
}

// What it holds under this number and all later ones.
pub fn Ledger.tallies_from(self, first: Int) -> List<Tally> {
  claim every tally: Tally {
    result.has(tally)
      == (tally.entry.number >= max(first, 1) and @committed.get(tally.entry.number) == tally)
  }

  var tallies = List<Tally>()
  for number in max(first, 1)..@highest + 1 {
    invariant every tally: Tally {
      tallies.has(tally)
        == (max(first, 1) <= tally.entry.number < number
          and @committed.get(tally.entry.number) == tally)
    }

    if @committed.get(number) is some(tally) { tallies.push(tally) }
  }

  tallies
}

// Returns true if this call committed the tally's entry.
pub fn Ledger.commit(edit self, tally: Tally) -> Bool {
  // It commits exactly when the number is free and there are enough endorsements.
  claim result
    == (not (old @committed).has(tally.entry.number) and has_over_two_thirds(tally, @member_count))
  claim if result { @holds(tally.entry) } else { identical(self, old self) }
  claim keeps_results(old self, self)

  // It stores the tally as it is, and nothing else.
  claim if result { @committed.get(tally.entry.number) == tally }
  claim @committed.size == old @committed.size + Int(result)
  claim every other: Int {
    other == tally.entry.number or @committed.get(other) == (old @committed).get(other)
  }

  if @committed.has(tally.entry.number) or tally.slots.size != @member_count { return false }
  if tally.slots.count(slot => slot is not none) < quorum(@member_count) { return false }
  @committed[tally.entry.number] = tally
  @highest = max(@highest, tally.entry.number)
  while @committed.has(@height + 1) { @height += 1 }
  true
}
