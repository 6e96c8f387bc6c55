import ./helpers { certified, endorsed_by, entry }

fn tally_of(tallied: Entry, endorsements: [Endorsement], member_count: Size = 4) -> Tally {
  var tally = Tally(tallied, member_count)
  tally.add(endorsements)
  tally
}

test "exactly two thirds isn't enough" {
  var ledger = Ledger(6)
  expect not ledger.commit(tally_of(entry(1, 1), endorsed_by([0, 1, 2, 3], entry(1, 1)), 6))
  expect ledger.commit(tally_of(entry(1, 1), endorsed_by([0, 1, 2, 3, 5], entry(1, 1)), 6))
}

test "a repeat, a stranger, another result and another number don't count" {
  thirds = [
    endorsed_by([1], entry(1, 1)),
    endorsed_by([4], entry(1, 1)),
    endorsed_by([2], entry(1, 2)),
    endorsed_by([2], entry(2, 1)),
  ]
  var ledger = Ledger(4)
  endorsements = endorsed_by([0, 1], entry(1, 1)) + thirds[each(0..4)]
  expect not ledger.commit(tally_of(entry(1, 1), endorsements))
}

test "a committed result stays, even if a quorum endorses another" {
  var ledger = Ledger(4)
  expect ledger.commit(certified(entry(1, 1)))
  expect not ledger.commit(certified(entry(1, 2)))
  expect ledger.holds(entry(1, 1)) and not ledger.holds(entry(1, 2))
}

test "the height stops at a gap until it's filled" {
  var ledger = Ledger(4)
  expect ledger.commit(certified(entry(2, 2))) and ledger.height == 0
  expect ledger.commit(certified(entry(1, 1))) and ledger.height == 2
}
