// These use seven members, so the first chain is 0 1 2 3 4, and the spares are 5 and 6.
import ./helpers { accuse, acknowledged_by, answer_timer, endorsed_by, entry, parcel }
import ./signing

fn member(id: MemberId) -> Follower { Follower(signing.issue_key(id), Chain(7), 1, Memory(7)) }

// Member 2, after it has passed on the first result.
fn waiting_member() -> Follower {
  var follower = member(2)
  _ = follower.receive(1, :pass(parcel(Chain(7), entry(1, 1), [0, 1])))
  follower
}

fn all_endorsements() -> List<Endorsement> { endorsed_by([0, 1, 2, 3, 4], entry(1, 1)) }

test "a member endorses a result, passes it on, and waits by its distance from the tail" {
  var second = member(1), fourth = member(3)
  expect second.receive(0, :pass(parcel(Chain(7), entry(1, 1), [0])))
    == [:send(2, :pass(parcel(Chain(7), entry(1, 1), [0, 1]))), :set_timer(answer_timer(1, 1), 9)]
  expect fourth.receive(2, :pass(parcel(Chain(7), entry(1, 1), [0, 1, 2])))[1]
    == :set_timer(answer_timer(1, 1), 3)
  expect fourth.memory.ledger.height == 0
}

test "the tail commits and acknowledges" {
  var tail = member(4)
  actions = tail.receive(3, :pass(parcel(Chain(7), entry(1, 1), [0, 1, 2, 3])))
  expect tail.memory.ledger.holds(entry(1, 1))
  expect actions.last()
    == :send(3, :acknowledge(all_endorsements(), acknowledged_by([4], entry(1, 1))))
}

test "a result is ignored if it skipped a member, or its chain isn't the head's" {
  var follower = member(2)
  good = parcel(Chain(7), entry(1, 1), [0, 1])
  expect follower.receive(0, :pass(good)) == []
  expect follower.receive(1, :pass(parcel(Chain(7), entry(1, 1), [1]))) == []
  expect follower.receive(1, :pass(Parcel { ..good, entry: entry(2, 1) })) == []

  forged = signing.issue_key(1).sign(Chain(7).rearranged(accuse(3, 4)))
  expect follower.receive(1, :pass(Parcel { ..good, announced: forged })) == []
  expect follower.receive(1, :pass(parcel(Chain(4).rearranged(accuse(0, 1)), entry(1, 1), [0, 1])))
    == []
  expect follower.chain == Chain(7)
}

test "a repeated result doesn't start the wait again" {
  var follower = waiting_member()
  expect follower.receive(1, :pass(parcel(Chain(7), entry(1, 1), [0, 1]))) == []
}

test "a member commits only on acknowledgments from everyone behind it, and adds its own" {
  var follower = waiting_member()
  good = acknowledged_by([4, 3], entry(1, 1))
  for bad in [
    acknowledged_by([3], entry(1, 1)),
    acknowledged_by([3, 3], entry(1, 1)),
    acknowledged_by([4, 3], entry(1, 2)),
    acknowledged_by([4, 3], entry(1, 1), step: 2),
  ] {
    expect follower.receive(3, :acknowledge(all_endorsements(), bad)) == []
  }

  expect follower.receive(3, :acknowledge(all_endorsements()[..4], good)) == []
  expect follower.receive(3, :acknowledge(all_endorsements(), good)).last()
    == :send(1, :acknowledge(all_endorsements(), acknowledged_by([4, 3, 2], entry(1, 1))))
  expect follower.memory.ledger.holds(entry(1, 1)) and follower.time_out(answer_timer(1, 1)) == []
}

test "a member that times out accuses its successor, once" {
  var follower = waiting_member()
  expect follower.time_out(answer_timer(1, 2)) == [] and follower.time_out(answer_timer(2, 1)) == []
  expect follower.time_out(answer_timer(1, 1))
    == [:send(1, :accuse(accuse(2, 3), endorsed_by([0, 1, 2], entry(1, 1))))]
  expect follower.time_out(answer_timer(1, 1)) == []
}

test "a member relays a good accusation in place of its own" {
  var follower = waiting_member()
  good = Message.accuse(accuse(3, 4), endorsed_by([0, 1, 2, 3], entry(1, 1)))
  expect follower.receive(3, good) == [:send(1, good)]
  expect follower.time_out(answer_timer(1, 1)) == []
}

test "a bad accusation doesn't save its sender from being accused" {
  var follower = waiting_member()
  expect follower.receive(3, :accuse(accuse(3, 5), all_endorsements()))
    == [:report(:dismissed(accuse(3, 5), :not_its_successor))]
  expect follower.receive(3, :accuse(accuse(3, 4, number: 2), all_endorsements())) == []
  expect follower.receive(3, :accuse(accuse(3, 4), all_endorsements()[..3])) == []
  expect follower.receive(3, :accuse(accuse(1, 2), all_endorsements())) == []
  expect follower.time_out(answer_timer(1, 1)) is [:send(1, :accuse(_, _))]
}

test "in a new chain, a member endorses the same entry again, but no other under its number" {
  var follower = waiting_member()
  next = Chain(7).rearranged(accuse(0, 1))
  expect follower.receive(5, :pass(parcel(next, entry(1, 2), [0, 5]))) == []
  expect follower.chain == next and follower.time_out(answer_timer(1, 1)) == []
  expect follower.receive(1, :pass(parcel(Chain(7), entry(2, 2), [0, 1]))) == []
  expect follower.receive(5, :pass(parcel(next, entry(1, 1), [0, 5]))) is [:send(3, :pass(_)), _]
}

test "a spare follows the chain, and commits only what a quorum has endorsed" {
  var spare = member(6)
  next = Chain(7).rearranged(accuse(0, 1))
  expect spare.receive(0, :follow(parcel(next, entry(1, 1), [0, 2, 3, 4, 4])))
    == [:send(0, :confirm(0))]
  expect spare.chain == next
  expect spare.receive(0, :follow(parcel(next, entry(1, 1), [0, 2, 3, 4, 5]))).last()
    == :send(0, :confirm(1))
  expect spare.memory.ledger.holds(entry(1, 1))
}

test "a member takes no result, timer or acknowledgment from another term's chain" {
  // The same member heads terms 1 and 8.
  var follower = Follower(signing.issue_key(2), Chain(7, 8), 1, Memory(7))
  earlier = Chain(7).rearranged(accuse(0, 1))
  expect follower.receive(1, :pass(parcel(Chain(7), entry(1, 1), [0, 1]))) == []
  expect follower.receive(5, :pass(parcel(earlier, entry(1, 1), [0, 5]))) == []
  expect follower.receive(1, :pass(parcel(Chain(7, 8), entry(1, 1), [0, 1]))) is [:send(3, _), _]
  expect follower.time_out(answer_timer(1, 1)) == []
  expect follower.receive(3, :acknowledge(all_endorsements(), acknowledged_by([4, 3], entry(1, 1))))
    == []
}
