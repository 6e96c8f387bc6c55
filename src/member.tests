// These use four members, so chain 1 is 0 1 2 | 3, and chain 2.1 is 1 2 3 | 0.
import ./helpers { certified, entry, nth_term, parcel, vote }
import ./ledger { Entry }
import ./signing

fn nth(number: Size) -> Entry { entry(number, Size(number - 1)) }

// A member with a patience of 20, which has been handed three results.
fn member(id: MemberId) -> Member {
  var handed = Member(signing.issue_key(id), 4, 1, 20, none)
  expect handed.submit(nth(1).result).last() == :set_timer(:patience(1), 20)
  expect handed.submit(nth(2).result) == [] and handed.submit(nth(3).result) == []
  handed
}

fn committed(number: Size, term: Int = 1) -> Message {
  :follow(parcel(Chain(4, term), nth(number), [0, 1, 2]))
}

test "a member that has waited too long sends all the others a vote, and waits again" {
  var waiting = member(2)
  expect waiting.time_out(:patience(1)) == [
    :send(0, :vote(vote(2))),
    :send(1, :vote(vote(2))),
    :send(3, :vote(vote(2))),
    :set_timer(:patience(2), 20),
  ]
}

test "any commit starts the wait afresh, for the first result that's still missing" {
  var spare = member(3)
  expect spare.receive(0, committed(2)).last() == :set_timer(:patience(2), 20)
  expect spare.due_vote(:patience(1)) is none and spare.due_vote(:patience(2)) == 1
  expect spare.receive(0, committed(2)) == [:send(0, :confirm(0))]
  _ = spare.receive(0, committed(1))
  expect spare.due_vote(:patience(3)) == 3
  expect spare.receive(0, committed(3)).last() == :send(0, :confirm(3))
  expect spare.time_out(:patience(each(1..=4))) == []
}

test "its own vote counts, and the new head sends down the first result at once" {
  var next = member(1)
  expect next.receive(2, :vote(vote(2))) == [] and next.receive(3, :vote(vote(3))) == []
  actions = next.time_out(:patience(1))
  expect next.term.number == 2 and next.is_head()
  expect actions.any(action => action is :send(2, :pass(sent)) and sent.entry == nth(1))
  expect actions.last() == :set_timer(:patience(2), 20) and next.due_vote(:patience(2)) == 1
}

test "votes against a later term's head take a member to the term after that" {
  var late = member(3)
  for voter in 0..3 { _ = late.receive(voter, :vote(vote(voter, term: 2))) }
  expect late.term.number == 3 and late.chain() == Chain(4, 3)
  for voter in 0..3 { _ = late.receive(voter, :vote(vote(voter))) }
  expect late.term.number == 3
}

test "a result from a later term makes a head a follower, which keeps what it holds" {
  var replaced = member(0)
  _ = replaced.receive(1, committed(1, term: 2))
  expect not replaced.is_head() and replaced.ledger().holds(nth(1))
  _ = replaced.receive(2, committed(2, term: 3))
  expect replaced.term.number == 3 and replaced.ledger().height == 2
}

test "a result is ignored under another number, or down an earlier term's chain" {
  var middle = member(1)
  expect middle.receive(0, :pass(parcel(Chain(4), entry(2, 0), [0]))) == []
  expect middle.receive(0, :pass(parcel(Chain(4), nth(4), [0]))) == []
  expect middle.receive(0, :follow(parcel(Chain(4), entry(2, 0), [0, 2, 3]))) == []
  _ = middle.receive(0, committed(1, term: 5))
  expect middle.receive(0, :pass(parcel(Chain(4), nth(2), [0]))) == []
  expect middle.receive(0, :pass(parcel(Chain(4, 5), nth(2), [0])))[0] is :send(2, :pass(_))
}

test "neither a stranger's vote nor a term that fewer members voted for counts" {
  var wary = member(3)
  for voter in [0, 1, 4] { _ = wary.receive(0, :vote(vote(MemberId(voter)))) }
  _ = wary.receive(1, :follow(Parcel { ..parcel(Chain(4, 2), nth(1), [1]), term: nth_term(2, 1) }))
  expect wary.term.number == 1
}

test "the catch-up for a vote has what the member holds from that result on, and any later term" {
  var holder = member(3)
  _ = holder.receive(0, committed(1))
  expect holder.receive(2, :vote(vote(2, number: 2))) == []
  _ = holder.receive(0, committed(3))
  expect holder.receive(2, :vote(vote(2)))
    == [:send(2, :catch_up(Term.first(), [certified(nth(1)), certified(nth(3))]))]
  expect holder.receive(2, :vote(vote(2, number: 2)))
    == [:send(2, :catch_up(Term.first(), [certified(nth(3))]))]
  _ = holder.receive(1, :catch_up(nth_term(2), []))
  expect holder.receive(2, :vote(vote(2, number: 4))) == [:send(2, :catch_up(nth_term(2), []))]
  expect holder.receive(2, :vote(vote(2, term: 2, number: 4))) == []
}

test "a member that learns from a catch-up that it's the head sends down what that lacks" {
  var next = member(1)
  passed = next.receive(2, :catch_up(nth_term(2), [certified(nth(1))])).filter_map(action => {
    if action is :send(_, :pass(sent)) { sent.entry } else { none }
  })

  expect passed == [nth(2)]
}

test "a result in a catch-up needs a quorum, and its own number" {
  var wary = member(3)
  expect wary.receive(1, :catch_up(Term.first(), [Tally(nth(1), 4), certified(entry(2, 0))])) == []
}
