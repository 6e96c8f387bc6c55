// These use four members, so the first chain is 0 1 2, and the spare is 3.
import ./helpers {
  accuse, acknowledged_by, answer_timer, certified, endorsed_by, entry, nth_term, parcel,
}
import ./signing

// A head with one result under way, and another in its queue.
fn busy_head() -> Head {
  var head = Head(signing.issue_key(0), Term.first(), Chain(4), 1, Memory(4))
  expect head.submit(entry(1, 1).result)
    == [:send(1, :pass(parcel(Chain(4), entry(1, 1), [0]))), :set_timer(answer_timer(1, 1), 6)]
  expect head.submit(entry(2, 2).result) == []
  head
}

fn acknowledgments(members: [Size]) -> Message {
  :acknowledge(endorsed_by([0, 1, 2], entry(1, 1)), acknowledged_by(members, entry(1, 1)))
}

test "the head commits on the chain's acknowledgments, and starts the next result" {
  var head = busy_head()
  expect head.receive(1, acknowledgments([1])) == []
  expect head.receive(1, acknowledgments([2, 1]))
    .has(:send(1, :pass(parcel(Chain(4), entry(2, 2), [0]))))
  expect head.memory.ledger.holds(entry(1, 1)) and head.memory.ledger.height == 1
  expect head.receive(1, acknowledgments([2, 1])) == [] and head.time_out(answer_timer(1, 1)) == []
}

test "the head answers an accusation once, and sends the same entry down the new chain" {
  var head = busy_head()
  accusation = Message.accuse(accuse(1, 2), endorsed_by([0, 1], entry(1, 1)))
  next = Chain(4).rearranged(accuse(1, 2))
  expect head.receive(1, accusation) == [
    :report(:rearranged(accuse(1, 2), next)),
    :send(3, :pass(parcel(next, entry(1, 1), [0]))),
    :set_timer(answer_timer(2, 1), 6),
  ]
  expect head.receive(1, accusation) == [:report(:dismissed(accuse(1, 2), :other_chain))]
  expect head.time_out(answer_timer(1, 1)) == [] and head.chain == next
}

test "the head ignores an accusation of a stranger, or one with no evidence" {
  var head = busy_head()
  expect head.receive(1, :accuse(accuse(1, 3), endorsed_by([0, 1], entry(1, 1))))
    == [:report(:dismissed(accuse(1, 3), :not_its_successor))]
  expect head.receive(1, :accuse(accuse(1, 2), endorsed_by([0], entry(1, 1)))) == []
  expect head.chain == Chain(4)
}

test "a head that hears nothing replaces its successor" {
  var head = busy_head()
  expect head.time_out(answer_timer(1, 1))[0] is :report(:rearranged(accusation, _))
    and accusation == accuse(0, 1)
  expect head.chain.active == [0, 3, 2] and head.chain.spares == [1]
}

test "endorsements from two spoiled chains add up to a quorum" {
  var head = busy_head()
  _ = head.receive(1, :accuse(accuse(1, 2), endorsed_by([0, 1], entry(1, 1))))
  expect head.memory.ledger.height == 0
  _ = head.receive(1, :accuse(accuse(3, 1, step: 2), endorsed_by([0, 3], entry(1, 1))))
  expect head.memory.ledger.holds(entry(1, 1)) and head.chain.epoch.step == 3
}

fn shared(number: Size) -> Message { :follow(parcel(Chain(4), entry(number, number), [0, 1, 2])) }

test "the head sends each result to the spare, and again until the spare confirms it" {
  var head = busy_head()
  expect head.receive(1, acknowledgments([2, 1]))[1..3]
    == [Action.send(3, shared(1)), :set_timer(:resend, 6)]
  expect head.time_out(:resend) == [:send(3, shared(1)), :set_timer(:resend, 6)]
  expect head.receive(3, :confirm(1)) == [] and head.time_out(:resend) == []
}

test "a member that is two results behind gets them in turn" {
  var head = busy_head()
  _ = head.receive(1, acknowledgments([2, 1]))
  second = entry(2, 2)
  _ = head.receive(1, :acknowledge(endorsed_by([0, 1, 2], second), acknowledged_by([2, 1], second)))
  expect head.time_out(:resend)[0] == :send(3, shared(1))
  expect head.receive(3, :confirm(1)) == [:send(3, shared(2))]
  expect head.receive(3, :confirm(1)) == []
}

test "a confirmation that arrives late sets nobody back, and one resend is due at a time" {
  var head = busy_head()
  _ = head.receive(1, acknowledgments([2, 1]))
  second = entry(2, 2)
  expect head.receive(
    1,
    :acknowledge(endorsed_by([0, 1, 2], second), acknowledged_by([2, 1], second)),
  )[1..] == [Action.send(3, shared(2))]
  expect head.receive(3, :confirm(2)) == [] and head.receive(3, :confirm(1)) == []
  expect head.time_out(:resend) == []
}

test "a new head sends down just the results that it doesn't hold, under their own numbers" {
  var memory = Memory(4)
  memory.results = [1, 2, 3, 4].map(number => entry(number, Size(number)).result)
  expect memory.ledger.commit(certified(entry(1, 1)))
    and memory.ledger.commit(certified(entry(3, 3)))
  chain = Chain(4, 2)
  var head = Head(signing.issue_key(1), nth_term(2), chain, 1, memory)
  second = entry(2, 2)
  expect head.catch_up([]) == [
    :set_timer(:resend, 6),
    :send(2, :pass(parcel(chain, second, [1]))),
    :set_timer(answer_timer(1, 2, term: 2), 6),
  ]
  expect head.receive(
    2,
    :acknowledge(endorsed_by([1, 2, 3], second), acknowledged_by([3, 2], second, term: 2)),
  ).has(:send(2, :pass(parcel(chain, entry(4, 4), [1]))))
}

test "a head that's told that its result has committed passes that on, and starts the next" {
  var head = Head(signing.issue_key(0), Term.first(), Chain(4), 1, Memory(4))
  for serial in 0..4 { _ = head.submit(entry(1, serial).result) }
  expect head.catch_up([certified(entry(2, 1))]) == [:report(:committed(certified(entry(2, 1))))]
  actions = head.catch_up([certified(entry(1, 0))])
  expect actions.has(:send(3, :follow(parcel(Chain(4), entry(1, 0), [0, 1, 2]))))
  expect actions.has(:send(1, :pass(parcel(Chain(4), entry(3, 2), [0]))))
  expect head.time_out(answer_timer(1, 1)) == []
}

// A head of seven with two results, which has just put out 1 and 5, so the chain is 0 6 2 3 4 |
// 1 5.
fn striking_head(limit: StrikeLimit) -> Head {
  var head = Head(signing.issue_key(0), Term.first(), Chain(7), 1, Memory(7), limit)
  for number in 1..=2 { _ = head.submit(entry(number, number).result) }
  for step in 1..=2 { _ = head.time_out(answer_timer(step, 1)) }
  expect head.chain.spares == [1, 5] and head.bench.strikes == [0, 1, 0, 0, 0, 1, 0]
  head
}

fn Head.hear_acknowledgments(edit self) -> List<Action> {
  active = copy @chain.active
  @receive(
    active[1],
    :acknowledge(
      endorsed_by(active, entry(1, 1)),
      acknowledged_by(active[1..].reversed(), entry(1, 1), @chain.epoch.step),
    ),
  )
}

test "only the accused gets a strike, and none if the accusation is dismissed or ignored" {
  var head = striking_head(9)
  shown = endorsed_by([0, 6], entry(1, 1))
  _ = head.receive(6, :accuse(accuse(6, 3, step: 3), shown))
  _ = head.receive(6, :accuse(accuse(6, 2, step: 2), shown))
  _ = head.receive(6, :accuse(accuse(6, 2, step: 3, number: 2), shown))
  _ = head.receive(6, :accuse(accuse(6, 2, step: 3), shown[..1]))
  _ = head.time_out(answer_timer(2, 1))
  expect head.bench.strikes == [0, 1, 0, 0, 0, 1, 0]
  _ = head.receive(6, :accuse(accuse(6, 2, step: 3), shown))
  expect head.bench.strikes == [0, 1, 1, 0, 0, 1, 0]
}

test "a commit on acknowledgments clears the chain's strikes, and no spare's" {
  var head = striking_head(9)
  _ = head.time_out(answer_timer(3, 1))
  expect head.chain.active[1] == 1 and head.bench.strikes == [0, 1, 0, 0, 0, 1, 1]
  _ = head.hear_acknowledgments()
  _ = head.receive(5, :confirm(1))
  expect head.bench.strikes == [0, 0, 0, 0, 0, 1, 1]
}

test "a commit on gathered endorsements, or on another member's word, clears no strikes" {
  var head = striking_head(9)
  _ = head.time_out(answer_timer(3, 1))
  var told = copy head, tally = Tally(entry(1, 1), 7)
  tally.add(endorsed_by([0, 1, 2, 3, 4], entry(1, 1)))
  _ = told.catch_up([tally])
  expect told.memory.ledger.height == 1 and told.bench.strikes == [0, 1, 0, 0, 0, 1, 1]

  _ = head.receive(1, :accuse(accuse(3, 4, step: 4), endorsed_by([0, 1, 2, 3], entry(1, 1))))
  _ = head.receive(5, :accuse(accuse(5, 1, step: 5), endorsed_by([0, 5], entry(1, 1))))
  expect head.memory.ledger.height == 1 and head.bench.strikes == [0, 2, 0, 0, 1, 1, 1]
}

test "a benched member is sent a committed result, and again until it confirms it" {
  var head = striking_head(1)
  follow = Message.follow(parcel(head.chain, entry(1, 1), [0, 2, 3, 4, 6]))
  expect head.hear_acknowledgments()[1..3] == [Action.send(1, follow), :send(5, follow)]
  _ = head.receive(1, :confirm(1))
  expect head.time_out(:resend) == [:send(5, follow), :set_timer(:resend, 12)]
  expect head.bench.has(1) and head.bench.has(5)
}

// Plays every way in which the liars can spoil the head's chains while the network is timely, and
// returns the most rearrangements that they can force before the result commits. It's written from
// the rules: a liar can accuse its successor, or keep silent so that its predecessor accuses it.
fn longest_holdup(head: Head, liars: [MemberId], edit known: Map<Text, Int>, limit: Int) -> Int {
  if head.memory.ledger.height == 1 { return 0 }
  expect limit > 0
  active = head.chain.active
  state = "{active} {head.chain.spares} {head.endorsers()} {head.bench.strikes}"
  if known.get(state) is some(longest) { return longest }

  var longest = 0
  for at in 0..active.size - 1 {
    if not liars.has(active[at]) and not liars.has(active[at + 1]) { continue }
    var next = copy head
    accusation = accuse(active[at], active[at + 1], head.chain.epoch.step)
    _ = if at == 0 {
      next.time_out(answer_timer(head.chain.epoch.step, 1))
    } else {
      next.receive(active[1], :accuse(accusation, endorsed_by(active[..at + 1], entry(1, 1))))
    }

    longest = max(longest, 1 + longest_holdup(next, liars, edit known, limit - 1))
  }

  known[state] = longest
  longest
}

fn Head.endorsers(self) -> List<MemberId> {
  tally = @current else return []
  tally.endorsements().map(signed => signed.signer)
}

test "no two liars among seven can hold a result up for more than members * (spares + 1) chains" {
  var head = Head(signing.issue_key(0), Term.first(), Chain(7), 1, Memory(7))
  var known = Map<Text, Int>()
  _ = head.submit(entry(1, 1).result)
  liars = [MemberId(each(1..7)), MemberId(each(1..7))]
  expect longest_holdup(head, liars, edit known, 21) <= 21
}

test "strikes add at most members * COUNT chains to that, and none if the head has just begun" {
  limit = StrikeLimit(each(1, 2, 15))
  var head = Head(signing.issue_key(0), Term.first(), Chain(7), 1, Memory(7), limit)
  var known = Map<Text, Int>()
  _ = head.submit(entry(1, 1).result)
  benched: List<MemberId> = each([], [5], [6], [5, 6])
  for spare in benched {
    for _ in 0..limit { head.bench.strike(spare) }
  }

  liars = [MemberId(each(1..7)), MemberId(each(1..7))]
  most = if benched.is_empty() { 21 } else { 21 + 7 * Int(limit) }
  expect longest_holdup(head, liars, edit known, most) <= most
}
