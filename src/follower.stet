// The rules for every member but the head, whether it's in the chain or a spare.
import ./answer { MaxDelay, all_acknowledge, all_endorse, endorses, is_good_accusation }
import ./chain { Accusation, Chain, Charge, accuses_successor, are_neighbors }
import ./endorser { Endorser, has_endorsed, has_endorsed_rival, remembers }
import ./ledger { Endorsement, Entry, Ledger, Tally, gains_only, keeps_results }
import ./memory { Memory }
import ./message {
  Acknowledgment, Action, Message, Parcel, Receipt, Timer, commit_all, dismisses_fairly,
  endorsements_of, is_in_place, leaves_terms_alone, endorsements_in, sends, reports_commits,
}
import ./plant { TestResult }
import ./signing { Key, MemberId, Signed }

pub type Follower {
  key: Key,
  max_delay: MaxDelay,
  pub readonly chain: Chain,  // The latest that it has heard of.
  pub readonly memory: Memory,
  last_number: Int = 0,    // The last result that it took from its predecessor in this chain.
  waiting: Tally? = none,  // That result, until the successor answers.
}
  // It only waits while it has a neighbor on each side.
  claim @key.owner != @chain.active[0]
  claim @waiting is none or any at in 1..@chain.active.size - 1 { @chain.active[at] == @key.owner }

  // Its ledger counts two thirds of all the members, spares included.
  claim @memory.ledger.member_count == @chain.active.size + @chain.spares.size

  // Nothing that a member hears, of a new chain or anything else, changes a committed result.
  claim every method { keeps_results(old @memory.ledger, @memory.ledger) }

  // Nor does anything make it forget what it has endorsed, or change the name that it signs with.
  claim every method {
    remembers(old @memory.endorser, @memory.endorser) and @key == old @key
  }

pub fn Follower.new(key: Key, chain: Chain, max_delay: MaxDelay, take memory: Memory) -> Follower {
  require key.owner != chain.head(), memory.ledger.member_count == chain.member_count()
  claim result.chain == chain and identical(result.memory, old memory)
  claim result.id() == key.owner and result.waiting is none

  Follower { key, max_delay, chain, memory }
}

pub fn Follower.into_memory(take self) -> Memory { take @memory }

// It keeps the plant's results in case it becomes the head.
pub fn Follower.submit(edit self, take submitted: TestResult) {
  claim identical(self, Follower {
    ..old self,
    memory: Memory { ..old @memory, results: @memory.results },
  })

  claim @memory.results == old @memory.results + [submitted]

  @memory.results.push(submitted)
}

// Commits what other members have.
pub fn Follower.catch_up(edit self, tallies: [Tally]) -> List<Action> {
  claim reports_truly(result, old self, self)
  claim signs_truly(result, endorsements_of(tallies), old self, self)
  claim identical(self, Follower {
    ..old self,
    memory: Memory { ..old @memory, ledger: @memory.ledger },
  })

  claim gains_only(old @memory.ledger, @memory.ledger, tallies, @memory.results)

  commit_all(edit @memory.ledger, @memory.results, tallies)
}

// The network vouches for `from`.
pub fn Follower.receive(edit self, from: MemberId, message: Message) -> List<Action> {
  // No message can crash it. The exceptions take billions of members or of results.
  claim never panics except [answer.timeout, Ledger.commit]

  claim reports_truly(result, old self, self)
  claim signs_truly(result, endorsements_in(message), old self, self)
  claim accuses_fairly(@chain, result)
  claim @vouches_truly(result)

  // It only moves to a later chain of its term, and only to one that the head has signed.
  claim @chain.epoch.term == (old @chain).epoch.term and @chain.head() == (old @chain).head()
  claim @chain == old @chain
    or (message is :pass(parcel) | :follow(parcel)
      and parcel.announced.signer == @chain.head()
      and @chain == parcel.announced.statement
      and @chain.epoch.step > (old @chain).epoch.step)

  claim keeps_order(message, old self, self)

  // It does its part for every good message, and nothing for a bad one.
  claim match message {
    :pass(parcel) => answers_pass(result, from, parcel, old self, self)
    :acknowledge(endorsements, acknowledgments) =>
      answers_acknowledgments(result, endorsements, acknowledgments, old self, self)
    :accuse(accusation, endorsements) =>
      answers_accusation(result, accusation, endorsements, old self, self)
    :follow(parcel) => answers_follow(result, from, parcel, old self, self)
    :confirm(_) | :vote(_) | :catch_up(_, _) => result.is_empty() and identical(self, old self)
  }

  // No message makes it accuse anyone itself.
  claim every action in result {
    if action is :send(_, :accuse(sent, _)) { message is :accuse(heard, _) and heard == sent }
  }

  match message {
    :pass(parcel) => @take_result(from, parcel)
    :acknowledge(endorsements, acknowledgments) =>
      @take_acknowledgments(endorsements, acknowledgments)
    :accuse(accusation, endorsements) => @relay_accusation(accusation, endorsements)
    :follow(parcel) => @follow(from, parcel)
    :confirm(_) | :vote(_) | :catch_up(_, _) => []
  }
}

// Accuses the successor, if it still hasn't answered.
pub fn Follower.time_out(edit self, timer: Timer) -> List<Action> {
  claim never panics
  claim reports_truly(result, old self, self)
  claim signs_truly(result, [], old self, self)
  claim accuses_fairly(@chain, result)
  claim identical(self, Follower { ..old self, waiting: @waiting })

  // Only the timer that it's waiting for makes it accuse, and that one always does, once.
  claim if (old self).awaits(timer) and timer is :answer(epoch, number) {
    @waiting is none
      and @chain.successor(@key.owner) is some(accused)
      and @sends_back(result, @key.sign(Charge { epoch, number, accused }))
  } else {
    result.is_empty() and identical(self, old self)
  }

  tally = @waiting else return []
  number = tally.entry.number
  if timer != :answer(@chain.epoch, number) { return [] }
  accused = @chain.successor(@key.owner) else panic("a member that waits has a successor")
  accusation = @key.sign(Charge { epoch: @chain.epoch, number, accused })
  [@answer(:accuse(accusation, tally.endorsements()))]
}

// Moves to a newer chain of this term, if the head announced it.
fn Follower.adopt(edit self, announced: Signed<Chain>) {
  newer = announced.statement
  if announced.signer != @chain.head() or newer.head() != @chain.head() { return }
  if newer.member_count() != @chain.member_count() { return }
  if newer.epoch.term != @chain.epoch.term or newer.epoch.step <= @chain.epoch.step { return }
  @chain = newer
  @last_number = 0
  @waiting = none
}

fn Follower.take_result(edit self, from: MemberId, parcel: Parcel) -> List<Action> {
  claim never panics except [answer.timeout, Ledger.commit]
  claim answers_pass(result, from, parcel, old self, self)
  claim takes_only(parcel.entry, old self, self)
  claim signs_truly(result, parcel.endorsements, old self, self)
  claim reports_truly(result, old self, self) and @vouches_truly(result) and accuses_nobody(result)

  @adopt(parcel.announced)
  if parcel.announced.signer != @chain.head() or parcel.announced.statement != @chain { return [] }
  entry = parcel.entry
  if @chain.predecessor(@key.owner) != from or entry.number <= @last_number { return [] }

  prove are_neighbors(@chain, from, @key.owner)
  position = @position()
  var tally =
    answer.tally_with(@chain, @chain.active[..position], entry, parcel.endorsements) else return []
  tally.add([@memory.endorser.endorse(@key, entry) else return []])
  @last_number = entry.number

  prove every member in @chain.active[..position + 1] { tally.slots[member] is not none }
  proof answer.lists_endorsers(tally, @chain.active[..position + 1])
  successor = @chain.successor(@key.owner) else return @acknowledge(tally, [])
  timeout = answer.timeout(@chain.active.size - 1 - position, @max_delay)
  endorsed = Parcel {
    term: parcel.term,
    announced: parcel.announced,
    entry,
    endorsements: tally.endorsements(),
  }

  @waiting = tally
  [:send(successor, :pass(endorsed)), :set_timer(:answer(@chain.epoch, entry.number), timeout)]
}

fn Follower.take_acknowledgments(
  edit self,
  endorsements: [Endorsement],
  acknowledgments: [Acknowledgment],
) -> List<Action> {
  claim answers_acknowledgments(result, endorsements, acknowledgments, old self, self)
  claim if old @waiting is some(tally) { takes_only(tally.entry, old self, self) }
  claim signs_truly(result, endorsements, old self, self)
  claim reports_truly(result, old self, self) and @vouches_truly(result) and accuses_nobody(result)

  entry = @waiting?.entry else return []
  if not answer.is_acknowledged(@chain, @position(), entry, acknowledgments) { return [] }
  tally = answer.tally_with(@chain, @chain.active, entry, endorsements) else return []
  @acknowledge(tally, acknowledgments)
}

// Commits a result that the whole chain has endorsed, and adds this member's acknowledgment.
fn Follower.acknowledge(edit self, tally: Tally, earlier: [Acknowledgment]) -> List<Action> {
  proved require @chain.active[1..].has(@key.owner)
  proved require tally.slots.size == @memory.ledger.member_count
  proved require every member in @chain.active { tally.slots[member] is not none }
  proved require every at, member in @chain.active {
    if member == @key.owner { all_acknowledge(@chain, at, tally.entry, earlier) }
  }

  claim never panics except [Ledger.commit]
  claim @acknowledges(result, tally.entry) and takes_only(tally.entry, old self, self)
  claim signs_truly(result, tally.endorsements(), old self, self)
  claim reports_truly(result, old self, self) and @vouches_truly(result) and accuses_nobody(result)
  claim identical(self, Follower {
    ..old self,
    memory: Memory { ..old @memory, ledger: @memory.ledger },
    waiting: @waiting,
  })

  proof answer.chain_is_quorum(@chain, tally)
  proof answer.lists_endorsers(tally, @chain.active)
  var actions = @commit(tally)
  if not @memory.ledger.holds(tally.entry) { return actions }
  var acknowledgments = copy earlier
  acknowledgments.push(@key.sign(Receipt { epoch: @chain.epoch, entry: tally.entry }))
  actions.push(@answer(:acknowledge(tally.endorsements(), acknowledgments)))
  actions
}

// The endorsements speak for themselves, so a spare needn't trust whoever sent them.
fn Follower.follow(edit self, from: MemberId, parcel: Parcel) -> List<Action> {
  claim answers_follow(result, from, parcel, old self, self)
  claim takes_only(parcel.entry, old self, self)
  claim signs_truly(result, parcel.endorsements, old self, self)
  claim reports_truly(result, old self, self) and @vouches_truly(result) and accuses_nobody(result)

  @adopt(parcel.announced)
  var tally = Tally(parcel.entry, @memory.ledger.member_count)
  tally.add(parcel.endorsements)
  prove every member in 0..tally.slots.size {
    (tally.slots[member] is not none) == endorses(member, parcel.entry, parcel.endorsements)
  }

  prove tally.slots.count(slot => slot is not none)
    == range_list(0, @memory.ledger.member_count)
      .count(member => endorses(member, parcel.entry, parcel.endorsements))
  var actions = @commit(tally)
  actions.push(:send(from, :confirm(@memory.ledger.height)))
  actions
}

fn Follower.commit(edit self, tally: Tally) -> List<Action> {
  if @memory.ledger.commit(tally) { [:report(:committed(tally))] } else { [] }
}

// A good accusation from further down explains the silence, so this member makes none of its own.
fn Follower.relay_accusation(
  edit self,
  accusation: Accusation,
  endorsements: [Endorsement],
) -> List<Action> {
  claim answers_accusation(result, accusation, endorsements, old self, self)
  claim signs_truly(result, endorsements, old self, self)

  if @chain.dismissal(accusation) is some(reason) {
    return [:report(:dismissed(accusation, reason))]
  }

  entry = @waiting?.entry else return []
  tally = answer.evidence(@chain, @position(), entry, accusation, endorsements) else return []
  [@answer(:accuse(accusation, tally.endorsements()))]
}

// Stops waiting, and gives the predecessor its one answer.
fn Follower.answer(edit self, take message: Message) -> Action {
  @waiting = none
  :send(@chain.predecessor(@key.owner) else panic("only a member of the chain answers"), message)
}

fn Follower.position(self) -> Size {
  @chain.position(@key.owner) else panic("a spare neither takes a result nor waits")
}

// The rest of this file defines the words that the claims use.

pub spec fn Follower.id(self) -> MemberId { @key.owner }

pub spec fn Follower.has(self, endorsement: Endorsement) -> Bool {
  @memory.ledger.has(endorsement) or (@waiting is some(tally) and tally.has(endorsement))
}

// True if each endorsement that the member keeps or sends is one that it had, one that it has just
// heard, or one of its own that its Endorser remembers.
spec fn signs_truly(
  actions: [Action],
  heard: [Endorsement],
  before: Follower,
  now: Follower,
) -> Bool {
  every signed: Endorsement {
    if now.has(signed) or sends(actions, signed) {
      before.has(signed)
        or heard.has(signed)
        or (signed.signer == now.id() and has_endorsed(now.memory.endorser, signed.statement))
    }
  }
}

// True if all that it holds or waits on has its place in the plant's order as its number.
pub spec fn Follower.is_in_order(self) -> Bool {
  @memory.ledger.is_in_order(@memory.results)
    and if @waiting is some(tally) { tally.entry.is_in_place(@memory.results) }
}

// True if it's still in order, unless the message had a result under another number.
spec fn keeps_order(message: Message, before: Follower, now: Follower) -> Bool {
  identical(now.memory.results, before.memory.results)
    and if before.is_in_order() and is_in_place(message, before.memory.results) {
      now.is_in_order()
    }
}

// True if it has begun to hold, or to wait on, no entry but this one.
spec fn takes_only(entry: Entry, before: Follower, now: Follower) -> Bool {
  identical(now.memory.results, before.memory.results)
    and (now.waiting is none or now.waiting == before.waiting or now.waiting?.entry == entry)
    and every _, tally in now.memory.ledger.committed {
      tally.entry == entry or before.memory.ledger.holds(tally.entry)
    }
}

// True if every accusation that these actions send is against the accuser's successor.
spec fn accuses_fairly(chain: Chain, actions: [Action]) -> Bool {
  every action in actions {
    if action is :send(_, :accuse(accusation, _)) { accuses_successor(chain, accusation) }
  }
}

// It's for the head to report rearrangements.
spec fn reports_truly(actions: [Action], before: Follower, now: Follower) -> Bool {
  reports_commits(actions, before.memory.ledger, now.memory.ledger)
    and dismisses_fairly(actions, before.chain)
    and leaves_terms_alone(actions)
    and every action in actions { action is not :report(:rearranged(_, _)) }
}

// True if this is the timer for the result that it has passed on, in the current chain.
spec fn Follower.awaits(self, timer: Timer) -> Bool {
  timer is :answer(epoch, number) and epoch == @chain.epoch and @waiting?.entry.number == number
}

// True if all that the actions do is to send this accusation to the member's predecessor.
spec fn Follower.sends_back(self, actions: [Action], accusation: Accusation) -> Bool {
  actions is [:send(to, :accuse(sent, _))]
    and sent == accusation
    and are_neighbors(@chain, to, @key.owner)
}

// True if the parcel comes from the member's predecessor in the head's chain, is new to it there,
// and has the endorsements of everyone before it.
spec fn is_due(from: MemberId, parcel: Parcel, before: Follower, chain: Chain) -> Bool {
  parcel.announced.signer == chain.active[0]
    and parcel.announced.statement == chain
    and parcel.entry.number > (if chain == before.chain { before.last_number } else { 0 })
    and any at in 1..chain.active.size {
      chain.active[at - 1] == from
        and chain.active[at] == before.key.owner
        and all_endorse(chain.active[..at], parcel.entry, parcel.endorsements)
    }
}

// True if the actions pass the entry on with the endorsements so far, and wait for an answer.
spec fn Follower.passes_on(self, actions: [Action], entry: Entry) -> Bool {
  actions is [:send(to, :pass(parcel)), :set_timer(timer, _)]
    and parcel.announced.signer == @chain.head()
    and parcel.announced.statement == @chain
    and parcel.entry == entry
    and @waiting?.entry == entry
    and @awaits(timer)
    and any at in 1..@chain.active.size {
      @chain.active[at - 1] == @key.owner
        and @chain.active[at] == to
        and all_endorse(@chain.active[..at], entry, parcel.endorsements)
    }
}

// True if the entry's number is committed and, if it's to this entry, the actions acknowledge it to
// the predecessor for this member and all those behind it.
spec fn Follower.acknowledges(self, actions: [Action], entry: Entry) -> Bool {
  @memory.ledger.committed.has(entry.number)
    and if @memory.ledger.holds(entry) {
      actions is [.., :send(to, :acknowledge(endorsements, acknowledgments))]
        and @waiting is none
        and all_endorse(@chain.active, entry, endorsements)
        and any at in 1..@chain.active.size {
          @chain.active[at - 1] == to
            and @chain.active[at] == @key.owner
            and all_acknowledge(@chain, at - 1, entry, acknowledgments)
        }
    }
}

// True if all that the member's own acknowledgments and confirmations say is in its ledger.
spec fn Follower.vouches_truly(self, actions: [Action]) -> Bool {
  every action in actions {
    match action {
      :send(_, :acknowledge(_, acknowledgments)) => every signed in acknowledgments {
        @memory.ledger.holds(signed.statement.entry)
      }
      :send(_, :confirm(height)) => height == @memory.ledger.height
      else => true
    }
  }
}

// True if the member is in the announced chain, if that's a later one from the head, and otherwise
// in the chain that it was in.
spec fn adopts(announced: Signed<Chain>, before: Follower, now: Follower) -> Bool {
  offered = announced.statement
  is_newer = announced.signer == before.chain.active[0]
    and offered.active[0] == announced.signer
    and offered.active.size + offered.spares.size == before.memory.ledger.member_count
    and offered.epoch.term == before.chain.epoch.term
    and offered.epoch.step > before.chain.epoch.step
  now.chain == if is_newer { offered } else { before.chain }
}

// A member endorses a result that's due, unless it has endorsed a rival. It then passes the result
// on, or commits it if it's the tail.
spec fn answers_pass(
  actions: [Action],
  from: MemberId,
  parcel: Parcel,
  before: Follower,
  now: Follower,
) -> Bool {
  entry = parcel.entry
  adopts(parcel.announced, before, now)
    and if is_due(from, parcel, before, now.chain)
        and not has_endorsed_rival(before.memory.endorser, entry) {
          has_endorsed(now.memory.endorser, entry)
            and now.last_number == entry.number
            and if now.chain.active.last() == now.key.owner {
              now.acknowledges(actions, entry)
            } else {
              now.passes_on(actions, entry)
            }
        } else {
          actions.is_empty() and (now.chain != before.chain or identical(now, before))
        }
}

// A member commits when the whole chain has endorsed the result that it's waiting on, and all those
// behind it have acknowledged it.
spec fn answers_acknowledgments(
  actions: [Action],
  endorsements: [Endorsement],
  acknowledgments: [Acknowledgment],
  before: Follower,
  now: Follower,
) -> Bool {
  chain = before.chain
  if before.waiting is some(tally)
      and all_endorse(chain.active, tally.entry, endorsements)
      and any at, member in chain.active {
        member == before.key.owner and all_acknowledge(chain, at, tally.entry, acknowledgments)
      } {
    now.acknowledges(actions, tally.entry)
  } else {
    actions.is_empty() and identical(now, before)
  }
}

// A member relays a good accusation about the result that it's waiting on, and stops waiting.
spec fn answers_accusation(
  actions: [Action],
  accusation: Accusation,
  endorsements: [Endorsement],
  before: Follower,
  now: Follower,
) -> Bool {
  chain = before.chain
  if before.waiting is some(tally) and any at, member in chain.active {
    member == before.key.owner
      and is_good_accusation(chain, at, tally.entry, accusation, endorsements)
  } {
    now.sends_back(actions, accusation) and now.waiting is none
  } else {
    identical(now, before) and every action in actions { action is not :send(_, _) }
  }
}

// A spare, or a member that has fallen behind, commits whatever a quorum has endorsed, and tells
// the sender how far it has got. That's the head, or an earlier term's.
spec fn answers_follow(
  actions: [Action],
  from: MemberId,
  parcel: Parcel,
  before: Follower,
  now: Follower,
) -> Bool {
  members = range_list(0, now.memory.ledger.member_count)
  endorsers = members.count(member => endorses(member, parcel.entry, parcel.endorsements))
  adopts(parcel.announced, before, now)
    and (now.chain != before.chain or now.waiting == before.waiting)
    and actions.last() == :send(from, :confirm(now.memory.ledger.height))
    and if 3 * endorsers > 2 * members.size
        and not before.memory.ledger.committed.has(parcel.entry.number) {
          now.memory.ledger.holds(parcel.entry)
        } else {
          identical(now.memory.ledger, before.memory.ledger)
        }
}

spec fn accuses_nobody(actions: [Action]) -> Bool {
  every action in actions { action is not :send(_, :accuse(_, _)) }
}
