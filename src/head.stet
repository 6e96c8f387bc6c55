// The rules for the head, which numbers the plant's results, sends them down the chain one at a
// time, and answers accusations.
import ./answer { MaxDelay, all_acknowledge, all_endorse, is_good_accusation }
import ./bench { Bench, StrikeLimit, clears_only, is_choice, strikes_only }
import ./chain { Accusation, Chain, Charge, Epoch, accuses_successor, is_rearrangement }
import ./endorser { Endorser, has_endorsed, remembers }
import ./ledger {
  Endorsement, Entry, Ledger, Tally, gains_only, has_over_two_thirds, keeps_results,
}
import ./memory { Memory }
import ./message {
  Acknowledgment, Action, Message, Parcel, Ticks, Timer, commit_all, dismisses_fairly,
  endorsements_of, leaves_terms_alone, endorsements_in, sends, reports_commits,
  reports_rearrangements,
}
import ./plant { TestResult }
import ./signing { Key, MemberId }
import ./term { Term }

pub type Head {
  key: Key,
  max_delay: MaxDelay,
  term: Term,
  pub readonly chain: Chain,
  pub readonly memory: Memory,
  current: Tally? = none,  // The result that's under way. It keeps its number until it commits.
  // For each member, the height that it's known to have reached.
  pub readonly confirmed: List<Size>,
  is_resend_due: Bool = false,
  bench: Bench,  // It isn't part of a member's Memory, so each term starts with no strikes.
}
  claim @key.owner == @chain.active[0] and @confirmed.size == @memory.ledger.member_count
  claim @bench.strikes.size == @memory.ledger.member_count

  // Its ledger counts two thirds of all the members, spares included.
  claim @memory.ledger.member_count == @chain.active.size + @chain.spares.size

  // The result that's under way is the first that it doesn't hold, and its number is its place in
  // the plant's order.
  claim if @current is some(tally) { @is_next(tally) }

  // No result waits while the chain is idle.
  claim every pub method {
    if (old self).is_working() { @is_working() }
  }

  // Neither a rearrangement nor anything else changes a committed result.
  claim every method { keeps_results(old @memory.ledger, @memory.ledger) }

  // It commits no result under another number.
  claim every pub method {
    if (old @memory.ledger).is_in_order(old @memory.results) {
      @memory.ledger.is_in_order(@memory.results)
    }
  }

  // It stays in its term.
  claim every method { @chain.epoch.term == (old @chain).epoch.term }

  // Nor does anything make it forget what it has endorsed, or change the name that it signs with.
  claim every method {
    remembers(old @memory.endorser, @memory.endorser) and @key == old @key
  }

  // The tail may have committed the result that's under way, so the head never renumbers or drops
  // it.
  claim every pub method {
    if old @current is some(tally) {
      @current?.entry == tally.entry or @memory.ledger.holds(tally.entry)
    }
  }

// A head that remembers results which it doesn't hold has to be started, by `catch_up`.
pub fn Head.new(
  key: Key,
  term: Term,
  chain: Chain,
  max_delay: MaxDelay,
  take memory: Memory,
  strike_limit: StrikeLimit? = none,
) -> Head {
  require key.owner == chain.head(), memory.ledger.member_count == chain.member_count()
  claim result.chain == chain and identical(result.memory, old memory)
  claim result.id() == key.owner and result.current is none
  claim result.bench.limit == strike_limit and every count in result.bench.strikes { count == 0 }

  confirmed = List<Size>.filled(chain.member_count(), 0)
  bench = Bench(chain.member_count(), strike_limit)
  Head { key, max_delay, term, chain, memory, confirmed, bench }
}

pub fn Head.into_memory(take self) -> Memory { take @memory }

// Commits what other members have, and sends down the first result that it still doesn't hold.
pub fn Head.catch_up(edit self, tallies: [Tally]) -> List<Action> {
  claim reports_truly(result, old self, self) and identical(@chain, old @chain)
  claim signs_truly(result, endorsements_of(tallies), old self, self)
  claim @is_working() and moves_on(result, old self, self)
  claim if tallies.size == 0 { is_quiet(result, old self, self) }
  claim identical(@memory.results, old @memory.results)
    and gains_only(old @memory.ledger, @memory.ledger, tallies, @memory.results)
  claim identical(@bench, old @bench)

  next = @memory.ledger.height + 1
  var actions = commit_all(edit @memory.ledger, @memory.results, tallies)
  if @memory.ledger.height >= next {
    @current = none
    actions.append(@share_with_all(next))
  }

  actions.append(@plan_resend())
  if @current is none { actions.append(@start_next()) }
  actions
}

// The plant submits each result once.
pub fn Head.submit(edit self, take submitted: TestResult) -> List<Action> {
  claim reports_truly(result, old self, self)
  claim signs_truly(result, [], old self, self)
  claim @chain == old @chain and identical(@bench, old @bench)
  claim identical(@memory.ledger, old @memory.ledger)
    and @memory.results == old @memory.results + [submitted]
  claim @is_working() and moves_on(result, old self, self)

  @memory.results.push(submitted)
  if @current is none { @start_next() } else { [] }
}

// The network vouches for `from`.
pub fn Head.receive(edit self, from: MemberId, message: Message) -> List<Action> {
  require from < @memory.ledger.member_count

  // No message can crash it. `send_down` panics if the plant submits a result twice, and the other
  // exceptions take billions of members, results or rearrangements.
  claim never panics except [Head.send_down, answer.timeout, Ledger.commit, Chain.rearranged]

  claim reports_truly(result, old self, self)
  claim signs_truly(result, endorsements_in(message), old self, self)
  claim keeps_order(old self, self) and moves_on(result, old self, self)

  claim if message is :pass(_) | :follow(_) { result.is_empty() and identical(self, old self) }

  // It commits when the whole chain has endorsed and acknowledged the result that's under way.
  claim if message is :acknowledge(endorsements, acknowledgments) and old @current is some(tally) {
    @memory.ledger.holds(tally.entry)
      == (all_endorse(@chain.active, tally.entry, endorsements)
        and all_acknowledge(@chain, 0, tally.entry, acknowledgments))
  }

  // Only an accusation of the accuser's successor changes the chain, and only by the usual rule.
  claim @chain == old @chain
    or (message is :accuse(accusation, _)
      and accuses_successor(old @chain, accusation)
      and @chain == (old self).next_chain(accusation))

  // It answers every good accusation about the result that's under way, and no other.
  claim (@chain != old @chain)
    == (message is :accuse(accusation, endorsements)
      and old @current is some(tally)
      and is_good_accusation(old @chain, 0, tally.entry, accusation, endorsements))
  claim if message is :accuse(accusation, _) and @chain != old @chain {
    result.has(:report(:rearranged(accusation, @chain)))
  }

  // A commit on the chain's acknowledgments clears that chain's strikes, and nothing else clears
  // any.
  claim if message is :acknowledge(_, _)
      and old @current is some(tally)
      and @memory.ledger.holds(tally.entry) {
    clears_only(@chain.active, old @bench, @bench)
  } else {
    keeps_bench(old self, self)
  }

  match message {
    :acknowledge(endorsements, acknowledgments) =>
      @take_acknowledgments(endorsements, acknowledgments)
    :accuse(accusation, endorsements) => @take_accusation(accusation, endorsements)
    :confirm(height) => @take_confirmation(from, height)
    :pass(_) | :follow(_) | :vote(_) | :catch_up(_, _) => []
  }
}

pub fn Head.time_out(edit self, timer: Timer) -> List<Action> {
  claim reports_truly(result, old self, self)
  claim signs_truly(result, [], old self, self)
  claim keeps_order(old self, self) and moves_on(result, old self, self)

  // The head can put out nobody but its successor.
  claim @chain == old @chain or @chain.spares.last() == (old @chain).active[1]

  // Only the timer that it's waiting for changes the chain, and that one always does. The head is
  // then the accuser, and the usual rule applies.
  claim (@chain != old @chain) == (old self).awaits(timer)
  claim if (old self).awaits(timer) and timer is :answer(epoch, number) {
    accusation = @key.sign(Charge { epoch, number, accused: (old @chain).active[1] })
    is_rearrangement(old @chain, accusation, @chain)
      and @chain == (old self).next_chain(accusation)
      and result.has(:report(:rearranged(accusation, @chain)))
  }

  claim keeps_bench(old self, self)

  match timer {
    :answer(epoch, number) => @accuse_successor(epoch, number)
    :resend => @resend()
    :patience(_) => []
  }
}

fn Head.timeout(self) -> Ticks { answer.head_timeout(@chain, @max_delay) }

fn Head.accuse_successor(edit self, epoch: Epoch, number: Int) -> List<Action> {
  tally = @current else return []
  if epoch != @chain.epoch or number != tally.entry.number { return [] }
  @rearrange(@key.sign(Charge { epoch, number, accused: @chain.active[1] }), tally)
}

fn Head.start_next(edit self) -> List<Action> {
  proved require @current is none
  claim is_quiet(result, old self, self)
  claim signs_truly(result, [], old self, self)
  claim @is_working() and @sends_down(result)

  next = @memory.results.get(@memory.ledger.height) else return []
  @send_down(
    Tally(Entry { number: @memory.ledger.height + 1, result: next }, @chain.member_count())
  )
}

fn Head.send_down(edit self, take tally: Tally) -> List<Action> {
  proved require @is_next(tally)
  claim is_quiet(result, old self, self)
  claim signs_truly(result, tally.endorsements(), old self, self)
  claim @current?.entry == tally.entry and @sends_down(result)

  entry = tally.entry
  own = @memory.endorser.endorse(@key, entry) else panic("the head gives each result one number")
  tally.add([own])
  @current = tally
  parcel = Parcel { term: @term, announced: @key.sign(@chain), entry, endorsements: [own] }
  timer = Timer.answer(@chain.epoch, entry.number)
  [:send(@chain.active[1], :pass(parcel)), :set_timer(timer, @timeout())]
}

fn Head.take_acknowledgments(
  edit self,
  endorsements: [Endorsement],
  acknowledgments: [Acknowledgment],
) -> List<Action> {
  entry = @current?.entry else return []
  if not answer.is_acknowledged(@chain, 0, entry, acknowledgments) { return [] }
  tally = answer.tally_with(@chain, @chain.active, entry, endorsements) else return []
  for signed in acknowledgments {
    if @confirmed[signed.signer] == entry.number - 1 { @confirmed[signed.signer] += 1 }
  }

  @bench.clear(@chain.active)
  proof answer.chain_is_quorum(@chain, tally)
  @commit_or_retry(tally)
}

// Endorsements add up from one chain to the next. Several liars can take turns to spoil every chain
// for ever, since each is drawn in again when its turn comes. But sooner or later each sound member
// is at or before an accuser, and then the head has a quorum all the same.
fn Head.take_accusation(
  edit self,
  accusation: Accusation,
  endorsements: [Endorsement],
) -> List<Action> {
  if @chain.dismissal(accusation) is some(reason) {
    return [:report(:dismissed(accusation, reason))]
  }

  var tally = copy @current else return []
  shown = answer.evidence(@chain, 0, tally.entry, accusation, endorsements) else return []
  tally.add(shown.endorsements())
  @rearrange(accusation, tally)
}

fn Head.rearrange(edit self, accusation: Accusation, take tally: Tally) -> List<Action> {
  proved require accuses_successor(@chain, accusation)
  proved require @current?.entry == tally.entry, tally.slots.size == @memory.ledger.member_count
  claim keeps_order(old self, self) and @is_working() and @sends_down(result)
  claim @chain == (old self).next_chain(accusation) and @keeps(tally.entry)
  claim reports_truly(result, old self, self)
  claim signs_truly(result, tally.endorsements(), old self, self)
  claim result.first() == :report(:rearranged(accusation, @chain))
  claim keeps_bench(old self, self)

  @chain = @next_chain(accusation)
  @bench.strike(accusation.statement.accused)
  var actions: List<Action> = [:report(:rearranged(accusation, @chain))]
  actions.append(@commit_or_retry(tally))
  actions
}

fn Head.next_chain(self, accusation: Accusation) -> Chain {
  @chain.rearranged(accusation, @bench.choose(@chain.spares))
}

fn Head.commit_or_retry(edit self, take tally: Tally) -> List<Action> {
  proved require @current?.entry == tally.entry, tally.slots.size == @memory.ledger.member_count
  claim @memory.ledger.holds(tally.entry) == has_over_two_thirds(tally, @memory.ledger.member_count)
  claim keeps_order(old self, self) and @is_working() and @sends_down(result)
  claim identical(@chain, old @chain) and identical(@bench, old @bench) and @keeps(tally.entry)
  claim signs_truly(result, tally.endorsements(), old self, self)
  claim reports_commits(result, old @memory.ledger, @memory.ledger) and leaves_terms_alone(result)
  claim every action in result { action is not :report(:rearranged(_, _) | :dismissed(_, _)) }

  if not @memory.ledger.commit(tally) { return @send_down(tally) }
  @current = none
  var actions: List<Action> = [:report(:committed(tally))]
  actions.append(@share_with_all(tally.entry.number))
  actions.append(@plan_resend())
  actions.append(@start_next())
  actions
}

// A member that's catching up gets the next result as soon as it confirms the last.
fn Head.take_confirmation(edit self, from: MemberId, height: Size) -> List<Action> {
  proved require from < @confirmed.size

  if height <= @confirmed[from] { return [] }
  @confirmed[from] = height
  if height < @memory.ledger.height { [@share(from, height + 1)] } else { [] }
}

fn Head.resend(edit self) -> List<Action> {
  claim is_quiet(result, old self, self)
  claim signs_truly(result, [], old self, self)
  claim identical(self, Head { ..old self, is_resend_due: @is_resend_due })

  @is_resend_due = false
  var actions = @resends()
  actions.append(@plan_resend())
  actions
}

// src/foresight.stet takes it that a resend only sends these, and plans the next.
pub fn Head.resends(self) -> List<Action> {
  claim every action in result { action is :send(_, :follow(_)) }
  claim every signed: Endorsement {
    if sends(result, signed) { @memory.ledger.has(signed) }
  }

  @members_behind().map(member => @share(member, @confirmed[member] + 1))
}

fn Head.plan_resend(edit self) -> List<Action> {
  if @is_resend_due or @members_behind().is_empty() { return [] }
  @is_resend_due = true
  [:set_timer(:resend, @timeout())]
}

fn Head.members_behind(self) -> List<MemberId> {
  (@chain.active[1..] + @chain.spares).filter(member => @confirmed[member] < @memory.ledger.height)
}

fn Head.share_with_all(self, number: Int) -> List<Action> {
  proved require @memory.ledger.committed.has(number)
  claim every action in result { action is :send(_, :follow(_)) }
  claim every signed: Endorsement {
    if sends(result, signed) { @memory.ledger.has(signed) }
  }

  @members_behind().map(member => @share(member, number))
}

fn Head.share(self, member: MemberId, number: Int) -> Action {
  proved require @memory.ledger.committed.has(number)
  claim result is :send(_, :follow(parcel))
    and every signed in parcel.endorsements { @memory.ledger.has(signed) }

  tally =
    @memory.ledger.committed.get(number) else panic("the head shares only what it has committed")
  announced = @key.sign(@chain)
  :send(member, :follow(Parcel {
    term: @term,
    announced,
    entry: tally.entry,
    endorsements: tally.endorsements(),
  }))
}

// The rest of this file defines the words that the claims use.

spec fn reports_truly(actions: [Action], before: Head, now: Head) -> Bool {
  reports_commits(actions, before.memory.ledger, now.memory.ledger)
    and reports_rearrangements(actions, before.chain, now.chain)
    and dismisses_fairly(actions, before.chain)
    and leaves_terms_alone(actions)
}

pub spec fn Head.id(self) -> MemberId { @key.owner }

pub spec fn Head.has(self, endorsement: Endorsement) -> Bool {
  @memory.ledger.has(endorsement) or (@current is some(tally) and tally.has(endorsement))
}

// True if each endorsement that the head keeps or sends is one that it had, one that it has just
// heard, or one of its own that its Endorser remembers.
spec fn signs_truly(actions: [Action], heard: [Endorsement], before: Head, now: Head) -> Bool {
  every signed: Endorsement {
    if now.has(signed) or sends(actions, signed) {
      before.has(signed)
        or heard.has(signed)
        or (signed.signer == now.key.owner and has_endorsed(now.memory.endorser, signed.statement))
    }
  }
}

// True of a step that leaves the chain, the ledger, the results and the strikes alone, and has
// nothing to report.
spec fn is_quiet(actions: [Action], before: Head, now: Head) -> Bool {
  identical(now.chain, before.chain)
    and identical(now.memory.ledger, before.memory.ledger)
    and identical(now.memory.results, before.memory.results)
    and identical(now.bench, before.bench)
    and every action in actions { action is not :report(_) | :send(_, :vote(_)) }
}

// True if the member that's put out, if any, gets the only strike, and the one that's drawn in was
// a spare that isn't benched, unless they all are.
spec fn keeps_bench(before: Head, now: Head) -> Bool {
  if now.chain == before.chain { return identical(now.bench, before.bench) }
  strikes_only(now.chain.spares[now.chain.spares.size - 1], before.bench, now.bench)
    and is_choice(before.bench, before.chain.spares, now.chain.active[1])
}

// True if the entry is still under way, or has committed.
spec fn Head.keeps(self, entry: Entry) -> Bool {
  @current?.entry == entry or @memory.ledger.holds(entry)
}

// True if this is the timer for the result that's under way, in the current chain.
spec fn Head.awaits(self, timer: Timer) -> Bool {
  timer is :answer(epoch, number) and epoch == @chain.epoch and @current?.entry.number == number
}

spec fn Head.is_working(self) -> Bool {
  @current is not none or @memory.results.size <= @memory.ledger.height
}

// True if the tally is for the first result that it doesn't hold, under that result's own number.
spec fn Head.is_next(self, tally: Tally) -> Bool {
  tally.entry.number == @memory.ledger.height + 1
    and @memory.results.get(@memory.ledger.height) == tally.entry.result
    and tally.slots.size == @memory.ledger.member_count
}

// True if it has dropped no result, and committed none but the one that was under way.
spec fn keeps_order(before: Head, now: Head) -> Bool {
  identical(now.memory.results, before.memory.results)
    and every number, tally in now.memory.ledger.committed {
      before.memory.ledger.committed.has(number) or before.current?.entry == tally.entry
    }
}

// True if the actions send the result that's under way down the current chain, and set its timer.
spec fn Head.sends_down(self, actions: [Action]) -> Bool {
  if @current is some(tally) {
    actions is [.., :send(to, :pass(parcel)), :set_timer(timer, _)]
      and to == @chain.active[1]
      and parcel.announced.signer == @key.owner
      and parcel.announced.statement == @chain
      and parcel.entry == tally.entry
      and all_endorse([@key.owner], tally.entry, parcel.endorsements)
      and @awaits(timer)
  }
}

// True if a new result, or the same one in a new chain, is sent down at once.
spec fn moves_on(actions: [Action], before: Head, now: Head) -> Bool {
  (now.chain == before.chain and now.current?.entry == before.current?.entry)
    or now.sends_down(actions)
}
