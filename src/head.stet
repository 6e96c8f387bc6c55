// The rules for the head, which numbers the plant's results, sends them down the chain one at a
// time, and answers accusations.
import ./answer { MaxDelay }
import ./chain { Accusation, Chain, Charge, accuses_successor, head_id }
import ./endorser { Endorser }
import ./ledger { Endorsement, Entry, Ledger, Tally, keeps_results }
import ./message { Acknowledgment, Action, Message, Parcel, Timer }
import ./plant { TestResult }
import ./signing { Key }

pub type Head {
  key: Key,
  max_delay: MaxDelay,
  pub readonly chain: Chain,
  pub readonly ledger: Ledger,
  endorser: Endorser = Endorser(),
  queue: Deque<TestResult> = Deque(),  // Results that have no number yet.
  current: Tally? = none,  // The result that's under way. It keeps its number until it commits.
}
  // Neither a rearrangement nor anything else changes a committed result.
  claim every method { keeps_results(old @ledger, @ledger) }

  // The tail may have committed the result that's under way, so the head never renumbers or drops
  // it.
  claim every pub method {
    if old @current is some(tally) { @current?.entry == tally.entry or @ledger.holds(tally.entry) }
  }

pub fn Head.new(key: Key, chain: Chain, max_delay: MaxDelay) -> Head {
  require key.owner == head_id

  Head { key, max_delay, chain, ledger: Ledger(chain.member_count()) }
}

// The plant submits each result once.
pub fn Head.submit(edit self, take submitted: TestResult) -> List<Action> {
  claim @chain == old @chain

  @queue.push_back(submitted)
  if @current is none { @start_next() } else { [] }
}

pub fn Head.receive(edit self, message: Message) -> List<Action> {
  // Only an accusation of the accuser's successor changes the chain, and only by the usual rule.
  claim @chain == old @chain
    or (message is :accuse(accusation, _)
      and accuses_successor(old @chain, accusation)
      and @chain == (old @chain).rearranged(accusation))

  match message {
    :acknowledge(endorsements, acknowledgments) =>
      @take_acknowledgments(endorsements, acknowledgments)
    :accuse(accusation, endorsements) => @take_accusation(accusation, endorsements)
    :pass(_) => []
  }
}

// Accuses the head's own successor, if it still hasn't answered.
pub fn Head.time_out(edit self, timer: Timer) -> List<Action> {
  // The head can put out nobody but its successor.
  claim @chain == old @chain or @chain.spares == (old @chain).spares[1..] + [(old @chain).active[1]]

  tally = @current else return []
  number = tally.entry.number
  if timer != :answer(@chain.epoch, number) { return [] }
  @rearrange(@key.sign(Charge { epoch: @chain.epoch, number, accused: @chain.active[1] }), tally)
}

fn Head.start_next(edit self) -> List<Action> {
  next = @queue.pop_front() else return []
  @send_down(Tally(Entry { number: @ledger.height + 1, result: next }, @chain.member_count()))
}

fn Head.send_down(edit self, take tally: Tally) -> List<Action> {
  entry = tally.entry
  own = @endorser.endorse(@key, entry) else panic("the head gives each result one number")
  tally.add([own])
  @current = tally
  parcel = Parcel { announced: @key.sign(@chain), entry, endorsements: [own] }
  timeout = answer.timeout(@chain.active.size - 1, @max_delay)
  [:send(@chain.active[1], :pass(parcel)), :set_timer(:answer(@chain.epoch, entry.number), timeout)]
}

fn Head.take_acknowledgments(
  edit self,
  endorsements: [Endorsement],
  acknowledgments: [Acknowledgment],
) -> List<Action> {
  entry = @current?.entry else return []
  if not answer.is_acknowledged(@chain, 0, entry, acknowledgments) { return [] }
  tally = answer.tally_with(@chain, @chain.active, entry, endorsements) else return []
  @commit_or_retry(tally)
}

// Endorsements add up from one chain to the next. Several liars can take turns to spoil every chain
// for ever, since each is drawn in again when its turn comes. But sooner or later each sound member
// is at or before an accuser, and then the head has a quorum all the same.
fn Head.take_accusation(
  edit self,
  accusation: Accusation,
  endorsements: [Endorsement],
) -> List<Action> {
  if @chain.dismissal(accusation) is some(reason) {
    return [:report(:dismissed(accusation, reason))]
  }

  var tally = copy @current else return []
  shown = answer.evidence(@chain, 0, tally.entry, accusation, endorsements) else return []
  tally.add(shown.endorsements())
  @rearrange(accusation, tally)
}

fn Head.rearrange(edit self, accusation: Accusation, take tally: Tally) -> List<Action> {
  @chain = @chain.rearranged(accusation)
  var actions: List<Action> = [:report(:rearranged(accusation, @chain))]
  actions.append(@commit_or_retry(tally))
  actions
}

fn Head.commit_or_retry(edit self, take tally: Tally) -> List<Action> {
  if not @ledger.commit(tally) { return @send_down(tally) }
  @current = none
  var actions: List<Action> = [:report(:committed(tally))]
  actions.append(@start_next())
  actions
}
