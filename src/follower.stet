// The rules for every member but the head, whether it's in the chain or a spare.
import ./answer { MaxDelay, is_good_accusation }
import ./chain { Accusation, Chain, Charge, accuses_successor, are_neighbors, head_id }
import ./endorser { Endorser }
import ./ledger { Endorsement, Ledger, Tally, keeps_results }
import ./message {
  Acknowledgment, Action, Message, Parcel, Receipt, Timer, dismisses_fairly, reports_commits,
}
import ./signing { Key, MemberId, Signed }

pub type Follower {
  key: Key,
  max_delay: MaxDelay,
  pub readonly chain: Chain,  // The latest that it has heard of.
  pub readonly ledger: Ledger,
  endorser: Endorser = Endorser(),
  last_number: Int = 0,    // The last result that it took from its predecessor in this chain.
  waiting: Tally? = none,  // That result, until the successor answers.
}
  // Its ledger counts two thirds of all the members, spares included.
  claim @ledger.member_count == @chain.active.size + @chain.spares.size

  // Nothing that a member hears, of a new chain or anything else, changes a committed result.
  claim every method { keeps_results(old @ledger, @ledger) }

// True if every accusation that these actions send is against the accuser's successor.
spec fn accuses_fairly(chain: Chain, actions: [Action]) -> Bool {
  every action in actions {
    if action is :send(_, :accuse(accusation, _)) { accuses_successor(chain, accusation) }
  }
}

// It's for the head to report rearrangements.
spec fn reports_truly(actions: [Action], before: Follower, now: Follower) -> Bool {
  reports_commits(actions, before.ledger, now.ledger)
    and dismisses_fairly(actions, before.chain)
    and every action in actions { action is not :report(:rearranged(_, _)) }
}

// True if this is the timer for the result that it has passed on, in the current chain.
spec fn Follower.awaits(self, timer: Timer) -> Bool {
  timer is :answer(epoch, number) and epoch == @chain.epoch and @waiting?.entry.number == number
}

// True if all that the actions do is to send this accusation to the member's predecessor.
spec fn Follower.sends_back(self, actions: [Action], accusation: Accusation) -> Bool {
  actions is [:send(to, :accuse(sent, _))]
    and sent == accusation
    and are_neighbors(@chain, to, @key.owner)
}

pub fn Follower.new(key: Key, chain: Chain, max_delay: MaxDelay) -> Follower {
  require key.owner != head_id

  Follower { key, max_delay, chain, ledger: Ledger(chain.member_count()) }
}

// The network vouches for `from`.
pub fn Follower.receive(edit self, from: MemberId, message: Message) -> List<Action> {
  claim reports_truly(result, old self, self)
  claim accuses_fairly(@chain, result)

  // It only moves to a later chain, and only to one that the head has signed.
  claim @chain == old @chain
    or (message is :pass(parcel) | :follow(parcel)
      and parcel.announced.signer == head_id
      and @chain == parcel.announced.statement
      and @chain.epoch > (old @chain).epoch)

  // No message makes it accuse anyone itself. It relays a good accusation, and then stops waiting.
  claim every action in result {
    if action is :send(_, :accuse(sent, _)) { message is :accuse(heard, _) and heard == sent }
  }

  claim if message is :accuse(accusation, endorsements) and old @waiting is some(tally) {
    every position, member in @chain.active {
      if member == @key.owner {
        if is_good_accusation(@chain, position, tally.entry, accusation, endorsements) {
          @sends_back(result, accusation) and @waiting is none
        } else {
          identical(self, old self) and every action in result { action is not :send(_, _) }
        }
      }
    }
  }

  match message {
    :pass(parcel) => @take_result(from, parcel)
    :acknowledge(endorsements, acknowledgments) =>
      @take_acknowledgments(endorsements, acknowledgments)
    :accuse(accusation, endorsements) => @relay_accusation(accusation, endorsements)
    :follow(parcel) => @follow(parcel)
    :confirm(_) => []
  }
}

// Accuses the successor, if it still hasn't answered.
pub fn Follower.time_out(edit self, timer: Timer) -> List<Action> {
  claim reports_truly(result, old self, self)
  claim accuses_fairly(@chain, result)

  // Only the timer that it's waiting for makes it accuse, and that one always does, once.
  claim if (old self).awaits(timer) and timer is :answer(epoch, number) {
    @waiting is none
      and @chain.successor(@key.owner) is some(accused)
      and @sends_back(result, @key.sign(Charge { epoch, number, accused }))
  } else {
    result.is_empty() and identical(self, old self)
  }

  tally = @waiting else return []
  number = tally.entry.number
  if timer != :answer(@chain.epoch, number) { return [] }
  accused = @chain.successor(@key.owner) else panic("a member that waits has a successor")
  accusation = @key.sign(Charge { epoch: @chain.epoch, number, accused })
  [@answer(:accuse(accusation, tally.endorsements()))]
}

// Moves to a newer chain, if the head announced it.
fn Follower.adopt(edit self, announced: Signed<Chain>) {
  newer = announced.statement
  if announced.signer != head_id or newer.member_count() != @chain.member_count() { return }
  if newer.epoch <= @chain.epoch { return }
  @chain = newer
  @last_number = 0
  @waiting = none
}

fn Follower.take_result(edit self, from: MemberId, parcel: Parcel) -> List<Action> {
  @adopt(parcel.announced)
  if parcel.announced.signer != head_id or parcel.announced.statement != @chain { return [] }
  entry = parcel.entry
  if @chain.predecessor(@key.owner) != from or entry.number <= @last_number { return [] }

  position = @position()
  var tally =
    answer.tally_with(@chain, @chain.active[..position], entry, parcel.endorsements) else return []
  tally.add([@endorser.endorse(@key, entry) else return []])
  @last_number = entry.number

  successor = @chain.successor(@key.owner) else return @acknowledge(tally, [])
  timeout = answer.timeout(@chain.active.size - 1 - position, @max_delay)
  endorsed = Parcel { announced: parcel.announced, entry, endorsements: tally.endorsements() }
  @waiting = tally
  [:send(successor, :pass(endorsed)), :set_timer(:answer(@chain.epoch, entry.number), timeout)]
}

fn Follower.take_acknowledgments(
  edit self,
  endorsements: [Endorsement],
  acknowledgments: [Acknowledgment],
) -> List<Action> {
  entry = @waiting?.entry else return []
  if not answer.is_acknowledged(@chain, @position(), entry, acknowledgments) { return [] }
  tally = answer.tally_with(@chain, @chain.active, entry, endorsements) else return []
  @acknowledge(tally, acknowledgments)
}

// Commits a result that the whole chain has endorsed, and adds this member's acknowledgment.
fn Follower.acknowledge(edit self, tally: Tally, earlier: [Acknowledgment]) -> List<Action> {
  var actions = @commit(tally)
  if not @ledger.holds(tally.entry) { return actions }
  var acknowledgments = copy earlier
  acknowledgments.push(@key.sign(Receipt { epoch: @chain.epoch, entry: tally.entry }))
  actions.push(@answer(:acknowledge(tally.endorsements(), acknowledgments)))
  actions
}

// The endorsements speak for themselves, so a spare needn't trust whoever sent them.
fn Follower.follow(edit self, parcel: Parcel) -> List<Action> {
  @adopt(parcel.announced)
  var tally = Tally(parcel.entry, @ledger.member_count)
  tally.add(parcel.endorsements)
  var actions = @commit(tally)
  actions.push(:send(head_id, :confirm(@ledger.height)))
  actions
}

fn Follower.commit(edit self, tally: Tally) -> List<Action> {
  if @ledger.commit(tally) { [:report(:committed(tally))] } else { [] }
}

// A good accusation from further down explains the silence, so this member makes none of its own.
fn Follower.relay_accusation(
  edit self,
  accusation: Accusation,
  endorsements: [Endorsement],
) -> List<Action> {
  if @chain.dismissal(accusation) is some(reason) {
    return [:report(:dismissed(accusation, reason))]
  }

  entry = @waiting?.entry else return []
  tally = answer.evidence(@chain, @position(), entry, accusation, endorsements) else return []
  [@answer(:accuse(accusation, tally.endorsements()))]
}

// Stops waiting, and gives the predecessor its one answer.
fn Follower.answer(edit self, take message: Message) -> Action {
  @waiting = none
  :send(@chain.predecessor(@key.owner) else panic("only a member of the chain answers"), message)
}

fn Follower.position(self) -> Size {
  @chain.position(@key.owner) else panic("a spare neither takes a result nor waits")
}
