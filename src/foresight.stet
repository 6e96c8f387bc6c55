// The simulator's shortcuts through a member's rules. No real member would have them.
//
// Each one foretells or abridges what `receive` or `time_out` does, and so has to change whenever
// those do, or the roles' rules behind them. foresight.tests compares the two sides.
part of member

// Returns what `time_out` would send, if all else that it would do is to set the timer again.
pub fn Member.foretell_time_out(self, timer: Timer) -> List<Action>? {
  claim if result is some(actions) { @sends_own(actions) }

  if timer is :resend and @role is :head(head) {
    resends = head.resends()
    return if resends.is_empty() { none } else { resends }
  }

  ballot = Ballot { term: @term.number, number: try @due_vote(timer) }
  if @has_counted(@key.owner, ballot) { @broadcast(@key.sign(ballot)) } else { none }
}

// Returns what `receive` would send, if it would leave the member as it is. The catch-up for a vote
// leaves out the results up to `omitted`.
pub fn Member.foretell_receive(
  self,
  from: MemberId,
  message: Message,
  omitted: Size = 0,
) -> List<Action>? {
  claim if result is some(actions) { @sends_own(actions) }

  match message {
    :follow(parcel) if parcel.term.number <= @term.number and @is_head() => []
    :follow(parcel) if @knows(parcel) => [:send(from, :confirm(@ledger().height))]
    :confirm(height) if not (@role is :head(head) and height > head.confirmed[from]) => []
    :vote(vote) if @has_counted(vote.signer, vote.statement) =>
      @offer_catch_up(from, trimmed(vote.statement, omitted))
    :catch_up(term, tallies)
      if term.number <= @term.number and tallies.all(tally => @ledger().holds(tally.entry)) => []
    else => none
  }
}

// True if this vote from that member would change nothing here, and nor would the catch-up there.
pub fn Member.gains_nothing(self, voter: Member, ballot: Ballot) -> Bool {
  @has_counted(voter.key.owner, ballot)
    and @term.number <= voter.term.number
    and not @ledger().is_ahead_of(voter.ledger())
}

// Does what `receive` does with a vote, but the catch-up leaves out the results up to `omitted`.
pub fn Member.receive_trimmed(
  edit self,
  from: MemberId,
  vote: Vote,
  omitted: Size,
) -> List<Action> {
  // All that `receive` claims for a vote holds here too.
  claim never panics except [
    Head.send_down,
    answer.timeout,
    Ledger.commit,
    Ledger.tallies_from,
    BallotBox.add,
    Member.start_wait,
  ]
  claim if @patience is none {
    @term.number == (old @term).number
  } else {
    counts(vote, old self, self)
  }

  claim casts_no_vote(result) and acts_truly(result, [], old self, self)
  claim @results() == (old self).results()

  if @patience is none { return [] }
  before = @progress()
  actions = @count(vote) + @offer_catch_up(from, trimmed(vote.statement, omitted))
  @wait_afresh(before, actions)
}

// A catch-up begins at its ballot's number, so this ballot's has no result up to `omitted`.
fn trimmed(ballot: Ballot, omitted: Size) -> Ballot {
  Ballot { ..ballot, number: max(ballot.number, omitted + 1) }
}

// True if it holds the parcel's result, and has heard of its chain or a later one.
fn Member.knows(self, parcel: Parcel) -> Bool {
  (announced, known) = (parcel.announced.statement.epoch, @chain().epoch)
  @ledger().holds(parcel.entry) and (announced.term, announced.step) <= (known.term, known.step)
}

// A vote from an earlier term needs no counting.
fn Member.has_counted(self, voter: MemberId, ballot: Ballot) -> Bool {
  ballot.term < @term.number or @ballots.has_vote(voter, ballot)
}

// True if the actions send no endorsement but those in its ledger.
spec fn Member.sends_own(self, actions: [Action]) -> Bool {
  every signed: Endorsement {
    if sends(actions, signed) { @ledger().has(signed) }
  }
}
