// One member, which is the head or a follower by turns. If it has patience, it also waits for each
// result, votes against a head that lets one wait, and moves from term to term.
//
// The protocol needs nothing from src/foresight.stet. That foretells what `receive` and `time_out`
// would do, for the simulator's shortcuts, so a change to their rules may need one there too.
part foresight

import ./answer { MaxDelay }
import ./bench { StrikeLimit }
import ./chain { Chain }
import ./endorser { Endorser, has_endorsed, remembers }
import ./follower { Follower }
import ./head { Head }
import ./ledger { Endorsement, Ledger, Tally, keeps_results }
import ./memory { Memory }
import ./message {
  Action, Message, Parcel, Timer, endorsements_in, endorsements_of, is_in_place, reports_commits,
  reports_rearrangements, sends,
}
import ./plant { TestResult }
import ./signing { Key, MemberId }
import ./term { Ballot, BallotBox, Term, Vote }

type Role = head(Head) | follower(Follower)

// How many ticks a member waits for a result.
pub type Patience = u32 where it >= 1

// A member's wait starts afresh whenever any of this changes.
data Progress { term: Int, commits: Size, awaited: Int? }

pub type Member {
  key: Key,
  max_delay: MaxDelay,
  patience: Patience?,
  strike_limit: StrikeLimit?,
  pub readonly term: Term = Term.first(),
  role: Role,
  ballots: BallotBox,
  wait: Int = 0,  // Counts its waits, so that it can tell the latest timer from the others.
}
  claim match @role {
    :head(head) => head.id() == @key.owner
    :follower(follower) => follower.id() == @key.owner
  }

  claim @ballots.member_count == @ledger().member_count and @key.owner < @ballots.member_count

  // It's in no term but the first unless more than two thirds of all members have signed matching
  // votes against the last term's head.
  claim @chain().epoch.term == @term.number >= 1
  claim @term.number == 1
    or (@term.poll is some(poll)
      and poll.ballot.term == @term.number - 1
      and poll.member_count == @ledger().member_count
      and 3 * poll.votes.size > 2 * @ledger().member_count)

  // With patience, it holds each result under its place in the order that it was handed them.
  claim @patience is none or match @role {
    :head(head) => head.memory.ledger.is_in_order(head.memory.results)
    :follower(follower) => follower.is_in_order()
  }

  // It never goes back to an earlier term.
  claim every method { @term.number >= (old @term).number }

  // Nothing changes a committed result, or makes it forget what it has endorsed.
  claim every method { keeps_results((old self).ledger(), @ledger()) }
  claim every method {
    remembers((old self).endorser(), @endorser())
      and @key == old @key
      and @patience == old @patience
  }

pub fn Member.new(
  key: Key,
  member_count: Size,
  max_delay: MaxDelay,
  patience: Patience?,
  strike_limit: StrikeLimit?,
) -> Member {
  require key.owner < member_count
  claim result.term.number == 1
  claim result.id() == key.owner and result.ledger().member_count == member_count
  claim result.ledger().committed.is_empty()
    and every signed: Endorsement { not result.has(signed) }

  role = Role(key, Term.first(), max_delay, Memory(member_count), strike_limit)
  Member { key, max_delay, patience, strike_limit, role, ballots: BallotBox(member_count) }
}

// The plant submits each result once, in order.
pub fn Member.submit(edit self, take submitted: TestResult) -> List<Action> {
  claim acts_truly(result, [], old self, self)
  claim @results() == (old self).results() + [submitted]
  claim casts_no_vote(result) and @term.number == (old @term).number

  before = @progress()
  actions: List<Action> = match edit @role {
    :head(head) => head.submit(submitted)
    :follower(follower) => {
      follower.submit(submitted)
      []
    }
  }

  @wait_afresh(before, actions)
}

// The network vouches for `from`.
pub fn Member.receive(edit self, from: MemberId, message: Message) -> List<Action> {
  require from < @ledger().member_count

  // No message can crash it. The exceptions are the roles' own, or take billions of terms or waits.
  claim never panics except [
    Head.send_down,

    answer.timeout,
    Ledger.commit,
    Ledger.tallies_from,
    Chain.rearranged,
    BallotBox.add,
    Member.start_wait,
  ]

  // No message makes it vote, and only one that calls for it moves it to another term.
  claim casts_no_vote(result)
  claim if @patience is none {
    @term.number == (old @term).number
  } else {
    takes_term(message, old self, self)
  }

  claim acts_truly(result, endorsements_in(message), old self, self)
  claim @results() == (old self).results()

  if @patience is none { return @play_role(from, message) }
  before = @progress()
  actions = @take_message(from, message)
  @wait_afresh(before, actions)
}

pub fn Member.time_out(edit self, timer: Timer) -> List<Action> {
  claim acts_truly(result, [], old self, self)
  claim @results() == (old self).results()

  // It votes when its latest wait runs out, over the first result that it's missing, and at no
  // other time.
  claim if timer == :patience(old @wait)
      and (old self).ledger().height < (old self).results().size {
    (old self).votes_over(result, (old self).ledger().height + 1)
  } else {
    casts_no_vote(result) and @term.number == (old @term).number
  }

  if @due_vote(timer) is some(number) { return @cast(number) + @start_wait() }
  before = @progress()
  actions = match edit @role {
    :head(head) => head.time_out(timer)
    :follower(follower) => follower.time_out(timer)
  }

  @wait_afresh(before, actions)
}

// Votes without having waited, which only a mutineer does.
pub fn Member.mutiny(edit self, number: Int) -> List<Action> {
  claim acts_truly(result, [], old self, self)

  before = @progress()
  actions = @cast(number)
  @wait_afresh(before, actions)
}

// The number of the result that it votes over when this timer runs out, if any.
fn Member.due_vote(self, timer: Timer) -> Int? {
  if timer == :patience(@wait) { @awaited() } else { none }
}

// The number of the first result that it has been handed and doesn't hold.
fn Member.awaited(self) -> Int? {
  if @ledger().height < @results().size { @ledger().height + 1 } else { none }
}

fn Member.progress(self) -> Progress {
  Progress { term: @term.number, commits: @ledger().committed.size, awaited: @awaited() }
}

// Adds a new timer to a step's actions, if the member has got anywhere in that step.
fn Member.wait_afresh(edit self, before: Progress, take actions: List<Action>) -> List<Action> {
  claim identical(self, Member { ..old self, wait: @wait })
  claim result == old actions
    or (result is [.., :set_timer(_, _)] and result[..result.size - 1] == old actions)

  if @progress() != before { actions.append(@start_wait()) }
  actions
}

fn Member.start_wait(edit self) -> List<Action> {
  patience = @patience else return []
  @wait += 1
  if @awaited() is none { [] } else { [:set_timer(:patience(@wait), patience)] }
}

fn Member.take_message(edit self, from: MemberId, message: Message) -> List<Action> {
  proved require from < @ledger().member_count
  claim acts_truly(result, endorsements_in(message), old self, self)
  claim @results() == (old self).results()
  claim casts_no_vote(result) and takes_term(message, old self, self)

  match message {
    :pass(parcel) | :follow(parcel) => @take_parcel(from, parcel, message)
    :acknowledge(_, _) | :accuse(_, _) | :confirm(_) => @play_role(from, message)
    :vote(vote) => @take_vote(from, vote)
    :catch_up(term, tallies) => @catch_up(term, tallies)
  }
}

// It counts the vote first, so that the catch-up tells of a term that this vote begins.
fn Member.take_vote(edit self, from: MemberId, vote: Vote) -> List<Action> {
  claim is_quiet(result, old self, self)
  claim casts_no_vote(result) and counts(vote, old self, self)

  @count(vote) + @offer_catch_up(from, vote.statement)
}

fn Member.cast(edit self, number: Int) -> List<Action> {
  claim is_quiet(result, old self, self) and (old self).votes_over(result, number)

  vote = @key.sign(Ballot { term: @term.number, number })
  @broadcast(vote) + @count(vote)
}

fn Member.broadcast(self, vote: Vote) -> List<Action> {
  claim every action in result { action is :send(_, :vote(sent)) and sent == vote }
  claim every other in 0..@ballots.member_count {
    other == @key.owner or result.has(:send(other, :vote(vote)))
  }

  var actions = List<Action>()
  for other in 0..@ballots.member_count {
    if other != @key.owner { actions.push(:send(other, :vote(vote))) }
  }

  actions
}

fn Member.count(edit self, vote: Vote) -> List<Action> {
  claim is_quiet(result, old self, self)
  claim casts_no_vote(result) and counts(vote, old self, self)

  if vote.statement.term < @term.number or vote.signer >= @ballots.member_count { return [] }
  @catch_up(@ballots.add(vote) else return [], [])
}

fn Member.offer_catch_up(self, voter: MemberId, ballot: Ballot) -> List<Action> {
  claim every action in result { action is :send(_, :catch_up(_, _)) }
  claim every signed: Endorsement {
    if sends(result, signed) { @ledger().has(signed) }
  }

  tallies = @ledger().tallies_from(ballot.number)
  if tallies.is_empty() and @term.number <= ballot.term { return [] }
  [:send(voter, :catch_up(@term, tallies))]
}

// The results go in before a new head starts, so that it doesn't send down one of them.
fn Member.catch_up(edit self, term: Term, tallies: [Tally]) -> List<Action> {
  claim acts_truly(result, endorsements_of(tallies), old self, self)
  claim @results() == (old self).results()
  claim if tallies.size == 0 { is_quiet(result, old self, self) }
  claim casts_no_vote(result) and joins(term, old self, self)

  actions = @enter(term)
  actions + match edit @role {
    :head(head) => head.catch_up(tallies)
    :follower(follower) => follower.catch_up(tallies)
  }
}

// Moves to the term, if it's a later one, and takes up its role in the first chain.
fn Member.enter(edit self, term: Term) -> List<Action> {
  claim never panics
  claim is_quiet(result, old self, self)
  claim casts_no_vote(result) and joins(term, old self, self)

  if term.number <= @term.number or term.poll?.member_count != @ballots.member_count { return [] }
  @term = term
  @ballots.open(term.number)
  @role = @role.changed(@key, term, @max_delay, @strike_limit)
  [:report(:entered(term, @chain()))]
}

fn Member.take_parcel(edit self, from: MemberId, parcel: Parcel, message: Message) -> List<Action> {
  proved require from < @ledger().member_count
  proved require message is :pass(carried) | :follow(carried) and identical(carried, parcel)
  claim acts_truly(result, parcel.endorsements, old self, self)
  claim casts_no_vote(result) and joins(parcel.term, old self, self)
  claim @results() == (old self).results()

  var actions = @catch_up(parcel.term, [])
  if parcel.entry.is_in_place(@results()) { actions.append(@play_role(from, message)) }
  actions
}

fn Member.play_role(edit self, from: MemberId, message: Message) -> List<Action> {
  proved require @patience is none or is_in_place(message, @results())
  proved require from < @ledger().member_count
  claim acts_truly(result, endorsements_in(message), old self, self)
  claim @results() == (old self).results()
  claim identical(self, Member { ..old self, role: @role }) and casts_no_vote(result)
  claim if (old self).is_head() and message is :pass(_) | :follow(_) { result.is_empty() }

  match edit @role {
    :head(head) => head.receive(from, message)
    :follower(follower) => follower.receive(from, message)
  }
}

fn Role.new(
  key: Key,
  term: Term,
  max_delay: MaxDelay,
  take memory: Memory,
  strike_limit: StrikeLimit?,
) -> Role {
  first = Chain(memory.ledger.member_count, term.number)
  if key.owner == first.head() {
    :head(Head(key, term, first, max_delay, memory, strike_limit))
  } else {
    :follower(Follower(key, first, max_delay, memory))
  }
}

fn Role.changed(
  take self,
  key: Key,
  term: Term,
  max_delay: MaxDelay,
  strike_limit: StrikeLimit?,
) -> Role {
  memory = match take self {
    :head(head) => head.into_memory()
    :follower(follower) => follower.into_memory()
  }

  Role(key, term, max_delay, memory, strike_limit)
}

pub fn Member.is_head(self) -> Bool { @role is :head(_) }

// The latest that it knows of.
pub fn Member.chain(self) -> read Chain {
  match @role {
    :head(head) => head.chain
    :follower(follower) => follower.chain
  }
}

fn Member.memory(self) -> read Memory {
  match @role {
    :head(head) => head.memory
    :follower(follower) => follower.memory
  }
}

pub fn Member.ledger(self) -> read Ledger { @memory().ledger }

fn Member.results(self) -> [TestResult] { @memory().results }

// The rest of this file defines the words that the claims use.

pub spec fn Member.id(self) -> MemberId { @key.owner }

pub spec fn Member.endorser(self) -> Endorser { @memory().endorser }

pub spec fn Member.has(self, endorsement: Endorsement) -> Bool {
  match @role {
    :head(head) => head.has(endorsement)
    :follower(follower) => follower.has(endorsement)
  }
}

// True if each endorsement that the member keeps or sends is one that it had, one that it has just
// heard, or one of its own that its Endorser remembers.
spec fn signs_truly(actions: [Action], heard: [Endorsement], before: Member, now: Member) -> Bool {
  every signed: Endorsement {
    if now.has(signed) or sends(actions, signed) {
      before.has(signed)
        or heard.has(signed)
        or (signed.signer == now.id() and has_endorsed(now.endorser(), signed.statement))
    }
  }
}

// It's for a head to report rearrangements, and it makes none in the step that ends its term.
spec fn reports_truly(actions: [Action], before: Member, now: Member) -> Bool {
  reports_commits(actions, before.ledger(), now.ledger())
    and reports_term(actions, before, now)
    and if before.is_head() and now.term.number == before.term.number {
      now.is_head() and reports_rearrangements(actions, before.chain(), now.chain())
    } else {
      every action in actions { action is not :report(:rearranged(_, _)) }
    }
}

// True if the actions report the term that the member has entered, if any, and no other.
spec fn reports_term(actions: [Action], before: Member, now: Member) -> Bool {
  (every action in actions {
    if action is :report(:entered(term, first)) {
      now.term.number > before.term.number
        and identical(term, now.term)
        and first.epoch.term == term.number
        and first.epoch.step == 1
    }
  })
    and (now.term.number == before.term.number
      or any action in actions { action is :report(:entered(_, _)) })
}

pub spec fn acts_truly(
  actions: [Action],
  heard: [Endorsement],
  before: Member,
  now: Member,
) -> Bool {
  signs_truly(actions, heard, before, now) and reports_truly(actions, before, now)
}

// True of a step that may enter a term, but leaves the ledger alone and rearranges nothing.
spec fn is_quiet(actions: [Action], before: Member, now: Member) -> Bool {
  identical(now.ledger(), before.ledger())
    and now.results() == before.results()
    and signs_truly(actions, [], before, now)
    and reports_term(actions, before, now)
    and (now.term.number != before.term.number
      or (now.is_head() == before.is_head() and now.chain() == before.chain()))
    and every action in actions { action is not :report(:committed(_) | :rearranged(_, _)) }
}

spec fn casts_no_vote(actions: [Action]) -> Bool {
  every action in actions { action is not :send(_, :vote(_)) }
}

// True if the actions send all the others its vote against its term's head over this result, and no
// other vote.
spec fn Member.votes_over(self, actions: [Action], number: Int) -> Bool {
  own = @key.sign(Ballot { term: @term.number, number })
  (every action in actions {
    if action is :send(_, :vote(sent)) { sent == own }
  })
    and every other in 0..@ballots.member_count {
      other == @key.owner or actions.has(:send(other, :vote(own)))
    }
}

// True if the member is in the term that the message calls for.
spec fn takes_term(message: Message, before: Member, now: Member) -> Bool {
  match message {
    :pass(parcel) | :follow(parcel) => joins(parcel.term, before, now)
    :catch_up(term, _) => joins(term, before, now)
    :vote(vote) => counts(vote, before, now)
    :acknowledge(_, _) | :accuse(_, _) | :confirm(_) => now.term.number == before.term.number
  }
}

// True if it has joined the term, if that's a later one among these members, and otherwise stayed.
spec fn joins(term: Term, before: Member, now: Member) -> Bool {
  is_later = term.number > before.term.number
    and term.poll is some(poll)
    and poll.member_count == before.ledger().member_count
  now.term.number == if is_later { term.number } else { before.term.number }
}

// True if it has entered the next term just if this vote makes more than two thirds that match.
spec fn counts(vote: Vote, before: Member, now: Member) -> Bool {
  ballot = vote.statement
  members = before.ledger().member_count
  matching = before.ballots.votes_for(ballot) + Int(not before.ballots.has(vote))
  is_enough =
    vote.signer < members and ballot.term >= before.term.number and 3 * matching > 2 * members
  now.term.number == if is_enough { ballot.term + 1 } else { before.term.number }
}
