// Votes against a head, and the terms that they begin.
import ./chain { quorum }
import ./signing { MemberId, Signed }

// Says that this term's head has let the result with this number wait.
pub data Ballot { term: Int, number: Int }

pub type Vote = Signed<Ballot>

// The votes for one ballot, by voter, so that nobody counts twice.
pub type Poll {
  pub readonly ballot: Ballot,
  pub readonly member_count: Size,
  pub readonly votes: Map<MemberId, Vote> = Map(),
}
  claim every voter, vote in @votes {
    voter < @member_count and vote.signer == voter and vote.statement == @ballot
  }

// A term carries the votes that began it, so a member needn't trust whoever tells of one.
pub type Term { pub readonly number: Int, pub readonly poll: Frozen<Poll>? }
  // No term but the first exists without matching votes from more than two thirds of all members.
  claim if @poll is some(poll) {
    @number == poll.ballot.term + 1 and 3 * poll.votes.size > 2 * poll.member_count
  } else {
    @number == 1
  }

pub fn Term.first() -> Term { Term { number: 1, poll: none } }

// The votes that one member has.
pub type BallotBox { pub readonly member_count: Size, polls: Map<Ballot, Poll> = Map() }
  claim every ballot, poll in @polls {
    poll.ballot == ballot and poll.member_count == @member_count
  }

pub fn BallotBox.new(member_count: Size) -> BallotBox {
  claim result.member_count == member_count and every vote: Vote { not result.has(vote) }

  BallotBox { member_count }
}

pub fn BallotBox.has_vote(self, voter: MemberId, ballot: Ballot) -> Bool {
  @polls.get(ballot) is some(poll) and poll.votes.has(voter)
}

pub spec fn BallotBox.has(self, vote: Vote) -> Bool { @has_vote(vote.signer, vote.statement) }

pub spec fn BallotBox.votes_for(self, ballot: Ballot) -> Int {
  if @polls.get(ballot) is some(poll) { poll.votes.size } else { 0 }
}

// Returns the next term, if there are now enough votes like this one.
pub fn BallotBox.add(edit self, vote: Vote) -> Term? {
  proved require vote.signer < @member_count
  claim @member_count == old @member_count

  // It gains this vote, loses none and makes none up.
  claim every other: Vote { @has(other) == ((old self).has(other) or other == vote) }
  claim @votes_for(vote.statement)
    == (old self).votes_for(vote.statement) + Int(not (old self).has(vote))

  claim (result is not none) == (3 * @votes_for(vote.statement) > 2 * @member_count)
  claim if result is some(term) {
    term.poll is some(poll)
      and poll.ballot == vote.statement
      and poll.member_count == @member_count
      and every _, cast in poll.votes { @has(cast) }
  }

  ballot = vote.statement
  edit poll = @polls.get_or_insert(ballot, Poll { ballot, member_count: @member_count })
  poll.votes[vote.signer] = vote
  if poll.votes.size < quorum(@member_count) { return none }
  Term { number: ballot.term + 1, poll: Frozen.of(poll) }
}

// Drops the votes against the heads of earlier terms.
pub fn BallotBox.open(edit self, term: Int) {
  claim @member_count == old @member_count
  claim every vote: Vote {
    @has(vote) == ((old self).has(vote) and vote.statement.term >= term)
  }

  @polls.retain((ballot, _) => ballot.term >= term)
}
