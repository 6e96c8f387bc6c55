// One member, which is either the head or a follower.
import ./answer { MaxDelay }
import ./chain { Chain }
import ./endorser { Endorser, has_endorsed, remembers }
import ./follower { Follower }
import ./head { Head }
import ./ledger { Endorsement, Ledger, keeps_results }
import ./memory { Memory }
import ./message {
  Action, Message, Timer, endorsements_in, reports_commits, reports_rearrangements, sends,
}
import ./plant { TestResult }
import ./signing { Key, MemberId }
import ./term { Term }

type Role = head(Head) | follower(Follower)

// How many ticks a member waits for a result.
pub type Patience = u32 where it >= 1

pub type Member { key: Key, patience: Patience?, role: Role }
  claim match @role {
    :head(head) => head.id() == @key.owner
    :follower(follower) => follower.id() == @key.owner
  }

  // Nothing changes a committed result, or makes it forget what it has endorsed.
  claim every method { keeps_results((old self).ledger(), @ledger()) }
  claim every method {
    remembers((old self).endorser(), @endorser()) and @key == old @key
  }

pub fn Member.new(
  key: Key,
  member_count: Size,
  max_delay: MaxDelay,
  patience: Patience?,
) -> Member {
  claim result.id() == key.owner and result.ledger().member_count == member_count
  claim result.ledger().committed.is_empty()
    and every signed: Endorsement { not result.has(signed) }

  first = Chain(member_count)
  role: Role = if key.owner == first.head() {
    :head(Head(key, Term.first(), first, max_delay, Memory(member_count)))
  } else {
    :follower(Follower(key, first, max_delay, Memory(member_count)))
  }

  Member { key, patience, role }
}

// The plant submits each result once.
pub fn Member.submit(edit self, take submitted: TestResult) -> List<Action> {
  claim acts_truly(result, [], old self, self)

  match edit @role {
    :head(head) => head.submit(submitted)
    :follower(follower) => {
      follower.submit(submitted)
      []
    }
  }
}

// The network vouches for `from`.
pub fn Member.receive(edit self, from: MemberId, message: Message) -> List<Action> {
  require from < @ledger().member_count
  claim acts_truly(result, endorsements_in(message), old self, self)

  if message is :pass(parcel) | :follow(parcel) and @patience is not none {
    if not parcel.entry.is_in_place() { return [] }
  }

  match edit @role {
    :head(head) => head.receive(from, message)
    :follower(follower) => follower.receive(from, message)
  }
}

pub fn Member.time_out(edit self, timer: Timer) -> List<Action> {
  claim acts_truly(result, [], old self, self)

  match edit @role {
    :head(head) => head.time_out(timer)
    :follower(follower) => follower.time_out(timer)
  }
}

pub fn Member.is_head(self) -> Bool { @role is :head(_) }

// The latest that it knows of.
pub fn Member.chain(self) -> read Chain {
  match @role {
    :head(head) => head.chain
    :follower(follower) => follower.chain
  }
}

pub fn Member.ledger(self) -> read Ledger {
  match @role {
    :head(head) => head.ledger
    :follower(follower) => follower.ledger
  }
}

// Those that it resends committed results to.
pub fn Member.members_behind(self) -> List<MemberId> {
  if @role is :head(head) { head.members_behind() } else { [] }
}

// The rest of this file defines the words that the claims use.

pub spec fn Member.id(self) -> MemberId { @key.owner }

pub spec fn Member.endorser(self) -> Endorser {
  match @role {
    :head(head) => head.endorser
    :follower(follower) => follower.endorser
  }
}

pub spec fn Member.has(self, endorsement: Endorsement) -> Bool {
  match @role {
    :head(head) => head.has(endorsement)
    :follower(follower) => follower.has(endorsement)
  }
}

// True if each endorsement that the member keeps or sends is one that it had, one that it has just
// heard, or one of its own that its Endorser remembers.
spec fn signs_truly(actions: [Action], heard: [Endorsement], before: Member, now: Member) -> Bool {
  every signed: Endorsement {
    if now.has(signed) or sends(actions, signed) {
      before.has(signed)
        or heard.has(signed)
        or (signed.signer == now.id() and has_endorsed(now.endorser(), signed.statement))
    }
  }
}

// It's for the head to report rearrangements.
spec fn reports_truly(actions: [Action], before: Member, now: Member) -> Bool {
  reports_commits(actions, before.ledger(), now.ledger())
    and if before.is_head() {
      now.is_head() and reports_rearrangements(actions, before.chain(), now.chain())
    } else {
      every action in actions { action is not :report(:rearranged(_, _)) }
    }
}

spec fn acts_truly(actions: [Action], heard: [Endorsement], before: Member, now: Member) -> Bool {
  signs_truly(actions, heard, before, now) and reports_truly(actions, before, now)
}
