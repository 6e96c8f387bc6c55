// The order of the members, who may accuse whom, and how an accusation changes that order.
import ./signing { MemberId, Signed }

// The member that heads term 1.
pub const first_head: MemberId = 0

// With fewer members, a quorum takes all of them and leaves no spare.
pub const min_members = 4

// The fewest members that are more than two thirds of all.
pub fn quorum(member_count: Size) -> Size {
  claim 3 * result > 2 * member_count and 3 * (result - 1) <= 2 * member_count

  2 * member_count / 3 + 1
}

// Names a chain. Each term has one head. Its step is 1 at first, and goes up with each
// rearrangement.
pub data Epoch { term: Int, step: Int }

pub type Chain {
  pub readonly epoch: Epoch,
  pub readonly active: List<MemberId>,  // Results pass through these, from the head to the tail.
  pub readonly spares: List<MemberId>,  // The one that has waited longest is first.
}
  // The head leads a chain that is just long enough to commit a result, and there is a spare.
  claim @active.size >= 3 and @spares.size >= 1
  claim @active.size == 2 * (@active.size + @spares.size) / 3 + 1
  // Every member has exactly one place.
  claim is_permutation(@active + @spares, range_list(0, @active.size + @spares.size))

// Says that `accused` didn't answer in time for the result with this number.
pub data Charge { epoch: Epoch, number: Int, accused: MemberId }

// The accuser is whoever signed it.
pub type Accusation = Signed<Charge>

pub type Dismissal = other_chain | not_its_successor

// The members head terms in turn.
pub fn head_of(term: Int, member_count: Size) -> MemberId { (term - 1) % member_count }

// The first chain of a term has the members in their own order, turned to begin at its head.
pub fn Chain.new(member_count: Size, term: Int = 1) -> Chain {
  require member_count >= min_members, term >= 1
  claim result.epoch == Epoch { term, step: 1 } and result.member_count() == member_count
  claim result.head() == (term - 1) % member_count
  claim result.active + result.spares
    == range_list(result.head(), member_count) + range_list(0, result.head())

  head = head_of(term, member_count)
  members = List.filled_by(member_count, member => MemberId(member))
  turned = members[head..] + members[..head]
  length = quorum(member_count)
  Chain { epoch: Epoch { term, step: 1 }, active: turned[..length], spares: turned[length..] }
}

pub fn Chain.head(self) -> MemberId { @active[0] }

pub fn Chain.member_count(self) -> Size { @active.size + @spares.size }

// The head is at 0, and a spare has no position.
pub fn Chain.position(self, member: MemberId) -> Size? { @active.find(member) }

// True if `second` comes right after `first` in the chain.
pub spec fn are_neighbors(chain: Chain, first: MemberId, second: MemberId) -> Bool {
  any at in 1..chain.active.size { chain.active[at - 1] == first and chain.active[at] == second }
}

pub fn Chain.successor(self, member: MemberId) -> MemberId? {
  claim every other: MemberId { (result == other) == are_neighbors(self, member, other) }

  @active.get((try @position(member)) + 1)
}

pub fn Chain.predecessor(self, member: MemberId) -> MemberId? {
  claim every other: MemberId { (result == other) == are_neighbors(self, other, member) }

  @active.get((try @position(member)) - 1)
}

// True if the accusation is about this chain, and the accused comes right after the accuser in it.
pub spec fn accuses_successor(chain: Chain, accusation: Accusation) -> Bool {
  accusation.statement.epoch == chain.epoch
    and are_neighbors(chain, accusation.signer, accusation.statement.accused)
}

// Returns why the accusation doesn't count, or none if it does.
pub fn Chain.dismissal(self, accusation: Accusation) -> Dismissal? {
  // A member can accuse its immediate successor in this chain, and nobody else.
  claim (result is none) == accuses_successor(self, accusation)

  if accusation.statement.epoch != @epoch { return :other_chain }
  if @successor(accusation.signer) != accusation.statement.accused { return :not_its_successor }
  none
}

// The whole rule for a rearrangement, apart from which spare it draws in. The members that it
// doesn't move keep their order.
pub spec fn is_rearrangement(before: Chain, accusation: Accusation, now: Chain) -> Bool {
  accuser = accusation.signer
  accused = accusation.statement.accused
  drawn = now.active[1]
  accuses_successor(before, accusation)
    and now.epoch.term == before.epoch.term
    and now.epoch.step == before.epoch.step + 1
    and (any at, spare in before.spares {
      spare == drawn and now.spares == before.spares[..at] + before.spares[at + 1..] + [accused]
    })
    and every at in 1..before.active.size {
      if before.active[at] == accused {
        now.active
          == [before.active[0], drawn]
            + if at == 1 {
              before.active[2..]
            } else {
              before.active[1..at - 1] + before.active[at + 1..] + [accuser]
            }
      }
    }
}

// Returns the chain that answers an accusation. By default, it draws in the spare that has waited
// longest.
pub fn Chain.rearranged(self, accusation: Accusation, spare_at: Size = 0) -> Chain {
  require @dismissal(accusation) is none, spare_at < @spares.size
  claim is_rearrangement(self, accusation, result)

  // Earlier accusations no longer count, and the term, the head and the members are the same.
  claim result.epoch.step == @epoch.step + 1 and result.epoch.term == @epoch.term
  claim result.head() == @head() and result.member_count() == @member_count()

  // The spare is drawn in behind the head, the others keep their order, and the accused is the
  // last.
  claim result.active[1] == @spares[spare_at]
  claim result.spares
    == @spares[..spare_at] + @spares[spare_at + 1..] + [accusation.statement.accused]

  // An accuser other than the head becomes the tail.
  claim accusation.signer == @head() or result.active.last() == accusation.signer

  // No result waits for the accused. Neither of the two can accuse anyone, unless it's the head.
  claim not result.active.has(accusation.statement.accused)
  claim every next: Accusation {
    if accuses_successor(result, next) {
      next.signer != accusation.statement.accused
        and (next.signer != accusation.signer or next.signer == @head())
    }
  }

  accuser = accusation.signer
  at = @position(accuser) else panic("an accuser is in the chain")
  var active: List<MemberId> = [@head(), @spares[spare_at]]
  if accuser == @head() {
    active.extend(@active[2..])
    prove @active == [@head(), accusation.statement.accused] + @active[2..]
  } else {
    active.extend(@active[1..at])
    active.extend(@active[at + 2..])
    active.push(accuser)
    prove @active
      == [@head()] + @active[1..at] + [accuser, accusation.statement.accused] + @active[at + 2..]
  }

  var spares = copy @spares[..spare_at]
  spares.extend(@spares[spare_at + 1..])
  spares.push(accusation.statement.accused)

  // Members only change places.
  prove is_permutation(active + spares, @active + @spares)
  Chain { epoch: Epoch { ..@epoch, step: @epoch.step + 1 }, active, spares }
}
