// A head's count of strikes, which keeps it from drawing the same dead member in again and again.
import ./signing { MemberId }

// How many strikes bench a member.
pub type StrikeLimit = u32 where it >= 1

pub type Bench {
  pub readonly limit: StrikeLimit?,  // With none, nobody is benched.
  pub readonly strikes: List<u32>,   // By MemberId. Those past the limit aren't counted.
}

pub fn Bench.new(member_count: Size, limit: StrikeLimit?) -> Bench {
  claim result.limit == limit and result.strikes.size == member_count
  claim every count in result.strikes { count == 0 }

  Bench { limit, strikes: List.filled(member_count, 0) }
}

pub fn Bench.has(self, member: MemberId) -> Bool {
  proved require member < @strikes.size

  @limit is some(limit) and @strikes[member] >= limit
}

pub fn Bench.strike(edit self, accused: MemberId) {
  proved require accused < @strikes.size
  claim strikes_only(accused, old self, self)

  if @limit is some(limit) and @strikes[accused] < limit { @strikes[accused] += 1 }
}

pub fn Bench.clear(edit self, members: [MemberId]) {
  proved require every member in members { member < @strikes.size }
  claim clears_only(members, old self, self)

  for member in members { @strikes[member] = 0 }
}

// Returns the place of the spare to draw in. The chain can't do without one, so if all are benched,
// it's the one that has waited longest.
pub fn Bench.choose(self, spares: [MemberId]) -> Size {
  proved require spares.size >= 1, every spare in spares { spare < @strikes.size }
  claim result < spares.size and is_choice(self, spares, spares[result])
  claim if @limit is none { result == 0 }

  spares.find_where(spare => not @has(spare)) else 0
}

// The rest of this file defines the words that the claims use.

spec fn is_benched(bench: Bench, member: MemberId) -> Bool {
  bench.limit is some(limit) and bench.strikes.get(member) is some(count) and count >= limit
}

// True if this is the first of the spares that isn't benched, or the first of all if they all are.
pub spec fn is_choice(bench: Bench, spares: [MemberId], drawn: MemberId) -> Bool {
  if spares.all(spare => is_benched(bench, spare)) { return spares.first() == drawn }
  not is_benched(bench, drawn) and any at, spare in spares {
    spare == drawn and every earlier in spares[..at] { is_benched(bench, earlier) }
  }
}

// True if the accused has one more strike, up to the limit, and nobody else's have changed.
pub spec fn strikes_only(accused: MemberId, before: Bench, now: Bench) -> Bool {
  now.limit == before.limit
    and now.strikes.size == before.strikes.size
    and every member, count in before.strikes {
      now.strikes[member]
        == count + Int(member == accused and before.limit is some(limit) and count < limit)
    }
}

// True if these members have no strikes, and nobody else's have changed.
pub spec fn clears_only(members: [MemberId], before: Bench, now: Bench) -> Bool {
  now.limit == before.limit
    and now.strikes.size == before.strikes.size
    and every member, count in before.strikes {
      now.strikes[member] == if members.has(member) { 0 } else { count }
    }
}
