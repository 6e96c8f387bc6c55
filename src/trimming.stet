// By the time that a slow member's vote arrives, it may have been sent thousands of the results
// that it was missing. This leaves those out of the catch-up, so that each held vote doesn't bring
// them all again. A script with no slow member isn't trimmed.
part of simulation

data Trimmer {
  is_on: Bool,
  latest: Map<(MemberId, MemberId), CatchUp> = Map(),  // By sender and voter.
}

// Once this arrives, the voter holds every result up to `height`.
data CatchUp { arrival: Ticks, height: Size }

// Returns the number up to which a member's catch-up for this vote leaves results out, if it does.
fn Simulation.trim(edit self, member: MemberId, voter: MemberId, ballot: Ballot) -> Size? {
  claim identical(self, Simulation { ..old self, allowance: @allowance })

  if not @trimmer.is_on { return none }
  soonest = (@liars[member].departure(@agenda.now) else @agenda.now) + @network.delay.least
  height = @height_by(soonest, member, voter)
  if height < ballot.number or @allowance.spend() { none } else { height }
}

// The height that a voter is sure to have by this tick, given what this member has sent it.
fn Simulation.height_by(self, tick: Ticks, member: MemberId, voter: MemberId) -> Size {
  height = @ledger(voter).height
  latest = @trimmer.latest.get((member, voter)) else return height
  if latest.arrival <= tick { max(height, latest.height) } else { height }
}

// Remembers a message that's on its way, if it's a catch-up that will bring its voter up to date.
fn Simulation.note_catch_up(
  edit self,
  from: MemberId,
  to: MemberId,
  message: Message,
  arrival: Ticks,
) {
  claim identical(self, Simulation { ..old self, trimmer: @trimmer })

  :catch_up(_, [first, ..]) = message else return
  if @liars[to].crash(arrival) is none and first.entry.number <= @height_by(arrival, from, to) + 1 {
    @trimmer.latest[(from, to)] = CatchUp { arrival, height: @ledger(from).height }
  }
}
