// An outage can last for billions of ticks, which is too long to play every resend and vote. This
// skips those that would change nothing.
part of simulation

// Returns true if it has skipped the turn that's due, or has put it back on the agenda.
fn Simulation.skips(edit self, due: Appointment) -> Bool {
  proved require due.input is :timer(_)

  if @now < @skipped_until or not @is_futile(due) { return false }
  if @futile_turns_left > 0 {
    @futile_turns_left -= 1
    return false
  }

  @skip_futile(due)
  true
}

// True if some members are behind, and none of them can hear the head.
fn Simulation.is_resend_futile(self, head: MemberId) -> Bool {
  behind = @members[head].members_behind()
  not behind.is_empty() and behind.all(member => not @can_hear(head, member))
}

// True if the member's vote over this result can't reach anyone that it would make a difference to.
fn Simulation.is_vote_futile(self, member: MemberId, number: Int) -> Bool {
  voter = @members[member]
  ballot = Ballot { term: voter.term.number, number }
  every other, receiver in @members {
    (other != member and not @can_hear(member, other)) or receiver.gains_nothing(voter, ballot)
  }
}

fn Simulation.can_hear(self, from: MemberId, to: MemberId) -> Bool {
  @liars[to].crash(@now) is none and not @network.separates(from, to, @now)
}

// True for a resend, a vote or an answer that would change nothing, as things stand.
fn Simulation.is_futile(self, appointment: Appointment) -> Bool {
  id = appointment.member
  member = @members[id]
  if @liars[id].crash(@now) is not none {
    return appointment.input is :message(_, _) and @script.patience is not none
  }

  match appointment.input {
    :timer(:resend) => @is_resend_futile(id)
    :timer(timer) => member.due_vote(timer) is some(number) and @is_vote_futile(id, number)
    :message(from, :vote(vote)) => member.gains_nothing(@members[from], vote.statement)
    :message(_, :catch_up(term, tallies)) =>
      term.number <= member.term.number and tallies.all(tally => member.ledger().holds(tally.entry))
    :message(_, _) | :submission(_) | :mutiny(_) => false
  }
}

// What's futile stays so until something else happens. This takes it off the agenda up to then,
// and puts each timer back at its last turn whose messages can't be affected, which may be the one
// that's due now. Timers with the same period move together, so that they keep their order.
fn Simulation.skip_futile(edit self, due: Appointment) {
  proved require due.input is :timer(_)
  claim identical(self, Simulation { ..old self, agenda: @agenda, skipped_until: @skipped_until })

  var timers: List<Appointment> = [due]
  var change = @changes.first_after(@now)
  while @agenda.peek() is some(next) and not (change is some(tick) and tick <= next.tick) {
    invariant every timer in timers { timer.input is :timer(_) }

    if not @is_futile(next) {
      change = next.tick
    } else if @agenda.pop(is_earlier) is some(futile) and futile.input is :timer(_) {
      timers.push(futile)
    }
  }

  // If nothing else ever happens, the timers stay off.
  until = change else return
  @skipped_until = max(until, @now + 1)

  // A vote can still be on its way at the next turn, but a lone resend can't.
  flight = if @script.patience is none { 0 } else { Int(@max_delay()) }
  lag = timers.map(timer => @liars[timer.member].lag(@now)).max() else panic("one is due now")
  for period, group in timers.group_by(timer => @period(timer.input)) {
    idle = max(until - 1 - lag - flight - group[group.size - 1].tick, 0)
    for timer in group {
      @agenda.push(Appointment { ..timer, tick: timer.tick + idle - idle % period }, is_earlier)
    }
  }
}

fn Simulation.period(self, timer: Input) -> Ticks {
  if timer is :timer(:patience(_)) and @script.patience is some(ticks) {
    ticks
  } else {
    @head_timeout()
  }
}
