// Skipping in a script with no slow member. Each message leaves as it's sent, so a futile turn
// leaves nothing behind. Futile messages are dropped, and futile timers are put off.
part of simulation

fn Simulation.plain_outlook(self, due: Appointment) -> Outlook {
  is_crashed = @liars[due.member].crash(@agenda.now) is not none
  is_futile = match due.errand {
    :deliver(:timer(timer)) => not is_crashed and @repeats_in_vain(due.member, timer)
    // Without patience, no repeat is ever still on its way, so no message is skipped.
    :deliver(:message(_, _)) if is_crashed => @script.patience is not none
    :deliver(:message(from, message)) => @changes_nothing(from, due.member, message)
    else => false
  }

  if is_futile { :futile(none) } else { :matters }
}

// True if the timer only sends again what makes no difference to any member that can hear it.
fn Simulation.repeats_in_vain(self, member: MemberId, timer: Timer) -> Bool {
  actions = @members[member].foretell_time_out(timer) else return false
  not actions.any(action => {
    action is :send(to, message)
      and @can_hear(member, to)
      and not @changes_nothing(member, to, message)
  })
}

// True if the message is sure to change nothing, and so is any reply to it.
fn Simulation.changes_nothing(self, from: MemberId, to: MemberId, message: Message) -> Bool {
  match message {
    :vote(vote) => @members[to].gains_nothing(@members[from], vote.statement)
    :catch_up(_, _) => @members[to].foretell_receive(from, message) is not none
    // These are soon over, and aren't worth skipping.
    :pass(_) | :acknowledge(_, _) | :accuse(_, _) | :follow(_) | :confirm(_) => false
  }
}

// Puts each timer back at its last turn whose messages can't be affected by the change at `until`.
fn Simulation.skip_plain(edit self, futile: [Appointment], until: Ticks) {
  claim only_schedules(old self, self)

  // A vote can still be on its way at the next turn, but a lone resend can't.
  flight = if @script.patience is none { 0 } else { Int(@network.delay.most) }
  for leap in @leaps(futile, until - flight) {
    // That turn is futile too, so its place within its tick doesn't matter.
    @agenda.put(Appointment { ..leap.timer, tick: leap.timer.tick + leap.turns * leap.period })
  }
}
