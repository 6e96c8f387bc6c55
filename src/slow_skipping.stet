// Skipping in a script with a slow member. What a skipped turn would have left it holding may still
// matter when it leaves, so that's kept, as one backlog for all the turns. This follows each turn
// through its sequels, which are the backlogs and messages that it sets off.
part of simulation

fn Simulation.slow_outlook(self, due: Appointment) -> Outlook {
  var until: Ticks? = none
  for sequel in @sequels(due) else return :matters {
    match @slow_outlook(sequel) {
      :futile(effect) => until = earliest(until, effect)
      :matters if sequel.is_message() => return :matters
      // A backlog can do nothing before it leaves.
      :matters => until = earliest(until, sequel.tick)
    }
  }

  :futile(until)
}

// Returns what an appointment sets off as things stand, or none if it may change something itself.
fn Simulation.sequels(self, due: Appointment) -> List<Appointment>? {
  claim if @is_genuine_errand(due.errand) and result is some(next) {
    every sequel in next { @is_genuine_errand(sequel.errand) }
  }

  id = due.member
  if @liars[id].crash(@agenda.now) is not none {
    return if due.is_message() { [] } else { none }
  }

  if due.errand is :release(backlog) {
    // A crash has held this copy up, so many may leave at once.
    if due.tick > due.since + backlog.lag { return none }
    return if @can_hear(id, backlog.to) { [@in_flight(due, backlog)] } else { [] }
  }

  lag = @liars[id].lag(@agenda.now)
  var sequels = List<Appointment>()
  for action in take try @idle_sends(due, lag) {
    :send(to, message) = take action else continue
    if lag == 0 and not @can_hear(id, to) { continue }
    (ticks, member, errand) = if lag > 0 {
      (lag, id, Errand.release(Backlog { to, message, lag }))
    } else {
      (Int(@network.delay.least), to, Errand.deliver(:message(id, message)))
    }

    sequels.push(Appointment {
      tick: due.tick + ticks,
      since: due.tick,
      causes: due.lineage(),
      sequence: due.sequence,
      member,
      errand: Frozen.of(errand),
    })
  }

  sequels
}

// Returns what a member sends for an input that leaves it as it is, or none for any other input.
// It's also none if `causes` couldn't keep a backlog of that in its order.
fn Simulation.idle_sends(self, due: Appointment, lag: Ticks) -> List<Action>? {
  claim if result is some(actions) { @sends_genuine(actions) }

  member = @members[due.member]
  if due.errand is :deliver(:timer(timer)) {
    period = @period(due.errand)

    // Only a timer that has been setting itself has the same causes at every turn.
    if due.lineage() != Causes { parent_wait: period, grandparent_wait: period } { return none }
    return member.foretell_time_out(timer)
  }

  :deliver(:message(from, message)) = due.errand else return none
  match message {
    :vote(vote) if member.gains_nothing(@members[from], vote.statement) => []
    :catch_up(_, _) | :confirm(_) => member.foretell_receive(from, message)
    // A reply to this would have the same causes as a timer's messages.
    _ if lag > 0 and due.tick - due.since == due.causes.parent_wait => none
    :vote(_) if lag > 0 =>
      member.foretell_receive(from, message, @height_by(due.tick + lag, due.member, from))
    :follow(_) => member.foretell_receive(from, message)
    else => none
  }
}

// Puts back what's left of each backlog and message at `until`, and each timer at its last turn
// whose messages can't be affected by the change then.
fn Simulation.skip_slow(edit self, take futile: List<Appointment>, until: Ticks) {
  proved require every skipped in futile { @is_genuine_errand(skipped.errand) }
  claim only_schedules(old self, self)

  // A skipped turn's messages, and the replies to them, must have arrived before the change.
  end = until - 2 * Int(@network.delay.most)
  leaps = @leaps(futile, end)

  // Backlogs are made in the order that their causes come in, where those share a tick. That's
  // messages by their sequence, and then timers.
  futile.retain(skipped => not skipped.is_timer())
  futile.sort_by_int(skipped => skipped.sequence)
  for skipped in futile {
    if skipped.errand is :release(backlog) {
      @skip_backlog(skipped, backlog, end)
    } else if skipped.tick + @network.delay.most >= until {
      @agenda.put(skipped)
    } else {
      @skip_turns(skipped, 1, 1, end)
    }
  }

  for Leap { timer, period, turns } in leaps {
    if not @is_spent(timer) { @skip_turns(timer, turns, period, end) }

    // Backlogs go by `since`, so that moves too.
    ticks = turns * period
    @agenda.put(Appointment { ..timer, tick: timer.tick + ticks, since: timer.since + ticks })
  }
}

// Leaves slow members holding what they'd have after these turns of something futile.
fn Simulation.skip_turns(edit self, first: Appointment, turns: Int, period: Ticks, end: Ticks) {
  proved require @is_genuine_errand(first.errand)
  claim only_schedules(old self, self)

  if turns == 0 { return }
  for sequel in @sequels(first) else panic("only what's futile is skipped") {
    if sequel.errand is :release(one) {
      backlog = Backlog { ..one, period, count: turns }
      @skip_backlog(Appointment { ..sequel, sequence: @agenda.next_sequence() }, backlog, end)
    } else {
      @skip_turns(sequel, turns, period, end)
    }
  }
}

// Skips the copies that leave before `end`.
fn Simulation.skip_backlog(edit self, due: Appointment, backlog: Backlog, end: Ticks) {
  proved require @is_genuine_errand(due.errand), @is_genuine_errand(:release(backlog))
  claim only_schedules(old self, self)

  idle = max(end - due.tick, 0)
  turns = min(idle.ceil_div(backlog.period), backlog.count)
  @skip_turns(due, turns, backlog.period, end)
  @put_back(due, backlog, turns)
}

// Sends a backlog's next copy, which takes the place on the agenda that it always would have had.
fn Simulation.release(edit self, due: Appointment, backlog: Backlog) -> Observation? {
  proved require @is_genuine_errand(due.errand), @is_genuine_errand(:release(backlog))
  claim has_same_members(old self, self) and keeps_list(old self, self)
  claim result?.deed is not some(:reported(_))

  // No message leaves a member while it's crashed.
  claim before Network.arrival(_, from, _, departure) {
    from == due.member and not (old self).liars[from].is_crashed(departure)
  }

  if @waits_out_crash(due) or @skips(due) { return none }
  (from, to) = (due.member, backlog.to)
  arrival = @network.arrival(from, to, @agenda.now)
  if arrival is some(tick) {
    @agenda.put(Appointment { ..@in_flight(due, backlog), tick })
  }

  // After a crash, many leave at once. Those between this and the last could do no more than they.
  overdue = min((@agenda.now - due.since - backlog.lag) / backlog.period, backlog.count - 1)
  is_unlucky = arrival is none and not @network.separates(from, to, @agenda.now)
  @put_back(due, backlog, gone: if is_unlucky { 1 } else { max(overdue, 1) })
  Observation { tick: @agenda.now, member: from, deed: :sent(to, backlog.message, arrival) }
}

// Puts what's left of a backlog on the agenda, once this many copies have gone.
fn Simulation.put_back(edit self, due: Appointment, backlog: Backlog, gone: Int) {
  proved require @is_genuine_errand(:release(backlog))
  claim only_schedules(old self, self)

  if gone == backlog.count { return }
  since = due.since + gone * backlog.period
  errand = Frozen.of(Errand.release(Backlog { ..backlog, count: backlog.count - gone }))
  @agenda.put(Appointment { ..due, tick: max(since + backlog.lag, @agenda.now), since, errand })
}

// The soonest that the copy which leaves now can arrive.
fn Simulation.in_flight(self, leaving: Appointment, backlog: Backlog) -> Appointment {
  errand = Frozen.of(Errand.deliver(:message(leaving.member, backlog.message)))
  Appointment { ..leaving, tick: leaving.tick + @network.delay.least, member: backlog.to, errand }
}
