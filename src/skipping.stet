// An outage, or a slow member's wait, can last for billions of ticks, which is too long to play
// every resend and vote. This skips those that would change nothing. What a slow member would be
// left holding may still matter when it leaves, so that's kept, as one backlog for all the turns.
part of simulation

// A catch-up, after which the voter holds every result up to `height`.
data CatchUp { arrival: Ticks, height: Size }

// It's quicker to play this many turns than to skip them.
const few_turns = 10

// Returns true if it has skipped the turn that's due, or has put it back on the agenda.
fn Simulation.skips(edit self, due: Appointment) -> Bool {
  proved require @is_genuine_errand(due.errand)
  claim only_skips(old self, self)

  if @agenda.now < @skipped_until { return false }
  effect = @first_effect(due)
  if effect is some(tick) and tick <= @agenda.now + few_turns * @period(due.errand) {
    @skipped_until = tick
    return false
  }

  if @shows_repeat() { return false }
  @skip_futile(due, earliest(effect, @changes.first_after(@agenda.now)))
  true
}

// Returns the number up to which a member's catch-up for this input can leave results out. By the
// time that a slow member's vote arrives, it may have been sent thousands that it was missing.
fn Simulation.omissible(edit self, member: MemberId, input: Input) -> Size {
  claim only_skips(old self, self)

  :message(voter, :vote(vote)) = input else return 0
  if not @has_slowness { return 0 }
  soonest = (@liars[member].departure(@agenda.now) else @agenda.now) + @network.delay.least
  height = @height_by(soonest, member, voter)
  if height >= vote.statement.number and not @shows_repeat() { height } else { 0 }
}

// The height that a voter is sure to have by this tick, given what this member has sent it.
fn Simulation.height_by(self, tick: Ticks, member: MemberId, voter: MemberId) -> Size {
  height = @ledger(voter).height
  latest = @catch_ups.get((member, voter)) else return height
  if latest.arrival <= tick { max(height, latest.height) } else { height }
}

// Remembers a message that's on its way, if it's a catch-up that will bring its voter up to date.
fn Simulation.note_catch_up(
  edit self,
  from: MemberId,
  to: MemberId,
  message: Message,
  arrival: Ticks,
) {
  claim identical(self, Simulation { ..old self, catch_ups: @catch_ups })

  :catch_up(_, [first, ..]) = message else return
  if @liars[to].crash(arrival) is none and first.entry.number <= @height_by(arrival, from, to) + 1 {
    @catch_ups[(from, to)] = CatchUp { arrival, height: @ledger(from).height }
  }
}

// Returns true for the first few, which are played in full.
fn Simulation.shows_repeat(edit self) -> Bool {
  if @futile_turns_left == 0 { return false }
  @futile_turns_left -= 1
  true
}

// The earliest that an appointment, or what it sets off, could change anything, as things stand.
// It's futile unless that's its own tick, which it is if no slow member holds up the change.
fn Simulation.first_effect(self, due: Appointment) -> Ticks? {
  var first: Ticks? = none
  for sequel in @sequels(due) else return due.tick {
    effect = @first_effect(sequel)
    if effect == sequel.tick and sequel.is_message() { return due.tick }
    first = earliest(first, effect)
  }

  first
}

fn earliest(a: Ticks?, b: Ticks?) -> Ticks? {
  if a is some(first) and b is some(second) { min(first, second) } else { a else b }
}

// Returns what an appointment sets off as things stand, or none if it may change something itself.
fn Simulation.sequels(self, due: Appointment) -> List<Appointment>? {
  claim if @is_genuine_errand(due.errand) and result is some(next) {
    every sequel in next { @is_genuine_errand(sequel.errand) }
  }

  id = due.member
  if @liars[id].crash(@agenda.now) is not none {
    is_missed = due.is_message() and (@script.patience is not none or @has_slowness)
    return if is_missed { [] } else { none }
  }

  if due.errand is :release(backlog) {
    if due.tick > due.since + backlog.lag { return none }
    return if @can_hear(id, backlog.to) { [@in_flight(due, backlog)] } else { [] }
  }

  lag = @liars[id].lag(@agenda.now)
  var sequels = List<Appointment>()
  for action in take try @idle_sends(due, lag) {
    :send(to, message) = take action else continue
    if lag == 0 and not @can_hear(id, to) { continue }
    (ticks, member, errand) = if lag > 0 {
      (lag, id, Errand.release(Backlog { to, message, lag }))
    } else {
      (Int(@network.delay.least), to, Errand.deliver(:message(id, message)))
    }

    sequels.push(Appointment {
      tick: due.tick + ticks,
      since: due.tick,
      causes: due.lineage(),
      sequence: due.sequence,
      member,
      errand: Frozen.of(errand),
    })
  }

  sequels
}

// The soonest that the copy which leaves now can arrive.
fn Simulation.in_flight(self, leaving: Appointment, backlog: Backlog) -> Appointment {
  errand = Frozen.of(Errand.deliver(:message(leaving.member, backlog.message)))
  Appointment { ..leaving, tick: leaving.tick + @network.delay.least, member: backlog.to, errand }
}

// Returns what a member sends for an input that leaves it as it is, or none for any other input.
// It's also none if `causes` couldn't keep a backlog of that in its order.
fn Simulation.idle_sends(self, due: Appointment, lag: Ticks) -> List<Action>? {
  claim if result is some(actions) { @sends_genuine(actions) }

  member = @members[due.member]
  if due.errand is :deliver(:timer(timer)) {
    period = @period(due.errand)

    // Only a timer that has been setting itself has the same causes at every turn.
    if @has_slowness and due.lineage() != Causes { parent_wait: period, grandparent_wait: period } {
      return none
    }

    return member.foretell_time_out(timer)
  }

  :deliver(:message(from, message)) = due.errand else return none
  match message {
    :vote(vote) if member.gains_nothing(@members[from], vote.statement) => []
    :catch_up(_, _) => member.foretell_receive(from, message)
    // With no slow member, confirmations and results are soon over, and aren't worth skipping.
    :confirm(_) if @has_slowness => member.foretell_receive(from, message)
    // A reply to this would have the same causes as a timer's messages.
    _ if lag > 0 and due.tick - due.since == due.causes.parent_wait => none
    :vote(_) if lag > 0 =>
      member.foretell_receive(from, message, @height_by(due.tick + lag, due.member, from))
    :follow(_) if @has_slowness => member.foretell_receive(from, message)
    else => none
  }
}

fn Simulation.can_hear(self, from: MemberId, to: MemberId) -> Bool {
  @liars[to].crash(@agenda.now) is none and not @network.separates(from, to, @agenda.now)
}

// What's futile stays so until something else happens, which is at `limit` or before. This skips
// it up to then, and puts each timer back at its last turn whose messages can't be affected, which
// may be the one that's due now. Timers with the same period move together, to keep their order.
fn Simulation.skip_futile(edit self, due: Appointment, limit: Ticks?) {
  proved require @is_genuine_errand(due.errand)
  claim only_skips(old self, self)

  var futile: List<Appointment> = [due], change = limit
  while @agenda.first() is some(next) and not (change is some(tick) and tick <= next.tick) {
    invariant every skipped in futile { @is_genuine_errand(skipped.errand) }

    change = earliest(change, @first_effect(next))
    if change != next.tick and @agenda.remove_first() is some(skipped) { futile.push(skipped) }
  }

  // If nothing else ever happens, it all stays off.
  until = change else return
  @skipped_until = max(until, @agenda.now + 1)

  // Backlogs are made in the order that their causes come in, where those share a tick. That's
  // messages by their sequence, and then timers.
  var timers = futile.filter(skipped => skipped.is_timer())
  futile.retain(skipped => not skipped.is_timer())
  futile.sort_by_int(skipped => skipped.sequence)
  for skipped in futile {
    if skipped.errand is :release(backlog) {
      @skip_backlog(skipped, backlog, until)
    } else if @has_slowness and skipped.tick + @network.delay.most >= until {
      @agenda.put(skipped)
    } else {
      @skip_turns(skipped, 1, 1, until)
    }
  }

  last_ticks = Map.of(timers, timer => (@period(timer.errand), timer.tick))

  // Of two timers that share their turns, one that's due later has had this turn, so it's first.
  timers.sort_by_int(timer => -timer.tick)
  for timer in timers {
    period = @period(timer.errand)
    turns = max(until - 1 - @flight() - last_ticks[period], 0) / period
    if not @is_spent(timer) { @skip_turns(timer, turns, period, until) }

    // Its turn is futile, so its place in that tick matters only to backlogs.
    since = if @has_slowness { timer.since + turns * period } else { timer.since }
    @agenda.put(Appointment { ..timer, tick: timer.tick + turns * period, since })
  }
}

// How long before a change the turns are played again. A vote can still be on its way at the next
// turn, but a lone resend can't. With backlogs, the reply has to have arrived too.
fn Simulation.flight(self) -> Ticks {
  hops = if @has_slowness { 2 } else if @script.patience is not none { 1 } else { 0 }
  hops * Int(@network.delay.most)
}

// Leaves slow members holding what they'd have after these turns of something futile.
fn Simulation.skip_turns(edit self, first: Appointment, turns: Int, period: Ticks, until: Ticks) {
  proved require @is_genuine_errand(first.errand)
  claim only_skips(old self, self)

  if turns == 0 or not @has_slowness { return }
  for sequel in @sequels(first) else panic("only what's futile is skipped") {
    if sequel.errand is :release(one) {
      backlog = Backlog { ..one, period, count: turns }
      @skip_backlog(Appointment { ..sequel, sequence: @agenda.next_sequence() }, backlog, until)
    } else {
      @skip_turns(sequel, turns, period, until)
    }
  }
}

// Skips the copies that would have arrived, and had their replies, before `until`.
fn Simulation.skip_backlog(edit self, due: Appointment, backlog: Backlog, until: Ticks) {
  proved require @is_genuine_errand(due.errand), @is_genuine_errand(:release(backlog))
  claim only_skips(old self, self)

  idle = max(until - @flight() - due.tick, 0)
  turns = min(idle.ceil_div(backlog.period), backlog.count)
  @skip_turns(due, turns, backlog.period, until)
  @put_back(due, backlog, turns)
}

// Puts what's left of a backlog on the agenda, once this many copies have gone.
fn Simulation.put_back(edit self, due: Appointment, backlog: Backlog, gone: Int) {
  proved require @is_genuine_errand(:release(backlog))
  claim only_skips(old self, self)

  if gone == backlog.count { return }
  since = due.since + gone * backlog.period
  errand = Frozen.of(Errand.release(Backlog { ..backlog, count: backlog.count - gone }))
  @agenda.put(Appointment { ..due, tick: max(since + backlog.lag, @agenda.now), since, errand })
}

// Sends a backlog's next copy, which takes the place on the agenda that it always would have had.
fn Simulation.release(edit self, due: Appointment, backlog: Backlog) -> Observation? {
  proved require @is_genuine_errand(due.errand), @is_genuine_errand(:release(backlog))
  claim has_same_members(old self, self) and keeps_list(old self, self)
  claim result?.deed is not some(:reported(_))

  // No message leaves a member while it's crashed.
  claim before Network.arrival(_, from, _, departure) {
    from == due.member and not (old self).liars[from].is_crashed(departure)
  }

  if @waits_out_crash(due) or @skips(due) { return none }
  (from, to) = (due.member, backlog.to)
  arrival = @network.arrival(from, to, @agenda.now)
  if arrival is some(tick) {
    @agenda.put(Appointment { ..@in_flight(due, backlog), tick })
  }

  // After a crash, many leave at once. Those between this and the last could do no more than they.
  overdue = min((@agenda.now - due.since - backlog.lag) / backlog.period, backlog.count - 1)
  is_unlucky = arrival is none and not @network.separates(from, to, @agenda.now)
  @put_back(due, backlog, gone: if is_unlucky { 1 } else { max(overdue, 1) })
  Observation { tick: @agenda.now, member: from, deed: :sent(to, backlog.message, arrival) }
}

fn Simulation.period(self, errand: Errand) -> Ticks {
  match errand {
    :deliver(:timer(:patience(_))) if @script.patience is some(ticks) => ticks
    :release(backlog) => backlog.period
    else => answer.head_timeout(@chain, @network.delay.most)
  }
}

spec fn only_skips(before: Simulation, now: Simulation) -> Bool {
  identical(now, Simulation {
    ..before,
    agenda: now.agenda,
    futile_turns_left: now.futile_turns_left,
    skipped_until: now.skipped_until,
  }) and stands_still(before.agenda, now.agenda)
}
