// An outage, or a slow member's wait, can last for billions of ticks, which is too long to play
// every resend and vote. A turn that would change nothing is futile, and it stays so until
// something else happens. This takes all that's futile off the agenda, up to that change.
//
// What is futile, and what goes back on the agenda, depend on the script. src/plain_skipping.stet
// has the way for one with no slow member, and src/slow_skipping.stet the way for the rest.
part of simulation

data Skipper {
  way: Way,
  changes: Changes,     // The script's.
  next_try: Ticks = 0,  // Nothing more can be skipped before this.
}

type Way = plain | slow

// What an appointment would come to, as things stand. One that's futile may still leave a slow
// member holding a message that matters, and then `until` is the soonest that such a one leaves.
type Outlook = matters | futile(until: Ticks?)

// A futile timer, and how many of its turns are skipped.
data Leap { timer: Appointment, period: Ticks, turns: Int }

// It's quicker to play this many turns than to skip them.
const few_turns = 10

fn Skipper.new(script: Script) -> Skipper {
  Skipper { way: if script.has_slow_member() { :slow } else { :plain }, changes: script.changes() }
}

// Returns true if it has skipped the turn that's due, or has put it back on the agenda.
fn Simulation.skips(edit self, due: Appointment) -> Bool {
  proved require @is_genuine_errand(due.errand)
  claim only_skips(old self, self)

  now = @agenda.now
  if now < @skipper.next_try { return false }
  :futile(effect) = @outlook(due) else return false
  if effect is some(tick) and tick <= now + few_turns * @period(due.errand) {
    @skipper.next_try = tick
    return false
  }

  if @allowance.spend() { return false }
  (futile, change) = @take_futile(due, earliest(effect, @skipper.changes.first_after(now)))

  // If nothing else ever happens, it all stays off the agenda.
  until = change else return true
  @skipper.next_try = max(until, now + 1)
  match @skipper.way {
    :plain => @skip_plain(futile, until)
    :slow => @skip_slow(futile, until)
  }

  true
}

fn Simulation.outlook(self, due: Appointment) -> Outlook {
  match @skipper.way {
    :plain => @plain_outlook(due)
    :slow => @slow_outlook(due)
  }
}

// Takes off the agenda all that comes before the next change, which is at `limit` or sooner.
// Returns those appointments in order, from the one that's due, and the tick of that change.
fn Simulation.take_futile(
  edit self,
  due: Appointment,
  limit: Ticks?,
) -> (List<Appointment>, Ticks?) {
  proved require @is_genuine_errand(due.errand)
  claim only_schedules(old self, self)
  claim every skipped in result.0 { @is_genuine_errand(skipped.errand) }

  var futile: List<Appointment> = [due], change = limit
  while @agenda.first() is some(next) and not (change is some(tick) and tick <= next.tick) {
    invariant every skipped in futile { @is_genuine_errand(skipped.errand) }

    :futile(effect) = @outlook(next) else return (futile, next.tick)
    change = earliest(change, effect)
    if @agenda.remove_first() is some(skipped) { futile.push(skipped) }
  }

  (futile, change)
}

// Works out how to move each futile timer to its last turn before `end`, which may be the one that
// it's at. Timers with the same period move together, to keep their order.
fn Simulation.leaps(self, futile: [Appointment], end: Ticks) -> List<Leap> {
  claim every leap in result { leap.timer.is_timer() }

  var timers = futile.filter(skipped => skipped.is_timer())
  last_ticks = Map.of(timers, timer => (@period(timer.errand), timer.tick))

  // Of two timers that share their turns, one that's due later has had this turn, so it's first.
  timers.sort_by_int(timer => -timer.tick)
  timers.map(timer => {
    period = @period(timer.errand)
    Leap { timer, period, turns: max(end - 1 - last_ticks[period], 0) / period }
  })
}

// The ticks from one turn of a timer or a backlog to the next.
fn Simulation.period(self, errand: Errand) -> Ticks {
  match errand {
    :deliver(:timer(:patience(_))) if @script.patience is some(ticks) => ticks
    :release(backlog) => backlog.period
    else => answer.head_timeout(@chain, @network.delay.most)
  }
}

fn Simulation.can_hear(self, from: MemberId, to: MemberId) -> Bool {
  @liars[to].crash(@agenda.now) is none and not @network.separates(from, to, @agenda.now)
}

fn earliest(a: Ticks?, b: Ticks?) -> Ticks? {
  if a is some(first) and b is some(second) { min(first, second) } else { a else b }
}

spec fn only_skips(before: Simulation, now: Simulation) -> Bool {
  identical(now, Simulation {
    ..before,
    agenda: now.agenda,
    allowance: now.allowance,
    skipper: Skipper { ..before.skipper, next_try: now.skipper.next_try },
  }) and stands_still(before.agenda, now.agenda)
}
