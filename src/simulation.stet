// Runs the members of a script over the simulated network, one input at a time.
import ./chain { Chain, first_head, is_rearrangement }
import ./endorser { Endorser, are_rivals, has_endorsed, is_unforged }
import ./follower { Follower }
import ./head { Head }
import ./ledger { Endorsement, Entry, Ledger }
import ./message { Action, Event, Message, Ticks, Timer, endorsements_in, sends }
import ./misbehavior { Liar }
import ./network { Delay, Network }
import ./plant { TestResult }
import ./script { Script }
import ./signing { MemberId }

// Something that a member did. Only the first member to commit a result is seen to.
pub data Observation { tick: Ticks, member: MemberId, deed: Deed }

// A message with no arrival is lost.
pub type Deed = reported(Event) | sent(to: MemberId, Message, arrival: Ticks?)

// Two commits that share a number or a result, but not both. It takes more than a third of the
// members to bring that about.
pub data Conflict { earlier: Entry, later: Entry }

type Input = submission(TestResult) | message(from: MemberId, Message) | timer(Timer)

// Inputs for the same tick are taken in the order that they were scheduled.
data Appointment { tick: Ticks, sequence: Int, member: MemberId, input: Input }

pub type Simulation {
  script: Script,
  network: Network,
  pub readonly head: Head,
  followers: Map<MemberId, Follower>,
  liars: List<Liar>,  // By MemberId.
  agenda: Heap<Appointment> = Heap(),
  scheduled_count: Int = 0,
  now: Ticks = 0,
  // What any member has committed, by number, and those results' numbers, by serial.
  pub readonly committed: Map<Int, TestResult> = Map(),
  numbers: Map<Size, Int> = Map(),
  pub readonly conflict: Conflict? = none,
  // When a member last committed a result, or when the script makes its last change if that's
  // later.
  quiet_since: Ticks,
  quiet_rearrangements: Int = 0,
  // How many more times the head resends in vain, for a trace to show, before that's skipped.
  futile_resends_left: Size = 100,
}
  // Each member has its own key, and the script's faults for it. All count the same members.
  claim @liars.size == @script.names.size and @head.ledger.member_count == @liars.size
  claim every member, liar in @liars {
    liar.id() == member and liar.is_sound() == not @script.is_faulty(member)
  }

  claim every member in 1..@liars.size { @followers.has(member) }
  claim every member, follower in @followers {
    1 <= member < @liars.size
      and follower.id() == member
      and follower.ledger.member_count == @liars.size
  }

  // No member has a forged endorsement, and none is on its way.
  claim every signed: Endorsement {
    if @head.has(signed) { @is_genuine(signed) }
  }

  claim every _, follower in @followers {
    every signed: Endorsement {
      if follower.has(signed) { @is_genuine(signed) }
    }
  }

  claim every appointment in @agenda.items() { @is_genuine_input(appointment.input) }

  // The plant's results all go to the head.
  claim every appointment in @agenda.items() { is_addressed(appointment.member, appointment.input) }

  // Each result that it lists as committed is in a member's ledger, and is listed once.
  claim every number, listed in @committed {
    @holds(Entry { number, result: listed }) and @numbers.get(listed.serial) == number
  }

  claim every serial, number in @numbers { @committed.get(number)?.serial == serial }

  // It reports no conflict that isn't there.
  claim if @conflict is some(conflict) {
    @holds(conflict.earlier)
      and @holds(conflict.later)
      and are_rivals(conflict.earlier, conflict.later)
  }

  claim every method { identical(@script, old @script) }

// While at most a third of the members are faulty, head included, no two members hold different
// results under one number, or one result under two. That's so at every step of every run.
pub proof fn members_agree(simulation: Simulation, a: Entry, b: Entry) {
  require simulation.tolerates_faults(), simulation.holds(a), simulation.holds(b)

  claim not are_rivals(a, b)

  ids = range_list(0, simulation.liars.size)
  members = ids.map(member => simulation.sound_endorser(member))
  prove members.count(member => member is none)
    == ids.count(member => simulation.script.is_faulty(member))
  prove every member in 0..ids.size {
    every _, tally in simulation.ledger_of(member).committed { is_unforged(tally, members) }
  } by {
    prove every slot in tally.slots {
      if slot is some(signed) {
        simulation.ledger_of(member).has(signed) and simulation.is_genuine(signed)
      }
    }
  }

  prove identical(simulation.ledger_of(first_head), simulation.head.ledger)
  prove every member, follower in simulation.followers {
    identical(simulation.ledger_of(member), follower.ledger)
  }

  prove every first in 0..ids.size {
    every second in 0..ids.size {
      if simulation.ledger_of(first).holds(a) and simulation.ledger_of(second).holds(b) {
        not are_rivals(a, b)
      }
    }
  } by {
    endorser.ledgers_agree(simulation.ledger_of(first), simulation.ledger_of(second), members)
  }
}

pub proof fn conflict_takes_more_than_a_third(simulation: Simulation) {
  claim simulation.conflict is none or not simulation.tolerates_faults()

  if simulation.conflict is some(conflict) and simulation.tolerates_faults() {
    members_agree(simulation, conflict.earlier, conflict.later)
  }
}

pub fn Simulation.new(script: Script, seed: Int) -> Simulation {
  claim result.tolerates_faults() == script.has_at_most_a_third_faulty()
  claim result.lists_every_commit()

  delay = script.delay else Delay {}
  chain = Chain(script.names.size)
  var followers = Map<MemberId, Follower>()
  for member in 1..script.names.size {
    invariant every earlier in 1..member { followers.has(earlier) }
    invariant every id, follower in followers {
      1 <= id < member
        and follower.id() == id
        and follower.ledger.member_count == script.names.size
        and every signed: Endorsement { not follower.has(signed) }
    }

    followers[member] = Follower(signing.issue_key(member), chain, delay.most)
  }

  var simulation = Simulation {
    script,
    network: Network(delay, script.outages, seed),
    head: Head(signing.issue_key(first_head), chain, delay.most),
    followers,
    liars: List.filled_by(
      script.names.size,
      member => Liar(signing.issue_key(member), script.faults),
    ),
    quiet_since: script.last_change(),
  }

  for serial, submission in script.submissions.sorted_by(submission => submission.tick) {
    invariant identical(simulation.script, script)
      and every entry: Entry { not simulation.holds(entry) }

    simulation.schedule(
      submission.tick,
      first_head,
      :submission(plant.record(serial, submission.text)),
    )
  }

  simulation
}

// Runs until nothing is left to do, it's time to stop, or two members disagree.
pub fn Simulation.run<E>(edit self, observe: fn(Observation) fails E) {
  claim if succeeds and (old self).lists_every_commit() { @lists_every_commit() }

  while @agenda.pop(is_earlier) is some(next) {
    invariant identical(@script, old @script)
    invariant if (old self).lists_every_commit() { @lists_every_commit() }

    if @conflict is not none or @should_stop(next.tick) { return }
    @now = next.tick
    actions = @attend(next)
    for done, action in actions {
      invariant identical(@script, old @script)
      invariant @sends_genuine(actions) and @are_true_reports(next.member, actions)
      invariant if (old self).lists_every_commit() {
        every entry: Entry {
          if @holds(entry) { @lists(entry) or reports_commit(actions[done..], entry) }
        }
      }

      if @perform(next.member, action) is some(seen) { observe(seen) }
    }
  }
}

pub fn Simulation.ledger(self, member: MemberId) -> read Ledger {
  if member == first_head { @head.ledger } else { @followers[member].ledger }
}

// True if every result in the script is committed, and held by every member that's sound in the
// end.
pub fn Simulation.is_finished(self) -> Bool {
  total = @script.submissions.size
  @conflict is none
    and @committed.size == total
    and every member, liar in @liars { liar.never_recovers() or @ledger(member).height == total }
}

fn is_earlier(a: Appointment, b: Appointment) -> Bool {
  (a.tick, a.sequence) < (b.tick, b.sequence)
}

fn Simulation.schedule(edit self, tick: Ticks, member: MemberId, take input: Input) {
  proved require @is_genuine_input(input), is_addressed(member, input)
  claim identical(self, Simulation {
    ..old self,
    agenda: @agenda,
    scheduled_count: @scheduled_count,
  })

  @agenda.push(Appointment { tick, sequence: @scheduled_count, member, input }, is_earlier)
  @scheduled_count += 1
}

// The members never give up, so the simulator has to. Liars can hold up one result for at most
// members * (spares + 1) rearrangements, and it waits for twice that many, or as long as they'd
// take.
fn Simulation.should_stop(self, tick: Ticks) -> Bool {
  if @script.stop is some(stop) { return tick > stop }
  patience = 2 * @head.chain.member_count() * (@head.chain.spares.size + 1)
  @quiet_rearrangements >= patience or (tick - @quiet_since) / @head.timeout() > patience
}

// True if some members are behind, and none of them can hear the head.
fn Simulation.is_resend_futile(self) -> Bool {
  behind = @head.members_behind()
  not behind.is_empty() and behind.all(member => {
    @liars[member].crash(@now) is not none or @network.separates(first_head, member, @now)
  })
}

// Resends stay futile until something else happens. Returns the tick of the last one that leaves
// the head before then, which may be the one that's due now, or none if nothing else ever happens.
fn Simulation.next_resend_to_play(self) -> Ticks? {
  change = try [@agenda.peek()?.tick, @script.next_change(@now)].filter_map(tick => tick).min()
  idle = max(change - 1 - @liars[first_head].lag(@now) - @now, 0)
  @now + idle - idle % @head.timeout()
}

// Returns what a member does with an input, once its faults have had their say.
fn Simulation.attend(edit self, appointment: Appointment) -> List<Action> {
  proved require @is_genuine_input(appointment.input),
    is_addressed(appointment.member, appointment.input)
  claim @sends_genuine(result) and reports_step(result, appointment.member, old self, self)

  member = appointment.member
  input = appointment.input

  // Otherwise the head would go on for ever, for a member that will never confirm.
  if input is :timer(:resend) and @is_finished() { return [] }

  // A crashed member misses its messages, but its timers and the plant's results wait for it.
  if @liars[member].crash(@now) is some(window) {
    if window.until is some(tick) and input is not :message(_, _) {
      @agenda.push(Appointment { ..appointment, tick }, is_earlier)
    }

    return []
  }

  // An outage can last for billions of ticks, which is too long to play every resend.
  if input is :timer(:resend) and @is_resend_futile() {
    if @futile_resends_left > 0 {
      @futile_resends_left -= 1
    } else {
      tick = @next_resend_to_play() else return []
      if tick > @now {
        @agenda.push(Appointment { ..appointment, tick }, is_earlier)
        return []
      }
    }
  }

  var actions = List<Action>()
  if input is :message(from, message) {
    if message is :pass(parcel) { actions = @liars[member].slander(@now, from, parcel) }
    if not @liars[member].hears(@now, message) { return actions }
  }

  asked = @deliver(member, input)
  spec undistorted = asked
  done = @liars[member].distort(@now, asked)
  prove every action in undistorted {
    if action is :report(event) {
      undistorted.has(:report(event))
        and done.has(:report(event))
        and (actions + done).has(:report(event))
    }
  }

  actions + done
}

fn Simulation.deliver(edit self, member: MemberId, input: Input) -> List<Action> {
  proved require @is_genuine_input(input), is_addressed(member, input)
  claim @sends_genuine(result) and reports_step(result, member, old self, self)
  claim every signed: Endorsement {
    if (old self).is_genuine(signed) { @is_genuine(signed) }
  }

  claim identical(self, Simulation { ..old self, head: @head, followers: @followers })

  match input {
    :submission(submitted) => @head.submit(submitted)
    :message(from, message) if member == first_head => @head.receive(from, message)
    :message(from, message) => @followers[member].receive(from, message)
    :timer(timer) if member == first_head => @head.time_out(timer)
    :timer(timer) => @followers[member].time_out(timer)
  }
}

fn Simulation.perform(edit self, member: MemberId, action: Action) -> Observation? {
  proved require @sends_genuine([action])
  proved require @are_true_reports(member, [action])
  claim has_same_members(old self, self) and keeps_list(old self, self)
  claim if action is :report(:committed(tally)) { @lists(tally.entry) }

  // No message leaves a member while it's crashed.
  claim before Network.arrival(_, from, _, departure) {
    from == member and not (old self).liars[member].is_crashed(departure)
  }

  // Every report is seen as it was made, and as this member's, apart from a commit that has been
  // seen before.
  claim match action {
    :report(event) => if event is :committed(tally)
        and (old @committed).get(tally.entry.number) == tally.entry.result {
      result is none
    } else {
      result == Observation { tick: old @now, member, deed: :reported(event) }
    }
    :send(_, _) | :set_timer(_, _) => result?.deed is not some(:reported(_))
  }

  deed: Deed = match action {
    :send(to, message) => {
      departure = @liars[member].departure(@now)
      arrival = if departure is some(tick) { @network.arrival(member, to, tick) } else { none }
      if arrival is some(tick) { @schedule(tick, to, :message(member, message)) }
      :sent(to, message, arrival)
    }
    :set_timer(timer, after) => {
      @schedule(@now + after, member, :timer(timer))
      return none
    }
    :report(event) => {
      if not @note(event) { return none }
      :reported(event)
    }
  }

  Observation { tick: @now, member, deed }
}

// Returns true if the event is news.
fn Simulation.note(edit self, event: Event) -> Bool {
  proved require if event is :committed(tally) { @holds(tally.entry) }

  match event {
    :committed(tally) => {
      if @now >= @quiet_since { (@quiet_since, @quiet_rearrangements) = (@now, 0) }
      return @audit(tally.entry)
    }
    :rearranged(_, _) => if @now > @quiet_since { @quiet_rearrangements += 1 }
    :dismissed(_, _) => {}
  }

  true
}

// Checks a commit against all the others, and returns true if no member made it before.
fn Simulation.audit(edit self, entry: Entry) -> Bool {
  proved require @holds(entry)

  if @committed.get(entry.number) is some(earlier) {
    if earlier == entry.result { return false }
    @conflict = Conflict { earlier: Entry { ..entry, result: earlier }, later: entry }
  } else if @numbers.get(entry.result.serial) is some(number) {
    @conflict = Conflict { earlier: Entry { number, result: @committed[number] }, later: entry }
  } else {
    @committed[entry.number] = entry.result
    @numbers[entry.result.serial] = entry.number
  }

  true
}

// The rest of this file defines the words that the claims use.

// True unless the endorsement is in a sound member's name, and its Endorser never gave it.
spec fn Simulation.is_genuine(self, signed: Endorsement) -> Bool {
  member = signed.signer
  if member >= @liars.size or not @liars[member].is_sound() { return true }
  if member == first_head { return has_endorsed(@head.endorser, signed.statement) }
  @followers.get(member) is some(follower) and has_endorsed(follower.endorser, signed.statement)
}

spec fn Simulation.is_genuine_input(self, input: Input) -> Bool {
  input is not :message(_, _)
    or (input is :message(_, message)
      and every signed in endorsements_in(message) { @is_genuine(signed) })
}

spec fn Simulation.sends_genuine(self, actions: [Action]) -> Bool {
  every signed: Endorsement {
    if sends(actions, signed) { @is_genuine(signed) }
  }
}

spec fn has_same_members(before: Simulation, now: Simulation) -> Bool {
  identical(now.head, before.head)
    and identical(now.followers, before.followers)
    and identical(now.liars, before.liars)
}

pub spec fn Simulation.tolerates_faults(self) -> Bool { @script.has_at_most_a_third_faulty() }

spec fn Simulation.ledger_of(self, member: Int) -> Ledger {
  if @followers.get(member) is some(follower) { follower.ledger } else { @head.ledger }
}

// True if the entry is in some member's ledger.
pub spec fn Simulation.holds(self, entry: Entry) -> Bool {
  @head.ledger.holds(entry) or any _, follower in @followers { follower.ledger.holds(entry) }
}

// A faulty member has none, since it can sign without one.
spec fn Simulation.sound_endorser(self, member: Int) -> Endorser? {
  if @script.is_faulty(member) { return none }
  if @followers.get(member) is some(follower) { follower.endorser } else { @head.endorser }
}

spec fn is_addressed(member: MemberId, input: Input) -> Bool {
  member == first_head or input is not :submission(_)
}

// True if the entry is among the committed results that get printed, or a conflict has ended the
// run.
spec fn Simulation.lists(self, entry: Entry) -> Bool {
  @conflict is not none or @committed.get(entry.number) == entry.result
}

pub spec fn Simulation.lists_every_commit(self) -> Bool {
  every entry: Entry {
    if @holds(entry) { @lists(entry) }
  }
}

spec fn keeps_list(before: Simulation, now: Simulation) -> Bool {
  every entry: Entry {
    if before.lists(entry) { now.lists(entry) }
  }
}

// True if each reported commit is in this member's ledger, with the same endorsements, and each
// reported rearrangement is the head's, and gave the chain that it has now.
spec fn Simulation.are_true_reports(self, member: MemberId, actions: [Action]) -> Bool {
  every action in actions {
    match action {
      :report(:committed(tally)) =>
        member < @liars.size and @ledger_of(member).committed.get(tally.entry.number) == tally
      :report(:rearranged(_, chain)) => member == first_head and chain == @head.chain
      else => true
    }
  }
}

spec fn reports_commit(actions: [Action], entry: Entry) -> Bool {
  any action in actions {
    action is :report(:committed(tally)) and tally.entry == entry
  }
}

// True if the actions report all that changed in a member's step, and nothing that didn't happen.
spec fn reports_step(
  actions: [Action],
  member: MemberId,
  before: Simulation,
  now: Simulation,
) -> Bool {
  now.are_true_reports(member, actions)
    and keeps_list(before, now)
    and (every entry: Entry {
      now.holds(entry) == (before.holds(entry) or reports_commit(actions, entry))
    })
    and (now.head.chain == before.head.chain or any action in actions {
      action is :report(:rearranged(accusation, _))
        and is_rearrangement(before.head.chain, accusation, now.head.chain)
    })
}
