// Runs the members of a script over the simulated network, one input at a time.
import ./chain { Chain, head_id }
import ./endorser { Endorser, are_rivals, has_endorsed, is_unforged }
import ./follower { Follower }
import ./head { Head }
import ./ledger { Endorsement, Entry, Ledger }
import ./message { Action, Event, Message, Ticks, Timer, endorsements_in, sends }
import ./misbehavior { Liar }
import ./network { Delay, Network }
import ./plant { TestResult }
import ./script { Script }
import ./signing { MemberId }

// Something that a member did. Only the first member to commit a result is seen to.
pub data Observation { tick: Ticks, member: MemberId, deed: Deed }

// A message with no arrival is lost.
pub type Deed = reported(Event) | sent(to: MemberId, Message, arrival: Ticks?)

// Two commits that share a number or a result, but not both. It takes more than a third of the
// members to bring that about.
pub data Conflict { earlier: Entry, later: Entry }

type Input = submission(TestResult) | message(from: MemberId, Message) | timer(Timer)

// Inputs for the same tick are taken in the order that they were scheduled.
data Appointment { tick: Ticks, sequence: Int, member: MemberId, input: Input }

pub type Simulation {
  script: Script,
  network: Network,
  pub readonly head: Head,
  followers: Map<MemberId, Follower>,
  liars: List<Liar>,  // By MemberId.
  agenda: Heap<Appointment> = Heap(),
  scheduled_count: Int = 0,
  now: Ticks = 0,
  // What any member has committed, by number, and those results' numbers, by serial.
  pub readonly committed: Map<Int, TestResult> = Map(),
  numbers: Map<Size, Int> = Map(),
  pub readonly conflict: Conflict? = none,
  // When a member last committed a result, or when the script makes its last change if that's
  // later.
  quiet_since: Ticks,
  quiet_rearrangements: Int = 0,
}
  // Each member has its own key, and the script's faults for it. All count the same members.
  claim @liars.size == @script.names.size and @head.ledger.member_count == @liars.size
  claim every member, liar in @liars {
    liar.id() == member and liar.is_sound() == not @script.is_faulty(member)
  }

  claim every member in 1..@liars.size { @followers.has(member) }
  claim every member, follower in @followers {
    1 <= member < @liars.size
      and follower.id() == member
      and follower.ledger.member_count == @liars.size
  }

  // No member has a forged endorsement, and none is on its way.
  claim every signed: Endorsement {
    if @head.has(signed) { @is_genuine(signed) }
  }

  claim every _, follower in @followers {
    every signed: Endorsement {
      if follower.has(signed) { @is_genuine(signed) }
    }
  }

  claim every appointment in @agenda.items() { @is_genuine_input(appointment.input) }

// While at most a third of the members are faulty, head included, no two members hold different
// results under one number, or one result under two. That's so at every step of every run.
pub proof fn members_agree(simulation: Simulation, a: Entry, b: Entry) {
  require simulation.tolerates_faults(), simulation.holds(a), simulation.holds(b)

  claim not are_rivals(a, b)

  ids = range_list(0, simulation.liars.size)
  members = ids.map(member => simulation.sound_endorser(member))
  prove members.count(member => member is none)
    == ids.count(member => simulation.script.is_faulty(member))
  prove every member in 0..ids.size {
    every _, tally in simulation.ledger_of(member).committed { is_unforged(tally, members) }
  } by {
    prove every slot in tally.slots {
      if slot is some(signed) {
        simulation.ledger_of(member).has(signed) and simulation.is_genuine(signed)
      }
    }
  }

  prove every first in 0..ids.size {
    every second in 0..ids.size {
      if simulation.ledger_of(first).holds(a) and simulation.ledger_of(second).holds(b) {
        not are_rivals(a, b)
      }
    }
  } by {
    endorser.ledgers_agree(simulation.ledger_of(first), simulation.ledger_of(second), members)
  }
}

pub fn Simulation.new(script: Script, seed: Int) -> Simulation {
  delay = script.delay else Delay {}
  chain = Chain(script.names.size)
  var followers = Map<MemberId, Follower>()
  for member in 1..script.names.size {
    invariant every earlier in 1..member { followers.has(earlier) }
    invariant every id, follower in followers {
      1 <= id < member
        and follower.id() == id
        and follower.ledger.member_count == script.names.size
        and every signed: Endorsement { not follower.has(signed) }
    }

    followers[member] = Follower(signing.issue_key(member), chain, delay.most)
  }

  var simulation = Simulation {
    script,
    network: Network(delay, script.outages, seed),
    head: Head(signing.issue_key(head_id), chain, delay.most),
    followers,
    liars: List.filled_by(
      script.names.size,
      member => Liar(signing.issue_key(member), script.faults),
    ),
    quiet_since: script.last_change(),
  }

  for serial, submission in script.submissions.sorted_by(submission => submission.tick) {
    simulation.schedule(
      submission.tick,
      head_id,
      :submission(plant.record(serial, submission.text)),
    )
  }

  simulation
}

// Runs until nothing is left to do, it's time to stop, or two members disagree.
pub fn Simulation.run<E>(edit self, observe: fn(Observation) fails E) {
  while @agenda.pop(is_earlier) is some(next) {
    if @conflict is not none or @should_stop(next.tick) { return }
    @now = next.tick
    actions = @attend(next)
    for action in actions {
      invariant @sends_genuine(actions)

      if @perform(next.member, action) is some(deed) {
        observe(Observation { tick: @now, member: next.member, deed })
      }
    }
  }
}

pub fn Simulation.ledger(self, member: MemberId) -> read Ledger {
  if member == head_id { @head.ledger } else { @followers[member].ledger }
}

// True if every result in the script is committed, and held by every member that's sound in the
// end.
pub fn Simulation.is_finished(self) -> Bool {
  total = @script.submissions.size
  @conflict is none
    and @committed.size == total
    and every member, liar in @liars { liar.never_recovers() or @ledger(member).height == total }
}

fn is_earlier(a: Appointment, b: Appointment) -> Bool {
  (a.tick, a.sequence) < (b.tick, b.sequence)
}

fn Simulation.schedule(edit self, tick: Ticks, member: MemberId, take input: Input) {
  proved require @is_genuine_input(input)
  claim identical(self, Simulation {
    ..old self,
    agenda: @agenda,
    scheduled_count: @scheduled_count,
  })

  @agenda.push(Appointment { tick, sequence: @scheduled_count, member, input }, is_earlier)
  @scheduled_count += 1
}

// The members never give up, so the simulator has to. Liars can hold up one result for at most
// members * (spares + 1) rearrangements, and it waits for twice that many, or as long as they'd
// take.
fn Simulation.should_stop(self, tick: Ticks) -> Bool {
  if @script.stop is some(stop) { return tick > stop }
  patience = 2 * @head.chain.member_count() * (@head.chain.spares.size + 1)
  @quiet_rearrangements >= patience or (tick - @quiet_since) / @head.timeout() > patience
}

// Returns what a member does with an input, once its faults have had their say.
fn Simulation.attend(edit self, appointment: Appointment) -> List<Action> {
  proved require @is_genuine_input(appointment.input)
  claim @sends_genuine(result)

  member = appointment.member
  input = appointment.input

  // Otherwise the head would go on for ever, for a member that will never confirm.
  if input is :timer(:resend) and @is_finished() { return [] }

  // A crashed member misses its messages, but its timers and the plant's results wait for it.
  if @liars[member].crash(@now) is some(window) {
    if window.until is some(tick) and input is not :message(_, _) {
      @agenda.push(Appointment { ..appointment, tick }, is_earlier)
    }

    return []
  }

  var actions = List<Action>()
  if input is :message(from, message) {
    if message is :pass(parcel) { actions = @liars[member].slander(@now, from, parcel) }
    if not @liars[member].hears(@now, message) { return actions }
  }

  asked = @deliver(member, input)
  actions + @liars[member].distort(@now, asked)
}

fn Simulation.deliver(edit self, member: MemberId, input: Input) -> List<Action> {
  proved require @is_genuine_input(input)
  claim @sends_genuine(result)
  claim every signed: Endorsement {
    if (old self).is_genuine(signed) { @is_genuine(signed) }
  }

  claim identical(self, Simulation { ..old self, head: @head, followers: @followers })

  match input {
    :submission(submitted) => @head.submit(submitted)
    :message(from, message) if member == head_id => @head.receive(from, message)
    :message(from, message) => @followers[member].receive(from, message)
    :timer(timer) if member == head_id => @head.time_out(timer)
    :timer(timer) => @followers[member].time_out(timer)
  }
}

fn Simulation.perform(edit self, member: MemberId, action: Action) -> Deed? {
  proved require @sends_genuine([action])
  claim has_same_members(old self, self)

  match action {
    :send(to, message) => {
      arrival = @network.arrival(member, to, @now + @liars[member].lag(@now))
      if arrival is some(tick) { @schedule(tick, to, :message(member, message)) }
      :sent(to, message, arrival)
    }
    :set_timer(timer, after) => {
      @schedule(@now + after, member, :timer(timer))
      none
    }
    :report(event) => if @note(event) { :reported(event) } else { none }
  }
}

// Returns true if the event is news.
fn Simulation.note(edit self, event: Event) -> Bool {
  match event {
    :committed(tally) => {
      if @now >= @quiet_since { (@quiet_since, @quiet_rearrangements) = (@now, 0) }
      return @audit(tally.entry)
    }
    :rearranged(_, _) => if @now > @quiet_since { @quiet_rearrangements += 1 }
    :dismissed(_, _) => {}
  }

  true
}

// Checks a commit against all the others, and returns true if no member made it before.
fn Simulation.audit(edit self, entry: Entry) -> Bool {
  if @committed.get(entry.number) is some(earlier) {
    if earlier == entry.result { return false }
    @conflict = Conflict { earlier: Entry { ..entry, result: earlier }, later: entry }
  } else if @numbers.get(entry.result.serial) is some(number) {
    @conflict = Conflict { earlier: Entry { ..entry, number }, later: entry }
  } else {
    @committed[entry.number] = entry.result
    @numbers[entry.result.serial] = entry.number
  }

  true
}

// The rest of this file defines the words that the claims use.

// True unless the endorsement is in a sound member's name, and its Endorser never gave it.
spec fn Simulation.is_genuine(self, signed: Endorsement) -> Bool {
  member = signed.signer
  if member >= @liars.size or not @liars[member].is_sound() { return true }
  if member == head_id { return has_endorsed(@head.endorser, signed.statement) }
  @followers.get(member) is some(follower) and has_endorsed(follower.endorser, signed.statement)
}

spec fn Simulation.is_genuine_input(self, input: Input) -> Bool {
  input is not :message(_, _)
    or (input is :message(_, message)
      and every signed in endorsements_in(message) { @is_genuine(signed) })
}

spec fn Simulation.sends_genuine(self, actions: [Action]) -> Bool {
  every signed: Endorsement {
    if sends(actions, signed) { @is_genuine(signed) }
  }
}

spec fn has_same_members(before: Simulation, now: Simulation) -> Bool {
  identical(now.head, before.head)
    and identical(now.followers, before.followers)
    and identical(now.liars, before.liars)
}

pub spec fn Simulation.tolerates_faults(self) -> Bool { @script.has_at_most_a_third_faulty() }

spec fn Simulation.ledger_of(self, member: Int) -> Ledger {
  if @followers.get(member) is some(follower) { follower.ledger } else { @head.ledger }
}

// True if the entry is in some member's ledger.
pub spec fn Simulation.holds(self, entry: Entry) -> Bool {
  any member in 0..@liars.size { @ledger_of(member).holds(entry) }
}

// A faulty member has none, since it can sign without one.
spec fn Simulation.sound_endorser(self, member: Int) -> Endorser? {
  if @script.is_faulty(member) { return none }
  if @followers.get(member) is some(follower) { follower.endorser } else { @head.endorser }
}
