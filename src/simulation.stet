// Runs the members of a script over the simulated network, one input at a time.
part skipping, plain_skipping, slow_skipping, trimming

import ./agenda {
  Agenda, Appointment, Backlog, Causes, Errand, Input, carried_by, heard_in, stands_still,
}
import ./allowance { Allowance }
import ./answer
import ./chain { Chain, first_head, is_rearrangement }
import ./commits { CommitList }
import ./endorser { Endorser, are_rivals, has_endorsed, is_unforged, remembers }
import ./ledger { Endorsement, Entry, Ledger, keeps_results }
import ./member { Member, acts_truly }
import ./message { Action, Event, Message, Ticks, Timer, endorsements_in, sends }
import ./misbehavior { Liar }
import ./network { Delay, Network }
import ./plant { TestResult }
import ./script { Script }
import ./signing { MemberId }
import ./term { Ballot }
import ./timetable { Changes }
import ./watchdog { Watchdog }

// Something that a member did. Only the first member to commit a result, or to enter a term, is
// seen to.
pub data Observation { tick: Ticks, member: MemberId, deed: Deed }

// A message with no arrival is lost.
pub type Deed = reported(Event) | sent(to: MemberId, Message, arrival: Ticks?)

pub type Simulation {
  pub readonly script: Script,
  network: Network,
  members: List<Member>,  // By MemberId.
  liars: List<Liar>,      // By MemberId.
  // The latest term's last chain, and the number of rearrangements in all terms.
  pub readonly chain: Chain,
  pub readonly rearrangements: Int = 0,
  agenda: Agenda = Agenda(),
  pub readonly commits: CommitList = CommitList(),
  watchdog: Watchdog,
  allowance: Allowance = Allowance {},
  skipper: Skipper,
  trimmer: Trimmer,
}
  // Each member has its own key, and the script's faults for it. All count the same members.
  claim @liars.size == @script.names.size and @members.size == @liars.size
  claim every member, liar in @liars {
    liar.id() == member and liar.is_sound() == not @script.is_faulty(member)
  }

  claim every id, member in @members {
    member.id() == id and member.ledger().member_count == @liars.size
  }

  // No member has a forged endorsement, and none is on its way.
  claim every member in @members {
    every signed: Endorsement {
      if member.has(signed) { @is_genuine(signed) }
    }
  }

  claim every appointment in @agenda.items() { @is_genuine_errand(appointment.errand) }

  // Each result that it lists as committed is in a member's ledger.
  claim every number, listed in @commits.results { @holds(Entry { number, result: listed }) }

  // It reports no conflict that isn't there.
  claim if @commits.conflict is some(conflict) {
    @holds(conflict.earlier) and @holds(conflict.later)
  }

  claim every method { identical(@script, old @script) }

// While at most a third of the members are faulty, head included, no two members hold different
// results under one number, or one result under two. That's so at every step of every run.
pub proof fn members_agree(simulation: Simulation, a: Entry, b: Entry) {
  require simulation.tolerates_faults(), simulation.holds(a), simulation.holds(b)

  claim not are_rivals(a, b)

  ids = range_list(0, simulation.liars.size)
  members = ids.map(member => simulation.sound_endorser(member))
  prove members.count(member => member is none)
    == ids.count(member => simulation.script.is_faulty(member))
  prove every member in 0..ids.size {
    every _, tally in simulation.members[member].ledger().committed { is_unforged(tally, members) }
  } by {
    prove every slot in tally.slots {
      if slot is some(signed) {
        simulation.members[member].ledger().has(signed) and simulation.is_genuine(signed)
      }
    }
  }

  prove every first in 0..ids.size {
    every second in 0..ids.size {
      if simulation.members[first].ledger().holds(a)
          and simulation.members[second].ledger().holds(b) {
        not are_rivals(a, b)
      }
    }
  } by {
    endorser.ledgers_agree(
      simulation.members[first].ledger(),
      simulation.members[second].ledger(),
      members,
    )
  }
}

pub proof fn conflict_takes_more_than_a_third(simulation: Simulation) {
  claim simulation.commits.conflict is none or not simulation.tolerates_faults()

  if simulation.commits.conflict is some(conflict) and simulation.tolerates_faults() {
    members_agree(simulation, conflict.earlier, conflict.later)
  }
}

pub fn Simulation.new(script: Script, seed: Int) -> Simulation {
  claim result.tolerates_faults() == script.has_at_most_a_third_faulty()
  claim result.lists_every_commit() and identical(result.script, script)

  delay = script.delay else Delay {}
  count = script.names.size
  first = Chain(count)
  var simulation = Simulation {
    script,
    network: Network(delay, script.outages, seed),
    members: List.filled_by(
      count,
      member => Member(
        signing.issue_key(member),
        count,
        delay.most,
        script.patience,
        script.strike_limit,
      ),
    ),
    liars: List.filled_by(count, member => Liar(signing.issue_key(member), script.faults)),
    chain: first,
    watchdog: Watchdog(script, first, delay.most),
    skipper: Skipper(script),
    trimmer: Trimmer { is_on: script.has_slow_member() },
  }

  recipients: List<MemberId> = if script.patience is none {
    [first_head]
  } else {
    List.filled_by(count, id => MemberId(id))
  }

  mutineers =
    Set.of(script.faults.filter(fault => fault.trick is :mutiny).map(fault => fault.member))
  for serial, submission in script.submissions.sorted_by(submission => submission.tick) {
    invariant identical(simulation.script, script)
      and every entry: Entry { not simulation.holds(entry) }
    invariant every appointment in simulation.agenda.items() {
      carried_by(appointment.errand).is_empty()
    }

    submitted = plant.record(serial, submission.text)
    for member in recipients {
      simulation.agenda.schedule(submission.tick, member, :submission(submitted))
      if mutineers.has(member) {
        simulation.agenda.schedule(submission.tick, member, :mutiny(serial + 1))
      }
    }
  }

  simulation
}

// Runs until nothing is left to do, it's time to stop, or two members disagree.
pub fn Simulation.run<E>(edit self, observe: fn(Observation) fails E) {
  claim if succeeds and (old self).lists_every_commit() { @lists_every_commit() }

  while @agenda.advance() is some(next) {
    invariant if (old self).lists_every_commit() { @lists_every_commit() }

    if @commits.conflict is not none or @watchdog.should_stop(next.tick) { return }
    actions = match next.errand {
      :deliver(input) => @attend(next, input)
      :release(backlog) => {
        if @release(next, backlog) is some(seen) { observe(seen) }
        continue
      }
    }

    for done, action in actions {
      invariant if (old self).lists_every_commit() {
        every entry: Entry {
          if @holds(entry) { @lists(entry) or reports_commit(actions[done..], entry) }
        }
      }

      if @perform(next.member, action) is some(seen) { observe(seen) }
    }
  }
}

pub fn Simulation.ledger(self, member: MemberId) -> read Ledger { @members[member].ledger() }

// True if every result in the script is committed, numbered from 1 with no gap, and held by every
// member that's sound in the end.
pub fn Simulation.is_finished(self) -> Bool {
  claim if result { @lists_up_to(@script.submissions.size) }

  total = @script.submissions.size
  @commits.is_complete(total)
    and every member, liar in @liars { liar.never_recovers or @ledger(member).height == total }
}

// True for a timer that a finished run has no use for.
fn Simulation.is_spent(self, due: Appointment) -> Bool {
  :deliver(:timer(timer)) = due.errand else return false
  match timer {
    // Otherwise the head would go on for ever, for a member that will never confirm.
    :resend => @is_finished()
    // Nor does the run wait for such a member's votes. But a head needs the catch-ups, or it would
    // go on rearranging for a result that has committed.
    :patience(_) => not @members[due.member].is_head() and @is_finished()
    :answer(_, _) => false
  }
}

// Returns true if the member is crashed. It then misses its messages, but all else waits for it.
fn Simulation.waits_out_crash(edit self, due: Appointment) -> Bool {
  proved require @is_genuine_errand(due.errand)
  claim only_schedules(old self, self)
  claim result == @liars[due.member].is_crashed(@agenda.now)

  window = @liars[due.member].crash(@agenda.now) else return false
  if window.until is some(tick) and not due.is_message() {
    @agenda.put(Appointment { ..due, tick })
  }

  true
}

// Returns what a member does with an input, once its faults have had their say.
fn Simulation.attend(edit self, due: Appointment, input: Input) -> List<Action> {
  proved require @is_genuine_errand(due.errand), @is_genuine_input(input)
  claim @sends_genuine(result) and reports_step(result, due.member, old self, self)

  if @is_spent(due) or @waits_out_crash(due) or (input is :timer(_) and @skips(due)) { return [] }

  (member, now) = (due.member, @agenda.now)
  (slander, fate) = @liars[member].intercept(now, @members[member].term.number, input)
  asked = match fate {
    :delivered => @deliver(member, input)
    :replaced(other) => @deliver(member, other)
    :ignored => return slander
  }

  spec undistorted = asked
  done = @liars[member].distort(now, due.since, @members[member].is_head(), asked)
  prove every action in undistorted {
    if action is :report(event) {
      undistorted.has(:report(event))
        and done.has(:report(event))
        and (slander + done).has(:report(event))
    }
  }

  slander + done
}

fn Simulation.deliver(edit self, member: MemberId, input: Input) -> List<Action> {
  proved require @is_genuine_input(input)
  claim @sends_genuine(result) and reports_step(result, member, old self, self)
  claim every signed: Endorsement {
    if (old self).is_genuine(signed) { @is_genuine(signed) }
  }

  claim identical(self, Simulation { ..old self, members: @members, allowance: @allowance })

  if input is :message(voter, :vote(vote))
      and @trim(member, voter, vote.statement) is some(omitted) {
    return @members[member].receive_trimmed(voter, vote, omitted)
  }

  react(edit @members[member], input)
}

fn react(edit member: Member, input: Input) -> List<Action> {
  claim acts_truly(result, heard_in(input), old member, member)
  claim keeps_results((old member).ledger(), member.ledger()) and member.id() == (old member).id()
  claim remembers((old member).endorser(), member.endorser())

  match input {
    :submission(submitted) => member.submit(submitted)
    :message(from, message) => member.receive(from, message)
    :timer(timer) => member.time_out(timer)
    :mutiny(number) => member.mutiny(number)
  }
}

fn Simulation.perform(edit self, member: MemberId, action: Action) -> Observation? {
  proved require @sends_genuine([action])
  proved require @are_true_reports(member, [action])
  claim has_same_members(old self, self) and keeps_list(old self, self)
  claim if action is :report(:committed(tally)) { @lists(tally.entry) }

  // No message leaves a member while it's crashed.
  claim before Network.arrival(_, from, _, departure) {
    from == member and not (old self).liars[member].is_crashed(departure)
  }

  // Every report is seen as it was made, and as this member's, apart from a commit or a term that
  // has been seen before.
  claim match action {
    :report(event) => if (old self).has_seen(event) {
      result is none
    } else {
      result == Observation { tick: (old @agenda).now, member, deed: :reported(event) }
    }
    :send(_, _) | :set_timer(_, _) => result?.deed is not some(:reported(_))
  }

  deed: Deed = match action {
    :send(to, message) => {
      departure = @liars[member].departure(@agenda.now)
      arrival = if departure is some(tick) { @network.arrival(member, to, tick) } else { none }
      if arrival is some(tick) {
        @agenda.schedule(tick, to, :message(member, message))
        @note_catch_up(member, to, message, tick)
      }

      :sent(to, message, arrival)
    }
    :set_timer(timer, after) => {
      @agenda.schedule(@agenda.now + after, member, :timer(timer))
      return none
    }
    :report(event) => {
      @watchdog.watch(@agenda.now, @chain, event)
      if not @note(event) { return none }
      :reported(event)
    }
  }

  Observation { tick: @agenda.now, member, deed }
}

// Returns true if the event is news.
fn Simulation.note(edit self, event: Event) -> Bool {
  proved require if event is :committed(tally) { @holds(tally.entry) }

  match event {
    :committed(tally) => return @commits.audit(tally.entry)
    :rearranged(_, chain) => {
      @rearrangements += 1
      if chain.epoch.term == @chain.epoch.term { @chain = chain }
    }
    :dismissed(_, _) => {}
    :entered(_, first) => {
      if first.epoch.term <= @chain.epoch.term { return false }
      @chain = first
    }
  }

  true
}

// The rest of this file defines the words that the claims use.

// True unless the endorsement is in a sound member's name, and its Endorser never gave it.
spec fn Simulation.is_genuine(self, signed: Endorsement) -> Bool {
  member = signed.signer
  if member >= @liars.size or not @liars[member].is_sound() { return true }
  member < @members.size and has_endorsed(@members[member].endorser(), signed.statement)
}

spec fn Simulation.is_genuine_input(self, input: Input) -> Bool {
  every signed in heard_in(input) { @is_genuine(signed) }
}

spec fn Simulation.is_genuine_errand(self, errand: Errand) -> Bool {
  every signed in carried_by(errand) { @is_genuine(signed) }
}

spec fn Simulation.sends_genuine(self, actions: [Action]) -> Bool {
  every signed: Endorsement {
    if sends(actions, signed) { @is_genuine(signed) }
  }
}

// True if nothing has changed but what's on the agenda.
spec fn only_schedules(before: Simulation, now: Simulation) -> Bool {
  identical(now, Simulation { ..before, agenda: now.agenda })
    and stands_still(before.agenda, now.agenda)
}

spec fn has_same_members(before: Simulation, now: Simulation) -> Bool {
  identical(now.members, before.members) and identical(now.liars, before.liars)
}

pub spec fn Simulation.tolerates_faults(self) -> Bool { @script.has_at_most_a_third_faulty() }

// True if the entry is in some member's ledger.
pub spec fn Simulation.holds(self, entry: Entry) -> Bool {
  any member in @members { member.ledger().holds(entry) }
}

// A faulty member has none, since it can sign without one.
spec fn Simulation.sound_endorser(self, member: Int) -> Endorser? {
  if @script.is_faulty(member) { return none }
  (try @members.get(member)).endorser()
}

// True if the entry is among the committed results that get printed, or a conflict has ended the
// run.
spec fn Simulation.lists(self, entry: Entry) -> Bool {
  @commits.conflict is not none or @commits.results.get(entry.number) == entry.result
}

pub spec fn Simulation.lists_every_commit(self) -> Bool {
  every entry: Entry {
    if @holds(entry) { @lists(entry) }
  }
}

// True if it lists this many results as committed, and they're numbered from 1 with no gap.
pub spec fn Simulation.lists_up_to(self, total: Int) -> Bool {
  @commits.results.size == total and every number in 1..=total { @commits.results.has(number) }
}

spec fn Simulation.has_seen(self, event: Event) -> Bool {
  match event {
    :committed(tally) => @commits.results.get(tally.entry.number) == tally.entry.result
    :entered(_, first) => first.epoch.term <= @chain.epoch.term
    :rearranged(_, _) | :dismissed(_, _) => false
  }
}

spec fn keeps_list(before: Simulation, now: Simulation) -> Bool {
  every entry: Entry {
    if before.lists(entry) { now.lists(entry) }
  }
}

// True if each reported commit is in this member's ledger, with the same endorsements, and each
// reported rearrangement is the head's, and gave the chain that it has now. A reported term is the
// one that the member is in.
spec fn Simulation.are_true_reports(self, member: MemberId, actions: [Action]) -> Bool {
  every action in actions {
    match action {
      :report(:committed(tally)) =>
        member < @members.size and @ledger(member).committed.get(tally.entry.number) == tally
      :report(:rearranged(_, chain)) =>
        member < @members.size and @members[member].is_head() and chain == @members[member].chain()
      :report(:entered(term, first)) =>
        member < @members.size and term == @members[member].term and first.epoch.term == term.number
      else => true
    }
  }
}

spec fn reports_commit(actions: [Action], entry: Entry) -> Bool {
  any action in actions {
    action is :report(:committed(tally)) and tally.entry == entry
  }
}

// True if the actions report all that changed in a member's step, and nothing that didn't happen.
spec fn reports_step(
  actions: [Action],
  member: MemberId,
  before: Simulation,
  now: Simulation,
) -> Bool {
  now.are_true_reports(member, actions)
    and keeps_list(before, now)
    and (every entry: Entry {
      now.holds(entry) == (before.holds(entry) or reports_commit(actions, entry))
    })
    and now.members.size == before.members.size
    and every id, earlier in before.members { reports_chain(actions, earlier, now.members[id]) }
}

// True unless a member has entered a term, or a head has changed its chain, without reporting that.
spec fn reports_chain(actions: [Action], before: Member, now: Member) -> Bool {
  if now.term.number != before.term.number {
    return any action in actions {
      action is :report(:entered(term, _)) and term.number == now.term.number
    }
  }

  not before.is_head() or now.chain() == before.chain() or any action in actions {
    action is :report(:rearranged(accusation, _))
      and is_rearrangement(before.chain(), accusation, now.chain())
  }
}
