// All that's still to happen in a run, and the order that it happens in.
import ./ledger { Endorsement }
import ./message { Message, Ticks, Timer, endorsements_in }
import ./plant { TestResult }
import ./signing { MemberId }

// What a member's rules can be given.
pub type Input =
  | submission(TestResult)
  | message(from: MemberId, Message)
  | timer(Timer)
  // Comes right after a submission, and counts only if the member is mutinous then.
  | mutiny(number: Int)

// Copies of a message that a slow member's rules sent, one every `period` ticks from its
// appointment's `since`. Each leaves `lag` ticks later, or when the member recovers from a crash.
pub data Backlog { to: MemberId, message: Message, lag: Ticks, period: Ticks = 1, count: Int = 1 }

// The simulator gives a member an input, or sends the next copy in a backlog of the member's.
pub type Errand = deliver(Input) | release(Backlog)

// It was scheduled at the tick `since`, and `sequence` counts all that was scheduled before it.
pub data Appointment {
  tick: Ticks,
  since: Ticks,
  causes: Causes,
  sequence: Int,
  member: MemberId,
  errand: Frozen<Errand>,  // The agenda moves appointments about, so they're kept small.
}

// An appointment's parent is the one that led to it. These are how long that had been on the
// agenda, and how long its own parent had.
pub data Causes { parent_wait: Ticks = 0, grandparent_wait: Ticks = 0 }

Causes is Ordered

// The causes of whatever it leads to.
pub fn Appointment.lineage(self) -> Causes {
  Causes { parent_wait: @tick - @since, grandparent_wait: @causes.parent_wait }
}

pub fn Appointment.is_message(self) -> Bool { @errand is :deliver(:message(_, _)) }

pub fn Appointment.is_timer(self) -> Bool { @errand is :deliver(:timer(_)) }

// Appointments for the same tick are taken in the order that they were scheduled. `sequence` says
// that, but a backlog's copies stand for skipped turns and have none of their own. So `since` and
// `causes` come first, to put each copy where it would have been.
fn is_earlier(a: Appointment, b: Appointment) -> Bool {
  if a.tick != b.tick { return a.tick < b.tick }
  if a.since != b.since { return a.since < b.since }

  // Their parents were due at the same tick. The one that had waited longer had been scheduled
  // first, so it was taken first, and the longer wait wins.
  if a.causes != b.causes { return a.causes > b.causes }
  a.sequence < b.sequence
}

pub type Agenda {
  pub readonly now: Ticks = 0,
  causes: Causes = Causes {},  // Of what's scheduled now.
  appointments: Heap<Appointment> = Heap(),
  scheduled_count: Int = 0,
}

pub fn Agenda.new() -> Agenda { Agenda {} }

pub fn Agenda.schedule(edit self, tick: Ticks, member: MemberId, take input: Input) {
  sequence = @next_sequence()
  errand = Frozen.of(Errand.deliver(input))
  @put(Appointment { tick, since: @now, causes: @causes, sequence, member, errand })
}

pub fn Agenda.next_sequence(edit self) -> Int {
  @scheduled_count += 1
  @scheduled_count - 1
}

// Adds an appointment that already has its place in the order.
pub inline fn Agenda.put(edit self, take appointment: Appointment) {
  @appointments.push(appointment, is_earlier)
}

pub fn Agenda.first(self) -> read Appointment? { @appointments.peek() }

// Takes off the first appointment, and leaves the time as it is.
pub inline fn Agenda.remove_first(edit self) -> Appointment? { @appointments.pop(is_earlier) }

// Takes off the first appointment, and moves on to its tick.
pub inline fn Agenda.advance(edit self) -> Appointment? {
  next = try @remove_first()
  (@now, @causes) = (next.tick, next.lineage())
  next
}

// The rest of this file defines the words that the claims use.

pub spec fn Agenda.items(self) -> [Appointment] { @appointments.items() }

// True if it hasn't moved on from the appointment that it was at.
pub spec fn stands_still(before: Agenda, now: Agenda) -> Bool {
  now.now == before.now and now.causes == before.causes
}

pub spec fn heard_in(input: Input) -> [Endorsement] {
  match input {
    :message(_, message) => endorsements_in(message)
    :submission(_) | :timer(_) | :mutiny(_) => []
  }
}

pub spec fn carried_by(errand: Errand) -> [Endorsement] {
  match errand {
    :deliver(input) => heard_in(input)
    :release(backlog) => endorsements_in(backlog.message)
  }
}
