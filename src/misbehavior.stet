// Scripted faults. A faulty member runs the same rules as a sound one, behind a Liar that keeps
// messages from them, and changes what they send. It can sign anything, but only with its own key.
//
// A fault can act at four points. A `crash` stops the member altogether, `intercept` comes before
// its rules, `distort` comes after them, and `departure` holds back what they send.
import ./agenda { Input, heard_in }
import ./chain { Charge }
import ./ledger { Endorsement, Entry }
import ./message { Action, Event, Message, Parcel, Ticks, endorsements_in, sends }
import ./signing { Key, MemberId }
import ./timetable { Timetable, Total, Union, Window }

pub type Trick =
  | crash            // Does nothing at all, but keeps its memory.
  | drop             // Takes no result from its predecessor, and passes none on.
  | withhold         // Sends no acknowledgment back.
  | blame            // Accuses its successor over every result, without waiting.
  | frame(MemberId)  // Accuses this member over every result, wherever that member is.
  | renumber         // Endorses each result under the next number, and only that.
  | slow(u32)        // Holds each message for this many ticks before it sends it.
  | mutiny           // Also votes over each result as soon as it's handed it.

pub data Fault { member: MemberId, trick: Trick, window: Window }

// What becomes of an input on its way to the member's rules.
pub type Fate = delivered | ignored | replaced(Input)

// For a sound member, this has no faults and changes nothing.
pub type Liar {
  key: Key,
  faults: List<Fault>,
  pub readonly never_recovers: Bool,
  crashes: Union,
  slowness: Total,
  timetables: Map<Trick, Timetable>,  // For its other tricks. The lines are positions in `faults`.
}
  claim every tick: Int { @crashes.has(tick) == @is_crashed(tick) }

pub spec fn Liar.id(self) -> MemberId { @key.owner }

pub spec fn Liar.is_sound(self) -> Bool { @faults.size == 0 }

pub spec fn Liar.is_crashed(self, tick: Ticks) -> Bool {
  any fault in @faults { fault.trick is :crash and fault.window.has(tick) }
}

// True if the member is faulty, and so may have signed this with no Endorser to stop it.
spec fn Liar.may_have_signed(self, endorsement: Endorsement) -> Bool {
  not @is_sound() and endorsement.signer == @id()
}

pub fn Liar.new(key: Key, faults: [Fault]) -> Liar {
  claim result.id() == key.owner
  claim result.is_sound() == every fault in faults { fault.member != key.owner }

  own = faults.filter(fault => fault.member == key.owner)
  var slow = List<(Window, u32)>(), by_trick = Map<Trick, List<Int>>()
  for line, fault in own {
    if fault.trick is :slow(ticks) {
      slow.push((fault.window, ticks))
    } else if fault.trick is not :crash {
      by_trick.get_or_insert(fault.trick, []).push(line)
    }
  }

  windows = own.map(fault => fault.window)
  Liar {
    key,
    faults: own,
    never_recovers: windows.any(window => window.until is none),
    crashes: Union(own.filter(fault => fault.trick is :crash).map(fault => fault.window)),
    slowness: Total(slow),
    timetables: Map.of_pairs(by_trick.map((trick, lines) => (trick, Timetable(windows, lines)))),
  }
}

// Returns the window of a crash that the member is in, if any.
pub fn Liar.crash(self, now: Ticks) -> Window? {
  claim if @is_sound() { result is none }
  claim (result is not none) == @is_crashed(now)

  @crashes.window_at(now)
}

// Returns any false accusations that an input prompts, and what becomes of the input. `term` is the
// one that the member is in.
pub fn Liar.intercept(self, now: Ticks, term: Int, input: Input) -> (List<Action>, Fate) {
  claim if @is_sound() {
    result.0.is_empty() and result.1 == if input is :mutiny(_) { Fate.ignored } else { :delivered }
  }

  claim every action in result.0 { action is :send(_, :accuse(_, _)) }
  claim every signed: Endorsement {
    if sends(result.0, signed) { heard_in(input).has(signed) or @may_have_signed(signed) }
  }

  claim if result.1 is :replaced(other) { heard_in(other).is_empty() }

  if input is :mutiny(_) and not @mutinies(now) { return ([], :ignored) }
  :message(from, :pass(parcel)) = input else return ([], :delivered)

  // Even a liar ignores an earlier term's chain, and no other chain passes a result to a head.
  is_current = parcel.term.number >= term
  slander = if is_current { @slander(now, from, parcel) } else { [] }
  if @drops(now) { return (slander, :ignored) }
  if is_current and @spoil(now, parcel) is some(bare) {
    return (slander, :replaced(:message(from, :pass(bare))))
  }

  (slander, :delivered)
}

// Returns the false accusations that the member sends back when a result reaches it.
fn Liar.slander(self, now: Ticks, from: MemberId, parcel: Parcel) -> List<Action> {
  claim if @is_sound() { result.is_empty() }
  claim every action in result { action is :send(_, :accuse(_, _)) }
  claim every signed: Endorsement {
    if sends(result, signed) { parcel.endorsements.has(signed) or @may_have_signed(signed) }
  }

  chain = parcel.announced.statement
  victims = @tricks(now).filter_map(trick => match trick {
    :blame => chain.successor(@key.owner)
    :frame(victim) => victim
    :crash | :drop | :withhold | :renumber | :slow(_) | :mutiny => none
  })

  victims.map(accused => {
    charge = Charge { epoch: chain.epoch, number: parcel.entry.number, accused }
    own = @key.sign(if @renumbers(now) { renumbered(parcel.entry) } else { parcel.entry })
    Action.send(from, :accuse(@key.sign(charge), parcel.endorsements + [own]))
  })
}

// Returns what the rules get in place of a result that's passed to the member, if that differs. A
// tail that renumbers has no quorum, so its rules get no endorsements, and just learn of the chain.
fn Liar.spoil(self, now: Ticks, parcel: Parcel) -> Parcel? {
  claim if @is_sound() { result is none }
  claim if result is some(spoiled) { spoiled.endorsements.is_empty() }

  is_tail = parcel.announced.statement.active.last() == @key.owner
  if is_tail and @renumbers(now) { Parcel { ..parcel, endorsements: [] } } else { none }
}

fn Liar.drops(self, now: Ticks) -> Bool {
  claim if @is_sound() { not result }

  @tricks(now).has(:drop)
}

fn Liar.mutinies(self, now: Ticks) -> Bool {
  claim if @is_sound() { not result }

  @tricks(now).has(:mutiny)
}

fn Liar.renumbers(self, now: Ticks) -> Bool { @tricks(now).has(:renumber) }

// Returns what the member does in place of the actions that the rules asked for. If they're
// answering a timer, `since` is when that was set.
pub fn Liar.distort(
  self,
  now: Ticks,
  since: Ticks,
  is_head: Bool,
  take asked: List<Action>,
) -> List<Action> {
  claim if @is_sound() { result == asked }
  claim every signed: Endorsement {
    if sends(result, signed) { sends(asked, signed) or @may_have_signed(signed) }
  }

  // Reports are the simulator's view of the member, and no fault hides one or makes one up.
  claim every event: Event { result.has(:report(event)) == asked.has(:report(event)) }

  var actions = asked
  for trick in @tricks(now) {
    actions = actions.filter_map(action => @apply(trick, since, is_head, action))
  }

  actions
}

fn Liar.apply(self, trick: Trick, since: Ticks, is_head: Bool, action: Action) -> Action? {
  claim if action is :report(_) or result is some(:report(_)) { result == action }
  claim if result is some(:send(_, sent)) {
    action is :send(_, asked) and every signed in endorsements_in(sent) {
      signed.signer == @id() or endorsements_in(asked).has(signed)
    }
  }

  match (trick, action) {
    (:drop, :send(_, :pass(_))) | (:withhold, :send(_, :acknowledge(_, _))) => none
    // The head has nobody to send an accusation to. It blames by giving up on its successor at
    // once.
    (:blame, :set_timer(:answer(epoch, number), _)) if is_head =>
      :set_timer(:answer(epoch, number), 1)
    (:renumber, :send(to, :pass(parcel))) => {
      endorsements = @renumber_own(parcel.endorsements)
      :send(to, :pass(Parcel { ..parcel, entry: renumbered(parcel.entry), endorsements }))
    }
    (:renumber, :send(to, :acknowledge(endorsements, acknowledgments))) =>
      :send(to, :acknowledge(@renumber_own(endorsements), acknowledgments))
    // It endorsed the result as it set the timer, and an endorsement from before the fault stands.
    (:renumber, :send(to, :accuse(accusation, endorsements)))
      if accusation.signer == @key.owner and @renumbers(since) =>
        :send(to, :accuse(accusation, @renumber_own(endorsements)))
    else => action
  }
}

// The other members' endorsements can't be made to match.
fn Liar.renumber_own(self, endorsements: [Endorsement]) -> List<Endorsement> {
  endorsements.map(signed => {
    if signed.signer == @key.owner { @key.sign(renumbered(signed.statement)) } else { signed }
  })
}

fn renumbered(entry: Entry) -> Entry { Entry { ..entry, number: entry.number + 1 } }

// Returns when a message that the rules send now leaves the member, or none if it never does. What
// a slow member is holding when it crashes waits until it recovers.
pub fn Liar.departure(self, now: Ticks) -> Ticks? {
  claim if @is_sound() { result == now }
  claim if result is some(tick) { not @is_crashed(tick) }

  var tick = now + @lag(now)
  while @crash(tick) is some(window) { tick = try window.until }
  tick
}

pub fn Liar.lag(self, now: Ticks) -> Ticks {
  claim if @is_sound() { result == 0 }

  if @faults.is_empty() { 0 } else { @slowness.at(now) }
}

// Those that it plays now, apart from crashing and being slow, in the script's order. A trick that
// several faults name at once is played once.
fn Liar.tricks(self, now: Ticks) -> List<Trick> {
  claim if @is_sound() { result.is_empty() }

  if @faults.is_empty() { return [] }
  var lines = @timetables.filter_map((_, timetable) => timetable.first(now))
  lines.sort()
  lines.map(line => @faults[line].trick)
}
