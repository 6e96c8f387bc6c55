// These compare each shortcut with the rules, in whatever states four members get into when their
// messages and timers come in any order, more than once or never.
import random

type Pending = message(from: MemberId, to: MemberId, Message) | timer(MemberId, Timer)

data World { members: List<Member>, pending: List<Pending> = [] }

fn World.new(patience: Patience?) -> World {
  var world = World {
    members: List.filled_by(4, id => Member(signing.issue_key(id), 4, 1, patience, none)),
  }

  for id in 0..4 {
    for number in 1..=3 { world.add(id, world.members[id].submit(nth(number).result)) }
  }

  world
}

fn World.add(edit self, id: MemberId, actions: [Action]) {
  for action in actions {
    match action {
      :send(to, message) => @pending.push(:message(id, to, message))
      :set_timer(timer, _) => @pending.push(:timer(id, timer))
      :report(_) => {}
    }
  }
}

// Plays some steps, and shows `check` each input before it's taken.
fn play(patience: Patience?, seed: Int, check: fn(World, Pending)) {
  var world = World(patience), rng = random.new(seed)
  for _ in 0..150 {
    if world.pending.is_empty() { return }
    at = Size(rng.below(world.pending.size))
    next = copy world.pending[at]
    check(world, next)
    if next is :timer(_, _) or rng.below(3) > 0 { _ = world.pending.remove(at) }
    match next {
      :message(from, to, message) => world.add(to, world.members[to].receive(from, message))
      :timer(id, timer) => world.add(id, world.members[id].time_out(timer))
    }
  }
}

test "a timer that's foretold sends just that, and is set again" (seed: Int) {
  play(each(none, 20), seed, (world, next) => {
    :timer(id, timer) = next else return
    before = world.members[id]
    foretold = before.foretell_time_out(timer) else return
    var after = copy before
    actions = after.time_out(timer)
    again: Action = if timer is :resend {
      :set_timer(:resend, 6)
    } else {
      :set_timer(:patience(after.wait), 20)
    }

    expect actions == foretold + [again] and after == Member { ..before, wait: after.wait }
  })
}

test "a message that's foretold gets just that reply, and changes nothing" (seed: Int) {
  play(each(none, 20), seed, (world, next) => {
    :message(from, to, message) = next else return
    foretold = world.members[to].foretell_receive(from, message) else return
    var after = copy world.members[to]
    expect after.receive(from, message) == foretold and after == world.members[to]
  })
}

test "a vote that gains nothing changes neither its receiver nor its voter" (seed: Int) {
  play(20, seed, (world, next) => {
    :message(from, to, :vote(vote)) = next else return
    if not world.members[to].gains_nothing(world.members[from], vote.statement) { return }
    var receiver = copy world.members[to], voter = copy world.members[from]
    for action in receiver.receive(from, :vote(vote)) {
      expect action is :send(_, reply) and voter.receive(to, reply) == []
    }

    expect receiver == world.members[to] and voter == world.members[from]
  })
}

test "a trimmed vote does what a whole one does, but for the results that it leaves out" (
  seed: Int,
) {
  omitted = Size(each(0..=2))
  play(20, seed, (world, next) => {
    :message(from, to, :vote(vote)) = next else return
    var whole = copy world.members[to], abridged = copy world.members[to]
    expected = whole.receive(from, :vote(vote)).filter_map(action => {
      :send(voter, :catch_up(term, tallies)) = action else return action
      later = tallies.filter(tally => tally.entry.number > omitted)
      has_news = not later.is_empty() or term.number > vote.statement.term
      if has_news { Action.send(voter, :catch_up(term, later)) } else { none }
    })

    expect abridged.receive_trimmed(from, vote, omitted) == expected and abridged == whole
  })
}
