// The simulated network, which delays, reorders and loses messages. It never changes one, or
// misnames its sender.
import random
import ./message { Ticks }
import ./signing { MemberId }

// The ticks from `from` up to, but not including, `until`. With no `until`, it never ends.
pub data Window { from: u32 = 0, until: u32? = none }

pub fn Window.has(self, tick: Ticks) -> Bool {
  @from <= tick and not (@until is some(until) and until <= tick)
}

pub fn Window.last_change(self) -> Ticks { @until else @from }

// The first tick after `now` at which the window opens or closes.
pub fn Window.next_change(self, now: Ticks) -> Ticks? {
  if now < @from { return Int(@from) }
  if @until is some(until) and now < until { Int(until) } else { none }
}

pub data Delay { least: u32 = 1, most: u32 = 1 } where 1 <= least <= most

pub type Percent = Int where 0 <= it <= 100

// A cut loses all that two members send each other, and a loss takes a share of everyone's
// messages.
pub type Trouble = cut(MemberId, MemberId) | loss(Percent)

// True if it loses every message between these two.
fn Trouble.separates(self, from: MemberId, to: MemberId) -> Bool {
  match self {
    :cut(a, b) => (a, b) == (from, to) or (a, b) == (to, from)
    :loss(percent) => percent == 100
  }
}

pub data Outage { trouble: Trouble, window: Window }

pub type Network { delay: Delay, outages: List<Outage>, rng: random.Rng }

pub fn Network.new(delay: Delay, outages: [Outage], seed: Int) -> Network {
  Network { delay, outages: copy outages, rng: random.new(seed) }
}

// True if a message that's sent now is sure to be lost.
pub fn Network.separates(self, from: MemberId, to: MemberId, now: Ticks) -> Bool {
  @outages.any(outage => outage.window.has(now) and outage.trouble.separates(from, to))
}

// Returns when a message that's sent now will arrive, or none if it's lost.
pub fn Network.arrival(edit self, from: MemberId, to: MemberId, now: Ticks) -> Ticks? {
  for outage in @outages {
    is_lost = outage.window.has(now) and match outage.trouble {
      :cut(_, _) => outage.trouble.separates(from, to)
      :loss(percent) => @rng.below(100) < percent
    }

    if is_lost { return none }
  }

  now + @delay.least + @rng.below(Int(@delay.most) - @delay.least + 1)
}

test "every delay in the range occurs, and no other" {
  var network = Network(Delay { least: 2, most: 4 }, [], 1), arrivals = Set<Ticks?>()
  for _ in 0..100 { arrivals.add(network.arrival(0, 1, 10)) }
  expect arrivals.size == 3 and arrivals.has(12) and arrivals.has(13) and arrivals.has(14)
}

test "a cut stops both directions of one link, for its window" {
  cut = Outage { trouble: :cut(1, 2), window: Window { from: 5, until: 8 } }
  var network = Network(Delay {}, [cut], 1)
  expect network.arrival(1, 2, 5) is none and network.arrival(2, 1, 7) is none
  expect network.arrival(1, 2, 4) == 5 and network.arrival(1, 2, 8) == 9
  expect network.arrival(1, 3, 5) == 6
}

test "a loss takes about its share" {
  (percent, least, most) = each((0, 0, 0), (30, 250, 350), (100, 1000, 1000))
  var network = Network(Delay {}, [Outage { trouble: :loss(percent), window: Window {} }], 1)
  var lost = 0
  for _ in 0..1000 {
    if network.arrival(0, 1, 0) is none { lost += 1 }
  }

  expect least <= lost <= most
}
