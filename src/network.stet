// The simulated network, which delays, reorders and loses messages. It never changes one, or
// misnames its sender.
import random
import ./message { Ticks }
import ./signing { MemberId }
import ./timetable { Timetable, Window }

pub data Delay { least: u32 = 1, most: u32 = 1 } where 1 <= least <= most

pub type Percent = Int where 0 <= it <= 100

// A cut loses all that two members send each other, and a loss takes a share of everyone's
// messages.
pub type Trouble = cut(MemberId, MemberId) | loss(Percent)

// The same for both directions.
fn link(a: MemberId, b: MemberId) -> (MemberId, MemberId) { (min(a, b), max(a, b)) }

pub data Outage { trouble: Trouble, window: Window }

// Its timetables' lines are positions in `outages`.
pub type Network {
  pub readonly delay: Delay,
  outages: List<Outage>,
  cuts: Map<(MemberId, MemberId), Timetable>,  // By link.
  losses: Timetable,
  total_losses: Timetable,
  rng: random.Rng,
}

pub fn Network.new(delay: Delay, outages: [Outage], seed: Int) -> Network {
  var by_link = Map<(MemberId, MemberId), List<Int>>(), losses = List<Int>()
  for line, outage in outages {
    match outage.trouble {
      :cut(a, b) => by_link.get_or_insert(link(a, b), []).push(line)
      :loss(_) => losses.push(line)
    }
  }

  windows = outages.map(outage => outage.window)
  Network {
    delay,
    outages: copy outages,
    cuts: Map.of_pairs(by_link.map((ends, lines) => (ends, Timetable(windows, lines)))),
    losses: Timetable(windows, losses),
    total_losses: Timetable(windows, losses.filter(line => outages[line].trouble is :loss(100))),
    rng: random.new(seed),
  }
}

fn Network.first_cut(self, from: MemberId, to: MemberId, now: Ticks) -> Int? {
  (try @cuts.get(link(from, to))).first(now)
}

// True if a message that's sent now is sure to be lost.
pub fn Network.separates(self, from: MemberId, to: MemberId, now: Ticks) -> Bool {
  @first_cut(from, to, now) is not none or @total_losses.first(now) is not none
}

// Returns when a message that's sent now will arrive, or none if it's lost. The outages get their
// chances in the script's order.
pub fn Network.arrival(edit self, from: MemberId, to: MemberId, now: Ticks) -> Ticks? {
  cut = @first_cut(from, to, now)
  var next_line = 0
  while @losses.first(now, next_line) is some(line) and line < (cut else @outages.size) {
    if @outages[line].trouble is :loss(percent) and @rng.below(100) < percent { return none }
    next_line = line + 1
  }

  if cut is not none { return none }
  now + @delay.least + @rng.below(Int(@delay.most) - @delay.least + 1)
}
