// The members never give up, so the simulator has to. These rules say when a run stops.
import ./answer { MaxDelay }
import ./chain { Chain }
import ./member { Patience }
import ./message { Event, Ticks }
import ./script { Script }

// When a head last passed over a benched spare, and how many rearrangements there have been since.
data PassingOver { tick: Ticks, rearrangements: Int = 0 }

pub type Watchdog {
  stop: u32?,
  patience: Patience?,
  max_delay: MaxDelay,
  // When a member last committed a result or a term last began, or when the script makes its last
  // change if that's later.
  quiet_since: Ticks,
  quiet_rearrangements: Int = 0,
  quiet_terms: Int = 0,  // Since the last commit.
  passed_over: PassingOver? = none,
}

pub fn Watchdog.new(script: Script, max_delay: MaxDelay) -> Watchdog {
  Watchdog {
    stop: script.stop,
    patience: script.patience,
    max_delay,
    quiet_since: script.last_change(),
  }
}

// Counts what a member reports, news or not. `latest` is the latest term's last chain before that.
pub fn Watchdog.watch(edit self, now: Ticks, latest: Chain, event: Event) {
  match event {
    :committed(_) => if now >= @quiet_since {
      (@quiet_since, @quiet_rearrangements, @quiet_terms) = (now, 0, 0)
    }
    :rearranged(_, chain) => {
      if now > @quiet_since { @quiet_rearrangements += 1 }
      if chain.epoch.term == latest.epoch.term and chain.active[1] != latest.spares[0] {
        @passed_over = PassingOver { tick: now }
      } else if edit @passed_over is some(last) {
        last.rearrangements += 1
      }
    }
    :entered(_, first) => if first.epoch.term > latest.epoch.term and now > @quiet_since {
      (@quiet_since, @quiet_rearrangements, @quiet_terms) = (now, 0, @quiet_terms + 1)
    }
    :dismissed(_, _) => {}
  }
}

// Liars can hold up one result for at most members * (spares + 1) rearrangements. With no `stop`
// line, a run waits for twice that many, or as long as they'd take.
pub fn Watchdog.should_stop(self, now: Ticks, chain: Chain) -> Bool {
  if @stop is some(stop) { return now > stop }
  holdup = chain.member_count() * (chain.spares.size + 1)
  limit = 2 * holdup
  timeout = answer.head_timeout(chain, @max_delay)
  quiet = now - @quiet_since
  is_stuck = @quiet_rearrangements >= limit or quiet / timeout > limit
  patience = @patience else return is_stuck and not @has_passed_over_within(holdup, timeout, now)

  // Each member has had two terms, or could have.
  terms = 2 * chain.member_count()
  @quiet_terms >= terms or (is_stuck and quiet / (Int(patience) + @max_delay) > terms)
}

// Liars can hold a result up for longer while a sound member is benched, until they're benched too.
// So their time counts from when the spares last missed a turn. With patience, a new term ends
// that.
fn Watchdog.has_passed_over_within(self, turns: Int, timeout: Ticks, now: Ticks) -> Bool {
  @passed_over is some(last)
    and last.rearrangements < turns
    and (now - last.tick) / timeout <= turns
}
