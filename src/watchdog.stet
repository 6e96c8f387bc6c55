// The members never give up, so the simulator has to. These rules say when a run stops.
import ./answer { MaxDelay }
import ./chain { Chain }
import ./member { Patience }
import ./message { Event, Ticks }
import ./script { Script }

// When a head last passed over a benched spare, and how many rearrangements there have been since.
data PassingOver { tick: Ticks, rearrangements: Int = 0 }

pub type Watchdog {
  stop: u32?,
  patience: Patience?,
  max_delay: MaxDelay,
  member_count: Size,
  timeout: Ticks,  // The head's.
  holdup: Int,     // The most rearrangements that liars can hold up one result for.
  // When a member last committed a result or a term last began, or when the script makes its last
  // change if that's later.
  quiet_since: Ticks,
  quiet_rearrangements: Int = 0,
  quiet_terms: Int = 0,  // Since the last commit.
  passed_over: PassingOver? = none,
}

// All of a run's chains have as many members and spares as this one.
pub fn Watchdog.new(script: Script, chain: Chain, max_delay: MaxDelay) -> Watchdog {
  Watchdog {
    stop: script.stop,
    patience: script.patience,
    max_delay,
    member_count: chain.member_count(),
    timeout: answer.head_timeout(chain, max_delay),
    holdup: chain.member_count() * (chain.spares.size + 1),
    quiet_since: script.last_change(),
  }
}

// Counts what a member reports, news or not. `latest` is the latest term's last chain before that.
pub fn Watchdog.watch(edit self, now: Ticks, latest: Chain, event: Event) {
  match event {
    :committed(_) => if now >= @quiet_since {
      (@quiet_since, @quiet_rearrangements, @quiet_terms) = (now, 0, 0)
    }
    :rearranged(_, chain) => {
      if now > @quiet_since { @quiet_rearrangements += 1 }
      if chain.epoch.term == latest.epoch.term and chain.active[1] != latest.spares[0] {
        @passed_over = PassingOver { tick: now }
      } else if edit @passed_over is some(last) {
        last.rearrangements += 1
      }
    }
    :entered(_, first) => if first.epoch.term > latest.epoch.term and now > @quiet_since {
      (@quiet_since, @quiet_rearrangements, @quiet_terms) = (now, 0, @quiet_terms + 1)
    }
    :dismissed(_, _) => {}
  }
}

// With no `stop` line, a run waits for twice the longest holdup, or as long as that would take.
pub fn Watchdog.should_stop(self, now: Ticks) -> Bool {
  if @stop is some(stop) { return now > stop }
  limit = 2 * @holdup
  quiet = now - @quiet_since
  is_stuck = @quiet_rearrangements >= limit or quiet / @timeout > limit
  patience = @patience else return is_stuck and not @has_just_passed_over(now)

  // Each member has had two terms, or could have.
  terms = 2 * @member_count
  @quiet_terms >= terms or (is_stuck and quiet / (Int(patience) + @max_delay) > terms)
}

// Liars can hold a result up for longer while a sound member is benched, until they're benched too.
// So their time counts from when the spares last missed a turn. With patience, a new term ends
// that.
fn Watchdog.has_just_passed_over(self, now: Ticks) -> Bool {
  @passed_over is some(last)
    and last.rearrangements < @holdup
    and (now - last.tick) / @timeout <= @holdup
}
