// Skipping has to keep a long idle stretch cheap, and to change nothing but the trace.
import ./helpers { Spell, Spells, fault_lines, members }

type Hitch = slow(u8) | crash | cut(other: u8) | outage
data Setback { hitch: Hitch, spell: Spell }
type Setbacks = List<Setback> where it.size <= 8

// The last member is slow too. Each unit of the times and of the slowness takes `stretch` ticks.
fn setback_lines(setbacks: [Setback], count: Int, stretch: Int, start: Int = 0) -> Text {
  var lines = "fault m{count - 1} slow {100 * stretch} until {400 * stretch}\n"
  for setback in setbacks {
    spell = Spell { ..setback.spell, from: max(setback.spell.from, u8(start)) }
    member = Int(spell.liar) % count
    trouble = match setback.hitch {
      :slow(units) => "fault m{member} slow {Int(units) * stretch}"
      :crash => "fault m{member} crash"
      :cut(other) => "cut m{member} m{(member + 1 + Int(other) % (count - 1)) % count}"
      :outage => "lose 100"
    }

    lines.add("{trouble} {spell.window(stretch)}\n")
  }

  lines
}

// An idle stretch is cheap.

// Runs a script to its end, and expects it never to work for long with nothing to report.
fn finishes_without_idling(text: Str, seed: Int = 1) -> Bool {
  var simulation = Simulation(script.parse(text), seed), messages_since_report = 0
  simulation.run(seen => {
    messages_since_report = if seen.deed is :reported(_) { 0 } else { messages_since_report + 1 }
    expect messages_since_report < 5000
  })

  simulation.is_finished()
}

// True if a run of one result finishes despite these lines. Finished or not, it mustn't idle.
fn finishes_without_idle_resends(lines: Str) -> Bool {
  finishes_without_idling("{members(4)}submit 0 a\n{lines}")
}

test finishes_without_idle_resends {
  "fault m3 crash until 4294967295"               => true
  "fault m3 crash\nsubmit 4294967295 b"           => true
  "cut m0 m3 until 4294967295"                    => true
  "cut m0 m3\nstop 4294967295"                    => false
  "lose 100 from 4 until 4294967295"              => true
  "fault m3 slow 4294967295\nsubmit 4294967295 b" => true
}

// The same with patience, so that members vote while they wait.
fn finishes_without_idle_votes(lines: Str) -> Bool {
  finishes_without_idle_resends("patience 20\n{lines}")
}

test finishes_without_idle_votes {
  "fault m0 crash until 4294967295\nfault m1 crash until 4294967295"        => true
  "fault m0 crash\nfault m1 crash\nstop 4294967295"                         => false
  "fault m0 crash\nsubmit 4294967295 b"                                     => true
  "fault m0 crash\ndelay 30 50\nlose 100 until 4294967295\nstop 4294967295" => false
  "fault m3 crash\nfault m0 slow 20 from 50\nstop 4294967295\nsubmit 4294967295 b" => false
  "cut m0 m3 until 4294967295\ncut m1 m3\ncut m2 m3"                        => true
}

test "the work doesn't grow with the length of faults, cuts or gaps between results" (
  count: MemberCount,
  faults: Spells,
  cuts: Spells,
  seed: Int,
) {
  stretch = 8_000_000  // The script's times then reach nearly to their limit.
  unlucky = some_followers(count, (count - 1) / 3, seed)
  var text = "{members(count)}delay 1 3\n{fault_lines(faults, unlucky, stretch)}"
  for cut in cuts {
    text.add("cut m0 m{unlucky[Int(cut.liar) % unlucky.size]} {cut.window(stretch)}\n")
  }

  for time in [0, 0, 30, 100, 260] { text.add("submit {time * stretch} x\n") }
  is_finished = finishes_without_idling(text, seed)
  expect is_finished or cuts.any(cut => cut.length is none)
}

test "the work in an idle stretch doesn't grow with how slow any member is" (
  setbacks: Setbacks,
  patience: u8?,
  most: MostDelay,
  seed: Int,
) {
  count = each(4, 7)
  stretch = 8_000_000

  // The chain has committed three results before anything befalls it, and the spares have none.
  var text = "{members(count)}delay 1 {most}\n{three_results}submit 4294967295 d\nstop 4294967295\n"
  if patience is some(ticks) { text.add("patience {Int(ticks) + 100}\n") }
  for spare in chain.quorum(Size(count))..count {
    text.add("fault m{spare} crash until {stretch}\n")
  }

  expect not finishes_without_idling(text + setback_lines(setbacks, count, stretch, start: 1), seed)
}

// Skipping changes nothing but the trace.

// The reports of a run, and what each member holds at its end.
fn history(text: Str, repeats: Size) -> (List<Observation>, List<Ledger>) {
  parsed = script.parse(text)
  var simulation = Simulation(parsed, 1), reports = List<Observation>()
  simulation.allowance.repeats = repeats
  simulation.run(seen => if seen.deed is :reported(_) { reports.push(seen) })
  (reports, List.filled_by(parsed.names.size, member => simulation.ledger(member)))
}

// Expects the same history from a run that plays only this many repeats in full as from one that
// plays them all. The script must leave nothing to chance, as a skipped turn draws no random
// numbers.
fn check_skipping(text: Str, repeats: Size = 0) {
  expect history(text, repeats) == history(text, repeats: 1_000_000)
}

test "skipping futile resends changes no report, and nothing that a member holds" (
  faults: Spells,
  outages: Spells,
  stop: u8?,
) {
  var text = "{members(4)}{steady_results}{fault_lines(faults, [3, 0, 1, 2])}"
  for outage in outages {
    trouble = ["cut m0 m3", "cut m0 m1", "cut m2 m0", "cut m1 m2", "lose 100"][outage.liar % 5]
    text.add("{trouble} {outage.window()}\n")
  }

  if stop is some(tick) { text.add("stop {2 * Int(tick)}") }
  check_skipping(text)
}

test "a member catches up on the same tick, whether or not resends are skipped" {
  outage = each("fault m3 crash", "cut m0 m3")
  head = each(
    "",
    "fault m0 slow 2 from 5",
    "fault m0 slow 20 from 30",
    "fault m0 crash from 20 until 31",
  )
  text = "{members(4)}submit 0 a\n{head}\n{outage} until {each(60..66)}\nstop {each(60..72)}"
  check_skipping(text)
}

test "skipping futile votes changes no report, and nothing that a member holds" (
  faults: Spells,
  outages: Spells,
  patience: u8,
  delay: MostDelay,
  stop: u8?,
) {
  var text = "{members(4)}delay {delay} {delay}\n{steady_results}"
    + fault_lines(faults, [3, 0, 1, 2], patience: patience % 30 + 1)
  for outage in outages {
    troubles = [
      "cut m0 m3", "cut m0 m1", "cut m2 m0", "cut m1 m2", "cut m1 m3", "cut m2 m3", "lose 100",
    ]
    text.add("{troubles[outage.liar % 7]} {outage.window()}\n")
  }

  if stop is some(tick) { text.add("stop {2 * Int(tick)}") }
  check_skipping(text)
}

test "a head is voted out on the same tick, whether or not votes are skipped" {
  outage = each("fault m3 crash", "cut m1 m3", "lose 100")
  others = each("", "fault m1 slow 9", "delay 9 9", "fault m2 crash from 1 until 11")
  text = "{members(4)}patience {each(1, 6, 25)}\nfault m0 crash\nsubmit 0 a\n{others}\n"
    + "{outage} until {each(100..106)}\nstop 300"
  check_skipping(text)
}

// The members are slow for long enough to be left with backlogs.
test "skipping what slow members repeat changes no report, and nothing that a member holds" (
  setbacks: Setbacks,
  patience: u8?,
  ticks: (u8, u8, u8),
  stop: u8,
) {
  var text =
    "{members(4)}submit 0 a\nstop {8 * Int(stop)}\n{setback_lines(setbacks, 4, stretch: 3)}"
  if patience is some(wait) { text.add("patience {wait % 30 + 3}\n") }
  for tick in [ticks.0, ticks.1, ticks.2] { text.add("submit {4 * Int(tick)} x\n") }
  check_skipping(text)
}

test "a slow spare's later confirmation does the work of the first, if the head misses that" {
  missed = each("fault m0 crash", "cut m0 m3", "fault m3 crash")
  text =
    "{members(4)}fault m3 crash until 20\nfault m3 slow 300 until 9000\nsubmit 0 a\nsubmit 0 b\n"
      + "{missed} from 310 until {each(400..406)}\nstop {each(400..412)}"
  check_skipping(text)
}

test "a vote and a catch-up that are held from the same tick keep their order" {
  text = """
    {members(4)}patience 12
    fault m1 slow 103 until 5340
    fault m2 slow 3854 from 6 until 7682
    fault m3 slow 3854 from 5 until 988
    fault m3 slow 103 from 5 until 6007
    submit 0 a
    submit 202 b
    stop 1400
    """
  check_skipping(text, repeats: each(0, 100))
}

// Nothing that has a chance is skipped.

test "a resend that has a chance is never skipped" {
  loss = "lose 99 from 4\nstop 4294967295"
  expect history("{members(4)}submit 0 a\n{loss}", repeats: 0).1[3].height == 1
}

test "a member that's down for good doesn't stop the resends to another" (seed: Int) {
  down = "{members(7)}fault m6 crash\nsubmit 0 a\n"
  expect outcome_of("{down}fault m5 crash until 9000").is_finished

  // Here the other member falls behind later, by chance.
  later = "lose 20 from 1\nstop 4294967295\n" + "submit 9000 b\n".repeat(5)
  expect outcome_of(down + later, seed).is_finished
}

test "every confirmation that a slow spare was holding when it crashed has its chance" (seed: Int) {
  // The 100,000 or so all leave as it recovers, and any later one is held for too long.
  text =
    "{members(4)}fault m3 slow 600000 until 4294967295\nfault m3 crash from 599000 until 2000000\n"
      + "lose 90 from 2000000 until 2000001\nsubmit 0 a\nsubmit 3000000 b\nstop 2500000"
  var simulation = Simulation(script.parse(text), seed), confirmations = 0
  simulation.allowance.repeats = 0
  simulation.run(
    seen => if seen.deed is :sent(0, :confirm(1), some(2_000_001)) and seen.tick > 999 {
      confirmations += 1
    }
  )

  expect confirmations >= 1
}
