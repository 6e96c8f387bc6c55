// These run scripts through the simulator, and look at what the members do and hold. The tests of
// stopping, skipping and trimming are beside their own code.
import random
import ./commits { Conflict }
import ./helpers { Spell, Spells, fault_lines, members }
import ./script

type MemberCount = Int where 4 <= it <= 13
type MostDelay = Int where 1 <= it <= 9

pub const three_results = "submit 0 a\nsubmit 0 b\nsubmit 30 c\n"

const steady_results = "submit 0 a\nsubmit 0 b\nsubmit 30 c\nsubmit 100 d\nsubmit 260 e\n"

pub data Outcome {
  is_finished: Bool,
  conflict: Conflict? = none,
  chains: List<Chain>,
  heights: List<Int>,
  texts: List<Text>,
}

pub fn outcome_of(text: Str, seed: Int = 1) -> Outcome {
  parsed = script.parse(text)
  var simulation = Simulation(parsed, seed), chains = List<Chain>()
  simulation.run(seen => if seen.deed is :reported(:rearranged(_, chain)) { chains.push(chain) })
  Outcome {
    is_finished: simulation.is_finished(),
    conflict: simulation.commits.conflict,
    chains,
    heights: List.filled_by(parsed.names.size, member => Int(simulation.ledger(member).height)),
    texts: simulation.commits.results.entry_list()
      .sorted_by(held => held.key)
      .map(held => held.value.text.value),
  }
}

// All that the members are seen to do in a run.
pub fn observations(text: Str, seed: Int = 1) -> List<Observation> {
  var simulation = Simulation(script.parse(text), seed), all_seen = List<Observation>()
  simulation.run(seen => all_seen.push(seen))
  all_seen
}

// The ticks at which the head rearranges the chain, for one result among four members.
fn rearrangement_ticks(faults: Str) -> List<Ticks> {
  var simulation = Simulation(script.parse("{members(4)}{faults}\nsubmit 0 a"), 1)
  var ticks = List<Ticks>()
  simulation.run(seen => if seen.deed is :reported(:rearranged(_, _)) { ticks.push(seen.tick) })
  expect simulation.is_finished()
  ticks
}

// Each chain after the first, as its members' numbers, with the spares last.
fn chains_with(faults: Str, count: Int = 4) -> Text {
  outcome = outcome_of("{members(count)}{faults}\n{three_results}")
  expect outcome.is_finished and outcome.texts == ["a", "b", "c"]
  outcome.chains.map(chain => (chain.active + chain.spares).map(id => "{id}").join("")).join(" ")
}

// The ticks at which the terms after the first begin.
pub fn term_ticks(text: Str, seed: Int = 1) -> List<Ticks> {
  observations(text, seed)
    .filter(seen => seen.deed is :reported(:entered(_, _)))
    .map(seen => seen.tick)
}

fn some_followers(count: Int, how_many: Int, seed: Int) -> List<Int> {
  var rng = random.new(seed)
  rng.sample(List.filled_by(count - 1, id => id + 1), Size(how_many))
}

// Up to a third of the members, less one. The first is the head, and the others head later terms.
fn some_heads(count: Int, seed: Int) -> List<Int> {
  if seed % 2 == 0 { return List.filled_by((count - 1) / 3, id => id) }
  [0] + some_followers(count, (count - 1) / 3 - 1, seed)
}

// README.md's figure.
fn enough_patience(count: Int, most: Int) -> Int {
  chain_length = 2 * count / 3 + 1
  (count * (count - chain_length + 1) + 2) * (chain_length - 1) * (2 * most + 1)
}

// Sound members, on a good network or a bad one.

test "with no faults, nobody is accused and everybody gets every result" (
  count: MemberCount,
  most: MostDelay,
  seed: Int,
) {
  least = each(1, most)
  outcome = outcome_of("{members(count)}delay {least} {most}\n{three_results}", seed)
  expect outcome == Outcome {
    is_finished: true,
    chains: [],
    heights: List.filled(count, 3),
    texts: ["a", "b", "c"],
  }
}

test "results are numbered in the order that they're submitted, and equal texts stay apart" {
  expect outcome_of("{members(4)}submit 9 c\nsubmit 1 a\nsubmit 1 a\nsubmit 1 b").texts
    == ["a", "a", "b", "c"]
}

test "everybody catches up after a spell of loss" (
  count: MemberCount,
  percent: network.Percent,
  seed: Int,
) {
  outcome = outcome_of("{members(count)}delay 1 3\nlose {percent} until 400\n{three_results}", seed)
  expect outcome.is_finished and outcome.texts == ["a", "b", "c"]
}

test "the chain goes around a link that stays cut" {
  outcome = outcome_of("{members(4)}cut m1 m2\n{three_results}")
  expect outcome.is_finished and outcome.chains.map(chain => chain.active) == [[0, 3, 1]]
}

test "a member that is cut off from the head stays behind, and the run isn't finished" {
  outcome = outcome_of("{members(4)}cut m0 m3\n{three_results}")
  expect not outcome.is_finished and outcome.heights == [3, 3, 3, 0]
}

// What each fault does.

fn among_four(faults: Str) -> Text { chains_with(faults) }

test among_four {
  "fault m1 crash"                => "0321"
  "fault m2 drop"                 => "0312"
  "fault m3 crash"                => ""
  "fault m2 withhold"             => "0312"
  "fault m1 renumber"             => "0321"
  "fault m1 slow 1"               => "0321"  // It delays the result and the answer, which uses up the head's slack.
  "fault m3 slow 50"              => ""
  "fault m2 slow 2"               => "0312"
  "fault m1 blame"                => "0312"
  "fault m2 blame"                => ""
  "fault m1 blame\nfault m1 drop" => "0312 0231"
  "fault m1 frame m3"             => ""
  "fault m2 frame m3"             => ""
  "fault m1 frame m0"             => ""
  "fault m1 frame m2"             => "0312"
  "fault m0 crash until 30"       => ""
}

test "of all the members that wait, only the one next to the fault accuses" {
  expect chains_with("fault m3 drop", 7) == "0514263"
}

test "a crashed member misses its messages, but its timers wait for it" {
  expect rearrangement_ticks("fault m1 crash until 2") == [6]
  expect rearrangement_ticks("fault m1 drop\nfault m0 crash from 1 until 50") == [50]
}

test "a member that comes back from a crash catches up" {
  expect outcome_of("{members(4)}fault m1 crash until 5000\n{three_results}").heights
    == [3, 3, 3, 3]
}

test "two crashes among four leave too few to commit" {
  outcome = outcome_of("{members(4)}fault m1 crash\nfault m3 crash\n{three_results}")
  expect not outcome.is_finished and outcome.texts == []
}

test "what a slow member is holding when it crashes waits until it recovers" {
  // m1 gets the result at tick 1, and holds it until tick 3. The tail commits a tick after it's
  // sent.
  holding = "{members(4)}fault m1 slow 2\nfault m3 crash\nsubmit 0 a\n"
  expect outcome_of("{holding}fault m1 crash from 2").texts == []
  expect outcome_of("{holding}fault m1 crash from 2 until 5\nstop 5").texts == []
  expect outcome_of("{holding}fault m1 crash from 2 until 5\nstop 6").texts == ["a"]
  expect outcome_of("{holding}fault m1 crash from 2 until 3\nstop 4").texts == ["a"]
  expect outcome_of("{holding}fault m1 crash from 4\nstop 4").texts == ["a"]
}

test "slow faults add up" {
  // The tail would commit at tick 2.
  slow = "{members(4)}fault m1 slow 1\nfault m1 slow 1\nsubmit 0 a\n"
  expect outcome_of("{slow}stop 3").texts == [] and outcome_of("{slow}stop 4").texts == ["a"]
}

test "a faulty head holds results up, but commits none twice" {
  trick = each("crash", "drop", "blame", "renumber")
  outcome = outcome_of("{members(4)}fault m0 {trick} from 4\n{three_results}")
  expect not outcome.is_finished
  expect outcome.texts == if trick is "crash" | "drop" { ["a"] } else { ["a", "b"] }
}

test "scripting a fault twice changes nothing, unless it's a slowness" (spells: Spells, seed: Int) {
  liars = [each(0..4)]
  once = "{members(4)}delay 1 3\n{steady_results}{fault_lines(spells, liars)}"
  again = fault_lines(spells.filter(spell => spell.kind is not :slow), liars)
  expect observations(once + again, seed) == observations(once, seed)
}

test "a member that renumbers in two spells at once still uses the next number" {
  faults = "fault m0 renumber until 10\nfault m0 renumber from 5\n"
  numbers = observations("{members(4)}{faults}submit 7 a").filter_map(seen => {
    if seen.deed is :reported(:committed(tally)) { tally.entry.number } else { none }
  })

  expect numbers == [2]
}

test "only the endorsements that a member gives while it renumbers are missing from its accusations" {
  // m1 endorses the result at tick 1, and accuses m2 at tick 4.
  silent = "fault m2 withhold until 3\nfault m1 renumber"
  expect rearrangement_ticks("{silent} from 1 until 5")[0] == 6
  expect rearrangement_ticks("{silent} from 2 until 5")[0] == 5
  expect rearrangement_ticks("{silent} from 1 until 4")[0] == 5

  // Here it relays m3's accusation, with an endorsement that it gave before the fault.
  expect chains_with("fault m4 drop\nfault m1 renumber from 2 until 10", 7) == "0512364"
}

test "a tail that renumbers still learns of the chain, and endorses again afterward" {
  text = "{members(4)}fault m1 crash\nfault m2 renumber until 9\nsubmit 0 a\n"
  var simulation = Simulation(script.parse("{text}stop 8"), 1)
  simulation.run(_ => {})
  expect simulation.commits.results.is_empty() and simulation.members[2].chain().epoch.step == 2
  expect outcome_of(text).is_finished
}

fn endorsements_shown(deed: Deed) -> List<Endorsement> {
  match deed {
    :reported(:committed(tally)) => tally.endorsements()
    :reported(_) => []
    :sent(_, message, _) => match message {
      :pass(parcel) | :follow(parcel) => parcel.endorsements
      :acknowledge(endorsements, _) | :accuse(_, endorsements) => endorsements
      :catch_up(_, tallies) => tallies.flat_map(tally => tally.endorsements())
      :confirm(_) | :vote(_) => []
    }
  }
}

test "a member that always renumbers never endorses a result under its place in the order" (
  spells: Spells,
  liar: u8,
  patience: u8?,
  seed: Int,
) {
  count = each(4, 7)
  renumberer = MemberId(liar) % count
  everyone = List.filled_by(count, id => id)
  faults = fault_lines(spells, everyone, patience: patience.map(ticks => ticks % 40 + 1))
  text = "{members(count)}delay 1 3\nfault m{renumberer} renumber\n{faults}{steady_results}"
  var simulation = Simulation(script.parse(text), seed), shown = List<Endorsement>()
  simulation.run(seen => shown.append(endorsements_shown(seen.deed)))
  for member in simulation.members {
    for _, tally in member.ledger().committed { shown.append(tally.endorsements()) }
  }

  for signed in shown.filter(signed => signed.signer == renumberer) {
    expect signed.statement.number != signed.statement.result.serial + 1
  }
}

// Results get through, and ledgers agree.

test "whatever one liar does, it takes at most two rearrangements" (
  count: MemberCount,
  most: MostDelay,
  spells: Spells,
  seed: Int,
) {
  faults = fault_lines(spells, some_followers(count, 1, seed))
  outcome = outcome_of("{members(count)}delay 1 {most}\n{faults}{steady_results}", seed)
  expect outcome.is_finished and outcome.texts == ["a", "b", "c", "d", "e"]
  expect outcome.chains.size <= 2
}

test "every result gets through while fewer than a third are faulty" (
  count: MemberCount,
  most: MostDelay,
  spells: Spells,
  percent: network.Percent,
  seed: Int,
) {
  faults = fault_lines(spells, some_followers(count, (count - 1) / 3, seed))
  loss = "lose {percent} until 200\n"
  outcome = outcome_of("{members(count)}delay 1 {most}\n{loss}{faults}{steady_results}", seed)
  expect outcome.is_finished and outcome.texts == ["a", "b", "c", "d", "e"]
}

test "liars that take turns to spoil every chain can't hold a result up" {
  count = each(7, 10, 13)
  liars = some_followers(count, (count - 1) / 3, each(0..12))
  faults = liars.map(id => "fault m{id} blame\nfault m{id} drop\n").join("")
  outcome = outcome_of("{members(count)}{faults}{three_results}")
  expect outcome.is_finished and outcome.texts == ["a", "b", "c"]
}

test "ledgers agree while at most a third are faulty, even if the head is one" (
  count: MemberCount,
  spells: Spells,
  seed: Int,
) {
  faults = fault_lines(spells, some_followers(count, count / 3 - 1, seed) + [0])
  outcome = outcome_of("{members(count)}delay 1 3\n{faults}{steady_results}", seed)
  expect outcome.conflict is none and "abcde".starts_with(outcome.texts.join(""))
}

test "with any number of faulty members, the run ends, and any disagreement is reported" (
  spells: Spells,
  seed: Int,
) {
  count = each(4, 7)
  faults = fault_lines(spells, List.filled_by(count, id => id))
  var simulation =
    Simulation(script.parse("{members(count)}delay 1 3\n{faults}{steady_results}"), seed)
  simulation.run(_ => {})

  var held = List<Entry>()
  for member in 0..count {
    for _, tally in simulation.ledger(member).committed { held.push(tally.entry) }
  }

  agree = held.all(a => held.all(b => (a.number == b.number) == (a.result == b.result)))
  expect agree == (simulation.commits.conflict is none)
}

test "a run ends at the first conflict" {
  faults = "fault m0 renumber until 1\nfault m1 blame\n"
  var simulation = Simulation(script.parse("{members(4)}{faults}submit 0 a\nsubmit 99 b"), 1)
  var last_tick = 0, last_commit_tick = 0, commits = 0
  simulation.run(seen => {
    last_tick = seen.tick
    if seen.deed is :reported(:committed(_)) {
      (commits, last_commit_tick) = (commits + 1, seen.tick)
    }
  })

  expect simulation.commits.conflict is not none and commits == 2 and last_tick == last_commit_tick
}

// Votes and terms.

test "with patience, a result that's passed under another number doesn't commit" {
  renumbering = "{members(4)}fault m0 renumber until 1\nsubmit 0 a\n"
  expect outcome_of(renumbering).heights == [0, 0, 0, 0]
  expect outcome_of("{renumbering}patience 50\nstop 5").texts == []
  expect outcome_of("{renumbering}patience 50").heights == [1, 1, 1, 1]
}

test "a mutineer that was crashed votes when it's handed the result, on recovering" {
  mutineers = "fault m1 mutiny\nfault m2 mutiny\nfault m3 crash until 9\nfault m3 mutiny"
  text = "{members(4)}patience 50\nsubmit 0 a\n{mutineers}"
  expect term_ticks("{text} from 9") == [10] and term_ticks("{text} until 9") == []
}

test "withhold and frame do nothing while their member is the head" {
  // m0 comes back as a head, and passes m1 a result after m1 has replaced it.
  text = "{members(4)}patience 20\nfault m0 crash until 27\nsubmit 0 a\nsubmit 40 b\n"
  trick = each("withhold", "frame m2", "frame m3")
  expect observations("{text}fault m1 {trick} until 1000") == observations(text)
}

test "a member blames as a head while it's the head, and as a follower afterward" {
  text = "{members(4)}patience 20\nsubmit 0 a\n"
  accusers = observations("{text}fault m0 crash\nfault m1 blame").filter_map(seen => {
    if seen.deed is :reported(:rearranged(made, _)) { (seen.tick, made.signer) } else { none }
  })

  expect accusers[0] == (22, 1)

  // In term 2, m0 is drawn in when m2 stops, and accuses its successor at once.
  later = "fault m0 crash until 30\nfault m0 blame from 50\nfault m2 drop from 50\nsubmit 50 b"
  expect observations(text + later).any(seen => {
    seen.tick == 57 and seen.member == 0 and seen.deed is :sent(1, :accuse(_, _), _)
  })
}

test "with enough patience, every result gets through in order, though the head is faulty" (
  count: MemberCount,
  most: MostDelay,
  spells: Spells,
  percent: network.Percent,
  seed: Int,
) {
  faults = fault_lines(spells, some_heads(count, seed), patience: enough_patience(count, most))
  loss = "lose {percent} until 200\n"
  outcome = outcome_of("{members(count)}delay 1 {most}\n{loss}{faults}{steady_results}", seed)
  expect outcome.is_finished and outcome.texts == ["a", "b", "c", "d", "e"]
}

test "with enough patience, a sound head on a timely network is never voted out" (
  count: MemberCount,
  most: MostDelay,
  spells: Spells,
  seed: Int,
) {
  liars = some_followers(count, (count - 1) / 3, seed)
  faults = fault_lines(spells, liars, patience: enough_patience(count, most))
  expect term_ticks("{members(count)}delay 1 {most}\n{faults}{steady_results}", seed) == []
}

test "whatever the faults, a term takes a quorum's votes, and each result keeps its number" (
  spells: Spells,
  patience: u8,
  percent: u8,
  seed: Int,
) {
  count = each(4, 7)
  faults = fault_lines(spells, List.filled_by(count, id => id), patience: patience % 40 + 1)
  text = "{members(count)}delay 1 3\nlose {percent % 50} until 200\n{faults}{steady_results}"
  var simulation = Simulation(script.parse(text), seed), term = 1
  var voters = Map<Ballot, Set<MemberId>>()
  simulation.run(seen => {
    if seen.deed is :sent(_, :vote(vote), _) {
      voters.get_or_insert(vote.statement, Set()).add(seen.member)
    }

    if seen.deed is :reported(:entered(begun, _)) {
      poll = begun.poll else panic("a term has begun with no votes")
      expect poll.ballot.term == term and begun.number == term + 1
      expect 3 * poll.votes.size > 2 * count
        and voters[poll.ballot].has_all(Set.of(poll.votes.keys()))
      term += 1
    }
  })

  expect simulation.commits.conflict is none
  for member in simulation.members {
    expect member.term.number <= term
    for number, tally in member.ledger().committed {
      expect tally.entry.result.text.value == ["a", "b", "c", "d", "e"][number - 1]
    }
  }
}

test "a finished run doesn't wait for a faulty spare, but does for a head that keeps rearranging" {
  text = "{members(4)}patience 50\nsubmit 0 a\n"
  expect outcome_of("{text}cut m0 m3\nfault m3 drop").heights == [1, 1, 1, 0]
  blamed = outcome_of("{text}fault m0 blame")
  expect blamed.heights == [1, 1, 1, 1] and blamed.chains.size <= 52
}

// Strikes.

type SmallLimit = Int where 1 <= it <= 4

// A loss benches m5 and m6. Then m1 and m2 crash, and the chain can't do without both m5 and m6.
pub fn with_sound_members_benched(limit: Int) -> Text {
  recovery = 3 * limit * 12  // m1, m5 and m6 are put out in turn, every 12 ticks.
  later = recovery + 100
  "{members(7)}strikes {limit}\nlose 100 until {recovery}\nsubmit 0 a\nsubmit {later} b\n"
    + "fault m1 crash from {later}\nfault m2 crash from {later}\n"
}

// Follows a sound head's messages, and expects each chain to draw in the spare that the rules for
// strikes call for. It shares no code with the head. Returns how often that wasn't the first spare.
fn check_strikes(text: Str, limit: Int, seed: Int) -> Int {
  parsed = script.parse("{text}strikes {limit}")
  var simulation = Simulation(parsed, seed), strikes = Map<MemberId, Int>(), passed_over = 0
  var chain = Chain(parsed.names.size), under_way: Int? = none
  simulation.run(seen => {
    // A second result goes down a chain only when that chain has acknowledged the first.
    if seen.member == 0 and seen.deed is :sent(_, :pass(parcel), _) {
      if under_way is not none { strikes.retain((member, _) => not chain.active.has(member)) }
      under_way = parcel.entry.number
    }

    if seen.deed is :reported(:rearranged(accusation, next)) {
      others = chain.spares.filter(spare => (strikes.get(spare) else 0) < limit)
      drawn = if others.is_empty() { chain.spares[0] } else { others[0] }
      accused = accusation.statement.accused
      expect next.active[1] == drawn
      expect next.spares == chain.spares.filter(spare => spare != drawn) + [accused]
      if drawn != chain.spares[0] { passed_over += 1 }
      strikes.increment(accused)
      (chain, under_way) = (next, none)
    }
  })

  expect simulation.is_finished()
  passed_over
}

test "strikes follow their rules, and every result gets through while fewer than a third are faulty" (
  count: MemberCount,
  limit: SmallLimit,
  spells: Spells,
  percent: u8,
  seed: Int,
) {
  faults = fault_lines(spells, some_followers(count, (count - 1) / 3, seed), stretch: 4)
  network = "delay 1 2\nlose {percent % 20} until 1000\n"
  _ = check_strikes(members(count) + network + faults + "submit 0 x\n".repeat(20), limit, seed)
}

test "on a lossy network, a dead member is put out just until it's benched" {
  text = "{members(7)}lose 1\nfault m3 crash\n" + "submit 0 x\n".repeat(300)
  seed = each(1..=3)
  expect check_strikes(text, 3, seed) > 0
  put_out = outcome_of("{text}strikes 3", seed).chains.count(chain => chain.spares.last() == 3)
  expect put_out == 3
}

test "strikes change nothing with one spare, or if nobody gets that many" (
  spells: Spells,
  patience: u8?,
  seed: Int,
) {
  (count, limit) = each((4, 1), (7, 4294967295))
  liars = List.filled_by(count, id => id)
  faults = fault_lines(spells, liars, patience: patience.map(ticks => ticks % 40 + 1))
  text = "{members(count)}delay 1 3\nlose 10 until 200\n{faults}{steady_results}"
  expect observations("{text}strikes {limit}", seed) == observations(text, seed)
}

test "with strikes and enough patience, every result gets through, though the head is faulty" (
  count: MemberCount,
  limit: SmallLimit,
  spells: Spells,
  percent: network.Percent,
  seed: Int,
) {
  faults = fault_lines(spells, some_heads(count, seed), patience: enough_patience(count, 1))
  text = "{members(count)}strikes {limit}\nlose {percent} until 200\n{faults}{steady_results}"
  outcome = outcome_of(text, seed)
  expect outcome.is_finished and outcome.texts == ["a", "b", "c", "d", "e"]
}

test "a later term's head counts strikes too" {
  var text = "{members(7)}patience 90\nstrikes 2\nfault m0 crash until 150\nfault m2 crash\n"
  for tick in [0, 200, 300, 400, 500] {
    text.add("submit {tick} x\nlose 100 from {tick} until {tick + 1}\n")
  }

  chains = outcome_of(text).chains
  expect chains.all(chain => chain.epoch.term == 2)
  expect chains.map(chain => chain.active[1]) == [6, 0, 2, 6, 0, 6]
}

// README.md's figure for strikes.
test "a sound head that the bench holds up isn't voted out, given more patience for that" {
  limit = each(1, 20, 200)
  patience = enough_patience(7, 1) + 7 * limit * 12
  outcome = outcome_of("{with_sound_members_benched(limit)}patience {patience}")
  expect outcome.is_finished and outcome.chains.all(chain => chain.epoch.term == 1)
  expect outcome.chains.size > 5 * limit - 2
}
