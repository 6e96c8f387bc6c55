// Reads the output of generated scripts, and checks it against the rules and the members' ledgers.
// The reader is written from README.md, and shares no code with the program.
import server/scenarios
import ../helpers { Spells, fault_lines, members }
import ../main { run_script }
import ../script
import ../signing { MemberId }
import ../simulation { Simulation }

// What a reader can work out from the printed lines alone.
data Reading {
  names: List<Text>,
  chains: List<PrintedChain> = [],  // The latest of each term.
  rearrangements: Int = 0,
  commits: List<PrintedCommit> = [],
}

data PrintedChain { step: Int = 1, active: List<Text>, spares: List<Text> }

data PrintedCommit { member: Text, number: Int, endorsers: List<Text> }

fn names_in(text: Str) -> List<Text> { text.words().map(word => copy word) }

fn Reading.chain(self, term: Int) -> Text {
  chain = @chains[term - 1]
  label = if term == 1 { "{chain.step}" } else { "{term}.{chain.step}" }
  "chain {label} is {chain.active.join(" ")} | {chain.spares.join(" ")}"
}

fn Reading.begin_term(edit self) {
  head = @chains.size % @names.size
  turned = @names[head..] + @names[..head]
  length = 2 * turned.size / 3 + 1
  @chains.push(PrintedChain { active: turned[..length], spares: turned[length..] })
}

fn PrintedChain.rearrange(edit self, accuser: Str, accused: Str) {
  at = @active.find_where(name => name == accuser) else panic("a spare has accused")
  expect @active[at + 1] == accused
  @spares.push(@active.remove(at + 1))
  if at > 0 { @active.push(@active.remove(at)) }
  @active.insert(1, @spares.remove(0))
  @step += 1
}

// Follows a run's lines, and expects each to keep the spec's rules.
fn read_events(text: Str, count: Int) -> Reading {
  var reading = Reading { names: names_in(members(count).trim_prefix("members")) }
  reading.begin_term()
  lines = text.lines()
  expect lines[0] == "tick 0: {reading.chain(1)}"
  for line in lines[1..] {
    if line.cut_text(" vote out ") is (before, some(rest)) {
      voters = names_in(before)[2..]
      expect 3 * voters.size > 2 * count
        and voters == reading.names.filter(name => voters.has(name))
      expect rest.starts_with("{reading.chains[reading.chains.size - 1].active[0]} over #")
      reading.begin_term()
      expect rest.ends_with(", so {reading.chain(reading.chains.size)}")
      continue
    }

    match line.words().list()[2..] {
      [accuser, "accuses", accused, "over", _, "so", "chain", label, ..] => {
        term = if label.has('.') { label.cut('.').0.to_int() else panic("no term") } else { 1 }
        reading.chains[term - 1].rearrange(accuser, accused)
        reading.rearrangements += 1
        expect line.ends_with(", so {reading.chain(term)}")
      }
      [member, "commits", number, "endorsed", "by", ..] => {
        endorsers = names_in(line.cut_text("endorsed by").1 else "")
        expect 3 * Set.of(endorsers).size > 2 * count
        reading.commits.push(PrintedCommit {
          member,
          number: number.trim_chars(ascii_set("#,")).to_int() else panic("no number"),
          endorsers,
        })
      }
      else => expect line.contains("dismisses it")
    }
  }

  reading
}

type MemberCount = Int where 4 <= it <= 8

// Runs a script of three results, and checks what's printed against the rules and the ledgers.
fn check_printed(count: Int, lines: Str, seed: Int) {
  input = members(count) + lines + "submit 0 a\nsubmit 0 b\nsubmit 90 c\n"
  parsed = script.parse(input)
  var simulation = Simulation(parsed, seed)
  simulation.run(_ => {})

  ran = run_script(input, args: "--seed {seed}")
  [events, listed, roles, verdict] =
    ran.stdout.split_text("\n\n").list() else panic("a report has four parts")
  reading = read_events(events, count)
  last = reading.chains[reading.chains.size - 1]
  expect (reading.chains.size, last.step)
    == (simulation.chain.epoch.term, simulation.chain.epoch.step)

  // Each printed commit is in that member's ledger, with those endorsements.
  for commit in reading.commits {
    member = commit.member.trim_prefix("m").to_int() else panic("no such member")
    tally = simulation.ledger(MemberId(member)).committed[commit.number]
    expect commit.endorsers == tally.endorsements().map(signed => "m{signed.signer}")
  }

  var held = Set<(Int, Text)>(), expected_roles = "Members", is_everywhere = true
  for at, name in last.active + last.spares {
    member = name.trim_prefix("m").to_int() else panic("no such member")
    committed = simulation.ledger(MemberId(member)).committed
    for number, tally in committed { held.add((number, tally.entry.result.text.value)) }
    tail_at = last.active.size - 1
    role = if at == 0 {
      "head"
    } else if at < tail_at {
      "middle"
    } else if at == tail_at {
      "tail"
    } else {
      "spare"
    }

    expected_roles.add("\n  {name}: {role}, holds {committed.size} of 3")
    is_excused = parsed.faults.any(fault => fault.member == member and fault.window.until is none)
    if not is_excused and not [1, 2, 3].all(number => committed.has(number)) {
      is_everywhere = false
    }
  }

  expect roles == expected_roles
  results = held.keys().sorted()
  if results.any(a => results.any(b => (a.0 == b.0) != (a.1 == b.1))) {
    expect ran.exit_code == 4 and verdict.starts_with("Conflict")
    return
  }

  // Whatever any member holds is printed once as it commits, and once in the list.
  expect reading.commits.map(commit => commit.number).sorted()
    == results.map(held_result => held_result.0)
  expect listed.lines()[1..].join("\n")
    == if results.is_empty() {
      "  none"
    } else {
      results.map(((number, text)) => "  #{number} {text}").join("\n")
    }

  is_done = is_everywhere and results.map(held_result => held_result.0) == [1, 2, 3]
  expect ran.exit_code == if is_done { 0 } else { 1 }
  expect verdict.starts_with(
    "{if is_done { "Finished" } else { "Unfinished" }}: {results.size} of 3 results committed, {reading.rearrangements} rearrangement"
  )
  heads = (reading.chains.size - 1).with_noun("head", "heads")
  expect verdict.ends_with(", {heads} voted out.\n") == (parsed.patience is not none)
}

test "what's printed keeps the rules, and is what the members hold" (
  count: MemberCount,
  spells: Spells,
  percent: u8,
  seed: u16,
) with scenarios {
  faults = fault_lines(spells, List.filled_by(count, id => id))
  check_printed(count, "{faults}delay 1 3\nlose {percent % 50} until 100\n", seed)
}

test "what's printed keeps the rules with patience too" (
  count: MemberCount,
  spells: Spells,
  percent: u8,
  seed: u16,
  wait: u8,
) with scenarios {
  faults = fault_lines(spells, List.filled_by(count, id => id), patience: wait % 40 + 1)
  check_printed(count, "{faults}delay 1 3\nlose {percent % 50} until 100\n", seed)
}

test "what's printed keeps the rules up to a conflict" with scenarios {
  check_printed(4, "fault m0 renumber until 1\nfault m1 blame\n", 1)
}
