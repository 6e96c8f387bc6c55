// Reads the script for a run. README.md describes the format.
import ./bench { StrikeLimit }
import ./chain { first_head, min_members }
import ./member { Patience }
import ./message { Ticks }
import ./misbehavior { Fault, Trick }
import ./network { Delay, Outage, Percent, Trouble }
import ./signing { MemberId }
import ./timetable { Changes, Window }

pub data Submission { tick: u32, text: Text }

pub data Script {
  names: List<Text>,  // By MemberId.
  delay: Delay? = none,
  submissions: List<Submission> = [],
  faults: List<Fault> = [],
  outages: List<Outage> = [],
  stop: u32? = none,
  patience: Patience? = none,
  strike_limit: StrikeLimit? = none,
}

// The line is none for a mistake in the script as a whole.
pub data ScriptError { line: Int?, message: Text }

type Mistake { message: Text }

pub spec fn Script.is_faulty(self, member: Int) -> Bool {
  any fault in @faults { fault.member == member }
}

pub spec fn Script.has_at_most_a_third_faulty(self) -> Bool {
  3 * range_list(0, @names.size).count(member => @is_faulty(member)) <= @names.size
}

pub fn Script.has_slow_member(self) -> Bool { @faults.any(fault => fault.trick is :slow(_)) }

// After this tick, the script changes nothing.
pub fn Script.last_change(self) -> Ticks {
  var last = 0
  for submission in @submissions { last = max(last, Int(submission.tick)) }
  for fault in @faults { last = max(last, fault.window.last_change()) }
  for outage in @outages { last = max(last, outage.window.last_change()) }
  last
}

// The ticks at which a fault or an outage begins or ends.
pub fn Script.changes(self) -> Changes {
  Changes(@faults.map(fault => fault.window) + @outages.map(outage => outage.window))
}

pub fn parse(text: Str) -> Script {
  var script: Script? = none
  lines = text.trim_prefix("\u{feff}").lines()

  // This decides which faults are allowed, and may come after them.
  has_patience = lines.any(line => line.words().first() == "patience")
  for index, whole_line in lines {
    line = whole_line.trim()
    if line.is_empty() or line.starts_with("#") { continue }
    {
      // Names and results are printed, and mustn't be able to rewrite the report on a terminal.
      if line.chars.any(c => c != '\t' and c.is_unsafe_to_print()) {
        fail Mistake { message: "the line has a control character" }
      }

      if edit script is some(begun) {
        begun.add(line, has_patience)
      } else {
        script = Script { names: parse_members(line) }
      }
    } catch mistake {
      fail ScriptError { line: index + 1, message: mistake.message }
    }
  }

  script else fail ScriptError { line: none, message: "the script has no `members` line" }
}

fn parse_members(line: Str) -> List<Text> {
  words = line.words().list()
  if words[0] != "members" {
    fail Mistake { message: "the script has to begin with `members`" }
  }

  var names = Set<Text>()
  for name in words[1..] {
    if name.starts_with("#") {
      fail Mistake { message: "a name can't begin with `#`, and a comment needs its own line" }
    }

    if names.has(name) { fail Mistake { message: "two members are named `{name}`" } }
    names.add(name)
  }

  if names.size < min_members {
    fail Mistake { message: "it takes at least {min_members} members to have a spare" }
  }

  names.keys()
}

fn Script.add(edit self, line: Str, has_patience: Bool) {
  words = line.words().list()
  match words[0] {
    "members" => fail repeated("members")
    "delay" => {
      if @delay is not none { fail repeated("delay") }
      [_, least, most] = words else fail expected("delay LEAST MOST")
      @delay = parse_delay(least, most)
    }
    "submit" => {
      [_, tick, _, ..] = words else fail expected("submit TICK TEXT")
      text = line.trim_prefix("submit").trim_start().trim_prefix(tick).trim_start()
      @submissions.push(Submission { tick: parse_number(tick), text })
    }
    "fault" => @faults.push(@parse_fault(words[1..], has_patience))
    "cut" => {
      [_, a, b, ..] = words else fail expected("cut MEMBER MEMBER")
      if a == b {
        fail Mistake { message: "a cut needs two different members" }
      }

      trouble = Trouble.cut(@member(a), @member(b))
      @outages.push(Outage { trouble, window: parse_window(words[3..]) })
    }
    "lose" => {
      [_, share, ..] = words else fail expected("lose PERCENT")
      percent = share.to_int() else fail expected("lose PERCENT")
      trouble = Trouble.loss(Percent.of(percent)
        else fail Mistake { message: "a percentage is from 0 to 100" })
      @outages.push(Outage { trouble, window: parse_window(words[2..]) })
    }
    "stop" => {
      if @stop is not none { fail repeated("stop") }
      [_, tick] = words else fail expected("stop TICK")
      @stop = parse_number(tick)
    }
    "patience" => {
      if @patience is not none { fail repeated("patience") }
      [_, ticks] = words else fail expected("patience TICKS")
      @patience = Patience.of(parse_number(ticks))
        else fail Mistake { message: "patience has to be at least 1" }
    }
    "strikes" => {
      if @strike_limit is not none { fail repeated("strikes") }
      [_, count] = words else fail expected("strikes COUNT")
      @strike_limit = parse_strike_limit(count)
    }
    else => fail Mistake { message: "no line begins with `{words[0]}`" }
  }
}

fn Script.parse_fault(self, words: [Str], has_patience: Bool) -> Fault {
  [name, kind, ..] = words else fail expected("fault MEMBER KIND")
  member = @member(name)
  trick: Trick = match kind {
    "crash" => :crash
    "drop" => :drop
    "withhold" => :withhold
    "blame" => :blame
    "renumber" => :renumber
    "mutiny" if has_patience => :mutiny
    "mutiny" => fail Mistake { message: "`mutiny` needs a `patience` line" }
    "frame" => :frame(@member(words.get(2) else fail expected("fault MEMBER frame MEMBER")))
    "slow" => :slow(parse_number(words.get(2) else fail expected("fault MEMBER slow TICKS")))
    else => fail Mistake { message: "no fault is named `{kind}`" }
  }

  if not has_patience and member == first_head and trick is :withhold | :frame(_) {
    fail Mistake { message: "the head sends nothing back, so it can't {kind}" }
  }

  window_at = if trick is :frame(_) | :slow(_) { 3 } else { 2 }
  Fault { member, trick, window: parse_window(words[window_at..]) }
}

fn Script.member(self, name: Str) -> MemberId {
  @names.find_where(known => known == name)
    else fail Mistake { message: "no member is named `{name}`" }
}

fn parse_delay(least_word: Str, most_word: Str) -> Delay {
  (least, most) = (parse_number(least_word), parse_number(most_word))
  if not 1 <= least <= most { fail Mistake { message: "a delay needs 1 <= LEAST <= MOST" } }
  Delay { least, most }
}

fn parse_strike_limit(word: Str) -> StrikeLimit {
  if word.to_u64() is some(number) and StrikeLimit.of(number) is some(limit) { return limit }
  fail Mistake { message: "strikes have to be from 1 to {u32.max_value()}" }
}

fn parse_window(words: [Str]) -> Window {
  window = match words {
    [] => Window {}
    ["from", from] => Window { from: parse_number(from) }
    ["until", until] => Window { until: parse_number(until) }
    ["from", from, "until", until] => Window {
      from: parse_number(from),
      until: parse_number(until),
    }
    else => fail expected("[from TICK] [until TICK]")
  }

  if not window.has(window.from) {
    fail Mistake { message: "`until` has to be later than `from`" }
  }

  window
}

fn parse_number(word: Str) -> u32 {
  if word.to_u64() is some(number) and u32.of(number) is some(small) { return small }
  fail Mistake { message: "`{word}` isn't a number from 0 to {u32.max_value()}" }
}

fn expected(form: Str) -> Mistake { Mistake { message: "expected `{form}`" } }

fn repeated(keyword: Str) -> Mistake { Mistake { message: "there is already a `{keyword}` line" } }
