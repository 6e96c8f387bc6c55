// The simulator's list of what any member has committed, which checks each commit against the rest.
import ./endorser { are_rivals }
import ./ledger { Entry }
import ./plant { TestResult }

// Two commits that share a number or a result, but not both. It takes more than a third of the
// members to bring that about.
pub data Conflict { earlier: Entry, later: Entry }

pub type CommitList {
  pub readonly results: Map<Int, TestResult> = Map(),  // By number.
  numbers: Map<Size, Int> = Map(),                     // By serial.
  height: Size = 0,                                    // There is no gap up to this number.
  pub readonly conflict: Conflict? = none,
}
  // The two maps say the same, so each result is listed once.
  claim every number, listed in @results { @numbers.get(listed.serial) == number }
  claim every serial, number in @numbers { @results.get(number)?.serial == serial }

  claim every number in 1..=@height { @results.has(number) }
  claim if @conflict is some(conflict) { are_rivals(conflict.earlier, conflict.later) }

pub fn CommitList.new() -> CommitList { CommitList {} }

// Checks a commit against all the others, and returns true if no member made it before.
pub fn CommitList.audit(edit self, entry: Entry) -> Bool {
  if @results.get(entry.number) is some(earlier) {
    if earlier == entry.result { return false }
    @conflict = Conflict { earlier: Entry { ..entry, result: earlier }, later: entry }
  } else if @numbers.get(entry.result.serial) is some(number) {
    @conflict = Conflict { earlier: Entry { number, result: @results[number] }, later: entry }
  } else {
    @results[entry.number] = entry.result
    @numbers[entry.result.serial] = entry.number
    while @results.has(@height + 1) { @height += 1 }
  }

  true
}

// True if it has just this many results, numbered from 1 with no gap, and no conflict.
pub fn CommitList.is_complete(self, total: Size) -> Bool {
  @conflict is none and @results.size == total and @height == total
}
