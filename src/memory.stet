// What a member keeps from one term to the next, whichever role it has in each.
import ./endorser { Endorser }
import ./ledger { Ledger }
import ./plant { TestResult }

pub data Memory {
  results: List<TestResult> = [],  // All that the plant has handed it, in order.
  ledger: Ledger,
  endorser: Endorser = Endorser(),
}

pub fn Memory.new(member_count: Size) -> Memory { Memory { ledger: Ledger(member_count) } }
