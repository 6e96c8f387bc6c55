// Whole runs with slow members.
import server/scenarios { CommandResult }
import ../main { run_script }

test "a very slow spare doesn't hold up the run" with scenarios {
  input = """
    members A B C D
    fault D slow 100000000
    submit 0 washer 1001 pass
    submit 100000000 dryer 2001 fail
    """
  expected = """
    tick 0: chain 1 is A B C | D
    tick 2: C commits #1, endorsed by A B C
    tick 100000002: C commits #2, endorsed by A B C

    Committed results
      #1 washer 1001 pass
      #2 dryer 2001 fail

    Members
      A: head, holds 2 of 2
      B: middle, holds 2 of 2
      C: tail, holds 2 of 2
      D: spare, holds 2 of 2

    Finished: 2 of 2 results committed, 0 rearrangements.

    """
  expect run_script(input) == CommandResult { stdout: expected }
}
