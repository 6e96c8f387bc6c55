// Whole runs with slow members.
import server/scenarios { CommandResult }
import ../main { run_script }

test "a very slow spare doesn't hold up the run" with scenarios {
  input = """
    members A B C D
    fault D slow 100000000
    submit 0 washer 1001 pass
    submit 100000000 dryer 2001 fail
    """
  expected = """
    tick 0: chain 1 is A B C | D
    tick 2: C commits #1, endorsed by A B C
    tick 100000002: C commits #2, endorsed by A B C

    Committed results
      #1 washer 1001 pass
      #2 dryer 2001 fail

    Members
      A: head, holds 2 of 2
      B: middle, holds 2 of 2
      C: tail, holds 2 of 2
      D: spare, holds 2 of 2

    Finished: 2 of 2 results committed, 0 rearrangements.

    """
  expect run_script(input) == CommandResult { stdout: expected }
}

test "a slow member's accusation is dismissed if the chain has moved on" with scenarios {
  input = """
    members A B C D
    fault B slow 9 until 6
    fault C crash until 3
    fault B blame until 2
    fault B drop until 2
    submit 0 washer 1001 pass
    """
  expected = """
    tick 0: chain 1 is A B C | D
    tick 6: A accuses B over #1, so chain 2 is A D C | B
    tick 8: C commits #1, endorsed by A C D
    tick 11: B accuses C over #1, and A dismisses it: that was in chain 1

    Committed results
      #1 washer 1001 pass

    Members
      A: head, holds 1 of 1
      D: middle, holds 1 of 1
      C: tail, holds 1 of 1
      B: spare, holds 1 of 1

    Finished: 1 of 1 result committed, 1 rearrangement.

    """
  expect run_script(input) == CommandResult { stdout: expected }
}

test "a slow spare's confirmations wait out its crash, and it stays behind" with scenarios {
  input = """
    members A B C D
    fault D crash until 20
    fault D slow 3000 until 90000
    fault D crash from 3000 until 5000
    submit 0 washer 1001 pass
    submit 0 dryer 2001 fail
    submit 0 oven 3001 pass
    stop 8000
    """
  expected = """
    tick 0: chain 1 is A B C | D
    tick 2: C commits #1, endorsed by A B C
    tick 6: C commits #2, endorsed by A B C
    tick 10: C commits #3, endorsed by A B C

    Committed results
      #1 washer 1001 pass
      #2 dryer 2001 fail
      #3 oven 3001 pass

    Members
      A: head, holds 3 of 3
      B: middle, holds 3 of 3
      C: tail, holds 3 of 3
      D: spare, holds 2 of 3

    Unfinished: 3 of 3 results committed, 0 rearrangements.

    """
  expect run_script(input) == CommandResult { exit_code: 1, stdout: expected }
}

test "the others hear of a slow member's new term once it's no longer slow" with scenarios {
  input = """
    members A B C D
    patience 20
    fault A crash from 10
    fault D slow 5000 until 4000
    fault D slow 7 until 4000
    submit 0 washer 1001 pass
    submit 30 dryer 2001 fail
    """
  expected = """
    tick 0: chain 1 is A B C | D
    tick 2: C commits #1, endorsed by A B C
    tick 51: B C D vote out A over #2, so chain 2.1 is B C D | A
    tick 4014: D commits #2, endorsed by B C D

    Committed results
      #1 washer 1001 pass
      #2 dryer 2001 fail

    Members
      B: head, holds 2 of 2
      C: middle, holds 2 of 2
      D: tail, holds 2 of 2
      A: spare, holds 1 of 2

    Finished: 2 of 2 results committed, 0 rearrangements, 1 head voted out.

    """
  expect run_script(input) == CommandResult { stdout: expected }
}
