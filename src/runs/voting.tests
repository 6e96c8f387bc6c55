// Whole runs with a `patience` line, in which members vote against the head.
import server/scenarios { CommandResult }
import ../main { run_script }

test "a crashed head is voted out, and the next one carries on" with scenarios {
  input = """
    members A B C D
    patience 20
    fault A crash from 10
    submit 0 washer 1001 pass
    submit 30 dryer 2001 fail
    submit 30 oven 3001 pass
    """
  expected = """
    tick 0: chain 1 is A B C | D
    tick 2: C commits #1, endorsed by A B C
    tick 51: B C D vote out A over #2, so chain 2.1 is B C D | A
    tick 53: D commits #2, endorsed by B C D
    tick 57: D commits #3, endorsed by B C D

    Committed results
      #1 washer 1001 pass
      #2 dryer 2001 fail
      #3 oven 3001 pass

    Members
      B: head, holds 3 of 3
      C: middle, holds 3 of 3
      D: tail, holds 3 of 3
      A: spare, holds 1 of 3

    Finished: 3 of 3 results committed, 0 rearrangements, 1 head voted out.

    """
  expect run_script(input) == CommandResult { stdout: expected }
}

test "two crashed heads are voted out in turn" with scenarios {
  input = """
    members A B C D E F G
    patience 30
    fault A crash
    fault B crash
    submit 0 washer 1001 pass
    """
  expected = """
    tick 0: chain 1 is A B C D E | F G
    tick 31: C D E F G vote out A over #1, so chain 2.1 is B C D E F | G A
    tick 62: C D E F G vote out B over #1, so chain 3.1 is C D E F G | A B
    tick 66: G commits #1, endorsed by C D E F G

    Committed results
      #1 washer 1001 pass

    Members
      C: head, holds 1 of 1
      D: middle, holds 1 of 1
      E: middle, holds 1 of 1
      F: middle, holds 1 of 1
      G: tail, holds 1 of 1
      A: spare, holds 0 of 1
      B: spare, holds 0 of 1

    Finished: 1 of 1 result committed, 0 rearrangements, 2 heads voted out.

    """
  expect run_script(input) == CommandResult { stdout: expected }
}

test "a head that renumbers is voted out, and then follows" with scenarios {
  input = """
    members A B C D
    patience 15
    fault A renumber from 1
    submit 0 washer 1001 pass
    submit 0 dryer 2001 fail
    """
  expected = """
    tick 0: chain 1 is A B C | D
    tick 2: C commits #1, endorsed by A B C
    tick 10: A accuses B over #2, so chain 2 is A D C | B
    tick 16: A accuses D over #2, so chain 3 is A B C | D
    tick 19: A B C vote out A over #2, so chain 2.1 is B C D | A
    tick 22: D commits #2, endorsed by B C D

    Committed results
      #1 washer 1001 pass
      #2 dryer 2001 fail

    Members
      B: head, holds 2 of 2
      C: middle, holds 2 of 2
      D: tail, holds 2 of 2
      A: spare, holds 2 of 2

    Finished: 2 of 2 results committed, 2 rearrangements, 1 head voted out.

    """
  expect run_script(input) == CommandResult { stdout: expected }
}

test "accusations work in a later term, and the old head joins it when it recovers" with scenarios {
  input = """
    members A B C D E F G
    patience 30
    fault A crash until 100
    fault D crash
    submit 0 washer 1001 pass
    submit 150 dryer 2001 fail
    """
  expected = """
    tick 0: chain 1 is A B C D E | F G
    tick 31: B C E F G vote out A over #1, so chain 2.1 is B C D E F | G A
    tick 42: C accuses D over #1, so chain 2.2 is B G E F C | A D
    tick 46: C commits #1, endorsed by B C E F G
    tick 154: C commits #2, endorsed by B C E F G

    Committed results
      #1 washer 1001 pass
      #2 dryer 2001 fail

    Members
      B: head, holds 2 of 2
      G: middle, holds 2 of 2
      E: middle, holds 2 of 2
      F: middle, holds 2 of 2
      C: tail, holds 2 of 2
      A: spare, holds 2 of 2
      D: spare, holds 0 of 2

    Finished: 2 of 2 results committed, 1 rearrangement, 1 head voted out.

    """
  expect run_script(input) == CommandResult { stdout: expected }
}

test "mutineers replace a head only with enough votes over one result" with scenarios {
  input = """
    members A B C D E F
    patience 50
    fault B mutiny until 20
    fault B mutiny from 40
    fault C mutiny
    fault D mutiny
    fault E mutiny
    fault F mutiny from 20
    submit 0 washer 1001 pass
    submit 20 dryer 2001 fail
    submit 40 oven 3001 pass
    """
  expected = """
    tick 0: chain 1 is A B C D E | F
    tick 4: E commits #1, endorsed by A B C D E
    tick 24: E commits #2, endorsed by A B C D E
    tick 41: B C D E F vote out A over #3, so chain 2.1 is B C D E F | A
    tick 45: F commits #3, endorsed by B C D E F

    Committed results
      #1 washer 1001 pass
      #2 dryer 2001 fail
      #3 oven 3001 pass

    Members
      B: head, holds 3 of 3
      C: middle, holds 3 of 3
      D: middle, holds 3 of 3
      E: middle, holds 3 of 3
      F: tail, holds 3 of 3
      A: spare, holds 3 of 3

    Finished: 3 of 3 results committed, 0 rearrangements, 1 head voted out.

    """
  expect run_script(input) == CommandResult { stdout: expected }
}

test "a spare that is cut off from the head catches up by voting" with scenarios {
  input = """
    members A B C D
    patience 20
    cut A D
    submit 0 washer 1001 pass
    submit 0 dryer 2001 fail
    submit 0 oven 3001 pass
    stop 25
    """
  expected = """
    tick 0: chain 1 is A B C | D
    tick 2: C commits #1, endorsed by A B C
    tick 6: C commits #2, endorsed by A B C
    tick 10: C commits #3, endorsed by A B C

    Committed results
      #1 washer 1001 pass
      #2 dryer 2001 fail
      #3 oven 3001 pass

    Members
      A: head, holds 3 of 3
      B: middle, holds 3 of 3
      C: tail, holds 3 of 3
      D: spare, holds 3 of 3

    Finished: 3 of 3 results committed, 0 rearrangements, 0 heads voted out.

    """
  expect run_script(input) == CommandResult { stdout: expected }
}

test "a hopeless run with patience gives up" with scenarios {
  input = """
    members A B C D
    patience 20
    fault A withhold
    fault A crash
    fault C crash
    submit 0 washer 1001 pass
    """
  expected = """
    tick 0: chain 1 is A B C | D

    Committed results
      none

    Members
      A: head, holds 0 of 1
      B: middle, holds 0 of 1
      C: tail, holds 0 of 1
      D: spare, holds 0 of 1

    Unfinished: 0 of 1 result committed, 0 rearrangements, 0 heads voted out.

    """
  expect run_script(input) == CommandResult { exit_code: 1, stdout: expected }
}

test "mutiny is refused without patience" with scenarios {
  input = "members A B C D\nfault B mutiny\nsubmit 0 washer 1001 pass\n"
  stderr = "suspects: line 2: `mutiny` needs a `patience` line\n"
  expect run_script(input) == CommandResult { exit_code: 2, stderr }
}
