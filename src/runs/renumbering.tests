// Whole runs in which members endorse results under the wrong number.
import server/scenarios { CommandResult }
import ../main { run_script }

test "the accusation of a member that renumbers is ignored" with scenarios {
  input = """
    members A B C D
    fault B renumber
    submit 0 washer 1001 pass
    """
  expected = """
    tick 0: chain 1 is A B C | D
    tick 6: A accuses B over #1, so chain 2 is A D C | B
    tick 8: C commits #1, endorsed by A C D

    Committed results
      #1 washer 1001 pass

    Members
      A: head, holds 1 of 1
      D: middle, holds 1 of 1
      C: tail, holds 1 of 1
      B: spare, holds 1 of 1

    Finished: 1 of 1 result committed, 1 rearrangement.

    """
  expect run_script(input) == CommandResult { stdout: expected }
}

test "the false accusation of a member that renumbers is ignored too" with scenarios {
  input = """
    members A B C D E F G
    fault C renumber
    fault C blame
    submit 0 washer 1001 pass
    """
  expected = """
    tick 0: chain 1 is A B C D E | F G
    tick 11: B accuses C over #1, so chain 2 is A F D E B | G C
    tick 15: B commits #1, endorsed by A B D E F

    Committed results
      #1 washer 1001 pass

    Members
      A: head, holds 1 of 1
      F: middle, holds 1 of 1
      D: middle, holds 1 of 1
      E: middle, holds 1 of 1
      B: tail, holds 1 of 1
      G: spare, holds 1 of 1
      C: spare, holds 1 of 1

    Finished: 1 of 1 result committed, 1 rearrangement.

    """
  expect run_script(input) == CommandResult { stdout: expected }
}

test "an accusation counts if its sender began to renumber after passing the result on"
    with scenarios {
  input = """
    members A B C D
    fault C withhold until 3
    fault B renumber from 2 until 5
    submit 0 washer 1001 pass
    """
  expected = """
    tick 0: chain 1 is A B C | D
    tick 2: C commits #1, endorsed by A B C
    tick 5: B accuses C over #1, so chain 2 is A D B | C

    Committed results
      #1 washer 1001 pass

    Members
      A: head, holds 1 of 1
      D: middle, holds 1 of 1
      B: tail, holds 1 of 1
      C: spare, holds 1 of 1

    Finished: 1 of 1 result committed, 1 rearrangement.

    """
  expect run_script(input) == CommandResult { stdout: expected }
}

test "a tail that renumbers doesn't commit, and takes the result as a spare" with scenarios {
  input = """
    members A B C D
    fault C renumber
    submit 0 washer 1001 pass
    """
  expected = """
    tick 0: chain 1 is A B C | D
    tick 5: B accuses C over #1, so chain 2 is A D B | C
    tick 7: B commits #1, endorsed by A B D

    Committed results
      #1 washer 1001 pass

    Members
      A: head, holds 1 of 1
      D: middle, holds 1 of 1
      B: tail, holds 1 of 1
      C: spare, holds 1 of 1

    Finished: 1 of 1 result committed, 1 rearrangement.

    """
  expect run_script(input) == CommandResult { stdout: expected }
}

test "a tail that begins to renumber commits only the results before that" with scenarios {
  input = """
    members A B C D
    patience 60
    fault C renumber from 20
    submit 0 washer 1001 pass
    submit 30 dryer 2001 fail
    """
  expected = """
    tick 0: chain 1 is A B C | D
    tick 2: C commits #1, endorsed by A B C
    tick 35: B accuses C over #2, so chain 2 is A D B | C
    tick 37: B commits #2, endorsed by A B D

    Committed results
      #1 washer 1001 pass
      #2 dryer 2001 fail

    Members
      A: head, holds 2 of 2
      D: middle, holds 2 of 2
      B: tail, holds 2 of 2
      C: spare, holds 2 of 2

    Finished: 2 of 2 results committed, 1 rearrangement, 0 heads voted out.

    """
  expect run_script(input) == CommandResult { stdout: expected }
}

test "three members that renumber among four leave too few to commit" with scenarios {
  input = """
    members A B C D
    fault B renumber
    fault C renumber
    fault D renumber
    submit 0 washer 1001 pass
    """
  expected = """
    tick 0: chain 1 is A B C | D
    tick 6: A accuses B over #1, so chain 2 is A D C | B
    tick 12: A accuses D over #1, so chain 3 is A B C | D
    tick 18: A accuses B over #1, so chain 4 is A D C | B
    tick 24: A accuses D over #1, so chain 5 is A B C | D
    tick 30: A accuses B over #1, so chain 6 is A D C | B
    tick 36: A accuses D over #1, so chain 7 is A B C | D
    tick 42: A accuses B over #1, so chain 8 is A D C | B
    tick 48: A accuses D over #1, so chain 9 is A B C | D
    tick 54: A accuses B over #1, so chain 10 is A D C | B
    tick 60: A accuses D over #1, so chain 11 is A B C | D
    tick 66: A accuses B over #1, so chain 12 is A D C | B
    tick 72: A accuses D over #1, so chain 13 is A B C | D
    tick 78: A accuses B over #1, so chain 14 is A D C | B
    tick 84: A accuses D over #1, so chain 15 is A B C | D
    tick 90: A accuses B over #1, so chain 16 is A D C | B
    tick 96: A accuses D over #1, so chain 17 is A B C | D

    Committed results
      none

    Members
      A: head, holds 0 of 1
      B: middle, holds 0 of 1
      C: tail, holds 0 of 1
      D: spare, holds 0 of 1

    Unfinished: 0 of 1 result committed, 16 rearrangements.

    """
  expect run_script(input) == CommandResult { exit_code: 1, stdout: expected }
}

test "a run isn't finished if its results are held under the wrong numbers" with scenarios {
  ran = run_script("members A B C D\nfault A renumber\nsubmit 0 x")
  expect ran.exit_code == 1 and ran.stdout.contains("Committed results\n  #2 x\n")
  expect ran.stdout.count("holds 1 of 1") == 3
}

test "a run without #1 isn't finished, though every member is faulty for good" with scenarios {
  input = """
    members A B C D
    fault A renumber
    fault B crash from 10
    fault C crash from 10
    fault D crash from 10
    submit 0 washer 1001 pass
    """
  expected = """
    tick 0: chain 1 is A B C | D
    tick 2: C commits #2, endorsed by A B C
    tick 6: A accuses B over #1, so chain 2 is A D C | B
    tick 12: A accuses D over #1, so chain 3 is A B C | D
    tick 18: A accuses B over #1, so chain 4 is A D C | B
    tick 24: A accuses D over #1, so chain 5 is A B C | D
    tick 30: A accuses B over #1, so chain 6 is A D C | B
    tick 36: A accuses D over #1, so chain 7 is A B C | D
    tick 42: A accuses B over #1, so chain 8 is A D C | B
    tick 48: A accuses D over #1, so chain 9 is A B C | D
    tick 54: A accuses B over #1, so chain 10 is A D C | B
    tick 60: A accuses D over #1, so chain 11 is A B C | D
    tick 66: A accuses B over #1, so chain 12 is A D C | B
    tick 72: A accuses D over #1, so chain 13 is A B C | D
    tick 78: A accuses B over #1, so chain 14 is A D C | B
    tick 84: A accuses D over #1, so chain 15 is A B C | D
    tick 90: A accuses B over #1, so chain 16 is A D C | B
    tick 96: A accuses D over #1, so chain 17 is A B C | D
    tick 102: A accuses B over #1, so chain 18 is A D C | B

    Committed results
      #2 washer 1001 pass

    Members
      A: head, holds 0 of 1
      D: middle, holds 1 of 1
      C: tail, holds 1 of 1
      B: spare, holds 1 of 1

    Unfinished: 1 of 1 result committed, 17 rearrangements.

    """
  expect run_script(input) == CommandResult { exit_code: 1, stdout: expected }
}

test "a run that skips a later number isn't finished either" with scenarios {
  input = """
    members A B C D
    fault A renumber from 10
    fault B slow 0
    fault C slow 0
    fault D slow 0
    submit 0 washer 1001 pass
    submit 20 dryer 2001 fail
    stop 30
    """
  expected = """
    tick 0: chain 1 is A B C | D
    tick 2: C commits #1, endorsed by A B C
    tick 22: C commits #3, endorsed by A B C
    tick 26: A accuses B over #2, so chain 2 is A D C | B

    Committed results
      #1 washer 1001 pass
      #3 dryer 2001 fail

    Members
      A: head, holds 1 of 2
      D: middle, holds 2 of 2
      C: tail, holds 2 of 2
      B: spare, holds 2 of 2

    Unfinished: 2 of 2 results committed, 1 rearrangement.

    """
  expect run_script(input) == CommandResult { exit_code: 1, stdout: expected }
}

test "a head that renumbers and a member that blames give one result two numbers" with scenarios {
  input = """
    members A B C D
    fault A renumber until 1
    fault B blame
    submit 0 washer 1001 pass
    """
  expected = """
    tick 0: chain 1 is A B C | D
    tick 2: C commits #2, endorsed by A B C
    tick 6: A accuses B over #1, so chain 2 is A D C | B
    tick 11: D accuses C over #1, so chain 3 is A B D | C
    tick 13: B accuses D over #1, so chain 4 is A C B | D
    tick 13: A commits #1, endorsed by A B D

    Committed results
      #2 washer 1001 pass

    Members
      A: head, holds 1 of 1
      C: middle, holds 1 of 1
      B: tail, holds 1 of 1
      D: spare, holds 0 of 1

    Conflict: #2 "washer 1001 pass" and #1 "washer 1001 pass" were both committed, with 2 of 4 members faulty.

    """
  expect run_script(input) == CommandResult { exit_code: 4, stdout: expected }
}
