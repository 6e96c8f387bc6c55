// Whole runs with a `strikes` line.
import server/scenarios { CommandResult }
import ../main { run_script }

test "a dead member is benched at its second strike, and then passed over" with scenarios {
  input = """
    members A B C D E F G
    strikes 2
    fault B crash
    lose 100 from 100 until 101
    lose 100 from 200 until 201
    lose 100 from 300 until 301
    lose 100 from 400 until 401
    lose 100 from 500 until 501
    submit 0 washer 1001 pass
    submit 100 dryer 2001 fail
    submit 200 oven 3001 pass
    submit 300 washer 1002 pass
    submit 400 dryer 2002 pass
    submit 500 oven 3002 fail
    """
  expected = """
    tick 0: chain 1 is A B C D E | F G
    tick 12: A accuses B over #1, so chain 2 is A F C D E | G B
    tick 16: E commits #1, endorsed by A C D E F
    tick 112: A accuses F over #2, so chain 3 is A G C D E | B F
    tick 116: E commits #2, endorsed by A C D E G
    tick 212: A accuses G over #3, so chain 4 is A B C D E | F G
    tick 224: A accuses B over #3, so chain 5 is A F C D E | G B
    tick 228: E commits #3, endorsed by A C D E F
    tick 312: A accuses F over #4, so chain 6 is A G C D E | B F
    tick 316: E commits #4, endorsed by A C D E G
    tick 412: A accuses G over #5, so chain 7 is A F C D E | B G
    tick 416: E commits #5, endorsed by A C D E F
    tick 512: A accuses F over #6, so chain 8 is A G C D E | B F
    tick 516: E commits #6, endorsed by A C D E G

    Committed results
      #1 washer 1001 pass
      #2 dryer 2001 fail
      #3 oven 3001 pass
      #4 washer 1002 pass
      #5 dryer 2002 pass
      #6 oven 3002 fail

    Members
      A: head, holds 6 of 6
      G: middle, holds 6 of 6
      C: middle, holds 6 of 6
      D: middle, holds 6 of 6
      E: tail, holds 6 of 6
      B: spare, holds 0 of 6
      F: spare, holds 6 of 6

    Finished: 6 of 6 results committed, 7 rearrangements.

    """
  expect run_script(input) == CommandResult { stdout: expected }
}

test "a member isn't benched until it has as many strikes as the script says" with scenarios {
  input = """
    members A B C D E F G
    strikes 3
    fault B crash
    lose 100 from 100 until 101
    lose 100 from 200 until 201
    lose 100 from 300 until 301
    lose 100 from 400 until 401
    submit 0 washer 1001 pass
    submit 100 dryer 2001 fail
    submit 200 oven 3001 pass
    submit 300 washer 1002 pass
    submit 400 dryer 2002 pass
    """
  expected = """
    tick 0: chain 1 is A B C D E | F G
    tick 12: A accuses B over #1, so chain 2 is A F C D E | G B
    tick 16: E commits #1, endorsed by A C D E F
    tick 112: A accuses F over #2, so chain 3 is A G C D E | B F
    tick 116: E commits #2, endorsed by A C D E G
    tick 212: A accuses G over #3, so chain 4 is A B C D E | F G
    tick 224: A accuses B over #3, so chain 5 is A F C D E | G B
    tick 228: E commits #3, endorsed by A C D E F
    tick 312: A accuses F over #4, so chain 6 is A G C D E | B F
    tick 316: E commits #4, endorsed by A C D E G
    tick 412: A accuses G over #5, so chain 7 is A B C D E | F G
    tick 424: A accuses B over #5, so chain 8 is A F C D E | G B
    tick 428: E commits #5, endorsed by A C D E F

    Committed results
      #1 washer 1001 pass
      #2 dryer 2001 fail
      #3 oven 3001 pass
      #4 washer 1002 pass
      #5 dryer 2002 pass

    Members
      A: head, holds 5 of 5
      F: middle, holds 5 of 5
      C: middle, holds 5 of 5
      D: middle, holds 5 of 5
      E: tail, holds 5 of 5
      G: spare, holds 5 of 5
      B: spare, holds 0 of 5

    Finished: 5 of 5 results committed, 7 rearrangements.

    """
  expect run_script(input) == CommandResult { stdout: expected }
}

test "a commit clears its chain's strikes, so sound members keep taking turns" with scenarios {
  input = """
    members A B C D E F G
    strikes 2
    lose 100 from 0 until 1
    lose 100 from 100 until 101
    lose 100 from 200 until 201
    lose 100 from 300 until 301
    cut C D from 400 until 405
    lose 100 from 500 until 501
    submit 0 washer 1001 pass
    submit 100 dryer 2001 fail
    submit 200 oven 3001 pass
    submit 300 washer 1002 pass
    submit 400 dryer 2002 pass
    submit 500 oven 3002 fail
    """
  expected = """
    tick 0: chain 1 is A B C D E | F G
    tick 12: A accuses B over #1, so chain 2 is A F C D E | G B
    tick 16: E commits #1, endorsed by A C D E F
    tick 112: A accuses F over #2, so chain 3 is A G C D E | B F
    tick 116: E commits #2, endorsed by A C D E G
    tick 212: A accuses G over #3, so chain 4 is A B C D E | F G
    tick 216: E commits #3, endorsed by A B C D E
    tick 312: A accuses B over #4, so chain 5 is A F C D E | G B
    tick 316: E commits #4, endorsed by A C D E F
    tick 410: C accuses D over #5, so chain 6 is A G F E C | B D
    tick 414: C commits #5, endorsed by A C E F G
    tick 512: A accuses G over #6, so chain 7 is A B F E C | D G
    tick 516: C commits #6, endorsed by A B C E F

    Committed results
      #1 washer 1001 pass
      #2 dryer 2001 fail
      #3 oven 3001 pass
      #4 washer 1002 pass
      #5 dryer 2002 pass
      #6 oven 3002 fail

    Members
      A: head, holds 6 of 6
      B: middle, holds 6 of 6
      F: middle, holds 6 of 6
      E: middle, holds 6 of 6
      C: tail, holds 6 of 6
      D: spare, holds 6 of 6
      G: spare, holds 6 of 6

    Finished: 6 of 6 results committed, 6 rearrangements.

    """
  expect run_script(input) == CommandResult { stdout: expected }
}

test "a benched member that recovers is sent every result, and stays benched" with scenarios {
  input = """
    members A B C D E F G
    strikes 2
    fault B crash until 250
    lose 100 from 100 until 101
    lose 100 from 200 until 201
    lose 100 from 300 until 301
    lose 100 from 400 until 401
    submit 0 washer 1001 pass
    submit 100 dryer 2001 fail
    submit 200 oven 3001 pass
    submit 300 washer 1002 pass
    submit 400 dryer 2002 pass
    """
  expected = """
    tick 0: chain 1 is A B C D E | F G
    tick 12: A accuses B over #1, so chain 2 is A F C D E | G B
    tick 16: E commits #1, endorsed by A C D E F
    tick 112: A accuses F over #2, so chain 3 is A G C D E | B F
    tick 116: E commits #2, endorsed by A C D E G
    tick 212: A accuses G over #3, so chain 4 is A B C D E | F G
    tick 224: A accuses B over #3, so chain 5 is A F C D E | G B
    tick 228: E commits #3, endorsed by A C D E F
    tick 312: A accuses F over #4, so chain 6 is A G C D E | B F
    tick 316: E commits #4, endorsed by A C D E G
    tick 412: A accuses G over #5, so chain 7 is A F C D E | B G
    tick 416: E commits #5, endorsed by A C D E F

    Committed results
      #1 washer 1001 pass
      #2 dryer 2001 fail
      #3 oven 3001 pass
      #4 washer 1002 pass
      #5 dryer 2002 pass

    Members
      A: head, holds 5 of 5
      F: middle, holds 5 of 5
      C: middle, holds 5 of 5
      D: middle, holds 5 of 5
      E: tail, holds 5 of 5
      B: spare, holds 5 of 5
      G: spare, holds 5 of 5

    Finished: 5 of 5 results committed, 6 rearrangements.

    """
  expect run_script(input) == CommandResult { stdout: expected }
}

test "a member that withholds is benched, and one that's framed isn't" with scenarios {
  input = """
    members A B C D E F G
    strikes 2
    fault C withhold
    fault E frame F
    lose 100 from 100 until 101
    lose 100 from 200 until 201
    lose 100 from 300 until 301
    lose 100 from 400 until 401
    submit 0 washer 1001 pass
    submit 100 dryer 2001 fail
    submit 200 oven 3001 pass
    submit 300 washer 1002 pass
    submit 400 dryer 2002 pass
    """
  expected = """
    tick 0: chain 1 is A B C D E | F G
    tick 4: E commits #1, endorsed by A B C D E
    tick 5: E accuses F over #1, and D dismisses it: not its successor
    tick 11: B accuses C over #1, so chain 2 is A F D E B | G C
    tick 15: E accuses F over #1, and D dismisses it: not its successor
    tick 112: A accuses F over #2, so chain 3 is A G D E B | C F
    tick 116: E accuses F over #2, and D dismisses it: not its successor
    tick 116: B commits #2, endorsed by A B D E G
    tick 212: A accuses G over #3, so chain 4 is A C D E B | F G
    tick 216: E accuses F over #3, and D dismisses it: not its successor
    tick 216: B commits #3, endorsed by A B C D E
    tick 224: A accuses C over #3, so chain 5 is A F D E B | G C
    tick 228: E accuses F over #3, and D dismisses it: not its successor
    tick 312: A accuses F over #4, so chain 6 is A G D E B | C F
    tick 316: E accuses F over #4, and D dismisses it: not its successor
    tick 316: B commits #4, endorsed by A B D E G
    tick 412: A accuses G over #5, so chain 7 is A F D E B | C G
    tick 416: E accuses F over #5, and D dismisses it: not its successor
    tick 416: B commits #5, endorsed by A B D E F

    Committed results
      #1 washer 1001 pass
      #2 dryer 2001 fail
      #3 oven 3001 pass
      #4 washer 1002 pass
      #5 dryer 2002 pass

    Members
      A: head, holds 5 of 5
      F: middle, holds 5 of 5
      D: middle, holds 5 of 5
      E: middle, holds 5 of 5
      B: tail, holds 5 of 5
      C: spare, holds 5 of 5
      G: spare, holds 5 of 5

    Finished: 5 of 5 results committed, 6 rearrangements.

    """
  expect run_script(input) == CommandResult { stdout: expected }
}

test "a benched member keeps its place among three spares" with scenarios {
  input = """
    members A B C D E F G H I J
    strikes 2
    fault B crash
    lose 100 from 100 until 101
    lose 100 from 200 until 201
    lose 100 from 300 until 301
    lose 100 from 400 until 401
    lose 100 from 500 until 501
    lose 100 from 600 until 601
    lose 100 from 700 until 701
    submit 0 washer 1001 pass
    submit 100 dryer 2001 fail
    submit 200 oven 3001 pass
    submit 300 washer 1002 pass
    submit 400 dryer 2002 pass
    submit 500 oven 3002 fail
    submit 600 washer 1003 pass
    submit 700 dryer 2003 pass
    """
  expected = """
    tick 0: chain 1 is A B C D E F G | H I J
    tick 18: A accuses B over #1, so chain 2 is A H C D E F G | I J B
    tick 24: G commits #1, endorsed by A C D E F G H
    tick 118: A accuses H over #2, so chain 3 is A I C D E F G | J B H
    tick 124: G commits #2, endorsed by A C D E F G I
    tick 218: A accuses I over #3, so chain 4 is A J C D E F G | B H I
    tick 224: G commits #3, endorsed by A C D E F G J
    tick 318: A accuses J over #4, so chain 5 is A B C D E F G | H I J
    tick 336: A accuses B over #4, so chain 6 is A H C D E F G | I J B
    tick 342: G commits #4, endorsed by A C D E F G H
    tick 418: A accuses H over #5, so chain 7 is A I C D E F G | J B H
    tick 424: G commits #5, endorsed by A C D E F G I
    tick 518: A accuses I over #6, so chain 8 is A J C D E F G | B H I
    tick 524: G commits #6, endorsed by A C D E F G J
    tick 618: A accuses J over #7, so chain 9 is A H C D E F G | B I J
    tick 624: G commits #7, endorsed by A C D E F G H
    tick 718: A accuses H over #8, so chain 10 is A I C D E F G | B J H
    tick 724: G commits #8, endorsed by A C D E F G I

    Committed results
      #1 washer 1001 pass
      #2 dryer 2001 fail
      #3 oven 3001 pass
      #4 washer 1002 pass
      #5 dryer 2002 pass
      #6 oven 3002 fail
      #7 washer 1003 pass
      #8 dryer 2003 pass

    Members
      A: head, holds 8 of 8
      I: middle, holds 8 of 8
      C: middle, holds 8 of 8
      D: middle, holds 8 of 8
      E: middle, holds 8 of 8
      F: middle, holds 8 of 8
      G: tail, holds 8 of 8
      B: spare, holds 0 of 8
      J: spare, holds 8 of 8
      H: spare, holds 8 of 8

    Finished: 8 of 8 results committed, 9 rearrangements.

    """
  expect run_script(input) == CommandResult { stdout: expected }
}

test "the first spare is drawn in when every spare is benched" with scenarios {
  input = """
    members A B C D E F G
    strikes 1
    lose 100 until 40
    submit 0 washer 1001 pass
    """
  expected = """
    tick 0: chain 1 is A B C D E | F G
    tick 12: A accuses B over #1, so chain 2 is A F C D E | G B
    tick 24: A accuses F over #1, so chain 3 is A G C D E | B F
    tick 36: A accuses G over #1, so chain 4 is A B C D E | F G
    tick 48: A accuses B over #1, so chain 5 is A F C D E | G B
    tick 52: E commits #1, endorsed by A C D E F

    Committed results
      #1 washer 1001 pass

    Members
      A: head, holds 1 of 1
      F: middle, holds 1 of 1
      C: middle, holds 1 of 1
      D: middle, holds 1 of 1
      E: tail, holds 1 of 1
      G: spare, holds 1 of 1
      B: spare, holds 1 of 1

    Finished: 1 of 1 result committed, 4 rearrangements.

    """
  expect run_script(input) == CommandResult { stdout: expected }
}

test "a new term starts with no strikes" with scenarios {
  input = """
    members A B C D E F G
    strikes 2
    patience 90
    fault G crash until 450
    fault A crash from 450
    lose 100 from 0 until 1
    lose 100 from 100 until 101
    lose 100 from 200 until 201
    lose 100 from 300 until 301
    lose 100 from 591 until 592
    submit 0 washer 1001 pass
    submit 100 dryer 2001 fail
    submit 200 oven 3001 pass
    submit 300 washer 1002 pass
    submit 500 dryer 2002 pass
    """
  expected = """
    tick 0: chain 1 is A B C D E | F G
    tick 12: A accuses B over #1, so chain 2 is A F C D E | G B
    tick 16: E commits #1, endorsed by A C D E F
    tick 112: A accuses F over #2, so chain 3 is A G C D E | B F
    tick 124: A accuses G over #2, so chain 4 is A B C D E | F G
    tick 128: E commits #2, endorsed by A B C D E
    tick 212: A accuses B over #3, so chain 5 is A F C D E | G B
    tick 216: E commits #3, endorsed by A C D E F
    tick 312: A accuses F over #4, so chain 6 is A G C D E | B F
    tick 324: A accuses G over #4, so chain 7 is A B C D E | F G
    tick 328: E commits #4, endorsed by A B C D E
    tick 591: B C D E F vote out A over #5, so chain 2.1 is B C D E F | G A
    tick 603: B accuses C over #5, so chain 2.2 is B G D E F | A C
    tick 607: F commits #5, endorsed by B D E F G

    Committed results
      #1 washer 1001 pass
      #2 dryer 2001 fail
      #3 oven 3001 pass
      #4 washer 1002 pass
      #5 dryer 2002 pass

    Members
      B: head, holds 5 of 5
      G: middle, holds 5 of 5
      D: middle, holds 5 of 5
      E: middle, holds 5 of 5
      F: tail, holds 5 of 5
      A: spare, holds 4 of 5
      C: spare, holds 5 of 5

    Finished: 5 of 5 results committed, 7 rearrangements, 1 head voted out.

    """
  expect run_script(input) == CommandResult { stdout: expected }
}

test "`strikes 0` is refused" with scenarios {
  input = "members A B C D E F G\nstrikes 0\nsubmit 0 washer 1001 pass\n"
  stderr = "suspects: line 2: strikes have to be from 1 to 4294967295\n"
  expect run_script(input) == CommandResult { exit_code: 2, stderr }
}
