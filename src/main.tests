// These tests run the real main on a simulated machine. They try the command line, the exit codes
// and each kind of printed line. Those in runs/ compare whole runs, a topic to a file.
import server/scenarios { CommandResult, run_command, start_command }

const cut_link = "members A B C D\ncut B C\nsubmit 0 washer 1 pass\nsubmit 0 dryer 2 fail\n"

// The machine has that script in a file named "cut".
fn with_tool(scene: fn()) {
  scenarios.run(main, autostart: false, files: [("cut", cut_link)], scene)
}

// Runs the tool once, with the script on its standard input.
pub fn run_script(input: [u8], args: Str = "") -> CommandResult {
  var ran = CommandResult {}
  with_tool(() => { ran = run_command(args, input: input) })
  ran
}

test "a run prints each rearrangement and the committed results" with scenarios {
  expected = """
    tick 0: chain 1 is A B C | D
    tick 5: B accuses C over #1, so chain 2 is A D B | C
    tick 7: B commits #1, endorsed by A B D
    tick 11: B commits #2, endorsed by A B D

    Committed results
      #1 washer 1 pass
      #2 dryer 2 fail

    Members
      A: head, holds 2 of 2
      D: middle, holds 2 of 2
      B: tail, holds 2 of 2
      C: spare, holds 2 of 2

    Finished: 2 of 2 results committed, 1 rearrangement.

    """
  expect run_script("", args: "cut") == CommandResult { stdout: expected }
  expect run_script(cut_link) == CommandResult { stdout: expected }
}

test "a trace shows endorsements going forward and acknowledgments coming back" with scenarios {
  expect run_script("members A B C D\nsubmit 0 x", args: "--trace").stdout.starts_with("""
    tick 0: chain 1 is A B C | D
    tick 0:   A -> B: pass #1, endorsed by A (arrives at 1)
    tick 1:   B -> C: pass #1, endorsed by A B (arrives at 2)
    tick 2: C commits #1, endorsed by A B C
    tick 2:   C -> B: acknowledged by C (arrives at 3)
    tick 3:   B -> A: acknowledged by C B (arrives at 4)
    tick 4:   A -> D: follow #1 (arrives at 5)
    tick 5:   D -> A: confirm up to #1 (arrives at 6)

    Committed results
    """)
}

test "a dismissed accusation says who dismissed it, and why" with scenarios {
  input = """
    members A B C D E F G
    fault D frame B until 20
    fault B blame from 20 until 22
    fault C blame from 20 until 23
    submit 0 x
    submit 20 y
    """
  expect run_script(input).stdout.starts_with("""
    tick 0: chain 1 is A B C D E | F G
    tick 4: D accuses B over #1, and C dismisses it: not its successor
    tick 4: E commits #1, endorsed by A B C D E
    tick 22: B accuses C over #2, so chain 2 is A F D E B | G C
    tick 24: C accuses D over #2, and A dismisses it: that was in chain 1
    """)
}

test "a trace shows accusations, and the messages that are lost" with scenarios {
  printed = run_script("members A B C D\ncut B C\nsubmit 0 x", args: "--trace").stdout
  expect printed.contains("""
    tick 1:   B -> C: pass #1, endorsed by A B (lost)
    tick 4:   B -> A: B accuses C over #1 (arrives at 5)
    """)
}

test "a conflict counts a member with two faults once" with scenarios {
  input = "members A B C D\nfault A renumber until 1\nfault B blame\nfault B slow 0\nsubmit 0 x"
  expect run_script(input).stdout.ends_with("with 2 of 4 members faulty.\n")
}

test "a seed repeats its run, and another seed gives another" with scenarios {
  input = "members A B C D\ndelay 1 50\nlose 20 until 900\nsubmit 0 x\nsubmit 0 y"
  first = run_script(input, args: "--seed 5")
  expect first.exit_code == 0 and run_script(input, args: "--seed 5") == first
  expect run_script(input, args: "--seed 6") != first
}

test "a run that doesn't finish says so, and exits with 1" with scenarios {
  ran = run_script("members A B C D\nlose 100\nsubmit 0 x")
  expect ran.exit_code == 1 and ran.stdout.contains("Committed results\n  none\n")
  expect ran.stdout.ends_with("Unfinished: 0 of 1 result committed, 16 rearrangements.\n")
}

test "a run isn't finished if its results are held under the wrong numbers" with scenarios {
  ran = run_script("members A B C D\nfault A renumber\nsubmit 0 x")
  expect ran.exit_code == 1 and ran.stdout.contains("Committed results\n  #2 x\n")
  expect ran.stdout.count("holds 1 of 1") == 3
}

test "two liars among four can cause a conflict, which exits with 4" with scenarios {
  input = "members A B C D\nfault A renumber until 1\nfault B blame\nsubmit 0 x"
  ran = run_script(input)
  expect ran.exit_code == 4 and ran.stderr == ""
  expect ran.stdout.ends_with(
    `Conflict: #2 "x" and #1 "x" were both committed, with 2 of 4 members faulty.` + "\n"
  )
}

test "a script that can't be used exits with 2" with scenarios {
  expect run_script("", args: "x")
    == CommandResult { exit_code: 2, stderr: "suspects: \"x\": no such file or folder\n" }
  expect run_script("members A B C D\ncut A E")
    == CommandResult { exit_code: 2, stderr: "suspects: line 2: no member is named `E`\n" }
  expect run_script("")
    == CommandResult { exit_code: 2, stderr: "suspects: the script has no `members` line\n" }
  expect run_script([0xff])
    == CommandResult { exit_code: 2, stderr: "suspects: the script isn't UTF-8\n" }
  expect run_script("", args: "--help").stdout.contains("usage")
}

test "a reader that goes away ends the tool with 141" with scenarios {
  with_tool(() => {
    process = start_command("cut")
    process.close_output()
    expect process.wait_for_exit(1m) == 141
  })
}

test "a crashed head is voted out, and the next one carries on" with scenarios {
  input = """
    members A B C D
    patience 20
    fault A crash from 10
    submit 0 washer 1001 pass
    submit 30 dryer 2001 fail
    submit 30 oven 3001 pass
    """
  expected = """
    tick 0: chain 1 is A B C | D
    tick 2: C commits #1, endorsed by A B C
    tick 51: B C D vote out A over #2, so chain 2.1 is B C D | A
    tick 53: D commits #2, endorsed by B C D
    tick 57: D commits #3, endorsed by B C D

    Committed results
      #1 washer 1001 pass
      #2 dryer 2001 fail
      #3 oven 3001 pass

    Members
      B: head, holds 3 of 3
      C: middle, holds 3 of 3
      D: tail, holds 3 of 3
      A: spare, holds 1 of 3

    Finished: 3 of 3 results committed, 0 rearrangements, 1 head voted out.

    """
  expect run_script(input) == CommandResult { stdout: expected }
}

test "two crashed heads are voted out in turn" with scenarios {
  input = """
    members A B C D E F G
    patience 30
    fault A crash
    fault B crash
    submit 0 washer 1001 pass
    """
  expected = """
    tick 0: chain 1 is A B C D E | F G
    tick 31: C D E F G vote out A over #1, so chain 2.1 is B C D E F | G A
    tick 62: C D E F G vote out B over #1, so chain 3.1 is C D E F G | A B
    tick 66: G commits #1, endorsed by C D E F G

    Committed results
      #1 washer 1001 pass

    Members
      C: head, holds 1 of 1
      D: middle, holds 1 of 1
      E: middle, holds 1 of 1
      F: middle, holds 1 of 1
      G: tail, holds 1 of 1
      A: spare, holds 0 of 1
      B: spare, holds 0 of 1

    Finished: 1 of 1 result committed, 0 rearrangements, 2 heads voted out.

    """
  expect run_script(input) == CommandResult { stdout: expected }
}

test "a head that renumbers is voted out, and then follows" with scenarios {
  input = """
    members A B C D
    patience 15
    fault A renumber from 1
    submit 0 washer 1001 pass
    submit 0 dryer 2001 fail
    """
  expected = """
    tick 0: chain 1 is A B C | D
    tick 2: C commits #1, endorsed by A B C
    tick 10: A accuses B over #2, so chain 2 is A D C | B
    tick 16: A accuses D over #2, so chain 3 is A B C | D
    tick 19: A B C vote out A over #2, so chain 2.1 is B C D | A
    tick 22: D commits #2, endorsed by B C D

    Committed results
      #1 washer 1001 pass
      #2 dryer 2001 fail

    Members
      B: head, holds 2 of 2
      C: middle, holds 2 of 2
      D: tail, holds 2 of 2
      A: spare, holds 2 of 2

    Finished: 2 of 2 results committed, 2 rearrangements, 1 head voted out.

    """
  expect run_script(input) == CommandResult { stdout: expected }
}

test "accusations work in a later term, and the old head joins it when it recovers" with scenarios {
  input = """
    members A B C D E F G
    patience 30
    fault A crash until 100
    fault D crash
    submit 0 washer 1001 pass
    submit 150 dryer 2001 fail
    """
  expected = """
    tick 0: chain 1 is A B C D E | F G
    tick 31: B C E F G vote out A over #1, so chain 2.1 is B C D E F | G A
    tick 42: C accuses D over #1, so chain 2.2 is B G E F C | A D
    tick 46: C commits #1, endorsed by B C E F G
    tick 154: C commits #2, endorsed by B C E F G

    Committed results
      #1 washer 1001 pass
      #2 dryer 2001 fail

    Members
      B: head, holds 2 of 2
      G: middle, holds 2 of 2
      E: middle, holds 2 of 2
      F: middle, holds 2 of 2
      C: tail, holds 2 of 2
      A: spare, holds 2 of 2
      D: spare, holds 0 of 2

    Finished: 2 of 2 results committed, 1 rearrangement, 1 head voted out.

    """
  expect run_script(input) == CommandResult { stdout: expected }
}

test "a hopeless run with patience gives up" with scenarios {
  input = """
    members A B C D
    patience 20
    fault A withhold
    fault A crash
    fault C crash
    submit 0 washer 1001 pass
    """
  expected = """
    tick 0: chain 1 is A B C | D

    Committed results
      none

    Members
      A: head, holds 0 of 1
      B: middle, holds 0 of 1
      C: tail, holds 0 of 1
      D: spare, holds 0 of 1

    Unfinished: 0 of 1 result committed, 0 rearrangements, 0 heads voted out.

    """
  expect run_script(input) == CommandResult { exit_code: 1, stdout: expected }
}

test "a spare that is cut off from the head catches up from the answers to its vote"
    with scenarios {
  input = """
    members A B C D
    patience 20
    cut A D
    submit 0 washer 1001 pass
    submit 0 dryer 2001 fail
    submit 0 oven 3001 pass
    stop 25
    """
  expected = """
    tick 0: chain 1 is A B C | D
    tick 2: C commits #1, endorsed by A B C
    tick 6: C commits #2, endorsed by A B C
    tick 10: C commits #3, endorsed by A B C

    Committed results
      #1 washer 1001 pass
      #2 dryer 2001 fail
      #3 oven 3001 pass

    Members
      A: head, holds 3 of 3
      B: middle, holds 3 of 3
      C: tail, holds 3 of 3
      D: spare, holds 3 of 3

    Finished: 3 of 3 results committed, 0 rearrangements, 0 heads voted out.

    """
  expect run_script(input) == CommandResult { stdout: expected }
}

test "a trace shows votes, and their answers" with scenarios {
  input = "members A B C D\npatience 20\ncut A D\nsubmit 0 x\nsubmit 0 y"
  expect run_script(input, args: "--trace").stdout.contains("""
    tick 20:   D -> A: vote in term 1 against A over #1 (lost)
    tick 20:   D -> B: vote in term 1 against A over #1 (arrives at 21)
    tick 20:   D -> C: vote in term 1 against A over #1 (arrives at 21)
    tick 21:   B -> D: news of term 1, with #1 #2 (arrives at 22)
    """)
}

test "mutineers replace a head only with enough votes over one result" with scenarios {
  input = """
    members A B C D E F
    patience 50
    fault B mutiny until 20
    fault B mutiny from 40
    fault C mutiny
    fault D mutiny
    fault E mutiny
    fault F mutiny from 20
    submit 0 washer 1001 pass
    submit 20 dryer 2001 fail
    submit 40 oven 3001 pass
    """
  expected = """
    tick 0: chain 1 is A B C D E | F
    tick 4: E commits #1, endorsed by A B C D E
    tick 24: E commits #2, endorsed by A B C D E
    tick 41: B C D E F vote out A over #3, so chain 2.1 is B C D E F | A
    tick 45: F commits #3, endorsed by B C D E F

    Committed results
      #1 washer 1001 pass
      #2 dryer 2001 fail
      #3 oven 3001 pass

    Members
      B: head, holds 3 of 3
      C: middle, holds 3 of 3
      D: middle, holds 3 of 3
      E: middle, holds 3 of 3
      F: tail, holds 3 of 3
      A: spare, holds 3 of 3

    Finished: 3 of 3 results committed, 0 rearrangements, 1 head voted out.

    """
  expect run_script(input) == CommandResult { stdout: expected }
}

test "mutiny is refused without patience" with scenarios {
  input = "members A B C D\nfault B mutiny\nsubmit 0 washer 1001 pass\n"
  stderr = "suspects: line 2: `mutiny` needs a `patience` line\n"
  expect run_script(input) == CommandResult { exit_code: 2, stderr }
}

test "a dead member is benched at its second strike, and then passed over" with scenarios {
  input = """
    members A B C D E F G
    strikes 2
    fault B crash
    lose 100 from 100 until 101
    lose 100 from 200 until 201
    lose 100 from 300 until 301
    lose 100 from 400 until 401
    lose 100 from 500 until 501
    submit 0 washer 1001 pass
    submit 100 dryer 2001 fail
    submit 200 oven 3001 pass
    submit 300 washer 1002 pass
    submit 400 dryer 2002 pass
    submit 500 oven 3002 fail
    """
  expected = """
    tick 0: chain 1 is A B C D E | F G
    tick 12: A accuses B over #1, so chain 2 is A F C D E | G B
    tick 16: E commits #1, endorsed by A C D E F
    tick 112: A accuses F over #2, so chain 3 is A G C D E | B F
    tick 116: E commits #2, endorsed by A C D E G
    tick 212: A accuses G over #3, so chain 4 is A B C D E | F G
    tick 224: A accuses B over #3, so chain 5 is A F C D E | G B
    tick 228: E commits #3, endorsed by A C D E F
    tick 312: A accuses F over #4, so chain 6 is A G C D E | B F
    tick 316: E commits #4, endorsed by A C D E G
    tick 412: A accuses G over #5, so chain 7 is A F C D E | B G
    tick 416: E commits #5, endorsed by A C D E F
    tick 512: A accuses F over #6, so chain 8 is A G C D E | B F
    tick 516: E commits #6, endorsed by A C D E G

    Committed results
      #1 washer 1001 pass
      #2 dryer 2001 fail
      #3 oven 3001 pass
      #4 washer 1002 pass
      #5 dryer 2002 pass
      #6 oven 3002 fail

    Members
      A: head, holds 6 of 6
      G: middle, holds 6 of 6
      C: middle, holds 6 of 6
      D: middle, holds 6 of 6
      E: tail, holds 6 of 6
      B: spare, holds 0 of 6
      F: spare, holds 6 of 6

    Finished: 6 of 6 results committed, 7 rearrangements.

    """
  expect run_script(input) == CommandResult { stdout: expected }
}

test "a member isn't benched until it has as many strikes as the script says" with scenarios {
  input = """
    members A B C D E F G
    strikes 3
    fault B crash
    lose 100 from 100 until 101
    lose 100 from 200 until 201
    lose 100 from 300 until 301
    lose 100 from 400 until 401
    submit 0 washer 1001 pass
    submit 100 dryer 2001 fail
    submit 200 oven 3001 pass
    submit 300 washer 1002 pass
    submit 400 dryer 2002 pass
    """
  expected = """
    tick 0: chain 1 is A B C D E | F G
    tick 12: A accuses B over #1, so chain 2 is A F C D E | G B
    tick 16: E commits #1, endorsed by A C D E F
    tick 112: A accuses F over #2, so chain 3 is A G C D E | B F
    tick 116: E commits #2, endorsed by A C D E G
    tick 212: A accuses G over #3, so chain 4 is A B C D E | F G
    tick 224: A accuses B over #3, so chain 5 is A F C D E | G B
    tick 228: E commits #3, endorsed by A C D E F
    tick 312: A accuses F over #4, so chain 6 is A G C D E | B F
    tick 316: E commits #4, endorsed by A C D E G
    tick 412: A accuses G over #5, so chain 7 is A B C D E | F G
    tick 424: A accuses B over #5, so chain 8 is A F C D E | G B
    tick 428: E commits #5, endorsed by A C D E F

    Committed results
      #1 washer 1001 pass
      #2 dryer 2001 fail
      #3 oven 3001 pass
      #4 washer 1002 pass
      #5 dryer 2002 pass

    Members
      A: head, holds 5 of 5
      F: middle, holds 5 of 5
      C: middle, holds 5 of 5
      D: middle, holds 5 of 5
      E: tail, holds 5 of 5
      G: spare, holds 5 of 5
      B: spare, holds 0 of 5

    Finished: 5 of 5 results committed, 7 rearrangements.

    """
  expect run_script(input) == CommandResult { stdout: expected }
}

test "a commit clears its chain's strikes, so sound members keep taking turns" with scenarios {
  input = """
    members A B C D E F G
    strikes 2
    lose 100 from 0 until 1
    lose 100 from 100 until 101
    lose 100 from 200 until 201
    lose 100 from 300 until 301
    cut C D from 400 until 405
    lose 100 from 500 until 501
    submit 0 washer 1001 pass
    submit 100 dryer 2001 fail
    submit 200 oven 3001 pass
    submit 300 washer 1002 pass
    submit 400 dryer 2002 pass
    submit 500 oven 3002 fail
    """
  expected = """
    tick 0: chain 1 is A B C D E | F G
    tick 12: A accuses B over #1, so chain 2 is A F C D E | G B
    tick 16: E commits #1, endorsed by A C D E F
    tick 112: A accuses F over #2, so chain 3 is A G C D E | B F
    tick 116: E commits #2, endorsed by A C D E G
    tick 212: A accuses G over #3, so chain 4 is A B C D E | F G
    tick 216: E commits #3, endorsed by A B C D E
    tick 312: A accuses B over #4, so chain 5 is A F C D E | G B
    tick 316: E commits #4, endorsed by A C D E F
    tick 410: C accuses D over #5, so chain 6 is A G F E C | B D
    tick 414: C commits #5, endorsed by A C E F G
    tick 512: A accuses G over #6, so chain 7 is A B F E C | D G
    tick 516: C commits #6, endorsed by A B C E F

    Committed results
      #1 washer 1001 pass
      #2 dryer 2001 fail
      #3 oven 3001 pass
      #4 washer 1002 pass
      #5 dryer 2002 pass
      #6 oven 3002 fail

    Members
      A: head, holds 6 of 6
      B: middle, holds 6 of 6
      F: middle, holds 6 of 6
      E: middle, holds 6 of 6
      C: tail, holds 6 of 6
      D: spare, holds 6 of 6
      G: spare, holds 6 of 6

    Finished: 6 of 6 results committed, 6 rearrangements.

    """
  expect run_script(input) == CommandResult { stdout: expected }
}

test "a benched member that recovers is sent every result, and stays benched" with scenarios {
  input = """
    members A B C D E F G
    strikes 2
    fault B crash until 250
    lose 100 from 100 until 101
    lose 100 from 200 until 201
    lose 100 from 300 until 301
    lose 100 from 400 until 401
    submit 0 washer 1001 pass
    submit 100 dryer 2001 fail
    submit 200 oven 3001 pass
    submit 300 washer 1002 pass
    submit 400 dryer 2002 pass
    """
  expected = """
    tick 0: chain 1 is A B C D E | F G
    tick 12: A accuses B over #1, so chain 2 is A F C D E | G B
    tick 16: E commits #1, endorsed by A C D E F
    tick 112: A accuses F over #2, so chain 3 is A G C D E | B F
    tick 116: E commits #2, endorsed by A C D E G
    tick 212: A accuses G over #3, so chain 4 is A B C D E | F G
    tick 224: A accuses B over #3, so chain 5 is A F C D E | G B
    tick 228: E commits #3, endorsed by A C D E F
    tick 312: A accuses F over #4, so chain 6 is A G C D E | B F
    tick 316: E commits #4, endorsed by A C D E G
    tick 412: A accuses G over #5, so chain 7 is A F C D E | B G
    tick 416: E commits #5, endorsed by A C D E F

    Committed results
      #1 washer 1001 pass
      #2 dryer 2001 fail
      #3 oven 3001 pass
      #4 washer 1002 pass
      #5 dryer 2002 pass

    Members
      A: head, holds 5 of 5
      F: middle, holds 5 of 5
      C: middle, holds 5 of 5
      D: middle, holds 5 of 5
      E: tail, holds 5 of 5
      B: spare, holds 5 of 5
      G: spare, holds 5 of 5

    Finished: 5 of 5 results committed, 6 rearrangements.

    """
  expect run_script(input) == CommandResult { stdout: expected }
}

test "a member that withholds is benched, and one that's framed isn't" with scenarios {
  input = """
    members A B C D E F G
    strikes 2
    fault C withhold
    fault E frame F
    lose 100 from 100 until 101
    lose 100 from 200 until 201
    lose 100 from 300 until 301
    lose 100 from 400 until 401
    submit 0 washer 1001 pass
    submit 100 dryer 2001 fail
    submit 200 oven 3001 pass
    submit 300 washer 1002 pass
    submit 400 dryer 2002 pass
    """
  expected = """
    tick 0: chain 1 is A B C D E | F G
    tick 4: E commits #1, endorsed by A B C D E
    tick 5: E accuses F over #1, and D dismisses it: not its successor
    tick 11: B accuses C over #1, so chain 2 is A F D E B | G C
    tick 15: E accuses F over #1, and D dismisses it: not its successor
    tick 112: A accuses F over #2, so chain 3 is A G D E B | C F
    tick 116: E accuses F over #2, and D dismisses it: not its successor
    tick 116: B commits #2, endorsed by A B D E G
    tick 212: A accuses G over #3, so chain 4 is A C D E B | F G
    tick 216: E accuses F over #3, and D dismisses it: not its successor
    tick 216: B commits #3, endorsed by A B C D E
    tick 224: A accuses C over #3, so chain 5 is A F D E B | G C
    tick 228: E accuses F over #3, and D dismisses it: not its successor
    tick 312: A accuses F over #4, so chain 6 is A G D E B | C F
    tick 316: E accuses F over #4, and D dismisses it: not its successor
    tick 316: B commits #4, endorsed by A B D E G
    tick 412: A accuses G over #5, so chain 7 is A F D E B | C G
    tick 416: E accuses F over #5, and D dismisses it: not its successor
    tick 416: B commits #5, endorsed by A B D E F

    Committed results
      #1 washer 1001 pass
      #2 dryer 2001 fail
      #3 oven 3001 pass
      #4 washer 1002 pass
      #5 dryer 2002 pass

    Members
      A: head, holds 5 of 5
      F: middle, holds 5 of 5
      D: middle, holds 5 of 5
      E: middle, holds 5 of 5
      B: tail, holds 5 of 5
      C: spare, holds 5 of 5
      G: spare, holds 5 of 5

    Finished: 5 of 5 results committed, 6 rearrangements.

    """
  expect run_script(input) == CommandResult { stdout: expected }
}

test "a benched member keeps its place among three spares" with scenarios {
  input = """
    members A B C D E F G H I J
    strikes 2
    fault B crash
    lose 100 from 100 until 101
    lose 100 from 200 until 201
    lose 100 from 300 until 301
    lose 100 from 400 until 401
    lose 100 from 500 until 501
    lose 100 from 600 until 601
    lose 100 from 700 until 701
    submit 0 washer 1001 pass
    submit 100 dryer 2001 fail
    submit 200 oven 3001 pass
    submit 300 washer 1002 pass
    submit 400 dryer 2002 pass
    submit 500 oven 3002 fail
    submit 600 washer 1003 pass
    submit 700 dryer 2003 pass
    """
  expected = """
    tick 0: chain 1 is A B C D E F G | H I J
    tick 18: A accuses B over #1, so chain 2 is A H C D E F G | I J B
    tick 24: G commits #1, endorsed by A C D E F G H
    tick 118: A accuses H over #2, so chain 3 is A I C D E F G | J B H
    tick 124: G commits #2, endorsed by A C D E F G I
    tick 218: A accuses I over #3, so chain 4 is A J C D E F G | B H I
    tick 224: G commits #3, endorsed by A C D E F G J
    tick 318: A accuses J over #4, so chain 5 is A B C D E F G | H I J
    tick 336: A accuses B over #4, so chain 6 is A H C D E F G | I J B
    tick 342: G commits #4, endorsed by A C D E F G H
    tick 418: A accuses H over #5, so chain 7 is A I C D E F G | J B H
    tick 424: G commits #5, endorsed by A C D E F G I
    tick 518: A accuses I over #6, so chain 8 is A J C D E F G | B H I
    tick 524: G commits #6, endorsed by A C D E F G J
    tick 618: A accuses J over #7, so chain 9 is A H C D E F G | B I J
    tick 624: G commits #7, endorsed by A C D E F G H
    tick 718: A accuses H over #8, so chain 10 is A I C D E F G | B J H
    tick 724: G commits #8, endorsed by A C D E F G I

    Committed results
      #1 washer 1001 pass
      #2 dryer 2001 fail
      #3 oven 3001 pass
      #4 washer 1002 pass
      #5 dryer 2002 pass
      #6 oven 3002 fail
      #7 washer 1003 pass
      #8 dryer 2003 pass

    Members
      A: head, holds 8 of 8
      I: middle, holds 8 of 8
      C: middle, holds 8 of 8
      D: middle, holds 8 of 8
      E: middle, holds 8 of 8
      F: middle, holds 8 of 8
      G: tail, holds 8 of 8
      B: spare, holds 0 of 8
      J: spare, holds 8 of 8
      H: spare, holds 8 of 8

    Finished: 8 of 8 results committed, 9 rearrangements.

    """
  expect run_script(input) == CommandResult { stdout: expected }
}

test "a new term starts with no strikes" with scenarios {
  input = """
    members A B C D E F G
    strikes 2
    patience 90
    fault G crash until 450
    fault A crash from 450
    lose 100 from 0 until 1
    lose 100 from 100 until 101
    lose 100 from 200 until 201
    lose 100 from 300 until 301
    lose 100 from 591 until 592
    submit 0 washer 1001 pass
    submit 100 dryer 2001 fail
    submit 200 oven 3001 pass
    submit 300 washer 1002 pass
    submit 500 dryer 2002 pass
    """
  expected = """
    tick 0: chain 1 is A B C D E | F G
    tick 12: A accuses B over #1, so chain 2 is A F C D E | G B
    tick 16: E commits #1, endorsed by A C D E F
    tick 112: A accuses F over #2, so chain 3 is A G C D E | B F
    tick 124: A accuses G over #2, so chain 4 is A B C D E | F G
    tick 128: E commits #2, endorsed by A B C D E
    tick 212: A accuses B over #3, so chain 5 is A F C D E | G B
    tick 216: E commits #3, endorsed by A C D E F
    tick 312: A accuses F over #4, so chain 6 is A G C D E | B F
    tick 324: A accuses G over #4, so chain 7 is A B C D E | F G
    tick 328: E commits #4, endorsed by A B C D E
    tick 591: B C D E F vote out A over #5, so chain 2.1 is B C D E F | G A
    tick 603: B accuses C over #5, so chain 2.2 is B G D E F | A C
    tick 607: F commits #5, endorsed by B D E F G

    Committed results
      #1 washer 1001 pass
      #2 dryer 2001 fail
      #3 oven 3001 pass
      #4 washer 1002 pass
      #5 dryer 2002 pass

    Members
      B: head, holds 5 of 5
      G: middle, holds 5 of 5
      D: middle, holds 5 of 5
      E: middle, holds 5 of 5
      F: tail, holds 5 of 5
      A: spare, holds 4 of 5
      C: spare, holds 5 of 5

    Finished: 5 of 5 results committed, 7 rearrangements, 1 head voted out.

    """
  expect run_script(input) == CommandResult { stdout: expected }
}

test "`strikes 0` is refused" with scenarios {
  input = "members A B C D E F G\nstrikes 0\nsubmit 0 washer 1001 pass\n"
  stderr = "suspects: line 2: strikes have to be from 1 to 4294967295\n"
  expect run_script(input) == CommandResult { exit_code: 2, stderr }
}

test "a run without #1 isn't finished, though every member is faulty for good" with scenarios {
  input = """
    members A B C D
    fault A renumber
    fault B crash from 10
    fault C crash from 10
    fault D crash from 10
    submit 0 washer 1001 pass
    """
  expected = """
    tick 0: chain 1 is A B C | D
    tick 2: C commits #2, endorsed by A B C
    tick 6: A accuses B over #1, so chain 2 is A D C | B
    tick 12: A accuses D over #1, so chain 3 is A B C | D
    tick 18: A accuses B over #1, so chain 4 is A D C | B
    tick 24: A accuses D over #1, so chain 5 is A B C | D
    tick 30: A accuses B over #1, so chain 6 is A D C | B
    tick 36: A accuses D over #1, so chain 7 is A B C | D
    tick 42: A accuses B over #1, so chain 8 is A D C | B
    tick 48: A accuses D over #1, so chain 9 is A B C | D
    tick 54: A accuses B over #1, so chain 10 is A D C | B
    tick 60: A accuses D over #1, so chain 11 is A B C | D
    tick 66: A accuses B over #1, so chain 12 is A D C | B
    tick 72: A accuses D over #1, so chain 13 is A B C | D
    tick 78: A accuses B over #1, so chain 14 is A D C | B
    tick 84: A accuses D over #1, so chain 15 is A B C | D
    tick 90: A accuses B over #1, so chain 16 is A D C | B
    tick 96: A accuses D over #1, so chain 17 is A B C | D
    tick 102: A accuses B over #1, so chain 18 is A D C | B

    Committed results
      #2 washer 1001 pass

    Members
      A: head, holds 0 of 1
      D: middle, holds 1 of 1
      C: tail, holds 1 of 1
      B: spare, holds 1 of 1

    Unfinished: 1 of 1 result committed, 17 rearrangements.

    """
  expect run_script(input) == CommandResult { exit_code: 1, stdout: expected }
}

test "a run that skips a later number isn't finished either" with scenarios {
  input = """
    members A B C D
    fault A renumber from 10
    fault B slow 0
    fault C slow 0
    fault D slow 0
    submit 0 washer 1001 pass
    submit 20 dryer 2001 fail
    stop 30
    """
  expected = """
    tick 0: chain 1 is A B C | D
    tick 2: C commits #1, endorsed by A B C
    tick 22: C commits #3, endorsed by A B C
    tick 26: A accuses B over #2, so chain 2 is A D C | B

    Committed results
      #1 washer 1001 pass
      #3 dryer 2001 fail

    Members
      A: head, holds 1 of 2
      D: middle, holds 2 of 2
      C: tail, holds 2 of 2
      B: spare, holds 2 of 2

    Unfinished: 2 of 2 results committed, 1 rearrangement.

    """
  expect run_script(input) == CommandResult { exit_code: 1, stdout: expected }
}

test "three members that renumber among four leave too few to commit" with scenarios {
  input = """
    members A B C D
    fault B renumber
    fault C renumber
    fault D renumber
    submit 0 washer 1001 pass
    """
  expected = """
    tick 0: chain 1 is A B C | D
    tick 6: A accuses B over #1, so chain 2 is A D C | B
    tick 12: A accuses D over #1, so chain 3 is A B C | D
    tick 18: A accuses B over #1, so chain 4 is A D C | B
    tick 24: A accuses D over #1, so chain 5 is A B C | D
    tick 30: A accuses B over #1, so chain 6 is A D C | B
    tick 36: A accuses D over #1, so chain 7 is A B C | D
    tick 42: A accuses B over #1, so chain 8 is A D C | B
    tick 48: A accuses D over #1, so chain 9 is A B C | D
    tick 54: A accuses B over #1, so chain 10 is A D C | B
    tick 60: A accuses D over #1, so chain 11 is A B C | D
    tick 66: A accuses B over #1, so chain 12 is A D C | B
    tick 72: A accuses D over #1, so chain 13 is A B C | D
    tick 78: A accuses B over #1, so chain 14 is A D C | B
    tick 84: A accuses D over #1, so chain 15 is A B C | D
    tick 90: A accuses B over #1, so chain 16 is A D C | B
    tick 96: A accuses D over #1, so chain 17 is A B C | D

    Committed results
      none

    Members
      A: head, holds 0 of 1
      B: middle, holds 0 of 1
      C: tail, holds 0 of 1
      D: spare, holds 0 of 1

    Unfinished: 0 of 1 result committed, 16 rearrangements.

    """
  expect run_script(input) == CommandResult { exit_code: 1, stdout: expected }
}

test "the accusation of a member that renumbers is ignored" with scenarios {
  input = """
    members A B C D
    fault B renumber
    submit 0 washer 1001 pass
    """
  expected = """
    tick 0: chain 1 is A B C | D
    tick 6: A accuses B over #1, so chain 2 is A D C | B
    tick 8: C commits #1, endorsed by A C D

    Committed results
      #1 washer 1001 pass

    Members
      A: head, holds 1 of 1
      D: middle, holds 1 of 1
      C: tail, holds 1 of 1
      B: spare, holds 1 of 1

    Finished: 1 of 1 result committed, 1 rearrangement.

    """
  expect run_script(input) == CommandResult { stdout: expected }
}

test "a tail that renumbers doesn't commit, and takes the result as a spare" with scenarios {
  input = """
    members A B C D
    fault C renumber
    submit 0 washer 1001 pass
    """
  expected = """
    tick 0: chain 1 is A B C | D
    tick 5: B accuses C over #1, so chain 2 is A D B | C
    tick 7: B commits #1, endorsed by A B D

    Committed results
      #1 washer 1001 pass

    Members
      A: head, holds 1 of 1
      D: middle, holds 1 of 1
      B: tail, holds 1 of 1
      C: spare, holds 1 of 1

    Finished: 1 of 1 result committed, 1 rearrangement.

    """
  expect run_script(input) == CommandResult { stdout: expected }
}

test "a tail that begins to renumber commits only the results before that" with scenarios {
  input = """
    members A B C D
    patience 60
    fault C renumber from 20
    submit 0 washer 1001 pass
    submit 30 dryer 2001 fail
    """
  expected = """
    tick 0: chain 1 is A B C | D
    tick 2: C commits #1, endorsed by A B C
    tick 35: B accuses C over #2, so chain 2 is A D B | C
    tick 37: B commits #2, endorsed by A B D

    Committed results
      #1 washer 1001 pass
      #2 dryer 2001 fail

    Members
      A: head, holds 2 of 2
      D: middle, holds 2 of 2
      B: tail, holds 2 of 2
      C: spare, holds 2 of 2

    Finished: 2 of 2 results committed, 1 rearrangement, 0 heads voted out.

    """
  expect run_script(input) == CommandResult { stdout: expected }
}

test "the false accusation of a member that renumbers is ignored too" with scenarios {
  input = """
    members A B C D E F G
    fault C renumber
    fault C blame
    submit 0 washer 1001 pass
    """
  expected = """
    tick 0: chain 1 is A B C D E | F G
    tick 11: B accuses C over #1, so chain 2 is A F D E B | G C
    tick 15: B commits #1, endorsed by A B D E F

    Committed results
      #1 washer 1001 pass

    Members
      A: head, holds 1 of 1
      F: middle, holds 1 of 1
      D: middle, holds 1 of 1
      E: middle, holds 1 of 1
      B: tail, holds 1 of 1
      G: spare, holds 1 of 1
      C: spare, holds 1 of 1

    Finished: 1 of 1 result committed, 1 rearrangement.

    """
  expect run_script(input) == CommandResult { stdout: expected }
}

test "a very slow spare doesn't hold up the run" with scenarios {
  input = """
    members A B C D
    fault D slow 100000000
    submit 0 washer 1001 pass
    submit 100000000 dryer 2001 fail
    """
  expected = """
    tick 0: chain 1 is A B C | D
    tick 2: C commits #1, endorsed by A B C
    tick 100000002: C commits #2, endorsed by A B C

    Committed results
      #1 washer 1001 pass
      #2 dryer 2001 fail

    Members
      A: head, holds 2 of 2
      B: middle, holds 2 of 2
      C: tail, holds 2 of 2
      D: spare, holds 2 of 2

    Finished: 2 of 2 results committed, 0 rearrangements.

    """
  expect run_script(input) == CommandResult { stdout: expected }
}
