// These tests run the real main on a simulated machine. They try the command line, the exit codes
// and each kind of printed line. Those in runs/ compare whole runs, a topic to a file.
import server/scenarios { CommandResult, run_command, start_command }

const cut_link = "members A B C D\ncut B C\nsubmit 0 washer 1 pass\nsubmit 0 dryer 2 fail\n"

// The machine has that script in a file named "cut".
fn with_tool(scene: fn()) {
  scenarios.run(main, autostart: false, files: [("cut", cut_link)], scene)
}

// Runs the tool once, with the script on its standard input.
pub fn run_script(input: [u8], args: Str = "") -> CommandResult {
  var ran = CommandResult {}
  with_tool(() => { ran = run_command(args, input: input) })
  ran
}

// What a run prints.

test "a run prints each rearrangement and the committed results" with scenarios {
  expected = """
    tick 0: chain 1 is A B C | D
    tick 5: B accuses C over #1, so chain 2 is A D B | C
    tick 7: B commits #1, endorsed by A B D
    tick 11: B commits #2, endorsed by A B D

    Committed results
      #1 washer 1 pass
      #2 dryer 2 fail

    Members
      A: head, holds 2 of 2
      D: middle, holds 2 of 2
      B: tail, holds 2 of 2
      C: spare, holds 2 of 2

    Finished: 2 of 2 results committed, 1 rearrangement.

    """
  expect run_script("", args: "cut") == CommandResult { stdout: expected }
  expect run_script(cut_link) == CommandResult { stdout: expected }
}

test "a dismissed accusation says who dismissed it, and why" with scenarios {
  input = """
    members A B C D E F G
    fault D frame B until 20
    fault B blame from 20 until 22
    fault C blame from 20 until 23
    submit 0 x
    submit 20 y
    """
  expect run_script(input).stdout.starts_with("""
    tick 0: chain 1 is A B C D E | F G
    tick 4: D accuses B over #1, and C dismisses it: not its successor
    tick 4: E commits #1, endorsed by A B C D E
    tick 22: B accuses C over #2, so chain 2 is A F D E B | G C
    tick 24: C accuses D over #2, and A dismisses it: that was in chain 1
    """)
}

test "a trace shows endorsements going forward and acknowledgments coming back" with scenarios {
  expect run_script("members A B C D\nsubmit 0 x", args: "--trace").stdout.starts_with("""
    tick 0: chain 1 is A B C | D
    tick 0:   A -> B: pass #1, endorsed by A (arrives at 1)
    tick 1:   B -> C: pass #1, endorsed by A B (arrives at 2)
    tick 2: C commits #1, endorsed by A B C
    tick 2:   C -> B: acknowledged by C (arrives at 3)
    tick 3:   B -> A: acknowledged by C B (arrives at 4)
    tick 4:   A -> D: follow #1 (arrives at 5)
    tick 5:   D -> A: confirm up to #1 (arrives at 6)

    Committed results
    """)
}

test "a trace shows accusations, and the messages that are lost" with scenarios {
  printed = run_script("members A B C D\ncut B C\nsubmit 0 x", args: "--trace").stdout
  expect printed.contains("""
    tick 1:   B -> C: pass #1, endorsed by A B (lost)
    tick 4:   B -> A: B accuses C over #1 (arrives at 5)
    """)
}

test "a trace follows a result around a cut link, from a script in a file" with scenarios {
  input = """
    members A B C D
    cut B C
    submit 0 washer 1001 pass
    """
  expected = """
    tick 0: chain 1 is A B C | D
    tick 0:   A -> B: pass #1, endorsed by A (arrives at 1)
    tick 1:   B -> C: pass #1, endorsed by A B (lost)
    tick 4:   B -> A: B accuses C over #1 (arrives at 5)
    tick 5: B accuses C over #1, so chain 2 is A D B | C
    tick 5:   A -> D: pass #1, endorsed by A (arrives at 6)
    tick 6:   D -> B: pass #1, endorsed by A D (arrives at 7)
    tick 7: B commits #1, endorsed by A B D
    tick 7:   B -> D: acknowledged by B (arrives at 8)
    tick 8:   D -> A: acknowledged by B D (arrives at 9)
    tick 9:   A -> C: follow #1 (arrives at 10)
    tick 10:   C -> A: confirm up to #1 (arrives at 11)

    Committed results
      #1 washer 1001 pass

    Members
      A: head, holds 1 of 1
      D: middle, holds 1 of 1
      B: tail, holds 1 of 1
      C: spare, holds 1 of 1

    Finished: 1 of 1 result committed, 1 rearrangement.

    """
  with_tool(() => {
    scenarios.write_file("cut.txt", input)
    expect run_command("--trace cut.txt") == CommandResult { stdout: expected }
  })
}

test "a trace shows votes, and the catch-ups that they bring" with scenarios {
  input = "members A B C D\npatience 20\ncut A D\nsubmit 0 x\nsubmit 0 y"
  expect run_script(input, args: "--trace").stdout.contains("""
    tick 20:   D -> A: vote in term 1 against A over #1 (lost)
    tick 20:   D -> B: vote in term 1 against A over #1 (arrives at 21)
    tick 20:   D -> C: vote in term 1 against A over #1 (arrives at 21)
    tick 21:   B -> D: news of term 1, with #1 #2 (arrives at 22)
    """)
}

test "a seed repeats its run, and another seed gives another" with scenarios {
  input = "members A B C D\ndelay 1 50\nlose 20 until 900\nsubmit 0 x\nsubmit 0 y"
  first = run_script(input, args: "--seed 5")
  expect first.exit_code == 0 and run_script(input, args: "--seed 5") == first
  expect run_script(input, args: "--seed 6") != first
}

// How a run ends.

test "a run that doesn't finish says so, and exits with 1" with scenarios {
  ran = run_script("members A B C D\nlose 100\nsubmit 0 x")
  expect ran.exit_code == 1 and ran.stdout.contains("Committed results\n  none\n")
  expect ran.stdout.ends_with("Unfinished: 0 of 1 result committed, 16 rearrangements.\n")
}

test "two liars among four can cause a conflict, which exits with 4" with scenarios {
  input = "members A B C D\nfault A renumber until 1\nfault B blame\nsubmit 0 x"
  ran = run_script(input)
  expect ran.exit_code == 4 and ran.stderr == ""
  expect ran.stdout.ends_with(
    `Conflict: #2 "x" and #1 "x" were both committed, with 2 of 4 members faulty.` + "\n"
  )
}

test "a conflict counts a member with two faults once" with scenarios {
  input = "members A B C D\nfault A renumber until 1\nfault B blame\nfault B slow 0\nsubmit 0 x"
  expect run_script(input).stdout.ends_with("with 2 of 4 members faulty.\n")
}

test "a script that can't be used exits with 2" with scenarios {
  expect run_script("", args: "x")
    == CommandResult { exit_code: 2, stderr: "suspects: \"x\": no such file or folder\n" }
  expect run_script("members A B C D\ncut A E")
    == CommandResult { exit_code: 2, stderr: "suspects: line 2: no member is named `E`\n" }
  expect run_script("")
    == CommandResult { exit_code: 2, stderr: "suspects: the script has no `members` line\n" }
  expect run_script([0xff])
    == CommandResult { exit_code: 2, stderr: "suspects: the script isn't UTF-8\n" }
  expect run_script("", args: "--help").stdout.contains("usage")
}

test "a script's mistake is reported by its line, with comments counted" with scenarios {
  input = """
    members A B C D
    # The window is empty.
    cut A D from 50 until 50
    submit 0 washer 1001 pass
    """
  stderr = "suspects: line 3: `until` has to be later than `from`\n"
  expect run_script(input) == CommandResult { exit_code: 2, stderr }
}

test "a reader that goes away ends the tool with 141" with scenarios {
  with_tool(() => {
    process = start_command("cut")
    process.close_output()
    expect process.wait_for_exit(1m) == 141
  })
}
