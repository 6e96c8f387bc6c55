// These tests run the real main on a simulated machine.
import server/scenarios { CommandResult, run_command, start_command }

const cut_link = "members A B C D\ncut B C\nsubmit 0 washer 1 pass\nsubmit 0 dryer 2 fail\n"

fn with_tool(scene: fn()) {
  scenarios.run(main, autostart: false, files: [("cut", cut_link)], scene)
}

test "a run prints each rearrangement and the committed results" with scenarios {
  expected = """
    tick 0: chain 1 is A B C | D
    tick 5: B accuses C over #1, so chain 2 is A D B | C
    tick 7: B commits #1, endorsed by A B D
    tick 11: B commits #2, endorsed by A B D

    Committed results
      #1 washer 1 pass
      #2 dryer 2 fail

    Members
      A: head, holds 2 of 2
      D: middle, holds 2 of 2
      B: tail, holds 2 of 2
      C: spare, holds 2 of 2

    Finished: 2 of 2 results committed, 1 rearrangement.

    """
  with_tool(() => {
    expect run_command("cut") == CommandResult { stdout: expected }
    expect run_command("", input: cut_link) == CommandResult { stdout: expected }
  })
}

test "a trace shows endorsements going forward and acknowledgments coming back" with scenarios {
  with_tool(() => {
    expect run_command("--trace", input: "members A B C D\nsubmit 0 x").stdout.starts_with("""
      tick 0: chain 1 is A B C | D
      tick 0:   A -> B: pass #1, endorsed by A (arrives at 1)
      tick 1:   B -> C: pass #1, endorsed by A B (arrives at 2)
      tick 2: C commits #1, endorsed by A B C
      tick 2:   C -> B: acknowledged by C (arrives at 3)
      tick 3:   B -> A: acknowledged by C B (arrives at 4)
      tick 4:   A -> D: follow #1 (arrives at 5)
      tick 5:   D -> A: confirm up to #1 (arrives at 6)

      Committed results
      """)
  })
}

test "a seed repeats its run, and another seed gives another" with scenarios {
  input = "members A B C D\ndelay 1 50\nlose 20 until 900\nsubmit 0 x\nsubmit 0 y"
  with_tool(() => {
    first = run_command("--seed 5", input: input)
    expect first.exit_code == 0 and run_command("--seed 5", input: input) == first
    expect run_command("--seed 6", input: input) != first
  })
}

test "a run that doesn't finish says so, and exits with 1" with scenarios {
  with_tool(() => {
    ran = run_command("", input: "members A B C D\nlose 100\nsubmit 0 x")
    expect ran.exit_code == 1 and ran.stdout.contains("Committed results\n  none\n")
    expect ran.stdout.ends_with("Unfinished: 0 of 1 result committed, 16 rearrangements.\n")
  })
}

test "two liars among four can cause a conflict, which exits with 4" with scenarios {
  input = "members A B C D\nfault A renumber until 1\nfault B blame\nsubmit 0 x"
  with_tool(() => {
    ran = run_command("", input: input)
    expect ran.exit_code == 4 and ran.stderr == ""
    expect ran.stdout.ends_with(
      `Conflict: #2 "x" and #1 "x" were both committed, with 2 of 4 members faulty.` + "\n"
    )
  })
}

test "a script that can't be used exits with 2" with scenarios {
  with_tool(() => {
    expect run_command("x")
      == CommandResult { exit_code: 2, stderr: "suspects: \"x\": no such file or folder\n" }
    expect run_command("", input: "members A B C D\ncut A E")
      == CommandResult { exit_code: 2, stderr: "suspects: line 2: no member is named `E`\n" }
    expect run_command("", input: "")
      == CommandResult { exit_code: 2, stderr: "suspects: the script has no `members` line\n" }
    expect run_command("--help").stdout.contains("usage")
  })
}

test "a reader that goes away ends the tool with 141" with scenarios {
  with_tool(() => {
    process = start_command("cut")
    process.close_output()
    expect process.wait_for_exit(1m) == 141
  })
}
