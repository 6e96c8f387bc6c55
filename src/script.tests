test "every kind of line is read" {
  script = parse("""
    # A comment.
    members A B C D

    delay 2 5
    submit 7   washer #12:  pass
    fault B frame D from 2
    fault C slow 9 until 95
    fault A blame
    fault D mutiny from 4
    cut B D from 3 until 90
    lose 10 until 4
    lose 1 from 20
    stop 500
    patience 40
    strikes 3
    """)
  expect script == Script {
    names: ["A", "B", "C", "D"],
    delay: Delay { least: 2, most: 5 },
    submissions: [Submission { tick: 7, text: "washer #12:  pass" }],
    faults: [
      Fault { member: 1, trick: :frame(3), window: Window { from: 2 } },
      Fault { member: 2, trick: :slow(9), window: Window { until: 95 } },
      Fault { member: 0, trick: :blame, window: Window {} },
      Fault { member: 3, trick: :mutiny, window: Window { from: 4 } },
    ],
    outages: [
      Outage { trouble: :cut(1, 3), window: Window { from: 3, until: 90 } },
      Outage { trouble: :loss(10), window: Window { until: 4 } },
      Outage { trouble: :loss(1), window: Window { from: 20 } },
    ],
    stop: 500,
    patience: 40,
    strike_limit: 3,
  }

  expect script.last_change() == 95
}

fn complaint(text: Str) -> Text {
  _ = parse(text) catch e { return e.message }
  "none"
}

test complaint {
  "# nothing"                         => "the script has no `members` line"
  "submit 0 x"                        => "the script has to begin with `members`"
  "members A B C"                     => "it takes at least 4 members to have a spare"
  "members A B C A"                   => "two members are named `A`"
  "members A B C D\nstop 1\nstop 2"   => "there is already a `stop` line"
  "\u{feff}members A B C D\r\nstop 1" => "none"
}

expect complaint("members A B C D # four servers")
  == "a name can't begin with `#`, and a comment needs its own line"

fn line_complaint(line: Str) -> Text { complaint("members A B C D\n{line}") }

test line_complaint {
  "members E F G H"                       => "there is already a `members` line"
  "dance"                                 => "no line begins with `dance`"
  "submit 4"                              => "expected `submit TICK TEXT`"
  "submit -1 x"                           => "`-1` isn't a number from 0 to 4294967295"
  "submit 4294967296 x"                   => "`4294967296` isn't a number from 0 to 4294967295"
  "submit 0 \u{1b}[2J"                    => "the line has a control character"
  "delay 0 1"                             => "a delay needs 1 <= LEAST <= MOST"
  "delay 3 2"                             => "a delay needs 1 <= LEAST <= MOST"
  "cut A E"                               => "no member is named `E`"
  "cut A A"                               => "a cut needs two different members"
  "cut A B from 5 until 5"                => "`until` has to be later than `from`"
  "cut A B at 5"                          => "expected `[from TICK] [until TICK]`"
  "fault B"                               => "expected `fault MEMBER KIND`"
  "fault B sulk"                          => "no fault is named `sulk`"
  "fault B slow"                          => "expected `fault MEMBER slow TICKS`"
  "fault A frame C"                       => "the head sends nothing back, so it can't frame"
  "delay 1 2\ndelay 1 2"                  => "there is already a `delay` line"
  "delay 1"                               => "expected `delay LEAST MOST`"
  "cut A"                                 => "expected `cut MEMBER MEMBER`"
  "fault B frame"                         => "expected `fault MEMBER frame MEMBER`"
  "stop"                                  => "expected `stop TICK`"
  "lose"                                  => "expected `lose PERCENT`"
  "lose half"                             => "expected `lose PERCENT`"
  "patience"                              => "expected `patience TICKS`"
  "patience 0"                            => "patience has to be at least 1"
  "patience 1\npatience 1"                => "there is already a `patience` line"
  "patience 1\nfault A frame C"           => "none"
  "fault A withhold\n  patience 1"        => "none"
  "fault A withhold\n# patience 1\ndance" => "the head sends nothing back, so it can't withhold"
  "strikes"                               => "expected `strikes COUNT`"
  "strikes 2 from 5"                      => "expected `strikes COUNT`"
  "strikes 0"                             => "strikes have to be from 1 to 4294967295"
  "strikes -1"                            => "strikes have to be from 1 to 4294967295"
  "strikes two"                           => "strikes have to be from 1 to 4294967295"
  "strikes 4294967296"                    => "strikes have to be from 1 to 4294967295"
  "strikes 4294967295"                    => "none"
  "strikes 1\nstrikes 1"                  => "there is already a `strikes` line"
  "lose 101"                              => "a percentage is from 0 to 100"
}

expect parse("\nmembers A B C D\n\ndance") fails ScriptError { line: 4, .. }

// A `submit` line is left out, since all the rest of it is the result's text.
test "a comment after a line is refused, and never read as part of it" {
  line = each(
    "",
    "\ndelay 1 2",
    "\nfault B drop",
    "\nfault B frame C",
    "\nfault B slow 1 from 2",
    "\ncut A B until 3",
    "\nlose 1 from 2 until 3",
    "\nstop 1",
    "\npatience 1",
    "\nstrikes 1",
  )
  text = "members A B C D{line}"
  expect complaint(text) == "none"
  expect parse(text + each(" #", " # a note", "\t#note", " ## 5")) fails ScriptError { .. }
}
