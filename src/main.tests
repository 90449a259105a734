import server/scenarios { CommandResult, start_command, write_file }
import ./command { output_of, run_tool }
import ./printed { expect_honest_totals, figure, timeline }

with scenarios

const small = "--viewers 100 --taps 12 --ticks 80"

test "it reports the exact total under faults" {
  output = output_of("{small} --loss 30 --repeat 30")
  for name in ["taps made", "counted at the roots", "root 0", "root 1", "root 2"] {
    expect figure(output, name) == 1200
  }

  expect figure(output, "messages lost") > 0 and figure(output, "messages repeated") > 0
  expect figure(output, "crashes") > 0 and figure(output, "server switches") > 0
  expect figure(output, "most slots at edges at once") > 0
  last_row = timeline(output).last() else panic("no timeline")
  expect last_row.values()[1..6] == [0, 1200, 1200, 1200, 1200]
  expect output.contains("  0  1,200    1,200       1,200       1,200  ")
  expect_honest_totals(output)
}

test "a calm stream leaves no bookkeeping" {
  output = output_of("{small} --loss 0 --repeat 0 --restart 0 --switch 0")
  for name in ["slots at edges", "slots at roots", "tokens at edges", "tokens on vanished phones"] {
    expect figure(output, name) == 0
  }

  expect figure(output, "messages lost") == 0 and figure(output, "messages repeated") == 0
}

test "a phone that leaves promptly leaves no slot, though its offer comes twice" {
  one_tap = "--viewers 1 --taps 1 --edges 1 --roots 1 --ticks 100 --linger 0"
  output = output_of("{one_tap} --loss 0 --restart 0 --repeat 100 --seed 2")
  expect figure(output, "counted at the roots") == 1
  expect figure(output, "slots at edges") == 0
}

test "it reports what vanished phones leave behind" {
  output = output_of("{small} --vanish 100")
  stranded = figure(output, "stranded on vanished phones")
  expect figure(output, "phones that vanished") == 100 and stranded >= 100
  for name in ["counted at the roots", "root 0", "root 1", "root 2"] {
    expect figure(output, name) == 1200 - stranded
  }

  expect_honest_totals(output)
  expect figure(output, "slots at edges") > 0 and figure(output, "tokens on vanished phones") > 0
}

test "the trace shows a handover step by step, and doesn't change the run" {
  one_tap = "--viewers 1 --taps 1 --edges 1 --roots 1 --ticks 1 --delay 1 --linger 0"
  arguments = "{one_tap} --loss 0 --repeat 0 --restart 0"
  (steps, report) = output_of("{arguments} --trace").cut_text("\n\n")
  expect report == output_of(arguments)

  events = steps.lines().map(line => line.cut(' ').1 else panic("no tick"))
  expect events.filter(event => event.contains("phone") and not event.contains("total")) == [
    "phone 2 arrives",
    "phone 2 taps",
    "phone 2 -> edge 1: offer in round 0",
    "edge 1 -> phone 2: slot 0 is open for round 0",
    "phone 2 -> edge 1: token of 1 for slot 0",
    "edge 1 -> phone 2: slot 0 was taken",
    // A timer keeps to its period, and here it fired before the confirmation came.
    "phone 2 -> edge 1: token of 1 for slot 0",
    "edge 1 -> phone 2: slot 0 was taken",
    "phone 2 -> edge 1: goodbye in round 1",
    "edge 1 -> phone 2: no slot is left from before round 1",
    "phone 2 leaves",
  ]
}

test "a stream with no viewers prints just this" {
  empty = "--viewers 0 --edges 1 --roots 1 --ticks 1 --delay 1"
  expect output_of("{empty} --loss 0 --repeat 0 --restart 0 --trace") == """
    1: the stream ends, and the faults stop
    2: edge 1 -> root 0: what's the total?
    3: root 0 -> edge 1: the total is 0

    tick  watching  made  counted  root shows  edge shows  phone shows  slots  tokens
       1         0     0        0           0           0            0      0       0
       2         0     0        0           0           0            0      0       0
       3         0     0        0           0           0            0      0       0

    Totals
      taps made                                      0
      counted at the roots                           0
      stranded on vanished phones                    0

    Displays
      root 0                                         0

    Leftover bookkeeping
      slots at edges                                 0
      most slots at edges at once                    0
      slots at roots                                 0
      tokens at edges                                0
      tokens on vanished phones                      0

    Traffic and faults
      messages delivered                             2
      messages lost                                  0
      messages repeated                              0
      messages to or from offline nodes              0
      crashes                                        0
      server switches                                0
      phones that vanished                           0

    """
}

test "a seed always plays the same stream" {
  sizes = "--viewers 30 --taps 8 --edges 3 --roots 2 --ticks 120 --linger 5 --delay 2"
  faults = "--loss 20 --repeat 25 --restart 3 --switch 10 --vanish 30"
  expect output_of("{sizes} {faults} --seed 1") == """
    tick  watching  made  counted  root shows  edge shows  phone shows  slots  tokens
      16         4     9        0           0           2            3      2       1
      32         5    39        1           1           7           10      4       1
      48         9    53       13          13          17           10      4       4
      64        13    94       35          35          30           29     11       7
      80        15   136       60          60          69           71     12       5
      96        18   175       60          60          95           95     16       6
     112        20   198       96          96         115          122     18       7
     128        19   233      139         139         160          147     15       6
     144         9   240      183         183         197          172     12       5
     160         4   240      206         206         206          206      5       2
     172         0   240      206         206         206          206      5       2

    Totals
      taps made                                    240
      counted at the roots                         206
      stranded on vanished phones                   34

    Displays
      root 0                                       206
      root 1                                       206

    Leftover bookkeeping
      slots at edges                                 5
      most slots at edges at once                   16
      slots at roots                                 0
      tokens at edges                                0
      tokens on vanished phones                      2

    Traffic and faults
      messages delivered                         1,515
      messages lost                                309
      messages repeated                            338
      messages to or from offline nodes            399
      crashes                                       52
      server switches                              181
      phones that vanished                           6

    """
}

test "the report agrees with the trace above it" {
  output = output_of("--viewers 10 --taps 5 --ticks 30 --linger 5 --vanish 30 --trace")
  (steps, some(report)) = output.cut_text("\n\n") else panic("no report")
  lines = steps.lines()
  for (name, words) in [
    ("taps made", " taps"),
    ("messages lost", "(lost)"),
    ("messages repeated", "(will come twice)"),
    ("messages to or from offline nodes", "(offline)"),
    ("crashes", " crashes"),
    ("server switches", " switches to "),
    ("phones that vanished", " vanishes"),
  ] {
    expect 0 < figure(report, name) == lines.count(line => line.contains(words))
  }

  tap_ticks =
    lines.filter(line => line.ends_with(" taps")).filter_map(line => line.cut(':').0.to_int())
  for row in timeline(report) {
    expect row["made"] == tap_ticks.count(tick => tick <= row["tick"])
  }
}

test "the timeline stays short however long the stream is" {
  expect 10 <= timeline(output_of("--viewers 1 --ticks {each(20, 39, 1000)}")).size <= 20
}

test "a reader that goes away ends either job with 141" {
  scenarios.run(main, autostart: false, () => {
    write_file("story.txt", "roots 1 edges 1 phones 1\n")
    for arguments in [small, "--script story.txt"] {
      process = start_command(arguments)
      process.close_output()
      expect process.wait_for_exit(1m) == 141
    }
  })
}

const smallest_script = "roots 1 edges 1 phones 1\n"

test "a script plays a lost confirmation, a switch and an old token" {
  story = """
    # The confirmation is lost, the phone switches, and its old token comes again.
    roots 1 edges 2 phones 1

    tap 3 3
    timer 3 1
    deliver 1
    deliver 3
    deliver 4
    lose 5   # the confirmation
    show
    tap\t3   2
    timer 3 2
    flush
    timer 1 0
    timer 2 0
    flush
    goodbye 3
    flush
    leave 3
    show 0
    show 3

    """

  arguments = each("--script story.txt", "--script=story.txt")
  expect output_of(arguments, files: [("story.txt", story)]) == """
    > roots 1 edges 2 phones 1
    > tap 3 3
    > timer 3 1
    #1 phone 3 -> edge 1: offer in round 0
    #2 phone 3 -> edge 1: what's the total?
    > deliver 1
    #3 edge 1 -> phone 3: slot 0 is open for round 0
    > deliver 3
    #4 phone 3 -> edge 1: token of 3 for slot 0
    > deliver 4
    #5 edge 1 -> phone 3: slot 0 was taken
    > lose 5
    > show
    made 3, on phones 0, at edges 3, counted 0, slots 0, tokens 1, on the wire 1
    > tap 3 2
    > timer 3 2
    #6 phone 3 -> edge 1: token of 3 for slot 0
    #7 phone 3 -> edge 2: offer in round 1
    #8 phone 3 -> edge 2: what's the total?
    > flush
    #9 edge 1 -> phone 3: the total is 3
    #10 edge 1 -> phone 3: slot 0 was taken
    #11 edge 2 -> phone 3: slot 0 is open for round 1
    #12 edge 2 -> phone 3: the total is 0
    #13 phone 3 -> edge 2: token of 2 for slot 0
    #14 edge 2 -> phone 3: slot 0 was taken
    > timer 1 0
    #15 edge 1 -> root 0: offer in round 0
    #16 edge 1 -> root 0: what's the total?
    > timer 2 0
    #17 edge 2 -> root 0: offer in round 0
    #18 edge 2 -> root 0: what's the total?
    > flush
    #19 root 0 -> edge 1: slot 0 is open for round 0
    #20 root 0 -> edge 1: the total is 0
    #21 root 0 -> edge 2: slot 1 is open for round 0
    #22 root 0 -> edge 2: the total is 0
    #23 edge 1 -> root 0: token of 3 for slot 0
    #24 edge 2 -> root 0: token of 2 for slot 1
    #25 root 0 -> edge 1: slot 0 was taken
    #26 root 0 -> edge 2: slot 1 was taken
    > goodbye 3
    #27 phone 3 -> edge 1: goodbye in round 2
    #28 phone 3 -> edge 2: goodbye in round 2
    > flush
    #29 edge 1 -> phone 3: no slot is left from before round 2
    #30 edge 2 -> phone 3: no slot is left from before round 2
    > leave 3
    > show 0
    root 0: holds 5, shows 5, slots 0, tokens 0
    > show 3
    phone 3: holds 0, shows 5, slots 0, tokens 0
    made 5, on phones 0, at edges 0, counted 5, slots 0, tokens 0, on the wire 0

    """
}

test "a goodbye is refused while a copy of an offer is on the wire" {
  outcome = run_tool("--script -", input: """
    roots 1 edges 1 phones 1
    tap 2 1
    timer 2 1
    repeat 1
    deliver 1
    deliver 4
    deliver 5
    deliver 6

    # The copy of the offer is still on its way.
    goodbye 2
    show

    """)

  expect outcome.exit_code == 2
  expect outcome.stderr == "taps: line 11: phone 2 still has an offer on the wire\n"
  expect outcome.stdout == """
    > roots 1 edges 1 phones 1
    > tap 2 1
    > timer 2 1
    #1 phone 2 -> edge 1: offer in round 0
    #2 phone 2 -> edge 1: what's the total?
    > repeat 1
    #3 phone 2 -> edge 1: offer in round 0
    > deliver 1
    #4 edge 1 -> phone 2: slot 0 is open for round 0
    > deliver 4
    #5 phone 2 -> edge 1: token of 1 for slot 0
    > deliver 5
    #6 edge 1 -> phone 2: slot 0 was taken
    > deliver 6

    """
}

test "a message that was lost can't be delivered" {
  outcome = run_tool("--script -", input: "{smallest_script}timer 2 1\nlose 1\ndeliver 1\n")
  expect outcome.exit_code == 2
  expect outcome.stderr == "taps: line 4: message 1 isn't on the wire\n"
  expect outcome.stdout == """
    > roots 1 edges 1 phones 1
    > timer 2 1
    #1 phone 2 -> edge 1: what's the total?
    > lose 1

    """
}

// Plays the steps that this output echoes and then one more, which has to stop the script.
fn expect_refusal(output: Str, step: Str, complaint: Str) {
  steps = output.lines().filter_map(line => line.strip_prefix("> ")).join("\n")
  expect run_tool("--script -", input: "{steps}\n{step}\nshow\n")
    == CommandResult { exit_code: 2, stdout: "{output}\n", stderr: "taps: {complaint}\n" }
}

test "a phone that's tapped after its goodbye can't leave on the old answer" {
  output = """
    > roots 1 edges 2 phones 1
    > tap 3 1
    > timer 3 1
    #1 phone 3 -> edge 1: offer in round 0
    #2 phone 3 -> edge 1: what's the total?
    > flush
    #3 edge 1 -> phone 3: slot 0 is open for round 0
    #4 edge 1 -> phone 3: the total is 0
    #5 phone 3 -> edge 1: token of 1 for slot 0
    #6 edge 1 -> phone 3: slot 0 was taken
    > goodbye 3
    #7 phone 3 -> edge 1: goodbye in round 1
    > deliver 7
    #8 edge 1 -> phone 3: no slot is left from before round 1
    > tap 3 2
    > deliver 8
    > timer 3 2
    #9 phone 3 -> edge 2: offer in round 1
    #10 phone 3 -> edge 2: what's the total?
    > flush
    #11 edge 2 -> phone 3: slot 0 is open for round 1
    #12 edge 2 -> phone 3: the total is 0
    #13 phone 3 -> edge 2: token of 2 for slot 0
    #14 edge 2 -> phone 3: slot 0 was taken
    > goodbye 3
    #15 phone 3 -> edge 1: goodbye in round 2
    #16 phone 3 -> edge 2: goodbye in round 2
    > lose 15
    > flush
    #17 edge 2 -> phone 3: no slot is left from before round 2
    """

  expect_refusal(output, "leave 3", "line 14: phone 3 needs an answer to its goodbye from edge 1")
}

test "a slot can't expire twice" {
  output = """
    > roots 1 edges 1 phones 1
    > tap 2 1
    > timer 2 1
    #1 phone 2 -> edge 1: offer in round 0
    #2 phone 2 -> edge 1: what's the total?
    > lose 2
    > deliver 1
    #3 edge 1 -> phone 2: slot 0 is open for round 0
    > lose 3
    > expire 1 2
    """

  expect_refusal(output, "expire 1 2", "line 8: edge 1 has no slot open for phone 2")
}

test "an edge that's down can't expire a slot" {
  output = """
    > roots 1 edges 1 phones 1
    > tap 2 1
    > timer 2 1
    #1 phone 2 -> edge 1: offer in round 0
    #2 phone 2 -> edge 1: what's the total?
    > lose 2
    > deliver 1
    #3 edge 1 -> phone 2: slot 0 is open for round 0
    > lose 3
    > crash 1
    """

  expect_refusal(output, "expire 1 2", "line 8: edge 1 is down")
}

test "a root can't expire a slot" {
  output = """
    > roots 1 edges 1 phones 1
    > tap 2 1
    > timer 2 1
    #1 phone 2 -> edge 1: offer in round 0
    #2 phone 2 -> edge 1: what's the total?
    > flush
    #3 edge 1 -> phone 2: slot 0 is open for round 0
    #4 edge 1 -> phone 2: the total is 0
    #5 phone 2 -> edge 1: token of 1 for slot 0
    #6 edge 1 -> phone 2: slot 0 was taken
    > timer 1 0
    #7 edge 1 -> root 0: offer in round 0
    #8 edge 1 -> root 0: what's the total?
    > crash 1
    > flush
    #9 root 0 -> edge 1: slot 0 is open for round 0
    #10 root 0 -> edge 1: the total is 0
    #9 root 0 -> edge 1: slot 0 is open for round 0 (offline)
    #10 root 0 -> edge 1: the total is 0 (offline)
    """

  expect_refusal(output, "expire 0 1", "line 8: root 0 isn't one of the edges")
}

test "a script with no steps is refused at the line after its last" {
  for (input, line) in [("", 1), ("# No steps.\n\n", 3)] {
    stderr = "taps: line {line}: the first step must be `roots R edges E phones P`\n"
    expect run_tool("--script -", input) == CommandResult { exit_code: 2, stderr }
  }
}

test "a script may have a byte-order mark, CR LF, any comment and no last newline" {
  not_utf8: List<u8> = [0xff]
  input = concat(["\u{feff}roots 1 edges 1 phones 1\r\n# ", not_utf8, "\r\ntap 02 7"])
  expect run_tool("--script -", input) == CommandResult {
    stdout: """
      > roots 1 edges 1 phones 1
      > tap 02 7
      made 7, on phones 7, at edges 0, counted 0, slots 0, tokens 0, on the wire 0

      """,
  }
}

test "a comment may touch a number, and leading zeros are echoed" {
  input = "\u{feff}roots 1 edges 1 phones 1\r\n\r\ntap 02 1000000# the most\r\nshow 002"
  expect run_tool("--script -", input) == CommandResult {
    stdout: """
      > roots 1 edges 1 phones 1
      > tap 02 1000000
      > show 002
      phone 2: holds 1000000, shows 1000000, slots 0, tokens 0
      made 1000000, on phones 1000000, at edges 0, counted 0, slots 0, tokens 0, on the wire 0

      """,
  }
}

test "a script that can't be read is refused" {
  outcome = run_tool("--script missing.txt")
  expect outcome.exit_code == 2 and outcome.stdout == ""
  expect outcome.stderr.contains("missing.txt")
}
