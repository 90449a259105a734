// What the command prints for a seeded run. Its options are tested in options.tests, and its
// scripts in transcript.tests.
import server/scenarios { start_command, write_file }
import ./command { output_of, run_tool }
import ./printed { expect_honest_totals, figure, timeline }

with scenarios

const small = "--viewers 100 --taps 12 --ticks 80"

test "it reports the exact total under faults" {
  output = output_of("{small} --loss 30 --repeat 30")
  for name in ["taps made", "counted at the roots", "root 0", "root 1", "root 2"] {
    expect figure(output, name) == 1200
  }

  expect figure(output, "messages lost") > 0 and figure(output, "messages repeated") > 0
  expect figure(output, "crashes") > 0 and figure(output, "server switches") > 0
  expect figure(output, "most slots at edges at once") > 0
  last_row = timeline(output).last() else panic("no timeline")
  expect last_row.values()[1..6] == [0, 1200, 1200, 1200, 1200]
  expect output.contains("  0  1,200    1,200       1,200       1,200  ")
  expect_honest_totals(output)
}

test "a calm stream leaves no bookkeeping" {
  output = output_of("{small} --loss 0 --repeat 0 --restart 0 --switch 0")
  for name in ["slots at edges", "slots at roots", "tokens at edges", "tokens on vanished phones"] {
    expect figure(output, name) == 0
  }

  expect figure(output, "messages lost") == 0 and figure(output, "messages repeated") == 0
}

test "a phone that leaves promptly leaves no slot, though its offer comes twice" {
  one_tap = "--viewers 1 --taps 1 --edges 1 --roots 1 --ticks 100 --linger 0"
  output = output_of("{one_tap} --loss 0 --restart 0 --repeat 100 --seed 2")
  expect figure(output, "counted at the roots") == 1
  expect figure(output, "slots at edges") == 0
}

test "it reports what vanished phones leave behind" {
  output = output_of("{small} --vanish 100")
  stranded = figure(output, "stranded on vanished phones")
  expect figure(output, "phones that vanished") == 100 and stranded >= 100
  for name in ["counted at the roots", "root 0", "root 1", "root 2"] {
    expect figure(output, name) == 1200 - stranded
  }

  expect_honest_totals(output)
  expect figure(output, "slots at edges") > 0 and figure(output, "tokens on vanished phones") > 0
}

test "the trace shows a handover step by step, and doesn't change the run" {
  one_tap = "--viewers 1 --taps 1 --edges 1 --roots 1 --ticks 1 --delay 1 --linger 0"
  arguments = "{one_tap} --loss 0 --repeat 0 --restart 0"
  (steps, report) = output_of("{arguments} --trace").cut_text("\n\n")
  expect report == output_of(arguments)

  events = steps.lines().map(line => line.cut(' ').1 else panic("no tick"))
  expect events.filter(event => event.contains("phone") and not event.contains("total")) == [
    "phone 2 arrives",
    "phone 2 taps",
    "phone 2 -> edge 1: offer in round 0",
    "edge 1 -> phone 2: slot 0 is open for round 0",
    "phone 2 -> edge 1: token of 1 for slot 0",
    "edge 1 -> phone 2: slot 0 was taken",
    // A timer keeps to its period, and here it fired before the confirmation came.
    "phone 2 -> edge 1: token of 1 for slot 0",
    "edge 1 -> phone 2: slot 0 was taken",
    "phone 2 -> edge 1: goodbye in round 1",
    "edge 1 -> phone 2: no slot is left from before round 1",
    "phone 2 leaves",
  ]
}

test "a stream with no viewers prints just this" {
  empty = "--viewers 0 --edges 1 --roots 1 --ticks 1 --delay 1"
  expect output_of("{empty} --loss 0 --repeat 0 --restart 0 --trace") == """
    1: the stream ends, and the faults stop
    2: edge 1 -> root 0: what's the total?
    3: root 0 -> edge 1: the total is 0

    tick  watching  made  counted  root shows  edge shows  phone shows  slots  tokens
       1         0     0        0           0           0            0      0       0
       2         0     0        0           0           0            0      0       0
       3         0     0        0           0           0            0      0       0

    Totals
      taps made                                      0
      counted at the roots                           0
      stranded on vanished phones                    0

    Displays
      root 0                                         0

    Leftover bookkeeping
      slots at edges                                 0
      most slots at edges at once                    0
      slots at roots                                 0
      tokens at edges                                0
      tokens on vanished phones                      0

    Traffic and faults
      messages delivered                             2
      messages lost                                  0
      messages repeated                              0
      messages to or from offline nodes              0
      crashes                                        0
      server switches                                0
      phones that vanished                           0

    """
}

test "a seed always plays the same stream" {
  sizes = "--viewers 30 --taps 8 --edges 3 --roots 2 --ticks 120 --linger 5 --delay 2"
  faults = "--loss 20 --repeat 25 --restart 3 --switch 10 --vanish 30"
  expect output_of("{sizes} {faults} --seed 1") == """
    tick  watching  made  counted  root shows  edge shows  phone shows  slots  tokens
      16         4     9        0           0           2            3      2       1
      32         5    39        1           1           7           10      4       1
      48         9    53       13          13          17           10      4       4
      64        13    94       35          35          30           29     11       7
      80        15   136       60          60          69           71     12       5
      96        18   175       60          60          95           95     16       6
     112        20   198       96          96         115          122     18       7
     128        19   233      139         139         160          147     15       6
     144         9   240      183         183         197          172     12       5
     160         4   240      206         206         206          206      5       2
     172         0   240      206         206         206          206      5       2

    Totals
      taps made                                    240
      counted at the roots                         206
      stranded on vanished phones                   34

    Displays
      root 0                                       206
      root 1                                       206

    Leftover bookkeeping
      slots at edges                                 5
      most slots at edges at once                   16
      slots at roots                                 0
      tokens at edges                                0
      tokens on vanished phones                      2

    Traffic and faults
      messages delivered                         1,515
      messages lost                                309
      messages repeated                            338
      messages to or from offline nodes            399
      crashes                                       52
      server switches                              181
      phones that vanished                           6

    """
}

test "the report agrees with the trace above it" {
  output = output_of("--viewers 10 --taps 5 --ticks 30 --linger 5 --vanish 30 --trace")
  (steps, some(report)) = output.cut_text("\n\n") else panic("no report")
  lines = steps.lines()
  for (name, words) in [
    ("taps made", " taps"),
    ("messages lost", "(lost)"),
    ("messages repeated", "(will come twice)"),
    ("messages to or from offline nodes", "(offline)"),
    ("crashes", " crashes"),
    ("server switches", " switches to "),
    ("phones that vanished", " vanishes"),
  ] {
    expect 0 < figure(report, name) == lines.count(line => line.contains(words))
  }

  tap_ticks =
    lines.filter(line => line.ends_with(" taps")).filter_map(line => line.cut(':').0.to_int())
  for row in timeline(report) {
    expect row["made"] == tap_ticks.count(tick => tick <= row["tick"])
  }
}

test "the timeline stays short however long the stream is" {
  expect 10 <= timeline(output_of("--viewers 1 --ticks {each(20, 39, 1000)}")).size <= 20
}

test "a reader that goes away ends either job with 141" {
  scenarios.run(main, autostart: false, () => {
    write_file("story.txt", "roots 1 edges 1 phones 1\n")
    for arguments in [small, "--script story.txt"] {
      process = start_command(arguments)
      process.close_output()
      expect process.wait_for_exit(1m) == 141
    }
  })
}
