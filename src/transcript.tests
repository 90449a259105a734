// What the command prints for a script. Random scripts are in model.tests.
import server/scenarios { CommandResult }
import ./command { output_of, run_tool }

with scenarios

const cast = "roots 1 edges 2 phones 1"
const offered = "roots 1 edges 2 phones 1; tap 3 1; timer 3 2; timer 3 1"

// The script whose steps this output echoes.
fn script_of(output: Str) -> Text {
  output.lines().filter_map(line => line.strip_prefix("> ")).join("\n")
}

// Plays the steps that this output echoes, and expects all of it back.
fn expect_output(output: Str) {
  expect output_of("--script -", input: script_of(output)) == "{output}\n"
}

// The same, with one more step, which has to stop the script.
fn expect_refusal(output: Str, step: Str, complaint: Str) {
  expect run_tool("--script -", input: "{script_of(output)}\n{step}\nshow\n")
    == CommandResult { exit_code: 2, stdout: "{output}\n", stderr: "taps: {complaint}\n" }
}

// Where and why these lines stop the script. Semicolons separate them.
fn stop_in(lines: Str) -> Text {
  outcome = run_tool("--script -", input: lines.replace(";", "\n") + "\n")
  expect outcome.exit_code == 2
  outcome.stderr.trim_prefix("taps: line ").trim_suffix("\n")
}

// Handovers and goodbyes

test "a script plays a lost confirmation, a switch and an old token" {
  story = """
    # The confirmation is lost, the phone switches, and its old token comes again.
    roots 1 edges 2 phones 1

    tap 3 3
    timer 3 1
    deliver 1
    deliver 3
    deliver 4
    lose 5   # the confirmation
    show
    tap\t3   2
    timer 3 2
    flush
    timer 1 0
    timer 2 0
    flush
    goodbye 3
    flush
    leave 3
    show 0
    show 3

    """

  arguments = each("--script story.txt", "--script=story.txt")
  expect output_of(arguments, files: [("story.txt", story)]) == """
    > roots 1 edges 2 phones 1
    > tap 3 3
    > timer 3 1
    #1 phone 3 -> edge 1: offer in round 0
    #2 phone 3 -> edge 1: what's the total?
    > deliver 1
    #3 edge 1 -> phone 3: slot 0 is open for round 0
    > deliver 3
    #4 phone 3 -> edge 1: token of 3 for slot 0
    > deliver 4
    #5 edge 1 -> phone 3: slot 0 was taken
    > lose 5
    > show
    made 3, on phones 0, at edges 3, counted 0, slots 0, tokens 1, on the wire 1
    > tap 3 2
    > timer 3 2
    #6 phone 3 -> edge 1: token of 3 for slot 0
    #7 phone 3 -> edge 2: offer in round 1
    #8 phone 3 -> edge 2: what's the total?
    > flush
    #9 edge 1 -> phone 3: the total is 3
    #10 edge 1 -> phone 3: slot 0 was taken
    #11 edge 2 -> phone 3: slot 0 is open for round 1
    #12 edge 2 -> phone 3: the total is 0
    #13 phone 3 -> edge 2: token of 2 for slot 0
    #14 edge 2 -> phone 3: slot 0 was taken
    > timer 1 0
    #15 edge 1 -> root 0: offer in round 0
    #16 edge 1 -> root 0: what's the total?
    > timer 2 0
    #17 edge 2 -> root 0: offer in round 0
    #18 edge 2 -> root 0: what's the total?
    > flush
    #19 root 0 -> edge 1: slot 0 is open for round 0
    #20 root 0 -> edge 1: the total is 0
    #21 root 0 -> edge 2: slot 1 is open for round 0
    #22 root 0 -> edge 2: the total is 0
    #23 edge 1 -> root 0: token of 3 for slot 0
    #24 edge 2 -> root 0: token of 2 for slot 1
    #25 root 0 -> edge 1: slot 0 was taken
    #26 root 0 -> edge 2: slot 1 was taken
    > goodbye 3
    #27 phone 3 -> edge 1: goodbye in round 2
    #28 phone 3 -> edge 2: goodbye in round 2
    > flush
    #29 edge 1 -> phone 3: no slot is left from before round 2
    #30 edge 2 -> phone 3: no slot is left from before round 2
    > leave 3
    > show 0
    root 0: holds 5, shows 5, slots 0, tokens 0
    > show 3
    phone 3: holds 0, shows 5, slots 0, tokens 0
    made 5, on phones 0, at edges 0, counted 5, slots 0, tokens 0, on the wire 0

    """
}

test "a crashed phone misses its messages, and then sends its tokens in order of edge" {
  expect_output("""
    > roots 1 edges 2 phones 1
    > tap 3 1500
    > timer 3 2
    #1 phone 3 -> edge 2: offer in round 0
    #2 phone 3 -> edge 2: what's the total?
    > deliver 1
    #3 edge 2 -> phone 3: slot 0 is open for round 0
    > deliver 3
    #4 phone 3 -> edge 2: token of 1500 for slot 0
    > lose 4
    > tap 3 1
    > timer 3 1
    #5 phone 3 -> edge 2: token of 1500 for slot 0
    #6 phone 3 -> edge 1: offer in round 1
    #7 phone 3 -> edge 1: what's the total?
    > lose 5
    > deliver 6
    #8 edge 1 -> phone 3: slot 0 is open for round 1
    > deliver 8
    #9 phone 3 -> edge 1: token of 1 for slot 0
    > lose 9
    > crash 3
    > flush
    #10 edge 2 -> phone 3: the total is 0
    #11 edge 1 -> phone 3: the total is 0
    #10 edge 2 -> phone 3: the total is 0 (offline)
    #11 edge 1 -> phone 3: the total is 0 (offline)
    > show 3
    phone 3: holds 0, shows 1501, slots 0, tokens 2
    > show
    made 1501, on phones 1501, at edges 0, counted 0, slots 2, tokens 2, on the wire 0
    > restart 3
    > timer 3 2
    #12 phone 3 -> edge 1: token of 1 for slot 0
    #13 phone 3 -> edge 2: token of 1500 for slot 0
    #14 phone 3 -> edge 2: what's the total?
    > flush
    #15 edge 1 -> phone 3: slot 0 was taken
    #16 edge 2 -> phone 3: slot 0 was taken
    #17 edge 2 -> phone 3: the total is 1500
    > goodbye 3
    #18 phone 3 -> edge 1: goodbye in round 2
    #19 phone 3 -> edge 2: goodbye in round 2
    made 1501, on phones 0, at edges 1501, counted 0, slots 0, tokens 0, on the wire 2
    """)
}

test "a root's timer sends its slots and its count, and a root's display survives a crash" {
  expect_output("""
    > roots 2 edges 1 phones 1
    > tap 3 4
    > timer 3 2
    #1 phone 3 -> edge 2: offer in round 0
    #2 phone 3 -> edge 2: what's the total?
    > flush
    #3 edge 2 -> phone 3: slot 0 is open for round 0
    #4 edge 2 -> phone 3: the total is 0
    #5 phone 3 -> edge 2: token of 4 for slot 0
    #6 edge 2 -> phone 3: slot 0 was taken
    > timer 2 0
    #7 edge 2 -> root 0: offer in round 0
    #8 edge 2 -> root 0: what's the total?
    > deliver 7
    #9 root 0 -> edge 2: slot 0 is open for round 0
    > lose 9
    > timer 0
    #10 root 0 -> edge 2: slot 0 is open for round 0
    #11 root 0 -> root 1: my count is 0
    > flush
    #12 root 0 -> edge 2: the total is 0
    #13 edge 2 -> root 0: token of 4 for slot 0
    #14 root 0 -> edge 2: slot 0 was taken
    > timer 0
    #15 root 0 -> root 1: my count is 4
    > flush
    > crash 1
    > timer 0
    #16 root 0 -> root 1: my count is 4
    > flush
    #16 root 0 -> root 1: my count is 4 (offline)
    > restart 1
    > show 1
    root 1: holds 0, shows 4, slots 0, tokens 0
    made 4, on phones 0, at edges 0, counted 4, slots 0, tokens 0, on the wire 0
    """)
}

test "a goodbye clears the slot of a repeated offer, and a phone that has left gets nothing" {
  expect_output("""
    > roots 1 edges 1 phones 1
    > tap 2 1
    > timer 2 1
    #1 phone 2 -> edge 1: offer in round 0
    #2 phone 2 -> edge 1: what's the total?
    > lose 2
    > repeat 1
    #3 phone 2 -> edge 1: offer in round 0
    > deliver 1
    #4 edge 1 -> phone 2: slot 0 is open for round 0
    > deliver 4
    #5 phone 2 -> edge 1: token of 1 for slot 0
    > deliver 5
    #6 edge 1 -> phone 2: slot 0 was taken
    > deliver 6
    > deliver 3
    #7 edge 1 -> phone 2: slot 1 is open for round 0
    > lose 7
    > show 1
    edge 1: holds 1, shows 1, slots 1, tokens 0
    > goodbye 2
    #8 phone 2 -> edge 1: goodbye in round 1
    > repeat 8
    #9 phone 2 -> edge 1: goodbye in round 1
    > deliver 8
    #10 edge 1 -> phone 2: no slot is left from before round 1
    > deliver 10
    > leave 2
    > flush
    #11 edge 1 -> phone 2: no slot is left from before round 1
    #11 edge 1 -> phone 2: no slot is left from before round 1 (offline)
    made 1, on phones 0, at edges 1, counted 0, slots 0, tokens 0, on the wire 0
    """)
}

test "two edges open a slot for the same taps, and the phone declines the second" {
  expect_output("""
    > roots 1 edges 2 phones 1
    > tap 3 5
    > timer 3 1
    #1 phone 3 -> edge 1: offer in round 0
    #2 phone 3 -> edge 1: what's the total?
    > timer 3 2
    #3 phone 3 -> edge 2: offer in round 0
    #4 phone 3 -> edge 2: what's the total?
    > flush
    #5 edge 1 -> phone 3: slot 0 is open for round 0
    #6 edge 1 -> phone 3: the total is 0
    #7 edge 2 -> phone 3: slot 0 is open for round 0
    #8 edge 2 -> phone 3: the total is 0
    #9 phone 3 -> edge 1: token of 5 for slot 0
    #10 phone 3 -> edge 2: slot 0 is declined
    #11 edge 1 -> phone 3: slot 0 was taken
    > show 1
    edge 1: holds 5, shows 5, slots 0, tokens 0
    > show 2
    edge 2: holds 0, shows 0, slots 0, tokens 0
    made 5, on phones 0, at edges 5, counted 0, slots 0, tokens 0, on the wire 0
    """)
}

test "an edge switches root with its token lost, and that token then comes twice" {
  expect_output("""
    > roots 2 edges 1 phones 1
    > tap 3 4
    > timer 3 2
    #1 phone 3 -> edge 2: offer in round 0
    #2 phone 3 -> edge 2: what's the total?
    > flush
    #3 edge 2 -> phone 3: slot 0 is open for round 0
    #4 edge 2 -> phone 3: the total is 0
    #5 phone 3 -> edge 2: token of 4 for slot 0
    #6 edge 2 -> phone 3: slot 0 was taken
    > timer 2 0
    #7 edge 2 -> root 0: offer in round 0
    #8 edge 2 -> root 0: what's the total?
    > lose 8
    > deliver 7
    #9 root 0 -> edge 2: slot 0 is open for round 0
    > deliver 9
    #10 edge 2 -> root 0: token of 4 for slot 0
    > lose 10
    > tap 3 2
    > timer 3 2
    #11 phone 3 -> edge 2: offer in round 1
    #12 phone 3 -> edge 2: what's the total?
    > flush
    #13 edge 2 -> phone 3: slot 1 is open for round 1
    #14 edge 2 -> phone 3: the total is 4
    #15 phone 3 -> edge 2: token of 2 for slot 1
    #16 edge 2 -> phone 3: slot 1 was taken
    > show
    made 6, on phones 0, at edges 6, counted 0, slots 1, tokens 1, on the wire 0
    > timer 2 1
    #17 edge 2 -> root 0: token of 4 for slot 0
    #18 edge 2 -> root 1: offer in round 1
    #19 edge 2 -> root 1: what's the total?
    > repeat 17
    #20 edge 2 -> root 0: token of 4 for slot 0
    > flush
    #21 root 0 -> edge 2: slot 0 was taken
    #22 root 1 -> edge 2: slot 0 is open for round 1
    #23 root 1 -> edge 2: the total is 0
    #24 root 0 -> edge 2: slot 0 was taken
    #25 edge 2 -> root 1: token of 2 for slot 0
    #26 root 1 -> edge 2: slot 0 was taken
    > timer 0
    #27 root 0 -> root 1: my count is 4
    > timer 1
    #28 root 1 -> root 0: my count is 2
    > flush
    > show 0
    root 0: holds 4, shows 6, slots 0, tokens 0
    > show 1
    root 1: holds 2, shows 6, slots 0, tokens 0
    made 6, on phones 0, at edges 0, counted 6, slots 0, tokens 0, on the wire 0
    """)
}

// Expiring a slot

test "a vanished phone's slot expires, and stays gone when its edge restarts" {
  expect_output("""
    > roots 1 edges 1 phones 1
    > tap 2 3
    > timer 2 1
    #1 phone 2 -> edge 1: offer in round 0
    #2 phone 2 -> edge 1: what's the total?
    > crash 2
    > flush
    #3 edge 1 -> phone 2: slot 0 is open for round 0
    #4 edge 1 -> phone 2: the total is 0
    #3 edge 1 -> phone 2: slot 0 is open for round 0 (offline)
    #4 edge 1 -> phone 2: the total is 0 (offline)
    > show 1
    edge 1: holds 0, shows 0, slots 1, tokens 0
    > expire 1 2
    > crash 1
    > restart 1
    > show 1
    edge 1: holds 0, shows 0, slots 0, tokens 0
    made 3, on phones 3, at edges 0, counted 0, slots 0, tokens 0, on the wire 0
    """)
}

test "a phone whose slot has expired gets the next one, and its taps are counted" {
  expect_output("""
    > roots 1 edges 1 phones 1
    > tap 2 4
    > timer 2 1
    #1 phone 2 -> edge 1: offer in round 0
    #2 phone 2 -> edge 1: what's the total?
    > lose 2
    > deliver 1
    #3 edge 1 -> phone 2: slot 0 is open for round 0
    > lose 3
    > expire 1 2
    > show
    made 4, on phones 4, at edges 0, counted 0, slots 0, tokens 0, on the wire 0
    > timer 2 1
    #4 phone 2 -> edge 1: offer in round 0
    #5 phone 2 -> edge 1: what's the total?
    > flush
    #6 edge 1 -> phone 2: slot 1 is open for round 0
    #7 edge 1 -> phone 2: the total is 0
    #8 phone 2 -> edge 1: token of 4 for slot 1
    #9 edge 1 -> phone 2: slot 1 was taken
    > timer 1 0
    #10 edge 1 -> root 0: offer in round 0
    #11 edge 1 -> root 0: what's the total?
    > flush
    #12 root 0 -> edge 1: slot 0 is open for round 0
    #13 root 0 -> edge 1: the total is 0
    #14 edge 1 -> root 0: token of 4 for slot 0
    #15 root 0 -> edge 1: slot 0 was taken
    made 4, on phones 0, at edges 0, counted 4, slots 0, tokens 0, on the wire 0
    """)
}

test "expiring a slot leaves the phone's other slot, and the edge's" {
  expect_output("""
    > roots 1 edges 2 phones 2
    > tap 3 1
    > tap 4 2
    > timer 3 1
    #1 phone 3 -> edge 1: offer in round 0
    #2 phone 3 -> edge 1: what's the total?
    > timer 3 2
    #3 phone 3 -> edge 2: offer in round 0
    #4 phone 3 -> edge 2: what's the total?
    > timer 4 1
    #5 phone 4 -> edge 1: offer in round 0
    #6 phone 4 -> edge 1: what's the total?
    > crash 3
    > crash 4
    > flush
    #7 edge 1 -> phone 3: slot 0 is open for round 0
    #8 edge 1 -> phone 3: the total is 0
    #9 edge 2 -> phone 3: slot 0 is open for round 0
    #10 edge 2 -> phone 3: the total is 0
    #11 edge 1 -> phone 4: slot 1 is open for round 0
    #12 edge 1 -> phone 4: the total is 0
    #7 edge 1 -> phone 3: slot 0 is open for round 0 (offline)
    #8 edge 1 -> phone 3: the total is 0 (offline)
    #9 edge 2 -> phone 3: slot 0 is open for round 0 (offline)
    #10 edge 2 -> phone 3: the total is 0 (offline)
    #11 edge 1 -> phone 4: slot 1 is open for round 0 (offline)
    #12 edge 1 -> phone 4: the total is 0 (offline)
    > expire 1 3
    > show 1
    edge 1: holds 0, shows 0, slots 1, tokens 0
    > show 2
    edge 2: holds 0, shows 0, slots 1, tokens 0
    > restart 4
    > timer 4 1
    #13 phone 4 -> edge 1: offer in round 0
    #14 phone 4 -> edge 1: what's the total?
    > flush
    #15 edge 1 -> phone 4: slot 1 is open for round 0
    #16 edge 1 -> phone 4: the total is 0
    #17 phone 4 -> edge 1: token of 2 for slot 1
    #18 edge 1 -> phone 4: slot 1 was taken
    made 3, on phones 1, at edges 2, counted 0, slots 1, tokens 0, on the wire 0
    """)
}

test "a phone says goodbye to an edge whose slot has expired" {
  expect_output("""
    > roots 1 edges 2 phones 1
    > tap 3 2
    > timer 3 1
    #1 phone 3 -> edge 1: offer in round 0
    #2 phone 3 -> edge 1: what's the total?
    > lose 2
    > deliver 1
    #3 edge 1 -> phone 3: slot 0 is open for round 0
    > lose 3
    > timer 3 2
    #4 phone 3 -> edge 2: offer in round 0
    #5 phone 3 -> edge 2: what's the total?
    > flush
    #6 edge 2 -> phone 3: slot 0 is open for round 0
    #7 edge 2 -> phone 3: the total is 0
    #8 phone 3 -> edge 2: token of 2 for slot 0
    #9 edge 2 -> phone 3: slot 0 was taken
    > expire 1 3
    > show
    made 2, on phones 0, at edges 2, counted 0, slots 0, tokens 0, on the wire 0
    > goodbye 3
    #10 phone 3 -> edge 1: goodbye in round 1
    #11 phone 3 -> edge 2: goodbye in round 1
    > flush
    #12 edge 1 -> phone 3: no slot is left from before round 1
    #13 edge 2 -> phone 3: no slot is left from before round 1
    > leave 3
    made 2, on phones 0, at edges 2, counted 0, slots 0, tokens 0, on the wire 0
    """)
}

test "a slot that the phone would decline expires while it's on the wire" {
  expect_output("""
    > roots 1 edges 2 phones 1
    > tap 3 3
    > timer 3 1
    #1 phone 3 -> edge 1: offer in round 0
    #2 phone 3 -> edge 1: what's the total?
    > lose 2
    > deliver 1
    #3 edge 1 -> phone 3: slot 0 is open for round 0
    > timer 3 2
    #4 phone 3 -> edge 2: offer in round 0
    #5 phone 3 -> edge 2: what's the total?
    > deliver 4
    #6 edge 2 -> phone 3: slot 0 is open for round 0
    > deliver 6
    #7 phone 3 -> edge 2: token of 3 for slot 0
    > expire 1 3
    > show 1
    edge 1: holds 0, shows 0, slots 0, tokens 0
    > flush
    #8 phone 3 -> edge 1: slot 0 is declined
    #9 edge 2 -> phone 3: the total is 0
    #10 edge 2 -> phone 3: slot 0 was taken
    made 3, on phones 0, at edges 3, counted 0, slots 0, tokens 0, on the wire 0
    """)
}

// Displays

test "a restarted root's total goes on rising while another root is down" {
  expect_output("""
    > roots 3 edges 1 phones 1
    > tap 4 100
    > timer 4 3
    #1 phone 4 -> edge 3: offer in round 0
    #2 phone 4 -> edge 3: what's the total?
    > flush
    #3 edge 3 -> phone 4: slot 0 is open for round 0
    #4 edge 3 -> phone 4: the total is 0
    #5 phone 4 -> edge 3: token of 100 for slot 0
    #6 edge 3 -> phone 4: slot 0 was taken
    > timer 3 0
    #7 edge 3 -> root 0: offer in round 0
    #8 edge 3 -> root 0: what's the total?
    > flush
    #9 root 0 -> edge 3: slot 0 is open for round 0
    #10 root 0 -> edge 3: the total is 0
    #11 edge 3 -> root 0: token of 100 for slot 0
    #12 root 0 -> edge 3: slot 0 was taken
    > timer 0
    #13 root 0 -> root 1: my count is 100
    #14 root 0 -> root 2: my count is 100
    > flush
    > crash 0
    > crash 1
    > restart 1
    > tap 4 50
    > timer 4 3
    #15 phone 4 -> edge 3: offer in round 1
    #16 phone 4 -> edge 3: what's the total?
    > flush
    #17 edge 3 -> phone 4: slot 1 is open for round 1
    #18 edge 3 -> phone 4: the total is 100
    #19 phone 4 -> edge 3: token of 50 for slot 1
    #20 edge 3 -> phone 4: slot 1 was taken
    > timer 3 2
    #21 edge 3 -> root 2: offer in round 1
    #22 edge 3 -> root 2: what's the total?
    > flush
    #23 root 2 -> edge 3: slot 0 is open for round 1
    #24 root 2 -> edge 3: the total is 100
    #25 edge 3 -> root 2: token of 50 for slot 0
    #26 root 2 -> edge 3: slot 0 was taken
    > timer 2
    #27 root 2 -> root 0: my count is 50
    #28 root 2 -> root 1: my count is 50
    > timer 1
    #29 root 1 -> root 0: my count is 0
    #30 root 1 -> root 2: my count is 0
    > flush
    #27 root 2 -> root 0: my count is 50 (offline)
    #29 root 1 -> root 0: my count is 0 (offline)
    > show 1
    root 1: holds 0, shows 150, slots 0, tokens 0
    > show 2
    root 2: holds 50, shows 150, slots 0, tokens 0
    > restart 0
    > timer 0
    #31 root 0 -> root 1: my count is 100
    #32 root 0 -> root 2: my count is 100
    > timer 2
    #33 root 2 -> root 0: my count is 50
    #34 root 2 -> root 1: my count is 50
    > flush
    > show 0
    root 0: holds 100, shows 150, slots 0, tokens 0
    > show 1
    root 1: holds 0, shows 150, slots 0, tokens 0
    made 150, on phones 0, at edges 0, counted 150, slots 0, tokens 0, on the wire 0
    """)
}

test "a root's old count doesn't replace a higher one that was heard before a restart" {
  expect_output("""
    > roots 3 edges 1 phones 1
    > tap 4 4
    > timer 4 3
    #1 phone 4 -> edge 3: offer in round 0
    #2 phone 4 -> edge 3: what's the total?
    > flush
    #3 edge 3 -> phone 4: slot 0 is open for round 0
    #4 edge 3 -> phone 4: the total is 0
    #5 phone 4 -> edge 3: token of 4 for slot 0
    #6 edge 3 -> phone 4: slot 0 was taken
    > timer 3 0
    #7 edge 3 -> root 0: offer in round 0
    #8 edge 3 -> root 0: what's the total?
    > flush
    #9 root 0 -> edge 3: slot 0 is open for round 0
    #10 root 0 -> edge 3: the total is 0
    #11 edge 3 -> root 0: token of 4 for slot 0
    #12 root 0 -> edge 3: slot 0 was taken
    > tap 4 6
    > timer 4 3
    #13 phone 4 -> edge 3: offer in round 1
    #14 phone 4 -> edge 3: what's the total?
    > flush
    #15 edge 3 -> phone 4: slot 1 is open for round 1
    #16 edge 3 -> phone 4: the total is 4
    #17 phone 4 -> edge 3: token of 6 for slot 1
    #18 edge 3 -> phone 4: slot 1 was taken
    > timer 0
    #19 root 0 -> root 1: my count is 4
    #20 root 0 -> root 2: my count is 4
    > lose 20
    > timer 3 0
    #21 edge 3 -> root 0: offer in round 1
    #22 edge 3 -> root 0: what's the total?
    > lose 22
    > deliver 21
    #23 root 0 -> edge 3: slot 1 is open for round 1
    > deliver 23
    #24 edge 3 -> root 0: token of 6 for slot 1
    > deliver 24
    #25 root 0 -> edge 3: slot 1 was taken
    > deliver 25
    > timer 0
    #26 root 0 -> root 1: my count is 10
    #27 root 0 -> root 2: my count is 10
    > deliver 26
    > lose 27
    > crash 1
    > restart 1
    > deliver 19
    > show 1
    root 1: holds 0, shows 10, slots 0, tokens 0
    > tap 4 3
    > timer 4 3
    #28 phone 4 -> edge 3: offer in round 2
    #29 phone 4 -> edge 3: what's the total?
    > flush
    #30 edge 3 -> phone 4: slot 2 is open for round 2
    #31 edge 3 -> phone 4: the total is 10
    #32 phone 4 -> edge 3: token of 3 for slot 2
    #33 edge 3 -> phone 4: slot 2 was taken
    > timer 3 2
    #34 edge 3 -> root 2: offer in round 2
    #35 edge 3 -> root 2: what's the total?
    > flush
    #36 root 2 -> edge 3: slot 0 is open for round 2
    #37 root 2 -> edge 3: the total is 0
    #38 edge 3 -> root 2: token of 3 for slot 0
    #39 root 2 -> edge 3: slot 0 was taken
    > timer 2
    #40 root 2 -> root 0: my count is 3
    #41 root 2 -> root 1: my count is 3
    > flush
    > show 1
    root 1: holds 0, shows 13, slots 0, tokens 0
    > show 2
    root 2: holds 3, shows 3, slots 0, tokens 0
    made 13, on phones 0, at edges 0, counted 13, slots 0, tokens 0, on the wire 0
    """)
}

test "a late total doesn't lower a phone's display" {
  expect_output("""
    > roots 1 edges 1 phones 2
    > timer 3 1
    #1 phone 3 -> edge 1: what's the total?
    > deliver 1
    #2 edge 1 -> phone 3: the total is 0
    > tap 2 7
    > timer 2 1
    #3 phone 2 -> edge 1: offer in round 0
    #4 phone 2 -> edge 1: what's the total?
    > deliver 3
    #5 edge 1 -> phone 2: slot 0 is open for round 0
    > deliver 5
    #6 phone 2 -> edge 1: token of 7 for slot 0
    > deliver 6
    #7 edge 1 -> phone 2: slot 0 was taken
    > tap 3 1
    > timer 3 1
    #8 phone 3 -> edge 1: offer in round 0
    #9 phone 3 -> edge 1: what's the total?
    > deliver 9
    #10 edge 1 -> phone 3: the total is 7
    > deliver 10
    > show 3
    phone 3: holds 1, shows 8, slots 0, tokens 0
    > deliver 2
    > show 3
    phone 3: holds 1, shows 8, slots 0, tokens 0
    made 8, on phones 1, at edges 7, counted 0, slots 0, tokens 1, on the wire 3
    """)
}

// Steps that are refused

test stop_in {
  "# none;"                  => "3: the first step must be `roots R edges E phones P`"
  "; show"                   => "2: the first step must be `roots R edges E phones P`"
  "{cast}; {cast}"           => "2: only the first step may be `roots R edges E phones P`"
  "# one;; {cast}; ; jump"   => "5: unknown step `jump`"
  "{cast}; show 4"           => "2: there's no node 4"
  "{cast}; tap 1 1"          => "2: edge 1 isn't one of the phones"
  "{cast}; timer 0 0"        => "2: root 0 has no server, so its step is `timer 0`"
  "{cast}; timer 1"          => "2: edge 1 isn't a root, so its timer must name a server"
  "{cast}; lose 1"           => "2: message 1 isn't on the wire"
  "{cast}; crash 0; crash 0" => "3: root 0 is down"
  "{cast}; leave 3; tap 3 1" => "3: phone 3 has left"
  "{cast}; restart 2"        => "2: edge 2 isn't crashed"
}

test "a phone is told what keeps it from going" {
  filled = "{offered}; deliver 1; deliver 5"
  confirmed = "{filled}; deliver 6; deliver 7"
  expect stop_in("{offered}; leave 3") == "5: phone 3 still holds taps"
  expect stop_in("{filled}; leave 3") == "7: phone 3 still has a token"
  expect stop_in("{confirmed}; goodbye 3") == "9: phone 3 still has an offer on the wire"
  expect stop_in("{confirmed}; leave 3")
    == "9: phone 3 needs an answer to its goodbye from edge 1, edge 2"
}

test "a script is told why a slot can't expire" {
  expect stop_in("{offered}; expire 2 3") == "5: edge 2 has no slot open for phone 3"
  expect stop_in("{offered}; deliver 1; expire 2 3")
    == "6: phone 3 may yet hear of its slot at edge 2 and fill it, so taps would be lost"
  expect stop_in("{offered}; deliver 1; deliver 5; expire 2 3")
    == "7: phone 3 has a token for its slot at edge 2, so taps would be lost"
}

test "a goodbye is refused while a copy of an offer is on the wire" {
  outcome = run_tool("--script -", input: """
    roots 1 edges 1 phones 1
    tap 2 1
    timer 2 1
    repeat 1
    deliver 1
    deliver 4
    deliver 5
    deliver 6

    # The copy of the offer is still on its way.
    goodbye 2
    show

    """)

  expect outcome.exit_code == 2
  expect outcome.stderr == "taps: line 11: phone 2 still has an offer on the wire\n"
  expect outcome.stdout == """
    > roots 1 edges 1 phones 1
    > tap 2 1
    > timer 2 1
    #1 phone 2 -> edge 1: offer in round 0
    #2 phone 2 -> edge 1: what's the total?
    > repeat 1
    #3 phone 2 -> edge 1: offer in round 0
    > deliver 1
    #4 edge 1 -> phone 2: slot 0 is open for round 0
    > deliver 4
    #5 phone 2 -> edge 1: token of 1 for slot 0
    > deliver 5
    #6 edge 1 -> phone 2: slot 0 was taken
    > deliver 6

    """
}

test "a message that was lost can't be delivered" {
  output = """
    > roots 1 edges 1 phones 1
    > timer 2 1
    #1 phone 2 -> edge 1: what's the total?
    > lose 1
    """

  expect_refusal(output, "deliver 1", "line 4: message 1 isn't on the wire")
}

test "a phone that's tapped after its goodbye can't leave on the old answer" {
  output = """
    > roots 1 edges 2 phones 1
    > tap 3 1
    > timer 3 1
    #1 phone 3 -> edge 1: offer in round 0
    #2 phone 3 -> edge 1: what's the total?
    > flush
    #3 edge 1 -> phone 3: slot 0 is open for round 0
    #4 edge 1 -> phone 3: the total is 0
    #5 phone 3 -> edge 1: token of 1 for slot 0
    #6 edge 1 -> phone 3: slot 0 was taken
    > goodbye 3
    #7 phone 3 -> edge 1: goodbye in round 1
    > deliver 7
    #8 edge 1 -> phone 3: no slot is left from before round 1
    > tap 3 2
    > deliver 8
    > timer 3 2
    #9 phone 3 -> edge 2: offer in round 1
    #10 phone 3 -> edge 2: what's the total?
    > flush
    #11 edge 2 -> phone 3: slot 0 is open for round 1
    #12 edge 2 -> phone 3: the total is 0
    #13 phone 3 -> edge 2: token of 2 for slot 0
    #14 edge 2 -> phone 3: slot 0 was taken
    > goodbye 3
    #15 phone 3 -> edge 1: goodbye in round 2
    #16 phone 3 -> edge 2: goodbye in round 2
    > lose 15
    > flush
    #17 edge 2 -> phone 3: no slot is left from before round 2
    """

  expect_refusal(output, "leave 3", "line 14: phone 3 needs an answer to its goodbye from edge 1")
}

test "a slot can't expire twice" {
  output = """
    > roots 1 edges 1 phones 1
    > tap 2 1
    > timer 2 1
    #1 phone 2 -> edge 1: offer in round 0
    #2 phone 2 -> edge 1: what's the total?
    > lose 2
    > deliver 1
    #3 edge 1 -> phone 2: slot 0 is open for round 0
    > lose 3
    > expire 1 2
    """

  expect_refusal(output, "expire 1 2", "line 8: edge 1 has no slot open for phone 2")
}

test "an edge that's down can't expire a slot" {
  output = """
    > roots 1 edges 1 phones 1
    > tap 2 1
    > timer 2 1
    #1 phone 2 -> edge 1: offer in round 0
    #2 phone 2 -> edge 1: what's the total?
    > lose 2
    > deliver 1
    #3 edge 1 -> phone 2: slot 0 is open for round 0
    > lose 3
    > crash 1
    """

  expect_refusal(output, "expire 1 2", "line 8: edge 1 is down")
}

test "a root can't expire a slot" {
  output = """
    > roots 1 edges 1 phones 1
    > tap 2 1
    > timer 2 1
    #1 phone 2 -> edge 1: offer in round 0
    #2 phone 2 -> edge 1: what's the total?
    > flush
    #3 edge 1 -> phone 2: slot 0 is open for round 0
    #4 edge 1 -> phone 2: the total is 0
    #5 phone 2 -> edge 1: token of 1 for slot 0
    #6 edge 1 -> phone 2: slot 0 was taken
    > timer 1 0
    #7 edge 1 -> root 0: offer in round 0
    #8 edge 1 -> root 0: what's the total?
    > crash 1
    > flush
    #9 root 0 -> edge 1: slot 0 is open for round 0
    #10 root 0 -> edge 1: the total is 0
    #9 root 0 -> edge 1: slot 0 is open for round 0 (offline)
    #10 root 0 -> edge 1: the total is 0 (offline)
    """

  expect_refusal(output, "expire 0 1", "line 8: root 0 isn't one of the edges")
}

// Reading a script

test "a script with no steps is refused at the line after its last" {
  for (input, line) in [("", 1), ("# No steps.\n\n", 3)] {
    stderr = "taps: line {line}: the first step must be `roots R edges E phones P`\n"
    expect run_tool("--script -", input) == CommandResult { exit_code: 2, stderr }
  }
}

test "a script may have a byte-order mark, CR LF, any comment and no last newline" {
  not_utf8: List<u8> = [0xff]
  input = concat(["\u{feff}roots 1 edges 1 phones 1\r\n# ", not_utf8, "\r\ntap 02 7"])
  expect run_tool("--script -", input) == CommandResult {
    stdout: """
      > roots 1 edges 1 phones 1
      > tap 02 7
      made 7, on phones 7, at edges 0, counted 0, slots 0, tokens 0, on the wire 0

      """,
  }
}

test "a comment may touch a number, and leading zeros are echoed" {
  input = "\u{feff}roots 1 edges 1 phones 1\r\n\r\ntap 02 1000000# the most\r\nshow 002"
  expect run_tool("--script -", input) == CommandResult {
    stdout: """
      > roots 1 edges 1 phones 1
      > tap 02 1000000
      > show 002
      phone 2: holds 1000000, shows 1000000, slots 0, tokens 0
      made 1000000, on phones 1000000, at edges 0, counted 0, slots 0, tokens 0, on the wire 0

      """,
  }
}

test "a script that can't be read is refused" {
  outcome = run_tool("--script missing.txt")
  expect outcome.exit_code == 2 and outcome.stdout == ""
  expect outcome.stderr.contains("missing.txt")
}
