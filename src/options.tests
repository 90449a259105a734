// What the command says about its options.
import server/scenarios { CommandResult }
import ./command { output_of, run_tool }

with scenarios

test "a setting that's out of range is refused" {
  for arguments in [
    "--edges 0", "--roots 0", "--ticks 0", "--delay 0", "--loss 101", "--viewers=-1",
  ] {
    outcome = run_tool(arguments)
    expect outcome.exit_code == 2 and outcome.stdout == ""
    expect outcome.stderr.contains(arguments[..6])
  }
}

test "any size above its limit is refused, however long it is" (excess: u32, zeros: u8) {
  for (option, limit) in [("--viewers", 1000000), ("--edges", 10000), ("--roots", 100)] {
    stderr = "taps: {option}: must be at most {limit} (see --help)\n"
    for size in ["{limit + 1}", "4294967295", "{limit + 1 + excess}{"0".repeat(zeros)}"] {
      for arguments in ["{option} {size}", "--trace {option}={size} --seed 2"] {
        expect run_tool(arguments) == CommandResult { exit_code: 2, stderr }
      }
    }
  }
}

test "a script can't be combined with another option, even at its default" {
  for other in ["--seed 1", "--loss=10", "--viewers 3", "--trace", "--help", "-h", "--script -"] {
    for arguments in ["--script - {other}", "{other} --script=-"] {
      outcome = run_tool(arguments, input: "roots 1 edges 1 phones 1\n")
      expect outcome.exit_code == 2 and outcome.stdout == ""
      expect outcome.stderr.contains("--script can't be combined")
    }
  }
}

// The library writes part of it, so a change there shows here too.
test "the help says just this" {
  expect output_of(each("--help", "-h")) == """
    usage: taps [options]
    Simulates a livestream whose viewers hand their taps to edge servers, and those to roots.
      --viewers N        viewers who come, tap and leave (0 to 1000000) (5000 by default)
      --taps N           taps that each viewer makes (20 by default)
      --edges N          edge servers (1 to 10000) (8 by default)
      --roots N          permanent roots (1 to 100) (3 by default)
      --ticks TICKS      how long viewers keep arriving (600 by default)
      --linger TICKS     the least that a phone stays after its last handover (60 by default)
      --delay TICKS      the longest that a message takes (3 by default)
      --loss PERCENT     chance that a message is lost (10 by default)
      --repeat PERCENT   chance that a message comes twice (10 by default)
      --restart PERCENT  chance in each tick that a node crashes, and later restarts (1 by default)
      --switch PERCENT   chance in each tick that a phone or an edge changes server (2 by default)
      --vanish PERCENT   chance that a phone goes offline for good right after its last tap (0 by default)
      --seed N           the same seed gives the same run (1 by default)
      --trace            print every event before the report
      --script FILE      play a script instead, with no other option (- for standard input)
      -h, --help

    """
}
