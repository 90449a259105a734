// taps [OPTIONS]
// taps --script FILE
//
// Simulates a livestream or plays a script, and reports its totals and leftover bookkeeping.
import cli
import io
import system
import ./narration
import ./report { Report }
import ./settings { Settings, limit_of }
import ./simulation { Simulation }
import ./transcript { Stop, Transcript }

// This keeps a failure to read the script apart from a failure to write the output.
type Unreadable { error: io.Error }

// Returns the exit code.
fn run(write: fn([u8]) fails io.Error) -> u8 {
  if mixes_script_with_options() {
    return cli.report(cli.invalid("taps", "--script can't be combined with another option"))
  }

  // If `read` printed the help, it would end the program before main saw whether that was written.
  settings = cli.read<Settings>("taps", prints_help: false) catch e {
    if e.reason != :help { return cli.report(with_limit(e)) }
    write_help(e.help, write)
    return 0
  }

  script = settings.script else {
    play_stream(settings, write)
    return 0
  }

  play_script(script.path(), write) catch e {
    return match e {
      Stop(stop) =>
        io.report(2, "taps: line {stop.line_number}: {system.unquoted_line(stop.reason)}")
      Unreadable(failure) => io.report(2, "taps: {failure.error}")
      io.Error(error) => fail error
    }
  }

  0
}

// The library says that a dash may be standard output too, but a script is only read.
fn write_help(lines: [LogLine], write: fn([u8]) fails io.Error) {
  for line in lines {
    write("{line}\n".replace("standard input or output", "standard input"))
  }
}

// For a size that doesn't even fit an Int, `cli.read` only says that it's out of range.
fn with_limit(take error: cli.Error) -> cli.Error {
  limit = limit_of(error.name) else return error
  word = Env.args()[error.position else return error]
  digits = (word.cut('=').1 else word).trim_prefix("+")
  is_huge = digits != "" and digits.bytes.all(byte => byte.is_digit()) and digits.to_int() is none
  if is_huge { cli.invalid("taps", "{error.name}: must be at most {limit}") } else { error }
}

// The settings can't tell whether an option was given at its default, so this looks at the
// arguments. A file's name can only begin with a dash if it's joined to `--script=`.
fn mixes_script_with_options() -> Bool {
  options = Env.args().filter(word => word.starts_with("-") and word != "-" and word != "--")
  options.size > 1 and options.any(option => option.cut('=').0 == "--script")
}

fn play_script(path: Path?, write: fn([u8]) fails io.Error) {
  var input = io.reader_or_stdin(path) catch error { fail Unreadable { error } }
  var transcript = Transcript()
  loop {
    next = input.read_line() catch error { fail Unreadable { error } }
    line = next else break
    write(transcript.play_line(line.utf8_lossy()))
  }

  write(transcript.finish())
}

fn play_stream(settings: Settings, write: fn([u8]) fails io.Error) {
  var simulation = Simulation(settings), report = Report()
  while not simulation.is_over() {
    events = simulation.step()
    report.record(simulation, events)
    if settings.trace {
      for event in events {
        write("{simulation.now}: {narration.describe(event, simulation.cluster.nodes)}\n")
      }
    }
  }

  if settings.trace { write("\n") }
  write(report.text(simulation))
}

fn main() -> u8 {
  var exit_code: u8 = 0
  io.with_stdout(write => { exit_code = run(write) }) catch e {
    return io.report(3, "taps: the output is incomplete: {e}")
  }

  exit_code
}
