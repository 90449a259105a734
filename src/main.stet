// taps [OPTIONS]
// taps --script FILE
//
// Simulates a livestream or plays a script, and reports its totals and leftover bookkeeping.
import cli
import io
import system
import ./narration
import ./options
import ./report { Report }
import ./settings { Settings }
import ./simulation { Simulation }
import ./transcript { Stop, Transcript }

// This keeps a failure to read the script apart from a failure to write the output.
type Unreadable { error: io.Error }

// Returns the exit code.
fn run(write: fn([u8]) fails io.Error) -> u8 {
  job = options.read_job() catch e { return cli.report(e) }
  match job {
    :help(text) => write(text)
    :stream(settings, is_traced) => play_stream(settings, is_traced, write)
    :script(path) => play_script(path, write) catch e {
      return match e {
        Stop(stop) =>
          io.report(2, "taps: line {stop.line_number}: {system.unquoted_line(stop.reason)}")
        Unreadable(failure) => io.report(2, "taps: {failure.error}")
        io.Error(error) => fail error
      }
    }
  }

  0
}

fn play_stream(settings: Settings, is_traced: Bool, write: fn([u8]) fails io.Error) {
  var simulation = Simulation(settings), report = Report()
  while not simulation.is_over() {
    events = simulation.step()
    report.record(simulation, events)
    if is_traced {
      for event in events {
        write("{simulation.now}: {narration.describe(event, simulation.cluster.nodes)}\n")
      }
    }
  }

  if is_traced { write("\n") }
  write(report.text(simulation))
}

fn play_script(path: Path?, write: fn([u8]) fails io.Error) {
  var input = io.reader_or_stdin(path) catch error { fail Unreadable { error } }
  var transcript = Transcript()
  loop {
    next = input.read_line() catch error { fail Unreadable { error } }
    line = next else break
    write(transcript.play_line(line.utf8_lossy()))
  }

  write(transcript.finish())
}

fn main() -> u8 {
  var exit_code: u8 = 0
  io.with_stdout(write => { exit_code = run(write) }) catch e {
    return io.report(3, "taps: the output is incomplete: {e}")
  }

  exit_code
}
