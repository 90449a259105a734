// taps [OPTIONS]
//
// Simulates a livestream, and reports its totals and leftover bookkeeping.
import cli
import io
import ./narration
import ./report { Report }
import ./settings { Settings }
import ./simulation { Simulation }

// Returns the exit code.
fn run(write: fn([u8]) fails io.Error) -> u8 {
  // If `read` printed the help, it would end the program before main saw whether that was written.
  settings = cli.read<Settings>("taps", prints_help: false) catch e { return cli.report(e) }
  var simulation = Simulation(settings), report = Report()
  while not simulation.is_over() {
    events = simulation.step()
    report.record(simulation, events)
    if settings.trace {
      for event in events {
        write("{simulation.now}: {narration.describe(event, simulation.cluster.nodes)}\n")
      }
    }
  }

  if settings.trace { write("\n") }
  write(report.text(simulation))
  0
}

fn main() -> u8 {
  var exit_code: u8 = 0
  io.with_stdout(write => { exit_code = run(write) }) catch e {
    return io.report(3, "taps: the output is incomplete: {e}")
  }

  exit_code
}
