// taps [OPTIONS]
//
// Simulates a livestream, and reports its totals and leftover bookkeeping.
import cli
import io
import ./narration
import ./report { Report }
import ./settings { Settings }
import ./simulation { Simulation }

fn run(settings: Settings, write: fn([u8]) fails io.Error) {
  var simulation = Simulation(settings), report = Report()
  while not simulation.is_over() {
    events = simulation.step()
    report.record(simulation, events)
    if settings.trace {
      for event in events {
        write("{simulation.now}: {narration.describe(event, simulation.cluster.nodes)}\n")
      }
    }
  }

  if settings.trace { write("\n") }
  write(report.text(simulation))
}

fn main() -> u8 {
  settings = cli.read<Settings>("taps") catch e { return cli.report(e) }
  io.with_stdout(write => run(settings, write)) catch e {
    return io.report(3, "taps: the output is incomplete: {e}")
  }

  0
}
