import ./network { Percent }
import ./printed
import ./settings { Settings }

// Keeps its own record of every tick, and shares no code with the report.
type Witness {
  rows: List<Map<Text, Int>> = [],
  edge_slots: List<Int> = [],
  events: List<Event> = [],
}

fn nodes_in(simulation: Simulation, tier: Tier) -> List<Node> {
  simulation.cluster.nodes.filter(node => node.tier == tier)
}

fn Witness.watch(edit self, simulation: Simulation, events: [Event]) {
  @events.extend(events)
  roots = nodes_in(simulation, :root)
  edges = nodes_in(simulation, :edge)
  phones = nodes_in(simulation, :phone)
  arrived = @events.count(event => event is :arrived(_))
  gone = @events.count(event => event is :left(_) | :vanished(_))
  row: List<Figure> = [
    ("tick", @rows.size + 1),
    ("watching", arrived - gone),
    ("made", @events.count(event => event is :tapped(_))),
    ("counted", roots.sum(root => root.held)),
    ("root shows", roots.map(root => root.shown).max() else 0),
    ("edge shows", edges.map(edge => edge.shown).max() else 0),
    ("phone shows", phones.map(phone => phone.shown).max() else 0),
    ("slots", (roots + edges).sum(server => server.slots.size)),
    ("tokens", (edges + phones).sum(sender => sender.tokens.size)),
  ]

  @rows.push(Map.of_pairs(row))
  @edge_slots.push(edges.sum(edge => edge.slots.size))
}

fn Witness.expect_timeline(self, output: Str) {
  rows = printed.timeline(output)
  expect min(@rows.size, 10) <= rows.size <= 20
  expect rows.last() == @rows.last()

  // The other rows are evenly spaced, with none left out before the last.
  spacing = rows[0]["tick"]
  expect rows.size == @rows.size.ceil_div(spacing)
  for at, row in rows[..rows.size - 1] { expect row == @rows[(at + 1) * spacing - 1] }
}

fn Witness.expect_sections(self, output: Str, simulation: Simulation) {
  roots = nodes_in(simulation, :root)
  edges = nodes_in(simulation, :edge)
  expect printed.section(output, "Totals") == [
    ("taps made", @events.count(event => event is :tapped(_))),
    ("counted at the roots", roots.sum(root => root.held)),
    ("stranded on vanished phones", totals.on_phones(simulation.cluster)),
  ]

  displays: List<Figure> = roots.map(root => ("root {root.id}", root.shown))
  expect printed.section(output, "Displays") == displays
  expect printed.section(output, "Leftover bookkeeping") == [
    ("slots at edges", edges.sum(edge => edge.slots.size)),
    ("most slots at edges at once", @edge_slots.max() else 0),
    ("slots at roots", roots.sum(root => root.slots.size)),
    ("tokens at edges", edges.sum(edge => edge.tokens.size)),
    ("tokens on vanished phones", nodes_in(simulation, :phone).sum(phone => phone.tokens.size)),
  ]

  expect printed.section(output, "Traffic and faults") == [
    ("messages delivered", @events.count(event => event is :delivered(_))),
    ("messages lost", @events.count(event => event is :lost(_))),
    ("messages repeated", @events.count(event => event is :repeated(_))),
    ("messages to or from offline nodes", @events.count(event => event is :missed(_))),
    ("crashes", @events.count(event => event is :crashed(_))),
    ("server switches", @events.count(event => event is :switched(_, _))),
    ("phones that vanished", @events.count(event => event is :vanished(_))),
  ]
}

// At the end of a run the roots agree and most leftovers are 0, so a figure on the wrong line could
// go unseen there. This reads the report every few ticks as well.
fn expect_true_reports(settings: Settings, ticks_between: Int) {
  var simulation = Simulation(settings), report = Report(), witness = Witness {}
  while not simulation.is_over() {
    events = simulation.step()
    report.record(simulation, events)
    witness.watch(simulation, events)
    if simulation.now % ticks_between == 0 or simulation.is_over() {
      output = report.text(simulation)
      printed.expect_honest_totals(output)
      witness.expect_timeline(output)
      witness.expect_sections(output, simulation)
    }
  }
}

const small = Settings { viewers: 10, taps: 6, edges: 3, roots: 2, ticks: 30, linger: 5 }

test "every printed number is right at every tick" {
  expect_true_reports(Settings { ..small, vanish: 30, switch: 10, restart: 2 }, ticks_between: 1)
}

test "every printed number is right under any faults" (
  seed: u64,
  loss: Percent,
  restart: Percent,
  vanish: Percent,
) {
  expect_true_reports(Settings { ..small, seed, loss, restart, vanish }, ticks_between: 37)
}

test "a stream with no viewers is reported too" {
  expect_true_reports(Settings { ..small, viewers: 0 }, ticks_between: 1)
}
