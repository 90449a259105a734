// Follows a simulation, and words its results.
import unicode
import ./event { Event }
import ./node { Node, Tier }
import ./simulation { Simulation }
import ./totals

// When the timeline reaches this many rows, every other one is dropped. It has to be even.
const full_timeline = 20

type Figure = (Text, Int)  // a name and a number

// The whole cluster at one tick. Each display is the highest in its tier.
type Sample {
  tick: Int,
  watching: Int,
  made: Int,
  counted: Int,
  root_shows: Int,
  edge_shows: Int,
  phone_shows: Int,
  slots: Int,
  tokens: Int,
}
  claim @root_shows <= @counted <= @made and @edge_shows <= @made and @phone_shows <= @made

fn Sample.of(simulation: Simulation) -> Sample {
  nodes = simulation.cluster.nodes
  Sample {
    tick: simulation.now,
    watching: simulation.watching(),
    made: simulation.cluster.made,
    counted: totals.counted(simulation.cluster),
    root_shows: highest_display(nodes, :root),
    edge_shows: highest_display(nodes, :edge),
    phone_shows: highest_display(nodes, :phone),
    slots: nodes.sum(node => node.slots.size),
    tokens: nodes.sum(node => node.tokens.size),
  }
}

fn highest_display(nodes: [Node], tier: Tier) -> Int {
  claim every node in nodes { node.tier != tier or node.shown <= result }
  claim result == 0 or any node in nodes { node.tier == tier and node.shown == result }

  var highest = 0
  for node in nodes {
    if node.tier == tier { highest = max(highest, node.shown) }
  }

  highest
}

fn sum_over(nodes: [Node], tier: Tier, amount: fn(Node) -> Int) -> Int {
  nodes.sum(node => if node.tier == tier { amount(node) } else { 0 })
}

pub type Report {
  timeline: List<Sample> = [],
  ticks_per_row: Int = 1,
  most_edge_slots: Int = 0,
  delivered: Int = 0,
  lost: Int = 0,
  repeated: Int = 0,
  missed: Int = 0,
  crashes: Int = 0,
  switches: Int = 0,
  vanished: Int = 0,
}

pub fn Report.new() -> Report { Report {} }

// Takes note of the tick that has just run.
pub fn Report.record(edit self, simulation: Simulation, events: [Event]) {
  for event in events {
    match event {
      :delivered(_) => @delivered += 1
      :lost(_) => @lost += 1
      :repeated(_) => @repeated += 1
      :missed(_) => @missed += 1
      :crashed(_) => @crashes += 1
      :switched(_, _) => @switches += 1
      :vanished(_) => @vanished += 1
      :arrived(_) | :restarted(_) | :tapped(_) | :left(_) | :stream_ended => {}
    }
  }

  servers = simulation.cluster.nodes[..simulation.cluster.servers]
  @most_edge_slots = max(@most_edge_slots, sum_over(servers, :edge, edge => edge.slots.size))
  if simulation.now % @ticks_per_row == 0 { @timeline.push(Sample.of(simulation)) }
  if @timeline.size == full_timeline {
    @ticks_per_row *= 2
    interval = @ticks_per_row
    @timeline.retain(sample => sample.tick % interval == 0)
  }
}

pub fn Report.text(self, simulation: Simulation) -> Text {
  nodes = simulation.cluster.nodes
  taps: List<Figure> = [
    ("taps made", simulation.cluster.made),
    ("counted at the roots", totals.counted(simulation.cluster)),
    ("stranded on vanished phones", totals.on_phones(simulation.cluster)),
  ]

  displays: List<Figure> =
    nodes[..simulation.cluster.roots].map(root => ("root {root.id}", root.shown))
  bookkeeping: List<Figure> = [
    ("slots at edges", sum_over(nodes, :edge, edge => edge.slots.size)),
    ("most slots at edges at once", @most_edge_slots),
    ("slots at roots", sum_over(nodes, :root, root => root.slots.size)),
    ("tokens at edges", sum_over(nodes, :edge, edge => edge.tokens.size)),
    ("tokens on vanished phones", sum_over(nodes, :phone, phone => phone.tokens.size)),
  ]

  faults: List<Figure> = [
    ("messages delivered", @delivered),
    ("messages lost", @lost),
    ("messages repeated", @repeated),
    ("messages to or from offline nodes", @missed),
    ("crashes", @crashes),
    ("server switches", @switches),
    ("phones that vanished", @vanished),
  ]

  [
    @timeline_text(Sample.of(simulation)),
    section("Totals", taps),
    section("Displays", displays),
    section("Leftover bookkeeping", bookkeeping),
    section("Traffic and faults", faults),
  ].join("\n")
}

fn Report.timeline_text(self, last: Sample) -> Text {
  headings: List<Text> = [
    "tick", "watching", "made", "counted", "root shows", "edge shows", "phone shows", "slots",
    "tokens",
  ]

  samples = @timeline.filter(sample => sample.tick < last.tick) + [last]
  rows = samples.map(row => {
    [
      row.tick,
      row.watching,
      row.made,
      row.counted,
      row.root_shows,
      row.edge_shows,
      row.phone_shows,
      row.slots,
      row.tokens,
    ].map(number => number.with_commas())
  })

  unicode.format_table([headings] + rows, List.filled(headings.size, unicode.Align.right))
}

fn section(title: Str, figures: [Figure]) -> Text {
  lines =
    figures.map(((name, number)) => "  {name.pad_end(34)} {number.with_commas().pad_start(13)}\n")
  "{title}\n{lines.join("")}"
}
