import ./node { Tier }

const small = Settings { viewers: 12, taps: 5, edges: 3, roots: 2, ticks: 60 }
const calm = Settings { ..small, loss: 0, repeat: 0, restart: 0, switch: 0 }

// Runs a whole stream, and checks every display after each tick.
fn play(settings: Settings) -> (Cluster, List<Event>) {
  var simulation = Simulation(settings), events = List<Event>(), taps = 0
  while not simulation.is_over() {
    before = simulation.cluster.nodes.map(node => node.shown)
    latest = simulation.step()
    taps += latest.count(event => event is :tapped(_))
    events.append(latest)
    for id, node in simulation.cluster.nodes { expect before[id] <= node.shown <= taps }
  }

  expect taps == Int(settings.viewers) * settings.taps
  (simulation.cluster, events)
}

fn expect_servers_show(cluster: Cluster, total: Int) {
  expect cluster.counted() == total
  expect cluster.nodes.all(node => node.tier == :phone or node.shown == total)
}

test "a calm stream counts every tap, and leaves no bookkeeping" (seed: u64) {
  (cluster, events) = play(Settings { ..calm, seed })
  expect_servers_show(cluster, 60)
  expect cluster.nodes.all(node => node.slots.is_empty() and node.tokens.is_empty())
  expect events.count(event => event is :left(_)) == 12
}

type Few = network.Positive where it <= 3

test "a stream counts every tap under any faults" (
  seed: u64,
  edges: Few,
  roots: Few,
  delay: Few,
  linger: u8,
  loss: Percent,
  repeat: Percent,
  restart: Percent,
  switch: Percent,
) {
  (cluster, _) =
    play(Settings { ..small, seed, edges, roots, delay, linger, loss, repeat, restart, switch })
  expect_servers_show(cluster, 60)
  expect cluster.nodes.all(node => node.tokens.is_empty())
}

test "every kind of node crashes, and does nothing until it restarts" {
  (cluster, events) = play(Settings { ..calm, restart: 10 })
  expect_servers_show(cluster, 60)

  var down = Set<Id>(), tiers = Set<Text>()
  for event in events {
    match event {
      :crashed(id) => {
        down.add(id)
        tiers.add(cluster.nodes[id].tier.name)
      }
      :restarted(id) => down.swap_remove(id)
      :delivered(message) => expect not down.has(message.to)
      :tapped(id) => expect not down.has(id)
      else => {}
    }
  }

  expect tiers.size == 3
}

test "phones and edges switch servers, and the slots that they leave behind are cleared" {
  (cluster, events) = play(Settings { ..calm, switch: 30 })
  expect_servers_show(cluster, 60)
  expect cluster.nodes.all(node => node.slots.is_empty())
  expect events.any(event => event is :delivered(message) and message.body is :declined(_))
  for tier in [Tier.phone, :edge] {
    expect events.any(event => event is :switched(id, _) and cluster.nodes[id].tier == tier)
  }
}

test "a node leaves a silent server, and stays with one that answers" {
  expect play(Settings { ..calm, loss: 100 }).1.any(event => event is :switched(_, _))
  expect not play(calm).1.any(event => event is :switched(_, _))
}

test "when phones vanish, the count has exactly the tokens that reached an edge" (
  seed: u64,
  loss: Percent,
  vanish: Percent,
) {
  (cluster, events) = play(Settings { ..small, seed, loss, vanish })
  var arrived = Map<(Id, Int), Int>()  // counts, by phone and round
  for event in events {
    if event is :delivered(message)
        and message.body is :token(token)
        and cluster.nodes[message.from].tier == :phone {
      arrived[(message.from, token.slot.round)] = token.count
    }
  }

  handed_over = arrived.values().sum()
  expect_servers_show(cluster, handed_over)
  expect cluster.on_phones() == 60 - handed_over
  for node in cluster.nodes {
    expect node.tier == :root or node.has_handed_over() or events.has(:vanished(node.id))
  }
}

test "a stream with no viewers or no taps ends with nothing counted" {
  (cluster, _) = play(each(Settings { ..small, viewers: 0 }, Settings { ..small, taps: 0 }))
  expect_servers_show(cluster, 0)
}

test "the seed decides the run" {
  expect play(small).1 == play(small).1
  expect play(small).1 != play(Settings { ..small, seed: 2 }).1
}
