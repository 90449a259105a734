const edge = 1
const phone = 2
const perfect = Conditions { loss: 0, repeat: 0, delay: 1 }

// Has a phone offer one tap, once, and returns the cluster and the events when the wire is empty.
fn offer_once(conditions: Conditions, online: [Id], seed: u32 = 1) -> (Cluster, List<Event>) {
  var cluster = Cluster(1, 1, 1), network = Network(conditions, random.new(seed))
  var events = List<Event>(), now = 0
  for id in online { network.connect(id) }
  cluster.tap(phone)
  cluster.send_requests(phone, edge)
  while not cluster.wire.is_empty() {
    network.deliver(edit cluster, now, edit events)
    network.dispatch(edit cluster, now, edit events)
    now += 1
  }

  (cluster, events)
}

test "a perfect network delivers each message once" {
  (cluster, events) = offer_once(perfect, [edge, phone])

  // Four for the handover, and two for the total.
  expect events.size == 6 and events.all(event => event is :delivered(_))
  expect cluster.nodes[edge].held == 1
}

test "a network that loses everything delivers nothing" {
  (cluster, events) = offer_once(Conditions { ..perfect, loss: 100 }, [edge, phone])
  expect events.size == 2 and events.all(event => event is :lost(_))
  expect cluster.nodes[edge].slots.is_empty()
}

test "an offline node neither sends nor receives" {
  (cluster, events) = offer_once(perfect, [each(edge, phone)])
  expect events.size == 2 and events.all(event => event is :missed(_))
  expect cluster.nodes[edge].slots.is_empty()
}

const repeating = Conditions { loss: 0, repeat: 100, delay: 5 }

test "when every message comes twice and out of order, the tap counts once" (seed: u32) {
  (cluster, events) = offer_once(repeating, [edge, phone], seed)
  expect events.count(event => event is :delivered(_))
    == 2 * events.count(event => event is :repeated(_))
  expect cluster.nodes[edge].held == 1 and cluster.nodes[edge].slots.is_empty()
}

// With this seed, the offer's repeat opens a second slot, and both copies of that reach the phone
// before its token is confirmed.
test "a stale slot that crosses an unconfirmed token is cleared without a reminder" {
  (cluster, _) = offer_once(repeating, [edge, phone], 1711400616)
  expect cluster.nodes[edge].slots.is_empty()
  expect cluster.nodes[edge].held == 1 and cluster.nodes[phone].has_handed_over()
}

// Sends a thousand requests at tick 0, and none of their replies. Returns the events of each tick.
fn send_many(conditions: Conditions, is_healed: Bool = false) -> List<List<Event>> {
  var cluster = Cluster(1, 1, 1), network = Network(conditions, random.new(1))
  for id in [edge, phone] { network.connect(id) }
  if is_healed { network.heal() }
  for _ in 0..1000 { cluster.send_requests(phone, edge) }

  var ticks = List.filled(100, List<Event>())
  network.dispatch(edit cluster, 0, edit ticks[0])
  for now in 1..ticks.size { network.deliver(edit cluster, now, edit ticks[now]) }
  ticks
}

fn arrival_ticks(conditions: Conditions) -> List<Int> {
  var arrivals = List<Int>()
  for now, events in send_many(conditions) {
    if events.any(event => event is :delivered(_)) { arrivals.push(now) }
  }

  arrivals
}

test "a message takes from 1 tick to the delay, and its repeat up to ten times as long" {
  slow = Conditions { ..perfect, delay: 3 }
  expect arrival_ticks(slow) == [1, 2, 3]
  expect arrival_ticks(Conditions { ..slow, repeat: 100 }) == List.filled_by(30, at => at + 1)
}

test "messages are lost and repeated at about the given rates, until the network heals" {
  faulty = Conditions { ..perfect, loss: 20, repeat: 50 }
  events = send_many(faulty)[0]
  expect 160 < events.count(event => event is :lost(_)) < 240
  expect 350 < events.count(event => event is :repeated(_)) < 450

  healed = send_many(faulty, is_healed: true)
  expect healed[0].is_empty() and healed[1].size == 1000
}
