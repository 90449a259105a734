const edge = 1
const phone = 2
const perfect = Conditions { loss: 0, repeat: 0, delay: 1 }

// Has a phone offer one tap, once, and returns the cluster and the events when the wire is empty.
fn offer_once(conditions: Conditions, online: [Id], seed: u32 = 1) -> (Cluster, List<Event>) {
  var cluster = Cluster(1, 1, 1), network = Network(conditions, random.new(seed))
  var events = List<Event>(), now = 0
  for id in online { network.connect(id) }
  cluster.tap(phone)
  cluster.send_requests(phone, edge)
  while not cluster.wire.is_empty() {
    network.deliver(edit cluster, now, edit events)
    network.dispatch(edit cluster, now, edit events)
    now += 1
  }

  (cluster, events)
}

test "a perfect network delivers each message once" {
  (cluster, events) = offer_once(perfect, [edge, phone])

  // Four for the handover, and two for the total.
  expect events.size == 6 and events.all(event => event is :delivered(_))
  expect cluster.nodes[edge].held == 1
}

test "a network that loses everything delivers nothing" {
  (cluster, events) = offer_once(Conditions { ..perfect, loss: 100 }, [edge, phone])
  expect events.size == 2 and events.all(event => event is :lost(_))
  expect cluster.nodes[edge].slots.is_empty()
}

test "an offline node neither sends nor receives" {
  (cluster, events) = offer_once(perfect, [each(edge, phone)])
  expect events.size == 2 and events.all(event => event is :missed(_))
  expect cluster.nodes[edge].slots.is_empty()
}

test "when every message comes twice and out of order, the tap counts once" (seed: u32) {
  (cluster, events) = offer_once(Conditions { loss: 0, repeat: 100, delay: 5 }, [edge, phone], seed)
  expect events.count(event => event is :delivered(_))
    == 2 * events.count(event => event is :repeated(_))
  expect cluster.nodes[edge].held == 1 and cluster.nodes[edge].slots.is_empty()
}
