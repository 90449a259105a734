import random
import ./census { Census }
import ./progress
import ./totals

// Two of each, so that steps often meet: roots 0 and 1, edges 2 and 3, and phones 4 and 5.
const node_count = 6

fn peer_of(id: Id, choice: Int) -> Id {
  if id < 2 { 1 - id } else if id < 4 { choice } else { 2 + choice }
}

// Follows each tap by its own number, from what the nodes send and how their counts change. It
// knows nothing of when a node should fill or take a token.
type Audit {
  taps: Size = 0,
  at_node: List<List<Int>> = List.filled(node_count, List<Int>()),
  in_token: Map<(Id, Int), List<Int>> = Map(),  // by server and slot number, until it's taken
}

fn Audit.tap(edit self, phone: Id) {
  @at_node[phone].push(@taps)
  @taps += 1
}

fn Audit.follow(edit self, message: Message, before: Node, after: Node) {
  for server, token in after.tokens {
    if before.tokens.get(server) != token {
      taps = replace(edit @at_node[after.id], [])
      expect token.count == taps.size
      expect @in_token.put((server, token.slot.number), taps) is none
    }
  }

  if after.held > before.held {
    :token(token) = message.body else panic("taps came from nowhere")
    taps = @in_token.swap_remove((after.id, token.slot.number)) else panic("counted twice")
    @at_node[after.id].append(taps)
  }

  // A token is only forgotten once its taps were taken.
  for server, token in before.tokens {
    if after.tokens.get(server) != token { expect not @in_token.has((server, token.slot.number)) }
  }
}

type Trial {
  // Whether phones say goodbye while their offers are on the wire. That may leave slots at edges.
  is_hasty: Bool,
  cluster: Cluster = Cluster(2, 2, 2),
  census: Census = Census(node_count),
  audit: Audit = Audit {},
}

fn Trial.count_new_packets(edit self) {
  for packet in @census.first_uncounted..@cluster.next_packet { @census.add(@cluster.wire[packet]) }
}

fn Trial.say_goodbye(edit self, id: Id) {
  is_early = @cluster.wire.any((_, message) => message.from == id and message.body is :offer(_))
  if @is_hasty or not is_early { @cluster.send_goodbyes(id) }
}

fn Trial.expire(edit self, edge: Id, phone: Id) {
  if @cluster.nodes[phone].has_filled_slot_at(@cluster.nodes[edge]) { return }
  if @census.may_slot_be_filled(edge, phone, @cluster) { return }
  @cluster.expire(edge, phone)
}

fn Trial.deliver(edit self, packet: PacketId) {
  message = @cluster.wire[packet]
  before = copy @cluster.nodes[message.to]
  @count_new_packets()
  @cluster.deliver(packet)
  @census.remove(packet, message)
  @audit.follow(message, before, @cluster.nodes[message.to])
}

fn Trial.take_random_step(edit self, edit rng: random.Rng) {
  before = copy @cluster.nodes
  id = rng.below(node_count)
  match (rng.below(22), rng.choice(@cluster.wire.keys())) {
    (0..=1, _) => {
      phone = 4 + rng.below(2)
      @cluster.tap(phone)
      @audit.tap(phone)
    }
    (2..=5, _) => @cluster.send_requests(id, peer_of(id, rng.below(2)))
    (6, _) => @cluster.send_reminders(id)
    (7, some(packet)) => @census.remove(packet, @cluster.lose(packet))
    (8..=9, some(packet)) => _ = @cluster.repeat(packet)
    (10, _) => @say_goodbye(4 + rng.below(2))
    (11, _) => @expire(2 + rng.below(2), 4 + rng.below(2))
    (_, some(packet)) => @deliver(packet)
    (_, none) => {}
  }

  @count_new_packets()
  for node in @cluster.nodes {
    expect node.held == @audit.at_node[node.id].size
    expect before[node.id].shown <= node.shown <= @audit.taps
  }
}

// Lets every node speak once, from the phones up, and delivers everything.
fn Trial.run_without_faults(edit self) {
  for id in reverse 0..node_count {
    @cluster.send_reminders(id)
    @cluster.send_requests(id, peer_of(id, 0))
    @say_goodbye(id)
    while @cluster.wire.keys().first() is some(packet) { @deliver(packet) }
  }
}

test "whatever the network does, each tap ends up at one root and nothing is left" (seed: u32) {
  var trial = Trial { is_hasty: each(false, true) }, rng = random.new(seed)
  for _ in 0..600 { trial.take_random_step(edit rng) }
  for _ in 0..5 { trial.run_without_faults() }

  taps = trial.audit.taps
  at_roots = trial.audit.at_node[0] + trial.audit.at_node[1]
  expect at_roots.sorted() == List.filled_by(taps, tap => tap)
  expect trial.cluster.made == taps and totals.counted(trial.cluster) == taps
  for node in trial.cluster.nodes {
    expect node.shown == taps and node.tokens.is_empty() and node.edges_used.is_empty()
    expect node.slots.is_empty() or (trial.is_hasty and node.tier == :edge)
  }
}

test "whatever the network has done, any one handover can still be finished" (seed: u32) {
  var trial = Trial { is_hasty: each(false, true) }, rng = random.new(seed)
  for _ in 0..200 {
    trial.take_random_step(edit rng)
    id = rng.between(2, node_count - 1)
    var sender = copy trial.cluster.nodes[id]
    var server = copy trial.cluster.nodes[peer_of(id, rng.below(2))]

    var owed = trial.audit.at_node[id].size
    if server.slots.get(id) is some(slot) {
      owed += trial.audit.in_token.get((server.id, slot.number))?.size else 0
    }

    if server.tier == :root {
      progress.finish_with_root(edit sender, edit server)
      expect not server.slots.has(id)
    } else {
      progress.finish_with_edge(edit sender, edit server)
      if sender.has_handed_over() and not trial.is_hasty { expect not server.slots.has(id) }
    }

    expect server.held == trial.audit.at_node[server.id].size + owed and sender.held == 0
    expect not sender.tokens.has(server.id)
  }
}

test "many taps at once are the same as one at a time" (times: u8) {
  var at_once = Cluster(2, 2, 2), singly = Cluster(2, 2, 2)
  at_once.tap(4, times)
  for _ in 0..times { singly.tap(4) }
  expect at_once.nodes == singly.nodes and at_once.made == times
}

fn Cluster.receivers_since(self, first: PacketId) -> List<Id> {
  List.filled_by(@next_packet - first, at => @wire[first + at].to)
}

test "tokens and goodbyes go by receiver only if that's asked for" {
  order = each(Order.all)
  expected: List<Id> = if order == :by_receiver { [2, 3] } else { [3, 2] }
  var cluster = Cluster(2, 2, 2)
  for edge in [3, 2] {
    cluster.tap(4)
    offer = cluster.next_packet
    cluster.send_requests(4, edge)
    cluster.deliver(offer)
    cluster.deliver(cluster.next_packet - 1)
  }

  first_token = cluster.next_packet
  cluster.send_reminders(4, order)
  expect cluster.receivers_since(first_token) == expected

  while cluster.wire.keys().first() is some(packet) { cluster.deliver(packet) }
  first_goodbye = cluster.next_packet
  cluster.send_goodbyes(4, order)
  expect cluster.receivers_since(first_goodbye) == expected
}

test "a token's taps are its sender's until its server takes them" (seed: u32) {
  var trial = Trial { is_hasty: false }, rng = random.new(seed)
  for _ in 0..300 {
    trial.take_random_step(edit rng)
    var at_edges = trial.audit.at_node[2..4].sum(taps => taps.size)
    var on_phones = trial.audit.at_node[4..].sum(taps => taps.size)
    for (server, _), taps in trial.audit.in_token {
      if server < 2 { at_edges += taps.size } else { on_phones += taps.size }
    }

    expect totals.at_edges(trial.cluster) == at_edges
      and totals.on_phones(trial.cluster) == on_phones
  }
}
