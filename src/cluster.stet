// All the nodes, and the messages on the wire between them. There's no time or chance here. A
// caller decides what happens next, in any order that it likes.
import ./clearing { has_no_offer_from, strands_no_slot, will_clear_every_slot }
import ./delivery
import ./node { Body, Count, Id, Message, Node, Slot, Tier, is_expiry_of, only_notes }
import ./promises { are_consistent, has_distinct_numbers, is_open, is_true_message, is_unambiguous }
import ./tally { knows_no_more_than_roots_hold, reached }

pub type PacketId = Int

pub const first_packet: PacketId = 1  // A script names messages by these numbers.

pub type Cluster {
  pub readonly roots: Size,
  pub readonly servers: Size,      // the roots and the edges
  pub readonly nodes: List<Node>,  // by id: the roots, then the edges, then the phones
  pub readonly made: Count = 0,    // the taps really made, which no node can see
  pub readonly wire: Map<PacketId, Message> = Map(),
  // Packets are numbered in the order that they're sent.
  pub readonly next_packet: PacketId = first_packet,
  // Whether any phone has said goodbye while an offer of its own was on the wire.
  pub readonly had_early_goodbye: ProofOnly<Bool> = proof_only(false),
}
  // A node's id gives its tier.
  claim @roots <= @nodes.size and every id, node in @nodes { (node.tier == :root) == (id < @roots) }
  claim @servers <= @nodes.size
    and every id, node in @nodes { (node.tier != :phone) == (id < @servers) }
  // Each record that a node keeps is true, and so is each message on the wire.
  claim are_consistent(@nodes)
  claim every _, message in @wire { is_true_message(message, @nodes) }
  // A server's slots have distinct numbers, so a number is enough to tell which a message means.
  claim every node in @nodes { has_distinct_numbers(node) }
  claim every _, message in @wire { is_unambiguous(message, @nodes[message.from]) }
  // A packet's number is never used again, and it stays on the wire until it's delivered or lost.
  claim first_packet <= @next_packet
  claim every packet, _ in @wire { first_packet <= packet < @next_packet }
  claim every method { @next_packet >= old @next_packet }
  claim every method except [deliver, lose, take_off_wire] {
    every packet in 0..old @next_packet { @wire.get(packet) == (old @wire).get(packet) }
  }
  // Every tap is in exactly one place: held by a node, or in a token that hasn't been taken.
  claim reached(:phone, @nodes) == @made
  claim every method except [tap] { @made == old @made }
  // Only a tap, a slot's expiry or a message changes a node, so none can act on what it hasn't been
  // told. Its timer only makes it note where its requests went.
  claim every method except [tap, expire, deliver, fire_timer, send_requests] {
    identical(@nodes, old @nodes)
  }
  // A phone is sent nothing but answers. `deliver` sends one at most, `repeat` is the network's
  // doing, and the private `send` is covered wherever it's called.
  claim every method except [deliver, repeat, send] {
    every packet, message in @wire { message.to < @servers or (old @wire).get(packet) == message }
  }
  // A token is forgotten only after its count was taken.
  claim every method { forgets_only_what_was_taken(old @nodes, @nodes) }
  // A displayed total never falls, and never exceeds the taps really made.
  claim every method {
    every id, node in old @nodes { @nodes[id].shown >= node.shown }
  }
  claim every node in @nodes {
    node.shown <= reached(node.tier, @nodes) and node.shown <= @made
  }
  claim every _, message in @wire { is_true_total(message, @nodes) }
  claim every root in @nodes[..@roots] { knows_no_more_than_roots_hold(root, @nodes[..@roots]) }
  // A root shows its own count, plus the highest that has reached it from each other root. Those
  // begin at 0, and only `deliver` changes them, as its claim says.
  claim every root in @nodes[..@roots] { root.shown == root.held + root.root_counts.sum() }
  claim every method except [deliver] {
    every id, node in old @nodes { @nodes[id].root_counts == node.root_counts }
  }
  // Unless a goodbye was early, each slot at an edge will be cleared before its phone may leave.
  claim every method except [send_goodbyes] { @had_early_goodbye == old @had_early_goodbye }
  claim @had_early_goodbye or will_clear_every_slot(@nodes)
  claim @had_early_goodbye or every _, message in @wire { strands_no_slot(message, @nodes, @wire) }
  // Once it may leave, only a new tap can change that.
  claim every method except [tap] {
    @had_early_goodbye or every id, node in old @nodes {
      if node.tier == :phone and node.may_leave() { @nodes[id].may_leave() }
    }
  }

// A token stays as it is for as long as its slot is open. Its slot closes only in a step that adds
// the token's count to what the server holds.
pub spec fn forgets_only_what_was_taken(before: [Node], after: [Node]) -> Bool {
  before.size == after.size and every id, sender in before {
    every server, token in sender.tokens {
      if server < before.size and is_open(token.slot, before[server], sender) {
        after[id].tokens.get(server) == token
          and (is_open(token.slot, after[server], after[id])
            or after[server].held == before[server].held + token.count)
      }
    }
  }
}

pub spec fn changes_only(id: Id, before: [Node], after: [Node]) -> Bool {
  before.size == after.size
    and every other, node in before { other == id or identical(after[other], node) }
}

spec fn is_true_total(message: Message, nodes: [Node]) -> Bool {
  message.from < nodes.size
    and if message.body is :total(total) {
      total <= reached(nodes[message.from].tier, nodes)
    } else {
      true
    }
}

// These messages are on the wire, numbered from `first`.
pub spec fn has_sent(messages: [Message], first: PacketId, wire: Map<PacketId, Message>) -> Bool {
  every at, message in messages { wire.get(first + at) == message }
}

pub fn Cluster.new(roots: Size, edges: Size, phones: Size) -> Cluster {
  claim result.roots == roots and result.servers == roots + edges
  claim result.nodes.size == roots + edges + phones and result.made == 0
  claim not result.had_early_goodbye
  claim every node in result.nodes { node.root_counts.all(count => count == 0) }

  nodes = List.filled_by(roots + edges + phones, id => {
    if id < roots {
      Node.root(id, roots)
    } else if id < roots + edges {
      Node.edge(id)
    } else {
      Node.phone(id)
    }
  })

  Cluster { roots, servers: roots + edges, nodes }
}

// The tier of a node's peers.
pub table peer_tier(tier: Tier) -> Tier {
  :phone         => :edge
  :edge or :root => :root
}

pub fn Cluster.tap(edit self, phone: Id, times: Count = 1) {
  require phone < @nodes.size and @nodes[phone].tier == :phone
  claim @made == old @made + times and @nodes[phone].shown == old @nodes[phone].shown + times
  claim changes_only(phone, old @nodes, @nodes)

  spec before = @nodes
  @nodes[phone].tap(times)
  proof tally.reached_after_tap(before, @nodes, phone)
  @made += times
}

// Whether a message on the wire would have the phone fill a slot of this edge. An edge only tells
// of a slot in answer to an offer, so without one the phone can't fill a slot that's gone.
pub spec fn would_fill_slot(wire: Map<PacketId, Message>, edge: Node, phone: Node) -> Bool {
  slot = edge.slots.get(phone.id) else return false
  news = Message { from: edge.id, to: phone.id, body: :slot(slot) }
  slot.round == phone.round and any _, message in wire { message == news }
}

// Has an edge forget a slot that no taps depend on.
pub fn Cluster.expire(edit self, edge: Id, phone: Id) {
  require edge < @nodes.size and phone < @nodes.size
  proved require not @nodes[phone].has_filled_slot_at(@nodes[edge])
  proved require not would_fill_slot(@wire, @nodes[edge], @nodes[phone])
  claim is_expiry_of(phone, old @nodes[edge], @nodes[edge])
  claim changes_only(edge, old @nodes, @nodes)
  claim identical(self, Cluster { ..old self, nodes: @nodes })

  // No tap is lost, or moves to another tier.
  claim every tier: Tier { reached(tier, @nodes) == reached(tier, old @nodes) }

  @nodes[edge].expire(phone)
}

// When a node's timer fires, it sends its reminders and then its requests. A phone's or an edge's
// requests go to its server. A root has no server, and its requests go to every other root.
pub fn Cluster.fire_timer(edit self, id: Id, server: Id?, order: Order = :as_kept) {
  require id < @nodes.size and (server is none) == (@nodes[id].tier == :root)
  spec sender = old @nodes[id]
  spec first = old @next_packet
  claim has_sent(in_order(sender.reminders(), order), first, @wire)
  claim if server is some(peer) {
    has_sent(sender.requests(peer), first + sender.reminders().size, @wire)
  }

  claim changes_only(id, old @nodes, @nodes)
  claim if server is some(peer) {
    only_notes(peer, sender, @nodes[id])
  } else {
    identical(@nodes[id], sender)
  }

  @send_reminders(id, order)
  if server is some(peer) {
    @send_requests(id, peer)
  } else {
    for root in 0..@roots {
      if root != id { @send_requests(id, root) }
    }
  }
}

pub fn Cluster.send_requests(edit self, id: Id, peer: Id) {
  require id < @nodes.size and peer < @nodes.size and id != peer
  require @nodes[peer].tier == peer_tier(@nodes[id].tier)
  claim has_sent(old @nodes[id].requests(peer), old @next_packet, @wire)
  claim only_notes(peer, old @nodes[id], @nodes[id])
  claim @nodes[id].tier == :phone or identical(@nodes[id], old @nodes[id])
  claim changes_only(id, old @nodes, @nodes)
  claim @next_packet == old @next_packet + old @nodes[id].requests(peer).size

  requests = @nodes[id].requests(peer)
  @nodes[id].prepare_requests(peer)
  for at, message in requests {
    // Without these, the proof takes a long search.
    invariant @next_packet == old @next_packet + at
    invariant has_sent(requests[..at], old @next_packet, @wire)

    @send(message)
  }
}

// How a node's tokens, slots or goodbyes are numbered. A seeded run draws each packet's fate in
// turn, so sorting them there would change what its seed plays.
pub type Order = as_kept | by_receiver

fn in_order(take messages: List<Message>, order: Order) -> List<Message> {
  claim result.size == messages.size
  claim every message in messages { result.has(message) }
  claim every message in result { messages.has(message) }
  claim if order == :by_receiver {
    every at in 1..result.size { result[at - 1].to <= result[at].to }
  } else {
    result == messages
  }

  match order {
    :as_kept => messages
    :by_receiver => messages.sorted_by(message => message.to)
  }
}

pub fn Cluster.send_reminders(edit self, id: Id, order: Order = :as_kept) {
  require id < @nodes.size
  claim has_sent(in_order(old @nodes[id].reminders(), order), old @next_packet, @wire)
  claim @next_packet == old @next_packet + old @nodes[id].reminders().size

  reminders = in_order(@nodes[id].reminders(), order)
  prove promises.keeps_true_records(@nodes[id], @nodes) and @nodes[id].id == id
  prove every message in @nodes[id].reminders() { is_true_reminder(message, self) }
  for message in reminders { @send(message) }
}

spec fn is_true_reminder(message: Message, cluster: Cluster) -> Bool {
  is_true_message(message, cluster.nodes)
    and is_unambiguous(message, cluster.nodes[message.from])
    and message.to < cluster.servers
    and message.body is :token(_) | :slot(_)
}

pub fn Cluster.send_goodbyes(edit self, id: Id, order: Order = :as_kept) {
  require id < @nodes.size
  claim has_sent(in_order(old @nodes[id].goodbyes(), order), old @next_packet, @wire)
  claim @had_early_goodbye == (old @had_early_goodbye or not has_no_offer_from(id, old @wire))
  claim @next_packet == old @next_packet + old @nodes[id].goodbyes().size

  @had_early_goodbye = proof_only(@had_early_goodbye or not has_no_offer_from(id, @wire))
  for message in in_order(@nodes[id].goodbyes(), order) {
    invariant @had_early_goodbye or has_no_offer_from(id, @wire)

    @send(message)
  }
}

// Only claims call this, since they can't call a method that edits its node.
pub fn after_receiving(take node: Node, message: Message) -> (Node, Body?) {
  reply = node.receive(message.from, message.body)
  (node, reply)
}

spec fn closes(answer: Body, slot: Slot) -> Bool {
  answer == :declined(slot) or (answer is :token(token) and token.slot == slot)
}

// Hands a packet to its node, and sends the reply.
pub fn Cluster.deliver(edit self, packet: PacketId) {
  require @wire.has(packet)

  // The node follows its rules, and its reply goes on the wire.
  spec asked = old @wire[packet]
  spec answered = after_receiving(old @nodes[asked.to], asked)
  claim identical(@nodes[asked.to], answered.0) and changes_only(asked.to, old @nodes, @nodes)
  claim if answered.1 is some(body) {
    @wire.get(old @next_packet) == Message { from: asked.to, to: asked.from, body }
  }

  // The packet is used up, and all that's new on the wire is one answer to its sender.
  claim every other, sent in @wire {
    (other != packet and (old @wire).get(other) == sent)
      or (other == old @next_packet and sent.from == asked.to and sent.to == asked.from)
  }

  // Every other packet stays on the wire.
  claim every other, sent in old @wire { other == packet or @wire.get(other) == sent }

  // A root keeps the highest count that has reached it from each other root.
  claim every root, had in old @nodes[asked.to].root_counts {
    told = if root == asked.from and asked.body is :root_count(count) { count } else { 0 }
    @nodes[asked.to].root_counts[root] == max(had, told)
  }

  // A sender may be gone before it's asked again, so its first answer lets the server close a slot.
  claim if asked.body is :slot(slot) { answered.1 is some(body) and closes(body, slot) }

  message = @take_off_wire(packet)
  reply = @nodes[message.to].receive(message.from, message.body)
  proof delivery.keeps_claims(old self, packet, reply, @nodes, @wire)
  if reply is some(body) { @send(Message { from: message.to, to: message.from, body }) }
}

// Drops a packet that will never arrive, and returns its message.
pub fn Cluster.lose(edit self, packet: PacketId) -> ignorable Message {
  claim (old @wire).get(packet) == result
  claim every other, message in @wire { other != packet and (old @wire).get(other) == message }

  @take_off_wire(packet)
}

fn Cluster.take_off_wire(edit self, packet: PacketId) -> Message {
  claim (old @wire).get(packet) == result
  claim every other: PacketId {
    @wire.get(other) == if other == packet { none } else { (old @wire).get(other) }
  }

  @wire.swap_remove(packet) else panic("the packet isn't on the wire")
}

// Puts a copy of a packet on the wire, and returns the copy's id.
pub fn Cluster.repeat(edit self, packet: PacketId) -> PacketId {
  require @wire.has(packet)
  claim every other, message in @wire {
    (old @wire).get(if other == result { packet } else { other }) == message
  }

  @send(@wire[packet])
  @next_packet - 1
}

fn Cluster.send(edit self, message: Message) {
  proved require is_true_message(message, @nodes) and is_true_total(message, @nodes)
  proved require is_unambiguous(message, @nodes[message.from])
  proved require @had_early_goodbye or strands_no_slot(message, @nodes, @wire)
  proved require message.body is not :offer(_)
    or @nodes[message.from].held > 0
    or not has_no_offer_from(message.from, @wire)

  @wire[@next_packet] = message
  @next_packet += 1
}

pub fn Cluster.may_leave(self, phone: Id) -> Bool {
  require phone < @nodes.size and @nodes[phone].tier == :phone

  // No server has a slot for a phone that may leave.
  claim if result and not @had_early_goodbye {
    every server in @nodes { not server.slots.has(phone) }
  }

  @nodes[phone].may_leave()
}
