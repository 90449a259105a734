// All the nodes, and the messages on the wire between them. There's no time or chance here. A
// caller decides what happens next, in any order that it likes.
import ./node { Count, Id, Message, Node, Tier }
import ./promises { are_consistent, is_true_message }

pub type PacketId = Int

pub type Cluster {
  pub readonly roots: Size,
  pub readonly nodes: List<Node>,  // by id: the roots, then the edges, then the phones
  pub readonly made: Count = 0,    // the taps really made, which no node can see
  pub readonly wire: Map<PacketId, Message> = Map(),
  // Packets are numbered in the order that they're sent.
  pub readonly next_packet: PacketId = 0,
}
  claim are_consistent(@nodes)
  claim every _, message in @wire { is_true_message(message, @nodes) }

pub fn Cluster.new(roots: Size, edges: Size, phones: Size) -> Cluster {
  nodes = List.filled_by(roots + edges + phones, id => {
    if id < roots {
      Node.root(id, roots)
    } else if id < roots + edges {
      Node.edge(id)
    } else {
      Node.phone(id)
    }
  })

  Cluster { roots, nodes }
}

// The tier of a node's peers.
table peer_tier(tier: Tier) -> Tier {
  :phone         => :edge
  :edge or :root => :root
}

pub fn Cluster.tap(edit self, phone: Id) {
  require phone < @nodes.size and @nodes[phone].tier == :phone

  @nodes[phone].tap()
  @made += 1
}

pub fn Cluster.restart(edit self, id: Id) {
  require id < @nodes.size

  @nodes[id].restart()
}

pub fn Cluster.send_requests(edit self, id: Id, peer: Id) {
  require id < @nodes.size and peer < @nodes.size and id != peer
  require @nodes[peer].tier == peer_tier(@nodes[id].tier)

  for message in @nodes[id].requests(peer) { @send(message) }
}

pub fn Cluster.send_reminders(edit self, id: Id) {
  require id < @nodes.size

  for message in @nodes[id].reminders() { @send(message) }
}

// Hands a packet to its node, and sends the reply.
pub fn Cluster.deliver(edit self, packet: PacketId) {
  require @wire.has(packet)

  message = @wire[packet]
  @lose(packet)
  if @nodes[message.to].receive(message.from, message.body) is some(body) {
    @send(Message { from: message.to, to: message.from, body })
  }
}

pub fn Cluster.lose(edit self, packet: PacketId) {
  require @wire.has(packet)

  _ = @wire.swap_remove(packet)
}

// Puts a copy of a packet on the wire, and returns the copy's id.
pub fn Cluster.repeat(edit self, packet: PacketId) -> PacketId {
  require @wire.has(packet)

  @send(@wire[packet])
  @next_packet - 1
}

fn Cluster.send(edit self, message: Message) {
  proved require is_true_message(message, @nodes)

  @wire[@next_packet] = message
  @next_packet += 1
}

// The taps that have reached the roots.
pub fn Cluster.counted(self) -> Int { @nodes[..@roots].sum(root => root.held) }
