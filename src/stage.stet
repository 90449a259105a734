// Plays a script's steps on a cluster, without chance or clock. It knows who is down or has left,
// and refuses a step that couldn't happen.
import ./census { Census, is_census_of, is_right_so_far }
import ./cluster { Cluster, PacketId, changes_only, peer_tier }
import ./node { Id, Message, Tier, is_expiry_of }
import ./script { Cast, Step }
import ./tally { reached }
import ./totals

pub type Presence = running | down | left

pub type Stage {
  pub readonly cluster: Cluster,
  pub readonly presence: List<Presence>,  // by id
  census: Census,
}
  claim @presence.size == @cluster.nodes.size
  // The census says exactly what's on the wire.
  claim is_census_of(@census, @cluster)
  // The cluster's claims about clearing slots rely on this, and its others hold for any caller.
  claim not @cluster.had_early_goodbye
  // A phone that has left has taken no taps with it, and no server has a slot for it.
  claim every id, phone in @cluster.nodes {
    if @presence.get(id) == :left { phone.tier == :phone and phone.may_leave() }
  }
  claim every id, presence in @presence {
    if presence == :left {
      every server in @cluster.nodes { not server.slots.has(id) }
    }
  }
  // A displayed total never falls.
  claim every method {
    @cluster.nodes.size == old @cluster.nodes.size
      and every id, node in old @cluster.nodes { @cluster.nodes[id].shown >= node.shown }
  }
  // A phone leaves for good, and a node that's down or has left stays as it is until a restart.
  claim every method {
    every id, presence in old @presence {
      if presence == :left or (presence == :down and @presence[id] != :running) {
        @presence[id] == presence and identical(@cluster.nodes[id], old @cluster.nodes[id])
      }
    }
  }

pub type Summary {
  pub readonly made: Int,
  pub readonly on_phones: Int,
  pub readonly at_edges: Int,
  pub readonly counted: Int,
  pub readonly slots: Int,
  pub readonly tokens: Int,
  pub readonly on_wire: Int,
}
  // Every tap is in exactly one of the three places.
  claim @made == @on_phones + @at_edges + @counted
  claim @on_phones >= 0 and @at_edges >= 0 and @counted >= 0

// What a step has to tell. Each is one line of the output.
pub type Notice =
  | sent(PacketId, Message)
  | dropped(PacketId, Message)  // Its receiver was down, or had left.
  | node(Id)
  | summary(Summary)

pub type Refusal =
  | no_node(Int)
  | wrong_tier(Id, expected: Tier)
  | root_with_server(Id)
  | no_server(Id)
  | not_on_wire(PacketId)
  | is_down(Id)
  | has_left(Id)
  | not_crashed(Id)
  | holds_taps(Id)
  | has_token(Id)
  | offer_on_wire(Id)
  | owes_goodbye(Id)
  | no_slot(edge: Id, phone: Id)
  | slot_filled(edge: Id, phone: Id)
  | slot_on_wire(edge: Id, phone: Id)

pub fn Stage.new(cast: Cast) -> Stage {
  cluster = Cluster(cast.roots, cast.edges, cast.phones)
  nodes = cluster.nodes.size
  Stage { cluster, presence: List.filled(nodes, Presence.running), census: Census(nodes) }
}

pub fn Stage.play(edit self, step: Step) -> List<Notice> {
  claim if fails { identical(self, old self) }

  // The taps made are those that the script names.
  claim if succeeds {
    @cluster.made == old @cluster.made + if step is :tap(_, times) { times } else { 0 }
  }

  // A node has saved all that it knows, so it loses nothing by going down and coming back.
  claim if step is :crash(_) | :restart(_) { identical(@cluster, old @cluster) }

  // An expiry removes that one slot. It changes nothing else, and has nothing to tell.
  claim if succeeds and step is :expire(edge, phone) {
    is_expiry_of(phone, old @cluster.nodes[edge], @cluster.nodes[edge])
      and changes_only(edge, old @cluster.nodes, @cluster.nodes)
      and identical(@cluster.wire, old @cluster.wire)
      and identical(@presence, old @presence)
      and result.is_empty()
  }

  // Only a message can open a slot, so no crash or restart brings back one that has expired.
  claim if step is not :deliver(_) | :flush {
    every id, node in @cluster.nodes {
      every sender, slot in node.slots { (old @cluster.nodes)[id].slots.get(sender) == slot }
    }
  }

  var notices = List<Notice>()
  match step {
    :tap(phone, times) => @cluster.tap(@running_phone(phone), times)
    :timer(node, server) => @fire_timer(node, server, edit notices)
    :deliver(packet) => @deliver(@on_wire(packet), edit notices)
    :lose(packet) => @lose(@on_wire(packet))
    :repeat(packet) => @repeat(@on_wire(packet), edit notices)
    :flush => @flush(edit notices)
    :crash(node) => @crash(node)
    :restart(node) => @restart(node)
    :goodbye(phone) => @say_goodbye(phone, edit notices)
    :leave(phone) => @leave(phone)
    :expire(edge, phone) => @expire(edge, phone)
    :show_node(node) => notices.push(:node(@existing(node)))
    :show_summary => notices.push(:summary(@summary()))
  }

  notices
}

pub fn Stage.summary(self) -> Summary {
  claim result.made == @cluster.made and result.counted == reached(:root, @cluster.nodes)
  claim result.at_edges + result.counted == reached(:edge, @cluster.nodes)

  Summary {
    made: @cluster.made,
    on_phones: totals.on_phones(@cluster),
    at_edges: totals.at_edges(@cluster),
    counted: totals.counted(@cluster),
    slots: @cluster.nodes.sum(node => node.slots.size),
    tokens: @cluster.nodes.sum(node => node.tokens.size),
    on_wire: @cluster.wire.size,
  }
}

fn Stage.fire_timer(edit self, node: Int, server: Int?, edit notices: List<Notice>) {
  id = @running(node)
  @cluster.fire_timer(id, @server_for(id, server), :by_receiver)
  note_new_packets(edit @census, @cluster, edit notices)
}

fn Stage.deliver(edit self, packet: PacketId, edit notices: List<Notice>) {
  message = @cluster.wire[packet]
  if @presence[message.to] != :running {
    @lose(packet)
    notices.push(:dropped(packet, message))
    return
  }

  @cluster.deliver(packet)

  // A phone that has left still may, so no server has a slot for it. This saves a long search.
  prove every id, presence in @presence { presence != :left or @cluster.may_leave(id) }

  @census.remove(packet, message)
  note_new_packets(edit @census, @cluster, edit notices)
}

fn Stage.lose(edit self, packet: PacketId) {
  message = @cluster.lose(packet)
  @census.remove(packet, message)
}

fn Stage.repeat(edit self, packet: PacketId, edit notices: List<Notice>) {
  _ = @cluster.repeat(packet)
  note_new_packets(edit @census, @cluster, edit notices)
}

fn Stage.flush(edit self, edit notices: List<Notice>) {
  claim @cluster.wire.is_empty() and @cluster.made == old @cluster.made

  // A reply gets the highest number yet, so one pass upward meets every message in order.
  var packet = @cluster.wire.keys().min() else return
  while not @cluster.wire.is_empty() {
    if @cluster.wire.has(packet) { @deliver(packet, edit notices) }
    packet += 1
  }
}

fn Stage.crash(edit self, node: Int) {
  id = @running(node)
  @presence[id] = :down
}

fn Stage.restart(edit self, node: Int) {
  id = @existing(node)
  if @presence[id] != :down { fail Refusal.not_crashed(id) }
  @presence[id] = :running
}

fn Stage.say_goodbye(edit self, phone: Int, edit notices: List<Notice>) {
  id = @finished_phone(phone)

  // A phone can't see the wire. This stands in for its wait until no offer can still arrive.
  if @census.has_offer_from(id, @cluster) { fail Refusal.offer_on_wire(id) }

  @cluster.send_goodbyes(id, :by_receiver)
  note_new_packets(edit @census, @cluster, edit notices)
}

fn Stage.leave(edit self, phone: Int) {
  id = @finished_phone(phone)
  if not @cluster.may_leave(id) { fail Refusal.owes_goodbye(id) }
  @presence[id] = :left
}

fn Stage.expire(edit self, server: Int, sender: Int) {
  edge = @running(@in_tier(server, :edge))
  phone = @in_tier(sender, :phone)
  nodes = @cluster.nodes
  if not nodes[edge].slots.has(phone) { fail Refusal.no_slot(edge, phone) }

  // Either would lose the phone's taps. That goes for one that's down too, since it may restart.
  if nodes[phone].has_filled_slot_at(nodes[edge]) { fail Refusal.slot_filled(edge, phone) }
  if @census.may_slot_be_filled(edge, phone, @cluster) { fail Refusal.slot_on_wire(edge, phone) }

  @cluster.expire(edge, phone)
}

// Counts the packets that have just been sent, and adds a notice of each.
fn note_new_packets(edit census: Census, cluster: Cluster, edit notices: List<Notice>) {
  proved require is_right_so_far(census, cluster)
  claim is_census_of(census, cluster)

  notices.reserve(cluster.next_packet - census.first_uncounted)
  for packet in census.first_uncounted..cluster.next_packet {
    invariant is_right_so_far(census, cluster) and census.first_uncounted == packet

    message = cluster.wire[packet]
    census.add(message)
    notices.push(:sent(packet, message))
  }
}

// Each of the rest checks a number from the script, and returns it if it's fit for the step.

fn Stage.on_wire(self, packet: PacketId) -> PacketId {
  if not @cluster.wire.has(packet) { fail Refusal.not_on_wire(packet) }
  packet
}

fn Stage.existing(self, node: Int) -> Id {
  if not (0 <= node < @cluster.nodes.size) { fail Refusal.no_node(node) }
  node
}

fn Stage.in_tier(self, node: Int, tier: Tier) -> Id {
  id = @existing(node)
  if @cluster.nodes[id].tier != tier { fail Refusal.wrong_tier(id, tier) }
  id
}

// A root's timer names no server, and any other node's names one in the tier above.
fn Stage.server_for(self, id: Id, server: Int?) -> Id? {
  match (@cluster.nodes[id].tier, server) {
    (:root, none) => none
    (:root, some(_)) => fail Refusal.root_with_server(id)
    (_, none) => fail Refusal.no_server(id)
    (tier, some(node)) => @in_tier(node, peer_tier(tier))
  }
}

fn Stage.running(self, node: Int) -> Id {
  id = @existing(node)
  match @presence[id] {
    :running => id
    :down => fail Refusal.is_down(id)
    :left => fail Refusal.has_left(id)
  }
}

fn Stage.running_phone(self, node: Int) -> Id { @running(@in_tier(node, :phone)) }

fn Stage.finished_phone(self, node: Int) -> Id {
  id = @running_phone(node)
  phone = @cluster.nodes[id]
  if phone.held > 0 { fail Refusal.holds_taps(id) }
  if not phone.tokens.is_empty() { fail Refusal.has_token(id) }
  id
}
