// Counts the messages on the wire that can hold up a script's `expire` or `goodbye`, so that
// neither has to look through the wire. The stage keeps it and not the cluster, since counting
// would slow a seeded run.
import ./clearing { has_no_offer_from }
import ./cluster { Cluster, PacketId, first_packet, would_fill_slot }
import ./node { Count, Id, Message }

// The counts are in lists, since maps would slow the other steps.
pub type Census {
  offers: List<Int>,       // by sender
  slots: List<List<Int>>,  // by server, and then by number as far as the last that it has told of
  pub readonly first_uncounted: PacketId = first_packet,
  // The message of each packet so far, or none if that isn't on the wire.
  counted: ProofOnly<List<Message?>> = proof_only([none]),
}
  // The counts are exactly those of the messages in `counted`.
  claim @counted.size == @first_uncounted
  claim every id, offers in @offers { offers == @counted.count(sent => is_offer(sent, id)) }
  claim every id, slots in @slots {
    every number: Count {
      (slots.get(number) else 0) == @counted.count(sent => is_slot(sent, id, number))
    }
  }

spec fn is_offer(sent: Message?, from: Int) -> Bool {
  sent is some(message) and message.from == from and message.body is :offer(_)
}

spec fn is_slot(sent: Message?, from: Int, number: Int) -> Bool {
  message = sent else return false
  message.from == from and message.body is :slot(slot) and slot.number == number
}

// The census has counted all that's on this cluster's wire, and nothing else.
pub spec fn is_census_of(census: Census, cluster: Cluster) -> Bool {
  census.first_uncounted == cluster.next_packet and is_right_so_far(census, cluster)
}

// The same, except that it may have yet to count the latest packets.
pub spec fn is_right_so_far(census: Census, cluster: Cluster) -> Bool {
  census.offers.size == cluster.nodes.size
    and census.slots.size == cluster.nodes.size
    and census.first_uncounted <= cluster.next_packet
    and every packet, sent in census.counted { cluster.wire.get(packet) == sent }
}

pub fn Census.new(nodes: Size) -> Census {
  Census { offers: List.filled(nodes, 0), slots: List.filled(nodes, List<Int>()) }
}

// Counts the message of the first packet that has yet to be counted.
pub fn Census.add(edit self, message: Message) {
  adjust(edit @offers, edit @slots, message, copies: 1)
  @counted = proof_only(@counted + [some(message)])
  @first_uncounted += 1
}

// Stops counting a packet that was delivered or lost.
pub fn Census.remove(edit self, packet: PacketId, message: Message) {
  proved require 0 <= packet < @counted.size and @counted[packet] == message

  adjust(edit @offers, edit @slots, message, copies: -1)
  @counted = proof_only(@counted.with_item_at(packet, none))
}

fn adjust(edit offers: List<Int>, edit slots: List<List<Int>>, message: Message, copies: Int) {
  match message.body {
    :offer(_) => offers[message.from] += copies
    :slot(slot) => {
      edit counts = slots[message.from]
      counts.grow_to(slot.number + 1, 0)
      counts[slot.number] += copies
    }
    else => {}
  }
}

pub fn Census.has_offer_from(self, id: Id, cluster: Cluster) -> Bool {
  require id < cluster.nodes.size
  proved require is_census_of(self, cluster)
  claim result == not has_no_offer_from(id, cluster.wire)

  @offers[id] > 0
}

pub fn Census.may_slot_be_filled(self, edge: Id, phone: Id, cluster: Cluster) -> Bool {
  require edge < cluster.nodes.size and phone < cluster.nodes.size
  proved require is_census_of(self, cluster)
  claim result == would_fill_slot(cluster.wire, cluster.nodes[edge], cluster.nodes[phone])

  slot = cluster.nodes[edge].slots.get(phone) else return false

  // A message from this edge with the slot's number can only be telling this phone of this slot.
  spec news = Message { from: edge, to: phone, body: :slot(slot) }
  prove every _, message in cluster.wire {
    if is_slot(message, edge, slot.number) { message == news }
  }

  slot.round == cluster.nodes[phone].round and (@slots[edge].get(slot.number) else 0) > 0
}
