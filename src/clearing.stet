// Why a phone leaves no slot behind. Unlike the promises, these facts only hold for as long as no
// phone says goodbye while an offer of its own is on the wire.
import ./node { Count, Id, Message, Node }
import ./promises { are_consistent, is_true_message }

pub spec fn has_no_offer_from(phone: Id, wire: Map<Int, Message>) -> Bool {
  every _, message in wire { not (message.from == phone and message.body is :offer(_)) }
}

// The phone still owes this edge a goodbye, which will clear a slot of this round. Taps that it
// holds will end its round first.
pub spec fn will_clear(round: Count, edge: Node, phone: Node) -> Bool {
  phone.edges_used.has(edge.id) and (round < phone.round or phone.held > 0)
}

pub spec fn will_clear_every_slot(nodes: [Node]) -> Bool {
  opaque
  every edge in nodes {
    edge.tier != :edge or every phone, slot in edge.slots {
      phone < nodes.size and will_clear(slot.round, edge, nodes[phone])
    }
  }
}

// The phone hasn't been tapped since it said goodbye in this round, so it will act on the answer.
pub spec fn is_final(round: Count, phone: Node) -> Bool { round == phone.round and phone.held == 0 }

// Whenever this message arrives, every slot at an edge will still be cleared.
pub spec fn strands_no_slot(message: Message, nodes: [Node], wire: Map<Int, Message>) -> Bool {
  opaque
  from = nodes.get(message.from) else return false
  to = nodes.get(message.to) else return false
  match message.body {
    :offer(round) => from.tier != :phone or will_clear(round, to, from)
    :goodbye(round) => not is_final(round, from) or has_no_offer_from(from.id, wire)
    :cleared(round) =>
      not is_final(round, to) or (has_no_offer_from(to.id, wire) and not from.slots.has(to.id))
    else => true
  }
}

// All that matters here about how a node acts on a message. Only an offer opens a slot, a phone
// only parts with its taps by ending the round, and only a final answer makes it forget an edge.
pub spec fn keeps_track(message: Message, before: Node, after: Node) -> Bool {
  after.id == before.id
    and after.tier == before.tier
    and (every sender, slot in after.slots {
      before.slots.get(sender) == slot
        or (sender == message.from and message.body == :offer(slot.round))
    })
    and (after.round > before.round or (after.round == before.round and after.held >= before.held))
    and (every edge in before.edges_used {
      after.edges_used.has(edge)
        or (edge == message.from and message.body is :cleared(round) and is_final(round, before))
    })
}

pub proof fn holds_after_delivery(
  packet: Int,
  wire: Map<Int, Message>,
  rest: Map<Int, Message>,
  before: [Node],
  after: [Node],
) {
  require wire.has(packet) and every other, sent in rest { wire.get(other) == sent }
  require every _, sent in wire {
    is_true_message(sent, before) and strands_no_slot(sent, before, wire)
  }

  require are_consistent(before) and will_clear_every_slot(before) and after.size == before.size
  require every id, node in before {
    if id == wire[packet].to {
      keeps_track(wire[packet], node, after[id])
    } else {
      identical(after[id], node)
    }
  }

  claim will_clear_every_slot(after)
  claim every _, sent in rest { strands_no_slot(sent, after, rest) }
}
