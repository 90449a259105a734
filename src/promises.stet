// What each message promises about its two nodes. A promise stays true whatever those nodes do
// later, which is why a message is safe however late or often it arrives.
import ./node { Body, Count, Id, Message, Node, Slot, Token }

pub spec fn serves(server: Node, sender: Node) -> Bool {
  (server.tier == :edge and sender.tier == :phone)
    or (server.tier == :root and sender.tier == :edge)
}

pub spec fn is_open(slot: Slot, server: Node, sender: Node) -> Bool {
  server.slots.get(sender.id) == slot
}

// A sender makes no offer to a server that it has a token for, and making a token ends the round.
pub spec fn is_true_offer(round: Count, server: Node, sender: Node) -> Bool {
  serves(server, sender)
    and (round < sender.round or (round == sender.round and not sender.tokens.has(server.id)))
}

// A slot stays open for as long as the sender could still fill it.
pub spec fn is_true_slot(slot: Slot, server: Node, sender: Node) -> Bool {
  is_true_offer(slot.round, server, sender)
    and slot.number < server.next_slot
    and (slot.round < sender.round or is_open(slot, server, sender))
}

// While a token's slot is open, the sender still has that very token.
pub spec fn is_true_token(token: Token, server: Node, sender: Node) -> Bool {
  serves(server, sender)
    and token.slot.number < server.next_slot
    and token.slot.round < sender.round
    and (sender.tokens.get(server.id) == token or not is_open(token.slot, server, sender))
}

pub spec fn is_true(body: Body, from: Node, to: Node) -> Bool {
  match body {
    :offer(round) => is_true_offer(round, to, from)
    :slot(slot) => is_true_slot(slot, from, to)
    :token(token) => is_true_token(token, to, from)
    :taken(slot) => slot.number < from.next_slot and not is_open(slot, from, to)
    :declined(slot) =>
      slot.round < from.round and not (from.tokens.get(to.id) is some(token) and token.slot == slot)
    :goodbye(round) => from.tier == :phone
      and to.tier == :edge
      and round <= from.round
      and not (from.tokens.get(to.id) is some(token) and token.slot.round < round)
    :cleared(round) => to.tier == :phone and round <= to.round
    :ask_total => serves(to, from)
    :total(_) => serves(from, to)
    :root_count(count) => from.tier == :root and to.tier == :root and count <= from.held
  }
}

pub spec fn is_true_message(message: Message, nodes: [Node]) -> Bool {
  message.from < nodes.size
    and message.to < nodes.size
    and message.from != message.to
    and is_true(message.body, nodes[message.from], nodes[message.to])
}

// Each slot and token that the node keeps would be true if it sent it now, and only a phone has
// used any edges.
pub spec fn keeps_true_records(node: Node, nodes: [Node]) -> Bool {
  (every server, token in node.tokens {
    server < nodes.size and is_true_token(token, nodes[server], node)
  })
    and (every sender, slot in node.slots {
      sender < nodes.size and is_true_slot(slot, node, nodes[sender])
    })
    and (every edge in node.edges_used {
      node.tier == :phone and edge < nodes.size and nodes[edge].tier == :edge
    })
}

pub spec fn are_consistent(nodes: [Node]) -> Bool {
  every id, node in nodes { node.id == id and keeps_true_records(node, nodes) }
}

// No other slot that's open at the server has this one's number.
spec fn has_own_number(slot: Slot, server: Node, sender: Id) -> Bool {
  every id, open in server.slots {
    open.number != slot.number or (id == sender and open == slot)
  }
}

pub spec fn has_distinct_numbers(server: Node) -> Bool {
  opaque
  every sender, slot in server.slots { has_own_number(slot, server, sender) }
}

pub spec fn is_unambiguous(message: Message, from: Node) -> Bool {
  opaque
  if message.body is :slot(slot) { has_own_number(slot, from, message.to) } else { true }
}
