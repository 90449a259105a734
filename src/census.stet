// Counts the messages on the wire that can hold up a script's `expire` or `goodbye`, so that
// neither has to look through the wire. It's kept in lists, since a map would slow the other steps.
import ./node { Count, Id, Message, Node, Slot }

pub type Census {
  pub readonly offers: List<Int>,       // by sender
  pub readonly slots: List<List<Int>>,  // by server, and then by the slot's number
}

pub spec fn is_census_of(census: Census, wire: Map<Int, Message>, nodes: Int) -> Bool {
  census.offers.size == nodes and census.slots.size == nodes and every id in 0..nodes {
    census.offers[id] == wire.values().count(sent => is_offer(sent, id)) and every number: Count {
      (census.slots[id].get(number) else 0)
        == wire.values().count(sent => is_slot(sent, id, number))
    }
  }
}

spec fn is_offer(message: Message, from: Int) -> Bool {
  message.from == from and message.body is :offer(_)
}

spec fn is_slot(message: Message, from: Int, number: Int) -> Bool {
  message.from == from and message.body is :slot(slot) and slot.number == number
}

// No other slot that's open at the server has this one's number, so the census can go by that.
spec fn has_own_number(slot: Slot, server: Node, sender: Id) -> Bool {
  every id, open in server.slots {
    open.number != slot.number or (id == sender and open == slot)
  }
}

pub spec fn has_distinct_numbers(server: Node) -> Bool {
  opaque
  every sender, slot in server.slots { has_own_number(slot, server, sender) }
}

pub spec fn is_unambiguous(message: Message, from: Node) -> Bool {
  opaque
  if message.body is :slot(slot) { has_own_number(slot, from, message.to) } else { true }
}

pub fn Census.new(nodes: Size) -> Census {
  Census { offers: List.filled(nodes, 0), slots: List.filled(nodes, List<Int>()) }
}

// A server's list ends at the last slot that it has told of.
pub fn Census.slot_messages(self, server: Id, number: Count) -> Int {
  @slots[server].get(number) else 0
}

pub fn Census.add(edit self, message: Message, copies: Int) {
  match message.body {
    :offer(_) => @offers[message.from] += copies
    :slot(slot) => {
      edit counts = @slots[message.from]
      counts.grow_to(slot.number + 1, 0)
      counts[slot.number] += copies
    }
    else => {}
  }
}
