// Proves that no fault can wedge a handover. The command doesn't call this: it's here for its
// claims, which hold for any two nodes in any state.
import ./clearing { will_clear }
import ./node { Body, Id, Message, Node }
import ./tally { untaken }

// A phone's timer fires four times, and each time the messages of its handover with this edge get
// through. The edge only answers.
pub fn finish_with_edge(edit phone: Node, edit edge: Node) {
  require phone.tier == :phone

  // The edge has all of the phone's taps, and the phone knows it.
  claim edge.held == old edge.held + old phone.held + untaken(old phone, old edge)
  claim phone.held == 0 and not phone.tokens.has(edge.id)

  // Once the phone has finished with its other edges too, neither has a record of the other. That
  // leaves out a slot that an offer opened after the goodbye.
  claim if phone.has_handed_over() {
    is_late = (old edge.slots).get(phone.id) is some(slot)
      and not will_clear(slot.round, old edge, old phone)
    not phone.edges_used.has(edge.id) and (is_late or not edge.slots.has(phone.id))
  }

  if phone.tokens.get(edge.id) is some(token) {
    converse_if_sent(edit phone, edit edge, phone.reminders(), :token(token))
  }

  // The first offer may only find a stale slot, which the phone declines.
  offer(edit phone, edit edge)
  offer(edit phone, edit edge)
  converse_if_sent(edit phone, edit edge, phone.goodbyes(), :goodbye(phone.round))
}

// The sender's timer fires, then the root's, then the sender's again, and each time the messages
// of the handover between the two get through.
pub fn finish_with_root(edit sender: Node, edit server: Node) {
  require sender.tier != :root and server.tier == :root

  // The server has all of the sender's taps, and neither has a record of the other's handover.
  claim server.held == old server.held + old sender.held + untaken(old sender, old server)
  claim sender.held == 0 and not sender.tokens.has(server.id) and not server.slots.has(sender.id)

  if sender.tokens.get(server.id) is some(token) {
    converse_if_sent(edit sender, edit server, sender.reminders(), :token(token))
  }

  if server.slots.get(sender.id) is some(slot) {
    converse_if_sent(edit server, edit sender, server.reminders(), :slot(slot))
  }

  offer(edit sender, edit server)
}

fn offer(edit sender: Node, edit server: Node) {
  sender.prepare_requests(server.id)
  converse_if_sent(edit sender, edit server, sender.requests(server.id), :offer(sender.round))
}

// Delivers a message, if it's among those that the speaker sent, and then up to three replies.
fn converse_if_sent(edit speaker: Node, edit listener: Node, sent: [Message], body: Body) {
  if not sent.has(Message { from: speaker.id, to: listener.id, body }) { return }
  first = listener.receive(speaker.id, body) else return
  second = speaker.receive(listener.id, first) else return
  third = listener.receive(speaker.id, second) else return
  _ = speaker.receive(listener.id, third)
}
