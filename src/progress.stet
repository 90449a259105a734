// Proves that no fault can wedge a handover. The command doesn't call this: it's here for its
// claims, which hold for any two nodes in any state.
import ./node { Body, Id, Message, Node }
import ./tally { untaken }

// The sender's timer fires, then the server's, then the sender's again, and each time the messages
// of the handover between the two get through.
pub fn finish_handover(edit sender: Node, edit server: Node) {
  require sender.tier != :root

  // The server has all of the sender's taps, and neither has a record of the other's handover.
  claim server.held == old server.held + old sender.held + untaken(old sender, old server)
  claim sender.held == 0 and not sender.tokens.has(server.id) and not server.slots.has(sender.id)

  if sender.tokens.get(server.id) is some(token) {
    converse_if_sent(edit sender, edit server, sender.reminders(), :token(token))
  }

  if server.slots.get(sender.id) is some(slot) {
    converse_if_sent(edit server, edit sender, server.reminders(), :slot(slot))
  }

  converse_if_sent(edit sender, edit server, sender.requests(server.id), :offer(sender.round))
}

// Delivers a message, if it's among those that the speaker sent, and then up to three replies.
fn converse_if_sent(edit speaker: Node, edit listener: Node, sent: [Message], body: Body) {
  if not sent.has(Message { from: speaker.id, to: listener.id, body }) { return }
  first = listener.receive(speaker.id, body) else return
  second = speaker.receive(listener.id, first) else return
  third = listener.receive(speaker.id, second) else return
  _ = speaker.receive(listener.id, third)
}
