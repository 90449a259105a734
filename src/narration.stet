// Words each event as a line of the trace.
import ./event { Event }
import ./node { Body, Id, Message, Node }

pub fn describe(event: Event, nodes: [Node]) -> Text {
  match event {
    :delivered(message) => describe_message(message, nodes)
    :lost(message) => "{describe_message(message, nodes)} (lost)"
    :repeated(message) => "{describe_message(message, nodes)} (will come twice)"
    :missed(message) => "{describe_message(message, nodes)} (offline)"
    :arrived(id) => "{name(id, nodes)} arrives"
    :tapped(id) => "{name(id, nodes)} taps"
    :left(id) => "{name(id, nodes)} leaves"
    :vanished(id) => "{name(id, nodes)} vanishes"
    :crashed(id) => "{name(id, nodes)} crashes"
    :restarted(id) => "{name(id, nodes)} restarts"
    :switched(id, server) => "{name(id, nodes)} switches to {name(server, nodes)}"
    :stream_ended => "the stream ends, and the faults stop"
  }
}

pub fn name(id: Id, nodes: [Node]) -> Text { "{nodes[id].tier.name} {id}" }

pub fn describe_message(message: Message, nodes: [Node]) -> Text {
  "{name(message.from, nodes)} -> {name(message.to, nodes)}: {describe_body(message.body)}"
}

fn describe_body(body: Body) -> Text {
  match body {
    :offer(round) => "offer in round {round}"
    :slot(slot) => "slot {slot.number} is open for round {slot.round}"
    :token(token) => "token of {token.count} for slot {token.slot.number}"
    :taken(slot) => "slot {slot.number} was taken"
    :declined(slot) => "slot {slot.number} is declined"
    :goodbye(round) => "goodbye in round {round}"
    :cleared(round) => "no slot is left from before round {round}"
    :ask_total => "what's the total?"
    :total(total) => "the total is {total}"
    :root_count(count) => "my count is {count}"
  }
}
