import ./node { Slot, Token }

const nodes: List<Node> = [Node.root(0, 1), Node.edge(1), Node.phone(2)]

// The numbers all differ, so that one can't pass for another.
const slot = Slot { number: 7, round: 4 }
const offer = Message { from: 2, to: 1, body: :offer(4) }

test describe {
  :delivered(offer), nodes => "phone 2 -> edge 1: offer in round 4"
  :lost(offer), nodes      => "phone 2 -> edge 1: offer in round 4 (lost)"
  :repeated(offer), nodes  => "phone 2 -> edge 1: offer in round 4 (will come twice)"
  :missed(offer), nodes    => "phone 2 -> edge 1: offer in round 4 (offline)"
  :vanished(2), nodes      => "phone 2 vanishes"
  :crashed(0), nodes       => "root 0 crashes"
  :restarted(0), nodes     => "root 0 restarts"
  :switched(2, 1), nodes   => "phone 2 switches to edge 1"
  :stream_ended, nodes     => "the stream ends, and the faults stop"
}

test describe_body {
  :slot(slot)                      => "slot 7 is open for round 4"
  :token(Token { slot, count: 9 }) => "token of 9 for slot 7"
  :taken(slot)                     => "slot 7 was taken"
  :declined(slot)                  => "slot 7 is declined"
  :goodbye(4)                      => "goodbye in round 4"
  :cleared(4)                      => "no slot is left from before round 4"
  :ask_total                       => "what's the total?"
  :total(9)                        => "the total is 9"
  :root_count(9)                   => "my count is 9"
}
