// A slow, plain player of scripts, written from the rules for each step. It shares only the nodes
// and the wording of their messages with the real one.
import random
import ./narration { describe_message }
import ./node { Message, Node }
import ./transcript { Transcript }

// Three of each, so that several messages of a kind can be out of order.
const cast = "roots 3 edges 3 phones 3"
const first_edge = 3
const first_phone = 6
const node_count = 9

type Model {
  nodes: List<Node> = List.filled_by(node_count, id => {
    if id < first_edge {
      Node.root(id, first_edge)
    } else if id < first_phone {
      Node.edge(id)
    } else {
      Node.phone(id)
    }
  }),
  wire: List<(Int, Message)> = [],  // lowest number first
  sent: Int = 0,
  down: Set<Int> = Set(),
  left: Set<Int> = Set(),
  made: Int = 0,
  taken_by_edges: Int = 0,
  taken_by_roots: Int = 0,
  highest_told: [[Int; 3]; 3] = [[0; 3]; 3],  // by the root that heard, and the root that told it
  output: Text = "",
}

fn Model.is_running(self, id: Int) -> Bool {
  id < node_count and not @down.has(id) and not @left.has(id)
}

fn Model.is_finished_phone(self, id: Int) -> Bool {
  @is_running(id) and id >= first_phone and @nodes[id].held == 0 and @nodes[id].tokens.is_empty()
}

fn Model.send(edit self, message: Message) {
  @sent += 1
  @wire.push((@sent, message))
  @output.add("#{@sent} {describe_message(message, @nodes)}\n")
}

fn Model.deliver(edit self, at: Int) {
  (number, message) = @wire.remove(at)
  if not @is_running(message.to) {
    @output.add("#{number} {describe_message(message, @nodes)} (offline)\n")
    return
  }

  if message.body is :root_count(count) {
    edit highest = @highest_told[message.to][message.from]
    highest = max(highest, count)
  }

  held = @nodes[message.to].held
  reply = @nodes[message.to].receive(message.from, message.body)
  if message.body is :token(_) {
    gain = @nodes[message.to].held - held
    if message.to < first_edge { @taken_by_roots += gain } else { @taken_by_edges += gain }
  }

  if reply is some(body) { @send(Message { from: message.to, to: message.from, body }) }
}

// Finds out by trying it on copies: the slot expires, the phone hears of every slot that's on the
// wire from this edge, and then it sends its token.
fn Model.would_expiry_lose_taps(self, edge: Int, phone: Int) -> Bool {
  var sender = copy @nodes[phone], kept = copy @nodes[edge], expired = copy @nodes[edge]
  expired.expire(phone)
  for (_, sent) in @wire {
    if sent.from == edge and sent.to == phone and sent.body is :slot(_) {
      _ = sender.receive(edge, sent.body)
    }
  }

  token = sender.tokens.get(edge) else return false
  _ = kept.receive(phone, :token(token))
  _ = expired.receive(phone, :token(token))
  expired.held < kept.held
}

// Returns false if the step is refused.
fn Model.play(edit self, verb: Str, numbers: [Int]) -> Bool {
  match (verb, numbers) {
    ("tap", [phone, times]) if @is_running(phone) and phone >= first_phone => {
      for _ in 0..times { @nodes[phone].tap() }
      @made += times
    }
    ("timer", [from, server]) if @is_running(from) and server / 3 == from / 3 - 1 => {
      sender = copy @nodes[from]
      for to in 0..node_count {
        if sender.tokens.get(to) is some(token) { @send(Message { from, to, body: :token(token) }) }
      }

      if sender.held > 0 and not sender.tokens.has(server) {
        @nodes[from].prepare_requests(server)
        @send(Message { from, to: server, body: :offer(sender.round) })
      }

      @send(Message { from, to: server, body: :ask_total })
    }
    ("timer", [from]) if @is_running(from) and from < first_edge => {
      root = copy @nodes[from]
      for to in 0..node_count {
        if root.slots.get(to) is some(slot) { @send(Message { from, to, body: :slot(slot) }) }
      }

      for to in 0..first_edge {
        if to != from { @send(Message { from, to, body: :root_count(root.held) }) }
      }
    }
    ("deliver" | "lose" | "repeat", [number]) => {
      at = @wire.find_where(entry => entry.0 == number) else return false
      if verb == "deliver" { @deliver(at) }
      if verb == "lose" { _ = @wire.remove(at) }
      if verb == "repeat" { @send(@wire[at].1) }
    }
    ("flush", []) => while not @wire.is_empty() { @deliver(0) }
    ("crash", [id]) if @is_running(id) => @down.add(id)
    ("restart", [id]) if @down.has(id) => @down.swap_remove(id)
    ("goodbye", [from]) if @is_finished_phone(from) => {
      if @wire.any(((_, sent)) => sent.from == from and sent.body is :offer(_)) { return false }
      for to in 0..node_count {
        if @nodes[from].edges_used.has(to) {
          @send(Message { from, to, body: :goodbye(@nodes[from].round) })
        }
      }
    }
    ("leave", [id]) if @is_finished_phone(id) and @nodes[id].edges_used.is_empty() => @left.add(id)
    ("expire", [edge, phone]) if @is_running(edge) and edge / 3 == 1 and phone / 3 == 2 => {
      if not @nodes[edge].slots.has(phone) or @would_expiry_lose_taps(edge, phone) { return false }
      @nodes[edge].expire(phone)
    }
    ("show", [id]) if id < node_count => {
      node = @nodes[id]
      @output.add(
        "{["root", "edge", "phone"][id / 3]} {id}: holds {node.held}, shows {node.shown}, "
      )
      @output.add("slots {node.slots.size}, tokens {node.tokens.size}\n")
    }
    ("show", []) => {
      @output.add("made {@made}, on phones {@made - @taken_by_edges}, ")
      @output.add("at edges {@taken_by_edges - @taken_by_roots}, counted {@taken_by_roots}, ")
      @output.add("slots {@nodes.sum(node => node.slots.size)}, ")
      @output.add("tokens {@nodes.sum(node => node.tokens.size)}, on the wire {@wire.size}\n")
    }
    else => return false
  }

  true
}

// Most of these can be played, and some of each kind can't.
fn Model.random_step(self, edit rng: random.Rng) -> (Text, List<Int>) {
  anyone = rng.below(node_count + 1)
  is_wild = rng.below(10) == 0
  root = if is_wild { anyone } else { rng.below(3) }
  edge = first_edge + rng.below(3)
  phone = if is_wild { anyone } else { first_phone + rng.below(3) }
  packet = if not is_wild and rng.choice(@wire) is some(entry) {
    entry.0
  } else {
    rng.below(@sent + 2)
  }

  match rng.below(54) {
    0..=1 => ("tap", [phone, rng.between(1, 9)])
    2..=7 => ("timer", [phone, edge])
    8..=10 => ("timer", [edge, root])
    11..=12 => ("timer", [root])
    13..=17 => ("lose", [packet])
    18..=19 => ("repeat", [packet])
    20 => ("flush", [])
    21 => ("crash", [anyone])
    22..=23 => ("restart", [rng.choice(@down.keys()) else anyone])
    24..=27 => ("goodbye", [phone])
    28 if @sent > 150 => ("leave", [phone])  // Any sooner, and most would go before they tapped.
    29..=30 => ("show", [anyone])
    31..=33 => ("show", [])
    34..=37 => ("expire", [if is_wild { rng.below(node_count + 1) } else { edge }, phone])
    else => ("deliver", [packet])
  }
}

// The command stops at a refusal. This goes on, which also shows that a refusal changes nothing.
test "a random script prints what the model does, and breaks no rule" (seed: u32) {
  var model = Model {}, transcript = Transcript(), rng = random.new(seed)
  _ = transcript.play_line(cast)
  for _ in 0..1000 {
    (verb, numbers) = model.random_step(edit rng)
    line = verb + numbers.map(number => " {number}").join("")
    shown = model.nodes.map(node => node.shown)
    model.output = "> {line}\n"
    if not model.play(verb, numbers) { model.output = "refused" }
    output = transcript.play_line(line) catch _ { "refused" }
    expect output == model.output

    expect model.taken_by_roots <= model.taken_by_edges <= model.made
    for node in model.nodes {
      expect shown[node.id] <= node.shown <= model.made
      expect not model.left.any(phone => node.slots.has(phone))
    }

    for root, told in model.highest_told {
      total = model.nodes[root].held + told.sum()
      expect transcript.play_line("show {root}").contains(", shows {total},")
    }
  }
}
