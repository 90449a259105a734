// The rules that one node follows. Phones, edges and roots all use the same handover:
//
//   sender                        server
//     offer(round)     ------->     opens a numbered slot
//     fills a token    <-------     slot
//     token            ------->     adds the count, and forgets the slot
//     forgets it       <-------     taken
//
// A stale offer, or one to a server that the sender then left, opens a slot that's never filled. So
// before a phone goes, it has one more exchange with each edge that it made an offer to:
//
//     goodbye(round)   ------->     forgets any slot of an earlier round
//     forgets the edge <-------     cleared(round)
//
// Any message may be lost, repeated or late. A node has to save each change before it sends the
// messages that follow from it. So a restart leaves a Node just as it was.

pub type Id = Size
pub type Count = Int where it >= 0
pub type Tier = root | edge | phone

// The server never reuses a `number`, so a repeated token can't fill a later slot. The sender fills
// one slot in each `round`, so it can tell a slot that a stale offer opened.
pub data Slot { number: Count, round: Count }

pub data Token { slot: Slot, count: Count }

pub type Body =
  | offer(round: Count)    // The sender has taps to hand over.
  | slot(Slot)             // The server has this slot open for the sender.
  | token(Token)           // The sender has put its taps in this token.
  | taken(Slot)            // The server has added the count of this slot's token.
  | declined(Slot)         // The sender has no token for this slot, and will never make one.
  | goodbye(round: Count)  // The phone declines every slot of an earlier round.
  | cleared(round: Count)  // The edge has acted on that goodbye.
  | ask_total              // The sender wants a total to display.
  | total(Count)           // At least this many taps have reached the server's tier.
  | root_count(Count)      // This root has taken this many taps itself.

pub data Message { from: Id, to: Id, body: Body }

pub type Node {
  pub readonly id: Id,
  pub readonly tier: Tier,
  // The taps that are here and not in a token. A root keeps them for good.
  pub readonly held: Count = 0,
  pub readonly round: Count = 0,
  pub readonly tokens: Map<Id, Token> = Map(),  // by server
  // The edges that a phone has made an offer to, and that have yet to answer its goodbye.
  pub readonly edges_used: Set<Id> = Set(),
  pub readonly next_slot: Count = 0,
  pub readonly slots: Map<Id, Slot> = Map(),  // by sender
  pub readonly shown: Count = 0,              // the total that it displays
  // The highest count that a root has heard from each other root, by id. It has to be saved too,
  // since a root that's down can't tell it again.
  pub readonly root_counts: List<Count> = [],
}

pub fn Node.phone(id: Id) -> Node { Node { id, tier: :phone } }

pub fn Node.edge(id: Id) -> Node { Node { id, tier: :edge } }

// The roots have the ids from 0 to `roots - 1`.
pub fn Node.root(id: Id, roots: Size) -> Node {
  Node { id, tier: :root, root_counts: List.filled(roots, 0) }
}

pub fn Node.tap(edit self, times: Count = 1) {
  claim @held == old @held + times and @shown == old @shown + times
  claim identical(self, Node { ..old self, held: @held, shown: @shown })

  @gain(times)
}

// Forgets a sender's slot. A token for it would then pass for a repeat, and be confirmed without
// being counted. The node can't tell whether one will come, so its caller has to know.
pub fn Node.expire(edit self, sender: Id) {
  claim is_expiry_of(sender, old self, self)

  _ = @slots.swap_remove(sender)
}

// The node has no slot for this sender, and is otherwise as it was.
pub spec fn is_expiry_of(sender: Id, before: Node, after: Node) -> Bool {
  identical(after, Node { ..before, slots: after.slots })
    and not after.slots.has(sender)
    and after.slots.size == before.slots.size - if before.slots.has(sender) { 1 } else { 0 }
    and every other: Id {
      other == sender or after.slots.get(other) == before.slots.get(other)
    }
}

// Whether it has handed over all of its taps, and knows that they were taken.
pub fn Node.has_handed_over(self) -> Bool { @held == 0 and @tokens.is_empty() }

// Whether a phone has nothing more to do with any edge.
pub fn Node.may_leave(self) -> Bool { @has_handed_over() and @edges_used.is_empty() }

// Whether this is the very slot that the node has open for the sender.
pub fn Node.has_open_slot(self, sender: Id, slot: Slot) -> Bool { @slots.get(sender) == slot }

// Whether the node has a token for the slot that this server has open for it.
pub fn Node.has_filled_slot_at(self, server: Node) -> Bool {
  @tokens.get(server.id) is some(token) and server.has_open_slot(@id, token.slot)
}

// Returns the reply, if there is one.
pub fn Node.receive(edit self, from: Id, body: Body) -> Body? {
  // An offer always gets a slot: the one that's open for its sender, or else a new one.
  claim if body is :offer(round) {
    slot = (old @slots).get(from) else Slot { number: old @next_slot, round }
    result == :slot(slot) and @slots.get(from) == slot
  }

  // A slot of the node's own round is filled with all that it holds, unless that server has yet to
  // confirm a token. No other slot changes the node.
  claim if body is :slot(slot) {
    if slot.round == old @round and not (old @tokens).has(from) {
      token = Token { slot, count: old @held }
      result == :token(token) and @tokens.get(from) == token and @held == 0
    } else {
      identical(self, old self)
    }
  }

  // A slot of another round gets its own token again, if the node still has it. Else it's declined.
  claim if body is :slot(slot) and slot.round != old @round {
    if @tokens.get(from) is some(token) and token.slot == slot {
      result == :token(token)
    } else {
      result == :declined(slot)
    }
  }

  // A token is forgotten exactly when its own server says that its own slot was taken.
  claim every server, token in old @tokens {
    is_confirmed = from == server and body == :taken(token.slot)
    @tokens.get(server) == if is_confirmed { none } else { token }
  }

  // A token for an open slot is always counted, and the server then has no entry for its sender.
  claim if body is :token(token) and (old @slots).get(from) == token.slot {
    @held == old @held + token.count and not @slots.has(from) and result == :taken(token.slot)
  }

  // Any other token is confirmed too, in case the first confirmation was lost, but adds nothing.
  claim if body is :token(token) and (old @slots).get(from) != token.slot {
    result == :taken(token.slot) and identical(self, old self)
  }

  // Declining a slot removes the entry too, and nothing but an offer makes one.
  claim if body is :declined(slot) and (old @slots).get(from) == slot { not @slots.has(from) }
  claim every sender, _ in @slots {
    (old @slots).has(sender) or (sender == from and body is :offer(_))
  }

  // A goodbye is always answered. It removes a slot of an earlier round, and no other.
  claim if body is :goodbye(round) {
    open = (old @slots).get(from)
    is_stale = open is some(slot) and slot.round < round
    result == :cleared(round) and @slots.get(from) == if is_stale { none } else { open }
  }

  // A phone forgets an edge exactly when that edge answers a goodbye, with no tap made since.
  claim every edge: Id {
    is_cleared = from == edge and body == :cleared(@round) and @held == 0
    @edges_used.has(edge) == ((old @edges_used).has(edge) and not is_cleared)
  }

  // The slot is all that a server keeps about a sender. A field that remembered more would break
  // this.
  claim if body is :offer(_) | :token(_) | :declined(_) | :goodbye(_) | :ask_total {
    identical(self, Node {
      ..old self,
      slots: @slots,
      next_slot: @next_slot,
      held: @held,
      shown: @shown,
    })
  }

  // A display catches up with each total that the node hears.
  claim if body is :ask_total { result == :total(@shown) }
  claim if body is :total(above) { @shown >= above + @held }
  claim if body is :root_count(count) {
    @root_counts[from] >= count and @shown >= @root_counts.sum() + @held
  }

  // Totals come and go during every handover, and don't disturb it.
  claim if body is :ask_total | :total(_) | :root_count(_) {
    identical(self, Node { ..old self, shown: @shown, root_counts: @root_counts })
  }

  match body {
    :offer(round) => :slot(@open_slot(from, round))
    :slot(slot) => @answer_slot(from, slot)
    :token(token) => {
      if @close_slot(from, token.slot) { @gain(token.count) }

      // If the slot was closed already, an earlier copy of this token closed it.
      :taken(token.slot)
    }
    :taken(slot) => {
      if @tokens.get(from) is some(token) and token.slot == slot { _ = @tokens.swap_remove(from) }
      none
    }
    :declined(slot) => {
      _ = @close_slot(from, slot)
      none
    }
    :goodbye(round) => {
      if @slots.get(from) is some(slot) and slot.round < round { _ = @slots.swap_remove(from) }
      :cleared(round)
    }
    :cleared(round) => {
      if round == @round and @held == 0 { @edges_used.swap_remove(from) }
      none
    }
    :ask_total => :total(@shown)
    :total(above) => {
      @show_at_least(above + @held)
      none
    }
    :root_count(count) => {
      @root_counts[from] = max(@root_counts[from], count)
      @show_at_least(@root_counts.sum() + @held)
      none
    }
  }
}

// These taps are new to this tier, so no total that the node has heard can include them.
fn Node.gain(edit self, count: Count) {
  @held += count
  @shown += count
}

// The total mustn't include the node's tokens, which a server may have counted already.
fn Node.show_at_least(edit self, total: Count) { @shown = max(@shown, total) }

// A slot that's open is never replaced, since its token may be on the way.
fn Node.open_slot(edit self, sender: Id, round: Count) -> Slot {
  if @slots.get(sender) is some(open) { return open }
  slot = Slot { number: @next_slot, round }
  @next_slot += 1
  @slots[sender] = slot
  slot
}

// Returns false if that slot wasn't open.
fn Node.close_slot(edit self, sender: Id, slot: Slot) -> Bool {
  if not @has_open_slot(sender, slot) { return false }
  _ = @slots.swap_remove(sender)
  true
}

fn Node.answer_slot(edit self, server: Id, slot: Slot) -> Body {
  // A token that's unconfirmed is never replaced, but it doesn't answer a stale slot.
  if @tokens.get(server) is some(unconfirmed)
      and (unconfirmed.slot == slot or slot.round == @round) {
    return :token(unconfirmed)
  }

  if slot.round != @round { return :declined(slot) }
  token = Token { slot, count: @held }
  @held = 0
  @round += 1
  @tokens[server] = token
  :token(token)
}

// The messages that a node sends now and then, to carry on with each exchange that isn't over. A
// token only fits the server that opened its slot, so it goes there even after a switch.
pub fn Node.reminders(self) -> List<Message> {
  claim every to, token in @tokens { result.has(Message { from: @id, to, body: :token(token) }) }
  claim if @tier == :root {
    every to, slot in @slots { result.has(Message { from: @id, to, body: :slot(slot) }) }
  }

  // It sends nothing but its own records.
  claim every message in result {
    message.from == @id and match message.body {
      :token(token) => @tokens.get(message.to) == token
      :slot(slot) => @tier != :edge and @slots.get(message.to) == slot
      else => false
    }
  }

  tokens = @tokens.map((to, token) => Message { from: @id, to, body: :token(token) })

  // An edge can't tell whether a phone is still there, so it leaves the retries to the phone.
  if @tier == :edge { return tokens }
  tokens + @slots.map((to, slot) => Message { from: @id, to, body: :slot(slot) })
}

// What a node sends now and then to a peer. A phone's peer is the edge that it's using, an edge's
// is the root that it's using, and a root's peers are all the other roots.
pub fn Node.requests(self, peer: Id) -> List<Message> {
  // A phone or an edge offers whatever it holds, unless this peer has yet to confirm a token.
  claim result.has(Message { from: @id, to: peer, body: :offer(@round) })
    == (@tier != :root and @held > 0 and not @tokens.has(peer))

  if @tier == :root {
    return [Message { from: @id, to: peer, body: :root_count(@held) }]
  }

  ask = Message { from: @id, to: peer, body: :ask_total }
  if not @has_offer_for(peer) { return [ask] }
  [Message { from: @id, to: peer, body: :offer(@round) }, ask]
}

fn Node.has_offer_for(self, peer: Id) -> Bool { @held > 0 and not @tokens.has(peer) }

// A phone saves where its offer is going before it sends its requests, so that no crash or switch
// can make it forget that edge.
pub fn Node.prepare_requests(edit self, peer: Id) {
  claim only_notes(peer, old self, self)

  if @tier == :phone and @has_offer_for(peer) { @edges_used.add(peer) }
}

// The node is as it was, except that it may have added this edge to those that it has used.
pub spec fn only_notes(edge: Id, before: Node, after: Node) -> Bool {
  identical(after, Node { ..before, edges_used: after.edges_used })
    and (every used in before.edges_used { after.edges_used.has(used) })
    and (every used in after.edges_used { used == edge or before.edges_used.has(used) })
}

// What a phone sends now and then when it wants to leave. A goodbye can't harm the count, whenever
// it's sent. But an offer that arrives after it opens a new slot, so the phone should wait until
// none can still be on its way.
pub fn Node.goodbyes(self) -> List<Message> {
  claim if @has_handed_over() {
    every to in @edges_used {
      result.has(Message { from: @id, to, body: :goodbye(@round) })
    }
  }

  if not @has_handed_over() { return [] }
  @edges_used.map(to => Message { from: @id, to, body: :goodbye(@round) })
}
