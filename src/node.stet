// The rules that one node follows. Phones, edges and roots all use the same handover:
//
//   sender                        server
//     offer(round)     ------->     opens a numbered slot
//     fills a token    <-------     slot
//     token            ------->     adds the count, and forgets the slot
//     forgets it       <-------     taken
//
// Any message may be lost, repeated or late. A node has to save each change before it sends the
// messages that follow from it.

pub type Id = Size
pub type Count = Int where it >= 0
pub type Tier = root | edge | phone

// The server never reuses a `number`, so a repeated token can't fill a later slot. The sender fills
// one slot in each `round`, so it can tell a slot that a stale offer opened.
pub data Slot { number: Count, round: Count }

pub data Token { slot: Slot, count: Count }

pub type Body =
  | offer(round: Count)  // The sender has taps to hand over.
  | slot(Slot)           // The server has this slot open for the sender.
  | token(Token)         // The sender has put its taps in this token.
  | taken(Slot)          // The server has added the count of this slot's token.
  | declined(Slot)       // The sender has no token for this slot, and will never make one.

pub data Message { from: Id, to: Id, body: Body }

pub type Node {
  pub readonly id: Id,
  pub readonly tier: Tier,
  // The taps that are here and not in a token. A root keeps them for good.
  pub readonly held: Count = 0,
  pub readonly round: Count = 0,
  pub readonly tokens: Map<Id, Token> = Map(),  // by server
  pub readonly next_slot: Count = 0,
  pub readonly slots: Map<Id, Slot> = Map(),  // by sender
}

pub fn Node.new(id: Id, tier: Tier) -> Node { Node { id, tier } }

pub fn Node.tap(edit self) { @held += 1 }

// Whether it has handed over all of its taps, and knows that they were taken.
pub fn Node.has_handed_over(self) -> Bool { @held == 0 and @tokens.is_empty() }

// Returns the reply, if there is one.
pub fn Node.receive(edit self, from: Id, body: Body) -> Body? {
  match body {
    :offer(round) => :slot(@open_slot(from, round))
    :slot(slot) => @answer_slot(from, slot)
    :token(token) => {
      if @close_slot(from, token.slot) { @held += token.count }

      // If the slot was closed already, an earlier copy of this token closed it.
      :taken(token.slot)
    }
    :taken(slot) => {
      if @tokens.get(from) is some(token) and token.slot == slot { _ = @tokens.swap_remove(from) }
      none
    }
    :declined(slot) => {
      _ = @close_slot(from, slot)
      none
    }
  }
}

// A slot that's open is never replaced, since its token may be on the way.
fn Node.open_slot(edit self, sender: Id, round: Count) -> Slot {
  if @slots.get(sender) is some(open) { return open }
  slot = Slot { number: @next_slot, round }
  @next_slot += 1
  @slots[sender] = slot
  slot
}

// Returns false if that slot wasn't open.
fn Node.close_slot(edit self, sender: Id, slot: Slot) -> Bool {
  if @slots.get(sender) != slot { return false }
  _ = @slots.swap_remove(sender)
  true
}

fn Node.answer_slot(edit self, server: Id, slot: Slot) -> Body {
  if @tokens.get(server) is some(unconfirmed) { return :token(unconfirmed) }
  if slot.round != @round { return :declined(slot) }
  token = Token { slot, count: @held }
  @held = 0
  @round += 1
  @tokens[server] = token
  :token(token)
}

// The messages that a node sends now and then, to carry on with each exchange that isn't over. A
// token only fits the server that opened its slot, so it goes there even after a switch.
pub fn Node.reminders(self) -> List<Message> {
  @tokens.map((to, token) => Message { from: @id, to, body: :token(token) })
    + @slots.map((to, slot) => Message { from: @id, to, body: :slot(slot) })
}

// What a phone or an edge sends now and then to the server that it's using.
pub fn Node.requests(self, server: Id) -> List<Message> {
  if @held == 0 or @tokens.has(server) { return [] }
  [Message { from: @id, to: server, body: :offer(@round) }]
}
