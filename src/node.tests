const edge_id = 1
const other_edge_id = 2
const phone_id = 3

const first_slot = Slot { number: 0, round: 0 }
const first_token = Token { slot: first_slot, count: 3 }

fn phone_with(taps: Int) -> Node {
  var phone = Node.phone(phone_id)
  for _ in 0..taps { phone.tap() }
  phone
}

// Delivers a message and each reply in turn, with no faults.
fn converse(edit sender: Node, edit server: Node, first: Body) {
  var body = first
  loop {
    answer = server.receive(sender.id, body) else return
    body = sender.receive(server.id, answer) else return
  }
}

test "a handover moves the count, and both sides forget it" {
  var phone = phone_with(3), edge = Node.edge(edge_id)
  expect phone.requests(edge_id).has(Message { from: phone_id, to: edge_id, body: :offer(0) })
  expect edge.receive(phone_id, :offer(0)) == :slot(first_slot)
  expect phone.receive(edge_id, :slot(first_slot)) == :token(first_token)
  expect phone.held == 0 and not phone.has_handed_over()
  expect edge.receive(phone_id, :token(first_token)) == :taken(first_slot)
  expect phone.receive(edge_id, :taken(first_slot)) is none
  expect edge.held == 3 and edge.slots.is_empty() and phone.has_handed_over()
  expect phone.reminders().is_empty() and edge.reminders().is_empty()
}

test "a repeated token is confirmed again, but not counted again" {
  var phone = phone_with(3), edge = Node.edge(edge_id)
  converse(edit phone, edit edge, :offer(0))

  // Not even when a stale offer has opened a slot for the same round.
  _ = edge.receive(phone_id, :offer(0))
  expect edge.receive(phone_id, :token(first_token)) == :taken(first_slot)
  expect edge.held == 3
}

test "a slot that a stale offer opened is declined and forgotten" {
  var phone = phone_with(3), edge = Node.edge(edge_id)
  converse(edit phone, edit edge, :offer(0))
  phone.tap()
  converse(edit phone, edit edge, :offer(0))
  expect edge.held == 3 and phone.held == 1 and edge.slots.is_empty()
}

test "a stale slot is declined even while a token for that server is unconfirmed" {
  var phone = phone_with(3), edge = Node.edge(edge_id)
  _ = edge.receive(phone_id, :offer(0))
  _ = phone.receive(edge_id, :slot(first_slot))
  _ = edge.receive(phone_id, :token(first_token))

  // The offer comes again, and its slot overtakes the confirmation.
  converse(edit phone, edit edge, :offer(0))
  expect edge.slots.is_empty()
  expect edge.held == 3 and phone.tokens.get(edge_id) == first_token
}

test "a token is kept and sent again until its own slot is confirmed by its own server" {
  var phone = phone_with(3)
  _ = phone.receive(edge_id, :slot(first_slot))
  phone.tap()
  expect phone.receive(edge_id, :slot(first_slot)) == :token(first_token)

  _ = phone.receive(other_edge_id, :taken(first_slot))
  _ = phone.receive(edge_id, :taken(Slot { number: 1, round: 0 }))
  expect phone.reminders() == [Message { from: phone_id, to: edge_id, body: :token(first_token) }]
  expect phone.held == 1
}

test "when two edges open a slot for the same taps, only one gets them" {
  var phone = phone_with(3), edge = Node.edge(edge_id), other = Node.edge(other_edge_id)
  _ = edge.receive(phone_id, :offer(0))
  converse(edit phone, edit other, :offer(0))

  expect edge.reminders().is_empty()
  expect edge.receive(phone_id, :offer(0)) == :slot(first_slot)
  expect phone.receive(edge_id, :slot(first_slot)) == :declined(first_slot)
  _ = edge.receive(phone_id, :declined(first_slot))
  expect other.held == 3 and edge.held == 0 and edge.slots.is_empty()
}

test "an expired slot is the only one to go, and its number isn't used again" {
  var edge = Node.edge(edge_id)
  for sender in [3, 4, 5] { _ = edge.receive(sender, :offer(0)) }
  edge.expire(3)
  expect edge.slots
    == Map.of_pairs([(4, Slot { number: 1, round: 0 }), (5, Slot { number: 2, round: 0 })])
  expect edge.receive(3, :offer(0)) == :slot(Slot { number: 3, round: 0 })
}

// This is why a slot can't expire while it's needed.
test "a token for an expired slot would be confirmed, and its taps lost" {
  var phone = phone_with(3), edge = Node.edge(edge_id)
  _ = edge.receive(phone_id, :offer(0))
  edge.expire(phone_id)
  converse(edit edge, edit phone, :slot(first_slot))
  expect phone.has_handed_over() and edge.held == 0
}

test "a root reminds an edge of its open slot" {
  var root = Node.root(0, 1)
  _ = root.receive(edge_id, :offer(0))
  expect root.reminders() == [Message { from: 0, to: edge_id, body: :slot(first_slot) }]
}

test "a token for a silent edge doesn't hold up later taps" {
  var phone = phone_with(3), other = Node.edge(other_edge_id)
  _ = phone.receive(edge_id, :slot(first_slot))
  phone.tap()
  converse(edit phone, edit other, :offer(1))
  expect other.held == 1 and phone.tokens.get(edge_id) == first_token
}

test "a phone may leave once each edge that it made an offer to has answered its goodbye" {
  var phone = phone_with(3), edge = Node.edge(edge_id), other = Node.edge(other_edge_id)
  phone.prepare_requests(edge_id)
  _ = edge.receive(phone_id, :offer(0))
  phone.prepare_requests(other_edge_id)
  expect phone.goodbyes().is_empty()

  converse(edit phone, edit other, :offer(0))
  expect phone.goodbyes()
    == [edge_id, other_edge_id].map(to => Message { from: phone_id, to, body: :goodbye(1) })
  converse(edit phone, edit other, :goodbye(1))
  expect not phone.may_leave()
  converse(edit phone, edit edge, :goodbye(1))
  expect phone.may_leave() and phone.goodbyes().is_empty()
  expect other.held == 3 and edge.held == 0 and edge.slots.is_empty()
}

test "a phone owes no goodbye to an edge that it only asked for the total" {
  var phone = phone_with(0)
  phone.prepare_requests(edge_id)
  expect phone.may_leave()
}

test "a late goodbye and its answer don't disturb a later handover" {
  var phone = phone_with(3), edge = Node.edge(edge_id)
  converse(edit phone, edit edge, :offer(0))
  phone.tap()
  phone.prepare_requests(edge_id)
  slot = edge.receive(phone_id, :offer(1)) else panic("no slot")
  converse(edit phone, edit edge, :goodbye(1))
  token = phone.receive(edge_id, slot) else panic("no token")
  converse(edit phone, edit edge, :goodbye(1))
  converse(edit phone, edit edge, token)
  expect edge.held == 4 and phone.has_handed_over() and not phone.may_leave()
}

test "a phone shows its own taps at once, on top of the edge's total" {
  var phone = phone_with(3)
  expect phone.shown == 3
  _ = phone.receive(edge_id, :total(100))
  phone.tap()
  expect phone.shown == 104
}

test "a late or lagging total doesn't lower the display" {
  var phone = phone_with(0)
  _ = phone.receive(edge_id, :total(100))
  _ = phone.receive(other_edge_id, :total(40))
  expect phone.shown == 100
}

test "a token that was taken but not yet confirmed isn't shown twice" {
  var phone = phone_with(3), edge = Node.edge(edge_id)
  _ = edge.receive(phone_id, :offer(0))
  _ = phone.receive(edge_id, :slot(first_slot))
  _ = edge.receive(phone_id, :token(first_token))
  converse(edit phone, edit edge, :ask_total)
  expect edge.shown == 3 and phone.shown == 3
}

test "a root shows its own count and the highest that it has heard from each other root" {
  var phone = phone_with(3), root = Node.root(0, 3)
  converse(edit phone, edit root, :offer(0))
  for (from, count) in [(1, 20), (1, 10), (2, 100), (2, 100)] {
    _ = root.receive(from, :root_count(count))
  }

  expect root.shown == 123
  expect root.requests(1) == [Message { from: 0, to: 1, body: :root_count(3) }]
}
