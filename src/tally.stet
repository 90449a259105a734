// Where the taps are, as seen by someone who can look into every node at once. No node can.
import ./node { Id, Node, Tier }
import ./promises { are_consistent }

// The count of the sender's token for this server, if the server hasn't taken it yet.
pub spec fn untaken(sender: Node, server: Node) -> Int {
  claim result >= 0

  token = sender.tokens.get(server.id) else return 0
  if server.slots.get(sender.id) == token.slot { token.count } else { 0 }
}

// The taps that a node is responsible for: those that it holds, and those in its untaken tokens.
pub spec fn in_care_of(node: Node, nodes: [Node]) -> Int {
  claim result >= node.held

  node.held + nodes.sum(server => untaken(node, server))
}

pub spec fn is_at_or_above(node: Node, tier: Tier) -> Bool { Int(node.tier) <= Int(tier) }

// The taps that have reached this tier, including those that have gone further up.
pub spec fn reached(tier: Tier, nodes: [Node]) -> Int {
  nodes.sum(node => if is_at_or_above(node, tier) { in_care_of(node, nodes) } else { 0 })
}

pub proof fn reached_is_ordered(nodes: [Node]) {
  claim 0 <= reached(:root, nodes) <= reached(:edge, nodes) <= reached(:phone, nodes)
}

// Roots make no tokens, so what has reached them is what they hold.
pub proof fn reached_roots(nodes: [Node], roots: Size) {
  require are_consistent(nodes) and roots <= nodes.size
  require every id, node in nodes { (node.tier == :root) == (id < roots) }
  claim reached(:root, nodes) == nodes[..roots].sum(root => root.held)

  prove every node in nodes[..roots] { in_care_of(node, nodes) == node.held }
}

pub proof fn reached_when_handed_over(nodes: [Node]) {
  claim if every node in nodes { node.tier == :root or node.has_handed_over() } {
    reached(:root, nodes) == reached(:phone, nodes)
  }
}

pub proof fn reached_when_edges_handed_over(nodes: [Node]) {
  claim if every node in nodes { node.tier != :edge or node.has_handed_over() } {
    reached(:root, nodes) == reached(:edge, nodes)
  }
}

// The taps that are at this tier now.
pub spec fn at_tier(tier: Tier, nodes: [Node]) -> Int {
  nodes.sum(node => if node.tier == tier { in_care_of(node, nodes) } else { 0 })
}

pub proof fn each_tier_has_the_rest(nodes: [Node]) {
  claim reached(:phone, nodes) - reached(:edge, nodes) == at_tier(:phone, nodes)
  claim reached(:edge, nodes) - reached(:root, nodes) == at_tier(:edge, nodes)
}

// Going through a sender's first tokens finds the same taps as going through their servers.
pub proof fn untaken_by_token(sender: Node, nodes: [Node], count: Size) {
  require every id, node in nodes { node.id == id }
  require count <= sender.tokens.size and every server, _ in sender.tokens { server < nodes.size }
  claim nodes.sum(server => untaken_among(count, sender, server))
    == sender.tokens.entry_list()[..count].sum(entry => untaken(sender, nodes[entry.key]))

  // Each token adds the term of one more server, since no two have the same one.
  if count > 0 { untaken_by_token(sender, nodes, count - 1) }
}

// As `untaken`, but only looking at the sender's first `count` tokens.
pub spec fn untaken_among(count: Int, sender: Node, server: Node) -> Int {
  is_among = any at, entry in sender.tokens.entry_list() { at < count and entry.key == server.id }
  if is_among { untaken(sender, server) } else { 0 }
}

// What a phone or an edge holds hasn't reached the tier above it.
pub proof fn reached_covers_held(nodes: [Node], id: Id) {
  require id < nodes.size
  claim if nodes[id].tier == :phone {
    reached(:edge, nodes) + nodes[id].held <= reached(:phone, nodes)
  }

  claim if nodes[id].tier == :edge {
    reached(:root, nodes) + nodes[id].held <= reached(:edge, nodes)
  }
}

// A root's own entry stays 0, since it adds what it holds itself.
pub spec fn knows_no_more_than_roots_hold(root: Node, roots: [Node]) -> Bool {
  root.root_counts.size == roots.size and every id, count in root.root_counts {
    count <= if id == root.id { 0 } else { roots[id].held }
  }
}

pub proof fn root_counts_are_bounded(roots: [Node], id: Id) {
  require id < roots.size and roots[id].id == id and knows_no_more_than_roots_hold(roots[id], roots)
  claim roots[id].root_counts.sum() + roots[id].held <= roots.sum(root => root.held)
}

pub proof fn reached_after_tap(before: [Node], after: [Node], id: Id) {
  require id < before.size and after.size == before.size and before[id].tier == :phone
  require every i, node in before { i == id or identical(after[i], node) }
  require after[id].id == before[id].id and after[id].tier == :phone
  require identical(after[id].tokens, before[id].tokens)
    and identical(after[id].slots, before[id].slots)
  claim reached(:phone, after) == reached(:phone, before) + after[id].held - before[id].held
  claim reached(:edge, after) == reached(:edge, before)
  claim reached(:root, after) == reached(:root, before)

  // A tap changes no token or slot, so each node's share only changes by what it holds.
  prove every i in 0..before.size {
    in_care_of(after[i], after) - in_care_of(before[i], before) == after[i].held - before[i].held
  }
}

// The node changed only its own counts, and its slot and token for this one peer.
pub spec fn only_deals_with(peer: Id, before: Node, after: Node) -> Bool {
  after.id == before.id and after.tier == before.tier and every other: Id {
    other == peer
      or (after.tokens.get(other) == before.tokens.get(other)
        and after.slots.get(other) == before.slots.get(other))
  }
}

// What the node gains is what its peer's token no longer owes it, and what it gives up is in a
// token of its own.
pub spec fn is_fair_exchange(before: Node, after: Node, peer: Node) -> Bool {
  after.held + untaken(after, peer) + untaken(peer, after)
    == before.held + untaken(before, peer) + untaken(peer, before)
}

// How `reached` changes when one node deals with one peer.
pub proof fn reached_after_step(tier: Tier, before: [Node], after: [Node], id: Id, peer: Id) {
  require id < before.size and peer < before.size and id != peer and after.size == before.size
  require every i, node in before { node.id == i and (i == id or identical(after[i], node)) }
  require only_deals_with(peer, before[id], after[id])

  spec gained = after[id].held - before[id].held
  spec sent = untaken(after[id], after[peer]) - untaken(before[id], before[peer])
  spec received = untaken(before[peer], before[id]) - untaken(after[peer], after[id])
  claim reached(tier, after) - reached(tier, before)
    == (if is_at_or_above(before[id], tier) { gained + sent } else { 0 })
      - (if is_at_or_above(before[peer], tier) { received } else { 0 })

  prove every i in 0..before.size {
    in_care_of(after[i], after) - in_care_of(before[i], before)
      == if i == id { gained + sent } else if i == peer { -received } else { 0 }
  } by {
    spec was = before[i]
    spec now = after[i]
    sums_differ_at_two(
      before,
      after,
      id,
      peer,
      server => untaken(was, server),
      server => untaken(now, server),
    )
  }

  sums_differ_at_two(
    before,
    after,
    id,
    peer,
    node => if is_at_or_above(node, tier) { in_care_of(node, before) } else { 0 },
    node => if is_at_or_above(node, tier) { in_care_of(node, after) } else { 0 },
  )
}

proof fn sums_differ_at_two(
  xs: [Node],
  ys: [Node],
  a: Id,
  b: Id,
  f: fn(Node) -> Int,
  g: fn(Node) -> Int,
) {
  require xs.size == ys.size and a != b
  require every i in 0..xs.size { i == a or i == b or f(xs[i]) == g(ys[i]) }
  claim ys.sum(g) - xs.sum(f)
    == (if a < xs.size { g(ys[a]) - f(xs[a]) } else { 0 })
      + (if b < xs.size { g(ys[b]) - f(xs[b]) } else { 0 })

  if xs.size > 0 {
    sums_differ_at_two(xs[..xs.size - 1], ys[..xs.size - 1], a, b, f, g)
  }
}
