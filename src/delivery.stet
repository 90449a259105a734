// Why the cluster's claims still hold once a node has acted on a packet's message.
import ./clearing { strands_no_slot, will_clear_every_slot }
import ./cluster { Cluster, PacketId, after_receiving, changes_only, forgets_only_what_was_taken }
import ./node { Body, Message, Node, Tier }
import ./promises { are_consistent, has_distinct_numbers, is_true_message, is_unambiguous }
import ./tally { reached, untaken }

// `cluster` is as it was before the delivery. That leaves the nodes as `after`, and `rest` on the
// wire.
pub proof fn keeps_claims(
  cluster: Cluster,
  packet: PacketId,
  reply: Body?,
  after: [Node],
  rest: Map<PacketId, Message>,
) {
  require cluster.wire.has(packet) and every other, sent in rest { cluster.wire.get(other) == sent }

  spec message = cluster.wire[packet]
  spec before = cluster.nodes

  require changes_only(message.to, before, after)

  spec was = before[message.to]
  spec now = after[message.to]

  require identical((now, reply), after_receiving(was, message))

  // Every record and message is still true, and so is the reply.
  claim are_consistent(after) and every node in after { has_distinct_numbers(node) }
  claim every _, sent in rest { is_true_message(sent, after) }
  claim every _, sent in rest { is_unambiguous(sent, after[sent.from]) }
  claim if reply is some(body) {
    answer = Message { from: message.to, to: message.from, body }
    is_true_message(answer, after) and is_unambiguous(answer, now)
  }

  // No tap is lost or made up, and the node shows no more than have reached its tier.
  claim forgets_only_what_was_taken(before, after)
  claim reached(:phone, after) == cluster.made
  claim every tier: Tier {
    reached(tier, before) <= reached(tier, after) <= cluster.made
  }

  claim now.shown <= reached(now.tier, after)

  // A root still shows its own count plus those that it has heard, and none of those is too high.
  spec roots = after[..cluster.roots]
  claim every root in roots { root.shown == root.held + root.root_counts.sum() }
  claim every root in roots { tally.knows_no_more_than_roots_hold(root, roots) }

  // Each slot at an edge will still be cleared.
  claim cluster.had_early_goodbye or will_clear_every_slot(after)
  claim cluster.had_early_goodbye or every _, sent in rest { strands_no_slot(sent, after, rest) }

  // The node keeps track of the goodbyes that will clear those slots.
  prove clearing.keeps_track(message, was, now)
  if not cluster.had_early_goodbye {
    clearing.holds_after_delivery(packet, cluster.wire, rest, before, after)
  }

  // The step keeps every promise, and can only move taps up a tier.
  spec sender = before[message.from]
  prove are_consistent(after) by { cases message.body }
  prove tally.only_deals_with(message.from, was, now)
  prove tally.is_fair_exchange(was, now, sender)
  spec received = untaken(sender, was) - untaken(sender, now)
  prove received == 0 or (received > 0 and promises.serves(was, sender))
  prove if message.body is :token(_) { now.shown == was.shown + received }
  tally.reached_after_step(:phone, before, after, message.to, message.from)
  tally.reached_after_step(:edge, before, after, message.to, message.from)
  tally.reached_after_step(:root, before, after, message.to, message.from)
  prove every tier: Tier { reached(tier, before) <= reached(tier, after) }

  // A token's count is new to the tier of the server that takes it.
  prove if message.body is :token(_) {
    now.shown - was.shown == reached(now.tier, after) - reached(now.tier, before)
  }

  // A total that the node has heard, plus what it holds, has reached its tier.
  tally.reached_is_ordered(after)
  tally.reached_covers_held(after, message.to)
  tally.reached_roots(after, cluster.roots)
  if message.to < cluster.roots {
    tally.root_counts_are_bounded(after[..cluster.roots], message.to)
  }

  prove now.shown <= reached(now.tier, after) by { cases message.body }
}
