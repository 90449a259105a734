// Adds up where a cluster's taps are, for a report, a script's summary and the end of a run. Each
// total is proved to agree with its definition in tally.stet.
import ./cluster { Cluster }
import ./node { Node, Tier }
import ./promises
import ./tally { reached }

// The taps that have reached the roots.
pub fn counted(cluster: Cluster) -> Int {
  // No tap is counted twice, and none is lost once every handover is complete.
  claim result <= cluster.made
  claim if every node in cluster.nodes[cluster.roots..] { node.has_handed_over() } {
    result == cluster.made
  }

  claim result == reached(:root, cluster.nodes)

  proof tally.reached_roots(cluster.nodes, cluster.roots)
  proof tally.reached_when_handed_over(cluster.nodes)
  cluster.nodes[..cluster.roots].sum(root => root.held)
}

// The taps that are still on phones: those that are held, and those in tokens that weren't taken.
pub fn on_phones(cluster: Cluster) -> Int {
  // They're exactly the taps that were made and haven't reached an edge.
  claim result == cluster.made - reached(:edge, cluster.nodes)

  // None of them is counted as well. Once the edges have handed over, they're all that's missing.
  claim 0 <= result <= cluster.made - counted(cluster)
  claim if every node in cluster.nodes { node.tier != :edge or node.has_handed_over() } {
    counted(cluster) + result == cluster.made
  }

  proof tally.reached_is_ordered(cluster.nodes)
  proof tally.reached_when_edges_handed_over(cluster.nodes)

  // A tier has the taps that have reached it, less those that have reached the one above.
  proof tally.each_tier_has_the_rest(cluster.nodes)
  at_tier(cluster, :phone)
}

// The taps that edges hold, and those in their tokens that weren't taken.
pub fn at_edges(cluster: Cluster) -> Int {
  // They're exactly the taps that have reached an edge, and no root.
  claim result == reached(:edge, cluster.nodes) - reached(:root, cluster.nodes)

  // A tier has the taps that have reached it, less those that have reached the one above.
  proof tally.each_tier_has_the_rest(cluster.nodes)
  at_tier(cluster, :edge)
}

fn at_tier(cluster: Cluster, tier: Tier) -> Int {
  claim result == tally.at_tier(tier, cluster.nodes)

  var taps = 0
  for sender in cluster.nodes {
    if sender.tier == tier { taps += sender.held + in_untaken_tokens(cluster, sender) }
  }

  taps
}

fn in_untaken_tokens(cluster: Cluster, sender: Node) -> Int {
  proved require promises.keeps_true_records(sender, cluster.nodes)
  claim result == cluster.nodes.sum(server => tally.untaken(sender, server))

  proof tally.untaken_by_token(sender, cluster.nodes, sender.tokens.size)
  var taps = 0
  for server, token in sender.tokens {
    spec done = sender.tokens.entry_list()[..sender.tokens.size - _rest.size()]

    invariant taps == done.sum(entry => tally.untaken(sender, cluster.nodes[entry.key]))

    if cluster.nodes[server].has_open_slot(sender.id, token.slot) { taps += token.count }
  }

  taps
}

// Whether the servers have nothing left to tell each other.
pub fn servers_agree(cluster: Cluster) -> Bool {
  claim result == is_accounted_for(cluster)

  proof tally.reached_when_edges_handed_over(cluster.nodes)
  total = counted(cluster)
  cluster.nodes[..cluster.servers].all(server => {
    is_done = if server.tier == :root { server.slots.is_empty() } else { server.has_handed_over() }
    is_done and server.shown == total
  })
}

// Each tap is either counted or still on a phone, and every server displays the count. Nothing is
// left of the exchanges between edges and roots.
pub spec fn is_accounted_for(cluster: Cluster) -> Bool {
  total = reached(:root, cluster.nodes)
  total == reached(:edge, cluster.nodes) and every node in cluster.nodes {
    match node.tier {
      :root => node.shown == total and node.slots.is_empty()
      :edge => node.shown == total and node.held == 0 and node.tokens.is_empty()
      :phone => true
    }
  }
}
