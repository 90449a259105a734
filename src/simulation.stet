// Plays a livestream on a cluster, a tick at a time. Viewers arrive, tap and leave while things go
// wrong. Once the last tap is made the faults stop, and the run goes on until nothing more can
// move.
import random
import ./cluster { Cluster, has_sent }
import ./event { Event }
import ./network { Conditions, Network, Percent, happens }
import ./node { Id }
import ./settings { Settings }
import ./totals { is_accounted_for }

const tap_chance: Percent = 50  // for each viewer and tick
const longest_downtime = 20  // ticks
const patience = 3  // how many periods of silence it takes for a node to give up on its server

// The machine that a node runs on. A restart loses all of this, and the count doesn't rely on it.
type Host {
  peer: Id,         // the server that a phone or an edge is using
  last_heard: Int,  // from that server
  timer_due: Int,   // the tick in which its timer next fires
  down_until: Int? = none,
}

type Viewer { id: Id, taps_left: Int, lingered: Int = 0 }

pub type Simulation {
  settings: Settings,
  rng: random.Rng,
  network: Network,
  pub readonly cluster: Cluster,
  pub readonly now: Int = 0,
  arrivals: List<Int>,         // the ticks at which the remaining viewers arrive, latest first
  hosts: List<Host> = [],      // by id, for the servers and the phones that have arrived
  viewers: List<Viewer> = [],  // those who are watching
  is_live: Bool = true,
}

pub fn Simulation.new(settings: Settings) -> Simulation {
  // No settings make a cluster that's larger than the command allows.
  spec cluster = result.cluster
  claim cluster.roots <= 100
    and cluster.servers - cluster.roots <= 10_000
    and cluster.nodes.size - cluster.servers <= 1_000_000

  conditions = Conditions { loss: settings.loss, repeat: settings.repeat, delay: settings.delay }
  var rng = random.stream(settings.seed, 0)
  arrivals = List.filled_by(settings.viewers, _ => rng.below(settings.ticks)).sorted().reversed()
  var simulation = Simulation {
    settings,
    rng,
    network: Network(conditions, random.stream(settings.seed, 1)),
    cluster: Cluster(settings.roots, settings.edges, settings.viewers),
    arrivals,
  }

  for _ in 0..simulation.cluster.servers { _ = simulation.add_host() }
  simulation
}

pub fn Simulation.watching(self) -> Size { @viewers.size }

pub fn Simulation.is_over(self) -> Bool {
  // A run only ends when its totals add up, and no late message can change them.
  claim if result {
    totals.counted(@cluster) + totals.on_phones(@cluster) == @cluster.made
  }

  claim if result { is_accounted_for(@cluster) and @cluster.wire.is_empty() }

  @is_settled() and @cluster.wire.is_empty()
}

// Runs one tick, and returns what happened in it.
pub fn Simulation.step(edit self) -> List<Event> {
  var events = List<Event>()
  @now += 1
  @admit_viewers(edit events)
  @network.deliver(edit @cluster, @now, edit events)
  @note_who_was_heard(events)
  @run_viewers(edit events)

  // Settled servers keep quiet, so that the wire can empty. A late message may wake them again.
  is_quiet = @is_settled()
  for id in 0..@cluster.servers {
    if @wake(id, edit events) and not is_quiet {
      @run_timer(id, edit events)
      @maybe_crash(id, edit events)
    }
  }

  @network.dispatch(edit @cluster, @now, edit events)

  // A phone that leaves sends its last replies first, unlike one that crashes or vanishes.
  for event in events {
    if event is :left(id) { @network.disconnect(id) }
  }

  if @is_live and @now >= @settings.ticks and @viewers.all(viewer => viewer.taps_left == 0) {
    @is_live = false
    @network.heal()
    events.push(:stream_ended)
  }

  events
}

// Whether the viewers have gone, and the servers have nothing left to tell each other.
fn Simulation.is_settled(self) -> Bool {
  not @is_live and @viewers.is_empty() and totals.servers_agree(@cluster)
}

fn Simulation.admit_viewers(edit self, edit events: List<Event>) {
  while @arrivals.last() is some(tick) and tick < @now {
    @arrivals.pop()
    id = @add_host()
    @viewers.push(Viewer { id, taps_left: @settings.taps })
    events.push(:arrived(id))
  }
}

fn Simulation.note_who_was_heard(edit self, events: [Event]) {
  for event in events {
    if event is :delivered(message) and message.from == @hosts[message.to].peer {
      @hosts[message.to].last_heard = @now
    }
  }
}

fn Simulation.run_viewers(edit self, edit events: List<Event>) {
  for watching in replace(edit @viewers, []) {
    var viewer = watching
    if @run_viewer(edit viewer, edit events) { @viewers.push(viewer) }
  }
}

// Returns false if the viewer has gone.
fn Simulation.run_viewer(edit self, edit viewer: Viewer, edit events: List<Event>) -> Bool {
  claim if not result and events.last() != :vanished(viewer.id) {
    viewer.lingered > @settings.linger and @cluster.nodes[viewer.id].may_leave()
  }

  // Once a phone has outwaited its offers, it says its goodbyes whenever its timer fires.
  claim if Simulation.fire_timer called and viewer.lingered > @network.longest_transit() {
    goodbyes = @cluster.nodes[viewer.id].goodbyes()
    has_sent(goodbyes, @cluster.next_packet - goodbyes.size, @cluster.wire)
  }

  if not @wake(viewer.id, edit events) { return true }
  if viewer.taps_left > 0 and happens(edit @rng, tap_chance) {
    viewer.taps_left -= 1
    @cluster.tap(viewer.id)
    events.push(:tapped(viewer.id))
    if viewer.taps_left == 0 and happens(edit @rng, @settings.vanish) {
      @network.disconnect(viewer.id)
      events.push(:vanished(viewer.id))
      return false
    }
  }

  if viewer.taps_left == 0 and @cluster.nodes[viewer.id].has_handed_over() { viewer.lingered += 1 }
  if viewer.lingered > @settings.linger and @cluster.may_leave(viewer.id) {
    events.push(:left(viewer.id))
    return false
  }

  has_fired = @run_timer(viewer.id, edit events)

  // A phone makes no offers while it lingers, so by then none is left to arrive after a goodbye.
  if has_fired and viewer.lingered > @network.longest_transit() {
    @cluster.send_goodbyes(viewer.id)
  }

  @maybe_crash(viewer.id, edit events)
  true
}

fn Simulation.add_host(edit self) -> Id {
  id = @hosts.size
  @hosts.push(@boot(id))
  id
}

fn Simulation.boot(edit self, id: Id) -> Host {
  @network.connect(id)
  (first, count) = @peers_of(id)
  Host { peer: first + @rng.below(count), last_heard: @now, timer_due: @now }
}

// The first id and the number of the servers that a node may use.
fn Simulation.peers_of(self, id: Id) -> (Id, Size) {
  if @cluster.nodes[id].tier == :phone {
    (@settings.roots, @settings.edges)
  } else {
    (0, @settings.roots)
  }
}

// The ticks from one firing of a node's timer to the next, which is just over a round trip.
fn Simulation.period(self) -> Int { 2 * Int(@settings.delay) + 1 }

// Restarts a node whose downtime is over. Returns false if it's still down.
fn Simulation.wake(edit self, id: Id, edit events: List<Event>) -> Bool {
  // A node comes back up when its time has come, with all that it had saved.
  claim result == not ((old @hosts[id].down_until) is some(until) and @now < until)
  claim identical(@cluster, old @cluster)

  until = @hosts[id].down_until else return true
  if @now < until { return false }
  @hosts[id] = @boot(id)
  events.push(:restarted(id))
  true
}

// Fires a node's timer if it's due, as it is at once after a switch. Returns whether it fired.
fn Simulation.run_timer(edit self, id: Id, edit events: List<Event>) -> ignorable Bool {
  if @wants_to_switch(id) { @switch_server(id, edit events) }
  if @now < @hosts[id].timer_due { return false }
  @fire_timer(id)
  true
}

fn Simulation.fire_timer(edit self, id: Id) {
  spec sender = old @cluster.nodes[id]
  spec first = old @cluster.next_packet
  claim has_sent(sender.reminders(), first, @cluster.wire)
  claim if sender.tier != :root {
    has_sent(sender.requests(@hosts[id].peer), first + sender.reminders().size, @cluster.wire)
  }

  @hosts[id].timer_due = @now + @period()
  server = if @cluster.nodes[id].tier == :root { none } else { @hosts[id].peer }
  @cluster.fire_timer(id, server)
}

// A crash comes at the worst time: this tick's changes are saved, and its messages aren't sent.
fn Simulation.maybe_crash(edit self, id: Id, edit events: List<Event>) {
  if @is_live and happens(edit @rng, @settings.restart) {
    @hosts[id].down_until = @now + @rng.between(1, longest_downtime)
    @network.disconnect(id)
    events.push(:crashed(id))
  }
}

// A node leaves a server that has gone silent, and a load balancer may move it at any time.
fn Simulation.wants_to_switch(edit self, id: Id) -> Bool {
  if @cluster.nodes[id].tier == :root or @peers_of(id).1 == 1 { return false }
  is_silent = @now - @hosts[id].last_heard > patience * @period()
  is_silent or (@is_live and happens(edit @rng, @settings.switch))
}

fn Simulation.switch_server(edit self, id: Id, edit events: List<Event>) {
  (first, count) = @peers_of(id)
  server = first + (@hosts[id].peer - first + @rng.between(1, count - 1)) % count
  @hosts[id] = Host { peer: server, last_heard: @now, timer_due: @now }
  events.push(:switched(id, server))
}
