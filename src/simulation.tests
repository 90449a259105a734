import ./node { Message, Tier }

type Few = network.Positive where it <= 3
type ShortStay = u32 where it <= 15

const small = Settings { viewers: 12, taps: 5, edges: 3, roots: 2, ticks: 60 }
const calm = Settings { ..small, loss: 0, repeat: 0, restart: 0, switch: 0 }

// The stream is long, so that counts reach the roots while they still crash.
const crashing = Settings { ..calm, viewers: 30, roots: 3, ticks: 400, restart: 10 }

type Tick { before: Frozen<Simulation>, after: Frozen<Simulation>, events: List<Event> }

// The record of a whole stream.
type Run {
  settings: Settings,
  ticks: List<Tick>,
  events: List<Event>,  // of all the ticks
  cluster: Cluster,     // at the end
}

// Runs a whole stream. Whatever the test, every tap has to be made, and no display may fall or
// exceed the taps so far. That's checked at each tick, since a wrong display may stop it ending.
fn play(settings: Settings) -> Run {
  var simulation = Simulation(settings), ticks = List<Tick>(), taps = 0
  while not simulation.is_over() {
    before = ticks.last()?.after else Frozen.of(simulation)
    events = simulation.step()
    taps += events.count(event => event is :tapped(_))
    for id, node in simulation.cluster.nodes {
      expect before.cluster.nodes[id].shown <= node.shown <= taps
    }

    ticks.push(Tick { before, after: Frozen.of(simulation), events })
  }

  expect taps == Int(settings.viewers) * settings.taps
  Run { settings, events: ticks.flat_map(tick => tick.events), ticks, cluster: simulation.cluster }
}

// The messages that were written in the tick, and are still on the wire after it.
fn Tick.sent(self) -> List<Message> {
  @after.cluster.wire.filter_map((packet, message) => {
    if packet >= @before.cluster.next_packet { message } else { none }
  })
}

// The tick of each event that's wanted.
fn Run.ticks_of(self, is_wanted: fn(Event) -> Bool) -> List<Int> {
  @ticks.flat_map(tick => List.filled(tick.events.count(is_wanted), tick.after.now))
}

// The tick in which each node's last token was confirmed.
fn Run.confirmed_at(self) -> Map<Id, Int> {
  var confirmed_at = Map<Id, Int>()
  for Tick { before, after, .. } in @ticks {
    for id, node in after.cluster.nodes {
      if node.tokens.size < before.cluster.nodes[id].tokens.size { confirmed_at[id] = after.now }
    }
  }

  confirmed_at
}

// How many ticks each phone stayed after its last token's confirmation.
fn Run.stays(self) -> List<Int> {
  confirmed_at = @confirmed_at()
  @ticks.flat_map(tick => tick.events.filter_map(event => {
    if event is :left(id) { tick.after.now - confirmed_at[id] } else { none }
  }))
}

fn Run.expect_servers_show(self, total: Int) {
  expect totals.counted(@cluster) == total
  expect @cluster.nodes.all(node => node.tier == :phone or node.shown == total)
}

// Every phone leaves with no taps or tokens, as soon as it has lingered and each edge that it made
// an offer to has answered its goodbye.
fn Run.expect_phones_leave_on_time(self) {
  confirmed_at = @confirmed_at()
  var cleared_at = Map<Id, Int>(), unanswered = Set<(Id, Id)>()  // by sender and server
  for Tick { after, events, .. } in @ticks {
    for event in events {
      match event {
        :delivered(message) | :lost(message) if message.body is :offer(_) =>
          unanswered.add((message.from, message.to))
        :delivered(Message { from, to, body: :cleared(_) }) => {
          was_owed = unanswered.swap_remove((to, from))
          if was_owed { cleared_at[to] = after.now }
        }
        else => {}
      }
    }

    for event in events {
      :left(id) = event else continue
      expect after.cluster.nodes[id].held == 0 and after.cluster.nodes[id].tokens.is_empty()
      expect unanswered.all(((sender, _)) => sender != id)
      expect after.now == max(confirmed_at[id] + @settings.linger, cleared_at[id])
    }
  }

  expect @events.count(event => event is :left(_)) == @settings.viewers
}

// Totals

test "a calm stream counts every tap, and leaves no bookkeeping" (seed: u64) {
  run = play(Settings { ..calm, seed })
  run.expect_servers_show(60)
  expect run.cluster.nodes.all(node => node.slots.is_empty() and node.tokens.is_empty())
  expect run.events.count(event => event is :left(_)) == 12
}

test "a stream counts every tap under any faults" (
  seed: u64,
  edges: Few,
  roots: Few,
  delay: Few,
  linger: u8,
  loss: Percent,
  repeat: Percent,
  restart: Percent,
  switch: Percent,
) {
  run = play(Settings { ..small, seed, edges, roots, delay, linger, loss, repeat, restart, switch })
  run.expect_servers_show(60)
  expect run.cluster.nodes.all(node => node.tokens.is_empty())
}

test "when phones vanish, the count has exactly the tokens that reached an edge" (
  seed: u64,
  loss: Percent,
  vanish: Percent,
) {
  run = play(Settings { ..small, seed, loss, vanish })
  var arrived = Map<(Id, Int), Int>()  // counts, by phone and round
  for event in run.events {
    if event is :delivered(message)
        and message.body is :token(token)
        and run.cluster.nodes[message.from].tier == :phone {
      arrived[(message.from, token.slot.round)] = token.count
    }
  }

  handed_over = arrived.values().sum()
  run.expect_servers_show(handed_over)
  expect totals.on_phones(run.cluster) == 60 - handed_over
  for node in run.cluster.nodes {
    expect node.tier == :root or node.has_handed_over() or run.events.has(:vanished(node.id))
  }
}

test "a stream with no viewers or no taps ends with nothing counted" {
  run = play(each(Settings { ..small, viewers: 0 }, Settings { ..small, taps: 0 }))
  run.expect_servers_show(0)
}

test "a root always shows its own count, plus the highest that has reached it from each other" (
  seed: u64,
  loss: Percent,
  repeat: Percent,
) {
  var highest = [[0; 3]; 3]  // by the root that heard, and the root that told it
  for Tick { after, events, .. } in play(Settings { ..crashing, seed, loss, repeat }).ticks {
    for event in events {
      if event is :delivered(Message { from, to, body: :root_count(count) }) {
        highest[to][from] = max(highest[to][from], count)
      }
    }

    for id, told in highest {
      root = after.cluster.nodes[id]
      expect root.shown == root.held + told.sum()
    }
  }
}

// The course of a stream

test "the seed decides the run" {
  expect play(small).events == play(small).events
  expect play(small).events != play(Settings { ..small, seed: 2 }).events
}

test "viewers arrive throughout the first ticks, and tap in about half of theirs" {
  run = play(Settings { ..calm, viewers: 60, taps: 20, ticks: 5, linger: 0 })
  expect Set.of(run.ticks_of(event => event is :arrived(_))).keys() == [1, 2, 3, 4, 5]

  var arrived_at = Map<Id, Int>(), ticks_spent = Map<Id, Int>()
  for Tick { after, events, .. } in run.ticks {
    for event in events {
      if event is :arrived(id) { arrived_at[id] = after.now }
      if event is :tapped(id) { ticks_spent[id] = after.now - arrived_at[id] + 1 }
    }
  }

  expect 2200 < ticks_spent.values().sum() < 2600  // for 1,200 taps
}

test "the stream ends when its ticks have passed and its last tap is made" {
  // In the first, the taps end well before the ticks do. In the second, they end well after.
  settings = each(Settings { ..calm, viewers: 1, ticks: 500 }, Settings { ..small, ticks: 1 })
  run = play(settings)
  last_tap = run.ticks_of(event => event is :tapped(_)).max() else panic("no taps")
  expect run.ticks_of(event => event is :stream_ended) == [max(last_tap, Int(settings.ticks))]
}

test "the faults stop when the stream ends" (seed: u64) {
  stormy = Settings { ..small, seed, loss: 50, repeat: 50, restart: 20, switch: 50 }
  for Tick { before, after, events } in play(stormy).ticks {
    if before.is_live { continue }
    for event in events {
      expect event is not :lost(_) | :repeated(_) | :crashed(_)

      // A node may still leave a server that has been silent for three periods of 7 ticks.
      if event is :switched(id, _) { expect after.now - before.hosts[id].last_heard > 21 }
    }
  }
}

// Crashes

test "every kind of node crashes, and does nothing until it restarts" {
  run = play(Settings { ..calm, restart: 10 })
  run.expect_servers_show(60)

  var down = Set<Id>(), tiers = Set<Text>()
  for event in run.events {
    match event {
      :crashed(id) => {
        down.add(id)
        tiers.add(run.cluster.nodes[id].tier.name)
      }
      :restarted(id) => down.swap_remove(id)
      :delivered(message) => expect not down.has(message.to)
      :tapped(id) => expect not down.has(id)
      else => {}
    }
  }

  expect tiers.size == 3
}

test "a restarted node has forgotten nothing, not even the other roots' counts" {
  var roots_that_had_heard = 0, kept_slots = 0, kept_tokens = 0
  for Tick { before, after, events } in play(crashing).ticks {
    for event in events {
      :restarted(id) = event else continue
      was = before.cluster.nodes[id]
      now = after.cluster.nodes[id]
      expect now.root_counts == was.root_counts and now.edges_used.has_all(was.edges_used)
      if was.root_counts.sum() > 0 { roots_that_had_heard += 1 }

      // A phone may be tapped in the tick in which it restarts.
      taps = events.count(other => other == :tapped(id))
      expect now.held == was.held + taps and now.shown == was.shown + taps
      expect now.round == was.round and now.next_slot == was.next_slot
      expect now.slots == was.slots and now.tokens == was.tokens
      kept_slots += now.slots.size
      kept_tokens += now.tokens.size
    }
  }

  expect roots_that_had_heard > 10 and kept_slots > 0 and kept_tokens > 0
}

test "a crash loses the node's unsent messages, and it sends none while it's down" {
  var down = Set<Id>(), unsent_confirmations = 0
  for tick in play(crashing).ticks {
    for event in tick.events {
      match event {
        :crashed(id) => down.add(id)
        :restarted(id) => down.swap_remove(id)
        :missed(Message { from, body: :taken(_), .. }) if tick.events.has(:crashed(from)) =>
          unsent_confirmations += 1
        else => {}
      }
    }

    expect tick.sent().all(message => not down.has(message.from))
  }

  // That's the worst case: the server has saved the count, and the sender isn't told.
  expect unsent_confirmations > 0
}

test "a restarted node has lost its timers and its choice of server" {
  var restarts = 0, moves = 0

  // The delay is long, so that an old timer would seldom be due at a restart.
  for tick in play(Settings { ..crashing, delay: 20 }).ticks {
    Tick { before, after, events } = tick
    for event in events {
      :restarted(id) = event else continue
      if not before.is_live or events.has(:crashed(id)) or events.has(:left(id)) { continue }
      expect tick.sent().any(message => message.from == id)
      expect after.hosts[id].last_heard == after.now
      if after.cluster.nodes[id].tier == :root or events.any(other => other is :switched(_, _)) {
        continue
      }

      restarts += 1
      if after.hosts[id].peer != before.hosts[id].peer { moves += 1 }
    }
  }

  // It picks one of three servers afresh, so about two in three are new to it.
  expect restarts / 2 < moves < restarts
}

test "a crashed node is down for 1 to 20 ticks" {
  var crashed_at = Map<Id, Int>(), downtimes = Set<Int>()
  for Tick { after, events, .. } in play(crashing).ticks {
    for event in events {
      if event is :crashed(id) { crashed_at[id] = after.now }
      if event is :restarted(id) { downtimes.add(after.now - crashed_at[id]) }
    }
  }

  expect downtimes.keys().sorted() == List.filled_by(20, at => at + 1)
}

// Leaving

test "a phone stays until its last token is confirmed, and then lingers and says goodbye" {
  linger = each(0, 1, 7, 45, 200)
  run = play(Settings { ..calm, loss: 30, ticks: 200, linger: u32(linger) })
  run.expect_phones_leave_on_time()
  expect run.stays().all(stay => stay >= linger)
}

test "without losses or crashes, a phone goes within its linger or twenty delays" (
  seed: u64,
  delay: Few,
  linger: u8,
  repeat: Percent,
  switch: Percent,
) {
  run = play(Settings { ..calm, seed, delay, linger, repeat, switch })
  run.expect_phones_leave_on_time()
  for stay in run.stays() { expect linger <= stay <= max(Int(linger), 20 * Int(delay)) }
}

test "the ticks in which a phone is down don't count as lingering" {
  // It's only up in the tick in which it arrives, and in each tick in which it restarts.
  phone = 5
  run = play(Settings { ..calm, viewers: 1, taps: 0, ticks: 1000, linger: 3, restart: 100 })
  expect run.events.count(event => event == :restarted(phone)) == 3 and run.events.has(:left(phone))
}

test "a slot that a phone declines in the tick in which it leaves is closed" {
  run = play(Settings { ..calm, viewers: 100, repeat: 100, linger: 5, delay: 1 })
  var last_answers = 0
  for Tick { events, .. } in run.ticks {
    for event in events {
      if event is :delivered(Message { from, to, body: :slot(slot) }) and events.has(:left(to)) {
        expect run.cluster.nodes[from].slots.get(to) != slot
        expect not events.has(:missed(Message { from: to, to: from, body: :declined(slot) }))
        last_answers += 1
      }
    }
  }

  expect last_answers > 0
}

test "without losses or crashes, no slot is left behind" (
  seed: u64,
  delay: Few,
  linger: ShortStay,
  repeat: Percent,
  switch: Percent,
) {
  run = play(Settings { ..calm, seed, delay, linger, repeat, switch })
  expect run.cluster.nodes.all(node => node.slots.is_empty())
}

test "no edge ever has a slot for a phone that has left" (
  seed: u64,
  edges: Few,
  delay: Few,
  linger: ShortStay,
  loss: Percent,
  repeat: Percent,
  restart: Percent,
  switch: Percent,
  vanish: Percent,
) {
  // Heavy losses or crashes put off every handover until the faults stop, so try light ones too.
  light = Settings { ..small, seed, edges, delay, linger, repeat, switch, vanish, ticks: 200 }
  for settings in [light, Settings { ..light, loss, restart }] {
    var left = Set<Id>(), vanished = 0
    for Tick { after, events, .. } in play(settings).ticks {
      for event in events {
        if event is :left(id) { left.add(id) }
        if event is :vanished(_) { vanished += 1 }
      }

      for server in after.cluster.nodes {
        for sender, _ in server.slots { expect not left.has(sender) }
      }
    }

    expect left.size + vanished == settings.viewers
  }
}

// The proof that a phone leaves no slot takes this for granted.
test "no phone says goodbye while an offer of its own is on the wire" (
  seed: u64,
  delay: Few,
  linger: ShortStay,
  switch: Percent,
) {
  // Only a quick handover and a slow repeat come close, so every message is repeated.
  for tick in play(Settings { ..small, seed, delay, linger, switch, repeat: 100 }).ticks {
    wire = tick.after.cluster.wire
    for _, message in wire {
      if message.body is :goodbye(_) {
        expect not wire.any((_, other) => other.from == message.from and other.body is :offer(_))
      }
    }
  }
}

test "a phone says goodbye in the first period after ten delays of lingering" {
  run = play(Settings { ..calm, viewers: 100, linger: 0 })
  confirmed_at = run.confirmed_at()
  var waits = Map<Id, Int>()
  for tick in run.ticks {
    for Message { from, body, .. } in tick.sent() {
      if body is :goodbye(_) { waits[from] = tick.after.now - confirmed_at[from] }
    }
  }

  expect Set.of(waits.values()).keys().sorted() == [30, 31, 32, 33, 34, 35, 36]
}

// Messages

test "an edge never sends a phone more messages than it has received from it" (
  seed: u64,
  linger: ShortStay,
  loss: Percent,
  repeat: Percent,
  switch: Percent,
  vanish: Percent,
) {
  run = play(Settings { ..small, seed, linger, loss, repeat, switch, vanish })

  // Both are by sender and receiver. The network's copies count as received, but not as sent.
  var sent = Map<(Id, Id), Int>(), received = Map<(Id, Id), Int>()
  for Tick { after, events, .. } in run.ticks {
    for event in events {
      match event {
        :delivered(message) | :lost(message) | :missed(message) =>
          sent.get_or_insert((message.from, message.to), 0) += 1
        :repeated(message) => sent.get_or_insert((message.from, message.to), 0) -= 1
        else => {}
      }

      if event is :delivered(message) { received.increment((message.from, message.to)) }
    }

    var with_wire = copy sent
    for _, message in after.cluster.wire { with_wire.increment((message.from, message.to)) }
    for (from, to), count in with_wire {
      if to >= after.cluster.servers { expect count <= (received.get((to, from)) else 0) }
    }
  }
}

test "a message only misses a node that's online if its sender has just crashed or vanished" (
  seed: u64,
  linger: ShortStay,
  repeat: Percent,
  restart: Percent,
  vanish: Percent,
) {
  run = play(Settings { ..small, seed, linger, repeat, restart, vanish })
  var offline = Set<Id>()
  for Tick { events, .. } in run.ticks {
    for event in events {
      match event {
        :crashed(id) | :vanished(id) | :left(id) => offline.add(id)
        :restarted(id) => offline.swap_remove(id)
        :delivered(message) => expect not offline.has(message.to)
        :missed(Message { from, to, .. }) =>
          expect offline.has(to) or events.has(:crashed(from)) or events.has(:vanished(from))
        else => {}
      }
    }
  }
}

// Timers and switching

test "phones and edges switch servers, and the slots that they leave behind are cleared" {
  run = play(Settings { ..calm, switch: 30 })
  run.expect_servers_show(60)
  expect run.cluster.nodes.all(node => node.slots.is_empty())
  expect run.events.any(event => event is :delivered(message) and message.body is :declined(_))
  for tier in [Tier.phone, :edge] {
    expect run.events.any(event => event is :switched(id, _) and run.cluster.nodes[id].tier == tier)
  }
}

test "a node leaves a silent server, and stays with one that answers" {
  expect play(Settings { ..calm, loss: 100 }).events.any(event => event is :switched(_, _))
  expect not play(calm).events.any(event => event is :switched(_, _))
}

test "a node repeats itself once a period, and switches server after three periods of silence" {
  delay = each(1, 4)
  period = 2 * delay + 1
  edge = 2
  run = play(Settings { ..calm, loss: 100, delay: u32(delay), ticks: 200 })
  asks =
    run.ticks_of(event => event is :lost(Message { from, body: :ask_total, .. }) and from == edge)
  switches = run.ticks_of(event => event is :switched(id, _) and id == edge)
  expect asks[..3] == [1, 1 + period, 1 + 2 * period]
  expect switches[..2] == [3 * period + 1, 2 * (3 * period + 1)]
}

test "a switch goes to another server, and only that server's messages end a silence" {
  var switches = 0, from_other_servers = 0
  for Tick { before, after, events } in play(Settings { ..calm, switch: 30 }).ticks {
    for id, was in before.hosts {
      now = after.hosts[id]
      if events.has(:switched(id, now.peer)) {
        expect now.peer != was.peer
        switches += 1
        continue
      }

      heard = events.filter_map(event => {
        if event is :delivered(message) and message.to == id { message.from } else { none }
      })

      expect now.peer == was.peer
      expect now.last_heard == if heard.has(was.peer) { after.now } else { was.last_heard }
      if not heard.is_empty() and not heard.has(was.peer) { from_other_servers += 1 }
    }
  }

  expect switches > 0 and from_other_servers > 0
}
