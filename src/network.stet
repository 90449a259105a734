// Decides what becomes of each packet on a cluster's wire, and when.
import random
import ./cluster { Cluster, PacketId, first_packet }
import ./event { Event }
import ./node { Id }

pub type Percent = Int where 0 <= it <= 100, "must be from 0 to 100"
pub type Positive = u32 where it >= 1, "must be at least 1"

// A repeat may take this many times as long as a message, so that some arrive long after their
// exchange is over.
const repeat_slowdown = 10

pub data Conditions { loss: Percent, repeat: Percent, delay: Positive }

pub type Network {
  conditions: Conditions,
  rng: random.Rng,
  online: Set<Id> = Set(),
  due: Map<Int, List<PacketId>> = Map(),  // by tick
  first_unsent: PacketId = first_packet,
}

pub fn happens(edit rng: random.Rng, chance: Percent) -> Bool { rng.below(100) < chance }

pub fn Network.new(conditions: Conditions, take rng: random.Rng) -> Network {
  Network { conditions, rng }
}

pub fn Network.connect(edit self, id: Id) { @online.add(id) }

pub fn Network.disconnect(edit self, id: Id) { @online.swap_remove(id) }

// The most ticks that any message or repeat can take.
pub fn Network.longest_transit(self) -> Int { Int(@conditions.delay) * repeat_slowdown }

// Stops losing and repeating messages. They still take their time.
pub fn Network.heal(edit self) {
  @conditions = Conditions { ..@conditions, loss: 0, repeat: 0 }
}

// Sends off what the nodes have written since the last call. A node that has gone offline since
// then has saved its changes, but never sends the messages.
pub fn Network.dispatch(edit self, edit cluster: Cluster, now: Int, edit events: List<Event>) {
  delay = Int(@conditions.delay)
  end = cluster.next_packet
  for packet in @first_unsent..end {
    message = cluster.wire[packet]
    if not @online.has(message.from) {
      cluster.lose(packet)
      events.push(:missed(message))
    } else if happens(edit @rng, @conditions.loss) {
      cluster.lose(packet)
      events.push(:lost(message))
    } else {
      @schedule(packet, now, delay)
      if happens(edit @rng, @conditions.repeat) {
        @schedule(cluster.repeat(packet), now, @longest_transit())
        events.push(:repeated(message))
      }
    }
  }

  @first_unsent = cluster.next_packet
}

fn Network.schedule(edit self, packet: PacketId, now: Int, longest_delay: Int) {
  arrival = now + @rng.between(1, longest_delay)
  @due.get_or_insert(arrival, []).push(packet)
}

// Delivers the packets that are due. It has to be called for every tick.
pub fn Network.deliver(edit self, edit cluster: Cluster, now: Int, edit events: List<Event>) {
  packets = @due.swap_remove(now) else return
  for packet in packets {
    message = cluster.wire[packet]
    if @online.has(message.to) {
      cluster.deliver(packet)
      events.push(:delivered(message))
    } else {
      cluster.lose(packet)
      events.push(:missed(message))
    }
  }
}
