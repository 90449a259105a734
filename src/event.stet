// What happens in a simulation, for the report and the tests to follow.
import ./node { Id, Message }

pub type Event =
  | delivered(Message)
  | lost(Message)
  | repeated(Message)
  | missed(Message)  // One of its two nodes was offline.
  | arrived(Id)
  | tapped(Id)
  | left(Id)
  | vanished(Id)  // It went without waiting for its handovers.
  | crashed(Id)
  | restarted(Id)
  | switched(id: Id, server: Id)
  | stream_ended
