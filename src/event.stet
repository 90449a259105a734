// What happens in a simulation, for the report and the tests to follow.
import ./node { Message }

pub type Event =
  | delivered(Message)
  | lost(Message)
  | repeated(Message)
  | missed(Message)  // One of its two nodes was offline.
