import cli
import ./network { Percent, Positive }

// A `where`'s message can't name a constant, so those below repeat these.
pub const max_viewers = 1_000_000
pub const max_edges = 10_000
pub const max_roots = 100

type Viewers = Int where it >= 0, "must be at least 0", it <= max_viewers, "must be at most 1000000"
type Edges = Int where it >= 1, "must be at least 1", it <= max_edges, "must be at most 10000"
type Roots = Int where it >= 1, "must be at least 1", it <= max_roots, "must be at most 100"

// All that decides a seeded run. Each field is an option, and its comment is that option's help.
pub data Settings {
  viewers: Viewers = 5000,  // viewers who come, tap and leave
  taps: u32 = 20,           // taps that each viewer makes
  edges: Edges = 8,         // edge servers
  roots: Roots = 3,         // permanent roots
  ticks: Positive = 600,    // how long viewers keep arriving
  linger: u32 = 60,         // the least that a phone stays after its last handover
  delay: Positive = 3,      // the longest that a message takes
  loss: Percent = 10,       // chance that a message is lost
  repeat: Percent = 10,     // chance that a message comes twice
  restart: Percent = 1,     // chance in each tick that a node crashes, and later restarts
  switch: Percent = 2,      // chance in each tick that a phone or an edge changes server
  vanish: Percent = 0,      // chance that a phone goes offline for good right after its last tap
  seed: u64 = 1,            // the same seed gives the same run
}

pub Settings is cli.Cli {
  ticks as "--ticks TICKS",
  linger as "--linger TICKS",
  delay as "--delay TICKS",
  loss as "--loss PERCENT",
  repeat as "--repeat PERCENT",
  restart as "--restart PERCENT",
  switch as "--switch PERCENT",
  vanish as "--vanish PERCENT"
}
