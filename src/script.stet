// Reads the lines of a script. Whether a step can be played is for the stage to say.
import ./cluster { PacketId }

const separators = ascii_set(" \t")

pub type TierSize = Int where 1 <= it <= 1000
pub type Taps = Int where 1 <= it <= 1_000_000

// The first step.
pub data Cast { roots: TierSize, edges: TierSize, phones: TierSize }

// Any later step. Its numbers needn't name a node or a message that exists.
pub type Step =
  | tap(phone: Int, times: Taps)
  | timer(node: Int, server: Int?)
  | deliver(PacketId)
  | lose(PacketId)
  | repeat(PacketId)
  | flush
  | crash(node: Int)
  | restart(node: Int)
  | goodbye(phone: Int)
  | leave(phone: Int)
  | expire(edge: Int, phone: Int)
  | show_node(node: Int)
  | show_summary

pub type Mistake =
  | no_cast
  | second_cast
  | bad_tier_size
  | bad_taps
  | bad_number(word: Text)
  | unknown_step(word: Text)
  | malformed(usage: Text)

pub fn Mistake.reason(self) -> Text {
  match self {
    :no_cast => "the first step must be `roots R edges E phones P`"
    :second_cast => "only the first step may be `roots R edges E phones P`"
    :bad_tier_size => "roots, edges and phones must each be from 1 to 1000"
    :bad_taps => "the number of taps must be from 1 to 1000000"
    :bad_number(word) => "`{word}` can't be the number of a node or a message"
    :unknown_step(word) => "unknown step `{word}`"
    :malformed(usage) => "expected {usage}"
  }
}

// A line that's blank, or just a comment, has none.
pub fn words(line: Str) -> List<Str> {
  line.cut('#').0.split_in(separators).filter(word => not word.is_empty())
}

pub fn parse_cast(words: [Str]) -> Cast {
  ["roots", roots, "edges", edges, "phones", phones] = words else fail Mistake.no_cast
  Cast { roots: tier_size(roots), edges: tier_size(edges), phones: tier_size(phones) }
}

pub fn parse_step(words: [Str]) -> Step {
  require not words.is_empty()

  match words {
    ["tap", phone, times] => :tap(number(phone), taps(times))
    ["timer", sender, server] => :timer(number(sender), number(server))
    ["timer", root] => :timer(number(root), none)
    ["deliver", packet] => :deliver(number(packet))
    ["lose", packet] => :lose(number(packet))
    ["repeat", packet] => :repeat(number(packet))
    ["flush"] => :flush
    ["crash", node] => :crash(number(node))
    ["restart", node] => :restart(number(node))
    ["goodbye", phone] => :goodbye(number(phone))
    ["leave", phone] => :leave(number(phone))
    ["expire", edge, phone] => :expire(number(edge), number(phone))
    ["show", node] => :show_node(number(node))
    ["show"] => :show_summary
    else => fail mistake_in(words[0])
  }
}

// What's wrong with a line that begins with this word, and fits no step.
fn mistake_in(verb: Str) -> Mistake {
  match verb {
    "roots" => :second_cast
    "tap" => :malformed("`tap P N`")
    "timer" => :malformed("`timer A B` or `timer R`")
    "deliver" | "lose" | "repeat" => :malformed("`{verb} M`")
    "flush" => :malformed("`flush` alone")
    "crash" | "restart" => :malformed("`{verb} A`")
    "goodbye" | "leave" => :malformed("`{verb} P`")
    "expire" => :malformed("`expire E P`")
    "show" => :malformed("`show A` or `show`")
    else => :unknown_step(verb)
  }
}

fn number(word: Str) -> Int { word.parse_digits(10) else fail Mistake.bad_number(word) }

fn tier_size(word: Str) -> TierSize {
  size = word.parse_digits(10) else fail Mistake.bad_tier_size
  TierSize.of(size) else fail Mistake.bad_tier_size
}

fn taps(word: Str) -> Taps {
  times = word.parse_digits(10) else fail Mistake.bad_taps
  Taps.of(times) else fail Mistake.bad_taps
}
