fn joined_words(line: Str) -> Text { words(line).join("|") }

fn cast_in(line: Str) -> Cast { parse_cast(words(line)) }

fn step_in(line: Str) -> Step { parse_step(words(line)) }

fn complaint_about(line: Str) -> Text {
  _ = step_in(line) catch mistake { return mistake.reason() }
  "accepted"
}

test joined_words {
  ""                 => ""
  " \t "             => ""
  "# tap 3 1"        => ""
  "\ttap\t3   2 "    => "tap|3|2"
  "lose 5# one # 2"  => "lose|5"
  "lose\u{c}5\u{a0}" => "lose\u{c}5\u{a0}"
}

test "the first step gives each tier from 1 to 1000 nodes" {
  expect cast_in("roots 1 edges 20 phones 1000") == Cast { roots: 1, edges: 20, phones: 1000 }

  size = each("0", "1001", "-1", "one", "99999999999999999999")
  expect cast_in("roots {size} edges 1 phones 1") fails :bad_tier_size
  expect cast_in("roots 1 edges {size} phones 1") fails :bad_tier_size
  expect cast_in("roots 1 edges 1 phones {size}") fails :bad_tier_size
}

test "nothing else can be the first step" {
  line = each("show", "roots 1 edges 1", "edges 1 roots 1 phones 1", "roots 1 edges 1 phones 1 1")
  expect cast_in(line) fails :no_cast
}

test step_in {
  "tap 3 1"        => :tap(3, 1)
  "tap 03 1000000" => :tap(3, 1_000_000)
  "timer 3 1"      => :timer(3, 1)
  "timer 0"        => :timer(0, none)
  "deliver 7"      => :deliver(7)
  "lose 7"         => :lose(7)
  "repeat 7"       => :repeat(7)
  "flush"          => :flush
  "crash 2"        => :crash(2)
  "restart 2"      => :restart(2)
  "goodbye 3"      => :goodbye(3)
  "leave 3"        => :leave(3)
  "expire 1 3"     => :expire(1, 3)
  "show 1"         => :show_node(1)
  "show"           => :show_summary
}

test complaint_about {
  "roots 1 edges 1 phones 1"  => "only the first step may be `roots R edges E phones P`"
  "Tap 3 1"                   => "unknown step `Tap`"
  "tap 3"                     => "expected `tap P N`"
  "tap 3 0"                   => "the number of taps must be from 1 to 1000000"
  "tap 3 1000001"             => "the number of taps must be from 1 to 1000000"
  "tap 3 1,000"               => "the number of taps must be from 1 to 1000000"
  "timer 3 1 0"               => "expected `timer A B` or `timer R`"
  "deliver #1"                => "expected `deliver M`"
  "flush 1"                   => "expected `flush` alone"
  "crash"                     => "expected `crash A`"
  "leave 3 4"                 => "expected `leave P`"
  "expire 1"                  => "expected `expire E P`"
  "expire 1 3 0"              => "expected `expire E P`"
  "expire 1 -3"               => "`-3` can't be the number of a node or a message"
  "show 1 2"                  => "expected `show A` or `show`"
  "show +1"                   => "`+1` can't be the number of a node or a message"
  "lose 99999999999999999999" => "`99999999999999999999` can't be the number of a node or a message"
}
