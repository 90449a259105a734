import ./script

// Plays steps that are separated by semicolons, on roots 0 and 1, edges 2 and 3, and phones 4
// and 5.
fn after(steps: Str) -> Stage {
  var stage = Stage(Cast { roots: 2, edges: 2, phones: 2 })
  for line in steps.split(';') {
    step = script.parse_step(script.words(line)) catch _ { panic("not a step") }
    _ = stage.play(step)
  }

  stage
}

fn refusal(steps: Str) -> Refusal? {
  _ = after(steps) catch reason { return reason }
  none
}

const has_slot = "tap 4 3; timer 4 2; lose 2; deliver 1"  // Message 3 tells the phone of it.
const has_token = "tap 4 3; timer 4 2; lose 2; deliver 1; deliver 3"
const handed_over = "tap 4 3; timer 4 2; flush"
const cleared = "tap 4 3; timer 4 2; flush; goodbye 4; flush"

test refusal {
  "tap 2 1"                                 => :wrong_tier(2, :phone)
  "goodbye 2"                               => :wrong_tier(2, :phone)
  "leave 0"                                 => :wrong_tier(0, :phone)
  "timer 4 0"                               => :wrong_tier(0, :edge)
  "timer 4 4"                               => :wrong_tier(4, :edge)
  "timer 2 3"                               => :wrong_tier(3, :root)
  "timer 0 1"                               => :root_with_server(0)
  "timer 2"                                 => :no_server(2)
  "timer 4"                                 => :no_server(4)
  "crash 0; timer 0"                        => :is_down(0)
  "crash 2; timer 4 2"                      => none
  "timer 4 2; leave 4; repeat 1; deliver 2" => none
  "crash 4; show 4; leave 5; show 5"        => none
  "restart 0"                               => :not_crashed(0)
  "crash 0; restart 0; restart 0"           => :not_crashed(0)
  "leave 4; restart 4"                      => :not_crashed(4)
  "{handed_over}; leave 4"                  => :owes_goodbye(4)
  "{handed_over}; goodbye 4; leave 4"       => :owes_goodbye(4)
  "{cleared}; leave 4"                      => none
  "{cleared}; {handed_over}; leave 4"       => :owes_goodbye(4)
}

test "a step can't name a node that doesn't exist" {
  expect refusal(each("tap 6 1", "timer 6 2", "timer 4 6", "expire 6 4", "expire 2 6"))
    == :no_node(6)
  for verb in ["timer", "crash", "restart", "goodbye", "leave", "show"] {
    expect refusal("{verb} 6") == :no_node(6)
  }
}

test "a step can't name a message that has gone, or is yet to be sent" {
  packet = each(0, 1, 3)
  steps = "timer 4 2; {each("lose", "deliver")} 1; {each("deliver", "lose", "repeat")} {packet}"
  expect refusal(steps) == :not_on_wire(packet)
}

test "a phone that's down or has left can't act" {
  step = each("tap 4 1", "timer 4 2", "crash 4", "goodbye 4", "leave 4")
  expect refusal(step) is none and refusal("crash 4; restart 4; {step}") is none
  expect refusal("crash 4; {step}") == :is_down(4)
  expect refusal("leave 4; {step}") == :has_left(4)
}

test "a phone can't say goodbye or leave with taps or a token, even one that was taken" {
  step = each("goodbye 4", "leave 4")
  expect refusal("tap 4 1; {step}") == :holds_taps(4)
  expect refusal("{has_token}; {step}") == :has_token(4)
  expect refusal("{has_token}; deliver 4; {step}") == :has_token(4)
}

test "a goodbye waits for the phone's own offers, to whichever edge" {
  late = "tap 4 1; timer 4 {each(2, 3)}; timer 4 2; deliver 3; deliver 5; deliver 6; deliver 7"
  expect refusal("{late}; goodbye 4") == :offer_on_wire(4)
  expect refusal("{late}; goodbye 5") is none
  expect after("{late}; {each("lose", "deliver")} 1; goodbye 4; flush; leave 4").summary().slots
    == 0
}

test "an answer to an old goodbye doesn't let a phone leave a newer slot behind" {
  old_answer = "{handed_over}; goodbye 4; deliver 7"
  unfilled_slot = "tap 4 1; timer 4 2; deliver 9; lose 11"
  steps = "{old_answer}; {unfilled_slot}; timer 4 3; flush"
  expect after(steps).summary().slots == 1
  expect refusal("{steps}; leave 4") == :owes_goodbye(4)
  expect after("{steps}; goodbye 4; flush; leave 4").summary().slots == 0
}

test "only a running edge can expire a slot, and only one that it has for a phone" {
  unheard = "{has_slot}; lose 3"
  expect refusal("{unheard}; {each("show", "crash 4")}; expire 2 4") is none
  expect refusal("{unheard}; expire 0 4") == :wrong_tier(0, :edge)
  expect refusal("{unheard}; expire 4 2") == :wrong_tier(4, :edge)
  expect refusal("{unheard}; expire 2 3") == :wrong_tier(3, :phone)
  expect refusal("{unheard}; crash 2; expire 2 4") == :is_down(2)
  expect refusal("{unheard}; expire 3 4") == :no_slot(3, 4)
  expect refusal("{unheard}; expire 2 5") == :no_slot(2, 5)
  expect refusal("{cleared}; leave 4; expire 2 4") == :no_slot(2, 4)
}

test "a slot can't expire once it's filled, even if the token is lost or the phone is down" {
  meanwhile = each("show", "lose 4", "lose 4; crash 4", "tap 4 1; timer 4 3; lose 5")
  expect refusal("{has_token}; {meanwhile}; expire 2 4") == :slot_filled(2, 4)
}

test "a slot can't expire while any message on the wire could have the phone fill it" {
  meanwhile = each("show", "crash 4", "repeat 3; lose 3", "lose 3; timer 4 2; deliver 4")
  expect refusal("{has_slot}; {meanwhile}; expire 2 4") == :slot_on_wire(2, 4)
}

test "a slot that the phone would decline can expire, though it's on the wire" {
  // The phone has filled a slot at another edge.
  switched = "{has_slot}; timer 4 3; deliver 4; deliver 6"

  // Its token was taken and isn't confirmed yet, and a repeated offer has opened another slot.
  repeated = "tap 4 3; timer 4 2; repeat 1; deliver 1; deliver 4; deliver 5; deliver 3"

  summary = after("{each(switched, repeated)}; expire 2 4; flush").summary()
  expect summary.at_edges == 3 and summary.slots == 0 and summary.tokens == 0
}

test "an offer that was on the wire when its slot expired gets a new one" {
  summary = after("{has_slot}; lose 3; timer 4 2; expire 2 4; flush").summary()
  expect summary.at_edges == 3 and summary.slots == 0 and summary.tokens == 0
}

test "a phone still owes its goodbye to an edge whose slot has expired" {
  steps = "{has_slot}; lose 3; expire 2 4; timer 4 3; flush; goodbye 4; lose 10; flush"
  expect refusal("{steps}; leave 4") == :owes_goodbye(4)
  expect refusal("{steps}; goodbye 4; flush; leave 4") is none
}
