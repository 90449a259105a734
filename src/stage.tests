import ./script

// Plays steps that are separated by semicolons, on roots 0 and 1, edges 2 and 3, and phones 4
// and 5.
fn after(steps: Str) -> Stage {
  var stage = Stage(Cast { roots: 2, edges: 2, phones: 2 })
  for line in steps.split(';') {
    step = script.parse_step(script.words(line)) catch _ { panic("not a step") }
    _ = stage.play(step)
  }

  stage
}

fn refusal(steps: Str) -> Refusal? {
  _ = after(steps) catch reason { return reason }
  none
}

const has_token = "tap 4 3; timer 4 2; lose 2; deliver 1; deliver 3"
const handed_over = "tap 4 3; timer 4 2; flush"
const cleared = "tap 4 3; timer 4 2; flush; goodbye 4; flush"

test refusal {
  "tap 2 1"                                 => :wrong_tier(2, :phone)
  "goodbye 2"                               => :wrong_tier(2, :phone)
  "leave 0"                                 => :wrong_tier(0, :phone)
  "timer 4 0"                               => :wrong_tier(0, :edge)
  "timer 4 4"                               => :wrong_tier(4, :edge)
  "timer 2 3"                               => :wrong_tier(3, :root)
  "timer 0 1"                               => :root_with_server(0)
  "timer 2"                                 => :no_server(2)
  "timer 4"                                 => :no_server(4)
  "crash 0; timer 0"                        => :is_down(0)
  "crash 2; timer 4 2"                      => none
  "timer 4 2; leave 4; repeat 1; deliver 2" => none
  "crash 4; show 4; leave 5; show 5"        => none
  "restart 0"                               => :not_crashed(0)
  "crash 0; restart 0; restart 0"           => :not_crashed(0)
  "leave 4; restart 4"                      => :not_crashed(4)
  "{handed_over}; leave 4"                  => :owes_goodbye(4)
  "{handed_over}; goodbye 4; leave 4"       => :owes_goodbye(4)
  "{cleared}; leave 4"                      => none
  "{cleared}; {handed_over}; leave 4"       => :owes_goodbye(4)
}

test "a step can't name a node that doesn't exist" {
  expect refusal(each("tap 6 1", "timer 6 2", "timer 4 6")) == :no_node(6)
  for verb in ["timer", "crash", "restart", "goodbye", "leave", "show"] {
    expect refusal("{verb} 6") == :no_node(6)
  }
}

test "a step can't name a message that has gone, or is yet to be sent" {
  packet = each(0, 1, 3)
  steps = "timer 4 2; {each("lose", "deliver")} 1; {each("deliver", "lose", "repeat")} {packet}"
  expect refusal(steps) == :not_on_wire(packet)
}

test "a phone that's down or has left can't act" {
  step = each("tap 4 1", "timer 4 2", "crash 4", "goodbye 4", "leave 4")
  expect refusal(step) is none and refusal("crash 4; restart 4; {step}") is none
  expect refusal("crash 4; {step}") == :is_down(4)
  expect refusal("leave 4; {step}") == :has_left(4)
}

test "a phone can't say goodbye or leave with taps or a token, even one that was taken" {
  step = each("goodbye 4", "leave 4")
  expect refusal("tap 4 1; {step}") == :holds_taps(4)
  expect refusal("{has_token}; {step}") == :has_token(4)
  expect refusal("{has_token}; deliver 4; {step}") == :has_token(4)
}

test "a goodbye waits for the phone's own offers, to whichever edge" {
  late = "tap 4 1; timer 4 {each(2, 3)}; timer 4 2; deliver 3; deliver 5; deliver 6; deliver 7"
  expect refusal("{late}; goodbye 4") == :offer_on_wire(4)
  expect refusal("{late}; goodbye 5") is none
  expect after("{late}; {each("lose", "deliver")} 1; goodbye 4; flush; leave 4").summary().slots
    == 0
}

test "an answer to an old goodbye doesn't let a phone leave a newer slot behind" {
  old_answer = "{handed_over}; goodbye 4; deliver 7"
  unfilled_slot = "tap 4 1; timer 4 2; deliver 9; lose 11"
  steps = "{old_answer}; {unfilled_slot}; timer 4 3; flush"
  expect after(steps).summary().slots == 1
  expect refusal("{steps}; leave 4") == :owes_goodbye(4)
  expect after("{steps}; goodbye 4; flush; leave 4").summary().slots == 0
}
