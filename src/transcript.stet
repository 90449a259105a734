// Takes a script a line at a time, plays it, and words what happens.
import ./narration { describe, describe_message, name }
import ./node { Node }
import ./script { Mistake }
import ./stage { Notice, Refusal, Stage, Summary }

// Why a script stopped.
pub data Stop { line_number: Int, reason: Text }

pub type Transcript {
  stage: Stage? = none,  // none until the first step
  lines_read: Int = 0,
}

pub fn Transcript.new() -> Transcript { Transcript {} }

// Returns what the line prints.
pub fn Transcript.play_line(edit self, line: Str) -> Text {
  @lines_read += 1
  words = script.words(line)
  if words.is_empty() { return "" }
  output = @play_step(words) catch Mistake(mistake) {
    fail Stop { line_number: @lines_read, reason: mistake.reason() }
  }

  "> {words.join(" ")}\n{output}"
}

// Returns what ends the output.
pub fn Transcript.finish(self) -> Text {
  stage = @stage else fail Stop { line_number: @lines_read + 1, reason: Mistake.no_cast.reason() }
  "{describe_summary(stage.summary())}\n"
}

fn Transcript.play_step(edit self, words: [Str]) -> Text {
  edit stage = @stage else {
    @stage = Stage(script.parse_cast(words))
    return ""
  }

  step = script.parse_step(words)
  notices = stage.play(step) catch refusal {
    fail Stop { line_number: @lines_read, reason: explain(refusal, stage.cluster.nodes) }
  }

  var output = ""
  for notice in notices {
    output.add("{describe_notice(notice, stage.cluster.nodes)}\n")
  }

  output
}

fn describe_notice(notice: Notice, nodes: [Node]) -> Text {
  match notice {
    :sent(packet, message) => "#{packet} {describe_message(message, nodes)}"
    :dropped(packet, message) => "#{packet} {describe(:missed(message), nodes)}"
    :node(id) => "{name(id, nodes)}: {describe_node(nodes[id])}"
    :summary(summary) => describe_summary(summary)
  }
}

fn describe_node(node: Node) -> Text {
  "holds {node.held}, shows {node.shown}, slots {node.slots.size}, tokens {node.tokens.size}"
}

fn describe_summary(summary: Summary) -> Text {
  "made {summary.made}, on phones {summary.on_phones}, at edges {summary.at_edges}, "
    + "counted {summary.counted}, slots {summary.slots}, tokens {summary.tokens}, "
    + "on the wire {summary.on_wire}"
}

fn explain(refusal: Refusal, nodes: [Node]) -> Text {
  match refusal {
    :no_node(node) => "there's no node {node}"
    :wrong_tier(id, expected) => "{name(id, nodes)} isn't one of the {expected.name}s"
    :root_with_server(id) => "{name(id, nodes)} has no server, so its step is `timer {id}`"
    :no_server(id) => "{name(id, nodes)} isn't a root, so its timer must name a server"
    :not_on_wire(packet) => "message {packet} isn't on the wire"
    :is_down(id) => "{name(id, nodes)} is down"
    :has_left(id) => "{name(id, nodes)} has left"
    :not_crashed(id) => "{name(id, nodes)} isn't crashed"
    :holds_taps(id) => "{name(id, nodes)} still holds taps"
    :has_token(id) => "{name(id, nodes)} still has a token"
    :offer_on_wire(id) => "{name(id, nodes)} still has an offer on the wire"
    :owes_goodbye(id) => {
      edges = nodes[id].edges_used.keys().sorted().map(edge => name(edge, nodes))
      "{name(id, nodes)} needs an answer to its goodbye from {edges.join(", ")}"
    }
    :no_slot(edge, phone) => "{name(edge, nodes)} has no slot open for {name(phone, nodes)}"
    :slot_filled(edge, phone) =>
      "{name(phone, nodes)} has a token for its slot at {name(edge, nodes)}, so taps would be lost"
    :slot_on_wire(edge, phone) =>
      "{name(phone, nodes)} may yet hear of its slot at {name(edge, nodes)} and fill it, "
        + "so taps would be lost"
  }
}
