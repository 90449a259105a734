# taps

Counts the hearts that a livestream's viewers tap, exactly, without keeping an entry for every
viewer. Each phone counts its own taps and hands the count to an edge server, and the edges hand
theirs to a few permanent roots in the same way:

    sender                          server
      offers its taps    ------->     opens a numbered slot
      fills a token      <-------     slot
      token              ------->     adds the count, and forgets the slot
      forgets the token  <-------     taken

A late offer, or one to an edge that the phone then left, opens a slot that's never filled. So a
phone saves which edges it has made offers to, and says goodbye to each before it goes:

    goodbye              ------->     forgets any slot that's left
    forgets the edge     <-------     no slot is left

It first waits until none of its offers can still arrive. **Clearing slots relies on no message or
repeat taking more than ten times `--delay`.** Counts, displays and the forgetting of tokens don't.

The command plays a stream on a simulated network that loses, repeats and reorders messages, while
nodes crash and switch servers. It prints a timeline, the totals and the leftover bookkeeping. It
can also play a failure that you choose, from a script.

## Running it

    stet build                    # writes tmp/main
    tmp/main                      # 5,000 viewers, with some of every fault but vanishing
    tmp/main --loss 60 --repeat 60 --restart 5 --switch 20    # the total is still 100,000
    tmp/main --vanish 10          # phones that vanish strand taps, and leave slots behind
    tmp/main --linger 0           # phones that leave promptly strand nothing, and leave no slots
    tmp/main --viewers 2 --taps 3 --edges 2 --roots 1 --ticks 10 --trace    # every message
    tmp/main --script story.txt
    tmp/main --help

The same options and `--seed` give the same run. It exits with 2 for a bad option, 141 if its
reader goes away, and 3 if its output can't be written for another reason.

A run may have at most 1000000 `--viewers`, 10000 `--edges` and 100 `--roots`, and more is a bad
option. A million viewers take about a minute and 500 MB. Each root talks to every other, so time
and memory grow at least with the square of `--roots`.

## Playing a script

`--script FILE` has the same nodes play the steps that you write down, without chance or clock. `-`
is standard input. Any other option beside it exits with 2, as does a file that can't be read.

Each line is one step, in words separated by spaces or tabs. Blank lines, and anything from `#`
onward, are skipped. Nodes are numbered from 0: the roots, then the edges, then the phones.

| Step | What happens |
|-|-|
| `roots R edges E phones P` | The first step, and no other. Each is from 1 to 1000, and all begin running. |
| `tap P N` | Phone P taps N times, from 1 to 1000000. |
| `timer A B` | Phone or edge A sends its tokens, and then any offer and "what's the total?" to its server B. Naming another server is a switch. |
| `timer R` | Root R sends its open slots, then its count to each other root. |
| `deliver M` | Message M arrives, and any reply goes on the wire. If its receiver is down or has left, it's dropped. |
| `lose M` | Message M is lost. |
| `repeat M` | A copy of M goes on the wire. |
| `flush` | Delivers the lowest-numbered message until the wire is empty. |
| `crash A` | A goes down. What it sent stays on the wire. A phone that never restarts has vanished. |
| `restart A` | A comes back with what it had saved. |
| `goodbye P` | P says goodbye to each edge that it owes one. |
| `leave P` | P leaves for good. |
| `expire E P` | Edge E's slot for phone P times out, and E forgets it. No message is sent, and P may be down. P still owes E its goodbye, and another offer gets a new slot. |
| `show A` | Prints any node, even one that's down or gone. "Holds" leaves out tokens. |
| `show` | Prints the summary. A token's taps are its sender's until its server takes them. |

Each step is echoed, followed by the messages that it puts on the wire, numbered from 1. Several
tokens, slots, counts or goodbyes go in rising order of receiver. A dropped message is printed again
with ` (offline)`, and the summary ends the output. So this script:

    # The confirmation is lost, the phone switches, and its old token comes again.
    roots 1 edges 2 phones 1
    tap 3 3
    timer 3 1
    deliver 1
    deliver 3
    deliver 4
    lose 5     # the confirmation
    timer 3 2  # the switch
    flush
    show 1

shows that edge 1 takes the three taps only once:

    > roots 1 edges 2 phones 1
    > tap 3 3
    > timer 3 1
    #1 phone 3 -> edge 1: offer in round 0
    #2 phone 3 -> edge 1: what's the total?
    > deliver 1
    #3 edge 1 -> phone 3: slot 0 is open for round 0
    > deliver 3
    #4 phone 3 -> edge 1: token of 3 for slot 0
    > deliver 4
    #5 edge 1 -> phone 3: slot 0 was taken
    > lose 5
    > timer 3 2
    #6 phone 3 -> edge 1: token of 3 for slot 0
    #7 phone 3 -> edge 2: what's the total?
    > flush
    #8 edge 1 -> phone 3: the total is 3
    #9 edge 1 -> phone 3: slot 0 was taken
    #10 edge 2 -> phone 3: the total is 0
    > show 1
    edge 1: holds 3, shows 3, slots 0, tokens 0
    made 3, on phones 0, at edges 3, counted 0, slots 0, tokens 0, on the wire 0

A step is refused if:

- it's unknown or malformed, or the first step is missing
- it names a node that doesn't exist or is of the wrong tier, or a message that isn't on the wire
- it's a `tap`, `timer`, `crash`, `goodbye` or `leave` by a node that's down or has left, or a
  `restart` of one that isn't crashed
- it's a `goodbye` while the phone holds taps or a token, or has an offer on the wire. That stands in
  for the phone's wait.
- it's a `leave` while the phone holds taps or a token, or an edge that it made an offer to has yet
  to answer its goodbye
- it's an `expire` while the edge is down, or has no slot open for the phone
- it's an `expire` that could lose taps: the phone has a token for that slot, or a message on the
  wire would have it fill the slot. The edge would take that token for a repeat, and confirm it
  without counting it. This goes for a phone that's down too, since it may restart. A real edge
  couldn't make this check, so a timeout alone isn't safe.

The script then stops with exit 2, and standard error says why, as in `taps: line 7: phone 3 is
down`. Earlier output stays, and no summary follows. Exit codes 3 and 141 cover scripts too.

A thousand nodes in each tier, with a million messages on the wire, take about a second and 90 MB.
The messages on the wire don't slow an `expire` or a `goodbye`.

## Limits

- `expire` may never lose taps, and an edge keeps no record of what expired. So a slot can't expire
  while its phone has a token for it, or a message on the wire would have the phone fill it. If the
  phone has vanished with that token, and no copy is left on the wire, the slot stays for good.
- A vanished phone's slots stay in a seeded run, since its token may only be late. Only a script can
  expire one.
- A token waits for its own server, even one that never restarts.
- A phone can't leave until every edge that it made an offer to has answered its goodbye, even if
  its taps are all counted and that edge stays down.

## What's proved

A sender starts a new *round* each time it fills a token. It *declines* a slot by telling the server
that it will never fill it.

These hold for any number of nodes, and any order of taps, losses, repeats, delays, restarts, server
switches and the expiries that a script allows:

- Every tap is in exactly one place: held by a node, or in a token that hasn't been taken. So the
  roots never count more taps than were made, and they count exactly those once every phone and
  edge has finished handing over.
- No node's displayed total ever falls, or exceeds the taps made so far.
- A root shows exactly its own count plus the highest count that has reached it from each other
  root, however often it has restarted.
- A token is forgotten only when its own server confirms its own slot, and by then that server has
  added its count.
- All that a server keeps about a sender is one slot. It removes that when it takes the token, the
  slot is declined or expires, or a goodbye of a later round comes, and only an offer makes a new
  one.
- A phone is sent nothing but answers, one at most for each of its messages that's delivered.
- A node only changes by its own tap, the expiry of its own slot or a message that reaches it,
  except that a phone notes where its offers go. Neither a tap nor a total touches its slots, its
  tokens or its round.

This holds as long as no phone says goodbye *too early*, while an offer of its own is on the wire:

- No edge has a slot for a phone that has left without vanishing, then or later, so long as that
  phone isn't tapped again.

These say what nodes must do, whatever has happened before:

- When a node's timer fires in a seeded run, it sends every token again, and a root every open slot.
  A phone or an edge also offers what it holds, unless that server has yet to confirm a token. A
  phone that has handed over, and is saying goodbye, says it to each edge that has yet to answer.
- An offer gets a slot. The sender fills a slot of its own round with all that it holds, and
  declines any other, unless it still has that slot's token to send again. So its first answer to
  any slot lets the server close it. Every token and goodbye is confirmed, and each of these replies
  goes on the wire.
- A handover can always finish once its messages get through. From any state, three undisturbed
  exchanges give a root an edge's taps, and four give an edge a phone's, by the phone's retries
  alone. Taps that are already in a token for another server don't move: they wait for that server,
  even if it never comes back.
- Those exchanges leave no token between the two, and no slot at the root. They leave no slot at the
  edge either, unless the phone still has a token for another edge, or a goodbye was too early.
- A display rises with the phone's own taps, and catches up with each total that its node hears.
- A restarted node keeps its taps, slots, tokens and display, and the goodbyes that it owes. A root
  also keeps what it heard of the other roots' counts.

Of the figures that a seeded run works out:

- The stranded taps are exactly those that were made and reached no edge.
- A run only ends when the taps made are those counted plus those stranded, every server displays
  the count, no slot or token is left between an edge and a root, and the wire is empty.
- No row of the timeline has a count or a display above its taps made.

A script drives the same nodes and wire, so it can't break the rules about them. And whatever its
steps:

- In every summary, the taps made equal those on phones, at edges and counted, together. Each of the
  three is exactly the taps that have reached that tier and gone no further.
- No phone says goodbye too early. One that has left has no taps or tokens, never comes back, and has
  no slot at any edge, then or later.
- A node that has left never changes, and nor does one that's down until it restarts.
- An `expire` that isn't refused removes that one slot and loses no tap. Every other slot, all else
  that the nodes keep and the wire stay as they were.
- Only delivering a message can open a slot, so one that has expired stays gone when its edge
  crashes and restarts.
- A refused step changes no node and no message, and a `flush` that ends leaves the wire empty.

### Where the proofs stop

- They assume that a node saves each change before it sends or displays anything that follows from
  it, that ids aren't reused, and that messages aren't forged or altered. No disk is simulated.
- They don't show that a real timeout is safe. `expire` loses no tap only because each one is first
  checked against the phone and the wire, which a real edge can't see.
- They don't cover a step that panics, as one would if a count outgrew 64 bits. Overflows, indexes
  and the ids that are passed to the cluster are checked at run time.
- They say what a timer or a delivery does, but not that the simulation ever makes one happen.
- They cover the figures above, but not the text that they're printed in.

## What's only tested

- That a run does end once the faults stop, and that nodes keep asking for totals until then.
- That only phones that vanished strand taps, and that a stream without faults leaves no slots or
  tokens.
- That a phone's wait outlasts all of its offers, and that it isn't tapped once it has left. The
  proof that it leaves no slot needs both, so whole runs are also checked for such a slot at every
  tick.
- That a phone stays at least `--linger` ticks, and without losses or crashes no longer than that or
  twenty times `--delay`, whichever is more.
- That what a node puts on the wire is sent, unless it crashes or vanishes in that tick.
- The printed report. Each number is read back by its heading or its name, and compared with a
  separate record of the run, in mid-stream as well as at the end. No printed total may fall, or
  exceed the taps made.
- That the simulation restarts the nodes that crash, and that they lose their unsent messages,
  their timers and their choice of server.
- The network's delays and fault rates, the timers, how viewers come and go, the trace, the help,
  which options are refused and the exit codes.
- How a script is read, which steps are refused, that each of the others does what its row says, the
  order of its messages, that `flush` ends, and all that's printed. Random scripts are compared with
  a plain model, line by line.
- That an `expire` is only refused for the sake of taps when they really could be lost. The model
  tries each one on copies of the nodes.
- That a busy wire doesn't slow an `expire` or a `goodbye`.

## Where things are

| In src/ | |
|-|-|
| node.stet | The rules that one node follows. Start here. |
| cluster.stet | All the nodes and the wire between them, with the claims about the whole system |
| promises.stet, tally.stet | The definitions and lemmas behind those claims |
| clearing.stet | The same for the claim that a phone leaves no slot |
| census.stet | Counts of the offers and slots on the wire, for a script's `goodbye` and `expire` |
| progress.stet | The proof that a handover can always finish. The command doesn't run it. |
| network.stet, simulation.stet, event.stet | Time and chance: faults, viewers and timers |
| script.stet, stage.stet, transcript.stet | Scripts: reading their steps, playing them and wording what happens |
| settings.stet, report.stet, narration.stet, main.stet | The command |

NOTES.md has the rules that must always hold, and the choices that SPEC.md leaves to the program.
