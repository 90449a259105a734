# taps

During a livestream, thousands of viewers tap a heart and then leave. This program shows how to
count those taps exactly, on a network that can't be trusted, without keeping an entry for every
viewer.

It's a simulator. It plays a stream in which messages are lost, repeated and delayed, while phones
and servers crash, and it reports what was counted and what bookkeeping was left over. It can also
play a failure that you choose, a step at a time, from a script.

## How taps are counted

There are three tiers of *nodes*. Each viewer's *phone* counts its own taps, and hands the count to
an *edge* server. The edges hand theirs to a few permanent *roots*. Both handovers work in the same
way. The server opens a numbered *slot*, and the sender moves its taps into a *token* that fits only
that slot:

    sender                          server
      offers its taps    ------->     opens a numbered slot
      fills a token      <-------     slot
      token              ------->     adds the count, and forgets the slot
      forgets the token  <-------     taken

The sender tries again each time its timer fires, until it's answered. A token that comes twice
finds its slot gone, so it isn't counted again.

Each sender also numbers its own handovers. It begins in *round* 0, and starts the next round each
time it fills a token. An offer carries its round, and so does the slot that it opens. That lets the
sender recognize a slot that an old offer opened, and *decline* it by telling the server that it
will never fill it.

A phone may never hear of such a slot. So it saves which edges it has made offers to, and says
goodbye to each before it goes:

    goodbye              ------->     forgets any slot that's left
    forgets the edge     <-------     no slot is left

It first waits until none of its offers can still arrive. **Clearing slots relies on no message or
repeat taking more than ten times `--delay`.** Counts, displays and the forgetting of tokens don't.

Every node displays a total. The roots tell each other their counts, and each other node asks its
server for the total.

## Running a stream

Build the program, which writes tmp/main, and then play a small stream:

    stet build
    tmp/main --viewers 30 --taps 8 --edges 3 --roots 2 --ticks 120 --linger 5 --vanish 30

Time passes in *ticks*. Here 30 viewers arrive during the first 120 ticks, and each taps 8 times.
Each phone has a 30% chance to *vanish*, which is to go offline for good right after its last tap.
The others finish handing over, stay at least 5 more ticks, and leave. The other faults are at their
usual rates. Chance comes from a seed, so this is called a *seeded run*, and it always prints:

    tick  watching  made  counted  root shows  edge shows  phone shows  slots  tokens
      16         4    13        0           0           3            5      0       1
      32         6    42        0           0          28           23      4       3
      48        10    54       39          39          35           29      2       2
      64        14    93       48          45          52           49      4       3
      80        16   134       91          91          91           96      6       5
      96        17   177       99          99         109          108      8       4
     112        19   196      147         147         133          133      6       4
     128        16   224      169         169         171          171      6       4
     144         7   240      195         195         192          185      4       3
     160         5   240      217         217         208          201      1       1
     176         4   240      217         217         217          217      1       1
     192         0   240      217         217         217          217      1       1

    Totals
      taps made                                    240
      counted at the roots                         217
      stranded on vanished phones                   23

    Displays
      root 0                                       217
      root 1                                       217

    Leftover bookkeeping
      slots at edges                                 1
      most slots at edges at once                    7
      slots at roots                                 0
      tokens at edges                                0
      tokens on vanished phones                      1

    Traffic and faults
      messages delivered                         1,251
      messages lost                                119
      messages repeated                            108
      messages to or from offline nodes            106
      crashes                                       15
      server switches                               45
      phones that vanished                           4

### Reading the report

The table is a timeline of the stream, and its last row is the end of the run.

- "Watching" is how many viewers are there at that tick.
- "Made" is how many taps have really been made, and "counted" is how many have reached a root.
- Each "shows" column is the highest total that any node of that tier displays, including phones
  that have gone. In mid-stream, displays needn't agree, and can lag behind "counted". An edge's or
  a phone's can also be ahead of it, as at tick 32, since it includes taps that are still on their
  way to a root.
- "Slots" and "tokens" are how many all the nodes keep, again including phones that have gone.

Four sections follow it.

- **Totals** says where the taps ended up. A vanished phone's taps are *stranded* if they reached no
  edge, and those are never counted. Here 217 counted and 23 stranded make up all 240.
- **Displays** gives the total that each root shows at the end.
- **Leftover bookkeeping** is what the nodes still keep. Only vanished phones leave anything. A
  token on one isn't always stranded, since an edge may have taken its count already. "Most slots at
  edges at once" is the most that were open at the end of any tick.
- **Traffic and faults** counts the messages, and all that went wrong.

### Other streams

    tmp/main                      # 5,000 viewers, with some of every fault but vanishing
    tmp/main --loss 60 --repeat 60 --restart 5 --switch 20    # the total is still 100,000
    tmp/main --vanish 10          # phones that vanish strand taps, and leave slots behind
    tmp/main --linger 0           # phones that leave promptly strand nothing, and leave no slots
    tmp/main --viewers 2 --taps 3 --edges 2 --roots 1 --ticks 10 --trace    # every message
    tmp/main --help               # every option

The same options and `--seed` give the same run. It exits with 2 for a bad option, 141 if its
reader goes away, and 3 if its output can't be written for another reason.

A run may have at most 1000000 `--viewers`, 10000 `--edges` and 100 `--roots`, and more is a bad
option. A million viewers take about a minute and 500 MB. Each root talks to every other, so time
and memory grow at least with the square of `--roots`.

## Playing a script

`--script FILE` has the same nodes play the steps that you write down, without chance or clock.
Nodes are numbered from 0: the roots, then the edges, then the phones. A message that has been sent
stays *on the wire* until a step delivers or loses it. Save this as story.txt, and run
`tmp/main --script story.txt`:

    # The confirmation is lost, the phone switches, and its old token comes again.
    roots 1 edges 2 phones 1
    tap 3 3
    timer 3 1
    deliver 1
    deliver 3
    deliver 4
    lose 5     # the confirmation
    timer 3 2  # the switch
    flush
    show 1

Each step is echoed, followed by the messages that it puts on the wire, numbered from 1. A summary
ends the output. This one shows that edge 1 takes the three taps only once:

    > roots 1 edges 2 phones 1
    > tap 3 3
    > timer 3 1
    #1 phone 3 -> edge 1: offer in round 0
    #2 phone 3 -> edge 1: what's the total?
    > deliver 1
    #3 edge 1 -> phone 3: slot 0 is open for round 0
    > deliver 3
    #4 phone 3 -> edge 1: token of 3 for slot 0
    > deliver 4
    #5 edge 1 -> phone 3: slot 0 was taken
    > lose 5
    > timer 3 2
    #6 phone 3 -> edge 1: token of 3 for slot 0
    #7 phone 3 -> edge 2: what's the total?
    > flush
    #8 edge 1 -> phone 3: the total is 3
    #9 edge 1 -> phone 3: slot 0 was taken
    #10 edge 2 -> phone 3: the total is 0
    > show 1
    edge 1: holds 3, shows 3, slots 0, tokens 0
    made 3, on phones 0, at edges 3, counted 0, slots 0, tokens 0, on the wire 0

To read standard input, write `-` for the file. Any other option beside `--script` exits with 2, as
does a file that can't be read.

Each line is one step, in words separated by spaces or tabs. Blank lines, and anything from `#`
onward, are skipped.

| Step | What happens |
|-|-|
| `roots R edges E phones P` | The first step, and no other. Each is from 1 to 1000, and all begin running. |
| `tap P N` | Phone P taps N times, from 1 to 1000000. |
| `timer A B` | Phone or edge A sends its tokens, and then any offer and "what's the total?" to its server B. Naming another server is a switch. |
| `timer R` | Root R sends its open slots, then its count to each other root. |
| `deliver M` | Message M arrives, and any reply goes on the wire. If its receiver is down or has left, it's dropped. |
| `lose M` | Message M is lost. |
| `repeat M` | A copy of M goes on the wire. |
| `flush` | Delivers the lowest-numbered message until the wire is empty. |
| `crash A` | A goes down. What it sent stays on the wire. A phone that never restarts has vanished. |
| `restart A` | A comes back with what it had saved. |
| `goodbye P` | P says goodbye to each edge that it owes one. |
| `leave P` | P leaves for good. |
| `expire E P` | Edge E's slot for phone P times out, and E forgets it. No message is sent, and P may be down. P still owes E its goodbye, and another offer gets a new slot. |
| `show A` | Prints any node, even one that's down or gone. "Holds" leaves out tokens. |
| `show` | Prints the summary. A token's taps are its sender's until its server takes them. |

Several tokens, slots, counts or goodbyes go in rising order of receiver. A dropped message is
printed again with ` (offline)`.

A step is refused if:

- it's unknown or malformed, or the first step is missing
- it names a node that doesn't exist or is of the wrong tier, or a message that isn't on the wire
- it's a `tap`, `timer`, `crash`, `goodbye` or `leave` by a node that's down or has left, or a
  `restart` of one that isn't crashed
- it's a `goodbye` while the phone holds taps or a token, or has an offer on the wire. That stands
  in for the phone's wait.
- it's a `leave` while the phone holds taps or a token, or an edge that it made an offer to has yet
  to answer its goodbye
- it's an `expire` while the edge is down, or has no slot open for the phone
- it's an `expire` that could lose taps: the phone has a token for that slot, or a message on the
  wire would have it fill the slot. The edge would take that token for a repeat, and confirm it
  without counting it. This goes for a phone that's down too, since it may restart. A real edge
  couldn't make this check, so a timeout alone isn't safe.

The script then stops with exit 2, and standard error says why, as in `taps: line 7: phone 3 is
down`. Earlier output stays, and no summary follows. Exit codes 3 and 141 cover scripts too.

A thousand nodes in each tier, with a million messages on the wire, take about a second and 90 MB.
The messages on the wire don't slow an `expire` or a `goodbye`.

## Limits

- `expire` may never lose taps, and an edge keeps no record of what expired. So a slot can't expire
  while its phone has a token for it, or a message on the wire would have the phone fill it. If the
  phone has vanished with that token, and no copy is left on the wire, the slot stays for good.
- A vanished phone's slots stay in a seeded run, since its token may only be late. Only a script can
  expire one.
- A token waits for its own server, even one that never restarts.
- A phone can't leave until every edge that it made an offer to has answered its goodbye, even if
  its taps are all counted and that edge stays down.

## What's proved

SPEC.md's promises are proved for any number of nodes, and any order of taps, losses, repeats,
delays, restarts, server switches and the expiries that a script allows.

1. **Every tap is counted at most once, and exactly once when its handover completes.** Each tap is
   in exactly one place: held by a node, or in a token that hasn't been taken. So the roots never
   count more taps than were made, and they count exactly those once every phone and edge has
   finished handing over.
2. **A displayed total never falls, or exceeds the taps really made.** That goes for every node.
3. **A token is forgotten only after evidence that its count was taken.** Its own server has to
   confirm its own slot, and by then that server has added its count.
4. **No server keeps an entry for a viewer who has left without vanishing.** All that a server keeps
   about a sender is one slot, and no edge has a slot for a phone that has left, then or later. This
   promise has two conditions: that no phone says goodbye *too early*, while an offer of its own
   is on the wire, and that none is tapped once it has left. Both are proved for a script, and only
   tested for a seeded run.

The rest of this section gives the finer points, and where the proofs stop.

### What a node keeps

- A server removes a slot when it takes the token, the slot is declined or expires, or a goodbye of
  a later round comes. Only an offer makes a new one.
- A node only changes by its own tap, the expiry of its own slot or a message that reaches it,
  except that a phone notes where its offers go. Neither a tap nor a total touches its slots, its
  tokens or its round.
- A restarted node keeps its taps, slots, tokens and display, and the goodbyes that it owes.
- A phone's display rises at once with its own taps, and any display catches up with each total that
  its node hears. A root shows exactly its own count plus the highest count that has reached it from
  each other root, however often it has restarted.

### What a node sends

- When a node's timer fires in a seeded run, it sends every token again, and a root every open slot.
  A phone or an edge also offers what it holds, unless that server has yet to confirm a token. A
  phone that has handed over, and is saying goodbye, says it to each edge that has yet to answer.
- An offer gets a slot. The sender fills a slot of its own round with all that it holds, and
  declines any other, unless it still has that slot's token to send again. So its first answer to
  any slot lets the server close it. Every token and goodbye is confirmed, and each of these replies
  goes on the wire.
- A phone is sent nothing but answers, one at most for each of its messages that's delivered.
- A handover can always finish once its messages get through. From any state, three undisturbed
  exchanges give a root an edge's taps, and four give an edge a phone's, by the phone's retries
  alone. Taps that are already in a token for another server don't move: they wait for that server,
  even if it never comes back.
- Those exchanges leave no token between the two, and no slot at the root. They leave no slot at the
  edge either, unless the phone still has a token for another edge, or a goodbye was too early.

### In a seeded run

- The stranded taps are exactly those that were made and reached no edge.
- A run only ends when the taps made are those counted plus those stranded, every server displays
  the count, no slot or token is left between an edge and a root, and the wire is empty.
- No row of the timeline has a count or a display above its taps made.

### In a script

A script drives the same nodes and wire, so it can't break the rules about them. These hold too,
whatever its steps.

- In every summary, the taps made equal those on phones, at edges and counted, together. Each of the
  three is exactly the taps that have reached that tier and gone no further.
- No phone says goodbye too early. One that has left has no taps or tokens, never comes back, and
  has no slot at any edge, then or later.
- A node that has left never changes, and nor does one that's down until it restarts.
- An `expire` that isn't refused removes that one slot and loses no tap. Every other slot, all else
  that the nodes keep and the wire stay as they were.
- Only delivering a message can open a slot, so one that has expired stays gone when its edge
  crashes and restarts.
- A refused step changes no node and no message, and a `flush` that ends leaves the wire empty.

### Where the proofs stop

- They assume that a node saves each change before it sends or displays anything that follows from
  it, that ids aren't reused, and that messages aren't forged or altered. No disk is simulated.
- They don't show that a real timeout is safe. `expire` loses no tap only because each one is first
  checked against the phone and the wire, which a real edge can't see.
- They don't cover a step that panics, as one would if a count outgrew 64 bits. Overflows, indexes
  and the ids that are passed to the cluster are checked at run time.
- They say what a timer or a delivery does, but not that the simulation ever makes one happen.
- They cover the figures above, but not the text that they're printed in.

## What's only tested

- A run does end once the faults stop, and nodes keep asking for totals until then.
- Only phones that vanished strand taps, or leave slots or tokens at the end of a run.
- In a seeded run, a phone's wait outlasts all of its offers, and it isn't tapped once it has left.
  The fourth promise needs both, so whole runs are also checked for a leftover slot at every tick.
- A phone stays at least `--linger` ticks after its last token is confirmed. Without losses or
  crashes, it stays no longer than that or twenty times `--delay`, whichever is more.
- What a node puts on the wire is sent, unless it crashes or vanishes in that tick.
- The printed report is right. Each number is read back by its heading or its name, and compared
  with a separate record of the run, in mid-stream as well as at the end. No printed total may fall,
  or exceed the taps made.
- The simulation restarts the nodes that crash, and they lose their unsent messages, their timers
  and their choice of server.
- Tests also cover the network's delays and fault rates, when timers fire, how viewers come and go,
  the trace, the help, which options are refused and the exit codes.
- A script is read, played, refused and printed as described above, and `flush` ends. Random scripts
  are compared with a plain model, line by line.
- An `expire` is only refused for the sake of taps when they really could be lost. The model tries
  each one on copies of the nodes.
- A busy wire doesn't slow an `expire` or a `goodbye`.

## Where things are

| In src/ | |
|-|-|
| node.stet | The rules that one node follows. Start here. |
| cluster.stet | All the nodes and the wire between them, with the claims about the whole system |
| promises.stet, tally.stet, clearing.stet | The definitions and lemmas behind those claims: what a message promises, where the taps are, and why a phone leaves no slot |
| delivery.stet | The proof that delivering a message keeps those claims |
| totals.stet | How many taps are counted, at edges and on phones |
| census.stet | Counts of the offers and slots on the wire, for a script's `goodbye` and `expire` |
| progress.stet | The proof that a handover can always finish. The command doesn't run it. |
| network.stet, simulation.stet, event.stet | Time and chance: faults, viewers and timers |
| script.stet, stage.stet, transcript.stet | Scripts: reading their steps, playing them and wording what happens |
| options.stet, settings.stet | The command line, and the settings of a seeded run |
| main.stet, report.stet, narration.stet | The command, its report and its trace |

A module's tests are beside it. Three files test the whole command, by the helpers in command.tests:
main.tests for seeded runs, transcript.tests for scripts, and options.tests for options and help.
The spec functions, model.tests, `Audit` in cluster.tests and `Witness` in report.tests check the
code independently, so keep them apart from it. The scripts in test/ try the built program at its
largest sizes.

To check a change, run `stet prove --thorough` and then `stet test --thorough --scripts`.

NOTES.md has the rules that must always hold, and the choices that SPEC.md leaves to the program.
