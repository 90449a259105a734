# taps

Counts the hearts that a livestream's viewers tap, exactly, without keeping an entry for every
viewer. Each phone counts its own taps and hands the count to an edge server, and the edges hand
theirs to a few permanent roots in the same way:

    sender                          server
      offers its taps    ------->     opens a numbered slot
      fills a token      <-------     slot
      token              ------->     adds the count, and forgets the slot
      forgets the token  <-------     taken

The command plays a stream on a simulated network that loses, repeats and reorders messages, while
nodes crash and switch servers. It prints a timeline, the totals and the leftover bookkeeping.

## Running it

    stet build                    # writes tmp/main
    tmp/main                      # 5,000 viewers, with some of every fault but vanishing
    tmp/main --loss 60 --repeat 60 --restart 5 --switch 20    # the total is still 100,000
    tmp/main --vanish 10          # phones that vanish strand taps, and leave slots behind
    tmp/main --linger 0           # phones that leave promptly strand nothing, but leave slots
    tmp/main --viewers 2 --taps 3 --edges 2 --roots 1 --ticks 10 --trace    # every message
    tmp/main --help

The same options and `--seed` give the same run. It exits with 2 for a bad option, and 3 if its
output can't be written. A million viewers take about 40 seconds and 400 MB.

## What's proved

These hold for any number of nodes, and any order of taps, losses, repeats, delays, restarts and
server switches:

- Every tap is in exactly one place: held by a node, or in a token that hasn't been taken. So the
  roots never count more taps than were made, and they count exactly those once every phone and
  edge has finished handing over.
- No node's displayed total ever falls, or exceeds the taps made so far.
- A token is forgotten only when its own server confirms its own slot, and by then that server has
  added its count.
- A server removes its entry for a sender when it takes the token or the slot is declined, and only
  an offer makes a new one.

The proofs assume that a node saves each change before it sends or displays anything that follows
from it, that ids aren't reused, and that messages aren't forged or altered. They don't cover a
step that panics, as one would if a count outgrew 64 bits.

## What's only tested

- That handovers do finish once the faults stop, and every server then displays the exact total.
- That a stream without faults leaves no slots or tokens.
- The simulated network, the timers, and the report, including its count of stranded taps.

## Where things are

| In src/ | |
|-|-|
| node.stet | The rules that one node follows. Start here. |
| cluster.stet | All the nodes and the wire between them, with the claims about the whole system |
| promises.stet, tally.stet | The definitions and lemmas behind those claims |
| network.stet, simulation.stet, event.stet | Time and chance: faults, viewers and timers |
| settings.stet, report.stet, narration.stet, main.stet | The command |

NOTES.md has the open questions, and the choices that SPEC.md leaves to the program.
