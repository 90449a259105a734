# Notes

## Open questions
- **May a server ever drop a slot whose phone has gone?** Here it never does. A server can't tell a
  phone that has gone from one whose token is late, and dropping the slot would lose that token's
  taps. So a phone that vanishes in the middle of a handover can leave one slot at each edge that it
  used, and the command reports those. The alternative is to expire slots, and to tell a late phone
  that its token may not have been counted.
- **May a phone that has finished still leave a slot?** Here it can, if it goes before it has
  declined a slot that a stale offer opened. That's rare with the default options. But 5,000 viewers
  leave about 800 slots with `--delay 30`, and 4,900 with `--linger 0 --repeat 100`, which is close
  to the entry for every viewer that SPEC.md rules out. A linger of twenty times the delay makes
  them rare again. Ruling them out would take a goodbye to each edge that the phone used, and offers
  that expire.
- **Should an edge ever stop reminding a phone of a slot?** Here it does so every period for good,
  so that a phone that comes back can clear it. With leftover slots, that traffic grows with the
  square of the stream's length: `--vanish 100 --viewers 40000 --ticks 40000` sends 58 million
  messages to offline nodes, and delivers 1.5 million. The alternative is to remind less and less
  often, which needs a timer for each slot.
- **Do a phone's taps count if it vanishes before handing them over?** Here they don't. The command
  reports them as stranded. The phone's own screen did show them. They'd count if it came back,
  but no simulated phone does.

## Rules that must always hold
1. No tap is counted twice.
2. No tap is lost: once the handovers are complete, the roots have exactly the taps that were made.
3. A displayed total never falls.
4. A displayed total never exceeds the taps really made.
5. A token is forgotten only after evidence that its count was taken.
6. A server keeps nothing about a viewer once their exchange is over (but see the first two
   questions).

## Other rules
- Nodes are numbered from 0: the roots, then the edges, then the phones in order of arrival.
- Viewers arrive at random during the first `--ticks` ticks. Each taps in about half of its ticks
  until it has made `--taps` taps.
- Unless it vanishes, a phone stays until its last token is confirmed, and then `--linger` ticks more.
  Ticks in which it's down don't count. It answers all that has reached it before it goes.
- The stream ends when `--ticks` have passed and the last tap is made. Losses, repeats, crashes and
  random switches stop then, and the run goes on until the servers agree and the wire is empty.
  It doesn't wait for a crashed server whose saved state already agrees.
- A message takes from 1 to `--delay` ticks, and its repeat up to ten times as long.
- A node sends its offer, tokens and open slots again every `2 * delay + 1` ticks. It switches
  server after three such periods of silence. Once the viewers have gone, servers that agree only
  reply.
- A token can only go to the server that opened its slot, even after a switch. Later taps go to the
  new server meanwhile.
- A crashed node is down for 1 to 20 ticks. It keeps its counts, slots, tokens and display. It loses
  its unsent messages, its timers, its choice of server and what it heard from other roots.
- A phone's display rises at once with its own taps. Displays may lag, and needn't agree mid-stream.
- The timeline has at most 20 rows. Each "shows" column is the highest display in that tier, and
  phones that have gone are still included there and under "tokens".
- "Most slots at edges at once" is the most that were open at the end of any tick.
- A vanished phone's token may have been counted already. Only those that weren't are stranded.
