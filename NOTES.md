# Notes

## Open questions
None.

## Rules that must always hold
1. No tap is counted twice, however late a message arrives.
2. No tap is lost: once the handovers are complete, the roots have exactly the taps that were made.
3. A displayed total never falls.
4. A displayed total never exceeds the taps really made.
5. A token is forgotten only after evidence that its count was taken.
6. No edge ever has a slot for a phone that has left without vanishing, and it keeps no other
   record of a phone. This rule alone may rely on no message taking more than ten times `--delay`.
7. A node acts only on its own records, its timers and the messages that reach it.
8. An edge sends a phone nothing but answers, one at most for each message that reaches it from that
   phone.
9. A phone that's still there can finish its handover, from any state, by its own retries.

## Other rules
- Nodes are numbered from 0: the roots, then the edges, then the phones in order of arrival.
- Viewers arrive at random during the first `--ticks` ticks. Each taps in about half of its ticks
  until it has made `--taps` taps.
- Unless it vanishes, a phone stays until its last token is confirmed, and then lingers for at least
  `--linger` ticks. Ticks in which it's down don't count, and a crash doesn't start the count again.
  It answers all that has reached it before it goes.
- After lingering for ten times `--delay`, a phone says goodbye once a period to each edge that it
  made an offer to, until that edge answers. It only leaves when they all have. A slot that it never
  filled or declined stays open until that goodbye.
- With no losses or crashes, a phone goes within `--linger` or twenty times `--delay` ticks of its
  last token's confirmation, whichever is more.
- A vanished phone's slots stay, since its token may only be late.
- A vanished phone's taps that reached no edge don't count. They're reported as stranded.
- The stream ends when `--ticks` have passed and the last tap is made. Losses, repeats, crashes and
  random switches stop then, and the run goes on until the servers agree and the wire is empty.
  It doesn't wait for a crashed server whose saved state already agrees.
- A message takes from 1 to `--delay` ticks, and its repeat up to ten times as long.
- A node sends its offer and tokens again every `2 * delay + 1` ticks, and a root its open slots. A
  node switches server after three such periods of silence. Once the viewers have gone, servers that
  agree only reply.
- A token can only go to the server that opened its slot, even after a switch. Later taps go to the
  new server meanwhile.
- A crashed node is down for 1 to 20 ticks. It keeps its counts, slots, tokens and display, and a
  phone the edges that it owes a goodbye. It loses its unsent messages, its timers for retries and
  silence, its choice of server and what it heard from other roots.
- A phone's display rises at once with its own taps. Displays may lag, and needn't agree mid-stream.
- The timeline has at most 20 rows. Each "shows" column is the highest display in that tier, and
  phones that have gone are still included there and under "tokens".
- "Most slots at edges at once" is the most that were open at the end of any tick.
- A vanished phone's token may have been counted already. Only those that weren't are stranded.
