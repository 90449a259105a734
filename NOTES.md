# Notes

## Open questions
None.

## Rules that must always hold
No seeded run and no script may break these.

1. Every tap is in exactly one place: on a phone, at an edge or counted. So none is counted twice,
   however late a message arrives, every summary of a script adds up, and once the handovers are
   complete the roots have exactly the taps that were made.
2. A displayed total never falls, and never exceeds the taps really made.
3. A root always shows its own count plus the highest count that has reached it from each other
   root, however often it has restarted.
4. A token is forgotten only after evidence that its count was taken.
5. No edge ever has a slot for a phone that has left without vanishing, and it keeps no other
   record of a phone. This rule alone may rely on no message taking more than ten times `--delay`.
6. A node acts only on its own records, its timer and the messages that reach it.
7. An edge sends a phone nothing but answers, one at most for each message that reaches it from that
   phone.
8. A phone that's still there can finish its handover, from any state, by its own retries.
9. Expiring a slot loses no taps, even if its phone is down and later restarts, and leaves every
   other slot as it was. The edge keeps no record of the slot, which stays gone when that edge
   crashes and restarts.

## Other rules
- After a switch, later taps go to the new server, even while a token waits for the old one.

### In a script
- Lines may end in CR LF, a leading byte-order mark is skipped, and a comment may hold any bytes.
- Words are in lower case. A number is digits alone, and any leading zeros are echoed as written.
- A script with no steps is refused at the line after its last, so an empty one at line 1.
- `--help` and a second `--script` count as other options, so they exit 2 beside `--script`.
- A timer may name a server that's down. A message may be delivered, lost or repeated after its
  sender has crashed or left.
- A phone may be tapped after its goodbye. It then ignores answers to that goodbye that have yet to
  reach it, and owes those edges another before it can leave.
- A phone that owes no goodbye may leave without one, and its `goodbye` sends nothing.
- A slot may expire while an offer of its phone is on the wire. That offer then opens a new one.
- The summary's slots and tokens are those of all nodes, even ones that are down. A token is listed
  until its sender forgets it, though its taps may have been taken.

### In a seeded run
- Viewers arrive at random during the first `--ticks` ticks, and their phones are numbered in that
  order. Each taps in about half of its ticks until it has made `--taps` taps.
- Unless it vanishes, a phone stays until its last token is confirmed, and then lingers for at least
  `--linger` ticks. Ticks in which it's down don't count, and a crash doesn't start the count again.
  It answers all that has reached it before it goes.
- After lingering for ten times `--delay`, a phone says goodbye once a period to each edge that it
  made an offer to, until that edge answers. A slot that it never filled or declined stays open
  until that goodbye.
- The stream ends when `--ticks` have passed and the last tap is made. Losses, repeats, crashes and
  random switches stop then, and the run goes on until the servers agree and the wire is empty.
  It doesn't wait for a crashed server whose saved state already agrees.
- A message takes from 1 to `--delay` ticks, and its repeat up to ten times as long.
- A node's timer fires once a period, which is `2 * delay + 1` ticks. A node switches server after
  three periods of silence. Once the viewers have gone, servers that agree only reply.
- A crashed node is down for 1 to 20 ticks. It keeps its counts, slots, tokens and display, and the
  goodbyes that it owes. It loses its unsent messages, its timer, its choice of server and how long
  that server has been silent.
- The timeline has at most 20 rows.
