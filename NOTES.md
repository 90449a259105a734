# Notes

## Open questions
- **May a server ever drop a slot whose phone has gone?** Here it never does. A server can't tell a
  phone that has gone from one whose token is late, and dropping the slot would lose that token's
  taps. So a phone that leaves in the middle of a handover can leave one slot at each edge that it
  used. The command reports these.
- **Do a phone's taps count if it vanishes before handing them over?** Here they don't. The command
  reports them as stranded. The phone's own screen did show them.

## Rules that must always hold
1. No tap is counted twice.
2. No tap is lost: once the handovers are complete, the roots have exactly the taps that were made.
3. A displayed total never falls.
4. A displayed total never exceeds the taps really made.
5. A token is forgotten only after evidence that its count was taken.
6. A server keeps nothing about a viewer once their exchange is over.
