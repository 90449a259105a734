# Reviews

## 2027-01-08, at 3d60dd3
**No bug found.**

### What was tried
- All 22 cases in examples.jsonl and ticket.jsonl.
- 6,000 random scripts with every kind of step, against a model written for this review. Their
  output, exit codes and refused lines all matched. No token was taken twice or forgotten untaken.
- 2,500 small seeded runs, with each fault from 0 to 100%, and with no viewers or no taps. Totals and
  traffic were recounted from the trace. Lingering, downtime and the timeline kept to NOTES.md, and
  nothing was left over unless a phone vanished.
- Odd scripts: CR LF, a byte-order mark, stray bytes, huge numbers, a 100 MB line, the first step
  twice, and the program's own output. Scripts from links, pipes, a folder and a terminal. Bad
  options, a full disk and closed streams.
- A million viewers (48 s, 492 MB), a million messages or slots in a script (about 1 s), and large
  values of `--taps`, `--edges`, `--roots`, `--ticks`, `--linger` and `--delay`.

### For the owner to decide
README.md or NOTES.md names each of these gaps, and each was tried. Here `;` ends a script's line.

1. **Should `expire` work on a slot that a vanished phone has filled?** It's refused, though for none
   of the ticket's reasons: `roots 1 edges 1 phones 1; tap 2 3; timer 2 1; deliver 1; deliver 3;
   lose 4; crash 2; expire 1 2` exits with 2. Allowing it would lose three taps if the phone came
   back. Of the ticket's 341 slots after `--vanish 10`, 65 are like this. A real edge can't tell them
   from the other 276, so these scripts don't show that a real timeout is safe.
2. **Is a permanent slot for a vanished phone acceptable?** SPEC.md wants no permanent entry for
   every viewer, but these grow with the audience. `--vanish 100` leaves 3,316 slots for 5,000
   viewers, and 32,816 for 50,000. It also strands 29% of the taps, as its report says.
3. **May a server that never restarts hold up taps for good?** A token only fits the server that
   opened its slot. After `roots 1 edges 2 phones 1; tap 3 3; timer 3 1; deliver 1; deliver 3;
   crash 1`, four rounds of `timer 3 2; flush` leave all three taps on the phone, and `leave 3` is
   refused. An edge's token for a dead root is stuck too. Seeded runs never show this, since their
   servers always restart.
4. **Do very large generated scripts matter?** Each `expire` may look through the whole wire. With
   1,000 phones that each have a slot at 300 edges, and their 300,000 "what's the total?" messages
   left on the wire, expiring every slot takes 76 s. With a `flush` first, it takes 0.4 s.
