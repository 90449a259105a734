# Reviews

## 2027-01-08, at 3d60dd3
**No bug found.**

### What was tried
- All 22 cases in examples.jsonl and ticket.jsonl.
- 6,000 random scripts with every kind of step, against a model written for this review. Their
  output, exit codes and refused lines all matched. No token was taken twice or forgotten untaken.
- 2,500 small seeded runs, with each fault from 0 to 100%, and with no viewers or no taps. Totals and
  traffic were recounted from the trace. Lingering, downtime and the timeline kept to NOTES.md, and
  nothing was left over unless a phone vanished.
- Odd scripts: CR LF, a byte-order mark, stray bytes, huge numbers, a 100 MB line, the first step
  twice, and the program's own output. Scripts from links, pipes, a folder and a terminal. Bad
  options, a full disk and closed streams.
- A million viewers (48 s, 492 MB), a million messages or slots in a script (about 1 s), and large
  values of `--taps`, `--edges`, `--roots`, `--ticks`, `--linger` and `--delay`.

### For the owner to decide
README.md or NOTES.md names each of these gaps, and each was tried. Here `;` ends a script's line.

1. **Should `expire` work on a slot that a vanished phone has filled?** It's refused, though for none
   of the ticket's reasons: `roots 1 edges 1 phones 1; tap 2 3; timer 2 1; deliver 1; deliver 3;
   lose 4; crash 2; expire 1 2` exits with 2. Allowing it would lose three taps if the phone came
   back. Of the ticket's 341 slots after `--vanish 10`, 65 are like this. A real edge can't tell them
   from the other 276, so these scripts don't show that a real timeout is safe.
2. **Is a permanent slot for a vanished phone acceptable?** SPEC.md wants no permanent entry for
   every viewer, but these grow with the audience. `--vanish 100` leaves 3,316 slots for 5,000
   viewers, and 32,816 for 50,000. It also strands 29% of the taps, as its report says.
3. **May a server that never restarts hold up taps for good?** A token only fits the server that
   opened its slot. After `roots 1 edges 2 phones 1; tap 3 3; timer 3 1; deliver 1; deliver 3;
   crash 1`, four rounds of `timer 3 2; flush` leave all three taps on the phone, and `leave 3` is
   refused. An edge's token for a dead root is stuck too. Seeded runs never show this, since their
   servers always restart.
4. **Do very large generated scripts matter?** Each `expire` may look through the whole wire. With
   1,000 phones that each have a slot at 300 edges, and their 300,000 "what's the total?" messages
   left on the wire, expiring every slot takes 76 s. With a `flush` first, it takes 0.4 s.

## 2027-01-08, at 7cf44ed
**No bug found.** This review looked where the one above didn't.

### What was tried
- 1,000 seeded runs that mix extreme faults, with up to 2,000 viewers, 1,000 edges and 40 roots.
  Each one ended, its totals added up, no display fell, and only vanished phones left anything over.
- The tickets' promise that output stays the same. 998 of those runs print the same bytes as the
  builds from before `--script` and before `expire`, and as a release build. The two slowest weren't
  compared. About 500 scripts without `expire` print the same as before it too.
- Recovery: 1,500 random scripts of faults, with 423 expiries among them, each followed by restarts
  and retries. Every tap was then counted, every phone left, no slot or token remained, and each
  node that was still there showed the total.
- A script fed in pieces by a program that waits for each answer, and streams that don't block. A
  script cut short at every byte, or replaced, deleted or emptied while it plays. Output that runs
  out of room part way, signals, odd file names and odd spellings of options.
- Speed: 100,000 rounds of `flush` or `show` among 3,000 nodes, and a million messages delivered or
  lost one by one, each take under a second. 200,000 viewers who arrive at once take 10 s, and
  100,000 at `--loss 100` or `--restart 100` take under 10 s.

### For the owner to decide
The four questions above are still open. README.md or NOTES.md names these gaps too.

5. **Should a dead edge keep a phone whose taps are all counted?** Question 3 needs no token. One
   offer is enough, even if it never arrived: `roots 1 edges 2 phones 1; tap 3 3; timer 3 1;
   crash 1; flush; timer 3 2; flush; timer 2 0; flush; goodbye 3; flush` counts all three taps and
   leaves no slot or token. But `leave 3` is refused, as edge 1 hasn't answered the goodbye.
6. **May a root's display stall while another root is down?** A root only tells its own count, and a
   restart forgets the others'. After `roots 3 edges 1 phones 1; tap 4 100; timer 4 3; flush;
   timer 3 0; flush; timer 0; flush; crash 0; crash 1; restart 1; tap 4 50; timer 4 3; flush;
   timer 3 2; flush; timer 2; timer 1; flush`, root 2 shows 150. Root 1 has heard of the 50, but
   shows 100, and catches up when root 0 is back. No tap is lost, and no display falls.
7. **Should a seeded run refuse sizes that it can't hold?** SPEC.md has only a few roots, but
   `--roots` takes any number. 1,000 take 56 s, and 10,000 had passed 6 GB after 11 s, when the run
   was stopped. `--viewers`, `--edges` or `--roots` of 4294967295 runs out of memory at once, with a
   stack trace and exit 102, which README.md doesn't list.
