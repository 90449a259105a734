#!/bin/sh
# Checks that a busy wire doesn't slow the steps of a script, in the built program, $PROGRAM. It
# runs in an empty folder.
set -eu

# Plays standard input, and expects this summary. Each script takes about a second, or a minute if
# its steps look through the wire. The limit is on processor time, which other work doesn't use up.
expect_quick() {
  summary=$( (ulimit -c 0; ulimit -t 15; "$PROGRAM" --script - || echo "exit $?") | tail -n 1)
  [ "$summary" = "$2" ] || { echo "$1: expected '$2' within 15 s, but got '$summary'"; exit 1; }
}

# Each offer is delivered and its reply lost, which leaves every "what's the total?" on the wire.
awk 'BEGIN {
  print "roots 1 edges 300 phones 1000"
  for (phone = 301; phone <= 1300; phone++) {
    print "tap", phone, 1
    for (edge = 1; edge <= 300; edge++) {
      print "timer", phone, edge
      print "deliver", sent + 1
      print "lose", sent + 3
      sent += 3
    }
  }
  for (phone = 301; phone <= 1300; phone++)
    for (edge = 1; edge <= 300; edge++) print "expire", edge, phone
}' | expect_quick 'expiring every slot' \
  'made 1000, on phones 1000, at edges 0, counted 0, slots 0, tokens 0, on the wire 300000'

# The other phones' messages are the very kinds that hold up an `expire` or a `goodbye`: offers to
# the same edge, and its slots. Phone 2 says the goodbyes, and phone 3 has its slots expire.
awk 'BEGIN {
  print "roots 1 edges 1 phones 1000\ntap 2 1\ntimer 2 1\nflush\ntap 3 1"
  sent = 6
  for (phone = 4; phone <= 1001; phone++) {
    print "tap", phone, 1
    print "timer", phone, 1
    offer = sent + 1
    sent += 2
    for (copies = 0; copies < 150; copies++) {
      print "repeat", offer
      print "repeat", offer
      print "deliver", sent + 1
      sent += 3
    }
  }
  for (turn = 0; turn < 100000; turn++) {
    print "timer 3 1"
    print "deliver", sent + 1
    print "lose", sent + 3
    print "expire 1 3\ngoodbye 2"
    sent += 4
  }
}' | expect_quick 'expiring and saying goodbye among offers and slots' \
  'made 1000, on phones 999, at edges 1, counted 0, slots 998, tokens 0, on the wire 501396'
