#!/bin/sh
# Checks that a busy wire doesn't slow the steps of a script, in the built program, $PROGRAM. It
# runs in an empty folder.
set -eu

# Plays standard input, and expects this summary. Each script takes about a second, or a minute if
# its steps look through the wire. The limit is on processor time, which other work doesn't use up.
expect_quick() {
  summary=$( (ulimit -c 0; ulimit -t 15; "$PROGRAM" --script - || echo "exit $?") | tail -n 1)
  [ "$summary" = "$2" ] || { echo "$1: expected '$2' within 15 s, but got '$summary'"; exit 1; }
}

# Each offer is delivered and its reply lost, which leaves every "what's the total?" on the wire.
awk 'BEGIN {
  print "roots 1 edges 300 phones 1000"
  for (phone = 301; phone <= 1300; phone++) {
    print "tap", phone, 1
    for (edge = 1; edge <= 300; edge++) {
      print "timer", phone, edge
      print "deliver", sent + 1
      print "lose", sent + 3
      sent += 3
    }
  }
  for (phone = 301; phone <= 1300; phone++)
    for (edge = 1; edge <= 300; edge++) print "expire", edge, phone
}' | expect_quick 'expiring every slot' \
  'made 1000, on phones 1000, at edges 0, counted 0, slots 0, tokens 0, on the wire 300000'
