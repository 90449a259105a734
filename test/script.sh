#!/bin/sh
# Plays scripts through the built program, $PROGRAM. It runs in an empty folder.
set -eu

expect_same() { [ "$1" = "$2" ] || { echo "expected '$2', but got '$1'"; exit 1; }; }

expect_exit() {
  expected=$1
  shift
  status=0
  "$PROGRAM" "$@" 2> err || status=$?
  expect_same "$status" "$expected" >&2
}

# The most nodes and taps that a step allows, with a million messages on the wire at once.
{
  echo 'roots 1000 edges 1000 phones 1000'
  for phone in $(seq 2000 2999); do
    echo "tap $phone 1000000"
    echo "timer $phone $((phone - 1000))"
  done
  echo flush
  for phone in $(seq 2000 2999); do echo "goodbye $phone"; done
  for edge in $(seq 1000 1999); do echo "timer $edge $((edge - 1000))"; done
  echo flush
  for phone in $(seq 2000 2999); do echo "leave $phone"; done
  for root in $(seq 0 999); do echo "timer $root"; done
  echo flush
  echo 'show 999'
} > largest
expect_exit 0 --script largest > out
expect_same "$(tail -n 2 out)" 'root 999: holds 1000000, shows 1000000000, slots 0, tokens 0
made 1000000000, on phones 0, at edges 0, counted 1000000000, slots 0, tokens 0, on the wire 0'

# Every phone vanishes with a slot at every edge, and all million of those expire.
awk 'BEGIN {
  print "roots 1000 edges 1000 phones 1000"
  for (phone = 2000; phone < 3000; phone++) {
    print "tap", phone, 1000000
    for (edge = 1000; edge < 2000; edge++) print "timer", phone, edge
    print "crash", phone
    print "flush"
  }
  print "show"
  for (phone = 2000; phone < 3000; phone++)
    for (edge = 1000; edge < 2000; edge++) print "expire", edge, phone
}' > vanishing
{ expect_exit 0 --script vanishing && touch played; } | grep '^made' > out
[ -e played ]
taps='made 1000000000, on phones 1000000000, at edges 0, counted 0'
expect_same "$(cat out)" "$taps, slots 1000000, tokens 0, on the wire 0
$taps, slots 0, tokens 0, on the wire 0"

# A reader that goes away ends it with 141.
{ expect_exit 141 --script largest && touch ended; } | head -n 1 > out
[ -e ended ]

# A folder can't be read, whether that shows when it's opened or only later.
expect_exit 2 --script .
expect_exit 2 --script - < .

# Output that can't be written ends it with 3, even if a step is refused too.
if [ -w /dev/full ]; then
  for step in show jump; do
    printf 'roots 1 edges 1 phones 1\n%s\n' "$step" > short
    expect_exit 3 --script short > /dev/full
    grep -q 'the output is incomplete' err
  done
  expect_exit 3 --script largest > /dev/full
fi
