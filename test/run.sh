#!/bin/sh
# Runs the built program, $PROGRAM, at the size of a real stream. It runs in an empty folder.
set -eu

expect_figure() {
  grep -qE "^  $1 +$2\$" out || { echo "expected '$1' to be $2, but got:"; cat out; exit 1; }
}

# Phones that finish leave no slots.
for options in '' '--linger 0 --repeat 100' '--delay 30' \
    '--loss 60 --repeat 60 --restart 5 --switch 20'; do
  "$PROGRAM" $options > out
  expect_figure 'counted at the roots' 100,000
  expect_figure 'slots at edges' 0
done

"$PROGRAM" --viewers 100000 --loss 30 --repeat 30 > out
expect_figure 'taps made' 2,000,000
expect_figure 'counted at the roots' 2,000,000
expect_figure 'root 2' 2,000,000
expect_figure 'slots at edges' 0
expect_figure 'tokens on vanished phones' 0

# The largest sizes are allowed.
"$PROGRAM" --roots 100 --edges 10000 --viewers 10 --ticks 10 > out
expect_figure 'root 99' 200
"$PROGRAM" --viewers 1000000 --taps 0 --linger 0 > out
expect_figure 'taps made' 0

# However long the stream, most messages reach somebody.
figure() { sed -n "s/^  $1  *//p" out | tr -d ,; }
for size in 10000 20000; do
  "$PROGRAM" --vanish 100 --viewers "$size" --ticks "$size" > out
  offline=$(figure 'messages to or from offline nodes')
  delivered=$(figure 'messages delivered')
  [ "$offline" -lt "$delivered" ] || { echo "$offline offline, $delivered delivered"; exit 1; }
done

# Output that can't be written isn't a success.
if [ -w /dev/full ]; then
  for option in --viewers=10 --trace --help; do
    status=0
    "$PROGRAM" "$option" > /dev/full 2> err || status=$?
    [ "$status" = 3 ] || { echo "$option on a full disk exited with $status, not 3"; exit 1; }
    grep -q 'the output is incomplete' err
  done
fi

"$PROGRAM" --help | grep -q usage
