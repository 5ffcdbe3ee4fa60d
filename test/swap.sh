#!/bin/sh
# Puts another store in the place of one that's being changed, and checks that the change stays whole.
set -eu
. "$(dirname "$0")/helpers.sh"

road 50000 0 > group
road 50000 500 > moved

for swapped in folder link; do
  for signal in CONT KILL; do
    rm -rf map old backup untouched
    "$PROGRAM" init map
    "$PROGRAM" add map < group
    cp -r map backup
    cp -r map untouched
    if [ "$swapped" = link ]; then mv map old; ln -s old map; fi

    start_until_journal group move map --stdin --by 0,0,500
    send STOP
    if [ "$swapped" = link ]; then ln -sfn backup map; else mv map old; mv backup map; fi
    finish_with "$signal"

    diff -r untouched map/
    "$PROGRAM" list old | cmp - moved
    [ "$("$PROGRAM" history old | tail -n 1)" = "2 move 50000 done" ]
    "$PROGRAM" check old > /dev/null
  done
done
