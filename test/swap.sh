#!/bin/sh
# Puts another store in the place of one that's being changed, and checks that the change stays whole.
set -eu

road_at() {
  awk -v z="$1" 'BEGIN { for (i = 0; i < 50000; i++) print i, i * 9 ",0," z, i * 9 + 1 ",2," z + 1 }'
}

road_at 0 > group
road_at 500 > moved

for swapped in folder link; do
  for signal in CONT KILL; do
    rm -rf map old backup untouched
    "$PROGRAM" init map
    "$PROGRAM" add map < group
    cp -r map backup
    cp -r map untouched
    if [ "$swapped" = link ]; then mv map old; ln -s old map; fi

    : > said
    "$PROGRAM" move map --stdin --by 0,0,500 < group > said 2>&1 &
    mover=$!
    while [ ! -e map/journal ] && [ ! -s said ]; do :; done
    kill -STOP "$mover" 2> /dev/null || true
    if [ "$swapped" = link ]; then ln -sfn backup map; else mv map old; mv backup map; fi
    kill "-$signal" "$mover" 2> /dev/null || true
    code=0
    wait "$mover" || code=$?
    [ "$code" = 0 ] || [ "$signal $code" = "KILL 137" ] || { cat said; exit 1; }

    diff -r untouched map/
    "$PROGRAM" list old | cmp - moved
    [ "$("$PROGRAM" history old | tail -n 1)" = "2 move 50000 done" ]
    "$PROGRAM" check old > /dev/null
  done
done
