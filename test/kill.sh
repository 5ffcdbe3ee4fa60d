#!/bin/sh
# Kills real group moves, and checks that each moved entirely or not at all.
set -eu

road_at() {
  awk -v z="$1" 'BEGIN { for (i = 0; i < 20000; i++) print i, i * 9 ",0," z, i * 9 + 1 ",2," z + 1 }'
}

"$PROGRAM" init map
road_at 0 > group
"$PROGRAM" add map < group

z=0
for delay in 0 0.001 0.01 0.03 0 0.003 0.1 0 0.002 0.05 0 0.005; do
  : > said
  "$PROGRAM" move map --stdin --by 0,0,500 < group > said 2>&1 &
  mover=$!

  # The page file only changes while there's a journal. If the last round left one, this kill
  # comes during the recovery or soon after it.
  while [ ! -e map/journal ] && [ ! -s said ]; do :; done
  [ "$delay" = 0 ] || sleep "$delay"
  kill -9 "$mover" 2> /dev/null || true
  code=0
  wait "$mover" || code=$?
  [ "$code" = 0 ] || [ "$code" = 137 ] || { cat said; exit 1; }

  "$PROGRAM" list map > listed
  if road_at $((z + 500)) | cmp -s - listed; then
    z=$((z + 500))
  else
    [ ! -s said ] || { echo "a confirmed move was lost"; exit 1; }
    road_at "$z" | cmp - listed
  fi

  "$PROGRAM" check map > /dev/null
done
