#!/bin/sh
# Kills real undos and redos of two steps, and checks that the history says where the objects are.
set -eu

"$PROGRAM" init map
awk 'BEGIN { for (i = 0; i < 20000; i++) print i, i * 9 ",0,0", i * 9 + 1 ",2,1" }' > undone
"$PROGRAM" add map < undone
"$PROGRAM" move map --stdin --by 0,0,500 < undone
head -n 5000 undone | "$PROGRAM" remove map --stdin
"$PROGRAM" list map > done

state=done
for delay in 0 0.001 0.01 0.03 0 0.003 0.1 0 0.002 0.05 0 0.005; do
  if [ "$state" = done ]; then command="undo --through 2"; else command="redo --through 3"; fi
  : > said
  "$PROGRAM" $command map > said 2>&1 &
  runner=$!

  while [ ! -e map/journal ] && [ ! -s said ]; do :; done
  [ "$delay" = 0 ] || sleep "$delay"
  kill -9 "$runner" 2> /dev/null || true
  code=0
  wait "$runner" || code=$?
  [ "$code" = 0 ] || [ "$code" = 137 ] || { cat said; exit 1; }

  former=$state
  "$PROGRAM" history map > steps
  state=$(tail -n 1 steps | cut -d ' ' -f 4)
  printf '1 add 20000 done\n2 move 20000 %s\n3 remove 5000 %s\n' "$state" "$state" | cmp - steps
  [ "$state" != "$former" ] || [ ! -s said ] || { echo "a confirmed $command was lost"; exit 1; }
  "$PROGRAM" list map | cmp - "$state"
  "$PROGRAM" check map > /dev/null
done
