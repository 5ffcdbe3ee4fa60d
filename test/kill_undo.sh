#!/bin/sh
# Kills real undos and redos of two steps, and checks that the history says where the objects are.
set -eu
. "$(dirname "$0")/helpers.sh"

"$PROGRAM" init map
road 20000 0 > undone
"$PROGRAM" add map < undone
"$PROGRAM" move map --stdin --by 0,0,500 < undone
head -n 5000 undone | "$PROGRAM" remove map --stdin
"$PROGRAM" list map > done

state=done
for delay in $kill_delays; do
  if [ "$state" = done ]; then command="undo --through 2"; else command="redo --through 3"; fi
  start_until_journal /dev/null $command map
  kill_after "$delay"

  former=$state
  "$PROGRAM" history map > steps
  state=$(tail -n 1 steps | cut -d ' ' -f 4)
  printf '1 add 20000 done\n2 move 20000 %s\n3 remove 5000 %s\n' "$state" "$state" | cmp - steps
  [ "$state" != "$former" ] || [ ! -s said ] || { echo "a confirmed $command was lost"; exit 1; }
  "$PROGRAM" list map | cmp - "$state"
  "$PROGRAM" check map > /dev/null
done
