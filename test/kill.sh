#!/bin/sh
# Kills real group moves, and checks that each moved entirely or not at all.
set -eu
. "$(dirname "$0")/helpers.sh"

"$PROGRAM" init map
road 20000 0 > group
"$PROGRAM" add map < group

z=0
for delay in $kill_delays; do
  # The page file only changes while there's a journal. If the last round left one, this kill
  # comes during the recovery or soon after it.
  start_until_journal group move map --stdin --by 0,0,500
  kill_after "$delay"

  "$PROGRAM" list map > listed
  if road 20000 $((z + 500)) | cmp -s - listed; then
    z=$((z + 500))
  else
    [ ! -s said ] || { echo "a confirmed move was lost"; exit 1; }
    road 20000 "$z" | cmp - listed
  fi

  "$PROGRAM" check map > /dev/null
done
