#!/bin/sh
# Tries the built program, $PROGRAM, on a real disk and in a real pipeline.
set -eu

"$PROGRAM" init map
awk 'BEGIN { for (i = 0; i < 5000; i++) print i, i ",0,0", i + 1 ",2,1" }' | "$PROGRAM" add map

# The listing is larger than a pipe holds, so this would hang if both commands held their locks.
"$PROGRAM" list map | "$PROGRAM" move map --stdin --by 0,0,700.5
awk 'BEGIN { for (i = 0; i < 5000; i++) print i, i ",0,700.5", i + 1 ",2,701.5" }' > expected
"$PROGRAM" list map > listed
cmp expected listed
"$PROGRAM" check map

# A query has let go of the store by the time it prints, so whoever reads it can make a change
# before reading the rest.
for query in list "view --from -5,1,701 --toward 0,1,701 --far 9000" \
  "ray --from -5,1,701 --toward 0,1,701"; do
  "$PROGRAM" $query map | {
    read -r id _
    timeout 30 "$PROGRAM" move map "$id" --by 0,0.001,0 || { echo "held up by $query"; exit 1; }
    [ "$(wc -l)" -eq 4999 ]
  }
done

# Output that can't be written is reported only after the change has been made.
code=0
"$PROGRAM" remove map 0 > /dev/full || code=$?
[ "$code" = 101 ]
[ "$("$PROGRAM" list map | wc -l)" -eq 4999 ]
