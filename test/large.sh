#!/bin/sh
# Runs every command on half a million objects, and compares queries with testing every box in awk.
set -eu

# Corners are at half metres, so that no box is just on the edge of a query.
awk 'BEGIN {
  srand(1)
  for (id = 0; id < 500000; id++) {
    x = int(rand() * 100000) - 50000; y = int(rand() * 40); z = int(rand() * 100000) - 50000
    size = id % 200 == 0 ? 400 : id % 10 == 0 ? 25 : 2
    printf "%d %.1f,%.1f,%.1f %.1f,%.1f,%.1f\n", id, x + .5, y + .5, z + .5,
      x + size + .5, y + int(size / 2) + .5, z + size + .5
  }
}' > objects

expect_start() {
  grep -q "^$1" said || { echo "expected '$1', but got: $(cat said)"; exit 1; }
}

"$PROGRAM" init map
"$PROGRAM" add map < objects > said
expect_start "added 500000, changed [0-9]*,[0-9][0-9][0-9] pages$"
"$PROGRAM" list map > listed
cmp objects listed

# The fields are the id, the low corner in 2 to 4, and the high corner in 5 to 7.
awk -F '[ ,]' '$3 <= 30 && $6 >= 30 && $4 <= 1000 && $7 >= 1000 { print $1 }' objects > expected
"$PROGRAM" ray map --from -60000,30,1000 --toward 0,30,1000 | cut -d ' ' -f 1 | sort -n > found
[ -s expected ]
cmp expected found

# This view is a square pyramid, which is widest at the bottom of each box.
awk -F '[ ,]' '{ half = 3000.25 - $3 } $2 <= half && $5 >= -half && $4 <= half && $7 >= -half' \
  objects > expected
"$PROGRAM" view map --from 0,3000.25,0 --toward 0,0,0 --fov 90 --aspect 1 --far 4000 > found
[ -s expected ]
cmp expected found

"$PROGRAM" move map 12345 --by 3,0,-8 > said
expect_start "moved 1, re-filed 0, changed 1 page$"
"$PROGRAM" show map 12345

"$PROGRAM" move map --stdin --by 9000000,0,0 < objects > said
expect_start "moved 500000, re-filed 500000,"
cut -d ' ' -f 1 objects | paste -s -d ' ' - | "$PROGRAM" move map --stdin --by 0,0,1 > said
expect_start "moved 500000, re-filed 0,"
"$PROGRAM" place map < objects
"$PROGRAM" list map > listed
cmp objects listed
"$PROGRAM" check map

"$PROGRAM" remove map --stdin < objects
"$PROGRAM" check map > said
expect_start "objects: 0$"

"$PROGRAM" undo map > said
expect_start "undid 6 remove 500000$"
"$PROGRAM" undo map --through 4
"$PROGRAM" check map
"$PROGRAM" undo map --through 2
"$PROGRAM" list map > listed
cmp objects listed
"$PROGRAM" forget map --through 1
"$PROGRAM" redo map --through 6
"$PROGRAM" check map > said
expect_start "objects: 0$"

"$PROGRAM" forget map --through 5
[ "$(echo map/history.*)" = "map/history.6.step map/history.index" ]
[ "$("$PROGRAM" history map)" = "6 remove 500000 done" ]

"$PROGRAM" forget map
[ "$(cat map/history.* | wc -c)" -eq 4096 ]
