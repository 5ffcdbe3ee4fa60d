# The scripts that interrupt a command share these. This file has no #! line, so it isn't run itself.

# Prints $1 signs along a road, whose near side is at a Z of $2.
road() {
  awk -v count="$1" -v z="$2" \
    'BEGIN { for (i = 0; i < count; i++) print i, i * 9 ",0," z, i * 9 + 1 ",2," z + 1 }'
}

# Starts a command on the store in map/, with the file $1 as its input and the rest as its arguments.
# Returns once there's a journal, or the command has printed something to the file `said`.
start_until_journal() {
  input=$1
  shift
  : > said
  "$PROGRAM" "$@" < "$input" > said 2>&1 &
  runner=$!
  while [ ! -e map/journal ] && [ ! -s said ]; do :; done
}

# Sends that command the signal $1, unless it has ended.
send() { kill "-$1" "$runner" 2> /dev/null || true; }

# Sends it the signal $1, and waits for it to end. It has to succeed, unless that killed it.
finish_with() {
  send "$1"
  code=0
  wait "$runner" || code=$?
  [ "$code" = 0 ] || [ "$1 $code" = "KILL 137" ] || { cat said; exit 1; }
}

kill_delays="0 0.001 0.01 0.03 0 0.003 0.1 0 0.002 0.05 0 0.005"

kill_after() {
  [ "$1" = 0 ] || sleep "$1"
  finish_with KILL
}
