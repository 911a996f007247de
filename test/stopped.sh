#!/bin/sh
# Stops sessions of the built program with signals, and checks the counts that they leave.
set -eu

fail() { echo "$1"; cat stats; exit 1; }

session=
trap '[ -z "$session" ] || kill -KILL "$session"' EXIT

# Stops the session with this signal, and saves the stats of this store.
stop() {
  kill "-$1" "$session"
  wait "$session" || true
  session=
  "$PROGRAM" "$2" stats > stats
}

wait_for_answers() {
  for _ in $(seq 600); do
    [ "$(wc -l < answers)" -lt "$1" ] || return 0
    sleep 0.1
  done
  echo "the session didn't answer"
  exit 1
}

make_demo() {
  "$PROGRAM" "$@"
  for region in a b c; do seq -f "put $region%05g x" 0 49999; echo flush; done | "$PROGRAM" "$1" run
}

seq 0 39999 | awk '{ printf "get %s%05d?\n", $1 % 10 ? "b" : "c", $1 }' > lookups

# README.md's first example, with an input that stays open.
make_demo idle init --memory 110K
mkfifo input
: > answers
"$PROGRAM" idle run < input > answers &
session=$!
exec 3> input
cat lookups >&3
wait_for_answers 40000
sleep 3
stop TERM idle
exec 3>&-
diff - stats <<'END'
filter memory: 108,312 of 112,640 bytes

file          keys    bytes  slices  memory  misses  predicted waste  observed waste
000002.run  50,000  450,000    0/16       0       0              626               0
000004.run  50,000  450,000    8/16  72,208  36,000              751             680
000006.run  50,000  450,000    4/16  36,104   4,000              769             213

period   lookups  predicted waste  observed waste
1         10,000            1,870             601
2         10,000               94              83
3         10,000               87             112
4         10,000               94              97
current        0                0               0
total     40,000            2,146             893
END
