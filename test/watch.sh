#!/bin/sh
# Runs the built watcher beside a camera, with real inotify events, leases, locks and signals.
set -eu

night=sky/2020-01-01
frame() { printf '%s/20200101T2200%02dZ.pgm' "$night" "$1"; }
dull() { printf 'P2 4 4 9\n0 0 0 0\n0 0 0 0\n0 0 0 0\n0 0 0 0\n'; }
meteor() { printf 'P2 4 4 9\n9 0 0 0\n0 9 0 0\n0 0 9 0\n0 0 0 0\n'; }
film() { for second in $(seq "$1" "$2"); do dull > "$(frame "$second")"; done; }

kept() { ls "$night" | sed -n 's/^20200101T2200\(..\)Z\.pgm$/\1/p' | paste -sd ' '; }
has_kept() { [ "$(kept)" = "$1" ]; }

eventually() {
  for _ in $(seq 300); do
    if "$@" 2> /dev/null; then return; fi
    sleep 0.1
  done
  echo "never true: $*"
  echo "kept: $(kept)"
  cat err
  exit 1
}

mkdir sky
timeout 120 "$PROGRAM" watch sky --budget 0 --every 100ms > out 2> err &
watcher=$!
trap 'kill "$watcher" 2> /dev/null || true' EXIT
eventually grep -q '0 frames in 0 nights' out

# The night's folder comes after the watch has begun. The camera holds frame 15 open, so nothing
# that it could protect is thinned, though the file looks complete.
mkdir "$night"
film 0 4
"$PROGRAM" favorite sky "$(frame 3)"
exec 3> "$(frame 15)"
meteor >&3
film 5 14
film 16 17
eventually has_kept '00 03 09 10 11 12 13 14 15 16 17'
eventually grep -q 'still being written' "$night/index.txt"

exec 3>&-
film 18 30
eventually has_kept '00 03 12 13 14 15 16 17 18 25 26 27 28 29 30'
eventually grep -q 'EVENT: a streak at 22:00:15' "$night/index.txt"
eventually grep -q 'favorites and protected frames alone exceed the budget' err

code=0
"$PROGRAM" thin sky --budget 0 2> second || code=$?
[ "$code" = 1 ]
grep -q 'already thinning' second

"$PROGRAM" unfavorite sky "$(frame 3)"
eventually has_kept '00 12 13 14 15 16 17 18 25 26 27 28 29 30'

# The watcher stops when its folder is taken away.
mv sky elsewhere
code=0
wait "$watcher" || code=$?
[ "$code" = 1 ]
grep -q '"sky" is no longer the folder that was being watched' err
