#!/bin/sh
# Kills the library's process between the calls of a deed, which $PROGRAM reads from a pipe.
set -eu
data=$(dirname "$0")/../testdata
command -v pgrep > /dev/null || { echo "it needs pgrep" > "$SKIP_FILE"; exit 0; }

start() {
  rm -f calls
  mkfifo calls
  cp "$data/county.csv" county.csv
  : > out
  "$PROGRAM" --catalog county.csv --from M-101 --tolerance "2 links" < calls > out 2> err &
  program=$!
  exec 3> calls
  await '^Beginning'
  send 1
}

await() {
  for _ in $(seq 600); do
    if grep -q "$1" out; then return; fi
    sleep 0.05
  done
  echo "the report never had $1: $(cat out err)"
  exit 1
}

# Sends one line of the deed, and waits for its entry. The first line is a comment, and has none.
send() {
  sed -n "$1p" "$data/deed.txt" >&3
  [ "$1" = 1 ] || await "^Line $1:"
}

descendants() {
  for child in $(pgrep -P "$1"); do
    echo "$child"
    descendants "$child"
  done
}

crash_library() {
  killed=
  for process in $(descendants "$program"); do
    if ps -ww -o args= -p "$process" | grep -q 'src\.catalog'; then
      kill -KILL "$process"
      killed=$process
    fi
  done
  [ -n "$killed" ] || { echo "the library's process wasn't found"; exit 1; }
}

finish() {
  exec 3>&-
  code=0
  wait "$program" || code=$?
  [ "$code" = 1 ] || { echo "expected exit code 1, but got $code: $(cat err)"; exit 1; }
}

expect_entry() {
  sed -n "/^Line $1:/,/^Line/p" out | grep -qF "$2" || { echo "line $1 lacks $2: $(cat out)"; exit 1; }
}

# A crash before every lookup changes nothing in the report.
start
for line in 2 3 4 5; do
  crash_library
  send $line
done
send 6
finish
diff "$data/report.txt" out

# While the catalog can't be reloaded, calls are unresolved but still lead to the next corner.
start
send 2
mv county.csv away.csv
crash_library
send 3
mv away.csv county.csv
for line in 4 5 6; do send $line; done
finish
expect_entry 3 "not looked up: the catalog library kept failing, or couldn't reload the catalog"
expect_entry 3 'corner: E 6505.48 N 5603.40 (computed from the call)'
expect_entry 4 'ambiguous: 2 candidates'
expect_entry 6 'accepted: M-101'
expect_entry 6 '5 calls, 3 unresolved: line 3, line 4, line 5'

# Line 4 has two candidates. If one is gone from the file by the reload, the other isn't accepted.
start
send 2
send 3
grep -v M-107 "$data/county.csv" > county.csv
crash_library
for line in 4 5 6; do send $line; done
finish
expect_entry 4 "not looked up: the catalog's file had changed when it was reloaded after a crash"
expect_entry 6 'accepted: M-101'
