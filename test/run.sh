#!/bin/sh
# Runs the built program, $PROGRAM, on real files.
set -eu
data=$(dirname "$0")/../testdata

# Retraces a deed against a catalog, saves what's printed in out and err, and checks the exit code.
expect_exit() {
  code=0
  "$PROGRAM" --catalog "$2" --from M-101 --tolerance "2 links" "$3" > out 2> err || code=$?
  [ "$code" = "$1" ] || { echo "$2: expected exit code $1, but got $code: $(cat err)"; exit 1; }
}

expect_exit 1 "$data/county.csv" "$data/deed.txt"
diff "$data/report.txt" out
diff /dev/null err

# Here the runtime has a line of its own, which it prints as it sets up the library's sandbox.
expect_exit 2 missing.csv "$data/deed.txt"
test "$(tail -n 1 err)" = 'monuments: missing.csv: no such file'

mkdir folder
expect_exit 2 folder "$data/deed.txt"
echo 'monuments: folder: the catalog has to be a regular file' | diff - err
