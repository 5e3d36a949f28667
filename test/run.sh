#!/bin/sh
# Runs the built program, $PROGRAM, in an empty folder.
set -eu

expect_text() {
  grep -qF -- "$2" "$1" || { echo "expected '$2' in $1, but got: $(cat "$1")"; exit 1; }
}

"$PROGRAM" --help > out
expect_text out usage

# Several programs that log to one file at once lose nothing.
echo 'new Novel 400 pages' | "$PROGRAM" --logbook book.json > out
for writer in 1 2 3 4; do
  yes 'log 1' | head -n 10 | "$PROGRAM" --logbook book.json > "out$writer" &
done
wait
echo entries | "$PROGRAM" --logbook book.json > out
expect_text out '40 of 400 pages'
