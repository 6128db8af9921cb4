#!/bin/sh
# Tries the built program, $PROGRAM, on real files. It runs in an empty folder.
set -eu

seq -500 70000 > readings
"$PROGRAM" park create
"$PROGRAM" park append readings
"$PROGRAM" park read | cmp - readings

# A query can feed a change to the same series, though its output is more than a pipe holds.
"$PROGRAM" park read | timeout 60 "$PROGRAM" park append
"$PROGRAM" park read --from 70501 | cmp - readings

# Erasing the first half of a series moves the second half's pages into its slots.
"$PROGRAM" halved create
seq 1048576 | "$PROGRAM" halved append
"$PROGRAM" halved erase 0 524288 --pages 2> touched
test "$(cat touched)" = "levels: pages: 2058 read, 4 written, 2056 released, 2055 moved"

# A query whose answer can't be written says why, and exits with 3. Not every system has this file.
if test -c /dev/full; then
  for query in read total "overview 60" status check; do
    code=0
    "$PROGRAM" park $query > /dev/full 2> complaint || code=$?
    test "$query: $code" = "$query: 3"
    test "$(cat complaint)" = 'levels: "standard output": the disk is full'
  done
fi
