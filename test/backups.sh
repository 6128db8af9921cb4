#!/bin/sh
# Runs README.md's steps for a backup, as they're printed there, with $PROGRAM as `levels`.
set -eu

if ! command -v flock > /dev/null; then
  echo "README.md's steps need flock" > "$SKIP_FILE"
  exit 0
fi

grep -o 'flock -s park [^`]*' "$(dirname "$0")/../README.md" > back_up
mkdir bin
ln -s "$PROGRAM" bin/levels
PATH=$PWD/bin:$PATH

# Each backup has the series as it then was, and keeps it so, whether or not `park` is a link.
for folder in park elsewhere; do
  rm -rf park backup
  levels $folder create
  test $folder = park || ln -s $folder park
  for round in 1 2 3; do
    seq 1000 | levels park append
    levels park read > expected
    sh back_up
    levels park erase 0 $round
    levels backup read | cmp - expected
  done
done
