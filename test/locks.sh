#!/bin/sh
# Tries $PROGRAM's locks between real processes. While a query or a backup is under way, other
# queries go ahead and a change waits.
set -eu

seq 200000 > readings
"$PROGRAM" park create
"$PROGRAM" park append readings
mkfifo output

# Runs a command that prints the readings under the lock. They're more than a pipe holds, so it
# stalls until they're read.
while_stalled() {
  "$@" > output &
  exec 3< output
  read -r first <&3
  test "$first" = 1

  test "$(timeout 60 "$PROGRAM" park total)" = 20000100000
  code=0
  echo 7 | timeout 1 "$PROGRAM" park replace 199999 || code=$?
  test $code = 124

  test "$(tail -n 1 <&3)" = 200000
  exec 3<&-
  wait $!
}

while_stalled "$PROGRAM" park read

# README.md tells people to hold this lock for a backup. Not every system has the command.
if command -v flock > /dev/null; then while_stalled flock -s park cat readings; fi

echo 7 | timeout 60 "$PROGRAM" park replace 199999
test "$("$PROGRAM" park read --from 199999)" = 7
