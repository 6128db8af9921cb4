#!/bin/sh
# Tries the built program, $PROGRAM, on real files. It runs in an empty folder.
set -eu

seq -500 70000 > readings
"$PROGRAM" park create
"$PROGRAM" park append readings
"$PROGRAM" park read | cmp - readings

# A query can feed a change to the same series, though its output is more than a pipe holds.
"$PROGRAM" park read | timeout 60 "$PROGRAM" park append
"$PROGRAM" park read --from 70501 | cmp - readings
