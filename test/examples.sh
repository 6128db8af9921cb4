#!/bin/sh
# Runs each of README.md's lines that begins with a prompt, with $PROGRAM as `levels`, and compares
# what they print with what's shown there.
set -eu

mkdir bin
ln -s "$PROGRAM" bin/levels
PATH=$PWD/bin:$PATH

sed -n '/^    \$ /,/^$/s/^    //p' "$(dirname "$0")/../README.md" > shown
sed -n 's/^\$ //p' shown > commands
test -s commands

while IFS= read -r command; do
  printf '$ %s\n' "$command"
  sh -c "$command" < /dev/null 2>&1
done < commands > printed

diff shown printed
