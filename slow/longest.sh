#!/bin/sh
# Fills a series to its limit of 2^32 readings, each nearly the lowest there is, so that the total
# only just fits. It takes about twelve minutes, 5 GB of disk and 3 GB of memory.
# Set PROGRAM to the built program.
set -eu

work=$(mktemp -d)
trap 'rm -rf "$work"' EXIT

# Each part has 2^25 readings, of which a quarter are one above the lowest.
yes -- "$(printf '%s\n' -2147483647 -2147483648 -2147483648 -2147483648)" | head -n 33554432 > "$work/part"
"$PROGRAM" "$work/park" create
for _ in $(seq 128); do "$PROGRAM" "$work/park" append "$work/part"; done

code=0
echo 1 | "$PROGRAM" "$work/park" append 2> /dev/null || code=$?
test $code = 1
test "$("$PROGRAM" "$work/park" total)" = -9223372035781033984
"$PROGRAM" "$work/park" read --from 4261412864 | cmp - "$work/part"
test "$("$PROGRAM" "$work/park" overview 65536 | cut -d ' ' -f 4 | uniq -c | sed "s, *,,")" = "65536 -2147483647.75"

# The largest adjustment takes every reading to 0 or -1, and its opposite takes them back.
code=0
"$PROGRAM" "$work/park" adjust 0 4294967296 -1 2> /dev/null || code=$?
test $code = 1
"$PROGRAM" "$work/park" adjust 0 4294967296 2147483647
test "$("$PROGRAM" "$work/park" total)" = -3221225472
"$PROGRAM" "$work/park" adjust 0 4294967296 -2147483647
test "$("$PROGRAM" "$work/park" total)" = -9223372035781033984

echo 2147483647 | "$PROGRAM" "$work/park" replace 4294967295
test "$("$PROGRAM" "$work/park" total)" = -9223372031486066689
test "$("$PROGRAM" "$work/park" check)" = ok
"$PROGRAM" "$work/park" status

# Erasing all but the first reading and the last gives back nearly all of the space.
"$PROGRAM" "$work/park" erase 1 4294967295
test "$("$PROGRAM" "$work/park" total --count)" = "0 2"
test "$("$PROGRAM" "$work/park" gaps)" = "1 4294967295"
test "$("$PROGRAM" "$work/park" check)" = ok
test "$(cat "$work"/park/pages-* | wc -c)" -le 65536
