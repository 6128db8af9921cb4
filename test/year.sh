#!/bin/sh
# Runs a year of readings through each command of $PROGRAM, and compares the answers with awk's.
set -eu

awk 'BEGIN { srand(1); for (t = 0; t < 86400; t++) print int(420 + 80 * sin(t / 13751) + 50 * rand()) }' > day
day_total=$(awk '{ total += $1 } END { printf "%.0f", total }' day)
year() { for _ in $(seq 365); do cat day; done; }

"$PROGRAM" park create
year | "$PROGRAM" park append
test "$("$PROGRAM" park read | cksum)" = "$(year | cksum)"
test "$("$PROGRAM" park total)" = $((365 * day_total))
test "$("$PROGRAM" park overview 86400 | cut -d ' ' -f 3 | uniq -c | sed "s, *,,")" = "365 $day_total"
test "$("$PROGRAM" park overview $((200 * 86400)) | cut -d ' ' -f 1-3 | paste -s -d ' ' -)" = \
  "0 17280000 $((200 * day_total)) 17280000 31536000 $((165 * day_total))"

# Fingerprints may add 2% to the bytes that format 1 took.
bytes() { "$PROGRAM" park status | sed -n 's/^bytes //p'; }
test "$(bytes)" -le $((64598040 * 102 / 100))

# Adjusting nearly all of it writes only the pages above the two edges, and so does a minute.
timeout 30 "$PROGRAM" park adjust 1 31535999 15 --pages 2> touched
test "$(cat touched)" = "levels: pages: 123673 read, 7 written, 0 released"
test "$("$PROGRAM" park total)" = $((365 * day_total + 15 * 31535998))
"$PROGRAM" park adjust 1000000 1000060 -500 --pages 2> touched
test "$(cat touched)" = "levels: pages: 4 read, 4 written, 0 released"
test "$("$PROGRAM" park read --from 950400 --to 1036800 | cksum)" = \
  "$(awk '{ print $1 + 15 - (NR > 49600 && NR <= 49660 ? 500 : 0) }' day | cksum)"
"$PROGRAM" park adjust 1000000 1000060 500
"$PROGRAM" park adjust 1 31535999 -15
test "$("$PROGRAM" park read | cksum)" = "$(year | cksum)"

# Ten minutes are corrected in six pages, and a total of most of the year reads seven.
yes 400 | head -n 600 | "$PROGRAM" park replace 1000000 --pages 2> touched
test "$(cat touched)" = "levels: pages: 6 read, 5 written, 1 released, 1 moved"
test "$("$PROGRAM" park total --from 1000000 --to 1000600)" = 240000
"$PROGRAM" park total --from 12345 --to 30000001 --pages 2> touched > /dev/null
test "$(cat touched)" = "levels: pages: 7 read, 0 written, 0 released"

# This correction crosses second 2^24, where two pages meet in each of three tiers.
around() { "$PROGRAM" park read --from 16776000 --to 16778000; }
sum() { awk '{ total += $1 } END { printf "%.0f", total }' "$1"; }
around > before
seq 600 > correction
{ head -n 916 before; cat correction; tail -n 484 before; } > after
old_total=$("$PROGRAM" park total --from 1)
"$PROGRAM" park replace 16776916 correction
around | cmp - after
test "$("$PROGRAM" park total --from 1)" = $((old_total - $(sum before) + $(sum after)))
test "$("$PROGRAM" park check)" = ok

# They weigh most when the noise is slight, and its pages are the narrowest.
awk 'BEGIN { srand(1); for (t = 0; t < 86400; t++) print int(420 + 3 * rand()) }' > day
year | "$PROGRAM" park replace 0
test "$(bytes)" -le $((33281560 * 102 / 100))

# A year of silence leaves nothing on the shelves.
yes 0 | head -n 31536000 | "$PROGRAM" park replace 0
test "$(cat park/pages-* | wc -c)" -eq 0
