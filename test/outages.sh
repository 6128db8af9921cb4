#!/bin/sh
# Runs missing seconds through each command of $PROGRAM at real sizes: a century with no readings,
# and a year with dropouts. A command that went through the century second by second would time out.
set -eu

quickly() { timeout 10 "$PROGRAM" "$@"; }
bytes() { "$PROGRAM" "$1" status | sed -n 's/^bytes //p'; }

# A day at 292 that lost six hours.
"$PROGRAM" day create
yes 292 | head -n 36000 | "$PROGRAM" day append
yes 292 | head -n 28800 | "$PROGRAM" day append --skip-to 57600
test "$("$PROGRAM" day overview 86400 --count)" = "0 86400 18921600 292.00 64800"
test "$("$PROGRAM" day gaps)" = "36000 57600"

back=$((86400 + 100 * 31536000))
echo 7 | quickly day append --skip-to $back
quickly day erase 86400 $back --pages 2> touched
test "$(cat touched)" = "levels: pages: 14 read, 0 written, 0 released"
test "$(quickly day gaps --from 60000)" = "86400 $back"
test "$(quickly day overview 31536000 --count | cut -d ' ' -f 3- | uniq -c | sed "s, *,,")" = \
  "$(printf '%s\n' '1 18921600 292.00 64800' '99 0 NA 0' '1 7 7.00 1')"
quickly day adjust 0 $((back + 1)) -2
test "$(quickly day total --count)" = "$((64800 * 290 + 5)) 64801"
test "$(quickly day check)" = ok
test "$(bytes day)" -le 65536

# One second in ten is missing, and the answers are compared with awk's.
awk 'BEGIN { srand(1); for (t = 0; t < 86400; t++) print (t % 86399 && rand() < 0.1 ? "NA" : int(420 + 50 * rand())) }' > patchy
year() { for _ in $(seq 365); do cat patchy; done; }
"$PROGRAM" park create
year | "$PROGRAM" park append
test "$("$PROGRAM" park read | cksum)" = "$(year | cksum)"
test "$("$PROGRAM" park overview 86400 --count | cut -d ' ' -f 3,5 | uniq -c | sed "s, *,,")" = \
  "365 $(awk '$1 != "NA" { total += $1; count++ } END { print total, count }' patchy)"

awk '$1 == "NA" && !run { run = NR } $1 != "NA" && run { print run - 1, NR - 1; run = 0 }' patchy > gaps
"$PROGRAM" park gaps --to 86400 | cmp - gaps
test "$("$PROGRAM" park gaps | wc -l)" -eq $((365 * $(wc -l < gaps)))
test "$("$PROGRAM" park check)" = ok

# With so many gaps, an adjustment changes every page of the readings.
timeout 60 "$PROGRAM" park adjust 0 31536000 15
awk '{ print ($1 == "NA" ? $1 : $1 + 15) }' patchy > adjusted
mv adjusted patchy
test "$("$PROGRAM" park read | cksum)" = "$(year | cksum)"
test "$("$PROGRAM" park check)" = ok

# Erasing nearly all of it gives the space back.
"$PROGRAM" park erase 1 31535999
test "$("$PROGRAM" park gaps)" = "1 31535999"
test "$("$PROGRAM" park total --count)" = "$(($(head -n 1 patchy) + $(tail -n 1 patchy))) 2"
test "$(cat park/pages-* | wc -c)" -le 65536
test "$("$PROGRAM" park check)" = ok
