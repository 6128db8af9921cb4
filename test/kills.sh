#!/bin/sh
# Kills $PROGRAM at different moments of a large change. Each time, the readings, the overview, the
# gaps and the count have to be all from before it or all from after it.
set -eu

# `loud` needs wider numbers than `quiet`, so going between them moves every page to another shelf.
seq 1000000 > loud
awk '{ print $1 % 3 }' loud > quiet
awk '{ print (NR > 1000 && NR <= 900000 ? "NA" : $1) }' loud > erased
awk '{ print (NR % 10 ? $1 : "NA") }' loud > patchy
awk '{ print (NR % 10 ? $1 + 70000 : "NA") }' loud > adjusted

for name in loud quiet erased patchy adjusted; do
  awk '{ total += $1 } NR % 50000 == 0 { printf "%.0f\n", total; total = 0 }' $name > $name.totals
  awk '$1 == "NA" && !run { run = NR } $1 != "NA" && run { print run - 1, NR - 1; run = 0 }
    END { if (run) print run - 1, NR }' $name > $name.gaps
  grep -c -v NA $name > $name.count
done

# kill_after MILLISECONDS BEFORE AFTER CHANGE...
# The change would turn the readings in the file BEFORE into those in AFTER. This sets `now` to the
# one that the series is left with.
kill_after() {
  delay=0.0$1 before=$2 after=$3
  shift 3
  code=0
  timeout -s KILL $delay "$PROGRAM" park "$@" || code=$?
  test $code = 0 || test $code = 137

  "$PROGRAM" park read > found
  now=$after
  if test $code != 0 && ! cmp -s found $after; then now=$before; fi
  cmp found $now
  "$PROGRAM" park overview 50000 | cut -d ' ' -f 3 | cmp - $now.totals
  "$PROGRAM" park gaps > found
  cmp found $now.gaps
  "$PROGRAM" park total --count | cut -d ' ' -f 2 | cmp - $now.count
  test "$("$PROGRAM" park check)" = ok
}

"$PROGRAM" park create
"$PROGRAM" park append loud

# Each correction starts from whatever the last kill left.
now=loud
for milliseconds in $(seq 10 2 90); do
  if test $now = loud; then other=quiet; else other=loud; fi
  kill_after $milliseconds $now $other replace 0 $other
done

for milliseconds in $(seq 10 4 90); do
  "$PROGRAM" park replace 0 loud
  kill_after $milliseconds loud erased erase 1000 900000
done

# An adjustment among gaps writes every page.
for milliseconds in $(seq 10 4 98); do
  "$PROGRAM" park replace 0 patchy
  kill_after $milliseconds patchy adjusted adjust 0 1000000 70000
done

# The next change clears up after them all.
"$PROGRAM" park append < /dev/null
test "$(ls -A park | wc -l)" -eq 5
test "$(wc -c < park/head)" -lt 100
