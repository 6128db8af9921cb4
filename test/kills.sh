#!/bin/sh
# Kills $PROGRAM at different moments of a large correction. Each time, the readings and the overview
# have to be all from before it or all from after it.
set -eu

# One recording needs wider numbers than the other, so every page moves to another shelf.
seq 1000000 > loud
awk '{ print $1 % 3 }' loud > quiet
for name in loud quiet; do
  awk '{ total += $1 } NR % 50000 == 0 { printf "%.0f\n", total; total = 0 }' $name > $name.totals
done

"$PROGRAM" park create
"$PROGRAM" park append loud
old=loud
new=quiet
for milliseconds in $(seq 10 2 90); do
  code=0
  timeout -s KILL "0.0$milliseconds" "$PROGRAM" park replace 0 $new || code=$?
  test $code = 0 || test $code = 137

  "$PROGRAM" park read > found
  if cmp -s found $new; then
    replaced=$old old=$new new=$replaced
  else
    test $code != 0
    cmp found $old
  fi

  "$PROGRAM" park overview 50000 | cut -d ' ' -f 3 | cmp - $old.totals
  test "$("$PROGRAM" park check)" = ok
done

# The same goes for an erasure, and the gaps and counts have to go with the readings.
awk '{ print (NR > 1000 && NR <= 900000 ? "NA" : $1) }' loud > erased
for milliseconds in $(seq 10 4 90); do
  "$PROGRAM" park replace 0 loud
  code=0
  timeout -s KILL "0.0$milliseconds" "$PROGRAM" park erase 1000 900000 || code=$?
  test $code = 0 || test $code = 137

  "$PROGRAM" park read > found
  counted="$("$PROGRAM" park gaps)/$("$PROGRAM" park total --count | cut -d ' ' -f 2)"
  if cmp -s found erased; then
    test "$counted" = "1000 900000/101000"
  else
    test $code != 0
    cmp found loud
    test "$counted" = /1000000
  fi

  test "$("$PROGRAM" park check)" = ok
done

# An adjustment among gaps writes every page. It's made once or not at all.
awk '{ print (NR % 10 ? $1 : "NA") }' loud > patchy
awk '{ print (NR % 10 ? $1 + 70000 : "NA") }' loud > adjusted
for milliseconds in $(seq 10 4 98); do
  "$PROGRAM" park replace 0 patchy
  code=0
  timeout -s KILL "0.0$milliseconds" "$PROGRAM" park adjust 0 1000000 70000 || code=$?
  test $code = 0 || test $code = 137

  "$PROGRAM" park read > found
  if ! cmp -s found adjusted; then
    test $code != 0
    cmp found patchy
  fi

  test "$("$PROGRAM" park check)" = ok
done

# The next change clears up after them all.
"$PROGRAM" park append < /dev/null
test "$(ls -A park | wc -l)" -eq 5
test "$(wc -c < park/head)" -lt 100
