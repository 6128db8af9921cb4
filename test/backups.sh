#!/bin/sh
# Runs README.md's steps to back up and to restore, as they're printed there, with $PROGRAM as
# `levels`.
set -eu

if ! command -v flock > /dev/null || ! mv --version > /dev/null 2>&1; then
  echo "README.md's steps need flock and GNU coreutils" > "$SKIP_FILE"
  exit 0
fi

# Prints the block of steps that follows a heading.
steps() {
  sed -n "/^### $1\$/,/^    END\$/s/^    //p" "$(dirname "$0")/../README.md" | grep .
}

top=$PWD
steps "To back up" > back_up
steps "To restore" > restore
back_up() { sh "$top/back_up" > /dev/null; }
restore() { sh "$top/restore" > /dev/null; }
mkdir bin faulty
ln -s "$PROGRAM" bin/levels
PATH=$top/bin:$PATH

# With these on the PATH, the steps stop at the program that's run when `countdown` reaches 0. A
# copy gets halfway first.
for name in cp flock levels ln mkdir mktemp mv realpath rm sync; do
  cat > faulty/$name <<END
#!/bin/sh
read -r left < "$top/countdown"
echo \$((left - 1)) > "$top/countdown"
if test \$left != 0; then exec "$(command -v $name)" "\$@"; fi
if test $name = cp; then ulimit -f 8; "$(command -v $name)" "\$@"; fi
exit 137
END
  chmod +x faulty/$name
done

interrupted() { echo "$1" > "$top/countdown"; (PATH=$top/faulty:$PATH; "$2") 2> /dev/null; }
holds() { test "$(levels "$1" check)" = ok && levels "$1" read | cmp -s - "$2"; }
refused() { if "$@" > /dev/null 2>&1; then return 1; fi; }

for folder in park "another disk"; do
  mkdir "$top/with $folder"
  cd "$top/with $folder"
  levels "$folder" create
  test "$folder" = park || ln -s "$folder" park

  # Each backup has the series as it then was, and keeps it so. A restore brings that back, and sets
  # aside what it replaces.
  for round in 1 2 3; do
    seq 5000 | levels park append
    levels park read > saved
    back_up
    levels park erase 0 $round
    seq 5000 | levels park append
    levels park read > live
    holds backups/latest saved

    restore
    holds "$folder" saved
    holds park/replaced-* live
    rm -r park/replaced-*
    levels park erase 0 $round
    holds backups/latest saved
  done

  # Wherever a backup stops, the last good one or the new one is there, and the next one works.
  for step in $(seq 0 50); do
    levels park adjust 0 9 1
    levels park read > live
    if interrupted $step back_up; then break; fi
    holds backups/latest saved || holds backups/latest live
    if holds backups/latest live; then cp live saved; fi
  done
  test $step -gt 5 -a $step -lt 50
  holds backups/latest live
  cp live saved

  # Wherever a restore stops, the series is the old one or the backup, or else it can't be changed.
  for step in $(seq 0 50); do
    seq 5000 | levels park append
    levels park read > live
    if interrupted $step restore; then break; fi
    holds park live || holds park saved || refused levels park erase 0 0
    restore
    holds park saved
  done
  test $step -gt 5 -a $step -lt 50
  holds park saved
  holds backups/latest saved

  # A damaged series isn't backed up, and one that has lost a file or its folder can be restored.
  for harm in 'echo >> park/pages-8' 'rm park/head' 'rm park/pages-16' 'rm -r "$folder"'; do
    eval "$harm"
    refused back_up
    holds backups/latest saved
    restore
    holds "$folder" saved
  done

  # A damaged backup isn't restored.
  levels park erase 0 100
  levels park read > live
  : > backups/latest/pages-16
  refused restore
  holds park live

  # Both wait for a command that has its turn.
  back_up
  levels park erase 0 200
  levels park read > later
  for waiting in back_up restore; do
    exec 7< park
    flock 7
    $waiting &
    sleep 1
    test $waiting = restore || holds backups/latest live
    test $waiting = back_up || test "$(ls park | grep -c replaced-)" = "$replaced"
    flock -u 7
    wait $!
    holds backups/latest later
    replaced=$(ls park | grep -c replaced-)
  done

  # Beside a recorder, a backup has every batch that came before it. No batch is refused.
  rm -r "$folder"
  levels "$folder" create
  (for _ in $(seq 5000); do test -e stop || seq 600 | levels park append; done) &
  recorder=$!
  trap 'touch stop; wait' EXIT
  length() { levels "$1" status | sed -n 's/^readings //p'; }
  for _ in $(seq 10); do
    earlier=$(length park)
    back_up & other=$!
    back_up
    wait $other
    test "$(length backups/latest)" -ge "$earlier"
    levels backups/latest read | awk '$1 != (NR - 1) % 600 + 1 { exit 1 } END { if (NR % 600) exit 1 }'

    levels park append --skip-to 4000000000 < /dev/null
    restore
    test -z "$(levels park gaps)"
    test "$(levels park check)" = ok
  done
  touch stop
  wait $recorder
done
