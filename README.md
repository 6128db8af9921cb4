# levels

`levels` is a command that stores a loudness reading for every second, for years on end. It's for
park recordists, who want to see a season at a glance, zoom in to a minute, and now and then replace
a stretch that the wind spoiled. Every reading and every total comes back exactly, and each change
is made whole or not at all, even if the power fails.

It doesn't keep the readings themselves. It keeps their Haar transform, which is their total and
their left-right differences at finer and finer scales, tiled into pages. So an overview reads just
the coarse pages, a correction rewrites just the pages above and within its stretch, and a page of
zeros takes no space. [The last section](#whats-proved-and-whats-tested) says what's proved of all
this, and what's only tested.

## Getting started
Build the program, and put it on your PATH:

    stet release -o out/levels
    export PATH="$PWD/out:$PATH"

A series lives in a folder of its own, which is `park` here. Start one, and add seven seconds of
readings. They're whole numbers in any unit that you like, such as tenths of a decibel.

    $ levels park create
    $ printf '%s\n' 412 415 409 780 795 411 408 | levels park append

An overview has a row for every few seconds, with its start, its end, its total and its mean. Time
is counted in seconds since the series began, and there's no calendar.

    $ levels park overview 3
    0 3 1236 412.00
    3 6 1986 662.00
    6 7 408 408.00

A gust spoiled seconds 3 and 4, so replace them. Every zoom then shows the correction.

    $ printf '%s\n' 410 413 | levels park replace 3 --pages
    levels: pages: 4 read, 4 written, 0 released
    $ levels park read --from 2 --to 5
    409
    410
    413
    $ levels park total
    2878

## Commands

| `levels FOLDER …` | What it does |
|-|-|
| `create` | Starts an empty series in the folder |
| `append [FILE]` | Adds readings at the end. With `--at SECOND`, only if the series ends there. With `--skip-to SECOND`, from that second on |
| `replace START [FILE]` | Corrects the readings from second START on |
| `erase START END` | Makes the seconds from START up to END missing, and drops their readings |
| `adjust START END AMOUNT` | Adds AMOUNT to each reading from second START up to END |
| `read` | Prints the readings |
| `total` | Prints their total |
| `overview WIDTH` | Prints the start, end, total and mean of every WIDTH seconds |
| `gaps` | Prints the start and end of each run of missing seconds |
| `status` | Prints the number of seconds, missing ones too, as `readings`, and the pages and bytes in use, directory included |
| `check` | Reads every page, and checks that the zoom levels fit together |

Readings are signed 32-bit whole numbers, one to a line, from FILE or standard input. A line of `NA`
is a missing second. Seconds count from 0, and a series has up to 2^32, missing ones included.
`read`, `total`, `overview` and `gaps` take `--from SECOND` and `--to SECOND`, and leave out the
second of `--to`. The exit code is 1 if the request is refused, 2 for a bad command line, 3 if a
file can't be read or written, and 4 if the series is damaged.

`--pages` says how many pages of coefficients a command read, wrote and released. A page counts as
released only if it was stored before. If a change moves other pages into the slots that it frees,
the line ends with their number, as in `2058 read, 4 written, 2056 released, 2055 moved`. That counts
each page once, and leaves out those that were also written or released.

Every line must end in LF or CR LF, the last one too, since a recorder that dies while writing 412
leaves `41`. A CR alone is no ending. Otherwise `append` and `replace` store nothing, exit with 1 and
say `levels: line 3: no line ending, so the reading may be cut short`. Input of no bytes is no
readings.

A year of noisy readings takes 65 MB. Loading it, or printing it all, takes about a second, and a
total or a short correction takes milliseconds. A commit is held in memory, at about 7 bytes a
reading, or 16 for the widest numbers, so load decades a few years at a time. Queries stream.

## Seconds that nobody recorded
A battery dies after four seconds, and the recorder comes back at second 9. Later it turns out that
wind spoiled seconds 10 and 11, and that a spare recorder caught second 4.

    $ levels marsh create
    $ printf '%s\n' 401 NA 0 410 | levels marsh append
    $ printf '%s\n' 300 780 795 305 | levels marsh append --at 4 --skip-to 9
    $ levels marsh gaps
    1 2
    4 9
    $ levels marsh erase 10 12
    $ levels marsh overview 4 --count
    0 4 811 270.33 3
    4 8 0 NA 0
    8 12 300 300.00 1
    12 13 305 305.00 1
    $ echo 398 | levels marsh replace 4
    $ levels marsh read --from 3 --to 6
    410
    398
    NA
    $ levels marsh total --count
    1814 6

**`erase` can't be undone.** The readings are gone once it succeeds. To keep them, first save what
`read --from START --to END` prints, which `replace START` can put back.

A total is the sum of the recorded readings, and a mean divides it by the recorded seconds, or is
`NA` if there are none. `--count` adds their number to each line of `total` and `overview`. A zero
is a reading like any other. Runs that touch are one gap, whose end is the second after its last.

`--skip-to` and its input are one change, and with no input the series ends at that second. It's
refused if the series ends further on, so it's safe to repeat. `--at` checks the end before the skip.

**A mistyped `--skip-to` can't be undone,** since nothing shortens a series. The only way back is to
copy the seconds that you want into a new one, with `levels new create` and then
`levels marsh read --to SECOND | levels new append`.

**To fill gaps from a script, save their list first.** A change waits for every running query, and a
query waits for its output to be read. So `levels marsh gaps | while read …; do … replace …; done`
waits forever once the list overfills the pipe, and it holds up the recorder too. Write
`levels marsh gaps > list`, and have the loop read that file.

A long gap takes pages only at its edges, so skipping a century takes milliseconds, and so does
erasing, listing or checking it. Erasing a year of readings takes about a second, and gives back
their pages. Other pages move into those slots as part of the commit, so erase decades a few years
at a time. Input that has any `NA` takes about 5 more bytes of memory a line, so use `--skip-to`
for a long outage.

## A microphone that read high or low
A calibration check shows that a microphone has read 1.5 dB too low since it was swapped at second
2. The readings are in tenths of a decibel, so each one from there to the end needs 15 more.

    $ levels ridge create
    $ printf '%s\n' 412 415 394 NA 780 396 | levels ridge append
    $ levels ridge total --from 2 --to 6
    1570
    $ levels ridge adjust 2 6 15
    $ levels ridge read --from 1
    415
    409
    NA
    795
    411
    $ levels ridge total --from 2 --to 6
    1615

**Don't run it twice.** Adjustments add up, so a second run adds another 15, and nothing records
that the first was made. The opposite one, `adjust 2 6 -15`, takes it back. One that was killed, or
that exited with 3, may have been made in full, so note the stretch's total first, as above. Then to
find out, run `levels ridge append < /dev/null`, which makes the outcome last through a power cut.
Once that succeeds, adjust again only if the total is still the old one.

AMOUNT is a whole number from -2147483647 to 2147483647, and readings may go below zero. Missing
seconds stay missing. If any reading wouldn't fit in 32 bits, `adjust` changes nothing, exits with 1
and says `levels: the reading at second 4 wouldn't stay between -2147483648 and 2147483647`.

Adjusting a year takes about a second, and a minute takes milliseconds. It reads the stretch's
pages, but writes only those above its edges and the edges of its gaps. A year with dropouts all
through it has every page written, in about two seconds and 150 MB of memory. A huge AMOUNT takes
more, which was about 650 MB for a year with one second in 20 missing. So adjust decades of those a
few years at a time.

## Backing up and restoring
Run these steps in the folder that has `park`. They need `flock` and GNU coreutils, as on Linux. The
recorder can keep running, and `park` and `backups` may be links, as to another disk. Each has
succeeded only if it exits with 0.

### To back up

    sh -eu <<'END'
    mkdir -p backups
    exec 8< backups
    flock 8
    if [ backups/latest -ef backups/a ]; then new=b; else new=a; fi
    copy=$PWD/backups/$new
    sync . backups
    rm -rf "$copy"
    mkdir "$copy"
    (cd ./park; flock -s . cp -p head pages-8 pages-16 pages-32 pages-64 "$copy")
    levels "$copy" check
    sync "$copy"/* "$copy" backups
    ln -sfn $new backups/next
    mv -T backups/next backups/latest
    sync backups
    END

The backup is `backups/latest`, which you can query like any series. It's a link to `a` or `b`, and
passes to the other only once a new copy there is whole, checked and on the disk. So a backup that's
interrupted, or that finds damage, leaves the last good one. Allow room for two copies, on a disk
that can hold links. Changes wait while the files are copied. Don't back up with hard links, as
`cp -al` does, since a change writes its pages in place.

### To restore

    sh -eu <<'END'
    exec 8< backups
    flock 8
    from=$PWD/backups/latest
    levels "$from" check
    folder=$(realpath park)
    mkdir -p "$folder"
    cd "$folder"
    rm -rf restoring
    mkdir restoring
    cp -p "$from/head" "$from"/pages-* restoring
    sync restoring/* restoring ..
    exec 9< .
    flock 9
    old=$(mktemp -d replaced-XXXXXX)
    for file in head pages-*; do [ ! -e "$file" ] || mv "$file" "$old"; done
    sync "$old" .
    mv restoring/pages-* .
    sync .
    mv restoring/head .
    sync .
    rm -r restoring
    echo "What was replaced is in park/$old"
    END

This exchanges the files during a turn of its own, so each command comes wholly before it or after
it. If it's interrupted, run it again. Until then `park` is as it was, or restored, or has no head,
and so can't be changed.

The series then ends where the backup did, so a recorder that has to keep time should use
`--skip-to`. Later readings are still in the `replaced-` folder, which you can query, and remove
when you're done with it.

You can also give another folder the name `park`, by a rename or a link. A command that has
already opened the old one stays with it, even if it's still waiting, and makes its change there.

## Backups that get mixed
A folder has four page files, in which each page has a *slot*, and a file called `head`. The head
has the series' length and total, and the *journal* of a change that's under way.

The head says which moment of the series a folder holds, so a whole folder from an earlier day is a
good series. A page from another moment or another series is damage, as after a restore that stopped
halfway. A query that needs it exits with 4 after only right rows, a change that would build on it
or move it exits with 4 and stores nothing, and `check` reports it.

A page file that goes on past the last slot that the head counts is damage too, as when an old head
is put among newer pages. `check` reports it, and every change exits with 4 and touches no file,
since those pages may be the only copies. Queries answer as far as the head's own pages are there.
To get going again, put back the right head, or restore a whole backup. If you have neither, and
`read` succeeds, copy the series as shown under [Formats](#formats), without the `check`. The copy
has only the seconds that the head counts.

**Two kinds of head can hide such a mixture,** because an interrupted change leaves extra slots
behind them too: one that still has a journal, and one of a series that has seconds but no pages,
such as all zeros. There the extra slots are reported only if one has detail past the series' end.
Otherwise `check` accepts them, and the next change cuts them off and writes the journal over the
pages. So after a restore that stopped halfway, restore again before you change anything.

A page is known by a fingerprint of its bytes, from XXH64. **The chance that a wrong page passes is
about 1 in 68 billion.** That's against accidents, and not against someone who forges a page.

## Formats
A folder has one of three formats, and this program reads and changes them all.

| Format | What's in it | When this program writes it |
|-|-|-|
| 1 | Readings, in pages that have no fingerprint | Never |
| 2 | Readings, in pages that are *protected* by a fingerprint | While no second is missing |
| 3 | The same as format 2, and which seconds are missing | While any second is missing |

**A program that was built before a format existed refuses a folder in it.** It exits with 4 and
says that the head isn't valid, though nothing is damaged.

When a format 1 folder is changed, each page that's written or moved is protected from then on. The
others stay format 1 pages, so a wrong copy of one can still pass for the right one. To protect them
all, stop the recorder and copy the series:

    levels park check
    levels new create
    levels park read | levels new append
    levels new status

If `new` has as many readings as `park`, use it in park's place. Copy decades a few years at a time,
with `--from` and `--to`. The copy has what the folder reads as now, so if it may have been mixed
already, start from a whole backup.

## How it works
Each module in src/ begins with its design. From the top down:

| Module | Its job |
|-|-|
| main, text | The command line, reading input and wording the answers |
| series | The engine's front: what's refused, the one path of every change, and checks |
| queries | A range's total, and cutting a range into rows |
| gaps | Finding the runs of missing seconds |
| changes | Recording, erasing and adjusting, in terms of two layers: the readings, and which seconds are missing |
| haar | Each layer's transform. Its parts in src/haar/ have the totals, the checks, the writes, and the spec functions and lemmas for their claims |
| tiles, pages | Which page has each difference. Four tiers of pages cover a layer's 32 levels |
| page_store | The directory of pages and their fingerprints, releasing them, and keeping the files free of gaps |
| traffic | The counts for `--pages` |
| slots | A page's bytes, in 8, 16, 32 or 64 bits a number, with a checksum and a fingerprint |
| volume | The page files, and the journaled commit |
| heads | The head's bytes |
| folders | Finding a series' folder, and waiting for a turn |

A module's tests are beside it. The command and the engine have more, with a file for each rule, in
src/main_tests/ and src/series_tests/. The scripts in test/ and slow/ run the built program.
`stet prove --thorough` proves the claims, and `stet test --thorough --scripts` runs all but slow/.

## What's proved, and what's tested
**The arithmetic is proved,** for every series, given that the storage gives back what was put in
it. Totals, readings and gaps are exact. A query reads no detail finer than its answer needs. A
correction, an erasure or an adjustment changes just its own seconds, and writes only the
coefficients above and within them.

**The storage's main steps are proved, one at a time.** A page reads back as it was encoded, and is
used only if its checksum, and its fingerprint if it has one, are right. A page that's stored with
any number in it gets a slot, and a page of zeros gives its slot up. A commit saves its whole journal
before it writes any of that change to a page file.

**That the parts work together is only tested,** against plain models and at real sizes. So is what
follows from it: that a change survives a kill, a power cut or a failing disk whole or not at all,
that commands take turns, and that damage and mixed backups never give a wrong answer. The command
line, the means and the printing are only tested too.

The rest of this section gives the details. In it, a *span* is a stretch that comes of halving all
time again and again, and its *difference* is its left half's total minus its right half's. A page
file is also called a *shelf*.

### Proved
Each part below is proved given that the parts under it work. The proofs don't rule out a crash or a
hang.

Queries, given that the storage gives the series' true differences:
- The total and the number of missing seconds are exact, for a range, for each row of an overview
  and for each second that's read, even if the query fails later. Working out a mean is only tested.
- The rows cover the range in order and once each, and only the last can be short.
- `total`, `overview` and `read` read a difference only if the range or one of its rows starts or
  ends inside its span. The end of the series doesn't count.
- Each gap is a whole run of missing seconds, cut at the range, even if the query fails later. They
  come in order, and leave out no missing second. `gaps` reads no difference for a span that's
  wholly recorded or wholly missing.
- A range is refused only if it's backwards or goes past the end. A query never commits.

Input is accepted only if it's empty or ends in LF, and then it gives one second for each LF. Which
number or `NA` each line gives, and that good input is accepted, are only tested.

Corrections, appends and erasures, given that the storage gives true differences, and is right about
where they're all zero:
- Each second of the stretch gets its new reading or becomes missing, and every other second is as
  it was. Every difference that this changes is written, with its right value.
- They write only differences above or within their stretch.
- A skip erases just the seconds from the series' end to its own second, and then appends there.
  Each of the two is proved, and that they work together is only tested.
- Each makes at most one commit, after the open pages are put back, and with the new length, total
  and number of missing seconds in it.

Adjustments, given true differences to read:
- Each reading of the stretch gains the amount. A missing second stays missing, every other second
  is as it was, and the series ends where it did. Every difference that this changes is written,
  with its right value.
- They write only the readings' differences above or within their stretch.
- One is refused just if its range is backwards or goes past the end, or a reading wouldn't fit in
  32 bits, and then nothing is committed. Which second the message names is only tested.
- The opposite of one that succeeded isn't refused, and gives every second back as it was.
- The command makes one adjustment at most, of the range and amount that it was given, in one commit
  with the new total.

Open pages, which are those held in memory, given that the page store gives back what it was given:
- A difference reads back as it was last set, in whatever order pages are opened, and setting one
  changes no other. Once the open pages are put back, the store has them all.
- A span is said to have no detail only if all its differences are zero, given that the page store
  overlooks none of its pages.
- No two spans of the tree share a place in a page, and nor do the two layers.
- Reading or setting a difference asks the store for no page but its own, which has just eight zoom
  levels. The store also reads directories, and in a change, the pages that it moves to free slots.

The page store and the files:
- A page decodes to what was encoded.
- A page that's put in the store with any number in it is written to a slot, which is then listed
  for it with the fingerprint of those bytes. A page of zeros has its slot vacated and its entry
  cleared. That nothing else is released on the way is only tested.
- A page or directory that's read or moved is intact, and has the slot and the fingerprint that are
  listed for it, in the directory above or the head. A page that isn't listed reads as zeros. That
  this tells one moment's pages from another's, and accepts the right ones, is only tested. A
  format 1 page has no fingerprint, so a wrong copy of one can pass.
- A commit writes none of its change to a page file until it has saved a head that reads back with
  the whole change in its journal. It writes only the journal's slots, each in its place, and cuts
  off no other slot that the head counts. It lets the journal go only after writing them all and
  syncing each file. If an earlier commit was found unfinished, it first syncs the folder, and
  carries out that one's journal in the same way. Finding it is only tested.
- A command opens its folder once, and reaches the lock and the series' files only through that.
- Every command asks for the same lock before it reads the head, shared by a query and exclusive
  for a change. `create` saves a head only if it then finds no series. Holding the lock to the end,
  and what counts as a series, are only tested.

### Only tested
It isn't proved that these parts work together, that the page store gives back what it was given, or
that the command line is read and the answers are printed rightly. Nor is it proved that `append`,
`replace` and `erase` pass on the seconds that they were given. Tests cover those, and also these:
- The whole engine against plain models, including where the upper tiers' pages meet, up to second
  2^32. The page store's directory, its moves and the exact space that it takes have a model too.
- That a change is all or nothing. Tests try a kill, a power cut and a failing disk at each file
  operation on a simulated machine, also with an earlier change left in the journal. On one shelf
  they try every pair of those faults in two commits. test/kills.sh kills the real program. They
  assume that a disk keeps what it syncs, and that a torn write spoils only the bytes being written.
  For the longer changes, `stet test --thorough` tries most of those faults, and `--for` the rest.
- That the disk which a change needed is enough to finish it, whatever interrupted it.
- That a retried append lasts, and that a change which stays in the journal gets its warning.
- That an empty append settles whether an adjustment was made, and that the opposite adjustment
  gives back the space too. In a format 1 folder it doesn't, since the new fingerprints stay.
- That queries run side by side and change no file, that a change waits until none is running, and
  that a long wait is reported once.
- That each command works on just one series, in that one's turn, if a rename or a link gives the
  name to another before any file operation, or during the wait.
- That a changed byte in the head, the journal or any shelf is reported, after only right rows, and
  that `check` finds a wrong difference or count, a missing second with a reading, anything past the
  end, a stray slot, a stored page of zeros or a bad directory.
- That no mixture of slots and files from other moments and series gives a wrong number or gap,
  before a change or after it, and that `check` reports it.
- That a file which goes on past its last slot stops every change, and that what a kill or a power
  cut leaves doesn't.
- The steps to back up and to restore, as printed. test/backups.sh stops them at each program that
  they run, but cuts no power.
- Reading and printing text, and the examples on this page, which test/examples.sh runs as shown.
- Reading, changing and protecting a format 1 folder, also with a change in its journal. That a
  series with nothing missing is in format 2, byte for byte, and that format 2's way of reading a
  head refuses format 3. The samples are in src/golden/.
- The pages and time that a long gap takes, and that `--pages` agrees with what changed in the files.
- Real sizes: a year in test/year.sh, a missing century and a year of dropouts in test/outages.sh,
  and all 2^32 seconds in slow/longest.sh.

### Checked as it runs
The program checks each page's checksum, key and fingerprint, and that each total and difference
split into two totals, or counts, that a series could have. A change that writes the last second
also checks that no total of readings lies past the end.
