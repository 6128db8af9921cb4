# levels

A store for a loudness reading every second, for years. It keeps only the readings' Haar transform,
their totals and left-right differences at finer and finer scales, tiled into pages. An overview
reads just the coarse pages, a correction rewrites just the pages above and within its stretch, and
a page of zeros takes no space.

Build it with `stet release -o out/levels`, and put out/ on your PATH.

    $ levels park create
    $ printf '%s\n' 412 415 409 780 795 411 408 | levels park append
    $ levels park overview 3
    0 3 1236 412.00
    3 6 1986 662.00
    6 7 408 408.00
    $ printf '%s\n' 410 413 | levels park replace 3 --pages
    levels: pages: 4 read, 4 written, 0 released
    $ levels park read --from 2 --to 5
    409
    410
    413
    $ levels park total
    2878

| `levels FOLDER …` | What it does |
|-|-|
| `create` | Starts an empty series in the folder |
| `append [FILE]` | Adds readings at the end. With `--at SECOND`, only if the series ends there |
| `replace START [FILE]` | Corrects the readings from second START on |
| `read` | Prints the readings |
| `total` | Prints their total |
| `overview WIDTH` | Prints the start, end, total and mean of every WIDTH seconds |
| `status` | Prints the number of readings, and the pages and bytes in use, directory included |
| `check` | Reads every page, and checks that the zoom levels fit together |

Readings are signed 32-bit whole numbers, one to a line, from FILE or standard input. Seconds count
from 0, and a series has up to 2^32. `read`, `total` and `overview` take `--from SECOND` and
`--to SECOND`, and leave out the second of `--to`. `--pages` says how many pages of coefficients a
command touched. The exit code is 1 if the request is refused, 2 for a bad command line, 3 if a file
can't be read or written, and 4 if the series is damaged.

A year of noisy readings takes 65 MB. Loading it, or printing it all, takes about a second, and a
total or a short correction takes milliseconds. A commit is held in memory, at about 7 bytes a
reading, so load decades a few years at a time. Queries stream. To back up a series that's in use,
hold its lock: `flock -s park cp -r park backup`.

## How it works
Each module in src/ begins with its design. From the top down:

| Module | Its job |
|-|-|
| series | The engine's front: ranges, rows and writes |
| haar | The transform: queries and corrections, in terms of differences |
| tiles, pages | Which page has each difference. Four tiers of pages cover 32 levels |
| page_store | The directory of pages, releasing them, and keeping the files free of gaps |
| slots | A page's bytes, in 8, 16, 32 or 64 bits a number, with a checksum |
| volume | The files, the lock and the journaled commit |

## What's proved, and what's tested
**Proved,** for every call that returns:
- The transform gives the exact total between any seconds, and so the exact readings, as long as the
  storage gives it the series' true differences.
- It reads a difference only if one of the query's edges falls inside that difference's span, and
  the end of the series doesn't count as an edge.
- A correction writes only differences above or within its stretch. On the same condition, they're
  the corrected series' differences, and none that changes is left out.
- Spans with different middles never share a place in a page, and a page decodes to what was encoded.
- The routine that releases a page is only given zeros, and the one that gives it a slot never is.
- A commit touches no page file until it has saved its journal, and lets the journal go only after
  writing and then syncing each page file without a failure.

**Only tested:**
- That the storage gives back what it was given: open pages, the directory, and moving pages. These
  are compared with plain models, as is the exact space that pages take.
- That a change is all or nothing. Tests try a kill, a power cut and a failing disk at each file
  operation on a simulated machine, and kill the real program. They assume that a disk keeps what it
  syncs, and that a torn write spoils only the bytes being written.
- Commands running at the same time, cutting a range into rows, and reading and printing text.
- Real sizes: a year in test/year.sh, and all 2^32 seconds in slow/longest.sh.

**Checked as it runs:** each page's checksum and key, and that each total and difference split into
two totals that readings could have. That notices damaged bytes, but may miss intact files from
different backups that were mixed in one folder.
