# Reviews

## 2027-01-09, at a89c26f

### Bugs, worst first

**1. If another series takes the folder's name during a change, both series are destroyed, and the
change exits with 0.**

    levels a create; seq 30000000 | levels a append
    levels b create; seq 10 | levels b append
    ln -s a park
    levels park adjust 0 30000000 15 & sleep 0.1; ln -sfn b park; wait $!

- Right answer: one series is adjusted, or the command fails and neither changes. Either way both
  can still be read. NOTES.md's rule 5 says that a change is there whole or not at all, and for good
  once it succeeds.
- What it did: `adjust` exits with 0 and says nothing. `levels b total` then prints 450000465000000,
  with exit 0, where b's readings add up to 55. `levels a total` prints the unadjusted total. `read`
  and `check` exit with 4 on both, and no change mends them.
- It needs no link. `mv park old; mv backup park` at the same moment ruined both the series and its
  backup, in 3 tries of 3. README.md and NOTES.md advise restoring a whole folder, and don't say to
  stop the recorder for that.
- It needs no large change. With a loop appending 60 readings at a time, `mv park old; levels park
  create` left the new series damaged in 2 tries of 200.
- A rename with nothing in the folder's place gave exit 3 and did no harm. A swap under
  `flock park …` did none either.

**2. `--pages` leaves out the pages that a change moves.**

    levels park create; seq 1048576 | levels park append
    levels park erase 0 524288 --pages

- Right answer: about 2,050 written, or a count of those moved. README.md says that `--pages` gives
  "how many pages of coefficients a command touched".
- What it did: `pages: 2058 read, 4 written, 2056 released`. Comparing the files before and after
  shows 2,048 of the finest pages, all from outside the stretch, rewritten in other slots. So the
  figure hides most of what the commit wrote. No reading is wrong.

**3. A folder whose path ends in `/.` can't be used.**

    levels park create; levels park/. total

- Right answer: `0`, as for `park/`, `park/./` and, from inside it, `.`. A script gets such a path
  from `"$PWD/$dir"` when `dir` is `.`.
- What it did: exit 3, with `"(an invalid path, such as one with a name that's empty, . or .., or
  contains a slash)": the path or the operation is invalid`. `levels new/. create` says the same,
  and leaves an empty folder.

### For the owner to decide
Each was tried. They're documented or look deliberate, but could hurt someone.

- **README.md's backup line works only once.** Run `flock -s park cp -r park backup` again, and the
  new copy goes to backup/park. `backup` stays the first day's series and passes `check`, so someone
  who restores it loses every later reading without a warning.
- **A loop that fills gaps hangs once there are enough of them.**
  `levels park gaps | while read a b; do echo 0 | levels park replace $a; done` finishes with 5,000
  gaps. With 7,000, which overfill the pipe, it fills none and waits until it's stopped, saying
  after 10 s that it's waiting for the lock. The recorder's appends would wait too. NOTES.md says
  that a change waits for a query, but README.md doesn't say to save the list first.
- **A change can wipe out pages that `check` has just reported.** With the head from just after
  `create` among the pages of 100,000 readings, as after a restore that stopped early, `check` exits
  with 4. Then `append < /dev/null` exits with 0 and cuts every page file to 0 bytes, and `check`
  says `ok`. Should it refuse? Until then, the right head would have brought everything back.
- **A series with no pages isn't known to have lost its head.** After 1,000 zeros and `rm park/head`,
  `status` says that there's no series, with exit 1, and `create` succeeds. NOTES.md promises exit 3
  and a refusal, with no exception.
- **A first release's folder can still be mixed unnoticed,** as README.md says. Putting back the
  older pages-8 and pages-16 undid a correction that swapped two readings, and `check` said `ok`.
- **The memory for a huge AMOUNT can pass README.md's 500 MB.** Adjusting the first of two years by
  2000000000, with one second in 20 missing, took 650 MB.

NOTES.md's open question is as it says: in a first release's folder, an adjustment and its opposite
took `bytes` from 12400 to 19568. That harms nobody.

### Tried, with nothing found
- 52,000 random appends, skips, corrections, erasures and adjustments through the built program,
  about 1,500 of them killed. After each, `read`, `total`, `overview`, `gaps` and `check` were
  compared with a separate model. They used the widest readings, the seconds where pages meet, up to
  2^32, and folders written by builds of both earlier releases.
- 2,500 folders with a flipped bit, a file cut short, or all or part of a file from another moment,
  each read and checked before and after an erasure. None gave a wrong reading or gap.
- A kill that left a 2.3 GB journal, a limit on file size, other signals while reading input, closed
  or full standard streams, and four writers beside a reader.
- Odd amounts, ranges, folder names and lines, a 300 MB line, input from a named pipe or a partly
  read file, a series piped into itself, one inside another, and one reached through a link.
- A year each of noise, of the widest readings and of two kinds of dropouts. No command took 2 s.

Power cuts weren't tried, and nor was slow/longest.sh.

## 2027-01-09, second review, at 7f78651
This one looked where the first didn't. The code is the same, so the three bugs above are still open.

### Bugs

**1. After a kill, a disk that had room for the change can refuse every later change.**

On a disk with 25 MB free, kill an append just before it empties the journal:

    levels park create
    seq 5000000 | strace -o /dev/null -e inject=fsync:signal=KILL:when=6 levels park append
    levels park append < /dev/null

- Right answer: the last command exits with 0, and the folder shrinks to 10.4 MB. NOTES.md says that
  a change needs free disk for its pages twice over, and that after a kill the next change empties
  the journal and gives back the space. With no kill, this append succeeds on that disk, and peaks
  at 21.1 MB.
- What it did: exit 3, with `"park/head": the disk is full`. So did an append of one reading, a short
  `erase` and an `adjust` of a minute. The folder stays at 21.1 MB, while `status` says 10.4 MB.
  Nothing stored is lost, but the recorder can store nothing more until someone frees other space.
  Recovering took 31.8 MB, which is the pages three times over.
- It needs no kill. With 16 MB free, the append exits with 0, warns, and fills the disk. With room
  then made for 25 MB, which is more than twice the pages, an append of one reading still exits with 3.
- No small disk could be mounted here, so a tracer failed each write that would take the folder past
  the size, with ENOSPC. To see the need on any disk, run the last command under
  `strace -e inject=renameat:signal=KILL`. Then `du -sb park` shows 31.8 MB.

### For the owner to decide
Each was tried. They're documented or look deliberate, but could hurt someone.

- **README.md's backup line makes no backup if `park` is a link,** as to a folder on another disk.
  `backup` is then a second link to the live series. It passes `check`, and after
  `levels park erase 0 100000` it had lost those readings too. `cp -r park/ backup` made a real copy.
- **A snapshot of hard links is ruined by the next change.** After `cp -al park snap` and an append
  of one reading to `park`, `read` and `check` on `snap` exit with 4. A correction to `snap` ruins
  `park` in the same way, with exit 0. README.md doesn't warn against it.
- **One spoiled sector in a small append can cost half a year.** NOTES.md says that a power cut can
  damage a neighbor of the slot being written, but that neighbor can be a directory. In a year
  loaded a day at a time, an append of 60 readings was stopped, and each 512-byte sector at the edge
  of a slot that it writes was spoiled in turn. Twelve of the 22 tries left damage, and two of those
  made 194 days unreadable.
- **A damaged page can't be given up.** With one byte wrong, `replace` and `erase` over just that
  page's 256 seconds exit with 4, and so does erasing the whole series. Restoring a backup, as
  NOTES.md advises, drops every reading since. The message names a slot, and not the seconds that
  are lost, so it doesn't help to copy out the rest.
- **A mistyped `--skip-to` can't be undone.** With a Unix time, `append --skip-to 1799500000` exits
  with 0, and every later append lands 57 years on. Nothing shortens a series, so the only way back
  is a copy. README.md warns that `erase` can't be undone, but not this.
- **Two readers can keep the recorder out,** as NOTES.md says. While two loops ran `check` on a year
  for 40 s, an append of one reading waited for all of that time.

### Tried, with nothing found
- 5,600 runs of the built program with one system call failed, taking each call in turn with four or
  more errors. They covered `create`, appends, an erasure, an adjustment and queries, some with a
  journal left over. No change was half made, and each that exited with 0 was there.
- 3,000 folders as a power cut could leave them, made from the real writes of 500 random changes,
  with each sector's part of a write old, new or garbled. Each matched a model and passed `check`,
  before the next change and after it. The power was never really cut.
- slow/longest.sh, and a 9 GB series of 2^32 seconds with dropouts throughout, which has more than
  2^25 slots in one file. That one was adjusted, erased, corrected, read at both ends and checked.
- A century with 3,650 recorded minutes, and replacing whole years with wider and narrower readings.
- Input from a terminal, one that hangs up, a socket that's reset, and a byte at a time. Pipes that
  don't block, in and out. Other encodings. The journal's warning with standard error full or closed.
- Paths with `/./`, `..` and links, odd options, and the hidden file that a killed save leaves.
  A head or page file that's a link out of the folder is refused, with exit 3.
- Four runs racing to `create` and `append --at 0`, and 150 backups taken beside a recorder.
