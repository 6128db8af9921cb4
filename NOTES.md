# Notes

## Rules that must always hold
1. Every reading and every range total comes back exactly, as a whole number.
2. A missing second never counts as a reading, and a recorded one, even a zero, is never taken for
   missing.
3. A line with no ending is never stored.
4. A query reads no detail finer than its answer needs.
5. A correction changes only the coefficients above and within its stretch.
6. An adjustment changes no second outside its stretch, and the series ends where it did. One that's
   refused changes nothing. After one succeeds, the opposite one restores every answer, though in a
   format 1 folder it needn't restore the `bytes` of `status`.
7. A page is released only when all its coefficients are zero, and a page of zeros takes no space.
8. Readings, totals, gaps, counts and means agree at every zoom, even after a kill or a power cut. A
   change is there whole or not at all, and it's there for good once the command has succeeded. No
   kill or power cut leaves a folder that's taken for damaged.
9. Commands that run at the same time act as if one ran after the other. Whatever happens to the
   folder's name, a command works on just one series and holds that one's turn, so it never harms or
   mixes in another. Folders that share files by hard links aren't separate series.
10. Damaged bytes, and protected pages that are mixed in from another moment or series, never give a
    wrong answer. Each number that a command prints, and each second that it shows as missing, is as
    the series had it when its head was written. The fault is reported, `check` finds it, and no
    change makes a wrong page pass for a right one.
11. No change destroys pages that its head doesn't account for, unless an interrupted change could
    have left them.

## Other rules that a user would notice

### Input and ranges
- Input is read to its end before anything is stored, so a recorder appends in batches.
- One bad or blank line refuses the whole input. The first is the one reported, and a line with no
  ending is reported as that, whatever is in it. Spaces around a number are accepted, and so is a
  byte-order mark before the first line.
- A second above 2^32 on the command line is a bad command line, with exit 2, for every command.
- A range that goes past the end is refused, so `replace` never lengthens a series. That holds even
  for an `erase` or `adjust` of an empty stretch, and for an `adjust` by 0. Otherwise each of those
  counts as a change, which takes its turn and empties the journal.
- An `adjust` that's refused for a reading that wouldn't fit names the first such second.

### Answers
- A total is the plain sum of the readings, so the mean of decibels isn't Leq.
- An overview's rows start at `--from`, and the last may be short. A mean is rounded to two places,
  with ties going to the even digit.
- `gaps` cuts a run at the end of the series, so a later skip makes the same run longer.

### Taking turns
- Queries run side by side. A change waits for them, even for one whose output nobody is reading.
- A waiting change doesn't hold up new queries, so queries that keep overlapping keep it out for as
  long as they go on. In return, a script can run one query while it reads another's output.
- A command that has waited 10 seconds for its turn says so on standard error, once, and keeps
  waiting.
- A command finds its folder after it has read its input, and before it waits its turn. It exits
  with 3 if the folder is removed during the wait.
- The folder may be a symbolic link, but a file in it that's one is refused, with exit 3.

### Interrupted changes
- A change that was killed, or that exited with 3, may have been made in full. `status` shows whether
  an append was, but a power cut can still undo it. `append --at` is safe to repeat, and once the
  repeat succeeds, or says that the series already ends further on, the append is there for good.
  The same goes for `--skip-to`, whose repeat succeeds again if there's no input and no `--at`.
  Both take a single recorder, since the refusal doesn't say whose readings are there.
- If the disk fails after the journal is saved, the change stands. The command warns and exits with 0.
- An interrupted change can leave a journal, and slots that no query reads, which `check` accepts.
  Queries never write, so it's the next change that clears them up and gives back the space, and an
  `append` of no readings will do. Until then, each query loads the whole journal, which takes about
  as much memory as the interrupted change did.
- A change needs free disk for its pages twice over, once in the journal and once in place. The
  next change finishes an interrupted one within that same room, before it takes any of its own. If
  it can't finish it, it exits with 3 and isn't made. A change that's refused finishes nothing.

### Damage
- A damaged or wrong page isn't mended by any change. Restore the whole folder from a backup.
- Damage in any page of its stretch stops an `adjust`, even in one that it wouldn't write.
- A file that goes on past its last slot makes a change exit with 4 even if it would be refused for
  another reason, such as `--at`. Bad input is still reported first.
- A page belongs if it has the right contents in the right slot, whichever backup it came from.
- A format 1 page is taken as it's found when a change builds on it or moves it, since nothing says
  which copy belongs. So are the pages in a format 1 journal, which the next change protects. That's
  part of its own work, and takes its own room. If it fails, they may stay unprotected.
- A series that has lost a file exits with 3 and names the file, and `create` refuses it. The
  exception is a series with no pages, such as one of all zeros, that loses its head. Nothing is left
  of it, so it's taken for no series, with exit 1, and `create` starts another.
- Slots share sectors. If a disk spoils a whole sector when the power fails, a neighbor of the slot
  being written is reported as damaged, and needs a backup. That neighbor can be a directory, which
  costs all the pages under it.
