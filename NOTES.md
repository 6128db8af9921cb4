# Notes

## Open questions about the spec
- Does rule 16 cover folders that share their files by hard links, as after `cp -al`? A change writes
  its pages in place, so a change to either still damages the other. Refusing would stop the
  recorder, and unsharing would copy the whole series, so for now README.md only warns against it.

## Rules that must always hold
1. Every reading and every range total comes back exactly, as a whole number.
2. A query reads no detail finer than its answer needs.
3. A correction changes only the coefficients above and within its stretch.
4. A page is released only when all its coefficients are zero, and a page of zeros takes no space.
5. No kill or power cut leaves two zoom levels disagreeing. A change is there whole or not at all,
   and it's there for good once the command has succeeded. Neither leaves a folder that's taken for
   damaged.
6. Commands that run at the same time act as if one ran after the other.
7. Damaged bytes in a file are reported, and never give a wrong number.
8. A line with no ending is never stored.
9. However a folder's protected pages have been mixed, each number that a command prints is the one
   that the series had when that head was written. No change makes a wrong page pass for a right one.
10. A missing second never counts as a reading, and a recorded one, even a zero, is never taken for
    missing.
11. `read`, `gaps`, counts and means agree at every zoom, even after a kill or a power cut.
12. Damage or a mixed backup never changes which seconds are shown as missing. It's reported, as for
    readings, and `check` finds it.
13. An adjustment changes no second outside its stretch, and the series ends where it did.
14. After an adjustment succeeds, the opposite one restores every answer. In a first release's folder
    it needn't restore the `bytes` of `status`.
15. An adjustment that's refused changes nothing.
16. A command never harms or mixes in another series. Whatever happens to the folder's name, it works
    on just one series, and holds that one's turn.
17. No change destroys pages that its head doesn't account for, unless an interrupted change could
    have left them.

## Other rules that a user would notice
- A reading is a signed 32-bit whole number, in a unit that the recordist picks, such as tenths of a
  decibel. With at most 2^32 seconds (136 years), every total fits in 64 bits.
- Time is seconds since the series began, from 0. There's no calendar.
- A zero that was entered for an outage stays a reading, and counts in a mean, until it's erased.
- A second above 2^32 on the command line is a bad command line, with exit 2, for every command.
- An `erase` or `adjust` of an empty stretch is still refused if it lies past the end, and so is an
  `adjust` by 0. Otherwise each counts as a change, which takes its turn and empties the journal.
- `adjust` leaves a missing second missing, and adjusts a recorded zero like any other reading.
- If `adjust` would take any reading outside 32 bits, all of it is refused, with exit 1 and the
  first such second. To find out, it reads every page of its stretch, so damage in any of them stops
  it.
- `gaps` cuts a run at the end of the series, so a later skip makes the same run longer.
- An earlier release refuses a folder by saying that its head isn't valid, with exit 4.
- A total is the plain sum of the readings, so the mean of decibels isn't Leq.
- One bad or blank line refuses the whole input. The first is the one reported, and a line with no
  ending is reported as that, whatever is in it. Spaces around a number are accepted, and so is a
  byte-order mark before the first line.
- Input is read to its end before anything is stored, so a recorder appends in batches.
- `replace` never lengthens a series, and nothing shortens one. A range past the end is refused.
- An overview's rows start at `--from`, and the last may be short. A mean is rounded to two places,
  with ties going to the even digit.
- A command finds its folder after it has read its input, and before it waits its turn. It stays
  with that folder under any new name, and exits with 3 if the folder is removed.
- The folder may be a symbolic link, but a file in it that's one is refused, with exit 3.
- Queries run side by side. A change waits for them, even for one whose output nobody is reading.
- A command that has waited 10 seconds for its turn says so on standard error, once, and keeps
  waiting.
- A waiting change doesn't hold up new queries, so queries that keep overlapping keep it out for as
  long as they go on. In return, a script can run one query while it reads another's output.
- A change that was killed, or that exited with 3, may have been made in full. `status` shows whether
  an append was, but a power cut can still undo it. `append --at` is safe to repeat, and once the
  repeat succeeds, or says that the series already ends further on, the append is there for good.
  The same goes for `--skip-to`, whose repeat succeeds again if there's no input and no `--at`.
  Both take a single recorder, since the refusal doesn't say whose readings are there.
- If the disk fails after the journal is saved, the change stands. The command warns and exits with 0.
- Queries never write. After a kill, the next change empties the journal and gives back the space,
  and an `append` of no readings will do. Until then, each query loads the whole journal, which
  takes about as much memory as the interrupted change did.
- A change needs free disk for its pages twice over, once in the journal and once in place. The
  next change finishes an interrupted one within that same room, before it takes any of its own. If
  it can't finish it, it exits with 3 and isn't made. A change that's refused finishes nothing.
- A query that meets damage stops there. The rows that it has already printed are right.
- After an interrupted change, the files may have bytes that no query reads: slots that the journal
  replaces, or that were dropped. `check` accepts them, and the next change clears them up.
- A file that goes on past its last slot makes a change exit with 4 even if it would be refused for
  another reason, such as `--at`. Bad input is still reported first.
- A page belongs if it has the right contents in the right slot, whichever backup it came from.
- A first release's page is taken as it's found when a change builds on it or moves it, since nothing
  says which copy belongs. So are the pages in that release's journal, which the next change protects.
  That's part of its own work, and takes its own room. If it fails, they may stay unprotected.
- A series that has lost a file, even its head, exits with 3 and names the file. `create` refuses it.
- Slots share sectors. If a disk spoils a whole sector when the power fails, a neighbor of the slot
  being written is reported as damaged, and needs a backup.
- A damaged or wrong page isn't mended by any change. Restore the whole folder from a backup.
