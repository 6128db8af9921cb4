// No mixture of slots and files from other moments and series gives a wrong answer.
import io
import system { FakeDisk }
import ../damage { Damage }
import ../haar { Reading, Second }
import ../pages
import ../slots { Shelf }
import ../volume
import ./helpers {
  Backup, Sound, Write, Writes, adjust, append, back_up, erase, expect_only_true_numbers,
  fails_check, pages_of, recording, write,
}
import ./models { plain_adjusted }

with Fs, Disk, FileInfo, FileControl = FakeDisk.new()

// Makes a new series, and backs it up after a first recording and after each write.
fn history(writes: [Write]) -> List<Backup> {
  io.remove_tree("park")
  volume.create("park")
  first = pages_of([:birds, :gale, :hum])
  append(first)
  var backups: List<Backup> = [back_up(first)]
  for change in writes {
    var readings = change.make(backups[backups.size - 1].readings)
    backups.push(back_up(readings))

    // Swapping a pair changes just one difference, so the zoom levels fit with either copy of it.
    pair = Int(change.pick) % (readings.size / 2) * 2
    readings.swap(pair, pair + 1)
    _ = write(:stretch(pair), readings[pair..pair + 2])
    backups.push(back_up(readings))
  }

  backups
}

// Makes a series of these readings and backs it up. Each round then swaps some pairs of seconds, in
// one change, and backs it up again.
fn history_of_swaps(first: [Reading?], rounds: [List<(Int, Int)>]) -> List<Backup> {
  volume.create("park")
  append(first)
  var readings = copy first, backups: List<Backup> = [back_up(first)]
  for pairs in rounds {
    for (a, b) in pairs { readings.swap(a, b) }
    _ = write(:stretch(0), readings)
    backups.push(back_up(readings))
  }

  backups
}

fn Backup.restore(self) {
  Fs.files["park/head"] = @head
  for shelf in Shelf.all { Fs.files["park/{shelf.file_name}"] = @shelves[Int(shelf)] }
}

// Takes a shelf's file from another backup, or just one slot if both have it.
fn Backup.mix_in(edit self, other: Backup, shelf: Shelf, slot: Size?) {
  theirs = other.shelves[Int(shelf)]
  edit ours = @shelves[Int(shelf)]
  if slot is some(number) {
    (start, end) = (number * shelf.slot_size(), (number + 1) * shelf.slot_size())
    if end <= min(ours.size, theirs.size) {
      ours = ours[..start] + theirs[start..end] + ours[end..]
    }
  } else {
    ours = theirs
  }
}

// The test runs once for each slot, and each file, that can be taken from the other backup.
fn Backup.with_one_part_of(self, other: Backup) -> Backup {
  shelf = each(Shelf.all)
  slot_count = @shelves[Int(shelf)].size / shelf.slot_size()
  slot = each(0..=slot_count)
  var mixed = copy self
  mixed.mix_in(other, shelf, if slot < slot_count { slot } else { none })
  mixed
}

fn Backup.has_detail_past(self, length: Second) -> Bool {
  for shelf in Shelf.all {
    for stored in @shelves[Int(shelf)].chunks(shelf.slot_size()) {
      if slots.decode(stored, shelf) is some(slot) and pages.is_coefficient_key(slot.key) {
        pages.check_within(length, slot.key, slot.page) catch _ { return true }
      }
    }
  }

  false
}

// `mixed` has the head of `whole`, and any pages. This tries queries on it, then a change to one
// page's worth of seconds, and then the queries again.
fn expect_mixture_is_noticed(whole: Backup, mixed: Backup, page: Size, sound: Sound) {
  has_wrong_page = Shelf.all.any(shelf => {
    not mixed.shelves[Int(shelf)].starts_with(whole.shelves[Int(shelf)])
  })

  has_uncounted_pages = Shelf.all.any(shelf => {
    mixed.shelves[Int(shelf)].size > whole.shelves[Int(shelf)].size
  })

  mixed.restore()
  expect_only_true_numbers(whole.readings, has_wrong_page)

  // A kill can leave pages behind a series that has just lost its last.
  may_be_cut_short =
    whole.readings.all(reading => reading == 0) and not mixed.has_detail_past(whole.readings.size)
  expect fails_check() == (mixed != whole and not may_be_cut_short)
  must_refuse = has_uncounted_pages and not may_be_cut_short

  start = page * 256 % (whole.readings.size + 1)
  end = min(start + 256, whole.readings.size)
  readings = recording(sound, end - start)
  _ = (if sound is :outage {
    erase(start, end)
  } else {
    write(:stretch(start), readings)
  }) catch Damage(_) {
    expect (has_wrong_page or must_refuse) and back_up(whole.readings) == mixed
    return
  }

  expect not must_refuse
  expect_only_true_numbers(
    whole.readings[..start] + readings + whole.readings[end..],
    has_wrong_page,
  )

  expect fails_check() == has_wrong_page
}

data Mix { backup: u8, shelf: Shelf, slot: u8? }
type Mixes = List<Mix> where it.size <= 6

test "however backups are mixed, each number is the one that the head's series had" (
  writes: Writes,
  other_writes: Writes,
  head: u8,
  mixes: Mixes,
  page: u8,
  sound: Sound,
) {
  backups = history(writes) + history(other_writes)
  whole = backups[Int(head) % backups.size]
  var together = copy whole
  for mix in mixes {
    other = backups[Int(mix.backup) % backups.size]
    slot = mix.slot.map(pick => Int(pick) % 8)
    var alone = copy whole
    alone.mix_in(other, mix.shelf, slot)
    expect_mixture_is_noticed(whole, alone, page, sound)
    together.mix_in(other, mix.shelf, slot)
  }

  expect_mixture_is_noticed(whole, together, page, sound)
}

// Every page and directory has older and newer copies here. Some of them swap two readings, so the
// zoom levels still fit together. The change releases or widens a page, which moves another.
test "any one slot or file from another moment is noticed" {
  readings = pages_of([:birds, :gale, :birds, :extremes, :gale])
  backups = history_of_swaps(readings, [[(512, 1100)], [(600, 640)]])
  (whole, other) = (backups[each(0..3)], backups[each(0..3)])
  mixed = whole.with_one_part_of(other)
  expect_mixture_is_noticed(whole, mixed, each(0, 1, 4), each(Sound.silence, Sound.extremes))
}

// The moments differ only in which seconds are missing and which are zeros, so nothing but a
// fingerprint tells their pages apart. The change releases one of those pages, which moves another.
test "any one slot or file with other missing seconds is noticed" {
  var readings = pages_of([:silence, :birds, :dropouts, :silence, :outage])
  readings[2] = none
  backups = history_of_swaps(readings, [[(2, 3)], [(800, 1100)]])
  (whole, other) = (backups[each(0..3)], backups[each(0..3)])
  mixed = whole.with_one_part_of(other)
  expect_mixture_is_noticed(whole, mixed, 0, each(Sound.silence, Sound.outage))
}

// The moments differ in which zeros are missing, or in the order of two readings.
test "an adjustment builds on no slot or file from another moment" {
  var first = pages_of([:silence, :birds, :dropouts, :gale])
  first[2] = none
  backups = history_of_swaps(first, [[(2, 3), (300, 301), (800, 801)]])
  (other, whole) = (backups[0], backups[1])
  mixed = whole.with_one_part_of(other)
  mixed.restore()

  (start, end) = each((0, 1024), (3, 301), (600, 700))
  _ = adjust(start, end, 1000) catch Damage(_) {
    expect mixed != whole and back_up(whole.readings) == mixed
    return
  }

  expect_only_true_numbers(plain_adjusted(whole.readings, start, end, 1000), mixed != whole)
  expect fails_check() == (mixed != whole)
}
