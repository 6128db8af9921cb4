import io
import random
import system { FakeDisk }
import ./haar { Reading }
import ./pages
import ./slots { Shelf }

with Fs, Disk, FileInfo, FileControl = FakeDisk.new()

fn recording_of(seconds: [Reading?]) -> Recording {
  var made = Recording()
  for second in seconds { made.push(second) }
  made
}

fn apply(take change: Change) -> Traffic {
  var series = open("park", :to_write)
  committed = series.apply(change)
  expect committed == :on_shelves
  series.traffic()
}

fn write(target: Target, readings: [Reading?]) -> Traffic {
  apply(:write(target, recording_of(readings)))
}

fn append(readings: [Reading?]) { _ = write(:the_end(none), readings) }

fn rows(start: Second, end: Second, width: Width) -> (List<Row>, Traffic) {
  var series = open("park", :to_read), found = List<Row>()
  series.each_row(start, end, width, row => found.push(row))
  (found, series.traffic())
}

fn erase(start: Second, end: Second) -> Traffic { apply(:erase(start, end)) }

fn adjust(start: Second, end: Second, amount: Amount) -> Traffic {
  apply(:adjust(start, end, amount))
}

fn gaps_in(start: Second, end: Second) -> (List<Span>, Traffic) {
  var series = open("park", :to_read), found = List<Span>()
  series.each_gap(start, end, gap => found.push(gap))
  (found, series.traffic())
}

fn plain_gaps(readings: [Reading?], start: Second, end: Second) -> List<Span> {
  var found = List<Span>(), at = start
  for run in readings[start..end].chunks_by(reading => reading is none) {
    if run[0] is none { found.push(Span { start: at, end: at + run.size }) }
    at += run.size
  }

  found
}

fn plain_rows(readings: [Reading?], start: Second, end: Second, width: Width) -> List<Row> {
  var found = List<Row>(), at = start
  for chunk in readings[start..end].chunks(width) {
    total = chunk.sum(reading => Int(reading else 0))
    found.push(Row {
      start: at,
      end: at + chunk.size,
      total,
      missing: chunk.count(reading => reading is none),
    })

    at += chunk.size
  }

  found
}

type Sound = silence | hum | birds | gale | extremes | dropouts | outage

fn recording(sound: Sound, seconds: Size) -> List<Reading?> {
  var rng = random.new(u64(seconds))
  List.filled_by(seconds, _ => match sound {
    :silence => 0
    :hum => 300
    :birds => i32(300 + rng.below(5))
    :gale => i32(rng.below(100_000) - 50_000)
    :extremes => if rng.below(2) == 0 { i32.min_value() } else { i32.max_value() }
    :dropouts => if rng.below(3) == 0 { none } else { i32(rng.below(3)) }
    :outage => none
  })
}

// Each sound lasts for one page of the finest tier.
fn pages_of(sounds: [Sound]) -> List<Reading?> { sounds.flat_map(sound => recording(sound, 256)) }

data Write { pick: u16, sound: Sound, seconds: u16 }

// Makes a correction, and appends what doesn't fit. Most outages are made by erasing and skipping.
// Returns what the series should now hold.
fn Write.make(self, model: [Reading?]) -> List<Reading?> {
  start = model.size - Int(@pick) % (model.size + 1)
  readings = recording(@sound, @seconds % 700)
  overlap = min(readings.size, model.size - start)
  if @sound is :outage and @pick % 4 != 0 {
    _ = erase(start, start + overlap)
    _ = write(:skip_to(none, model.size + readings.size - overlap), [])
  } else {
    _ = write(:stretch(start), readings[..overlap])
    append(readings[overlap..])
  }

  model[..start] + readings + model[start + overlap..]
}

test "every zoom agrees with a plain list, after any writes" (
  writes: List<Write>,
  picks: [u16; 3],
) {
  volume.create("park")
  var model = List<Reading?>()
  for change in writes { model = change.make(model) }

  start = Int(picks[0]) % (model.size + 1)
  end = model.size - Int(picks[1]) % (model.size - start + 1)
  width = 1 + Int(picks[2]) % 600
  expect rows(0, model.size, 1).0 == plain_rows(model, 0, model.size, 1)
  expect rows(start, end, width).0 == plain_rows(model, start, end, width)
  expect gaps_in(0, model.size).0 == plain_gaps(model, 0, model.size)
  expect gaps_in(start, end).0 == plain_gaps(model, start, end)

  var series = open("park", :to_read)
  expect series.total(start, end) == model[start..end].sum(reading => Int(reading else 0))
  expect series.count(start, end) == model[start..end].count(reading => reading is not none)
  series.verify()
}

// This is 600 pages of the finest tier, under three of the next.
const two_days = 600 * 256

test "a query reads only the tiers that it needs, and each page once" {
  volume.create("park")
  readings = recording(:gale, two_days)
  append(readings)
  for (width, pages_read) in [(two_days, 0), (1 << 16, 2), (256, 5), (1, 605)] {
    expect rows(0, two_days, width)
      == (plain_rows(readings, 0, two_days, width), Traffic { read: pages_read })
  }

  expect rows(70_000, 70_001, 1).1 == Traffic { read: 4 }
}

test "a correction touches only the pages above and within its stretch" {
  volume.create("park")
  append(recording(:gale, two_days))
  expect write(:stretch(70_000), [1]) == Traffic { read: 4, written: 4 }
  expect write(:stretch(70_000), [1]) == Traffic { read: 4 }

  // Ten pages' worth of a steady sound has no detail within those pages. The shelf's last ten take
  // their slots, and two of those are above the stretch.
  expect write(:stretch(2560), recording(:hum, 2560))
    == Traffic { read: 13, written: 3, released: 10, moved: 8 }
}

test "detail survives under pages of zeros" {
  volume.create("park")
  expect write(:the_end(0), [5, -5]) == Traffic { written: 1 }
  expect rows(0, 2, 1).0.map(row => row.total) == [5, -5]
}

test "a series fills up to its last second, and no further" {
  volume.create("park")
  var series = open("park", :to_write)
  last = haar.max_length - 1
  series.set_length(last)
  expect series.apply(:write(:the_end(last), recording_of([1, 2]))) fails Refusal.too_long
  expect series.apply(:write(:the_end(last), recording_of([-9]))) == :on_shelves
  _ = take series
  expect rows(last - 1, last + 1, 1).0.map(row => row.total) == [0, -9]
}

test "a range outside the series is refused" {
  volume.create("park")
  append([1, 2, 3])
  expect rows(0, 4, 1) fails Refusal.past_the_end(3)
  expect rows(2, 1, 1) fails Refusal.backwards
  expect write(:stretch(4), [1]) fails Refusal.past_the_end(3)
}

test "a summary that doesn't go with the pages is reported" {
  volume.create("park")
  append([1, 2, 3])
  var series = open("park", :to_read)
  series.tiles.store.volume.set_summary(
    each(
      Summary { length: 3, total: 7 },
      Summary { length: 3, total: 6 + (1 << 32) },
      Summary { length: 2, total: 6 },
    )
  )

  expect series.verify() fails Damage.levels_disagree(_)
}

test "a check finds a reading past the end of the series" {
  volume.create("park")
  append([1, 2, each(1, -1)])
  var series = open("park", :to_read)
  series.set_length(2)
  expect series.verify() fails Damage.levels_disagree(2)
}

fn Series.set_length(edit self, length: Second) {
  @tiles.store.volume.header().summary.length = length
}

// Overwrites one difference, and leaves the rest as they are.
fn Series.plant(edit self, layer: Layer, span: Span, difference: Int) {
  with Differences = edit @tiles { Differences.set(layer, span, difference) }
  @tiles.flush()
}

// Stores the readings, and then says that the series ends at `length`. If that's further on, it's
// just what appending zeros would leave, since they take no space.
fn create_with_end(readings: [Reading?], length: Second) {
  volume.create("park")
  append(readings)
  var series = open("park", :to_write)
  series.set_length(length)
  expect series.tiles.store.volume.commit() == :on_shelves
}

test "a check passes just if every reading past the end is zero" {
  readings: List<Reading?> = [3, each(0, 2), each(-1, 0, 1), each(-1, 0, 1)]
  length = each(0..=4)
  create_with_end(readings, length)
  var series = open("park", :to_read)
  if readings[length..].all(reading => reading == 0) {
    series.verify()
  } else {
    expect series.verify() fails Damage.levels_disagree(_)
  }
}

test "a check finds a difference past the end at any level, however far away it is" {
  length = each(0, 1, 256, 300)
  create_with_end(recording(:birds, length), length)
  var series = open("park", :to_write)
  series.verify()

  // This is a reading of 1 for each second of the span's left half, and -1 for its right.
  seconds = 1 << each(1..=31)
  start = each(length.round_up(seconds), haar.max_length - seconds)
  series.plant(:readings, Span { start, end: start + seconds }, seconds)
  expect series.verify() fails Damage.levels_disagree(_)
}

test "whatever lies past the end, a change that succeeds reads back" {
  create_with_end([3, 4, each(0, 2), each(-2, 0, 1), each(-1, 0, 1)], 2)
  (target, readings, expected) = each(
    (Target.stretch(1), recording(:hum, 1), 300),
    (Target.the_end(2), recording(:hum, 1), 304),
    (Target.the_end(2), recording(:hum, 2), 604),
    (Target.the_end(2), recording(:hum, 3), 904),
    (Target.skip_to(2, 3), recording(:hum, 0), 4),
    (Target.skip_to(2, 4), recording(:hum, 1), 304),
  )

  before = open("park", :to_read).summary()
  _ = write(target, readings) catch Damage.levels_disagree(_) {
    expect open("park", :to_read).summary() == before
    return
  }

  var series = open("park", :to_read)
  expect series.total(1, series.length()) == expected
}

test "a check finds a page whose only number is in no span's place" {
  create_with_end([], 0)
  var series = open("park", :to_write), page = pages.zero_page
  page[0] = 2
  series.tiles.store.put(
    pages.place_of(:readings, each(1, 257, 1 << 8, 1 << 16, 1 << 24)).key,
    page,
  )
  series.tiles.flush()
  series.set_length(1000)
  expect series.verify() fails Damage.levels_disagree(_)
}

test "a check finds one wrong difference at any level, wherever it is" {
  volume.create("park")
  append(recording(:gale, 1024))
  var series = open("park", :to_write)
  series.verify()

  // A difference that's out by one can't go with its span's total, since one of them is now odd.
  seconds = 1 << each(1..=10)
  start = each(0, 512 / seconds * seconds, 1024 - seconds)
  span = Span { start, end: start + seconds }
  right = with Differences = edit series.tiles { Differences.get(:readings, span) }
  series.plant(:readings, span, right + 1)
  expect series.verify() fails Damage.levels_disagree(span.middle())
}

test "a check finds a slot that no query would read" {
  volume.create("park")
  append([1, 2, 3])
  var series = open("park", :to_write)
  shelf = each(Shelf.all)
  _ = volume.push(edit series.tiles.store.volume, shelf, List.filled(shelf.slot_size(), u8(0)))
  expect series.verify() fails Damage.stray_slots
}

// Seconds at which two pages meet. Those of every finer tier meet there too.
table Seam      | second: Int {
  minutes       | 1 << 16
  later_minutes | 255 << 16
  days          | 1 << 24
  later_days    | 2 << 24
  halfway       | 1 << 31
  last_days     | 255 << 24
}

// A plain version of a long series, in which any second that isn't listed is zero.
fn sparse_total(readings: Map<Int, Reading?>, start: Int, end: Int) -> Int {
  var total = 0
  for second, reading in readings {
    if start <= second < end { total += reading else 0 }
  }

  total
}

fn expect_sparse_rows(readings: Map<Int, Reading?>, start: Second, end: Second, width: Width) {
  var expected = List<Row>()
  for at in start..end by width {
    row_end = min(at + width, end)
    missing = readings.count((second, reading) => at <= second < row_end and reading is none)
    expected.push(Row {
      start: at,
      end: row_end,
      total: sparse_total(readings, at, row_end),
      missing,
    })
  }

  expect rows(start, end, width).0 == expected
}

data SeamWrite { seam: Seam, before: u8, after: u8, sound: Sound }
type SeamWrites = List<SeamWrite> where it.size <= 6

test "every zoom agrees with a plain map, after corrections where upper pages meet" (
  writes: SeamWrites,
  shift: u8,
) {
  create_with_end([], haar.max_length)
  var model = Map<Int, Reading?>()
  for change in writes {
    start = change.seam.second - change.before
    readings = recording(change.sound, Int(change.before) + change.after)
    _ = write(:stretch(start), readings)
    for i, reading in readings { model[start + i] = reading }
  }

  // These cross pages of the finest tier, of the next, and so on up.
  for change in writes {
    seam = change.seam.second
    expect_sparse_rows(model, seam - 260, seam + 260, 1)
    expect_sparse_rows(model, seam - (1 << 16) + shift, seam + (1 << 17), 1 << 12)
  }

  expect_sparse_rows(model, Int(shift), haar.max_length, 1 << 24)

  var series = open("park", :to_read)
  for from in Seam.all {
    expect series.total(from.second - shift, Seam.last_days.second + 1)
      == sparse_total(model, from.second - shift, Seam.last_days.second + 1)
  }

  series.tiles.store.verify(haar.max_length)
  _ = take series

  // Once it's all silent again, every page of every tier has been released.
  for change in writes {
    _ = write(:stretch(change.seam.second - 256), recording(:silence, 512))
  }

  expect open("park", :to_read).space() == Space { pages: 0, bytes: 0 }
}

test "appends carry on across a second where upper pages meet" {
  seam = each(Seam.all).second
  start = seam - 300
  create_with_end([], start)
  readings = recording(each(Sound.birds, Sound.extremes), 600)
  cut = each(299, 300, 301)
  append(readings[..cut])
  append(readings[cut..])

  model = Map.of_pairs(List.filled_by(600, i => (start + i, readings[i])))
  expect_sparse_rows(model, start - 10, start + 600, 1)
  expect_sparse_rows(model, 0, start + 600, seam / 4)

  // The spans that cross the end have differences, and that isn't damage.
  var series = open("park", :to_read)
  series.tiles.store.verify(series.length())
}

test "a correction where upper pages meet touches one page on each side, in each such tier" {
  create_with_end([], haar.max_length)
  (seam, pages) = each((Seam.minutes, 6), (Seam.days, 7), (Seam.halfway, 7))
  expect write(:stretch(seam.second - 1), [1, 2]) == Traffic { written: pages }
  expect write(:stretch(seam.second - 1), [3, 5]) == Traffic { read: pages, written: pages }
  expect rows(seam.second - 1, seam.second + 1, 1).1 == Traffic { read: pages }
}

// A copy of the folder, with the readings that it held.
data Backup { readings: List<Reading?>, head: List<u8>, shelves: List<List<u8>> }

fn back_up(readings: [Reading?]) -> Backup {
  shelves = Shelf.all.map(shelf => io.read("park/{shelf.file_name}"))
  Backup { readings, head: io.read("park/head"), shelves }
}

fn Backup.restore(self) {
  Fs.files["park/head"] = @head
  for shelf in Shelf.all { Fs.files["park/{shelf.file_name}"] = @shelves[Int(shelf)] }
}

// Makes a new series, and backs it up after a first recording and after each write.
fn history(writes: [Write]) -> List<Backup> {
  io.remove_tree("park")
  volume.create("park")
  first = pages_of([:birds, :gale, :hum])
  append(first)
  var backups: List<Backup> = [back_up(first)]
  for change in writes {
    var readings = change.make(backups[backups.size - 1].readings)
    backups.push(back_up(readings))

    // Swapping a pair changes just one difference, so the zoom levels fit with either copy of it.
    pair = Int(change.pick) % (readings.size / 2) * 2
    readings.swap(pair, pair + 1)
    _ = write(:stretch(pair), readings[pair..pair + 2])
    backups.push(back_up(readings))
  }

  backups
}

// Makes a series of these readings and backs it up. Each round then swaps some pairs of seconds, in
// one change, and backs it up again.
fn history_of_swaps(first: [Reading?], rounds: [List<(Int, Int)>]) -> List<Backup> {
  volume.create("park")
  append(first)
  var readings = copy first, backups: List<Backup> = [back_up(first)]
  for pairs in rounds {
    for (a, b) in pairs { readings.swap(a, b) }
    _ = write(:stretch(0), readings)
    backups.push(back_up(readings))
  }

  backups
}

// Takes a shelf's file from another backup, or just one slot if both have it.
fn Backup.mix_in(edit self, other: Backup, shelf: Shelf, slot: Size?) {
  theirs = other.shelves[Int(shelf)]
  edit ours = @shelves[Int(shelf)]
  if slot is some(number) {
    (start, end) = (number * shelf.slot_size(), (number + 1) * shelf.slot_size())
    if end <= min(ours.size, theirs.size) {
      ours = ours[..start] + theirs[start..end] + ours[end..]
    }
  } else {
    ours = theirs
  }
}

// The test runs once for each slot, and each file, that can be taken from the other backup.
fn Backup.with_one_part_of(self, other: Backup) -> Backup {
  shelf = each(Shelf.all)
  slot_count = @shelves[Int(shelf)].size / shelf.slot_size()
  slot = each(0..=slot_count)
  var mixed = copy self
  mixed.mix_in(other, shelf, if slot < slot_count { slot } else { none })
  mixed
}

fn is_damaged<E>(query: fn(edit Series) fails E | Damage) -> Bool {
  var series = open("park", :to_read)
  query(edit series) catch Damage(_) { return true }
  false
}

// Nothing that a query gives is wrong, and it fails only if there's a wrong page.
fn expect_only_true_numbers(readings: [Reading?], has_wrong_page: Bool) {
  for width in [1, 100, 256, 512] {
    var found = List<Row>()
    has_failed = is_damaged((edit series) => {
      series.each_row(0, readings.size, width, row => found.push(row))
    })

    right = plain_rows(readings, 0, readings.size, width)
    expect found == if has_failed { right.first_items(found.size) } else { right[..] }
    expect has_wrong_page or not has_failed
  }

  var found_gaps = List<Span>()
  has_stopped = is_damaged((edit series) => {
    series.each_gap(0, readings.size, gap => found_gaps.push(gap))
  })

  true_gaps = plain_gaps(readings, 0, readings.size)
  expect found_gaps
    == if has_stopped { true_gaps.first_items(found_gaps.size) } else { true_gaps[..] }
  expect has_wrong_page or not has_stopped

  for end in [min(1, readings.size), readings.size / 2, readings.size] {
    var total: Int? = none, count: Int? = none
    has_no_count = is_damaged((edit series) => { count = series.count(0, end) })
    expect count == readings[..end].count(reading => reading is not none)
      or (has_no_count and has_wrong_page)

    has_failed = is_damaged((edit series) => { total = series.total(0, end) })
    expect total == readings[..end].sum(reading => Int(reading else 0))
      or (has_failed and has_wrong_page)
  }
}

fn Backup.has_detail_past(self, length: Second) -> Bool {
  for shelf in Shelf.all {
    for stored in @shelves[Int(shelf)].chunks(shelf.slot_size()) {
      if slots.decode(stored, shelf) is some(slot) and pages.is_coefficient_key(slot.key) {
        pages.check_within(length, slot.key, slot.page) catch _ { return true }
      }
    }
  }

  false
}

fn fails_check() -> Bool { is_damaged((edit series) => series.verify()) }

// `mixed` has the head of `whole`, and any pages. This tries queries on it, then a change to one
// page's worth of seconds, and then the queries again.
fn expect_mixture_is_noticed(whole: Backup, mixed: Backup, page: Size, sound: Sound) {
  has_wrong_page = Shelf.all.any(shelf => {
    not mixed.shelves[Int(shelf)].starts_with(whole.shelves[Int(shelf)])
  })

  has_uncounted_pages = Shelf.all.any(shelf => {
    mixed.shelves[Int(shelf)].size > whole.shelves[Int(shelf)].size
  })

  mixed.restore()
  expect_only_true_numbers(whole.readings, has_wrong_page)

  // A kill can leave pages behind a series that has just lost its last.
  may_be_cut_short =
    whole.readings.all(reading => reading == 0) and not mixed.has_detail_past(whole.readings.size)
  expect fails_check() == (mixed != whole and not may_be_cut_short)
  must_refuse = has_uncounted_pages and not may_be_cut_short

  start = page * 256 % (whole.readings.size + 1)
  end = min(start + 256, whole.readings.size)
  readings = recording(sound, end - start)
  _ = (if sound is :outage {
    erase(start, end)
  } else {
    write(:stretch(start), readings)
  }) catch Damage(_) {
    expect (has_wrong_page or must_refuse) and back_up(whole.readings) == mixed
    return
  }

  expect not must_refuse
  expect_only_true_numbers(
    whole.readings[..start] + readings + whole.readings[end..],
    has_wrong_page,
  )

  expect fails_check() == has_wrong_page
}

type Writes = List<Write> where it.size <= 5
data Mix { backup: u8, shelf: Shelf, slot: u8? }
type Mixes = List<Mix> where it.size <= 6

test "however backups are mixed, each number is the one that the head's series had" (
  writes: Writes,
  other_writes: Writes,
  head: u8,
  mixes: Mixes,
  page: u8,
  sound: Sound,
) {
  backups = history(writes) + history(other_writes)
  whole = backups[Int(head) % backups.size]
  var together = copy whole
  for mix in mixes {
    other = backups[Int(mix.backup) % backups.size]
    slot = mix.slot.map(pick => Int(pick) % 8)
    var alone = copy whole
    alone.mix_in(other, mix.shelf, slot)
    expect_mixture_is_noticed(whole, alone, page, sound)
    together.mix_in(other, mix.shelf, slot)
  }

  expect_mixture_is_noticed(whole, together, page, sound)
}

// The moments differ only in which seconds are missing and which are zeros, so nothing but a
// fingerprint tells their pages apart. The change releases one of those pages, which moves another.
test "any one slot or file with other missing seconds is noticed" {
  var readings = pages_of([:silence, :birds, :dropouts, :silence, :outage])
  readings[2] = none
  backups = history_of_swaps(readings, [[(2, 3)], [(800, 1100)]])
  (whole, other) = (backups[each(0..3)], backups[each(0..3)])
  mixed = whole.with_one_part_of(other)
  expect_mixture_is_noticed(whole, mixed, 0, each(Sound.silence, Sound.outage))
}

// Every page and directory has older and newer copies here. Some of them swap two readings, so the
// zoom levels still fit together. The change releases or widens a page, which moves another.
test "any one slot or file from another moment is noticed" {
  readings = pages_of([:birds, :gale, :birds, :extremes, :gale])
  backups = history_of_swaps(readings, [[(512, 1100)], [(600, 640)]])
  (whole, other) = (backups[each(0..3)], backups[each(0..3)])
  mixed = whole.with_one_part_of(other)
  expect_mixture_is_noticed(whole, mixed, each(0, 1, 4), each(Sound.silence, Sound.extremes))
}

test "erasing gives back the pages inside the stretch, and takes some only for its edges" {
  volume.create("park")
  append(recording(:gale, two_days))

  // This covers 412 pages of the finest tier, and one of the next. The 87 after it move.
  expect erase(100 * 256, 512 * 256 + 1)
    == Traffic { read: 418, written: 10, released: 413, moved: 87 }
  expect gaps_in(0, two_days).0 == [Span { start: 100 * 256, end: 512 * 256 + 1 }]
}

test "erasing finds detail under pages of zeros" {
  create_with_end([], haar.max_length)
  _ = write(:stretch(each(Seam.all).second + 512), [5, -5])
  expect erase(0, haar.max_length) == Traffic { read: 1, released: 1 }
  expect open("park", :to_read).space() == Space { pages: 0, bytes: 0 }
  expect open("park", :to_read).summary()
    == Summary { length: haar.max_length, missing: haar.max_length }
}

const century = 100 * 31_536_000

test "a missing century touches only the pages at its edges" {
  volume.create("park")
  append([412, 415, 409])

  // Each layer has seven pages above the two edges. Three of the readings' stay as they were.
  expect write(:skip_to(3, century + 3), [7]) == Traffic { read: 4, written: 11 }
  expect erase(3, century + 3) == Traffic { read: 14 }
  expect gaps_in(0, century + 4) == ([Span { start: 3, end: century + 3 }], Traffic { read: 7 })
  expect gaps_in(1 << 24, 1 << 31).1 == Traffic { read: 1 }

  (years, traffic) = rows(0, century + 4, century / 100)
  expect years.map(row => row.recorded()) == [3] + List.filled(99, 0) + [1]
  expect traffic == Traffic { read: 6 }  // No year starts inside a page of the finest tier.
}

// Makes a series of 1,024 readings, a century that's missing, and 1,024 more.
fn create_with_outage() {
  volume.create("park")
  append(recording(:gale, 1024))
  _ = write(:skip_to(none, century), recording(:gale, 1024))
}

test "a check finds a wrong difference in either layer, even deep inside a gap" {
  create_with_outage()
  var series = open("park", :to_write)
  series.verify()

  // This keeps the totals whole, and leaves every span above it as it was.
  (start, seconds) = each(
    (1 << 31, 2),
    (1 << 31, 1 << 9),
    (1 << 31, 1 << 20),
    (1 << 31, 1 << 28),
    (1024, 2),
    (century - 2, 2),
  )

  series.plant(each(Layer.all), Span { start, end: start + seconds }, seconds)
  expect series.verify() fails Damage.levels_disagree(_)
}

test "a check finds a difference in the count of a span that's all recorded, or past the end" {
  create_with_outage()
  var series = open("park", :to_write)
  (start, seconds) = (each(0, century, century + 1024, 255 << 24), each(2, 512))
  series.plant(:missing, Span { start, end: start + seconds }, 2)
  expect series.verify() fails Damage.levels_disagree(_)
}

test "a check finds a missing second that has a reading, or lies past the end" {
  volume.create("park")
  append([5, -5, 0, 0])
  var series = open("park", :to_write)
  before = series.summary()
  (start, end) = each((0, 1), (0, 2), (0, 4), (4, 5), (3, 8), (8, 16))
  missing = with Differences = edit series.tiles {
    haar.fill(:missing, before, Span { start, end }, 1)
  }

  series.tiles.flush()
  series.tiles.store.volume.set_summary(Summary { ..before, missing })
  expect series.verify() fails Damage.levels_disagree(_)
}

test "a check finds a count in the head that doesn't go with the pages" {
  create_with_outage()
  var series = open("park", :to_read)
  right = series.summary()
  missing = each(0, right.missing - 1, right.missing + 2, haar.max_length)
  series.tiles.store.volume.set_summary(Summary { ..right, missing })
  expect series.verify() fails Damage.levels_disagree(_)
}

// Erases the time between two seams, or else records a few seconds at the first.
data LongChange { from: Seam, to: Seam, before: u8, after: u8, sound: Sound? }
type LongChanges = List<LongChange> where it.size <= 6

// A plain version of a long series, as runs of equal seconds. Later ones cover earlier ones.
data Run { start: Int, end: Int, reading: Reading? }

fn visible_runs(runs: [Run]) -> List<Run> {
  var edges = runs.flat_map(run => [run.start, run.end]).sorted()
  edges.dedup()
  List.filled_by(edges.size - 1, i => {
    top = runs.last_where(run => run.start <= edges[i] < run.end) else panic("the first covers all")
    Run { start: edges[i], end: edges[i + 1], reading: top.reading }
  })
}

fn row_of_runs(runs: [Run], start: Second, end: Second) -> Row {
  var row = Row { start, end, total: 0 }
  for run in runs {
    seconds = max(min(run.end, end) - max(run.start, start), 0)
    if run.reading is some(reading) {
      row.total += seconds * reading
    } else {
      row.missing += seconds
    }
  }

  row
}

test "every zoom agrees with plain runs, after erasing years at a time" (
  long_changes: LongChanges,
  is_skipped: Bool,
) {
  var runs: List<Run> = [
    Run { start: 0, end: haar.max_length, reading: if is_skipped { none } else { 0 } },
  ]
  if is_skipped {
    volume.create("park")
    _ = write(:skip_to(0, haar.max_length), [])
  } else {
    create_with_end([], haar.max_length)
  }

  for change in long_changes {
    start = min(change.from.second, change.to.second) - change.before
    if change.sound is some(sound) {
      readings = recording(sound, Int(change.after))
      _ = write(:stretch(start), readings)
      for i, reading in readings {
        runs.push(Run { start: start + i, end: start + i + 1, reading })
      }
    } else {
      end = max(change.from.second, change.to.second) + change.after
      _ = erase(start, end)
      runs.push(Run { start, end, reading: none })
    }
  }

  visible = visible_runs(runs)
  expect gaps_in(0, haar.max_length).0
    == visible
      .chunks_by(run => run.reading is none)
      .filter(joined => joined[0].reading is none)
      .map(joined => Span { start: joined[0].start, end: joined[joined.size - 1].end })

  var found = rows(0, haar.max_length, century / 100).0
  for seam in Seam.all { found += rows(seam.second - 260, seam.second + 260, 7).0 }
  for row in found { expect row == row_of_runs(visible, row.start, row.end) }

  // Once it's all missing, no page is left.
  _ = erase(0, haar.max_length)
  expect open("park", :to_read).space() == Space { pages: 0, bytes: 0 }
}

fn plain_adjusted(readings: [Reading?], start: Int, end: Int, amount: Int) -> List<Reading?> {
  var adjusted = copy readings
  for second in start..end {
    if readings[second] is some(reading) {
      adjusted[second] = i32.of(Int(reading) + amount) else fail OutOfRange { second }
    }
  }

  adjusted
}

fn expect_series(readings: [Reading?]) {
  expect open("park", :to_read).length() == readings.size
  expect_only_true_numbers(readings, has_wrong_page: false)
  expect not fails_check()
}

data Calibration { picks: [u16; 2], amount: Amount }
type Calibrations = List<Calibration> where it.size <= 4

test "adjustments agree with a plain list, and their opposites restore it" (
  writes: Writes,
  calibrations: Calibrations,
) {
  volume.create("park")
  var model = List<Reading?>()
  for change in writes { model = change.make(model) }
  (original, space) = (copy model, open("park", :to_read).space())

  var made = List<(Second, Second, Amount)>()
  for calibration in calibrations {
    start = Int(calibration.picks[0]) % (model.size + 1)
    end = model.size - Int(calibration.picks[1]) % (model.size - start + 1)
    model = plain_adjusted(model, start, end, calibration.amount) catch first {
      before = back_up(model)
      expect adjust(start, end, calibration.amount) fails OutOfRange { second: first.second }
      expect back_up(model) == before
      continue
    }

    _ = adjust(start, end, calibration.amount)
    expect_series(model)
    made.push((start, end, calibration.amount))
  }

  for (start, end, amount) in made.reversed() { _ = adjust(start, end, -amount) }
  expect_series(original)
  expect open("park", :to_read).space() == space
}

test "one reading that wouldn't fit refuses an adjustment, however well the totals fit" {
  volume.create("park")
  (limit, sign) = each((i32.max_value(), 1), (i32.min_value(), -1))
  second = each(0, 255, 256, 700, 1023)
  var readings = recording(:birds, 1024)
  readings[second] = i32(limit - 15 * sign)
  append(readings)

  before = back_up(readings)
  expect adjust(0, 1024, 16 * sign) fails OutOfRange { second }
  expect back_up(readings) == before

  // A reading may reach the limit, and then it's no bar to adjusting those on either side.
  for (start, end) in [(0, 1024), (0, second), (second + 1, 1024)] {
    _ = adjust(start, end, 15 * sign)
    readings = plain_adjusted(readings, start, end, 15 * sign)
  }

  expect readings[second] == limit
  expect_series(readings)
}

test "an adjustment reads its stretch once, and writes only the pages above its edges" {
  volume.create("park")
  append(recording(:gale, two_days))
  expect adjust(70_000, 70_060, 15) == Traffic { read: 4, written: 4 }
  expect adjust(1, two_days - 1, 15) == Traffic { read: 605, written: 6 }
  expect adjust(0, two_days, 0) == Traffic {}
}

test "an adjustment across a missing century touches only the pages at its edges" {
  create_with_outage()
  expect adjust(1 << 24, 1 << 31, 15) == Traffic { read: 2 }
  expect adjust(1000, century + 24, 15) == Traffic { read: 12, written: 7 }

  readings = recording(:gale, 1024)
  for (start, adjusted) in [(0, (1000, 1024)), (century, (0, 24))] {
    expect rows(start, start + 1024, 1).0.map(row => row.total)
      == plain_adjusted(readings, adjusted.0, adjusted.1, 15).map(reading => Int(reading else 0))
  }

  expect gaps_in(0, century + 1024).0 == [Span { start: 1024, end: century }]
  expect not fails_check()
}

test "an adjustment carries on where upper pages meet, and up to the last second" {
  create_with_end([], haar.max_length)
  end = each(Seam.all.map(seam => seam.second + 300) + [haar.max_length])
  _ = erase(end - 310, end - 305)
  space = open("park", :to_read).space()
  amount = each(2_147_483_647, -2_147_483_647)
  _ = adjust(end - 600, end, amount)

  var model = Map<Int, Reading?>()
  for second in end - 600..end {
    model[second] = if end - 310 <= second < end - 305 { none } else { i32(amount) }
  }

  expect_sparse_rows(model, end - 610, min(end + 10, haar.max_length), 1)
  expect_sparse_rows(model, 0, haar.max_length, 1 << 24)

  _ = adjust(end - 600, end, -amount)
  expect open("park", :to_read).space() == space
}

test "an adjustment of the last second doesn't build on a total past the end" {
  create_with_end([3, 4, 2], 2)
  expect adjust(1, 2, 15) fails Damage.levels_disagree(2)
}

// The moments differ in which zeros are missing, or in the order of two readings.
test "an adjustment builds on no slot or file from another moment" {
  var first = pages_of([:silence, :birds, :dropouts, :gale])
  first[2] = none
  backups = history_of_swaps(first, [[(2, 3), (300, 301), (800, 801)]])
  (other, whole) = (backups[0], backups[1])
  mixed = whole.with_one_part_of(other)
  mixed.restore()

  (start, end) = each((0, 1024), (3, 301), (600, 700))
  _ = adjust(start, end, 1000) catch Damage(_) {
    expect mixed != whole and back_up(whole.readings) == mixed
    return
  }

  expect_only_true_numbers(plain_adjusted(whole.readings, start, end, 1000), mixed != whole)
  expect fails_check() == (mixed != whole)
}
