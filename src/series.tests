// These tests reach inside a series, mostly to plant the faults that a check has to find. The
// engine's other tests are in series_tests/, which has a file for each rule.
import system { FakeDisk }
import ./haar { Reading }
import ./pages
import ./series_tests/helpers {
  adjust, append, century, create_with_outage, recording, recording_of, rows, write,
}
import ./slots { Shelf }

with Fs, Disk, FileInfo, FileControl = FakeDisk.new()

fn Series.set_length(edit self, length: Second) {
  @tiles.store.volume.header().summary.length = length
}

// Overwrites one difference, and leaves the rest as they are.
fn Series.plant(edit self, layer: Layer, span: Span, difference: Int) {
  with Differences = edit @tiles { Differences.set(layer, span, difference) }
  @tiles.flush()
}

// Stores the readings, and then says that the series ends at `length`. If that's further on, it's
// just what appending zeros would leave, since they take no space.
pub fn create_with_end(readings: [Reading?], length: Second) {
  volume.create("park")
  append(readings)
  var series = open("park", :to_write)
  series.set_length(length)
  expect series.tiles.store.volume.commit() == :on_shelves
}

pub fn stored_summary() -> Summary { open("park", :to_read).summary() }

// Checks the pages but not the zoom levels, which would take too long for years of recorded zeros.
pub fn verify_pages() {
  var series = open("park", :to_read)
  series.tiles.store.verify(series.length())
}

// ## The limits of a series

test "a range outside the series is refused" {
  volume.create("park")
  append([1, 2, 3])
  expect rows(0, 4, 1) fails Refusal.past_the_end(3)
  expect rows(2, 1, 1) fails Refusal.backwards
  expect write(:stretch(4), [1]) fails Refusal.past_the_end(3)
}

test "a series fills up to its last second, and no further" {
  volume.create("park")
  var series = open("park", :to_write)
  last = haar.max_length - 1
  series.set_length(last)
  expect series.apply(:write(:the_end(last), recording_of([1, 2]))) fails Refusal.too_long
  expect series.apply(:write(:the_end(last), recording_of([-9]))) == :on_shelves
  _ = take series
  expect rows(last - 1, last + 1, 1).0.map(row => row.total) == [0, -9]
}

// ## Zoom levels that disagree

test "a summary that doesn't go with the pages is reported" {
  volume.create("park")
  append([1, 2, 3])
  var series = open("park", :to_read)
  series.tiles.store.volume.set_summary(
    each(
      Summary { length: 3, total: 7 },
      Summary { length: 3, total: 6 + (1 << 32) },
      Summary { length: 2, total: 6 },
    )
  )

  expect series.verify() fails Damage.levels_disagree(_)
}

test "a check finds a count in the head that doesn't go with the pages" {
  create_with_outage()
  var series = open("park", :to_read)
  right = series.summary()
  missing = each(0, right.missing - 1, right.missing + 2, haar.max_length)
  series.tiles.store.volume.set_summary(Summary { ..right, missing })
  expect series.verify() fails Damage.levels_disagree(_)
}

test "a check finds one wrong difference at any level, wherever it is" {
  volume.create("park")
  append(recording(:gale, 1024))
  var series = open("park", :to_write)
  series.verify()

  // A difference that's out by one can't go with its span's total, since one of them is now odd.
  seconds = 1 << each(1..=10)
  start = each(0, 512 / seconds * seconds, 1024 - seconds)
  span = Span { start, end: start + seconds }
  right = with Differences = edit series.tiles { Differences.get(:readings, span) }
  series.plant(:readings, span, right + 1)
  expect series.verify() fails Damage.levels_disagree(span.middle())
}

test "a check finds a wrong difference in either layer, even deep inside a gap" {
  create_with_outage()
  var series = open("park", :to_write)
  series.verify()

  // This keeps the totals whole, and leaves every span above it as it was.
  (start, seconds) = each(
    (1 << 31, 2),
    (1 << 31, 1 << 9),
    (1 << 31, 1 << 20),
    (1 << 31, 1 << 28),
    (1024, 2),
    (century - 2, 2),
  )

  series.plant(each(Layer.all), Span { start, end: start + seconds }, seconds)
  expect series.verify() fails Damage.levels_disagree(_)
}

test "a check finds a difference in the count of a span that's all recorded, or past the end" {
  create_with_outage()
  var series = open("park", :to_write)
  (start, seconds) = (each(0, century, century + 1024, 255 << 24), each(2, 512))
  series.plant(:missing, Span { start, end: start + seconds }, 2)
  expect series.verify() fails Damage.levels_disagree(_)
}

test "a check finds a missing second that has a reading, or lies past the end" {
  volume.create("park")
  append([5, -5, 0, 0])
  var series = open("park", :to_write)
  before = series.summary()
  (start, end) = each((0, 1), (0, 2), (0, 4), (4, 5), (3, 8), (8, 16))
  missing = with Differences = edit series.tiles {
    haar.fill(:missing, before, Span { start, end }, 1)
  }

  series.tiles.flush()
  series.tiles.store.volume.set_summary(Summary { ..before, missing })
  expect series.verify() fails Damage.levels_disagree(_)
}

// ## Something past the end

test "a check finds a reading past the end of the series" {
  volume.create("park")
  append([1, 2, each(1, -1)])
  var series = open("park", :to_read)
  series.set_length(2)
  expect series.verify() fails Damage.levels_disagree(2)
}

test "a check passes just if every reading past the end is zero" {
  readings: List<Reading?> = [3, each(0, 2), each(-1, 0, 1), each(-1, 0, 1)]
  length = each(0..=4)
  create_with_end(readings, length)
  var series = open("park", :to_read)
  if readings[length..].all(reading => reading == 0) {
    series.verify()
  } else {
    expect series.verify() fails Damage.levels_disagree(_)
  }
}

test "a check finds a difference past the end at any level, however far away it is" {
  length = each(0, 1, 256, 300)
  create_with_end(recording(:birds, length), length)
  var series = open("park", :to_write)
  series.verify()

  // This is a reading of 1 for each second of the span's left half, and -1 for its right.
  seconds = 1 << each(1..=31)
  start = each(length.round_up(seconds), haar.max_length - seconds)
  series.plant(:readings, Span { start, end: start + seconds }, seconds)
  expect series.verify() fails Damage.levels_disagree(_)
}

test "whatever lies past the end, a change that succeeds reads back" {
  create_with_end([3, 4, each(0, 2), each(-2, 0, 1), each(-1, 0, 1)], 2)
  (target, readings, expected) = each(
    (Target.stretch(1), recording(:hum, 1), 300),
    (Target.the_end(2), recording(:hum, 1), 304),
    (Target.the_end(2), recording(:hum, 2), 604),
    (Target.the_end(2), recording(:hum, 3), 904),
    (Target.skip_to(2, 3), recording(:hum, 0), 4),
    (Target.skip_to(2, 4), recording(:hum, 1), 304),
  )

  before = stored_summary()
  _ = write(target, readings) catch Damage.levels_disagree(_) {
    expect stored_summary() == before
    return
  }

  var series = open("park", :to_read)
  expect series.total(1, series.length()) == expected
}

test "an adjustment of the last second doesn't build on a total past the end" {
  create_with_end([3, 4, 2], 2)
  expect adjust(1, 2, 15) fails Damage.levels_disagree(2)
}

// ## Something that no query would read

test "a check finds a page whose only number is in no span's place" {
  create_with_end([], 0)
  var series = open("park", :to_write), page = pages.zero_page
  page[0] = 2
  series.tiles.store.put(
    pages.place_of(:readings, each(1, 257, 1 << 8, 1 << 16, 1 << 24)).key,
    page,
  )
  series.tiles.flush()
  series.set_length(1000)
  expect series.verify() fails Damage.levels_disagree(_)
}

test "a check finds a slot that no query would read" {
  volume.create("park")
  append([1, 2, 3])
  var series = open("park", :to_write)
  shelf = each(Shelf.all)
  _ = volume.push(edit series.tiles.store.volume, shelf, List.filled(shelf.slot_size(), u8(0)))
  expect series.verify() fails Damage.stray_slots
}
