// What the engine's tests share. The series is in `park`, and each helper opens it afresh.
import io
import random
import ../changes { Amount, Recording }
import ../damage { Damage }
import ../haar { Reading, Second, Span }
import ../queries { Row, Width }
import ../series { Change, Series, Target, open }
import ../slots { Shelf }
import ../traffic { Traffic }
import ../volume
import ./models { plain_gaps, plain_rows }

// ## Readings and seconds

pub type Sound = silence | hum | birds | gale | extremes | dropouts | outage

pub fn recording(sound: Sound, seconds: Size) -> List<Reading?> {
  var rng = random.new(u64(seconds))
  List.filled_by(seconds, _ => match sound {
    :silence => 0
    :hum => 300
    :birds => i32(300 + rng.below(5))
    :gale => i32(rng.below(100_000) - 50_000)
    :extremes => if rng.below(2) == 0 { i32.min_value() } else { i32.max_value() }
    :dropouts => if rng.below(3) == 0 { none } else { i32(rng.below(3)) }
    :outage => none
  })
}

// Each sound lasts for one page of the finest tier.
pub fn pages_of(sounds: [Sound]) -> List<Reading?> {
  sounds.flat_map(sound => recording(sound, 256))
}

// This is 600 pages of the finest tier, under three of the next.
pub const two_days = 600 * 256

pub const century = 100 * 31_536_000

// Seconds at which two pages meet. Those of every finer tier meet there too.
pub table Seam  | second: Int {
  minutes       | 1 << 16
  later_minutes | 255 << 16
  days          | 1 << 24
  later_days    | 2 << 24
  halfway       | 1 << 31
  last_days     | 255 << 24
}

// ## Changes

pub fn recording_of(seconds: [Reading?]) -> Recording {
  var made = Recording()
  for second in seconds { made.push(second) }
  made
}

fn apply(take change: Change) -> Traffic {
  var series = open("park", :to_write)
  committed = series.apply(change)
  expect committed == :on_shelves
  series.traffic()
}

pub fn write(target: Target, readings: [Reading?]) -> Traffic {
  apply(:write(target, recording_of(readings)))
}

pub fn append(readings: [Reading?]) { _ = write(:the_end(none), readings) }

pub fn erase(start: Second, end: Second) -> Traffic { apply(:erase(start, end)) }

pub fn adjust(start: Second, end: Second, amount: Amount) -> Traffic {
  apply(:adjust(start, end, amount))
}

// Makes a series of 1,024 readings, a century that's missing, and 1,024 more.
pub fn create_with_outage() {
  volume.create("park")
  append(recording(:gale, 1024))
  _ = write(:skip_to(none, century), recording(:gale, 1024))
}

pub data Write { pick: u16, sound: Sound, seconds: u16 }

pub type Writes = List<Write> where it.size <= 5

// Makes a correction, and appends what doesn't fit. Most outages are made by erasing and skipping.
// Returns what the series should now hold.
pub fn Write.make(self, model: [Reading?]) -> List<Reading?> {
  start = model.size - Int(@pick) % (model.size + 1)
  readings = recording(@sound, @seconds % 700)
  overlap = min(readings.size, model.size - start)
  if @sound is :outage and @pick % 4 != 0 {
    _ = erase(start, start + overlap)
    _ = write(:skip_to(none, model.size + readings.size - overlap), [])
  } else {
    _ = write(:stretch(start), readings[..overlap])
    append(readings[overlap..])
  }

  model[..start] + readings + model[start + overlap..]
}

// ## Queries

pub fn rows(start: Second, end: Second, width: Width) -> (List<Row>, Traffic) {
  var series = open("park", :to_read), found = List<Row>()
  series.each_row(start, end, width, row => found.push(row))
  (found, series.traffic())
}

pub fn gaps_in(start: Second, end: Second) -> (List<Span>, Traffic) {
  var series = open("park", :to_read), found = List<Span>()
  series.each_gap(start, end, gap => found.push(gap))
  (found, series.traffic())
}

fn is_damaged<E>(query: fn(edit Series) fails E | Damage) -> Bool {
  var series = open("park", :to_read)
  query(edit series) catch Damage(_) { return true }
  false
}

pub fn fails_check() -> Bool { is_damaged((edit series) => series.verify()) }

// Nothing that a query gives is wrong, and it fails only if there's a wrong page.
pub fn expect_only_true_numbers(readings: [Reading?], has_wrong_page: Bool) {
  for width in [1, 100, 256, 512] {
    var found = List<Row>()
    has_failed = is_damaged((edit series) => {
      series.each_row(0, readings.size, width, row => found.push(row))
    })

    right = plain_rows(readings, 0, readings.size, width)
    expect found == if has_failed { right.first_items(found.size) } else { right[..] }
    expect has_wrong_page or not has_failed
  }

  var found_gaps = List<Span>()
  has_stopped = is_damaged((edit series) => {
    series.each_gap(0, readings.size, gap => found_gaps.push(gap))
  })

  true_gaps = plain_gaps(readings, 0, readings.size)
  expect found_gaps
    == if has_stopped { true_gaps.first_items(found_gaps.size) } else { true_gaps[..] }
  expect has_wrong_page or not has_stopped

  for end in [min(1, readings.size), readings.size / 2, readings.size] {
    var total: Int? = none, count: Int? = none
    has_no_count = is_damaged((edit series) => { count = series.count(0, end) })
    expect count == readings[..end].count(reading => reading is not none)
      or (has_no_count and has_wrong_page)

    has_failed = is_damaged((edit series) => { total = series.total(0, end) })
    expect total == readings[..end].sum(reading => Int(reading else 0))
      or (has_failed and has_wrong_page)
  }
}

// ## The files

// A copy of the folder, with the readings that it held.
pub data Backup { readings: List<Reading?>, head: List<u8>, shelves: List<List<u8>> }

pub fn back_up(readings: [Reading?]) -> Backup {
  shelves = Shelf.all.map(shelf => io.read("park/{shelf.file_name}"))
  Backup { readings, head: io.read("park/head"), shelves }
}
