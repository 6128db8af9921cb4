// Every reading, total and gap is the one that a plain model gives.
import system { FakeDisk }
import ../changes { Amount, OutOfRange }
import ../haar { Reading, Second, Span }
import ../page_store { Space }
import ../queries { Row, Width }
import ../series { create_with_end, open, verify_pages }
import ../traffic { Traffic }
import ../volume
import ./helpers {
  Seam, Sound, Write, Writes, adjust, append, back_up, century, erase, expect_only_true_numbers,
  fails_check, gaps_in, recording, rows, write,
}
import ./models {
  Run, plain_adjusted, plain_gaps, plain_rows, row_of_runs, sparse_total, visible_runs,
}

with Fs, Disk, FileInfo, FileControl = FakeDisk.new()

fn expect_series(readings: [Reading?]) {
  expect open("park", :to_read).length() == readings.size
  expect_only_true_numbers(readings, has_wrong_page: false)
  expect not fails_check()
}

fn expect_sparse_rows(readings: Map<Int, Reading?>, start: Second, end: Second, width: Width) {
  var expected = List<Row>()
  for at in start..end by width {
    row_end = min(at + width, end)
    missing = readings.count((second, reading) => at <= second < row_end and reading is none)
    expected.push(Row {
      start: at,
      end: row_end,
      total: sparse_total(readings, at, row_end),
      missing,
    })
  }

  expect rows(start, end, width).0 == expected
}

// ## Short series

test "every zoom agrees with a plain list, after any writes" (
  writes: List<Write>,
  picks: [u16; 3],
) {
  volume.create("park")
  var model = List<Reading?>()
  for change in writes { model = change.make(model) }

  start = Int(picks[0]) % (model.size + 1)
  end = model.size - Int(picks[1]) % (model.size - start + 1)
  width = 1 + Int(picks[2]) % 600
  expect rows(0, model.size, 1).0 == plain_rows(model, 0, model.size, 1)
  expect rows(start, end, width).0 == plain_rows(model, start, end, width)
  expect gaps_in(0, model.size).0 == plain_gaps(model, 0, model.size)
  expect gaps_in(start, end).0 == plain_gaps(model, start, end)

  var series = open("park", :to_read)
  expect series.total(start, end) == model[start..end].sum(reading => Int(reading else 0))
  expect series.count(start, end) == model[start..end].count(reading => reading is not none)
  series.verify()
}

test "detail survives under pages of zeros" {
  volume.create("park")
  expect write(:the_end(0), [5, -5]) == Traffic { written: 1 }
  expect rows(0, 2, 1).0.map(row => row.total) == [5, -5]
}

data Calibration { picks: [u16; 2], amount: Amount }
type Calibrations = List<Calibration> where it.size <= 4

test "adjustments agree with a plain list, and their opposites restore it" (
  writes: Writes,
  calibrations: Calibrations,
) {
  volume.create("park")
  var model = List<Reading?>()
  for change in writes { model = change.make(model) }
  (original, space) = (copy model, open("park", :to_read).space())

  var made = List<(Second, Second, Amount)>()
  for calibration in calibrations {
    start = Int(calibration.picks[0]) % (model.size + 1)
    end = model.size - Int(calibration.picks[1]) % (model.size - start + 1)
    model = plain_adjusted(model, start, end, calibration.amount) catch first {
      before = back_up(model)
      expect adjust(start, end, calibration.amount) fails OutOfRange { second: first.second }
      expect back_up(model) == before
      continue
    }

    _ = adjust(start, end, calibration.amount)
    expect_series(model)
    made.push((start, end, calibration.amount))
  }

  for (start, end, amount) in made.reversed() { _ = adjust(start, end, -amount) }
  expect_series(original)
  expect open("park", :to_read).space() == space
}

test "one reading that wouldn't fit refuses an adjustment, however well the totals fit" {
  volume.create("park")
  (limit, sign) = each((i32.max_value(), 1), (i32.min_value(), -1))
  second = each(0, 255, 256, 700, 1023)
  var readings = recording(:birds, 1024)
  readings[second] = i32(limit - 15 * sign)
  append(readings)

  before = back_up(readings)
  expect adjust(0, 1024, 16 * sign) fails OutOfRange { second }
  expect back_up(readings) == before

  // A reading may reach the limit, and then it's no bar to adjusting those on either side.
  for (start, end) in [(0, 1024), (0, second), (second + 1, 1024)] {
    _ = adjust(start, end, 15 * sign)
    readings = plain_adjusted(readings, start, end, 15 * sign)
  }

  expect readings[second] == limit
  expect_series(readings)
}

// ## Series of years, where the upper tiers' pages meet

data SeamWrite { seam: Seam, before: u8, after: u8, sound: Sound }
type SeamWrites = List<SeamWrite> where it.size <= 6

test "every zoom agrees with a plain map, after corrections where upper pages meet" (
  writes: SeamWrites,
  shift: u8,
) {
  create_with_end([], haar.max_length)
  var model = Map<Int, Reading?>()
  for change in writes {
    start = change.seam.second - change.before
    readings = recording(change.sound, Int(change.before) + change.after)
    _ = write(:stretch(start), readings)
    for i, reading in readings { model[start + i] = reading }
  }

  // These cross pages of the finest tier, of the next, and so on up.
  for change in writes {
    seam = change.seam.second
    expect_sparse_rows(model, seam - 260, seam + 260, 1)
    expect_sparse_rows(model, seam - (1 << 16) + shift, seam + (1 << 17), 1 << 12)
  }

  expect_sparse_rows(model, Int(shift), haar.max_length, 1 << 24)

  var series = open("park", :to_read)
  for from in Seam.all {
    expect series.total(from.second - shift, Seam.last_days.second + 1)
      == sparse_total(model, from.second - shift, Seam.last_days.second + 1)
  }

  _ = take series
  verify_pages()

  // Once it's all silent again, every page of every tier has been released.
  for change in writes {
    _ = write(:stretch(change.seam.second - 256), recording(:silence, 512))
  }

  expect open("park", :to_read).space() == Space { pages: 0, bytes: 0 }
}

test "appends carry on across a second where upper pages meet" {
  seam = each(Seam.all).second
  start = seam - 300
  create_with_end([], start)
  readings = recording(each(Sound.birds, Sound.extremes), 600)
  cut = each(299, 300, 301)
  append(readings[..cut])
  append(readings[cut..])

  model = Map.of_pairs(List.filled_by(600, i => (start + i, readings[i])))
  expect_sparse_rows(model, start - 10, start + 600, 1)
  expect_sparse_rows(model, 0, start + 600, seam / 4)

  // The spans that cross the end have differences, and that isn't damage.
  verify_pages()
}

test "an adjustment carries on where upper pages meet, and up to the last second" {
  create_with_end([], haar.max_length)
  end = each(Seam.all.map(seam => seam.second + 300) + [haar.max_length])
  _ = erase(end - 310, end - 305)
  space = open("park", :to_read).space()
  amount = each(2_147_483_647, -2_147_483_647)
  _ = adjust(end - 600, end, amount)

  var model = Map<Int, Reading?>()
  for second in end - 600..end {
    model[second] = if end - 310 <= second < end - 305 { none } else { i32(amount) }
  }

  expect_sparse_rows(model, end - 610, min(end + 10, haar.max_length), 1)
  expect_sparse_rows(model, 0, haar.max_length, 1 << 24)

  _ = adjust(end - 600, end, -amount)
  expect open("park", :to_read).space() == space
}

// Erases the time between two seams, or else records a few seconds at the first.
data LongChange { from: Seam, to: Seam, before: u8, after: u8, sound: Sound? }
type LongChanges = List<LongChange> where it.size <= 6

test "every zoom agrees with plain runs, after erasing years at a time" (
  long_changes: LongChanges,
  is_skipped: Bool,
) {
  var runs: List<Run> = [
    Run { start: 0, end: haar.max_length, reading: if is_skipped { none } else { 0 } },
  ]
  if is_skipped {
    volume.create("park")
    _ = write(:skip_to(0, haar.max_length), [])
  } else {
    create_with_end([], haar.max_length)
  }

  for change in long_changes {
    start = min(change.from.second, change.to.second) - change.before
    if change.sound is some(sound) {
      readings = recording(sound, Int(change.after))
      _ = write(:stretch(start), readings)
      for i, reading in readings {
        runs.push(Run { start: start + i, end: start + i + 1, reading })
      }
    } else {
      end = max(change.from.second, change.to.second) + change.after
      _ = erase(start, end)
      runs.push(Run { start, end, reading: none })
    }
  }

  visible = visible_runs(runs)
  expect gaps_in(0, haar.max_length).0
    == visible
      .chunks_by(run => run.reading is none)
      .filter(joined => joined[0].reading is none)
      .map(joined => Span { start: joined[0].start, end: joined[joined.size - 1].end })

  var found = rows(0, haar.max_length, century / 100).0
  for seam in Seam.all { found += rows(seam.second - 260, seam.second + 260, 7).0 }
  for row in found { expect row == row_of_runs(visible, row.start, row.end) }

  // Once it's all missing, no page is left.
  _ = erase(0, haar.max_length)
  expect open("park", :to_read).space() == Space { pages: 0, bytes: 0 }
}
