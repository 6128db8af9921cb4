// A query reads, and a change touches, only the pages that it needs.
import system { FakeDisk }
import ../haar { Span, Summary }
import ../page_store { Space }
import ../series { create_with_end, open, stored_summary }
import ../traffic { Traffic }
import ../volume
import ./helpers {
  Seam, adjust, append, century, create_with_outage, erase, fails_check, gaps_in, recording, rows,
  two_days, write,
}
import ./models { plain_adjusted, plain_rows }

with Fs, Disk, FileInfo, FileControl = FakeDisk.new()

test "a query reads only the tiers that it needs, and each page once" {
  volume.create("park")
  readings = recording(:gale, two_days)
  append(readings)
  for (width, pages_read) in [(two_days, 0), (1 << 16, 2), (256, 5), (1, 605)] {
    expect rows(0, two_days, width)
      == (plain_rows(readings, 0, two_days, width), Traffic { read: pages_read })
  }

  expect rows(70_000, 70_001, 1).1 == Traffic { read: 4 }
}

// ## Corrections

test "a correction touches only the pages above and within its stretch" {
  volume.create("park")
  append(recording(:gale, two_days))
  expect write(:stretch(70_000), [1]) == Traffic { read: 4, written: 4 }
  expect write(:stretch(70_000), [1]) == Traffic { read: 4 }

  // Ten pages' worth of a steady sound has no detail within those pages. The shelf's last ten take
  // their slots, and two of those are above the stretch.
  expect write(:stretch(2560), recording(:hum, 2560))
    == Traffic { read: 13, written: 3, released: 10, moved: 8 }
}

test "a correction where upper pages meet touches one page on each side, in each such tier" {
  create_with_end([], haar.max_length)
  (seam, pages) = each((Seam.minutes, 6), (Seam.days, 7), (Seam.halfway, 7))
  expect write(:stretch(seam.second - 1), [1, 2]) == Traffic { written: pages }
  expect write(:stretch(seam.second - 1), [3, 5]) == Traffic { read: pages, written: pages }
  expect rows(seam.second - 1, seam.second + 1, 1).1 == Traffic { read: pages }
}

// ## Erasures and skips

test "erasing gives back the pages inside the stretch, and takes some only for its edges" {
  volume.create("park")
  append(recording(:gale, two_days))

  // This covers 412 pages of the finest tier, and one of the next. The 87 after it move.
  expect erase(100 * 256, 512 * 256 + 1)
    == Traffic { read: 418, written: 10, released: 413, moved: 87 }
  expect gaps_in(0, two_days).0 == [Span { start: 100 * 256, end: 512 * 256 + 1 }]
}

test "erasing finds detail under pages of zeros" {
  create_with_end([], haar.max_length)
  _ = write(:stretch(each(Seam.all).second + 512), [5, -5])
  expect erase(0, haar.max_length) == Traffic { read: 1, released: 1 }
  expect open("park", :to_read).space() == Space { pages: 0, bytes: 0 }
  expect stored_summary() == Summary { length: haar.max_length, missing: haar.max_length }
}

test "a missing century touches only the pages at its edges" {
  volume.create("park")
  append([412, 415, 409])

  // Each layer has seven pages above the two edges. Three of the readings' stay as they were.
  expect write(:skip_to(3, century + 3), [7]) == Traffic { read: 4, written: 11 }
  expect erase(3, century + 3) == Traffic { read: 14 }
  expect gaps_in(0, century + 4) == ([Span { start: 3, end: century + 3 }], Traffic { read: 7 })
  expect gaps_in(1 << 24, 1 << 31).1 == Traffic { read: 1 }

  (years, traffic) = rows(0, century + 4, century / 100)
  expect years.map(row => row.recorded()) == [3] + List.filled(99, 0) + [1]
  expect traffic == Traffic { read: 6 }  // No year starts inside a page of the finest tier.
}

// ## Adjustments

test "an adjustment reads its stretch once, and writes only the pages above its edges" {
  volume.create("park")
  append(recording(:gale, two_days))
  expect adjust(70_000, 70_060, 15) == Traffic { read: 4, written: 4 }
  expect adjust(1, two_days - 1, 15) == Traffic { read: 605, written: 6 }
  expect adjust(0, two_days, 0) == Traffic {}
}

test "an adjustment across a missing century touches only the pages at its edges" {
  create_with_outage()
  expect adjust(1 << 24, 1 << 31, 15) == Traffic { read: 2 }
  expect adjust(1000, century + 24, 15) == Traffic { read: 12, written: 7 }

  readings = recording(:gale, 1024)
  for (start, adjusted) in [(0, (1000, 1024)), (century, (0, 24))] {
    expect rows(start, start + 1024, 1).0.map(row => row.total)
      == plain_adjusted(readings, adjusted.0, adjusted.1, 15).map(reading => Int(reading else 0))
  }

  expect gaps_in(0, century + 1024).0 == [Span { start: 1024, end: century }]
  expect not fails_check()
}
