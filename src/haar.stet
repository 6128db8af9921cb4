// The Haar transform of a series, which is all that the store keeps.
//
// Time is halved again and again, from the whole span down to single seconds. The transform is the
// total of all the readings, and for each span its left half's total minus its right half's. A
// span's total and its difference give back both halves' totals exactly. Seconds past the end of
// the series count as zeros, so a series grows without its tree changing shape.
import io
import ./damage { Damage }

// With 32-bit readings, this is the longest series whose totals all fit in 64 bits.
pub const max_length = 1 << 32

pub type Reading = i32
pub type Second = Int where 0 <= it <= max_length

// What's known of a series without reading any difference.
pub data Summary { length: Second = 0, total: Int = 0 }

// The seconds from `start` up to, but not including, `end`.
pub data Span { start: Second, end: Second } where start < end

const all_time = Span { start: 0, end: max_length }

// No two spans that are halved have the same middle, so it identifies a span's difference.
pub fn Span.middle(self) -> Second { @start + (@end - @start) / 2 }

fn Span.left(self) -> Span { Span { start: @start, end: @middle() } }
fn Span.right(self) -> Span { Span { start: @middle(), end: @end } }

fn Span.can_total(self, total: Int) -> Bool {
  seconds = @end - @start
  seconds * -2_147_483_648 <= total <= seconds * 2_147_483_647
}

// Where the differences are kept. One that was never set is zero.
pub port Differences {
  get(span: Span) -> Int fails io.Error | Damage
}

// The true total of some seconds of a series. The claims are stated in these terms.
spec fn total_of(series: [Reading], start: Int, end: Int) -> Int {
  claim if start <= end {
    (end - start) * -(1 << 31) <= result <= (end - start) * ((1 << 31) - 1)
  }

  claim if series.size <= start { result == 0 }

  range_list(start, end).sum(second => reading_at(series, second))
}

spec fn reading_at(series: [Reading], second: Int) -> Int { series.get(second) else 0 }

spec fn difference_of(series: [Reading], span: Span) -> Int {
  total_of(series, span.start, span.middle()) - total_of(series, span.middle(), span.end)
}

// Each read worked, and gave the difference of `series`. This is all that's assumed of the storage.
spec fn was_read_from(series: [Reading]) -> Bool {
  Differences.get never failed
    and every Differences.get(span) returned difference {
      difference == difference_of(series, span)
    }
}

// Returns the totals of a span's halves, or none if no readings have this total and difference.
fn halves(span: Span, total: Int, difference: Int) -> (Int, Int)? {
  claim if result is some((left, right)) { left + right == total and left - right == difference }

  twice_left = try total.checked_add(difference)
  left = twice_left / 2
  right = try total.checked_sub(left)
  if twice_left % 2 != 0 { return none }
  if not span.left().can_total(left) or not span.right().can_total(right) { return none }
  (left, right)
}

fn read_halves(span: Span, total: Int) -> (Int, Int) {
  halves(span, total, Differences.get(span)) else fail Damage.levels_disagree(span.middle())
}

// Sets each of `totals` to the total of all the readings before its mark. `earlier` is the total of
// those before the span.
fn total_up_to(span: Span, total: Int, earlier: Int, marks: [Second], edit totals: [Int]) {
  proved require marks.size == totals.size and marks.is_sorted()
  proved require every mark in marks { span.start <= mark < span.end }
  claim before Differences.get(opened) {
    any mark in marks { opened.start < mark < opened.end }
  }

  claim every series: List<Reading> {
    if was_read_from(series)
        and total == total_of(series, span.start, span.end)
        and earlier == total_of(series, 0, span.start) {
      succeeds and every i in 0..marks.size { totals[i] == total_of(series, 0, marks[i]) }
    }
  }

  last = marks.last() else return
  if last == span.start {
    totals.fill(earlier)
    return
  }

  (left, right) = read_halves(span, total)
  cut = marks.partition_point(mark => mark < span.middle())
  total_up_to(span.left(), left, earlier, marks[..cut], edit totals[..cut])
  total_up_to(span.right(), right, earlier + left, marks[cut..], edit totals[cut..])
}

// Returns the total between each edge and the next. Edges one second apart give the readings.
pub fn totals_between(summary: Summary, edges: [Second]) -> List<Int> {
  require edges.size > 0, edges.is_sorted()
  claim if succeeds { result.size == edges.size - 1 }

  // Every total is exact.
  claim every series: List<Reading> {
    if summarizes(summary, series) and was_read_from(series) {
      succeeds
        and every i in 0..result.size { result[i] == total_of(series, edges[i], edges[i + 1]) }
    }
  }

  // A difference is read only if an edge falls inside its span, and isn't the series' end.
  claim before Differences.get(span) {
    any edge in edges { span.start < edge < span.end and edge < summary.length }
  }

  // The total up to the series' end is in the summary, however oddly that end falls.
  var running = List.filled(edges.size, summary.total)
  inside = edges.partition_point(edge => edge < summary.length)
  total_up_to(all_time, summary.total, 0, edges[..inside], edit running[..inside])
  prove every series: List<Reading> {
    if summarizes(summary, series) and was_read_from(series) {
      every i in 0..edges.size { running[i] == total_of(series, 0, edges[i]) }
    }
  }

  List.filled_by(edges.size - 1, i => running[i + 1] - running[i])
}

spec fn summarizes(summary: Summary, series: [Reading]) -> Bool {
  summary.length == series.size and summary.total == total_of(series, 0, max_length)
}

proof fn totals_add_up(series: [Reading], start: Int, middle: Int, end: Int) {
  about total_of(series, start, middle), total_of(series, start, end)
  claim if start <= middle <= end {
    total_of(series, start, middle) + total_of(series, middle, end) == total_of(series, start, end)
  }
}
