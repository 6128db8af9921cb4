// The Haar transform of a series, which is all that the store keeps.
//
// Time is halved again and again, from the whole span down to single seconds. The transform is the
// total of all the readings, and for each span its left half's total minus its right half's. A
// span's total and its difference give back both halves' totals exactly. Seconds past the end of
// the series count as zeros, so a series grows without its tree changing shape.
//
// A series has two layers, and each has such a transform. One is the readings, with 0 for a missing
// second. The other is 1 for a missing second and 0 for a recorded one, so its totals are counts.
// It has differences only above the edges of a gap, and none at all if nothing is missing.
import io
import ./damage { Damage }

part haar/specs, haar/totals, haar/checks, haar/writes, haar/lemmas

// With 32-bit readings, this is the longest series whose totals all fit in 64 bits.
pub const max_length = 1 << 32

pub type Reading = i32
pub type Second = Int where 0 <= it <= max_length

pub type Layer = readings | missing

// What's known of a series without reading any difference.
pub data Summary { length: Second = 0, total: Int = 0, missing: Second = 0 }

pub fn Summary.total_in(self, layer: Layer) -> Int {
  match layer {
    :readings => @total
    :missing => @missing
  }
}

// The seconds from `start` up to, but not including, `end`.
pub data Span { start: Second, end: Second } where start < end

pub const all_time = Span { start: 0, end: max_length }

// No two spans that are halved have the same middle, so it identifies a span's difference.
pub fn Span.middle(self) -> Second { @start + (@end - @start) / 2 }

pub fn Span.left(self) -> Span {
  proved require @end - @start > 1

  Span { start: @start, end: @middle() }
}

pub fn Span.right(self) -> Span { Span { start: @middle(), end: @end } }

pub fn Span.overlaps(self, other: Span) -> Bool { @start < other.end and other.start < @end }

fn Span.covers(self, other: Span) -> Bool { @start <= other.start and other.end <= @end }

fn Span.can_total(self, layer: Layer, total: Int) -> Bool {
  seconds = @end - @start
  match layer {
    :readings => seconds * -2_147_483_648 <= total <= seconds * 2_147_483_647
    :missing => 0 <= total <= seconds
  }
}

// Where the differences are kept. One that was never set is zero.
pub port Differences {
  get(layer: Layer, span: Span) -> Int fails io.Error | Damage
  set(layer: Layer, span: Span, difference: Int) fails io.Error | Damage

  // This is false only if every difference within the span is zero. The span's own can't tell,
  // since detail can cancel out.
  may_have_detail(layer: Layer, span: Span) -> Bool fails io.Error | Damage
}

// Returns the totals of a span's halves, or none if no series has this total and difference.
fn halves(layer: Layer, span: Span, total: Int, difference: Int) -> (Int, Int)? {
  proved require span.end - span.start > 1
  claim if result is some((left, right)) { left + right == total and left - right == difference }

  twice_left = try total.checked_add(difference)
  left = twice_left / 2
  right = try total.checked_sub(left)
  if twice_left % 2 != 0 { return none }
  if not span.left().can_total(layer, left) or not span.right().can_total(layer, right) {
    return none
  }

  (left, right)
}

pub fn read_halves(layer: Layer, span: Span, total: Int) -> (Int, Int) {
  proved require span.end - span.start > 1

  halves(layer, span, total, Differences.get(layer, span))
    else fail Damage.levels_disagree(span.middle())
}
