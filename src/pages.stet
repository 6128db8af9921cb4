// How differences are tiled into pages.
//
// The tree's 32 levels are cut into four tiers of eight. A page is one subtree of a tier, so it has
// 255 differences, and the way from the top to any second crosses just four pages. Each layer has
// tiers of its own.
import ./damage { Damage }
import ./haar { Layer, Second }

pub const page_size = 256

// A page's differences are in time order, from position 1. Position 0 stays zero.
pub type Page = [Int; page_size]
pub type Position = Int where 0 <= it < page_size
pub type Key = u32 where it < 1 << 31  // A slot has a use for the top bit.

pub const zero_page: Page = [0; page_size]

// A tier's finest spans have halves of 2^shift seconds, and it's named for roughly how long that
// is. A key is a path through the directory, a byte at each step, which starts with a byte for the
// tier. They're listed in the order of their keys.
pub table Tier    | layer: Layer | shift: Int | first_key: Int {
  months          | :readings    | 24         | 0x01
  missing_months  | :missing     | 24         | 0x11
  days            | :readings    | 16         | 0x02_00
  missing_days    | :missing     | 16         | 0x12_00
  minutes         | :readings    | 8          | 0x03_00_00
  missing_minutes | :missing     | 8          | 0x13_00_00
  seconds         | :readings    | 0          | 0x04_00_00_00
  missing_seconds | :missing     | 0          | 0x14_00_00_00
}

// A tier has a page for every 2^(shift + 8) seconds.
pub spec fn Tier.has(self, key: Key) -> Bool {
  @first_key <= key and (key - @first_key) << (@shift + 8) < haar.max_length
}

// The key of the tier's page that covers a second.
pub fn Tier.key_at(self, second: Second) -> Key { Key(@first_key + (second >> @shift) / page_size) }

pub data Place { tier: Tier, key: Key, position: Position }

// Says where to keep the difference of the span that has this middle.
pub fn place_of(layer: Layer, middle: Second) -> Place {
  require middle < haar.max_length
  claim is_coefficient_key(result.key) and result.tier.has(result.key)
  claim result.tier.layer == layer

  // A page has only its own tier's eight levels, so reading it reads no finer tier's detail.
  claim middle % (1 << result.tier.shift) == 0
  claim middle == 0 or middle % (1 << (result.tier.shift + 8)) != 0

  tier = tier_of(layer, middle)
  Place { tier, key: tier.key_at(middle), position: (middle >> tier.shift) % page_size }
}

fn tier_of(layer: Layer, middle: Second) -> Tier {
  is_readings = layer is :readings
  if middle % (1 << 8) != 0 {
    return if is_readings { :seconds } else { :missing_seconds }
  }

  if middle % (1 << 16) != 0 {
    return if is_readings { :minutes } else { :missing_minutes }
  }

  if middle % (1 << 24) != 0 {
    return if is_readings { :days } else { :missing_days }
  }

  if is_readings { :months } else { :missing_months }
}

// Fails if a page has a number that a series of this length can't have: one at position 0, or the
// difference of a span that's wholly past the end.
pub fn check_within(length: Second, key: Key, page: Page) {
  tier = Tier.all.last_where(tier => tier.first_key <= key) else panic("the key is a tier's")
  for position, number in page {
    middle = ((key - tier.first_key) * page_size + position) << tier.shift
    start = middle & (middle - 1)  // A span's middle is its start with one lower bit set.
    if number != 0 and (position == 0 or start >= length) { fail Damage.levels_disagree(middle) }
  }
}

// The other keys are left for the directory's own pages.
pub fn is_coefficient_key(key: Key) -> Bool {
  key is 0x01 | 0x02_00..=0x02_ff | 0x03_00_00..=0x03_ff_ff | 0x04_00_00_00..=0x04_ff_ff_ff
    or key is 0x11 | 0x12_00..=0x12_ff | 0x13_00_00..=0x13_ff_ff | 0x14_00_00_00..=0x14_ff_ff_ff
}

pub proof fn differences_never_share_a_place(a: Second, b: Second, of_a: Layer, of_b: Layer) {
  require a < haar.max_length, b < haar.max_length, a != b or of_a != of_b
  claim place_of(of_a, a).key != place_of(of_b, b).key
    or place_of(of_a, a).position != place_of(of_b, b).position
}
