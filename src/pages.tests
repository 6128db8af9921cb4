test "a page of the finest tier covers 256 seconds" {
  second = each(1..256)
  expect place_of(:readings, 512 + second)
    == Place { tier: :seconds, key: 0x04_00_00_02, position: second }
}

test "a span that joins two pages is in the tier above" {
  expect place_of(:readings, 256) == Place { tier: :minutes, key: 0x03_00_00, position: 1 }
  expect place_of(:readings, 3 << 16) == Place { tier: :days, key: 0x02_00, position: 3 }
  expect place_of(:readings, 1 << 31) == Place { tier: :months, key: 0x01, position: 128 }
}

test "the spans above any second are in four pages" (layer: Layer, second: u32) {
  var keys = Set<Key>()
  for level in 1..=32 {
    start = Int(second) >> level << level
    keys.add(place_of(layer, start + (1 << (level - 1))).key)
  }

  expect keys.size == 4
}

test "no page of coefficients has the key of a directory above another" (
  layer: Layer,
  middle: u32,
) {
  key = place_of(layer, Int(middle)).key
  expect not is_coefficient_key(key >> each(8, 16, 24))
}

// Format 3 depends on this.
test "the missing seconds have pages of their own" {
  keys = [513, 256, 3 << 16, 1 << 31].map(middle => place_of(:missing, middle).key)
  expect keys == [0x14_00_00_02, 0x13_00_00, 0x12_00, 0x11]
}
