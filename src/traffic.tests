const page: Key = 0x04_00_00_07
const directory: Key = 0x04_00_00

fn traffic_of(key: Key, touches: [Touch]) -> Traffic {
  var meter = Meter()
  for touch in touches { meter.note(key, touch) }
  meter.traffic()
}

test "a page counts as moved once, and only if it isn't written or released" {
  expect traffic_of(page, [:read, :moved, :moved]) == Traffic { read: 1, moved: 1 }
  expect traffic_of(page, [:moved, :written]) == Traffic { written: 1 }
  expect traffic_of(page, [:written, :moved]) == Traffic { written: 1 }
  expect traffic_of(page, [:moved, :released]) == Traffic { released: 1 }
}

test "a directory isn't counted" {
  expect traffic_of(directory, [each(Touch.all)]) == Traffic {}
}
