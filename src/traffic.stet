// Counts what a command does to the pages of coefficients, for `--pages`.
import ./pages { Key }

pub data Traffic { read: Int = 0, written: Int = 0, released: Int = 0, moved: Int = 0 }

pub type Touch = read | written | released | moved

pub type Meter {
  read_count: Int = 0,
  released_count: Int = 0,
  written: Set<Key> = Set(),
  moved: Set<Key> = Set(),
}

pub fn Meter.new() -> Meter { Meter {} }

// Directories don't count. A page counts as moved just once, and only if it isn't also written or
// released, whether before the move or after it.
pub fn Meter.note(edit self, key: Key, touch: Touch) {
  if not pages.is_coefficient_key(key) { return }
  if touch is :written | :released { _ = @moved.swap_remove(key) }
  match touch {
    :read => @read_count += 1
    :written => @written.add(key)
    :released => @released_count += 1
    :moved => if not @written.has(key) { @moved.add(key) }
  }
}

pub fn Meter.traffic(self) -> Traffic {
  Traffic {
    read: @read_count,
    written: @written.size,
    released: @released_count,
    moved: @moved.size,
  }
}
