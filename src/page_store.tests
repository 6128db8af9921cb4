import io
import system { FakeDisk }

with Fs, Disk, FileInfo, FileControl = FakeDisk.new()

// Some of these share a directory, and some share only the top.
table SomeKey | key: Key {
  months      | 0x01
  days        | 0x02_05
  minutes     | 0x03_01_02
  first       | 0x04_00_00_00
  neighbor    | 0x04_00_00_01
  cousin      | 0x04_00_01_00
  last        | 0x04_ff_ff_ff
}

table Contents | number: Int {
  zeros        | 0
  tiny         | 1
  other_tiny   | -2
  small        | 1000
  large        | 100_000
  huge         | 1 << 40
}

type Step = put(SomeKey, Contents) | release(SomeKey) | reopen

fn page_with(number: Int) -> Page {
  var page = zero_page
  page[200] = number
  page
}

fn open_store() -> PageStore { PageStore(volume.open("park", :to_write)) }

fn bytes_on_shelves() -> Int {
  Shelf.all.sum(shelf => io.read("park/{shelf.file_name}").size)
}

// Works out the space from the format alone: 8 bytes for a slot's key and checksum, and its
// numbers.
fn bytes_needed(numbers: Map<Key, Int>) -> Int {
  var directories = Set<Key>(), size = 0
  for key, number in numbers {
    if number == 0 { continue }
    size += 8
      + 256 * match number.abs() {
        0..=127 => 1
        128..=32_767 => 2
        32_768..=2_147_483_647 => 4
        else => 8
      }

    directories.extend([key >> 8, key >> 16, key >> 24, 0])
  }

  size + directories.size * (8 + 256 * 8)
}

test "pages read back, and only those that aren't zeros take space" (steps: List<Step>) {
  volume.create("park")
  var store = open_store(), model = Map<Key, Int>()
  for step in steps + [Step.reopen] {
    match step {
      :put(page, contents) => {
        store.put(page.key, page_with(contents.number))
        model[page.key] = contents.number
      }
      :release(page) => {
        store.put(page.key, zero_page)
        model[page.key] = 0
      }
      :reopen => {
        store.flush()
        expect store.volume.commit() == :on_shelves
        _ = take store
        store = open_store()
        expect bytes_on_shelves() == bytes_needed(model)
        expect store.space().bytes == bytes_needed(model)
        store.verify(haar.max_length)
      }
    }

    for page in SomeKey.all {
      expect store.get(page.key) == page_with(model.get(page.key) else 0)
    }
  }
}

test "releasing every page leaves the shelves empty" {
  volume.create("park")
  var store = open_store()
  for page in SomeKey.all { store.put(page.key, page_with(Contents.large.number)) }
  store.flush()
  first = each(0..SomeKey.all.size)
  for page in SomeKey.all[first..] + SomeKey.all[..first] { store.put(page.key, zero_page) }
  store.flush()
  expect store.volume.commit() == :on_shelves
  expect bytes_on_shelves() == 0
}

test "a page that's in another's slot is reported" {
  volume.create("park")
  var store = open_store()
  store.put(SomeKey.first.key, page_with(1))
  store.put(SomeKey.neighbor.key, page_with(2))
  store.volume.write(Location { shelf: :bits8, slot: 0 }, store.volume.read(Location {
    shelf: :bits8,
    slot: 1,
  }))

  expect store.get(SomeKey.first.key) fails Damage.bad_slot("pages-8", 0)
}

test "a slot that the directory doesn't list is reported" {
  volume.create("park")
  var store = open_store()
  _ = volume.push(
    edit store.volume,
    :bits8,
    slots.encode(Slot { key: 1, page: page_with(1) }, :bits8),
  )
  expect store.verify(haar.max_length) fails Damage.stray_slots
}

// Puts a page in the slot that the directory has for its key, with the right checksum and
// fingerprint.
fn PageStore.plant(edit self, key: Key, page: Page) -> Location {
  @flush()
  entry = @locate(key) else panic("the test has stored this page")
  @write_page(Slot { key, page }, entry.location)
  @flush()
  @directories.clear()
  entry.location
}

test "a stored page of zeros is reported, even if it's a directory" {
  volume.create("park")
  var store = open_store()
  page = each(SomeKey.all)
  store.put(page.key, page_with(1))
  location = store.plant(page.key >> each(0, 8, 16, 24), zero_page)
  expect store.verify(haar.max_length) fails Damage.bad_slot(
    location.shelf.file_name, location.slot,
  )
}

test "a directory entry that names no slot is reported" {
  volume.create("park")
  var store = open_store()
  store.put(0x02_00 + 200, page_with(1))
  _ = store.plant(0x02, page_with(-1))
  expect store.get(0x02_00 + 200) fails Damage.bad_directory(0x02)
  expect store.verify(haar.max_length) fails Damage.bad_directory(0x02)
}

test "a top directory that lists itself is reported" {
  volume.create("park")
  var store = open_store()
  store.put(SomeKey.months.key, page_with(1))
  store.flush()
  var top = copy store.directories[top_key]
  top[0] = number_for(store.locate(top_key) else panic("a page was stored"))
  _ = store.plant(top_key, top)
  expect store.verify(haar.max_length) fails Damage.bad_directory(top_key)
}

test "a directory that goes deeper than any key is reported" {
  volume.create("park")
  var store = open_store()
  store.store(0x05_00_00_00, page_with(1), directory_shelf)
  store.flush()
  expect store.verify(haar.max_length) fails Damage.bad_directory(0x05_00_00_00)
}

// Fills the narrowest shelf's first three slots with the pages `first`, `neighbor` and `cousin`.
fn store_with_three_pages() -> PageStore {
  volume.create("park")
  var store = open_store()
  for page in [SomeKey.first, :neighbor, :cousin] { store.put(page.key, page_with(1)) }
  store
}

test "a page is moved only from the slot that the directory lists for it" {
  var store = store_with_three_pages()

  // This is intact, but it's an old copy of a page that's elsewhere, or of one that was released.
  stale = Slot { key: each(SomeKey.neighbor, SomeKey.last).key, page: page_with(-2) }
  store.volume.write(Location { shelf: :bits8, slot: 2 }, slots.encode(stale, :bits8))

  // The first slot is vacated if its page is released, and also if it outgrows the shelf.
  page = page_with(each(Contents.zeros, Contents.large).number)
  expect store.put(SomeKey.first.key, page) fails Damage.bad_slot("pages-8", 2)
  expect store.get(SomeKey.neighbor.key) == page_with(1)
  expect store.get(SomeKey.last.key) == zero_page
}

test "a damaged page isn't moved" {
  var store = store_with_three_pages()
  last = Location { shelf: :bits8, slot: 2 }
  var stored = store.volume.read(last)
  stored[100] ^= 1
  store.volume.write(last, stored)
  expect store.put(SomeKey.first.key, zero_page) fails Damage.bad_slot("pages-8", 2)
}

// Every format depends on this.
test "an entry's number" {
  location = Location { shelf: :bits16, slot: 5 }
  expect entry_of(22) == Entry { location, fingerprint: slots.unprotected }
  expect number_for(Entry { location, fingerprint: 3 }) == (3 << 27) + 22
  expect entry_of(Int.max_value()) is none
}

test "an entry can name any slot that a shelf can have" (shelf: Shelf, fingerprint: Fingerprint) {
  slot = u32(each(0, (1 << 25) - 1, 1 << 25, (1 << 26) - 1))
  entry = Entry { location: Location { shelf, slot }, fingerprint }
  expect entry_of(number_for(entry)) == entry
}

test "a page that's intact, but isn't the copy that's listed, is neither read nor moved" {
  var store = store_with_three_pages()
  stale = slots.encode(Slot { key: SomeKey.cousin.key, page: page_with(-2) }, :bits8)
  store.volume.write(Location { shelf: :bits8, slot: 2 }, stale)
  expect store.get(SomeKey.cousin.key) fails Damage.wrong_page("pages-8", 2)

  page = page_with(each(Contents.zeros, Contents.large).number)
  expect store.put(SomeKey.first.key, page) fails Damage.wrong_page("pages-8", 2)
}

// Adds a slot in format 1, and returns the number for its entry.
fn Volume.push_unprotected(edit self, key: Key, page: Page, shelf: Shelf) -> Int {
  var stored = slots.encode(Slot { key, page }, shelf)
  stored.store_le32(0, key)
  stored.truncate(stored.size - 4)
  1 + Int(volume.push(edit self, shelf, slots.with_checksum(stored)).slot) * 4 + Int(shelf)
}

// Stores a page, or a directory and all below it, in format 1.
fn Volume.push_tree(edit self, key: Key, numbers: Map<Key, Int>, is_reversed: Bool) -> Int {
  if numbers.get(key) is some(number) {
    return @push_unprotected(key, page_with(number), slots.narrowest_shelf(page_with(number)))
  }

  var directory = zero_page
  for step in 0..page_size {
    position = if is_reversed { page_size - 1 - step } else { step }
    child = Int(key) * page_size + position
    if child != top_key
        and numbers.any((below, _) => [0, 8, 16, 24].any(n => below >> n == child)) {
      directory[position] = @push_tree(Key(child), numbers, is_reversed)
    }
  }

  @push_unprotected(key, directory, :bits32)
}

// A directory that changes leaves its shelf, which moves another page, which changes its directory.
test "format 1 pages survive changes, and each that's written is protected" (
  contents: [Contents; 7],
  is_reversed: Bool,
  stays_in_journal: Bool,
  changes: List<(SomeKey, Contents)>,
) {
  var model = Map.of_pairs([(SomeKey.months.key, 1)])
  for i, page in SomeKey.all {
    if contents[i] != :zeros { model[page.key] = contents[i].number }
  }

  volume.create("park")
  var store = open_store()
  top = entry_of(store.volume.push_tree(top_key, model, is_reversed))
  store.volume.header().top_directory = top?.location
  if stays_in_journal { Disk.failing_changes = [volume.just_after_journal] }
  expect (store.volume.commit() is :in_journal(_)) == stays_in_journal
  _ = take store
  store = open_store()
  store.verify(haar.max_length)

  for (changed, now) in changes {
    before = Shelf.all.map(shelf => io.read("park/{shelf.file_name}"))
    store.put(changed.key, page_with(now.number))
    model[changed.key] = now.number
    store.flush()
    expect store.volume.commit() == :on_shelves
    _ = take store
    store = open_store()

    store.verify(haar.max_length)
    for page in SomeKey.all {
      expect store.get(page.key) == page_with(model.get(page.key) else 0)
    }

    for shelf in Shelf.all {
      var at = 0
      for stored in io.read("park/{shelf.file_name}").chunks(shelf.slot_size()) {
        expect slots.is_protected(stored)
          or before[Int(shelf)].slice(at, at + stored.size) == stored
        at += stored.size
      }
    }
  }
}
