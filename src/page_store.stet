// Keeps pages by key, and gives a page of zeros no space at all.
//
// A directory says which slot a page is in. It's a tree of pages too: the entry for a key is in the
// page whose key is that one without its last byte, and the top has key 0. An entry of zero means
// that there's no such page, so a directory that lists nothing is released like any page of zeros.
// Directories are changed in memory, and stored by `flush`, which has to come before a commit.
//
// A shelf never has a gap. When a slot is vacated, the shelf's last page moves into it.
import ./damage { Damage }
import ./haar { Second }
import ./pages { Key, Page, page_size, zero_page }
import ./slots { Shelf, Slot }
import ./volume { Location, Volume }

const top_key: Key = 0

const directory_shelf = Shelf.bits32

// How many pages of coefficients were touched.
pub data Traffic { read: Int = 0, written: Int = 0, released: Int = 0 }

pub type PageStore {
  pub volume: Volume,
  pub readonly traffic: Traffic = Traffic {},
  directories: Map<Key, Page> = Map(),  // These are the ones that have been looked at.
  changed_directories: Set<Key> = Set(),
}

pub fn PageStore.new(take volume: Volume) -> PageStore { PageStore { volume } }

pub fn PageStore.get(edit self, key: Key) -> Page {
  require pages.is_coefficient_key(key)

  location = @locate(key) else return zero_page
  @traffic.read += 1
  @read_page(key, location)
}

pub fn PageStore.put(edit self, key: Key, page: Page) {
  require pages.is_coefficient_key(key)
  claim if succeeds { PageStore.store(key: key, page: page) returned _ }

  if is_all_zeros(page) { @traffic.released += 1 } else { @traffic.written += 1 }
  @store(key, page, slots.narrowest_shelf(page))
}

fn is_all_zeros(page: Page) -> Bool {
  claim result == every position in 0..page_size { page[position] == 0 }

  page.all(number => number == 0)
}

fn PageStore.store(edit self, key: Key, page: Page, shelf: Shelf) {
  // A page with any number in it is kept as it is, and a page of zeros is released.
  claim if succeeds {
    if is_all_zeros(page) {
      PageStore.release(key: key) returned _
    } else {
      any PageStore.keep(_, kept, _) returned _ { kept.key == key and kept.page == page }
    }
  }

  if is_all_zeros(page) { @release(key, page) } else { @keep(Slot { key, page }, shelf) }
}

// This is the only way that a page loses its entry. `page` is what it now holds.
fn PageStore.release(edit self, key: Key, page: Page) {
  proved require every position in 0..page_size { page[position] == 0 }

  // If the page had a slot, that one is vacated, and the page is no longer listed.
  claim if succeeds {
    any PageStore.locate(_, found) returned listed {
      found == key
        and if listed is some(location) {
          PageStore.vacate(location: location) returned _
            and PageStore.set_entry(key: key, location: none) returned _
        }
    }
  }

  location = @locate(key) else return
  @vacate(location)
  @set_entry(key, none)
}

// This is the only way that a page gets a slot.
fn PageStore.keep(edit self, slot: Slot, shelf: Shelf) {
  proved require any position in 0..page_size { slot.page[position] != 0 }

  // The page is written to a slot that's listed for it, in bytes that decode to the page.
  claim if succeeds {
    any Volume.write(_, location, stored) returned _ {
      slots.decode(stored, location.shelf) == slot
        and (PageStore.set_entry(key: slot.key, location: location) returned _
          or any PageStore.locate(_, key) returned listed {
            key == slot.key and listed == location
          })
    }
  }

  // allow(slow-guard): it costs less than the encoding does.
  stored = slots.encode(slot, shelf)
  if @locate(slot.key) is some(location) {
    if location.shelf == shelf { return @volume.write(location, stored) }
    @vacate(location)
  }

  @set_entry(slot.key, @volume.push(shelf, stored))
}

fn PageStore.vacate(edit self, location: Location) {
  // A page is moved only if it's intact, and the directory lists it in the slot that it's read
  // from. Otherwise an old copy could take the real page's place.
  claim if succeeds {
    (any Volume.last_slot returned end { end == location })
      or any Volume.read(_, from) returned stored {
        slots.decode(stored, from.shelf) is some(slot)
          and any PageStore.locate(_, key) returned listed { key == slot.key and listed == from }
          and Volume.write(location: location, stored: stored) returned _
          and PageStore.set_entry(key: slot.key, location: location) returned _
      }
  }

  last = @volume.last_slot(location.shelf)
  if last == location { return @volume.drop_last_slot(location.shelf) }

  stored = @volume.read(last)
  moved = slots.decode(stored, last.shelf) else fail last.damaged()
  if @locate(moved.key) != last { fail last.damaged() }
  @volume.drop_last_slot(location.shelf)
  @volume.write(location, stored)
  @set_entry(moved.key, location)
}

fn PageStore.read_page(self, key: Key, location: Location) -> Page {
  slot = slots.decode(@volume.read(location), location.shelf) else fail location.damaged()
  if slot.key != key { fail location.damaged() }
  slot.page
}

fn PageStore.locate(edit self, key: Key) -> Location? {
  if key == top_key { return @volume.header().top_directory }

  parent = key / page_size
  @load_directory(parent)
  entry = @directories[parent][key % page_size]
  if entry == 0 { return none }
  location_of(entry) else fail Damage.bad_directory(parent)
}

fn PageStore.set_entry(edit self, key: Key, location: Location?) {
  if key == top_key {
    @volume.header().top_directory = location
    return
  }

  parent = key / page_size
  @load_directory(parent)
  @directories[parent][key % page_size] = if location is some(at) { entry_for(at) } else { 0 }
  @changed_directories.add(parent)
}

// Stores the directories that have changed. That can change others, such as those above them.
pub fn PageStore.flush(edit self) {
  claim if succeeds { @changed_directories.is_empty() }

  while not @changed_directories.is_empty() {
    for key in replace(edit @changed_directories, Set()) {
      @store(key, @directories[key], directory_shelf)
    }
  }
}

fn PageStore.load_directory(edit self, key: Key) {
  if @directories.has(key) { return }
  page = if @locate(key) is some(location) { @read_page(key, location) } else { zero_page }
  @directories[key] = page
}

// What the shelves hold, including the directory's pages.
pub data Space { pages: Int, bytes: Int }

pub fn PageStore.space(self) -> Space {
  Space {
    pages: Shelf.all.sum(shelf => Int(@volume.slot_count(shelf))),
    bytes: Shelf.all.sum(shelf => Int(@volume.slot_count(shelf)) * shelf.slot_size()),
  }
}

// Fails unless the slots are just the pages that the directory lists, each intact and not all
// zeros, and with no detail past the end of the series.
pub fn PageStore.verify(edit self, length: Second = haar.max_length) {
  if @count_intact_pages(top_key, length) != @space().pages { fail Damage.stray_slots }
}

fn PageStore.count_intact_pages(edit self, key: Key, length: Second) -> Int {
  location = @locate(key) else return 0
  page = @read_page(key, location)
  if is_all_zeros(page) { fail location.damaged() }
  if pages.is_coefficient_key(key) {
    pages.check_within(length, key, page)
    return 1
  }

  var count = 1
  for position, entry in page {
    if entry == 0 { continue }
    child = Key.of(Int(key) * page_size + position) else fail Damage.bad_directory(key)
    if child == top_key { fail Damage.bad_directory(key) }
    count += @count_intact_pages(child, length)
  }

  count
}

fn entry_for(location: Location) -> Int {
  claim result != 0 and location_of(result) == location

  1 + Int(location.slot) * Shelf.all.size + Int(location.shelf)
}

fn location_of(entry: Int) -> Location? {
  if entry < 1 { return none }
  slot = try u32.of((entry - 1) / Shelf.all.size)
  Location { shelf: Shelf.all[(entry - 1) % Shelf.all.size], slot }
}
