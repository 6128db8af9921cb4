// Keeps pages by key, and gives a page of zeros no space at all.
//
// A directory says which slot a page is in. It's a tree of pages too: the entry for a key is in the
// page whose key is that one without its last byte, and the top has key 0. An entry of zero means
// that there's no such page, so a directory that lists nothing is released like any page of zeros.
// Directories are changed in memory, and stored by `flush`, which has to come before a commit.
//
// An entry also has its page's fingerprint, and the head has the top's. So the head settles every
// page's contents, and a copy from another moment or series is refused. A format 1 page is
// listed without one, until it's next written or moved.
//
// A shelf never has a gap. When a slot is vacated, the shelf's last page moves into it.
import ./damage { Damage }
import ./haar { Second }
import ./heads { Location }
import ./pages { Key, Page, page_size, zero_page }
import ./slots { Fingerprint, Shelf, Slot }
import ./traffic { Meter, Traffic }
import ./volume { Volume }

const top_key: Key = 0

// Format 1 directories are on a narrower shelf, and come here when they're changed.
const directory_shelf = Shelf.bits64

// A shelf can't have this many slots, since there are fewer pages, directories included.
const slot_limit = 1 << 26

// Formats 1 and 2 never have more slots than this, and their entries have no room for more.
const low_slots = 1 << 25

// What a directory says of a page: where it is, and which copy of it belongs there.
data Entry { location: Location, fingerprint: Fingerprint }

fn Entry.of_slot(location: Location, stored: [u8]) -> Entry {
  Entry { location, fingerprint: slots.fingerprint(stored) }
}

// Fails unless this entry, which a directory lists, is the one for what was found in a slot.
fn Entry.check(self, found: Entry) {
  if found.location != @location { fail found.location.damaged() }
  if found.fingerprint != @fingerprint {
    fail Damage.wrong_page(@location.shelf.file_name, @location.slot)
  }
}

pub type PageStore {
  pub volume: Volume,
  meter: Meter = Meter(),
  directories: Map<Key, Page> = Map(),  // These are the ones that have been looked at.
  changed_directories: Set<Key> = Set(),
}

pub fn PageStore.new(take volume: Volume) -> PageStore { PageStore { volume } }

pub fn PageStore.traffic(self) -> Traffic { @meter.traffic() }

pub fn PageStore.get(edit self, key: Key) -> Page {
  require pages.is_coefficient_key(key)
  claim if succeeds { was_read_as_listed(key, result) }

  entry = @locate(key) else return zero_page
  @meter.note(key, :read)
  @read_page(key, entry)
}

// This is false only if there's no page from `first` to `last`, which are keys of one tier. It
// reads nothing but directories.
pub fn PageStore.may_have(edit self, first: Key, last: Key) -> Bool {
  key = common_ancestor(first, last)

  // A new directory isn't listed until the next flush.
  @directories.has(key) or @locate(key) is not none
}

// The page itself if the keys are the same, or else the lowest directory that's above both.
fn common_ancestor(a: Key, b: Key) -> Key {
  if a == b { a } else { common_ancestor(a / page_size, b / page_size) }
}

// The page was read by its key's entry, or else there's no entry, and it's zeros.
spec fn was_read_as_listed(key: Key, page: Page) -> Bool {
  any PageStore.locate(_, found) returned listed {
    found == key
      and if listed is some(entry) {
        any PageStore.read_page(_, asked, by) returned given {
          asked == key and by == entry and given == page
        }
      } else {
        page == zero_page
      }
  }
}

pub fn PageStore.put(edit self, key: Key, page: Page) {
  require pages.is_coefficient_key(key)
  claim if succeeds { PageStore.store(key: key, page: page) returned _ }

  @store(key, page, slots.narrowest_shelf(page))
}

fn is_all_zeros(page: Page) -> Bool {
  claim result == every position in 0..page_size { page[position] == 0 }

  page.all(number => number == 0)
}

fn PageStore.store(edit self, key: Key, page: Page, shelf: Shelf) {
  // A page with any number in it is kept as it is, and a page of zeros is released.
  claim if succeeds {
    if is_all_zeros(page) {
      PageStore.release(key: key) returned _
    } else {
      any PageStore.keep(_, kept, _) returned _ { kept.key == key and kept.page == page }
    }
  }

  if is_all_zeros(page) { @release(key, page) } else { @keep(Slot { key, page }, shelf) }
}

// This is the only way that a page loses its entry. `page` is what it now holds.
fn PageStore.release(edit self, key: Key, page: Page) {
  proved require every position in 0..page_size { page[position] == 0 }

  // If the page had a slot, that one is vacated, and the page is no longer listed.
  claim if succeeds {
    any PageStore.locate(_, found) returned listed {
      found == key
        and if listed is some(entry) {
          PageStore.vacate(location: entry.location) returned _
            and PageStore.set_entry(key: key, entry: none) returned _
        }
    }
  }

  entry = @locate(key) else return
  @vacate(entry.location)
  @set_entry(key, none)
  @meter.note(key, :released)
}

// This is the only way that a page gets a slot.
fn PageStore.keep(edit self, slot: Slot, shelf: Shelf) {
  proved require any position in 0..page_size { slot.page[position] != 0 }

  claim if succeeds { was_written(slot) }

  @meter.note(slot.key, :written)
  if @locate(slot.key) is some(entry) {
    if entry.location.shelf == shelf { return @write_page(slot, entry.location) }
    @vacate(entry.location)
  }

  @write_page(slot, @volume.add_slot(shelf))
}

// The page was written in bytes that decode to it, and listed in that slot with their fingerprint.
spec fn was_written(slot: Slot) -> Bool {
  any Volume.write(_, location, stored) returned _ {
    slots.decode(stored, location.shelf) == slot
      and slots.fingerprint(stored) != slots.unprotected
      and PageStore.set_entry(key: slot.key, entry: Entry.of_slot(location, stored)) returned _
  }
}

fn PageStore.write_page(edit self, slot: Slot, location: Location) {
  claim if succeeds { was_written(slot) }

  // allow(slow-guard): it costs less than the encoding does.
  stored = slots.encode(slot, location.shelf)
  entry = Entry.of_slot(location, stored)
  @volume.write(location, stored)
  @set_entry(slot.key, entry)
}

fn PageStore.vacate(edit self, location: Location) {
  // A page is moved only if it's the very one that the directory lists in the slot that it's read
  // from. Otherwise an old copy could take the real page's place, and get a fingerprint of its own.
  claim if succeeds {
    (any Volume.last_slot returned end { end == location })
      or any PageStore.read_listed returned slot {
        PageStore.write_page(slot: slot, location: location) returned _
      }
  }

  last = @volume.last_slot(location.shelf)
  if last == location { return @volume.drop_last_slot(location.shelf) }

  moved = @read_listed(last)
  @volume.drop_last_slot(location.shelf)
  @write_page(moved, location)
  @meter.note(moved.key, :moved)
}

// Reads whichever page is in a slot.
fn PageStore.read_listed(edit self, location: Location) -> Slot {
  // It's intact, and the directory lists it in this slot, with the fingerprint of these bytes.
  claim if succeeds {
    any Volume.read(_, from) returned stored {
      from == location
        and slots.decode(stored, location.shelf) == result
        and any PageStore.locate(_, key) returned listed {
          key == result.key and listed == Entry.of_slot(location, stored)
        }
    }
  }

  (slot, found) = @read_slot(location)
  entry = @locate(slot.key) else fail location.damaged()
  entry.check(found)
  slot
}

fn PageStore.read_page(self, key: Key, entry: Entry) -> Page {
  // It's intact, and from the entry's slot, in bytes that have the entry's fingerprint.
  claim if succeeds {
    any Volume.read(_, from) returned stored {
      Entry.of_slot(from, stored) == entry
        and slots.decode(stored, from.shelf) == Slot { key, page: result }
    }
  }

  (slot, found) = @read_slot(entry.location)
  if slot.key != key { fail entry.location.damaged() }
  entry.check(found)
  slot.page
}

// Returns what's in a slot if it's intact, and the entry that would list it. That has yet to be
// checked against the directory's.
fn PageStore.read_slot(self, location: Location) -> (Slot, Entry) {
  stored = @volume.read(location)
  slot = slots.decode(stored, location.shelf) else fail location.damaged()
  (slot, Entry.of_slot(location, stored))
}

fn PageStore.locate(edit self, key: Key) -> Entry? {
  claim if succeeds { @lists(key, result) }

  if key == top_key {
    header = @volume.header()
    return Entry { location: try header.top_directory, fingerprint: header.top_fingerprint }
  }

  parent = key / page_size
  @load_directory(parent)
  number = @directories[parent][key % page_size]
  if number == 0 { return none }
  entry_of(number) else fail Damage.bad_directory(parent)
}

// This is the key's entry in the directory above it, or for the top, in the head.
spec fn PageStore.lists(self, key: Key, entry: Entry?) -> Bool {
  if key == top_key {
    header = @volume.header()
    entry?.location == header.top_directory
      and if entry is some(top) { top.fingerprint == header.top_fingerprint }
  } else {
    @directories.get(key / page_size) is some(parent) and entry == entry_of(parent[key % page_size])
  }
}

fn PageStore.set_entry(edit self, key: Key, entry: Entry?) {
  // The entry is listed, and its directory will be stored by the next flush.
  claim if succeeds { @lists(key, entry) }
  claim if succeeds and key != top_key { @changed_directories.has(key / page_size) }

  if key == top_key {
    edit header = @volume.header()
    header.top_directory = entry?.location
    header.top_fingerprint = entry?.fingerprint else slots.unprotected
    return
  }

  parent = key / page_size
  @load_directory(parent)
  @directories[parent][key % page_size] = if entry is some(listed) { number_for(listed) } else { 0 }
  @changed_directories.add(parent)
}

// Stores the directories that have changed. That can change others, such as those above them.
pub fn PageStore.flush(edit self) {
  claim if succeeds { @changed_directories.is_empty() }

  // The commit will also write any format 1 page that's in the journal, so protect it.
  for location in @volume.unprotected_in_journal() { @write_page(@read_listed(location), location) }

  while not @changed_directories.is_empty() {
    for key in replace(edit @changed_directories, Set()) {
      @store(key, @directories[key], directory_shelf)
    }
  }
}

fn PageStore.load_directory(edit self, key: Key) {
  // A directory is checked like any other page when it's first needed.
  claim if succeeds {
    @directories.get(key) is some(page)
      and ((old @directories).has(key) or was_read_as_listed(key, page))
  }

  if @directories.has(key) { return }
  page = if @locate(key) is some(entry) { @read_page(key, entry) } else { zero_page }
  @directories[key] = page
}

// What the shelves hold, including the directory's pages.
pub data Space { pages: Int, bytes: Int }

pub fn PageStore.space(self) -> Space {
  Space {
    pages: Shelf.all.sum(shelf => Int(@volume.slot_count(shelf))),
    bytes: Shelf.all.sum(shelf => Int(@volume.slot_count(shelf)) * shelf.slot_size()),
  }
}

// Fails unless the slots are just the pages that the directory lists, each intact and not all
// zeros, and with no detail past the end of the series.
pub fn PageStore.verify(edit self, length: Second) {
  if @count_intact_pages(top_key, length) != @space().pages { fail Damage.stray_slots }
  @check_leftovers(length)
}

// Fails if a file goes on past its last slot, unless a commit that was cut short could have left it
// so. Otherwise the head may be the wrong one, and those may be the series' only pages.
pub fn PageStore.check_leftovers(self, length: Second) {
  if not @volume.has_leftovers() { return }

  // Such a commit also leaves a directory in the journal, unless it released every page.
  may_be_cut_short = @volume.has_unfinished_journal() or (length > 0 and @space().pages == 0)
  if not may_be_cut_short { fail Damage.stray_slots }

  // No change shortens a series, so none drops a page that has detail past the end.
  for shelf in Shelf.all {
    @volume.each_leftover(shelf, stored => {
      if slots.decode(stored, shelf) is some(slot) and pages.is_coefficient_key(slot.key) {
        pages.check_within(length, slot.key, slot.page) catch _ { fail Damage.stray_slots }
      }
    })
  }
}

fn PageStore.count_intact_pages(edit self, key: Key, length: Second) -> Int {
  entry = @locate(key) else return 0
  page = @read_page(key, entry)
  if is_all_zeros(page) { fail entry.location.damaged() }
  if pages.is_coefficient_key(key) {
    pages.check_within(length, key, page)
    return 1
  }

  var count = 1
  for position, number in page {
    if number == 0 { continue }
    child = Key.of(Int(key) * page_size + position) else fail Damage.bad_directory(key)
    if child == top_key { fail Damage.bad_directory(key) }
    count += @count_intact_pages(child, length)
  }

  count
}

// The fingerprint is above the location, so format 1 entries read as unprotected. That
// leaves just the sign for the slot's top bit.
fn number_for(entry: Entry) -> Int {
  require entry.location.slot < slot_limit
  claim result != 0 and entry_of(result) == entry

  upper = entry.fingerprint * low_slots + entry.location.slot % low_slots
  number = 1 + upper * Shelf.all.size + Int(entry.location.shelf)
  if entry.location.slot < low_slots { number } else { Int.min_value() + number }
}

fn entry_of(number: Int) -> Entry? {
  (first_slot, rest) = if number < 0 { (low_slots, number - Int.min_value()) } else { (0, number) }
  if rest == 0 { return none }
  shelf = Shelf.all[(rest - 1) % Shelf.all.size]
  upper = (rest - 1) / Shelf.all.size
  location = Location { shelf, slot: u32(first_slot + upper % low_slots) }
  Entry { location, fingerprint: try Fingerprint.of(upper / low_slots) }
}
