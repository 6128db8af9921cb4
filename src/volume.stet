// A store's folder: four shelves of slots, and a head file that makes each change all or nothing.
//
// The head is also the journal. Changes gather in memory, and a commit has three steps:
// 1. Save the head with every changed slot in it. The save is atomic, and is the commit itself.
// 2. Write those slots to their shelves, and sync the shelves.
// 3. Save the head again without them.
//
// A slot in the head's journal always takes the place of the one on its shelf, so it doesn't matter
// where step 2 was stopped. Every command sees the journal's slots, and the next commit begins by
// doing steps 2 and 3 again. So the disk never has to hold two journals at once.
import io
import ./folders { Access }
import ./haar { Summary }
import ./heads { Head, Header, Location }
import ./slots { Shelf }

// Once the head is saved a change has been made, even if the shelves can't be brought up to date.
pub type Committed = on_shelves | in_journal(io.Error)

pub type Volume {
  folder: io.Folder,
  lock: io.Lock,
  files: List<io.File>,
  head: Head,  // Its journal has just the slots that were written since the volume was opened.
  unfinished: Head? = none,  // An earlier commit that was cut short, with the journal that it left.
}

// Makes an empty volume. The head comes last, so that this can be run again if it's cut short.
pub fn create(path: Path) {
  // An empty head is saved only where no series was found, under the lock that a change takes.
  claim before io.Folder.lock(_, _, is_shared) { not is_shared }
  claim before folders.has_series(_) { io.Folder.lock returned _ }
  claim before io.Folder.save(_, _, _, _, _) { last folders.has_series returned false }

  (folder, _lock) = folders.open_vacant(path)
  for shelf in Shelf.all { _ = folder.open_to_write(shelf.file_name) }
  var head = Head {}
  heads.save(folder, edit head)
}

// Waits for its turn, which lasts until the volume is dropped. Readers share theirs.
pub fn open(path: Path, access: Access) -> Volume {
  // The lock is taken before the head is read. Readers share it, and a writer doesn't.
  claim before io.Folder.lock(_, _, is_shared) { is_shared == (access == :to_read) }
  claim before heads.read(_) { io.Folder.lock returned _ }
  claim before io.Folder.lock(_, _, _) { io.Folder.lock never returned _ }

  (folder, lock) = folders.open_series(path, access)
  head = heads.read(folder)
  files = Shelf.all.map(shelf => match access {
    :to_read => folder.open(shelf.file_name)
    :to_write => folder.open_to_write(shelf.file_name, create: false)
  })

  var volume = Volume { folder, lock, files, head: head.without_journal() }
  if not head.journal.is_empty() or volume.has_leftovers() { volume.unfinished = head }
  volume
}

pub fn Volume.header(self) -> edit Header { @head.header }

pub fn Volume.summary(self) -> Summary { @head.header.summary }

pub fn Volume.set_summary(edit self, summary: Summary) { @head.header.summary = summary }

pub fn Volume.slot_count(self, shelf: Shelf) -> u32 { @head.slot_count(shelf) }

pub fn Volume.read(self, location: Location) -> List<u8> {
  if location.slot >= @slot_count(location.shelf) { fail location.damaged() }
  if @head.journal.get(location) is some(stored) { return stored }
  if @unfinished is some(earlier) and earlier.journal.get(location) is some(stored) {
    return stored
  }

  @files[Int(location.shelf)].read_exact(location.offset(), location.shelf.slot_size())
    else fail location.damaged()
}

pub fn Volume.write(edit self, location: Location, take stored: List<u8>) {
  require location.slot < @slot_count(location.shelf), stored.size == location.shelf.slot_size()

  @head.journal[location] = stored
}

// Adds a slot at the end of a shelf. It has to be written before the commit.
pub fn Volume.add_slot(edit self, shelf: Shelf) -> Location {
  @head.slot_counts[Int(shelf)] += 1
  @last_slot(shelf)
}

pub fn Volume.last_slot(self, shelf: Shelf) -> Location {
  require @slot_count(shelf) > 0

  Location { shelf, slot: @slot_count(shelf) - 1 }
}

pub fn Volume.drop_last_slot(edit self, shelf: Shelf) {
  _ = @head.journal.swap_remove(@last_slot(shelf))
  @head.slot_counts[Int(shelf)] -= 1
}

// Whether an earlier commit's slots are still in the head file. This command's own don't count.
pub fn Volume.has_unfinished_journal(self) -> Bool {
  @unfinished is some(earlier) and not earlier.journal.is_empty()
}

// Whether any shelf's file goes on past its last slot.
pub fn Volume.has_leftovers(self) -> Bool {
  Shelf.all.any(shelf => @files[Int(shelf)].size() > Int(@slot_count(shelf)) * shelf.slot_size())
}

// Gives each whole slot that a shelf's file has after its last.
pub fn Volume.each_leftover<E>(self, shelf: Shelf, visit: fn([u8]) fails E) {
  var at = Location { shelf, slot: @slot_count(shelf) }.offset()
  while @files[Int(shelf)].read_exact(at, shelf.slot_size()) is some(stored) {
    visit(stored)
    at += shelf.slot_size()
  }
}

// The format 1 slots in an unfinished commit's journal that haven't been written or dropped.
pub fn Volume.unprotected_in_journal(self) -> List<Location> {
  some(earlier) = @unfinished else return []
  earlier.journal.filter_map((location, stored) => {
    is_in_use = location.slot < @slot_count(location.shelf) and not @head.journal.has(location)
    if is_in_use and not slots.is_protected(stored) { location } else { none }
  })
}

// A commit that was cut short while it saved the head can be seen, and yet be undone by a power
// cut. This makes it last.
pub fn Volume.sync_head(self) { @folder.sync() }

// If an earlier commit can't be finished, this fails, and its own change isn't made.
pub fn Volume.commit(edit self) -> Committed {
  // An earlier commit is finished before this one takes any room, and then this one is made whole.
  claim before Volume.finish(_, earlier) { old @unfinished == earlier }
  claim before Volume.save_change(saved) {
    (old @unfinished is none or Volume.finish returned _) and saved.head == old @head
  }

  claim if succeeds {
    last Volume.save_change returned outcome and outcome == result
  }

  claim never uses files except [Volume.finish, Volume.save_change]

  if @unfinished is some(earlier) { @finish(earlier) }
  @unfinished = none
  @save_change()
}

fn Volume.finish(self, earlier: Head) {
  // No shelf is touched until a power cut can't undo the earlier head, which is the one carried
  // out.
  claim before Volume.empty_journal(_, head) {
    io.Folder.sync(path: "") returned _ and head == earlier
  }

  claim if succeeds { Volume.empty_journal returned _ }
  claim never uses files except [Volume.sync_head, Volume.empty_journal]

  @sync_head()
  @empty_journal(earlier)
}

fn Volume.save_change(edit self) -> Committed {
  // No shelf is touched until the journal is safe, and success means that it is.
  claim before io.File.write_at(_, _, _) { heads.was_saved(old @head) }
  claim before io.File.resize(_, _) { heads.was_saved(old @head) }
  claim if succeeds { heads.was_saved(old @head) }

  // The head loses nothing but its journal, and that only once every shelf has had all of it.
  claim before Volume.update_shelf(_, head, _) { head == old @head }
  claim before heads.save(_, head) {
    head.header == (old @head).header
      and head.slot_counts == (old @head).slot_counts
      and (head.journal == (old @head).journal
        or every shelf in Shelf.all { Volume.update_shelf(shelf: shelf) returned _ })
  }

  heads.save(@folder, edit @head)
  @empty_journal(@head) catch e { return :in_journal(e) }
  @head.journal.clear()
  :on_shelves
}

fn Volume.empty_journal(self, head: Head) {
  // The journal is let go only after every shelf has been brought up to date.
  claim before io.Folder.save(_, _, _, _, _) {
    every shelf in Shelf.all { Volume.update_shelf(shelf: shelf) returned _ }
  }

  // It's this head's journal that they get, and the head loses nothing else.
  claim before Volume.update_shelf(_, written, _) { written == head }
  claim before heads.save(_, saved) {
    saved.header == head.header and saved.slot_counts == head.slot_counts
  }

  for shelf in Shelf.all { @update_shelf(head, shelf) }
  var emptied = head.without_journal()
  heads.save(@folder, edit emptied)
}

fn Volume.update_shelf(self, head: Head, shelf: Shelf) {
  // Success means that each of the shelf's slots in the journal was written in its place, and that
  // the same file was synced after them all.
  spec name = @files[Int(shelf)].name
  claim if succeeds {
    every location, stored in head.journal {
      location.shelf != shelf or any io.File.write_at(written, at, data) returned _ {
        written.name == name and at == Int(location.slot) * shelf.slot_size() and data == stored
      }
    }
  }

  claim if succeeds {
    io.File.write_at never failed and any io.File.sync(synced) returned _ { synced.name == name }
  }

  claim before io.File.write_at(_, _, _) { io.File.sync never called }

  // Nothing else is written, and no slot is cut off unless it's dropped or about to be written.
  claim before io.File.write_at(written, at, data) {
    written.name == name and any location, stored in head.journal {
      location.shelf == shelf and at == Int(location.slot) * shelf.slot_size() and data == stored
    }
  }

  claim before io.File.resize(resized, size) {
    resized.name == name
      and io.File.write_at never called
      and every slot in 0..head.slot_count(shelf) {
        (slot + 1) * shelf.slot_size() <= size
          or head.journal.has(Location { shelf, slot: u32(slot) })
      }
  }

  file = @files[Int(shelf)]

  // This gives back the space of dropped slots. It also cuts off what an earlier try added, since
  // new blocks whose sync once failed may never reach the disk, even if they're written again.
  file.resize(head.first_of_journaled_tail(shelf).offset())
  for location, stored in head.journal {
    if location.shelf == shelf { file.write_at(location.offset(), stored) }
  }

  file.sync()
}
