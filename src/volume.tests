import system { FakeDisk, Rewind }
import ./damage { Damage }
import ./folders { FolderProblem }

with Fs, Disk, FileInfo, FileControl, Rewind = FakeDisk.new()

// Saving a head takes this many changes to the disk. So a commit whose disk fails after this many
// has just saved its journal, and has touched no shelf.
pub const just_after_journal = 6

fn slot_of(byte: u8) -> List<u8> { List.filled(Shelf.bits8.slot_size(), byte) }

// Puts these bytes in a new slot at the end of a shelf.
pub fn push(edit volume: Volume, shelf: Shelf, take stored: List<u8>) -> Location {
  location = volume.add_slot(shelf)
  volume.write(location, stored)
  location
}

// Makes the narrowest shelf hold one slot for each mark, and notes their number in the header.
fn commit_marks(marks: [u8]) -> Committed {
  var volume = open("park", :to_write)
  while volume.slot_count(:bits8) > marks.size { volume.drop_last_slot(:bits8) }
  for slot, mark in marks {
    if slot < volume.slot_count(:bits8) {
      volume.write(Location { shelf: :bits8, slot: u32(slot) }, slot_of(mark))
    } else {
      _ = push(edit volume, :bits8, slot_of(mark))
    }
  }

  volume.header().summary.length = marks.size
  volume.commit()
}

fn read_marks() -> List<u8> {
  volume = open("park", :to_read)
  expect volume.header().summary.length == volume.slot_count(:bits8)
  List.filled_by(volume.slot_count(:bits8), slot => {
    stored = volume.read(Location { shelf: :bits8, slot: u32(slot) })
    expect stored == slot_of(stored[0])
    stored[0]
  })
}

test "a commit leaves a shelf just as long as its slots" {
  create("park")
  expect commit_marks([1, 2, 3]) == :on_shelves
  expect commit_marks([4, 5]) == :on_shelves
  expect read_marks() == [4, 5]
  expect io.read("park/pages-8") == slot_of(4) + slot_of(5)
}

test "a power cut at any point leaves the old slots or the new ones" {
  create("park")
  _ = commit_marks([1, 2, 3])
  marks: List<u8> = if each(true, false) { [4] } else { [4, 5, 6, 7, 8] }

  Disk.power_loss_after = each(0..28)
  is_committed = (commit_marks(marks) catch _ { none }) is not none
  Disk.restart(each(0..6))

  found = read_marks()
  expect found == marks or (found == [1, 2, 3] and not is_committed)

  // The next writer finishes what's left in the journal.
  var volume = open("park", :to_write)
  expect volume.commit() == :on_shelves
  expect io.read("park/pages-8") == found.flat_map(mark => slot_of(mark))
}

test "a change that doesn't fit on its shelf is still read from the journal" {
  create("park")
  Fs.free_bytes = 1000
  expect commit_marks([1, 2, 3]) is :in_journal(io.Error { reason: :full, .. })
  expect read_marks() == [1, 2, 3]
}

test "a series is never created over another, even one that has lost its head" {
  expect open("park", :to_read) fails FolderProblem.no_series
  create("park")
  expect create("park") fails FolderProblem.has_series
  _ = commit_marks([1])
  io.remove("park/head")
  expect create("park") fails FolderProblem.has_series
}

test "whichever files are lost, opening and creating agree on whether there's a series" {
  create("park")
  var volume = open("park", :to_write)
  shelf = each(Shelf.all)
  _ = push(edit volume, shelf, List.filled(shelf.slot_size(), u8(1)))
  expect volume.commit() == :on_shelves
  _ = take volume

  for name in ["head", "pages-8", "pages-16", "pages-32", "pages-64"] {
    if each(false, true) { io.remove("park/{name}") }
  }

  // There's a series as long as any of what it stored is left.
  if not io.exists("park/head") and not io.exists("park/{shelf.file_name}") {
    expect open("park", each(Access.all)) fails FolderProblem.no_series
    create("park")
    return
  }

  names = io.list_names("park")
  if names.size < 5 {
    expect open("park", each(Access.all)) fails io.Error { reason: :missing, .. }
  }

  expect create("park") fails FolderProblem.has_series
  expect io.list_names("park") == names
}

test "a damaged head or a short shelf is reported" {
  create("park")
  _ = commit_marks([1, 2])
  io.save("park/pages-8", slot_of(1))
  expect read_marks() fails Damage.bad_slot("pages-8", 1)

  var head = io.read("park/head")
  head[head.size / 2] ^= 1
  io.save("park/head", head)
  expect read_marks() fails Damage.bad_head
}

test "a dropped slot can't be read, though it's still in the file" {
  create("park")
  _ = commit_marks([1, 2])
  var volume = open("park", :to_write)
  volume.drop_last_slot(:bits8)
  expect volume.read(Location { shelf: :bits8, slot: 1 }) fails Damage.bad_slot("pages-8", 1)
}

test "a shelf that's missing is reported, and not made again" {
  create("park")
  io.remove("park/pages-8")
  expect open("park", each(Access.all)) fails io.Error { reason: :missing, .. }
  expect not io.exists("park/pages-8")
}

test "a head with a journal is refused if any byte of it is changed or cut off" {
  create("park")
  Fs.free_bytes = 1000
  expect commit_marks([1, 2, 3]) is :in_journal(_)
  head = io.read("park/head")
  for at in 0..head.size {
    var changed = copy head
    changed[at] ^= 1
    for damaged in [changed, copy head[..at]] {
      Fs.files["park/head"] = damaged
      expect read_marks() fails Damage.bad_head
    }
  }
}

test "damage to a slot that the journal replaces does no harm, and the next commit mends it" {
  create("park")
  _ = commit_marks([1, 2, 3])
  Disk.failing_changes = [just_after_journal]
  expect commit_marks([4, 5, 6]) is :in_journal(_)
  io.save("park/pages-8", each(slot_of(9), slot_of(9) + slot_of(9) + slot_of(9)))
  expect read_marks() == [4, 5, 6]

  var volume = open("park", :to_write)
  expect volume.commit() == :on_shelves
  expect io.read("park/pages-8") == slot_of(4) + slot_of(5) + slot_of(6)
}

// Marks one slot, and drops or adds slots to make `size`. It leaves the others as they are, so an
// earlier change's journal may have the only good copy of them.
data Edit { slot: u32, size: u32, mark: u8 }

fn Edit.applied_to(self, marks: [u8]) -> List<u8> {
  List.filled_by(@size, slot => if slot == @slot { @mark } else { marks.get(slot) else @mark })
}

fn Edit.commit(self) -> Committed {
  var volume = open("park", :to_write)
  while volume.slot_count(:bits8) > @size { volume.drop_last_slot(:bits8) }
  while volume.slot_count(:bits8) < @size { _ = push(edit volume, :bits8, slot_of(@mark)) }
  volume.write(Location { shelf: :bits8, slot: @slot }, slot_of(@mark))
  volume.header().summary.length = @size
  volume.commit()
}

type Fault = kill | power_cut | disk_error

// None of the commits below makes as many changes to the disk as this, if it has none to finish.
const most_changes_alone = 30

// And none makes as many as this.
const most_changes = 52

// Commits with a fault after some of its changes to the disk. Returns whether it reported success.
fn Edit.commit_with(self, fault: Fault, changes_before: Int, limit: Int, seed: Int) -> Bool {
  match fault {
    :kill => Disk.snapshot_at = changes_before
    :power_cut => Disk.power_loss_after = changes_before
    :disk_error => Disk.failing_changes = [changes_before]
  }

  earlier_changes = Disk.changes_tried
  outcome = @commit() catch _ { none }
  was_killed = fault == :kill and Disk.changes_tried - earlier_changes > changes_before
  if changes_before == limit { expect outcome == :on_shelves and not was_killed }

  if was_killed { Rewind.restore(Disk.at_snapshot(), 0) }
  if fault == :power_cut { Disk.restart(seed) }
  Disk.snapshot_at = -1
  Disk.failing_changes = []
  outcome is not none and not was_killed
}

test "a second fault, on top of the first one's journal, leaves each change whole or absent" {
  create("park")

  // The disk's first block ends in slot 15, so a shelf grows into the next or shrinks out of it.
  var marks = List.filled_by(14, slot => u8(slot))
  _ = commit_marks(marks)
  (first_size, second_size) = each((17, 18), (17, 13), (12, 17))
  edits = [
    Edit { slot: 2, size: u32(first_size), mark: 100 },
    Edit { slot: 7, size: u32(second_size), mark: 200 },
  ]

  // A change that didn't report success may show for a while, and then be lost in a power cut.
  var allowed: List<List<u8>> = [marks], seed = 0
  for i, change in edits {
    limit = if i == 0 { most_changes_alone } else { most_changes }
    (fault, changes_before) = (each(Fault.all), each(0..=limit))
    seed = seed * limit + changes_before
    if change.commit_with(fault, changes_before, limit, seed) { allowed.clear() }
    allowed.push(change.applied_to(marks))
    marks = read_marks()
    expect allowed.has(marks)
  }

  // A power cut on top of them both would do no harm either.
  disk = Rewind.disk()
  Disk.restart(seed)
  expect allowed.has(read_marks())
  Rewind.restore(disk, 0)

  // The next writer finishes the work, even if a failed sync has left the cache ahead of the disk.
  var volume = open("park", :to_write)
  expect volume.commit() == :on_shelves
  _ = take volume
  Disk.restart(0)
  expect read_marks() == marks
  expect io.read("park/pages-8") == marks.flat_map(mark => slot_of(mark))
}
