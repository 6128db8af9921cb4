import system { FakeDisk }

with Fs, Disk, FileInfo, FileControl = FakeDisk.new()

fn slot_of(byte: u8) -> List<u8> { List.filled(Shelf.bits8.slot_size(), byte) }

// Makes the narrowest shelf hold one slot for each mark, and notes their number in the header.
fn commit_marks(marks: [u8]) -> Committed {
  var volume = open("park", :to_write)
  while volume.slot_count(:bits8) > marks.size { volume.drop_last_slot(:bits8) }
  for slot, mark in marks {
    if slot < volume.slot_count(:bits8) {
      volume.write(Location { shelf: :bits8, slot: u32(slot) }, slot_of(mark))
    } else {
      _ = volume.push(:bits8, slot_of(mark))
    }
  }

  volume.header().summary.length = marks.size
  volume.commit()
}

fn read_marks() -> List<u8> {
  volume = open("park", :to_read)
  expect volume.header().summary.length == volume.slot_count(:bits8)
  List.filled_by(volume.slot_count(:bits8), slot => {
    stored = volume.read(Location { shelf: :bits8, slot: u32(slot) })
    expect stored == slot_of(stored[0])
    stored[0]
  })
}

test "a commit leaves a shelf just as long as its slots" {
  create("park")
  expect commit_marks([1, 2, 3]) == :on_shelves
  expect commit_marks([4, 5]) == :on_shelves
  expect read_marks() == [4, 5]
  expect io.read("park/pages-8") == slot_of(4) + slot_of(5)
}

test "a power cut at any point leaves the old slots or the new ones" {
  create("park")
  _ = commit_marks([1, 2, 3])
  marks: List<u8> = if each(true, false) { [4] } else { [4, 5, 6, 7, 8] }

  Disk.power_loss_after = each(0..28)
  is_committed = (commit_marks(marks) catch _ { none }) is not none
  Disk.restart(each(0..6))

  found = read_marks()
  expect found == marks or (found == [1, 2, 3] and not is_committed)

  // The next writer finishes what's left in the journal.
  var volume = open("park", :to_write)
  expect volume.commit() == :on_shelves
  expect io.read("park/pages-8") == found.flat_map(mark => slot_of(mark))
}

test "a change that doesn't fit on its shelf is still read from the journal" {
  create("park")
  Fs.free_bytes = 1000
  expect commit_marks([1, 2, 3]) is :in_journal(io.Error { reason: :full, .. })
  expect read_marks() == [1, 2, 3]
}

test "a series is never created over another, even one that has lost its head" {
  expect open("park", :to_read) fails FolderProblem.no_series
  create("park")
  expect create("park") fails FolderProblem.has_series
  _ = commit_marks([1])
  io.remove("park/head")
  expect create("park") fails FolderProblem.has_series
}

test "a damaged head or a short shelf is reported" {
  create("park")
  _ = commit_marks([1, 2])
  io.save("park/pages-8", slot_of(1))
  expect read_marks() fails Damage.bad_slot("pages-8", 1)

  var head = io.read("park/head")
  head[head.size / 2] ^= 1
  io.save("park/head", head)
  expect read_marks() fails Damage.bad_head
}
