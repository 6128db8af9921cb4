import codec
import system { FakeDisk }
import ./volume

with Fs, Disk, FileInfo, FileControl = FakeDisk.new()

fn commit_summary(summary: Summary) {
  var opened = volume.open("park", :to_write)
  opened.set_summary(summary)
  expect opened.commit() == :on_shelves
}

// This is how a program that knows only formats 1 and 2 reads a head.
fn is_read_as_format_2() -> Bool {
  stored = io.read("park/head")
  slots.without_checksum(stored) is some(encoded)
    and bytes.try_decode<StoredHead>(encoded) is not none
}

test "a summary reads back, and can't pass for format 2 if seconds are missing" (summary: Summary) {
  volume.create("park")
  commit_summary(summary)
  expect volume.open("park", :to_read).summary() == summary
  expect is_read_as_format_2() == (summary.missing == 0)
}

test "once nothing is missing, the head is in format 2, byte for byte" {
  volume.create("park")
  commit_summary(Summary { length: 9, missing: 9 })
  commit_summary(Summary {})
  expect codec.hex(io.read("park/head"))
    == "836722e830ff9e440000000083b75739839099822d96c5b50000e0006058f03782"
}

test "a head with anything but a count after it is refused" {
  volume.create("park")
  ending: List<u8> = each(List.filled(7, u8(0)), List.filled(9, u8(0)), List.filled(8, u8(1)))
  io.save("park/head", slots.with_checksum(bytes.encode(StoredHead {}) + ending))
  expect volume.open("park", :to_read) fails Damage.bad_head
}
