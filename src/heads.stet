// The head file, which has a series' summary, its numbers of slots and its journal.
//
// The file is a `StoredHead` and a checksum. Format 3 has the number of missing seconds between
// them, and is used only if that isn't 0. Formats 1 and 2 allow nothing there, so their programs
// refuse just the folders that they would misread. README.md describes the formats.
import bytes { Bytes }
import io
import ./damage { Damage }
import ./haar { Second, Summary }
import ./slots { Fingerprint, Shelf }

pub const file_name = "head"

pub data Location { shelf: Shelf, slot: u32 }

pub fn Location.damaged(self) -> Damage { :bad_slot(@shelf.file_name, @slot) }

pub fn Location.offset(self) -> Int { Int(@slot) * @shelf.slot_size() }

// What the layers above need in order to find and understand the pages.
pub data Header {
  summary: Summary = Summary {},
  top_directory: Location? = none,
  top_fingerprint: Fingerprint = 0,
}

pub data Head {
  header: Header = Header {},
  slot_counts: [u32; 4] = [0; 4],  // These are in the order of `Shelf.all`.
  journal: Map<Location, List<u8>> = Map(),
}

pub fn Head.slot_count(self, shelf: Shelf) -> u32 { @slot_counts[Int(shelf)] }

pub fn Head.without_journal(self) -> Head { Head { header: @header, slot_counts: @slot_counts } }

// The journal has every slot of the shelf from this one on.
pub fn Head.first_of_journaled_tail(self, shelf: Shelf) -> Location {
  var slot = @slot_count(shelf)
  while slot > 0 and @journal.has(Location { shelf, slot: slot - 1 }) { slot -= 1 }
  Location { shelf, slot }
}

pub fn read(folder: io.Folder) -> Head {
  stored = folder.read(file_name)
  encoded = slots.without_checksum(stored) else fail Damage.bad_head
  decode(encoded) else fail Damage.bad_head
}

// The head is left as it was. It's `edit` only for the sake of `encode`.
pub fn save(folder: io.Folder, edit head: Head) {
  claim head == old head

  folder.save(file_name, slots.with_checksum(encode(edit head)))
}

// The head file has been saved for good, and reads back as this head with all of its journal.
pub spec fn was_saved(head: Head) -> Bool {
  any io.Folder.save(_, name, stored, _, is_durable) returned _ {
    is_durable
      and name == file_name
      and slots.without_checksum(stored) is some(encoded)
      and spells(encoded, head)
  }
}

// A head without its number of missing seconds. The fields' names are part of the stored bytes.
data StoredHead {
  header: StoredHeader = StoredHeader {},
  slot_counts: [u32; 4] = [0; 4],
  journal: Map<Location, List<u8>> = Map(),
}

data StoredHeader {
  summary: StoredSummary = StoredSummary {},
  top_directory: Location? = none,
  top_fingerprint: Fingerprint = 0,
}

data StoredSummary { length: Second = 0, total: Int = 0 }

StoredHead is Bytes { is_saved = true }

const count_size = 8

fn StoredHeader.of(header: Header) -> StoredHeader {
  StoredHeader {
    summary: StoredSummary { length: header.summary.length, total: header.summary.total },
    top_directory: header.top_directory,
    top_fingerprint: header.top_fingerprint,
  }
}

fn StoredHeader.with_missing(self, missing: Second) -> Header {
  Header {
    summary: Summary { length: @summary.length, total: @summary.total, missing },
    top_directory: @top_directory,
    top_fingerprint: @top_fingerprint,
  }
}

fn encode(edit head: Head) -> List<u8> {
  // A journal can hold years of pages, so it's lent to the stored form and not copied.
  stored = StoredHead {
    header: StoredHeader.of(head.header),
    slot_counts: head.slot_counts,
    journal: replace(edit head.journal, Map()),
  }

  var encoded = bytes.encode(stored)
  head.journal = take stored.journal

  missing = head.header.summary.missing
  if missing > 0 { encoded.put_le64(u64(missing)) }
  encoded
}

fn decode(encoded: [u8]) -> Head? {
  claim every head: Head {
    if spells(encoded, head) { result == head }
  }

  var end = 0
  StoredHead { header, slot_counts, journal } =
    try bytes.try_decode_at<StoredHead>(encoded, edit end)
  missing = try decode_missing(encoded[end..])
  Head { header: header.with_missing(missing), slot_counts, journal }
}

fn decode_missing(rest: [u8]) -> Second? {
  if rest.is_empty() { return 0 }
  if rest.size != count_size { return none }
  Second.of(rest.load_le64(0))
}

// These are the head's bytes, short of the checksum. It shares no helper with `encode`, so that one
// slip can't change both.
spec fn spells(encoded: [u8], head: Head) -> Bool {
  Header { summary, top_directory, top_fingerprint } = head.header
  stored = StoredHead {
    header: StoredHeader {
      summary: StoredSummary { length: summary.length, total: summary.total },
      top_directory,
      top_fingerprint,
    },
    slot_counts: head.slot_counts,
    journal: head.journal,
  }

  end = encoded.size - count_size
  if summary.missing == 0 {
    bytes.spells(encoded, stored)
  } else {
    end >= 0
      and bytes.spells(encoded[..end], stored)
      and encoded.le64(end) is some(count)
      and count == summary.missing
  }
}
