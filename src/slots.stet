// A page as it's stored: its key, its 256 numbers and a CRC-32C of both, all little-endian.
//
// Most differences are small, so a page is stored with the narrowest numbers that hold it. Each
// width has a file of its own, a shelf, in which all the slots are the same size.
//
// The checksum shows that a slot is intact, and its fingerprint shows which copy of a page it is.
// Format 1 has no fingerprints. The later formats set the top bit of the key in every slot, so that
// none can pass for one of those.
import crc
import xxh
import ./pages { Key, Page, Position, page_size }

pub table Shelf | width: Int | file_name: Str {
  bits8         | 1          | "pages-8"
  bits16        | 2          | "pages-16"
  bits32        | 4          | "pages-32"
  bits64        | 8          | "pages-64"
}

const key_size = 4
const checksum_size = 4
const protected_bit: u32 = 1 << 31

// This is about as many as fit in a directory's entry, beside a location.
const fingerprint_count = 68_000_000_000

pub type Fingerprint = Int where 0 <= it <= fingerprint_count

// This stands for any format 1 slot.
pub const unprotected: Fingerprint = 0

pub fn Shelf.slot_size(self) -> Int { key_size + page_size * @width + checksum_size }

pub fn Shelf.holds(self, page: Page) -> Bool { page.all(number => @holds_number(number)) }

fn Shelf.holds_number(self, number: Int) -> Bool {
  match self {
    :bits8 => -0x80 <= number < 0x80
    :bits16 => -0x8000 <= number < 0x8000
    :bits32 => -0x8000_0000 <= number < 0x8000_0000
    :bits64 => true
  }
}

pub fn narrowest_shelf(page: Page) -> Shelf {
  claim result.holds(page)

  if Shelf.bits8.holds(page) { return :bits8 }
  if Shelf.bits16.holds(page) { return :bits16 }
  if Shelf.bits32.holds(page) { return :bits32 }
  :bits64
}

pub data Slot { key: Key, page: Page }

pub fn encode(slot: Slot, shelf: Shelf) -> List<u8> {
  require shelf.holds(slot.page)
  claim decode(result, shelf) == slot
  claim is_protected(result)

  // A commit holds many of these, and growing one for its checksum would double its memory.
  var bytes = List<u8>()
  bytes.reserve(shelf.slot_size())
  bytes.grow_by(key_size + page_size * shelf.width, 0)
  bytes.store_le32(0, slot.key + protected_bit)
  for position, number in slot.page {
    invariant every done in 0..position { number_at(bytes, shelf, done) == slot.page[done] }

    put_number(edit bytes, shelf, position, number)
  }

  with_checksum(bytes)
}

// Returns none if the bytes are damaged.
pub fn decode(stored: [u8], shelf: Shelf) -> Slot? {
  if stored.size != shelf.slot_size() { return none }
  bytes = try without_checksum(stored)
  var page = pages.zero_page
  for position in 0..page_size { page[position] = number_at(bytes, shelf, position) }
  Slot { key: bytes.load_le32(0) % protected_bit, page }
}

pub fn is_protected(stored: [u8]) -> Bool { stored.le32(0) is some(key) and key >= protected_bit }

// The checksum wouldn't do for this. It's shorter, and it's linear, so that some changes to a page
// would never show in it.
pub fn fingerprint(stored: [u8]) -> Fingerprint {
  claim (result != unprotected) == is_protected(stored)

  if is_protected(stored) { 1 + Int(xxh.xxh64(stored) % fingerprint_count) } else { unprotected }
}

inline fn put_number(edit bytes: [u8], shelf: Shelf, position: Position, number: Int) {
  proved require bytes.size == key_size + page_size * shelf.width and shelf.holds_number(number)
  claim number_at(bytes, shelf, position) == number
  claim every earlier in 0..position {
    number_at(bytes, shelf, earlier) == number_at(old bytes, shelf, earlier)
  }

  claim bytes.load_le32(0) == (old bytes).load_le32(0)

  at = key_size + position * shelf.width
  match shelf {
    :bits8 => bytes[at] = u8.wrap(number)
    :bits16 => bytes.store_le16(at, u16.wrap(number))
    :bits32 => bytes.store_le32(at, u32.wrap(number))
    :bits64 => bytes.store_le64(at, u64.wrap(number))
  }
}

fn number_at(bytes: [u8], shelf: Shelf, position: Position) -> Int {
  proved require bytes.size == key_size + page_size * shelf.width

  at = key_size + position * shelf.width
  match shelf {
    :bits8 => Int(i8.wrap(bytes[at]))
    :bits16 => Int(i16.wrap(bytes.load_le16(at)))
    :bits32 => Int(i32.wrap(bytes.load_le32(at)))
    :bits64 => Int.wrap(bytes.load_le64(at))
  }
}

pub fn with_checksum(take bytes: List<u8>) -> List<u8> {
  claim without_checksum(result) == old bytes

  bytes.put_le32(crc.crc32c(0, bytes))
  bytes
}

// Returns none if the checksum is wrong.
pub fn without_checksum(stored: [u8]) -> [u8]? {
  end = stored.size - checksum_size
  checksum = try stored.le32(end)
  if checksum == crc.crc32c(0, stored[..end]) { stored[..end] } else { none }
}
