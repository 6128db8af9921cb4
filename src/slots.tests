fn page_with(number: Int) -> Page {
  var page = pages.zero_page
  page[1] = -1
  page[255] = number
  page
}

test "a page goes on the narrowest shelf that holds it, and reads back" {
  (number, shelf) = each(
    (127, Shelf.bits8),
    (-128, Shelf.bits8),
    (128, Shelf.bits16),
    (-129, Shelf.bits16),
    (-32_768, Shelf.bits16),
    (32_768, Shelf.bits32),
    (-2_147_483_648, Shelf.bits32),
    (2_147_483_648, Shelf.bits64),
    (Int.min_value(), Shelf.bits64),
  )

  slot = Slot { key: 0x04_00_00_07, page: page_with(number) }
  expect narrowest_shelf(slot.page) == shelf
  expect decode(encode(slot, shelf), shelf) == slot
}

// Formats 2 and 3 depend on this.
test "the stored layout" {
  bytes = encode(Slot { key: 0x0201, page: page_with(0x0403) }, :bits16)
  expect bytes.size == 520
  expect bytes[..8] == [1, 2, 0, 0x80, 0, 0, 0xff, 0xff] and bytes[514..516] == [3, 4]
  expect fingerprint(bytes) == 31_649_893_538
}

test "a changed byte is noticed" (shelf: Shelf, pick: u16, flip: u8) {
  var bytes = encode(Slot { key: 1, page: page_with(5) }, shelf)
  bytes[Int(pick) % shelf.slot_size()] ^= flip
  expect (decode(bytes, shelf) is none) == (flip != 0)
}

test "a slot that's blank or short is refused" {
  shelf = each(Shelf.all)
  expect decode(List.filled(shelf.slot_size(), u8(0)), shelf) is none
  expect decode([], shelf) is none
}
