type FewSlots = u16 where it < 6
type RowSize = Int where 0 <= it <= 30

const number = PageNumber(3)
const owner = TableId(7)

fn sample_image() -> List<u8> {
  var page = Page.new(64)
  _ = page.put(0, "ab")
  _ = page.put(2, "c")
  page.encode(number, owner)
}

test "the image, worked by hand" {
  image = sample_image()
  expect image[4..14] == [3, 0, 0, 0, 7, 0, 0, 0, 3, 0]
  expect image[14..26] == [62, 0, 2, 0, 62, 0, 0, 0, 61, 0, 1, 0]
  expect image[61..] == "cab".bytes
}

test "a page and its image agree with a list of rows" (puts: List<(FewSlots, RowSize)>) {
  var page = Page.new(64), rows = List<List<u8>>()
  for step, (slot, size) in puts {
    row = List.filled_by(size, i => u8.wrap(step * 31 + i))
    var changed = copy rows
    changed.grow_to(Int(slot) + 1, [])
    changed[slot] = row
    has_room = 14 + changed.sum(each => 4 + each.size) <= 64
    expect page.put(slot, row) == has_room
    if has_room { rows = changed }

    decoded = decode(page.encode(number, owner), number, owner)
    expect page.slot_count() == rows.size and decoded.slot_count() == rows.size
    expect page.is_empty() == rows.all(each => each.is_empty())
    for at, expected in rows {
      expect page.row(u16(at)) == expected and decoded.row(u16(at)) == expected
    }
  }
}

test "a row that keeps growing reuses the holes that it leaves" {
  var page = Page.new(32_768)
  expect page.put(0, "kept")
  for size in 32_700..=32_742 { expect page.put(1, List.filled(size, u8(1))) }
  expect not page.put(1, List.filled(32_743, u8(1)))
  expect page.row(0) == "kept".bytes and page.row(1).size == 32_742
}

test "an image is refused if any byte has changed, or it isn't the one that's wanted" {
  var image = sample_image()
  expect decode(image, PageNumber(4), owner) fails :wrong_page
  expect decode(image, number, TableId(8)) fails :wrong_owner
  image[each(0..64)] ^= 1
  expect decode(image, number, owner) fails :checksum
}

test "impossible slots are refused, even under a good checksum" {
  var image = sample_image()
  (at, value) = each((12, u16(13)), (14, u16(63)), (14, u16(20)), (16, u16(65_535)))
  image.store_le16(at, value)
  image.store_le32(0, crc.crc32c(0, image[4..]))
  expect decode(image, number, owner) fails :bad_slots
}

test "an empty slot's offset means nothing" {
  var image = sample_image()
  image.store_le16(18, each(u16(0), u16(65), u16(65_535)))
  image.store_le32(0, crc.crc32c(0, image[4..]))
  page = decode(image, number, owner)
  expect [page.row(0), page.row(1), page.row(2)] == ["ab".bytes, [], "c".bytes]
}
