// A slotted page of rows, and its image on disk. A row is never empty, so throughout the program,
// no bytes means no row.
import crc
import ./ids { PageNumber, TableId }

const header_size = 14
const slot_size = 4

pub type PageSize = Int where 64 <= it <= 32_768

// Where a row is in the heap.
data Span { start: u16 = 0, size: u16 = 0 }

fn Span.bytes_in(self, heap: [u8]) -> [u8] { heap[@start..Int(@start) + @size] }

pub type Page {
  size: PageSize,
  slots: List<Span> = [],
  heap: List<u8> = [],               // The rows, and the holes that changes have left between them.
  pub readonly row_bytes: Size = 0,  // The size of the heap without its holes.
}
  claim every span in @slots { span.start + span.size <= @heap.size }
  claim every i in 0..@slots.size {
    every j in 0..i { are_apart(@slots[i], @slots[j]) }
  }

spec fn are_apart(a: Span, b: Span) -> Bool {
  a.start + a.size <= b.start or b.start + b.size <= a.start
}

pub table PageDamage | message: Str {
  checksum           | "its checksum is wrong"
  wrong_page         | "it's the image of another page"
  wrong_owner        | "it holds another table's rows"
  bad_slots          | "its slots don't fit in it"
}

pub fn Page.new(size: PageSize) -> Page { Page { size } }

pub fn Page.slot_count(self) -> Size { @slots.size }

pub fn Page.is_empty(self) -> Bool { @slots.all(span => span.size == 0) }

pub fn Page.row(self, slot: u16) -> [u8] {
  span = @slots.get(slot) else return []
  span.bytes_in(@heap)
}

pub fn fits(size: PageSize, slot_count: Size, row_bytes: Int) -> Bool {
  row_bytes <= size - header_size - slot_count * slot_size
}

// Inserts, replaces or deletes a row. Returns false, and changes nothing, if there's no room.
pub fn Page.put(edit self, slot: u16, row: [u8]) -> Bool {
  claim if result { @row(slot) == row } else { identical(self, old self) }
  claim every other: u16 { other == slot or @row(other) == (old self).row(other) }

  slot_count = max(@slots.size, Int(slot) + 1)
  row_bytes = @row_bytes - @row(slot).size + row.size
  if not fits(@size, slot_count, row_bytes) { return false }

  @row_bytes = row_bytes
  @slots.grow_to(slot_count, Span {})
  span = @slots[slot]
  if row.size <= span.size {
    @heap[span.start..span.start + row.size].copy_from(row)
    @slots[slot].size = u16(row.size)
    return true
  }

  @slots[slot] = Span {}
  if @heap.size + row.size > @size { @compact() }
  @slots[slot] = Span { start: u16(@heap.size), size: u16(row.size) }
  @heap.extend(row)
  true
}

fn Page.compact(edit self) {
  claim @slots.size == old @slots.size
  claim every slot: u16 { @row(slot) == (old self).row(slot) }

  var packed = List<u8>(), spans = List<Span>()
  packed.reserve(@size)
  for span in @slots {
    spans.push(Span { start: u16(packed.size), size: span.size })
    packed.extend(span.bytes_in(@heap))
  }

  @heap = packed
  @slots = spans
}

pub fn Page.encode(self, number: PageNumber, owner: TableId) -> List<u8> {
  var image = List.filled(@size, u8(0)), offset: Int = @size
  image.store_le32(4, u32(number))
  image.store_le32(8, u32(owner))
  image.store_le16(12, u16(@slots.size))
  for slot, span in @slots {
    offset -= span.size
    image[offset..offset + span.size].copy_from(@row(u16(slot)))
    image.store_le16(header_size + slot * slot_size, u16(offset))
    image.store_le16(header_size + slot * slot_size + 2, span.size)
  }

  image.store_le32(0, crc.crc32c(0, image[4..]))
  image
}

// Reads an image that ought to be of this page, while it belonged to this table.
pub fn decode(image: [u8], number: PageNumber, owner: TableId) -> Page fails PageDamage {
  require 64 <= image.size <= 32_768

  // An image that's marked as another table's is never accepted.
  claim if succeeds { image.le32(8) == u32(owner) }

  // Nor is one that's damaged, or is of another page.
  claim if succeeds {
    image.le32(0) == crc.crc32c(0, image[4..]) and image.le32(4) == u32(number)
  }

  if image.load_le32(0) != crc.crc32c(0, image[4..]) { fail :checksum }
  if image.load_le32(4) != u32(number) { fail :wrong_page }
  if image.load_le32(8) != u32(owner) { fail :wrong_owner }

  slot_count = Int(image.load_le16(12))
  rows_start = header_size + slot_count * slot_size
  if rows_start > image.size { fail :bad_slots }

  var page = Page.new(image.size)
  page.heap.reserve(image.size)
  for slot in 0..slot_count {
    at = header_size + slot * slot_size
    size = Int(image.load_le16(at + 2))
    offset = if size == 0 { rows_start } else { Int(image.load_le16(at)) }
    row = image.slice(offset, offset + size) else fail :bad_slots
    if offset < rows_start { fail :bad_slots }
    if not page.put(u16(slot), row) { fail :bad_slots }
  }

  page
}
