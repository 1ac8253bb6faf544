// Writes backups and logs for the tests. It follows FORMAT.md, and shares no code with the program.
import crc

pub data Column { name: Text, is_text: Bool }
pub type Cell = null | integer(Int) | text(Text)

pub fn le(size: Size, number: Int) -> List<u8> { copy u64.wrap(number).le_bytes()[..size] }

pub fn sized(width: Size, bytes: [u8]) -> List<u8> { concat([le(width, bytes.size), bytes]) }

fn checksum(bytes: [u8]) -> List<u8> { le(4, crc.crc32c(0, bytes)) }

pub fn definition(name: Str, columns: [Column]) -> List<u8> {
  described = columns.flat_map(column => sized(1, column.name) + le(1, Int(column.is_text)))
  sized(1, name) + le(2, columns.size) + described
}

// In a row and a page, `junk` fills what FORMAT.md gives no meaning.
pub fn row(cells: [Cell], junk: Int = 0) -> List<u8> {
  var nulls = List<u8>(), values = List<u8>()
  for at, cell in cells {
    if at % 8 == 0 { nulls.push(0) }
    match cell {
      :null => nulls[at / 8] += u8(1 << (at % 8))
      :integer(number) => values.append(le(8, number))
      :text(text) => values.append(sized(2, text))
    }
  }

  if cells.size % 8 > 0 { nulls[nulls.size - 1] |= u8.wrap(junk <<% (cells.size % 8)) }
  nulls + values
}

pub fn record(lsn: Int, kind: Int, fields: [u8]) -> List<u8> {
  rest = concat([le(4, 17 + fields.size), le(8, lsn), le(1, kind), fields])
  checksum(rest) + rest
}

pub fn segment_header(first: Int, last: Int, database: Int = 1) -> List<u8> {
  header = concat(["RJTLOG01", le(8, database), le(8, first), le(8, last)])
  header + checksum(header)
}

pub fn segment(first: Int, records: [List<u8>], database: Int = 1) -> List<u8> {
  segment_header(first, first + records.size - 1, database) + records.join([])
}

// The program's own pages have their rows at the end, so these have them just after the slots.
pub fn page(size: Size, number: Int, owner: Int, rows: [List<u8>], junk: Int = 0) -> List<u8> {
  var rest = le(4, number) + le(4, owner) + le(2, rows.size), offset = 14 + 4 * rows.size
  for bytes in rows {
    rest.append(le(2, if bytes.is_empty() { junk } else { offset }) + le(2, bytes.size))
    offset += bytes.size
  }

  rest.append(rows.join([]))
  rest.grow_by(size - offset, u8.wrap(junk) ^ 0xee)
  checksum(rest) + rest
}

// Each of `tables` is an id and a definition, and each of `open` is an id and a first record.
pub fn manifest(tables: [(Int, List<u8>)], open: [(Int, Int)]) -> List<u8> {
  le(4, tables.size)
    + tables.flat_map(((id, defined)) => le(4, id) + defined)
    + le(4, open.size)
    + open.flat_map(((id, first)) => le(8, id) + le(8, first))
}

// Returns all of a backup that comes before its pages.
pub fn backup_start(
  lsn: Int,
  page_size: Size,
  manifest: List<u8>,
  owners: [Int],
  database: Int = 1,
) -> List<u8> {
  sizes = le(4, page_size) + le(4, owners.size) + le(4, manifest.size)
  header = concat(["RJTBAK01", le(8, database), le(8, lsn), sizes])
  [header, manifest, owners.flat_map(owner => le(4, owner))].flat_map(part => part + checksum(part))
}
