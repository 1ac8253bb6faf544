// A plain restore of the whole server, which the tests compare the real one with. It's written from
// FORMAT.md and shares no code with the program. It redoes every record on every page, and then
// goes backward through the log to undo unfinished work. It trusts its input.
import cursor

data Page { owner: u32, rows: Map<u16, List<u8>> = Map() }
data Change { lsn: u64, transaction: u64, page: u32, slot: u16, before: List<u8> }

// Returns the rows that a table had just before the record `stop_lsn`, or else just before its drop
// committed. `segments` is the whole log, in order.
pub fn rows_before(
  backup: [u8],
  segments: [List<u8>],
  table: u32,
  stop_lsn: Int? = none,
) -> List<List<u8>> {
  var pages = backup_pages(backup)
  unfinished = redo_until(edit pages, backup.load_le64(16), segments, table, stop_lsn)
  for change in reverse unfinished { pages[change.page].rows[change.slot] = change.before }

  var rows = List<List<u8>>()
  for number in pages.keys().sorted() {
    page = pages[number]
    if page.owner != table { continue }
    for slot in page.rows.keys().sorted() {
      if not page.rows[slot].is_empty() { rows.push(page.rows[slot]) }
    }
  }

  rows
}

// The same as CSV, for a table that has the sample's columns.
pub fn csv_before_drop(backup: [u8], segments: [List<u8>], table: u32) -> Text {
  "serial,table_id,note\n" + rows_before(backup, segments, table).map(row => csv_line(row)).join("")
}

fn backup_pages(backup: [u8]) -> Map<u32, Page> {
  size = Int(backup.load_le32(24))
  count = Int(backup.load_le32(28))
  owners = backup[44 + Int(backup.load_le32(32))..]
  var pages = Map<u32, Page>()
  for number in 0..count {
    image = owners[4 * count + 4 + number * size..]
    var page = Page { owner: owners.load_le32(4 * number) }
    for slot in 0..Int(image.load_le16(12)) {
      (offset, row_size) = (Int(image.load_le16(14 + 4 * slot)), image.load_le16(16 + 4 * slot))
      if row_size > 0 { page.rows[u16(slot)] = image[offset..offset + row_size] }
    }

    pages[u32(number)] = page
  }

  pages
}

// Returns the changes of the transactions that hadn't ended, unless an allocation has wiped them.
fn redo_until(
  edit pages: Map<u32, Page>,
  backup_lsn: u64,
  segments: [List<u8>],
  table: u32,
  stop_lsn: Int?,
) -> List<Change> {
  var changes = List<Change>(), ended = Set<u64>(), droppers = Set<u64>()
  var allocated_at = Map<u32, u64>()
  for record in records(segments) {
    lsn = record.load_le64(8)
    if stop_lsn == Int(lsn) { break }
    is_new = lsn > backup_lsn
    var fields = cursor.new(record[17..])
    match record[16] {
      1 => {
        (transaction, page, slot) = (fields.le64(), fields.le32(), fields.le16())
        changes.push(Change { lsn, transaction, page, slot, before: fields.bytes(fields.le16()) })
        if is_new { pages[page].rows[slot] = fields.bytes(fields.le16()) }
      }
      2 if droppers.has(record.load_le64(17)) => break
      2 | 3 => ended.add(fields.le64())
      4 => {
        (page, owner) = (fields.le32(), fields.le32())
        allocated_at[page] = lsn
        if is_new { pages[page] = Page { owner } }
      }
      5 if is_new => pages[record.load_le32(17)].owner = 0
      8 if record.load_le32(25) == table => droppers.add(fields.le64())
      else => {}
    }
  }

  changes.filter(change => {
    not ended.has(change.transaction) and change.lsn > (allocated_at.get(change.page) else 0)
  })
}

fn records(segments: [List<u8>]) -> List<[u8]> {
  var all = List<[u8]>()
  for segment in segments {
    var rest = segment[36..]
    while not rest.is_empty() {
      all.push(rest[..rest.load_le32(4)])
      rest = rest[rest.load_le32(4)..]
    }
  }

  all
}

fn csv_line(row: [u8]) -> Text {
  numbers = "{row.load_le64(1)},{row.load_le64(9)}"
  if row[0] == 0b100 { return "{numbers},\n" }
  note = row[19..].utf8_lossy()
  if note != "" and not note.has(',') and not note.has('"') { return "{numbers},{note}\n" }
  "{numbers},\"{note.replace(`"`, `""`)}\"\n"
}
