// A page backup. Opening one reads its header and manifest, and pages are read only on request.
import crc
import cursor
import io
import ./ids { DatabaseId, Lsn, PageNumber, TableId, TransactionId }
import ./page { Page, PageDamage, PageSize }
import ./record { Record }
import ./row { Columns, Malformed, Name }

const magic = "RJTBAK01"
const header_size = 36
const checksum_size = 4
const owner_size = 4
const owners_per_read = 16_384

pub data TableEntry { id: TableId, name: Name, columns: Columns }

// All that a backup says about the server, apart from its pages.
pub data Snapshot {
  database: DatabaseId,
  lsn: Lsn,
  page_size: PageSize,
  page_count: u32,
  tables: List<TableEntry> = [],
  open_transactions: Map<TransactionId, Lsn> = Map(),  // Each has the number of its first record.
}

pub type BackupDamage =
  | not_a_backup
  | cut_short
  | overwritten
  | header
  | manifest
  | owners
  | page(PageNumber, PageDamage)

pub type Backup {
  file: io.File,
  header: List<u8>,
  owners_offset: Size,
  pub readonly snapshot: Snapshot,
}

// The pages hold the work of open transactions, and only their own records can undo it, so the
// log may be needed from before the backup.
pub fn Snapshot.first_needed_lsn(self) -> Int {
  claim result <= @lsn + 1 and every _, first in @open_transactions { result <= first }
  claim result == @lsn + 1 or any _, first in @open_transactions { result == first }

  var oldest = @lsn + 1
  for _, first in @open_transactions { oldest = min(oldest, first) }
  oldest
}

// Whether the backup has all that came of a record, so that there's nothing to redo or to undo.
pub fn Snapshot.has_settled(self, lsn: Lsn, record: Record) -> Bool {
  lsn <= @lsn and not (record.transaction() is some(id) and @open_transactions.has(id))
}

// Returns all of a backup that comes before its pages.
pub fn Snapshot.encode(self, owners: [TableId?]) -> List<u8> {
  require owners.size == @page_count

  manifest = @encode_manifest()
  var header = copy magic.bytes, owner_ids = List<u8>()
  for number in [u64(@database), u64(@lsn)] { header.put_le64(number) }
  for number in [u32(@page_size), @page_count, u32(manifest.size)] { header.put_le32(number) }
  for owner in owners { owner_ids.put_le32(owner.map(id => u32(id)) else 0) }
  with_checksum(header) + with_checksum(manifest) + with_checksum(owner_ids)
}

fn Snapshot.encode_manifest(self) -> List<u8> {
  var out = List<u8>()
  out.put_le32(u32(@tables.size))
  for entry in @tables {
    out.put_le32(u32(entry.id))
    row.put_name(edit out, entry.name)
    row.put_columns(edit out, entry.columns)
  }

  out.put_le32(u32(@open_transactions.size))
  for transaction, first in @open_transactions {
    out.put_le64(u64(transaction))
    out.put_le64(u64(first))
  }

  out
}

fn with_checksum(take part: List<u8>) -> List<u8> {
  part.put_le32(crc.crc32c(0, part))
  part
}

pub fn Backup.open(path: Path) -> Backup fails BackupDamage | io.Error {
  file = io.open(path)
  if (file.read_exact(0, magic.size) else []) != magic.bytes { fail BackupDamage.not_a_backup }

  header = read_part(file, 0, header_size) else fail BackupDamage.header
  var snapshot = decode_header(header) catch _ { fail BackupDamage.header }

  manifest_offset = header_size + checksum_size
  manifest = read_part(file, manifest_offset, header.load_le32(header_size - 4))
    else fail BackupDamage.manifest
  snapshot.decode_manifest(manifest) catch _ { fail BackupDamage.manifest }
  Backup { file, header, owners_offset: manifest_offset + manifest.size + checksum_size, snapshot }
}

// Another backup's owners and pages have good checksums too, and only its header gives it away.
pub fn Backup.check_not_overwritten(self) fails BackupDamage | io.Error {
  if read_bytes(@file, 0, header_size) != @header { fail BackupDamage.overwritten }
}

// Returns none if the checksum after the part is wrong.
fn read_part(file: io.File, offset: Size, size: Size) -> List<u8>? {
  bytes = read_bytes(file, offset, size + checksum_size)
  if bytes.load_le32(size) == crc.crc32c(0, bytes[..size]) { copy bytes[..size] } else { none }
}

fn read_bytes(file: io.File, offset: Int, size: Int) -> List<u8> {
  file.read_exact(offset, size) else fail BackupDamage.cut_short
}

fn decode_header(header: [u8]) -> Snapshot {
  var input = cursor.new(header[magic.size..])
  snapshot = Snapshot {
    database: DatabaseId(input.le64()),
    lsn: ids.read_lsn(edit input),
    page_size: PageSize.of(input.le32()) else fail Malformed {},
    page_count: input.le32(),
  }

  // The log has to have a number left for the record after the backup.
  if Lsn.of(snapshot.lsn + 1) is none { fail Malformed {} }
  snapshot
}

fn Snapshot.decode_manifest(edit self, manifest: [u8]) {
  var input = cursor.new(manifest), seen = Set<TableId>()
  for _ in 0..input.le32() {
    id = ids.read_table_id(edit input)
    if seen.has(id) { fail Malformed {} }
    seen.add(id)
    name = row.read_name(edit input)
    @tables.push(TableEntry { id, name, columns: row.read_columns(edit input) })
  }

  for _ in 0..input.le32() {
    transaction = TransactionId(input.le64())
    first = ids.read_lsn(edit input)
    if not 1 <= first <= @lsn or @open_transactions.has(transaction) { fail Malformed {} }
    @open_transactions[transaction] = first
  }

  if not input.is_at_end() { fail Malformed {} }
}

// Whether `pages` has just those before `end` that have this owner in the file's contents.
spec fn Backup.lists(self, contents: [u8], owner: TableId, pages: [PageNumber], end: Int) -> Bool {
  every number: PageNumber {
    pages.has(number)
      == (u32(number) < end and contents.le32(@owners_offset + u32(number) * 4) == u32(owner))
  }
}

// The owners are read a piece at a time, so that memory depends on the table and not the server.
pub fn Backup.pages_of(self, owner: TableId) -> List<PageNumber> fails BackupDamage | io.Error {
  // Unless the file changes meanwhile, these are all the pages that it gives that owner, and no
  // more.
  claim never uses files except [files.read]
  claim every contents: List<u8> {
    if succeeds and io.holds(@file.name, contents) {
      @lists(contents, owner, result, @snapshot.page_count)
    }
  }

  page_count = Int(@snapshot.page_count)
  var pages = List<PageNumber>(), checksum = u32(0)
  for first in 0..page_count by owners_per_read {
    count = min(owners_per_read, page_count - first)
    owners = read_bytes(@file, @owners_offset + first * owner_size, count * owner_size)
    checksum = crc.crc32c(checksum, owners)
    for i in 0..count {
      invariant every contents: List<u8> {
        if io.holds(@file.name, contents) { @lists(contents, owner, pages, first + i) }
      }

      if owners.load_le32(i * owner_size) == u32(owner) { pages.push(PageNumber(u32(first + i))) }
    }
  }

  stored = read_bytes(@file, @pages_offset() - checksum_size, checksum_size)
  if stored.load_le32(0) != checksum { fail BackupDamage.owners }
  pages
}

pub fn Backup.read_page(self, number: PageNumber, owner: TableId) -> Page
    fails BackupDamage | io.Error {
  claim if succeeds {
    last page.decode(_, number, owner) returned decoded and identical(decoded, result)
  }

  size = @snapshot.page_size
  image = read_bytes(@file, @pages_offset() + Int(u32(number)) * size, size)
  page.decode(image, number, owner) catch damage { fail BackupDamage.page(number, damage) }
}

fn Backup.pages_offset(self) -> Int {
  @owners_offset + Int(@snapshot.page_count) * owner_size + checksum_size
}
