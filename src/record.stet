// One record of the log, and its encoding.
import crc
import cursor { Cursor }
import ./ids { Lsn, PageNumber, TableId, TransactionId }
import ./row { Columns, Malformed, Name }

// The checksum, the size and the record's number.
pub const frame_size = 16

// The largest record creates a table with the most columns, where every name is the longest.
pub const max_size = frame_size + 1 + 8 + 4 + 256 + 2 + 65_535 * 257

// The rows are borrowed from the log's buffer, so a change that's skipped is never copied.
pub data RowChange {
  transaction: TransactionId,
  page: PageNumber,
  slot: u16,
  before: [u8],
  after: [u8],
}

pub spec fn RowChange.is_at(self, page: PageNumber, slot: u16) -> Bool {
  @page == page and @slot == slot
}

pub type CatalogChange = create(Name, Columns) | rename(Name) | drop(Name)

pub fn CatalogChange.name(self) -> Name {
  match self {
    :create(name, _) | :rename(name) | :drop(name) => name
  }
}

pub type Record =
  | change(RowChange)
  | commit(TransactionId, Moment)
  | abort(TransactionId)
  | allocate(PageNumber, TableId)
  | free(PageNumber, TableId)
  | catalog(TransactionId, TableId, CatalogChange)

pub table RecordDamage | message: Str {
  cut_short            | "the file ends before the record does"
  too_large            | "its size is more than any record's can be"
  checksum             | "its checksum is wrong"
  out_of_order         | "another record is in its place"
  malformed            | "its fields are malformed"
}

// The ways that an intact record can disagree with the backup or the records before it.
pub table Contradiction | message: Str {
  table_exists          | "it commits the creation of a table whose id is already taken"
  wrong_row             | "the row that it changes isn't the one on the page"
  row_locked            | "it changes a row that another transaction has locked"
  page_full             | "its row doesn't fit on the page"
  not_rolled_back       | "it aborts a transaction whose rows haven't been put back"
  page_not_free         | "it allocates a page that was never freed"
  wrong_owner           | "it frees a page from a table that doesn't own it"
  page_in_use           | "it frees a page that's still in use"
  ended_early           | "it ends a transaction that was still open in the later backup"
}

pub fn Record.transaction(self) -> TransactionId? {
  match self {
    :change(change) => change.transaction
    :commit(transaction, _) | :abort(transaction) | :catalog(transaction, _, _) => transaction
    :allocate(_, _) | :free(_, _) => none
  }
}

pub fn Record.append_to(self, edit out: List<u8>, lsn: Lsn) {
  start = out.size
  out.grow_by(8, 0)
  out.put_le64(u64(lsn))
  @put_fields(edit out)
  out.store_le32(start + 4, u32(out.size - start))
  out.store_le32(start, crc.crc32c(0, out[start + 4..]))
}

fn Record.put_fields(self, edit out: List<u8>) {
  out.push(@kind())
  match self {
    :change(change) => {
      out.put_le64(u64(change.transaction))
      out.put_le32(u32(change.page))
      out.put_le16(change.slot)
      row.put_sized(edit out, change.before)
      row.put_sized(edit out, change.after)
    }
    :commit(transaction, time) => {
      out.put_le64(u64(transaction))
      out.put_le64(u64.wrap(time.micros()))
    }
    :abort(transaction) => out.put_le64(u64(transaction))
    :allocate(page, table) | :free(page, table) => {
      out.put_le32(u32(page))
      out.put_le32(u32(table))
    }
    :catalog(transaction, table, change) => {
      out.put_le64(u64(transaction))
      out.put_le32(u32(table))
      match change {
        :create(name, columns) => {
          row.put_name(edit out, name)
          row.put_columns(edit out, columns)
        }
        :rename(name) | :drop(name) => row.put_name(edit out, name)
      }
    }
  }
}

fn Record.kind(self) -> u8 {
  match self {
    :change(_) => 1
    :commit(_, _) => 2
    :abort(_) => 3
    :allocate(_, _) => 4
    :free(_, _) => 5
    :catalog(_, _, :create(_, _)) => 6
    :catalog(_, _, :rename(_)) => 7
    :catalog(_, _, :drop(_)) => 8
  }
}

// Returns the size that the record at the start of `bytes` says it has. Nothing has checked it yet.
pub fn declared_size(bytes: [u8]) -> Size? { Int(try bytes.le32(4)) }

// Reads one whole record, which ought to have the number `lsn`.
pub fn decode(bytes: [u8], lsn: Lsn) -> Record fails RecordDamage {
  // A record is accepted only in its own place in the log, and only if it's intact.
  claim if succeeds {
    bytes.le64(8) == u64(lsn) and bytes.le32(0) == crc.crc32c(0, bytes[4..])
  }

  claim never panics

  if bytes.size < frame_size or bytes.load_le32(0) != crc.crc32c(0, bytes[4..]) { fail :checksum }
  if bytes.load_le64(8) != u64(lsn) { fail :out_of_order }

  var input = cursor.new(bytes[frame_size..])
  record = read_fields(edit input) catch _ { fail :malformed }
  if not input.is_at_end() { fail :malformed }
  record
}

fn read_fields(edit input: Cursor) -> Record {
  match input.u8() {
    1 => :change(RowChange {
      transaction: TransactionId(input.le64()),
      page: PageNumber(input.le32()),
      slot: input.le16(),
      before: input.bytes(input.le16()),
      after: input.bytes(input.le16()),
    })
    2 => :commit(TransactionId(input.le64()), read_time(edit input))
    3 => :abort(TransactionId(input.le64()))
    4 => :allocate(PageNumber(input.le32()), ids.read_table_id(edit input))
    5 => :free(PageNumber(input.le32()), ids.read_table_id(edit input))
    kind if 6 <= kind <= 8 => {
      transaction = TransactionId(input.le64())
      table = ids.read_table_id(edit input)
      name = row.read_name(edit input)
      :catalog(transaction, table, match kind {
        6 => :create(name, row.read_columns(edit input))
        7 => :rename(name)
        else => :drop(name)
      })
    }
    else => fail Malformed {}
  }
}

// A time is only shown, or compared with one that has a year of four digits. So one that's too far
// off for a Moment becomes the nearest that isn't.
fn read_time(edit input: Cursor) -> Moment {
  micros = Int.wrap(input.le64())
  Moment.checked_from_micros(micros) else (Moment.epoch() + Duration.from_ms(micros / 1000))
}
