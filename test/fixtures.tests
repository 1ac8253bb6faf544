// Builds small backups and logs for the tests. Their tables have one column of text, called "word".
import /src/ids { DatabaseId, Lsn, TableId }
import /src/log
import /src/record { CatalogChange, Record }
import /src/row { Columns, Name }
import /src/sample/server { Server }
import ./writer

pub const word_columns: Columns = [row.Column { name: "word", kind: :text }]
pub const create_t: CatalogChange = :create("t", word_columns)

pub fn word(text: Str) -> List<u8> { row.encode([:text(text)]) }

// A backup that's taken just after record `lsn`, without its pages. `tables` has each table's id
// and name, `open` each open transaction and its first record, and `owners` each page's table.
pub fn backup_at(
  lsn: Lsn,
  tables: [(Int, Str)] = [],
  open: [(Int, Int)] = [],
  owners: [Int] = [],
) -> List<u8> {
  columns = [writer.Column { name: "word", is_text: true }]
  defined = tables.map(((id, name)) => (id, writer.definition(name, columns)))
  writer.backup_start(lsn, 64, writer.manifest(defined, open), owners)
}

// A segment of these records, numbered from `first`.
pub fn segment_of(records: [Record], first: Lsn = 1) -> List<u8> {
  var segment = log.segment_header(DatabaseId(1), first, first + records.size - 1)
  for at, each in records { each.append_to(edit segment, first + at) }
  segment
}

// A toy server that has done nothing yet, so its log goes with `backup_at(0)`.
pub fn new_server(database: u64 = 1) -> Server { Server.new(DatabaseId(database), 64) }

// Commits a table with these rows.
pub fn add_table(edit toy: Server, name: Name, rows: [List<u8>]) -> TableId {
  transaction = toy.begin()
  id = toy.create(transaction, name, word_columns)
  for bytes in rows { _ = toy.insert(transaction, id, bytes) }
  toy.commit(transaction, Moment.epoch())
  id
}

pub fn drop_table(edit toy: Server, id: TableId) {
  transaction = toy.begin()
  toy.alter(transaction, id, :drop(toy.tables[id].name))
  toy.commit(transaction, Moment.epoch())
}

pub fn add_and_drop(edit toy: Server, name: Name, rows: [List<u8>]) {
  id = add_table(edit toy, name, rows)
  drop_table(edit toy, id)
}

// The segment of all that the server has logged since its last one.
pub fn sealed(edit toy: Server) -> List<u8> {
  (toy.seal_segment() else panic("something has been logged")).bytes
}
