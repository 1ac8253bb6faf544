// A toy database server. The format is invented, so this is what writes its backups and logs.
import /src/backup { Snapshot, TableEntry }
import /src/ids { DatabaseId, Lsn, PageNumber, TableId, TransactionId }
import /src/log
import /src/page { Page, PageSize }
import /src/record { CatalogChange, Record, RowChange }
import /src/row { Columns, Name }
import /src/scratch_page { ScratchPage }

// A page that's been freed keeps its last owner's mark and rows, until it's allocated again.
data StoredPage { owner: TableId, contents: ScratchPage, is_free: Bool = false }

data Transaction {
  first_lsn: Lsn,
  pages: Set<PageNumber> = Set(),
  catalog_changes: List<(TableId, CatalogChange)> = [],
}

pub data RowAddress { page: PageNumber, slot: u16 }
pub data SegmentFile { name: Text, bytes: List<u8> }

pub type Server {
  database: DatabaseId,
  page_size: PageSize,
  pub readonly tables: Map<TableId, TableEntry> = Map(),
  pages: List<StoredPage> = [],
  owned_pages: Map<TableId, List<PageNumber>> = Map(),
  free_pages: List<PageNumber> = [],
  // The open ones that have logged something.
  transactions: Map<TransactionId, Transaction> = Map(),
  last_transaction: u64 = 0,
  last_table: u32 = 0,
  pub readonly lsn: Lsn = 0,
  archived_lsn: Lsn = 0,
  unarchived: List<u8> = [],
}

pub fn Server.new(database: DatabaseId, page_size: PageSize) -> Server {
  Server { database, page_size }
}

pub fn Server.pages_of(self, table: TableId) -> [PageNumber] { @owned_pages.get(table) else [] }

pub fn Server.page(self, number: PageNumber) -> read Page { @pages[u32(number)].contents.page }

pub fn Server.begin(edit self) -> TransactionId {
  @last_transaction += 1
  TransactionId(@last_transaction)
}

pub fn Server.create(edit self, id: TransactionId, name: Name, columns: Columns) -> TableId {
  @last_table += 1
  @alter(id, TableId(@last_table), :create(name, columns))
  TableId(@last_table)
}

pub fn Server.alter(edit self, id: TransactionId, table: TableId, change: CatalogChange) {
  @append(:catalog(id, table, change))
  @transactions.get_or_insert(id, Transaction { first_lsn: @lsn }).catalog_changes
    .push((table, change))
}

pub fn Server.insert(edit self, id: TransactionId, table: TableId, row: [u8]) -> RowAddress {
  if @pages_of(table).last() is some(last) {
    address = RowAddress { page: last, slot: u16(@page(last).slot_count()) }
    if @put(id, address, row) { return address }
  }

  address = RowAddress { page: @allocate(table), slot: 0 }
  if not @put(id, address, row) { panic("a row has to fit on an empty page") }
  address
}

// Sets or empties a slot. Returns false if it's locked, or there's no room.
pub fn Server.put(edit self, id: TransactionId, address: RowAddress, row: [u8]) -> Bool {
  edit contents = @pages[u32(address.page)].contents
  slot = address.slot
  if contents.locks.get(slot) is some(lock) and lock.transaction != id { return false }
  if not has_room(contents, @page_size, slot, row.size) { return false }

  before = copy contents.page.row(slot)
  change = RowChange { transaction: id, page: address.page, slot, before, after: row }
  contents.redo(change) catch _ { panic("the lock and the room were just checked") }
  @append(:change(change))
  @transactions.get_or_insert(id, Transaction { first_lsn: @lsn }).pages.add(address.page)
  true
}

// A locked slot keeps room for its committed row, so that it can always be rolled back.
fn has_room(contents: ScratchPage, page_size: PageSize, slot: u16, size: Size) -> Bool {
  var needed: Int = contents.page.row_bytes - contents.page.row(slot).size
  needed += max(size, contents.committed_row(slot).size)
  for other, lock in contents.locks {
    if other != slot {
      needed += max(lock.committed_row.size - contents.page.row(other).size, 0)
    }
  }

  page.fits(page_size, max(contents.page.slot_count(), Int(slot) + 1), needed)
}

pub fn Server.commit(edit self, id: TransactionId, time: Moment) {
  transaction = @transactions.swap_remove(id) else return
  @append(:commit(id, time))

  var dropped_pages = List<PageNumber>()
  for (table, change) in transaction.catalog_changes {
    match change {
      :create(name, columns) => @tables[table] = TableEntry { id: table, name, columns }
      :rename(name) => if edit @tables.get(table) is some(entry) { entry.name = name }
      :drop(_) => {
        _ = @tables.swap_remove(table)
        dropped_pages.extend(@pages_of(table))
      }
    }
  }

  @unlock(id, transaction.pages)
  for number in reverse dropped_pages { @reclaim(number) }
}

pub fn Server.abort(edit self, id: TransactionId) {
  numbers = (@transactions.get(id) else return).pages
  for number in numbers {
    for slot in copy @pages[u32(number)].contents.slots_locked_by(id) {
      row = copy @pages[u32(number)].contents.committed_row(slot)
      was_put = @put(id, RowAddress { page: number, slot }, row)
      if not was_put { panic("room is kept for a rollback") }
    }
  }

  _ = @transactions.swap_remove(id)
  @append(:abort(id))
  @unlock(id, numbers)
}

fn Server.unlock(edit self, id: TransactionId, numbers: Set<PageNumber>) {
  for number in numbers {
    @pages[u32(number)].contents.commit(id)
    @reclaim(number)
  }
}

// Frees a page that has no locks, if it's empty or its table is gone.
fn Server.reclaim(edit self, number: PageNumber) {
  edit stored = @pages[u32(number)]
  owner = stored.owner
  if stored.is_free or not stored.contents.locks.is_empty() { return }
  if @tables.has(owner) and not stored.contents.page.is_empty() { return }

  stored.is_free = true
  edit owned = @owned_pages[owner]
  _ = owned.remove(owned.find_last(number) else panic("a page is listed under its owner"))
  @free_pages.push(number)
  @append(:free(number, owner))
}

fn Server.allocate(edit self, table: TableId) -> PageNumber {
  stored = StoredPage { owner: table, contents: ScratchPage.new(Page.new(@page_size)) }
  number = @free_pages.pop() else PageNumber(u32(@pages.size))
  if u32(number) < @pages.size { @pages[u32(number)] = stored } else { @pages.push(stored) }
  @owned_pages.get_or_insert(table, []).push(number)
  @append(:allocate(number, table))
  number
}

fn Server.append(edit self, record: Record) {
  @lsn += 1
  record.append_to(edit @unarchived, @lsn)
}

// Returns the records since the last segment, if there are any.
pub fn Server.seal_segment(edit self) -> SegmentFile? {
  if @archived_lsn == @lsn { return none }
  first = replace(edit @archived_lsn, @lsn) + 1
  bytes = log.segment_header(@database, first, @lsn) + replace(edit @unarchived, [])
  SegmentFile { name: "{first.zero_pad(10)}{log.extension}", bytes }
}

pub fn Server.write_backup<E>(self, add: fn([u8]) fails E) fails E {
  snapshot = Snapshot {
    database: @database,
    lsn: @lsn,
    page_size: @page_size,
    page_count: u32(@pages.size),
    tables: @tables.values(),
    open_transactions: Map.of_pairs(@transactions.map((id, open) => (id, open.first_lsn))),
  }

  add(snapshot.encode(@pages.map(stored => if stored.is_free { none } else { some(stored.owner) })))
  for number, stored in @pages {
    add(stored.contents.page.encode(PageNumber(u32(number)), stored.owner))
  }
}
