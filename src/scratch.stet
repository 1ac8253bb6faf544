// The scratch area, which holds just the pages that one table owns at the current point in the log.
// A change names a page and no table, so whether the page is here decides whose change it is.
import ./ids { PageNumber, TableId, TransactionId }
import ./page { Page, PageSize }
import ./record { Contradiction, Record, RowChange }
import ./scratch_page { ScratchPage }

pub type Scratch {
  table: TableId,
  page_size: PageSize,
  pages: Map<PageNumber, ScratchPage> = Map(),
  locked_pages: Map<TransactionId, Set<PageNumber>> = Map(),
}

pub fn Scratch.new(table: TableId, page_size: PageSize) -> Scratch { Scratch { table, page_size } }

pub fn Scratch.page_count(self) -> Size { @pages.size }

pub fn Scratch.unfinished_transactions(self) -> Size { @locked_pages.size }

// Adds a page that the table had in the backup.
pub fn Scratch.load(edit self, number: PageNumber, take page: Page) {
  @pages[number] = ScratchPage.new(page)
}

// Takes in a change that the backup's pages have, but that hadn't been committed by then. Returns
// whether it concerned this table.
pub fn Scratch.note_unfinished(edit self, change: RowChange) -> Bool fails Contradiction {
  edit held = @pages.get(change.page) else return false
  @locked_pages.get_or_insert(change.transaction, Set()).add(change.page)
  held.lock(change)
  true
}

// Replays a record from after the backup. Returns whether it concerned this table.
pub fn Scratch.replay(edit self, record: Record) -> Bool fails Contradiction {
  match record {
    :change(change) => @redo(change)
    :commit(transaction, _) => @commit(transaction)
    :abort(transaction) => @abort(transaction)
    :allocate(number, table) => @allocate(number, table)
    :free(number, table) => @free(number, table)
    :catalog(_, _, _) => false
  }
}

fn Scratch.redo(edit self, change: RowChange) -> Bool fails Contradiction {
  edit held = @pages.get(change.page) else return false
  @locked_pages.get_or_insert(change.transaction, Set()).add(change.page)
  held.redo(change)
  true
}

fn Scratch.commit(edit self, transaction: TransactionId) -> Bool {
  numbers = @locked_pages.swap_remove(transaction) else return false
  for number in numbers {
    edit held = @pages.get(number) else panic("a page isn't freed while it has a lock")
    held.commit(transaction)
  }

  true
}

fn Scratch.abort(edit self, transaction: TransactionId) -> Bool fails Contradiction {
  numbers = @locked_pages.swap_remove(transaction) else return false
  for number in numbers {
    edit held = @pages.get(number) else panic("a page isn't freed while it has a lock")
    held.abort(transaction)
  }

  true
}

fn Scratch.allocate(edit self, number: PageNumber, table: TableId) -> Bool fails Contradiction {
  if @pages.has(number) { fail :page_not_free }
  if table != @table { return false }
  @load(number, Page.new(@page_size))
  true
}

fn Scratch.free(edit self, number: PageNumber, table: TableId) -> Bool fails Contradiction {
  if @pages.has(number) != (table == @table) { fail :wrong_owner }
  held = @pages.get(number) else return false
  if not held.is_unused() { fail :page_in_use }
  _ = @pages.swap_remove(number)
  true
}

// Visits the committed rows, in the order of their pages and slots.
pub fn Scratch.each_row<E>(self, visit: fn(PageNumber, u16, [u8]) fails E) fails E {
  for number in @pages.keys().sorted() {
    held = @pages.get(number) else panic("the number is one of the keys")
    for slot in 0..held.page.slot_count() {
      row = held.committed_row(u16(slot))
      if not row.is_empty() { visit(number, u16(slot), row) }
    }
  }
}
