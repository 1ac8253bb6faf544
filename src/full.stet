// What a full restore gives, for the proofs to compare with. It redoes every record after the
// backup, and then undoes the changes whose transactions haven't ended. It has no locks and skips
// nothing.
import ./backup { Snapshot }
import ./ids { PageNumber, TableId }
import ./page { Page }
import ./record { Record, RowChange }

// `pages` has the table's pages in the backup. Below, `records` is always the log from the backup's
// first needed record up to the moment that's restored.
pub spec data FullRestore { snapshot: Snapshot, table: TableId, pages: SpecMap<PageNumber, Page> }

pub spec fn FullRestore.is_past_backup(self, records: [Record]) -> Bool {
  @snapshot.first_needed_lsn() + records.size - 1 > @snapshot.lsn
}

pub spec fn FullRestore.owns(self, records: [Record], number: PageNumber) -> Bool {
  if records.is_empty() or not @is_past_backup(records) { return @pages.has(number) }
  match records[records.size - 1] {
    :allocate(page, owner) if page == number => owner == @table
    :free(page, _) if page == number => false
    else => @owns(records[..records.size - 1], number)
  }
}

// What a slot holds when everything has been redone, whether or not it was committed.
pub spec fn FullRestore.redone(self, records: [Record], number: PageNumber, slot: u16) -> [u8] {
  if records.is_empty() or not @is_past_backup(records) {
    return if @pages.get(number) is some(page) { page.row(slot) } else { [] }
  }

  match records[records.size - 1] {
    :allocate(page, _) if page == number => []
    :change(change) if change.is_at(number, slot) => change.after
    else => @redone(records[..records.size - 1], number, slot)
  }
}

// The changes to a slot that have to be undone, oldest first.
pub spec fn FullRestore.unfinished(
  self,
  records: [Record],
  number: PageNumber,
  slot: u16,
) -> [RowChange] {
  latest = records.last() else return []
  earlier = @unfinished(records[..records.size - 1], number, slot)
  match latest {
    :allocate(page, _) if page == number => []
    :change(change) if change.is_at(number, slot) => {
      is_open = @is_past_backup(records) or @snapshot.open_transactions.has(change.transaction)
      if is_open { earlier + [change] } else { earlier }
    }
    :commit(ended, _) | :abort(ended) if @is_past_backup(records) =>
      earlier.filter(change => change.transaction != ended)
    else => earlier
  }
}

// The table's row in a slot, or no bytes if it has none there.
pub spec fn FullRestore.row(self, records: [Record], number: PageNumber, slot: u16) -> [u8] {
  if not @owns(records, number) { return [] }
  if @unfinished(records, number, slot).first() is some(oldest) { return oldest.before }
  @redone(records, number, slot)
}

// Nothing that a page held before its allocation can come back. Two servers that allocate it alike,
// and log the same from then on, give the same rows on it whatever went before.
pub proof fn earlier_owners_leave_no_trace(
  a: FullRestore,
  b: FullRestore,
  past_a: [Record],
  past_b: [Record],
  since: [Record],
  number: PageNumber,
  slot: u16,
) {
  require a.table == b.table, identical(a.snapshot, b.snapshot), past_a.size == past_b.size
  require since.first() is some(:allocate(page, _)) and page == number
  require a.is_past_backup(past_a + since[..1])
    or identical(a.pages.get(number), b.pages.get(number))
  decreases since.size

  claim a.owns(past_a + since, number) == b.owns(past_b + since, number)
  claim a.redone(past_a + since, number, slot) == b.redone(past_b + since, number, slot)
  claim a.unfinished(past_a + since, number, slot) == b.unfinished(past_b + since, number, slot)
  claim a.row(past_a + since, number, slot) == b.row(past_b + since, number, slot)

  if since.size > 1 {
    earlier_owners_leave_no_trace(a, b, past_a, past_b, since[..since.size - 1], number, slot)
  }
}
