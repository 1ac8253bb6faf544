// Takes one table from its pages in the backup through the log, a record at a time.
import ./backup { Backup, Snapshot }
import ./full { FullRestore }
import ./ids { Lsn, PageNumber, TableId }
import ./page { Page }
import ./record { Contradiction, Record, RowChange }
import ./scratch { Address, Scratch }
import ./scratch_page { Lock }

pub type Replay {
  pub readonly snapshot: Snapshot,
  pub readonly scratch: Scratch,
  pub readonly next_lsn: Int,
  // All that it has been given.
  pub readonly pages: ProofOnly<SpecMap<PageNumber, Page>> =
    proof_only(SpecMap<PageNumber, Page>()),
  pub readonly records: ProofOnly<List<Record>> = proof_only([]),
}
  claim @next_lsn == @snapshot.first_needed_lsn() + @records.size

pub spec fn Replay.full(self) -> FullRestore {
  FullRestore { snapshot: @snapshot, table: @scratch.table, pages: @pages }
}

// Whether a slot's lock stands for these unfinished changes.
spec fn stands_for(lock: Lock?, changes: [RowChange]) -> Bool {
  held = lock else return changes.is_empty()
  changes.size > 0
    and held.committed_row == changes[0].before
    and every change in changes { change.transaction == held.transaction }
}

// Whether the scratch area agrees with a full restore that has had the same pages and records.
pub spec fn Replay.is_in_step(self) -> Bool {
  opaque

  full = @full()
  every number: PageNumber {
    @scratch.holds(number) == full.owns(@records, number)
      and if @scratch.holds(number) {
        every slot: u16 {
          @scratch.latest_row(number, slot) == full.redone(@records, number, slot)
            and stands_for(@scratch.lock(number, slot), full.unfinished(@records, number, slot))
        }
      }
  }
}

// The table's row in a slot, as a full restore to the replay's moment gives it.
pub spec fn Replay.full_row(self, address: Address) -> [u8] {
  @full().row(@records, address.page, address.slot)
}

pub proof fn has_full_rows(replay: Replay) {
  require replay.is_in_step()

  claim every address: Address {
    replay.scratch.committed_row(address.page, address.slot) == replay.full_row(address)
  }
}

spec fn was_read(number: PageNumber, table: TableId, page: Page) -> Bool {
  any Backup.read_page(_, asked, owner) returned image {
    asked == number and owner == table and identical(image, page)
  }
}

// Whether these are the pages that the backup listed as the table's, as they were read from it.
pub spec fn were_loaded(pages: SpecMap<PageNumber, Page>, table: TableId) -> Bool {
  are_listed = any Backup.pages_of(_, owner) returned listed {
    owner == table and every number: PageNumber { pages.has(number) == listed.has(number) }
  }

  are_listed and every number, page in pages { was_read(number, table, page) }
}

pub fn Replay.start(backup: Backup, table: TableId) -> Replay {
  claim if succeeds {
    identical(result.snapshot, backup.snapshot)
      and result.scratch.table == table
      and result.records.is_empty()
      and result.is_in_step()
  }

  claim if succeeds { were_loaded(result.pages, table) }

  // No other page is read.
  claim before Backup.read_page(_, number, _) {
    any Backup.pages_of(_, owner) returned listed { owner == table and listed.has(number) }
  }

  snapshot = backup.snapshot
  var replay = Replay {
    snapshot,
    scratch: Scratch.new(table, snapshot.page_size),
    next_lsn: snapshot.first_needed_lsn(),
  }

  numbers = backup.pages_of(table)
  for at, number in numbers {
    invariant every key: PageNumber { replay.pages.has(key) == numbers[..at].has(key) }

    page = backup.read_page(number, table)
    replay.pages = proof_only(replay.pages.with_entry(number, page))
    replay.scratch.load(number, page)
  }

  backup.check_not_overwritten()
  replay
}

// Returns whether the record concerned the table.
pub fn Replay.apply(edit self, lsn: Lsn, record: Record) -> Bool fails Contradiction {
  // No record is left out, repeated or out of order.
  proved require lsn == @next_lsn

  claim identical(@snapshot, old @snapshot)
    and identical(@pages, old @pages)
    and @scratch.table == old @scratch.table
  claim @records == old @records + [record] and @next_lsn == lsn + 1
  claim if succeeds and (old self).is_in_step() { @is_in_step() }

  @next_lsn += 1
  @records = proof_only(@records + [record])
  if lsn > @snapshot.lsn { return @scratch.replay(record) }
  match record {
    :change(change) if not @snapshot.has_settled(lsn, record) => @scratch.note_unfinished(change)
    :allocate(number, _) => @scratch.note_allocation(number)
    else => false
  }
}
