// The second pass over the log, which brings one table's pages up to a moment.
import io
import ./backup { Backup }
import ./catalog { Table }
import ./ids { PageNumber }
import ./log { Archive, Break }
import ./record
import ./replay { Replay, were_loaded }
import ./row { Columns, NullText }
import ./scratch { Address, are_ascending }

// What a restore did, and what it skipped of a full restore to the same moment.
pub data Work {
  pages_read: Size,
  pages_skipped: Size,
  peak_pages: Size,
  records_replayed: Size = 0,
  records_skipped: Size = 0,
}

pub data BadRow { page: PageNumber, slot: u16 }

// Every row has been checked, so a restore can't stop for damage once it has begun to print.
pub type Restored {
  replay: Replay,
  columns: Columns,
  addresses: List<Address>,
  pub readonly work: Work,
}
  // Each slot has the row that a full restore gives.
  claim every number: PageNumber {
    every slot: u16 {
      @replay.scratch.committed_row(number, slot)
        == @replay.full().row(@replay.records, number, slot)
    }
  }
  // Each of those rows is listed once, in order, and nothing else is.
  claim are_ascending(@addresses)
  claim every address: Address {
    @addresses.has(address)
      == not @replay.scratch.committed_row(address.page, address.slot).is_empty()
  }

// Restores a table as it was just before the record `stop_lsn`.
pub fn run(backup: Backup, archive: Archive, table: Table, stop_lsn: Int) -> Restored {
  require stop_lsn > backup.snapshot.lsn

  // There's no gap from the start of any transaction that was open in the backup to that record.
  claim if succeeds {
    every lsn in backup.snapshot.first_needed_lsn()..stop_lsn { archive.covers(lsn) }
  }

  // The replay starts from this table's pages in the backup, and ends just before that record.
  claim if succeeds {
    identical(result.replay.snapshot, backup.snapshot)
      and result.replay.scratch.table == table.id
      and result.columns == table.columns
      and were_loaded(result.replay.pages, table.id)
      and result.replay.next_lsn == stop_lsn
  }

  claim never uses Replay.apply except [advance]

  var replay = Replay.start(backup, table.id)
  pages_read = replay.scratch.page_count()
  var work = Work {
    pages_read,
    pages_skipped: Int(backup.snapshot.page_count) - pages_read,
    peak_pages: pages_read,
  }

  advance(edit replay, archive, stop_lsn, edit work)
  addresses = replay.scratch.row_addresses()
  for address in addresses {
    _ = row.decode(replay.scratch.row(address), table.columns) catch _ {
      fail BadRow { page: address.page, slot: address.slot }
    }
  }

  Restored { replay, columns: table.columns, addresses, work }
}

// Takes a replay from its start to just before the record `stop_lsn`.
fn advance(edit replay: Replay, archive: Archive, stop_lsn: Int, edit work: Work) fails Break {
  proved require replay.records.is_empty(), replay.is_in_step(), stop_lsn > replay.snapshot.lsn

  // Each record is replayed just as it was read from the log, under its own number.
  claim before Replay.apply(_, lsn, given) {
    last record.decode(_, lsn) returned decoded and decoded == given
  }

  claim if succeeds {
    every needed in (old replay).next_lsn..stop_lsn { archive.covers(needed) }
  }

  claim if succeeds { replay.next_lsn == stop_lsn }
  claim if succeeds {
    replay.is_in_step() and identical(replay.full(), (old replay).full())
  }

  spec full = replay.full()
  archive.each_record(replay.snapshot.first_needed_lsn(), stop_lsn - 1, (lsn, record) => {
    // That record itself is never replayed.
    invariant replay.next_lsn <= stop_lsn

    // After each record, the scratch area agrees with a full restore to the same moment.
    invariant replay.is_in_step() and identical(replay.full(), full)

    was_used = replay.apply(lsn, record) catch e { fail Break { lsn, cause: :contradictory(e) } }
    if was_used { work.records_replayed += 1 } else { work.records_skipped += 1 }
    work.peak_pages = max(work.peak_pages, replay.scratch.page_count())
  })
}

pub fn Restored.row_count(self) -> Size { @addresses.size }

pub fn Restored.unfinished_transactions(self) -> Size { @replay.scratch.unfinished_transactions() }

fn Restored.line(self, address: Address, null: NullText) -> List<u8> {
  claim result == row.csv_line(row.decode(@replay.scratch.row(address), @columns), null)

  values = row.decode(@replay.scratch.row(address), @columns) catch _ {
    panic("every row has been checked")
  }

  row.csv_line(values, null)
}

pub fn Restored.write_csv<E>(self, null: NullText, add: fn([u8]) fails E) fails E {
  add(row.csv_header(@columns))
  for address in @addresses { add(@line(address, null)) }
}

pub spec fn Restored.output(self, null: NullText) -> [u8] {
  row.csv_header(@columns) + @addresses.flat_map(address => @line(address, null))
}

pub fn Restored.print(self, null: NullText) fails io.Error {
  claim if succeeds { io.printed() == @output(null) }

  io.with_stdout(add => @write_csv(null, add))
}
