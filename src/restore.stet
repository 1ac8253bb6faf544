// The second pass over the log, which brings one table's pages up to the moment before its drop.
import ./backup { Backup }
import ./catalog { Drop, Table }
import ./ids { PageNumber }
import ./log { Archive, Break }
import ./replay { Replay }
import ./row { Columns, CsvLines }
import ./scratch { Scratch }

// What a restore did, and what it skipped of a full restore to the same moment.
pub data Work {
  pages_read: Size,
  pages_skipped: Size,
  peak_pages: Size,
  records_replayed: Size = 0,
  records_skipped: Size = 0,
}

pub data BadRow { page: PageNumber, slot: u16 }

// Every row has been checked, so a restore can't stop for damage once it has begun to print.
pub type Restored {
  replay: Replay,
  columns: Columns,
  pub readonly row_count: Size,
  pub readonly work: Work,
}
  // Each slot has the row that a full restore gives.
  claim every number: PageNumber {
    every slot: u16 {
      @replay.scratch.committed_row(number, slot)
        == @replay.full().row(@replay.records, number, slot)
    }
  }

pub fn run(backup: Backup, archive: Archive, table: Table, drop: Drop) -> Restored {
  // There's no gap from the start of any transaction that was open in the backup to the drop.
  claim if succeeds {
    every lsn in backup.snapshot.first_needed_lsn()..drop.lsn { archive.covers(lsn) }
  }

  snapshot = backup.snapshot
  var replay = Replay.start(backup, table.id)
  pages_read = replay.scratch.page_count()
  var work = Work {
    pages_read,
    pages_skipped: Int(snapshot.page_count) - pages_read,
    peak_pages: pages_read,
  }

  archive.each_record(snapshot.first_needed_lsn(), drop.lsn - 1, (lsn, record) => {
    invariant lsn == replay.next_lsn() and replay.is_in_step()

    was_used = replay.apply(lsn, record) catch e { fail Break { lsn, cause: :contradictory(e) } }
    if was_used { work.records_replayed += 1 } else { work.records_skipped += 1 }
    work.peak_pages = max(work.peak_pages, replay.scratch.page_count())
  })

  row_count = count_valid_rows(replay.scratch, table.columns)
  Restored { replay, columns: table.columns, row_count, work }
}

fn count_valid_rows(scratch: Scratch, columns: Columns) -> Size fails BadRow {
  var count = 0
  scratch.each_row((page, slot, bytes) => {
    _ = row.decode(bytes, columns) catch _ { fail BadRow { page, slot } }
    count += 1
  })

  count
}

pub fn Restored.unfinished_transactions(self) -> Size { @replay.scratch.unfinished_transactions() }

pub fn Restored.write_csv<E>(self, add: fn([u8]) fails E) fails E {
  var lines = CsvLines.new()
  add(lines.header(@columns))
  @replay.scratch.each_row((_, _, bytes) => {
    values = row.decode(bytes, @columns) catch _ { panic("every row has been checked") }
    add(lines.line(values))
  })
}
