// The second pass over the log, which brings one table's pages up to the moment before its drop.
import ./backup { Backup }
import ./catalog { Drop, Table }
import ./ids { PageNumber }
import ./log { Archive, Break }
import ./record
import ./replay { Replay, were_loaded }
import ./row { Columns, CsvLines }
import ./scratch { Scratch }

// What a restore did, and what it skipped of a full restore to the same moment.
pub data Work {
  pages_read: Size,
  pages_skipped: Size,
  peak_pages: Size,
  records_replayed: Size = 0,
  records_skipped: Size = 0,
}

pub data BadRow { page: PageNumber, slot: u16 }

// Every row has been checked, so a restore can't stop for damage once it has begun to print.
pub type Restored {
  replay: Replay,
  columns: Columns,
  pub readonly row_count: Size,
  pub readonly work: Work,
}
  // Each slot has the row that a full restore gives.
  claim every number: PageNumber {
    every slot: u16 {
      @replay.scratch.committed_row(number, slot)
        == @replay.full().row(@replay.records, number, slot)
    }
  }

pub fn run(backup: Backup, archive: Archive, table: Table, drop: Drop) -> Restored {
  require drop.lsn > backup.snapshot.lsn

  // There's no gap from the start of any transaction that was open in the backup to the drop.
  claim if succeeds {
    every lsn in backup.snapshot.first_needed_lsn()..drop.lsn { archive.covers(lsn) }
  }

  // The replay starts from this table's pages in the backup, and ends just before the drop's
  // commit.
  claim if succeeds {
    identical(result.replay.snapshot, backup.snapshot)
      and result.replay.scratch.table == table.id
      and result.columns == table.columns
      and were_loaded(result.replay.pages, table.id)
      and result.replay.next_lsn() == drop.lsn
  }

  claim never uses Replay.apply except [advance]

  var replay = Replay.start(backup, table.id)
  pages_read = replay.scratch.page_count()
  var work = Work {
    pages_read,
    pages_skipped: Int(backup.snapshot.page_count) - pages_read,
    peak_pages: pages_read,
  }

  advance(edit replay, archive, drop, edit work)
  row_count = count_valid_rows(replay.scratch, table.columns)
  Restored { replay, columns: table.columns, row_count, work }
}

fn advance(edit replay: Replay, archive: Archive, drop: Drop, edit work: Work) fails Break {
  proved require replay.records.is_empty(), replay.is_in_step(), drop.lsn > replay.snapshot.lsn

  // Each record is replayed just as it was read from the log, under its own number.
  claim before Replay.apply(_, lsn, given) {
    last record.decode(_, lsn) returned decoded and decoded == given
  }

  claim if succeeds { replay.next_lsn() == drop.lsn }
  claim if succeeds {
    replay.is_in_step() and identical(replay.full(), (old replay).full())
  }

  spec full = replay.full()
  archive.each_record(replay.snapshot.first_needed_lsn(), drop.lsn - 1, (lsn, record) => {
    invariant lsn == replay.next_lsn() and lsn <= drop.lsn
    invariant replay.is_in_step() and identical(replay.full(), full)

    was_used = replay.apply(lsn, record) catch e { fail Break { lsn, cause: :contradictory(e) } }
    if was_used { work.records_replayed += 1 } else { work.records_skipped += 1 }
    work.peak_pages = max(work.peak_pages, replay.scratch.page_count())
  })
}

fn count_valid_rows(scratch: Scratch, columns: Columns) -> Size fails BadRow {
  var count = 0
  scratch.each_row((page, slot, bytes) => {
    _ = row.decode(bytes, columns) catch _ { fail BadRow { page, slot } }
    count += 1
  })

  count
}

pub fn Restored.unfinished_transactions(self) -> Size { @replay.scratch.unfinished_transactions() }

pub fn Restored.write_csv<E>(self, add: fn([u8]) fails E) fails E {
  var lines = CsvLines.new()
  add(lines.header(@columns))
  @replay.scratch.each_row((_, _, bytes) => {
    values = row.decode(bytes, @columns) catch _ { panic("every row has been checked") }
    add(lines.line(values))
  })
}
