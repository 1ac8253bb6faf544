// The second pass over the log, which brings one table's pages up to the moment before its drop.
import ./backup { Backup }
import ./catalog { Drop, Table }
import ./ids { PageNumber }
import ./log { Archive, Break }
import ./row { Columns, CsvLines }
import ./scratch { Scratch }

// What a restore did, and what it skipped of a full restore to the same moment.
pub data Work {
  pages_read: Size,
  pages_skipped: Size,
  peak_pages: Size,
  records_replayed: Size = 0,
  records_skipped: Size = 0,
}

pub data BadRow { page: PageNumber, slot: u16 }

// Every row has been checked, so a restore can't stop for damage once it has begun to print.
pub type Restored {
  scratch: Scratch,
  columns: Columns,
  pub readonly row_count: Size,
  pub readonly work: Work,
}

pub fn run(backup: Backup, archive: Archive, table: Table, drop: Drop) -> Restored {
  // There's no gap from the start of any transaction that was open in the backup to the drop.
  claim if succeeds {
    every lsn in backup.snapshot.first_needed_lsn()..drop.lsn { archive.covers(lsn) }
  }

  snapshot = backup.snapshot
  var scratch = Scratch.new(table.id, snapshot.page_size)
  numbers = backup.pages_of(table.id)
  for number in numbers { scratch.load(number, backup.read_page(number, table.id)) }

  var work = Work {
    pages_read: numbers.size,
    pages_skipped: Int(snapshot.page_count) - numbers.size,
    peak_pages: numbers.size,
  }

  archive.each_record(snapshot.first_needed_lsn(), drop.lsn - 1, (lsn, record) => {
    was_used = {
      if lsn > snapshot.lsn {
        scratch.replay(record)
      } else if record is :change(change) and not snapshot.has_settled(lsn, record) {
        scratch.note_unfinished(change)
      } else if record is :allocate(number, _) {
        scratch.note_allocation(number)
      } else {
        false
      }
    } catch e {
      fail Break { lsn, cause: :contradictory(e) }
    }

    if was_used { work.records_replayed += 1 } else { work.records_skipped += 1 }
    work.peak_pages = max(work.peak_pages, scratch.page_count())
  })

  row_count = count_valid_rows(scratch, table.columns)
  Restored { scratch, columns: table.columns, row_count, work }
}

fn count_valid_rows(scratch: Scratch, columns: Columns) -> Size fails BadRow {
  var count = 0
  scratch.each_row((page, slot, bytes) => {
    _ = row.decode(bytes, columns) catch _ { fail BadRow { page, slot } }
    count += 1
  })

  count
}

pub fn Restored.unfinished_transactions(self) -> Size { @scratch.unfinished_transactions() }

pub fn Restored.write_csv<E>(self, add: fn([u8]) fails E) fails E {
  var lines = CsvLines.new()
  add(lines.header(@columns))
  @scratch.each_row((_, _, bytes) => {
    values = row.decode(bytes, @columns) catch _ { panic("every row has been checked") }
    add(lines.line(values))
  })
}
