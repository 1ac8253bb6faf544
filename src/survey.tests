import io
import system { FakeDisk }
import /test/fixtures { segment_of }
import ./ids { DatabaseId, TableId, TransactionId }
import ./record { Record }
import ./row

with Fs, Disk, FileInfo, FileControl = FakeDisk.new()

const open = TransactionId(1)

const change: Record =
  :catalog(open, TableId(1), :create("t", [row.Column { name: "c", kind: :text }]))

// Surveys a log for a backup that has no tables. It was taken at record 2, with a transaction open.
fn first_break(records: [Record]) -> Break? {
  snapshot = Snapshot {
    database: DatabaseId(1),
    lsn: 2,
    page_size: 64,
    page_count: 0,
    open_transactions: Map.of_pairs([(open, Lsn(1))]),
  }

  io.make_folders("log")
  io.save("log/1.wal", segment_of(records))
  Survey.new(snapshot, Archive.open("log", snapshot.database)).first_break
}

test "a log has to reach its backup" {
  expect first_break([change, change]) is none
  expect first_break([change]) == Break { lsn: 2, cause: :missing(2) }
}

test "a log that contradicts its backup breaks there" {
  commit = Record.commit(open, Moment.epoch())
  expect first_break([change, commit]) == Break { lsn: 2, cause: :contradictory(:ended_early) }
  expect first_break([change, change, commit])
    == Break { lsn: 3, cause: :contradictory(:table_exists) }
}
