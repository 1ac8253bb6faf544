# restore-table
Recovers one dropped table from a page backup and a log, without restoring the whole server. It
prints the rows that the table had just before its drop, and counts the work that it skipped.

    restore-table restore BACKUP LOG TABLE [--id N]   print the table's rows as CSV
    restore-table list BACKUP LOG                     list the tables, their former names and drops
    restore-table sample --out FOLDER                 write a backup and a log to practice on

LOG is a folder of segments, and [FORMAT.md](FORMAT.md) describes the files. TABLE is any name that
the table has had since the backup. The exit code is 1 if the table can't be restored, and 2 for a
wrong command line, a backup or folder that can't be opened, or a failed write.

## Try it
    $ stet build -o tmp/restore-table && cd tmp
    $ ./restore-table sample --out demo
    $ ./restore-table restore demo/backup demo/log orders > orders.csv
    restored table 1 "orders_2026" (was "orders"), dropped at 2027-01-01T00:36:56.000Z by record 2217
    rows: 42
    unfinished transactions removed: 2
    backup pages: 2 read, 12 skipped
    log records: 245 replayed, 1223 skipped
    most pages in the scratch area: 5

    $ rm demo/log/0000001118.wal
    $ ./restore-table restore demo/backup demo/log orders
    restore-table: records 1118 to 1489 are missing from the log
    restore-table: the table's drop is later, at record 2216, and its rows may have changed in between
    restore-table: get a good copy of that part of the log, or use a backup from between it and the drop

## How it works
A first pass over the log follows the catalog, to find the table and its drop (src/survey.stet). A
second loads that table's pages from the backup, and replays their records in a scratch area in
memory (src/restore.stet). Pages enter and leave it as the table gains and frees them. A table of
200,000 rows comes out of 1 GB of cached log in under 2 seconds, using 25 MB.

## What's proved
- A replayed page is in the scratch area from its allocation to the table until it's freed. It
  arrives empty, and a change to any other page has no effect.
- In the replay, a commit makes exactly that transaction's rows final, and no other record adds,
  changes or loses a committed row.
- A restore succeeds only if the segments' headers cover every record from the start of the backup's
  oldest open transaction to just before the drop. A record is accepted only with the right number
  and checksum, and a backup page only if it's marked as the table's.
- Tables change only at commits, and a renamed table keeps its id and its old names. The table
  that's chosen had the name, and is the only dropped one that was found to fit the request.
- A restore writes no file, and prints no row until the replay has succeeded.

## What's only tested
- That the rows equal a full restore's, and that a sound log is never refused. Random histories, and
  one of 100 MB, are compared with test/full_restore.stet, which shares no code with the program.
- Reading and decoding the files, finding the table's pages in the backup, and undoing the work
  that was unfinished there.
- Following the catalog through a whole log, and stopping at the right record.
- That a lost segment stops just the restores that need it, and a damaged byte gives no wrong rows.
- The CSV, the counts and the messages.

Each run also checks that every replayed change finds the row that it expects, that the table's
records keep the rules on locks and ownership, and that every row suits the table's columns.
