# restore-table
This command is for support staff whose customer has dropped a table. It gets that one table back
from a page backup and a log, without restoring the whole server. It prints the rows that the table
had just before its drop, or at an earlier moment, and it counts the work that it skipped. The
backup and the log are in an invented format, which [FORMAT.md](FORMAT.md) describes.

## Getting a dropped table back
Build the program, and have it write a small backup and log to practice on. In this sample, the
table `orders` was renamed and then dropped.

    $ stet build -o tmp/restore-table && cd tmp
    $ ./restore-table sample --out demo --steps 20

Then give `restore` the backup, the folder that holds the log's segments, and the table's name.

    $ ./restore-table restore demo/backup demo/log orders > orders.csv
    restored table 1 "orders_2026" (was "orders"), dropped at 2027-01-01T00:01:43.000Z by record 104
    rows: 3
    unfinished transactions removed: 1
    backup pages: 1 read, 7 skipped
    log records: 18 replayed, 52 skipped
    most pages in the scratch area: 1
    the log ends at record 131, and its last commit is at 2027-01-01T00:02:05.000Z
    $ cat orders.csv
    serial,table_id,note
    36,1,
    42,1,paid
    47,1,shipped to Zürich

The rows go to standard output as CSV, after a line of column names. The summary and any other
messages go to standard error.

**Check that the log ends as late as you expect.** If the newest segments were never copied, a later
table of the same name can't be noticed. So when `restore`, `history` or `list` succeeds and warns
of no break, its last message is one of these.

    the log ends at record N, and its last commit is at TIME
    the log ends at record N, with no commit after the backup

N is the log's last record, or the backup's if that's later. The last commit goes by the log's
order, and not by the clock.

## The commands
    restore-table restore BACKUP LOG TABLE [--id N]   print the table's rows as CSV
    restore-table restore BACKUP LOG --id N           the same, by the id that list shows
    restore-table restore … --before MOMENT           the rows from just before a record or a time
    restore-table restore … --null TEXT               print TEXT for each null
    restore-table history BACKUP LOG [TABLE] [--id N] print the commits that changed it as CSV
    restore-table list BACKUP LOG                     list the tables, their former names and drops
    restore-table sample --out FOLDER                 write a backup and a log to practice on

TABLE is any name that the table has had since the backup, even an empty one. If you give both a
name and an id, both have to fit. If several dropped tables have had the name, `restore` lists them
and asks for `--id`. A table that hasn't been dropped is restored only with `--before`.

The exit code is 1 if the rows or the history can't be given. It's 2 for a wrong command line, a
backup or folder that can't be read, or a failed write.

## A table that was emptied or spoiled
`history` has a line for each commit after the backup that changed the table's rows, or created,
renamed or dropped it. Find the one that did the harm, and give its record to `restore --before`.

    $ ./restore-table history demo/backup demo/log orders
    record,time,inserted,updated,deleted,rows,event
    54,2027-01-01T00:00:53.000Z,0,1,0,1,
    76,2027-01-01T00:01:15.000Z,0,0,0,1,rename
    79,2027-01-01T00:01:18.000Z,1,1,0,2,
    81,2027-01-01T00:01:20.000Z,1,0,0,3,
    104,2027-01-01T00:01:43.000Z,0,0,3,0,drop
    the log ends at record 131, and its last commit is at 2027-01-01T00:02:05.000Z
    $ ./restore-table restore demo/backup demo/log orders --before 79 2> summary.txt
    serial,table_id,note
    14,1,paid

Neither command needs the table to have been dropped. So if several tables have had the name since
the backup, dropped or not, both list them and ask for `--id`, whatever the moment.

MOMENT is a record's number, or an RFC 3339 time such as `2027-01-01T09:30:00+01:00`. A time stands
for the first commit after the backup, by any transaction, whose time is that or later. So if
commits share a time or the clock went back, use the number. A time is refused if there's no such
commit before the log ends or breaks. It's also refused if it picks the very first commit after the
backup, since the backup may be newer than it. If the table doesn't exist at the moment, the command
gives the numbers that would work.

## When the log has a break
A break is a record that's missing or damaged, one that contradicts the catalog, or an unusable
`.wal` file that isn't another database's. If it comes before the table's drop, the restore stops
and says what you can do.

    $ rm demo/log/0000000084.wal
    $ ./restore-table restore demo/backup demo/log orders
    restore-table: records 84 to 97 are missing from the log
    restore-table: the table's drop is later, at record 104, and its rows may have changed in between
    restore-table: get a good copy of that part of the log, or use a backup from between it and the drop
    restore-table: or for table 1 "orders_2026" (was "orders") as it was before the break, give just --id 1 --before 84

If the log has any break after a table's drop, a name alone doesn't restore it, since another table
of that name may have been dropped from there on. The command names the break and lists the earlier
dropped tables of that name. With `--id`, it restores one and gives a warning.

`history` and `restore --before` need `--id` if the log has any break at all. They then work as far
as the first break, with a warning.

## Nulls
A null is an empty cell, and an empty text is always `""`. Some loaders turn both into an empty
text. A null in a table of one column is a blank line, and some CSV readers skip such a line. To
avoid both, give `restore` the word that your loader expects, as in `--null NULL` or `--null '\N'`.
After loading the rows, compare their count with the one that the command reports.

TEXT is printed as it's given, with no quotes, so it can't have a comma, a double quote, a carriage
return or a line feed. If it looks like an option, write it as in `--null=-NA-`. A text or an
integer that's spelled just like TEXT is quoted, so `NULL` is a null and `"NULL"` is a text. If your
loader ignores that difference, choose a TEXT that isn't in the data.

## What it doesn't notice
Each of these can give the wrong rows, with no warning.
- **A backup may mix pages of two backups,** as after an interrupted copy over an older file.
  Nothing in the format ties a page to its backup.
- **Overlapping segments may disagree.** Each record is read from one of them, and the copies aren't
  compared.
- **A commit may be stamped far ahead.** It captures later `--before` times, since a time stands for
  the first commit that's at it or later. Use a record's number instead.

## How it works
A first pass over the log follows the catalog (src/survey.stet), and the table and the moment are
chosen from what it learned (src/choice.stet). A second pass loads that table's pages from the
backup, and replays their records in a scratch area in memory (src/replay.stet). Pages enter and
leave it as the table gains and frees them. A history is the same replay with a count at each commit
(src/history.stet).

The whole table has to fit in memory, and so does a history. A table of 200,000 rows comes out of
1 GB of cached log in about 2 seconds, using 25 MB. A history of a million lines takes about a
second, and 55 MB besides the table.

## What's proved
The proofs say what holds if a command succeeds, and not that it will. They start from the command
line, the records, the pages and each row's values as they've been read. Reading those is only
tested, and that includes TABLE, MOMENT, TEXT and which of a row's values are null.

- **The rows are a full restore's.** The output is a header, and then one line for each row that a
  full restore gives the table, once each and in the order of pages and slots. src/full.stet defines
  that restore: redo everything, then undo what's unfinished, even if the backup already had it.
- **Every null is written as the TEXT of `--null`, and no other value is.** The option changes no
  other cell, except to quote a value that would be the same as TEXT.
- **A reused page brings nothing with it.** What was logged on a page before its last allocation has
  no effect on its rows, and a change to a page that the table doesn't own is skipped.
- **Only the table's pages are read.** The replay starts from exactly those that the backup lists as
  the table's, if the file doesn't change meanwhile. Each has to have the right number, owner and
  checksum.
- **No gap is crossed.** Each record from the backup to just before the moment is taken once and in
  order. If transactions were open in the backup, that starts from the oldest one's first record.
  Each has to have the right number and checksum.
- **Tables are created, renamed and dropped only by commits.** A commit carries out its own
  transaction's creates, renames and drops, and no others. If one of them creates a table whose id
  is taken, none is carried out. A renamed table keeps its id, its columns and its old names. That's
  proved for one commit at a time. Over the whole log, it's proved that each create and drop that's
  found was committed at that record. Finding them all, and each table's names, is only tested.
- **A rename or a drop of a table that's gone does nothing.** A dropped table keeps its names and
  the moment of its drop, and the commit's other changes are carried out.
- **The right table is chosen** from those that were found. It fits the name or the id that was
  given, or both, and is the only dropped table that does. With `--before` or for a history, it's
  the only one that fits at all, dropped or not, and with `--before` it exists at that moment.
- **`--before` never picks another moment.** A number stands for itself. A time stands for the first
  commit after the backup whose time is that or later, and gives no rows if that's the very first
  commit or there's none.
- **A history counts exact differences.** Between a table's create and its drop, each commit that
  changes a full restore's rows gets a line. The line has the commit's number and time, how many
  rows it inserted, updated and deleted, and how many there were after it. That's proved for one
  record at a time. The rest is only tested: putting the lines together, the create's and the drop's
  lines, `event`, and leaving out commits that did nothing to the table.
- **A name alone gives no rows and no history after a break.** The log has to have been read to its
  end, with no file ignored that may hold more of it. Finding that end, and telling which files may
  hold more, are only tested.
- **Every answer ends by saying where the log ends or breaks.** It's the last message of `restore`,
  `history` and `list`. It's made from a first pass whose break is at the first record that wasn't
  followed, and whose last commit is the last after the backup in the log's order. Putting those
  into words is only tested.
- **A restore or a history writes no file,** and prints no CSV until its replay has succeeded. A
  damaged record can't make it ask for more than 17 MB of the log at once.

## What's only tested
- Sound files are never refused, and a lost or damaged part stops just the restores that need it. A
  failing disk gives the right rows or none.
- Any dropped table that `list` shows can be restored by its id alone.
- Numbers, texts and a history's lines are rightly spelled and quoted as CSV. Without `--null`, a
  row's line is compared with the CSV library's.
- A refusal for a break names the right drop, and the right damaged record is blamed.
- Another database's segments are never read, and a file that's replaced during a restore is
  noticed. Samples with other steps or another seed are other databases.
- A long history of renames and drops doesn't make a restore slow, and a history of a million lines
  takes seconds.
- A restore's counts, the messages with their ranges and hints, and the exit codes are right.

The tests use random histories from two servers. One is test/model.stet, which shares no code with
the program and knows each table's rows after each commit without reading a log. Its tables have
random columns and shared names, its clock jumps both ways, its backups and drops can fall partway
through a rollback, and its renames and drops can commit after their table is gone. The other is the
sample's, which also writes a log of 100 MB. Both are compared with test/full_restore.stet. The
tests in test/commands/ run whole commands on a simulated machine, with a file for each subject.

To check it all, run `stet prove --thorough` and then `stet test --thorough --scripts`.

## What's checked on each run
After the backup, each change to the table has to find the row that it expects, and the table's
records have to keep the rules on locks and ownership. Every restored row has to suit the table's
columns. A change from before the backup isn't compared with the backup's page.
