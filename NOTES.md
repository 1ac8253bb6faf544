# Notes

## Rules that must always hold
1. I get exactly the rows that a full restore to the same moment would give. With `--before`, that's
   the moment that I asked for, or else I get an explanation and no rows, and never another moment.
2. Only my table's pages are read from the backup and replayed. I never get another table's data,
   even from a page that my table once had.
3. I never get work that wasn't committed, and never lose work that was.
4. My table is found under any name that it has had since the backup, and is never mixed up with
   another table that had that name. So a name alone gives no rows and no history when the log is
   known to have a break, and with `--before` it gives rows only if just one known table has had it.
5. If part of the log or the backup that my table needs is missing or damaged, I get an explanation
   and no rows. If those parts are sound, I can restore any dropped table by its id alone.
6. A late rename or drop of a table that's gone never stops a restore or changes its rows.
7. Neither a restore nor a history changes a file.
8. Each line of a history counts exactly the difference between the table just before and just
   after that commit. Between lines, its rows don't change.
9. With `--null`, every null in the printed rows is written as TEXT, and no other value is.
10. Whenever I get an answer, I'm told where the log ends or breaks.

## Other rules that a user would notice

### Tables and their names
- Names are compared byte for byte, so case matters, and a TABLE that isn't UTF-8 fits no table.
- A name that a table got only past a break doesn't fit it, even with `--id`. The id alone works,
  and the refusal says so.
- A dropped table is shown under the name in its drop's record. If a rename committed while the drop
  waited, that name is one of its former ones.
- A table that one transaction both created and dropped never existed, so it has no rows to restore
  and no history.

### Moments and times
- Without `--before`, the moment that's restored is just before the drop *commits*. Work that others
  commit while the drop waits is kept, and all that the dropping transaction did is removed, so
  `BEGIN; DELETE …; DROP …; COMMIT` gives the deleted rows back.
- `--before` takes a number from one past the backup's record to one past the log's last, at which
  the table's create has committed and its drop hasn't. Any other run of digits, even 0 or one too
  long for a record's number, exits with 1 and not 2.
- A time needs its seconds, and `Z` or an offset such as `+01:00`. A space may stand for the `T`.
  Every digit of a fraction counts, and a leap second stands for the start of the next day.
- A commit's time outside the years 0 to 9999 is shown as the nearest one inside them.

### What a restore prints
- A freed page's locks end with it, and the changes that held them are never undone.
- Cells aren't altered to make them safe for a spreadsheet.
- The TEXT of `--null` needn't be UTF-8, and an empty one is the same as none. A wrong one is
  refused before any file is read. A column's name is written the same whatever TEXT is.
- The record counts cover the needed log, apart from the drop's commit. A skipped record is still
  read and checksummed. Unfinished transactions are counted only if they changed this table.
- Without `--before`, a restore mentions `history` if it gives 0 rows or the table still exists.

### Histories
- Rows are compared slot by slot, as bytes, so a row that moves is a delete and an insert. They
  aren't checked against the table's columns.
- A rename to the table's own name, or one that its transaction takes back, is still a `rename`.
- A table has no rows until its create commits, so that line is the first and counts all of its rows
  as inserted. The drop's line is the last, and counts those committed before it as deleted.

### Breaks and damage
- The needed log runs from the first record of the oldest transaction that was open in the backup,
  whichever tables it touched, to the commit of the drop, or to just before the record of
  `--before`. If it's broken before the backup, even `--id` gives no rows and no history.
- A segment is read from its start, and never past a damaged record, so damage earlier in a needed
  segment stops the restore too.
- A damaged record doesn't matter, and isn't reported, if other segments have readable copies of it
  and of the rest of its segment. If they run out sooner, the damaged record is named, and the break
  is at the first needed record that has no readable copy.
- A `.wal` file that can't be opened, has a damaged header or is another database's is ignored with
  a warning, and fills no gap. So is a link that leads out of the log's folder. If such a file is a
  break, that break comes after the last record, since the file may be the end of the log.
- If the backup is overwritten during a restore, or a segment is replaced by another database's,
  that counts as damage, unless it had been read already.
- Damage to the backup's other pages isn't noticed, and doesn't matter.
- When a break stops the restore of a dropped table, the refusal gives the `--id` and `--before` of
  the latest moment before the break, for each table that may be meant and still exists there.
- It also mentions a drop of the table that may commit past the break, and after the backup. It
  gives the record of the table's first drop that's seen to commit, as `list` would. If there's
  none, it gives the first drop's own record, even one from before the break.
- A create, a rename or a drop whose commit may be lost counts for that, unless it's seen to be
  aborted or had ended by the backup. One that's seen to commit after its table's drop doesn't, and
  nor does the drop of a table that's seen to have gone before the backup, or never to have existed.

### Samples
- `sample` refuses a folder that exists, including one that an interrupted `sample` left behind.
