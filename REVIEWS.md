# Reviews

## 2027-01-08, at 478714d (`--null`)
One small bug, which needs a very rare table name. None was found in the replay or in `--null`.

### Bug: a table isn't found by a name that has a character from U+10FE80 to U+10FEFF
- **Input.** The backup has table 1, named `t` and then U+10FE80 (bytes `74 f4 8f ba 80`), with one
  integer column `n` and the row 1. The log drops it and commits. In bash, run
  `restore-table restore backup log $'t\xf4\x8f\xba\x80'`.
- **Right answer.** The lines `n` and `1`, and exit 0. The name is valid UTF-8, as FORMAT.md asks,
  and rule 4 in NOTES.md says that a table is found under any name that it has had.
- **What it did.** It exited with 1 and "there's no such table", and so did `history`, though `list`
  shows the table and `--id 1` restores it. With a second dropped table, named `t` and then U+10FEF4
  U+10FE8F U+10FEBA U+10FE80, the same command printed *that* table's rows and exited with 0.

These 128 characters are for private use. Every other character but NUL was tried, and works.

### For the owner to decide
Each of these was seen. They're documented or could fairly be meant, but could hurt a user.
1. **A log that ends too soon gives no warning.** Two tables named `t` were dropped. With the newest
   segment named `1.wal.partial`, or appended to the one before it, `restore … t` gives the older
   table and exits with 0. With an empty log folder and no transaction open in the backup, `history`
   prints only its header and exits with 0. Should a command that succeeds say where the log ended?
2. **One commit with a wrong clock captures the times after it.** If any commit is stamped three
   years ahead, `--before` with a later time in those years stops at that commit, and leaves out
   work that was committed before the time asked for. The summary gives the record's number and not
   its time. Should it give the time too?
3. **`--null '\.'` is accepted.** In a table of one column, a null's line is then `\.`, which ends a
   Postgres COPY. Should that TEXT be refused?
4. **`--null 0` writes a null as `0` and a zero as `"0"`,** which a loader that ignores quotes can't
   tell apart. README.md warns of it, but the command doesn't say when it has happened. This belongs
   with the open question in NOTES.md.
5. **Damage to a record that isn't needed can stop a restore,** if it's earlier in a needed segment.
   One flipped bit in record 1 refused a restore that needed only records 3 and 4.
6. **Segments that are links to another folder are ignored.** The warning says "access is denied",
   after a line that tells support staff to edit package.stet or use `Path.any_links`.
7. **A change from before the backup is trusted.** An open transaction's record said that a row went
   from 77 to 88, while the backup's page held 1. The restore gave 77, with no warning. It takes a
   log that has good checksums and disagrees with its backup.

### What was tried, on the built program
- About 25,000 random histories from a separate model, written from FORMAT.md and NOTES.md, with
  500,000 restores and histories. They had reused pages, backups during rollbacks, late renames and
  drops, shared names, clocks that tie or go back, gaps, and overlapping, damaged and foreign
  segments. Each was asked for by name, id, record or time, with eight TEXTs. All agreed.
- A cut and a flipped bit at every byte of a small sample's files. Each gave the right answer, a
  refusal, or the start of the history with a warning.
- Files that were overwritten, renamed over or cut during a restore, 60 times: the right rows or
  none. Also links, pipes and folders named `.wal`, a piped backup, and a full or closed output.
- TEXTs that look like options or paths, aren't UTF-8 or have 100,000 bytes. Leap seconds, long
  fractions, the years 0 and 9999, and record numbers near 2^62.
- 65,535 columns, full pages of 32 KB, and 300,000 pages, open transactions or tables of one name
  each took under a second. 100,000 segments took 1.5 s, or 5 s with every other one missing.
  The slowest case was a backup with 50,000 open transactions, each with a change on a page that
  the table had since taken over: 20 s, against 0.1 s for 5,000. No real server is likely to have
  that, so it isn't counted as a bug.

## 2027-01-08, at 6c84833 (where the review above didn't look)
Two small bugs, one in practice data and one in a refusal's words. No wrong rows came from a sound
backup with its own log. The bug above is still there.

### Bug: one sample's log passes for another's, and gives another table's row
- **Input.** `sample --out a --steps 4`, `sample --out b --steps 10`, and then
  `restore a/backup b/log orders`.
- **Right answer.** Exit 1 and no rows, with the warning that the segments belong to another
  database, as happens when `b` has `--seed 2`. The two samples give one number to different
  records, which FORMAT.md says one database never does, and rule 2 forbids another table's data.
- **What it did.** It exited with 0 and no warning, and printed four rows. One was `16,5,paid`, which
  is table 5's. Each sample's own `orders` has two rows. Of the 3,540 mixed pairs of samples with 1
  to 60 steps, 399 exited with 0, and 87 of those gave rows that matched neither sample's.

### Bug: a refusal for a break leaves out the table's drop, or names the wrong one
The backup is at record 0 and has table 1, `t`. Run `restore backup log t`. It rightly exits with 1.
- **Input.** Record 1 is A's drop of `t`, and record 2 is missing. Record 3 is B's drop of `t`, 4 is
  A's commit, and 5 is B's.
- **Right answer.** A's drop, which commits at record 4. NOTES.md says that a refusal mentions a drop
  that can be seen past the break, but not one that's seen to commit after its table's drop.
- **What it did.** It said "the table's drop is later, at record 3", which is B's, and does nothing.
  With no B, and A's commit at record 3, it mentioned no drop. Nor did it when a commit contradicted
  the catalog and a drop followed in the same sound segment, though it does for the next segment.

### For the owner to decide
Each of these was seen. The numbers go on from the list above.

8. **A backup that's part new and part old gives wrong rows, with no warning.** An interrupted copy
   over last night's file can leave one. A commit had changed the rows 1 and 2 to 10 and 20. With
   the last page left from the older backup, the restore gave 10 and 2, and exited with 0. Nothing
   in the format ties a page to its backup. Should it, or should README.md warn of this?
9. **Overlapping segments that disagree aren't noticed.** With two that start at the same record,
   the rows were 10 and 20, or 77 and 2 after one file was renamed, with no warning. FORMAT.md rules
   such a log out, but a server that was rewound and kept its id would write one.
10. **`--before` can pick a table that got the name only later.** `orders` was dropped, and a minute
    later `staging` was renamed to `orders`. A time a second after the drop gave the rows of
    `staging`, and exit 0. The summary has `(was "staging")`, but nothing says that another `orders`
    had just been dropped. Without `--before`, there's a note about the other table.
11. **A refusal can point to a drop from before the backup.** With a gap in the needed log before
    the backup, it said "the table's drop is later, at record 3" and advised an older backup. That
    was an earlier table of the same name. The backup's own had never been dropped.
12. **A change that doesn't find its row gives no way forward.** `restore` prints one line, without
    the `--before` that would work. `history --id` prints none of the earlier commits, though it
    does for a gap, and `list` shows nothing wrong.
13. **A customer's text reaches the terminal as it is.** If the CSV isn't redirected, a row's escape
    codes can clear the screen or set its title. Names in messages and in `list` are made safe.

### What was tried, on the built program
- About 7,000 random histories from a new model, for `list`, each count in the summary, and the
  hints. About 110,000 hints were followed, some after a lost or cut segment, and each gave the
  right rows. The counts agreed, except that an open transaction's change from before the backup
  counts as replayed even if the page was then another table's.
- 300 tables of awkward texts, column names and extreme integers, read back by Python's CSV reader
  and SQLite's import. All came back the same. Postgres wasn't tried.
- Times from `history` given back to `--before`, down to the microsecond. Malformed moments, repeated
  options, and tables named like options or paths, which work after `--`.
- Linked backups and log folders, `..` after a link, and odd or non-UTF-8 names for files and folders.
  Signals while printing, a slow non-blocking pipe, a limit on the output's size, and few descriptors.
- A delete or a rollback of 3 million rows, a million commits beside one long transaction, ids that
  share their low bits, 100,000 swaps of one name, and a sparse backup of 100 million pages. Each
  took under 1.5 s. A 41 MB segment cut in half, beside 500 small ones with gaps, took 3 s.
