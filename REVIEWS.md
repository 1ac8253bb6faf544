# Reviews

## 2027-01-08, at 478714d (`--null`)
One small bug, which needs a very rare table name. None was found in the replay or in `--null`.

### Bug: a table isn't found by a name that has a character from U+10FE80 to U+10FEFF
- **Input.** The backup has table 1, named `t` and then U+10FE80 (bytes `74 f4 8f ba 80`), with one
  integer column `n` and the row 1. The log drops it and commits. In bash, run
  `restore-table restore backup log $'t\xf4\x8f\xba\x80'`.
- **Right answer.** The lines `n` and `1`, and exit 0. The name is valid UTF-8, as FORMAT.md asks,
  and rule 4 in NOTES.md says that a table is found under any name that it has had.
- **What it did.** It exited with 1 and "there's no such table", and so did `history`, though `list`
  shows the table and `--id 1` restores it. With a second dropped table, named `t` and then U+10FEF4
  U+10FE8F U+10FEBA U+10FE80, the same command printed *that* table's rows and exited with 0.

These 128 characters are for private use. Every other character but NUL was tried, and works.

### For the owner to decide
Each of these was seen. They're documented or could fairly be meant, but could hurt a user.
1. **A log that ends too soon gives no warning.** Two tables named `t` were dropped. With the newest
   segment named `1.wal.partial`, or appended to the one before it, `restore … t` gives the older
   table and exits with 0. With an empty log folder and no transaction open in the backup, `history`
   prints only its header and exits with 0. Should a command that succeeds say where the log ended?
2. **One commit with a wrong clock captures the times after it.** If any commit is stamped three
   years ahead, `--before` with a later time in those years stops at that commit, and leaves out
   work that was committed before the time asked for. The summary gives the record's number and not
   its time. Should it give the time too?
3. **`--null '\.'` is accepted.** In a table of one column, a null's line is then `\.`, which ends a
   Postgres COPY. Should that TEXT be refused?
4. **`--null 0` writes a null as `0` and a zero as `"0"`,** which a loader that ignores quotes can't
   tell apart. README.md warns of it, but the command doesn't say when it has happened. This belongs
   with the open question in NOTES.md.
5. **Damage to a record that isn't needed can stop a restore,** if it's earlier in a needed segment.
   One flipped bit in record 1 refused a restore that needed only records 3 and 4.
6. **Segments that are links to another folder are ignored.** The warning says "access is denied",
   after a line that tells support staff to edit package.stet or use `Path.any_links`.
7. **A change from before the backup is trusted.** An open transaction's record said that a row went
   from 77 to 88, while the backup's page held 1. The restore gave 77, with no warning. It takes a
   log that has good checksums and disagrees with its backup.

### What was tried, on the built program
- About 25,000 random histories from a separate model, written from FORMAT.md and NOTES.md, with
  500,000 restores and histories. They had reused pages, backups during rollbacks, late renames and
  drops, shared names, clocks that tie or go back, gaps, and overlapping, damaged and foreign
  segments. Each was asked for by name, id, record or time, with eight TEXTs. All agreed.
- A cut and a flipped bit at every byte of a small sample's files. Each gave the right answer, a
  refusal, or the start of the history with a warning.
- Files that were overwritten, renamed over or cut during a restore, 60 times: the right rows or
  none. Also links, pipes and folders named `.wal`, a piped backup, and a full or closed output.
- TEXTs that look like options or paths, aren't UTF-8 or have 100,000 bytes. Leap seconds, long
  fractions, the years 0 and 9999, and record numbers near 2^62.
- 65,535 columns, full pages of 32 KB, and 300,000 pages, open transactions or tables of one name
  each took under a second. 100,000 segments took 1.5 s, or 5 s with every other one missing.
  The slowest case was a backup with 50,000 open transactions, each with a change on a page that
  the table had since taken over: 20 s, against 0.1 s for 5,000. No real server is likely to have
  that, so it isn't counted as a bug.
