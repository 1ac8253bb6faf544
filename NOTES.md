# Notes

## Open questions
- **When is "just before the drop"?** Here it's just before the drop *commits*. Work that others
  commit while the drop waits is kept, and all that the dropping transaction did is removed, so
  `BEGIN; DELETE …; DROP …; COMMIT` gives the deleted rows back.
- **Which table is meant if several dropped tables have had the name?** The command doesn't guess.
  It lists them, and asks for an id.
- **What form should the rows take?** CSV on standard output, with the counts on standard error.

## Rules that must always hold
1. I get exactly the rows that a full restore to the same moment would give.
2. I never get another table's data, even from a page that my table once had.
3. I never get work that wasn't committed, and never lose work that was.
4. My table is found under any name that it has had since the backup, and is never mixed up with
   another table that had that name.
5. If part of the log or the backup that my table needs is missing or damaged, I get an explanation
   and no rows.
6. Only my table's pages are read from the backup and replayed.
7. A restore changes no file.
