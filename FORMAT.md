# The backup and log format
The format is invented for this program. Numbers are little-endian, and checksums are CRC-32C.
A table keeps its id when it's renamed, and the ids of tables and transactions are never reused.
No table has the id 0.

## Pages
All of a database's pages have one size, from 64 to 32,768 bytes. A page belongs to one table at a
time, or is free. A free page may still hold the rows of its last owner.

| Field | Type | |
|-|-|-|
| checksum | u32 | of the rest of the page |
| page number | u32 | |
| owner | u32 | a table's id |
| slot count | u16 | |
| slots | u16, u16 each | a row's offset in the page, and its size. An empty slot has size 0 |
| rows | | anywhere in the rest of the page |

A row keeps its slot for as long as it's on the page. The slot count never shrinks, and the header,
the slots and the rows have to fit in the page together.

## Rows
A row starts with one bit for each column, lowest bit first and padded to a whole byte. A set bit
means null. The other columns' values follow in order: an integer is an i64, and a text is a u16
size and that many bytes of UTF-8.

A *name* is a u8 size and that many bytes of UTF-8. A table's *columns* are a u16 count, which is at
least 1, and then each column's name and a u8 for its type: 0 for integer and 1 for text.

## Log records
Records are numbered from 1, with none left out, up to 2^62. Each begins with a u32 checksum of the
rest of it, its whole size as a u32, its number as a u64, and its kind as a u8. Below, a transaction
is a u64, and a page and a table are each a u32.

| Kind | | Fields |
|-|-|-|
| 1 | change | transaction, page, u16 slot, the row before, the row after |
| 2 | commit | transaction, i64 microseconds since 1970 |
| 3 | abort | transaction |
| 4 | allocate | page, table |
| 5 | free | page, table |
| 6 | create | transaction, table, name, columns |
| 7 | rename | transaction, table, its new name |
| 8 | drop | transaction, table, its last name |

- A change doesn't name its table, which is whichever owns the page at that moment. Each of its rows
  is a u16 size and that many bytes. An insert has no bytes before, and a delete has none after.
- Transactions interleave, but a slot that one has changed is locked until it ends.
- A transaction rolls back by logging changes that put its rows back, and then an abort.
- A create, a rename or a drop takes effect when its transaction commits, in the order logged.
- Several open transactions may rename or drop one table. A rename or a drop of a table that isn't
  there when it commits does nothing, whether the table went before the backup or after. The table
  keeps the names and the moment of its first committed drop, and all else that the late transaction
  did counts as committed. That's no break in the log, and gets no warning.
- Pages are allocated and freed outside of transactions, and an allocation empties the page. Until
  its table's drop has committed, a page is freed only if it has no rows and no locked slots.
  Freeing a page ends its locks, so a rollback leaves out the changes that were on it.

## Log segments
The log is a folder of segments, whose names end in `.wal`. Their headers give their order, and their
names don't. A database never gives one number to two different records, so segments may overlap.

| Field | Type | |
|-|-|-|
| magic | 8 bytes | `RJTLOG01` |
| database | u64 | an id that the backup has too |
| first, last | u64, u64 | the numbers of its first and last records. It has at least one |
| checksum | u32 | of the fields above |
| records | | in order |

## The backup
A backup is a snapshot of every page, taken just after one record. Its pages include the work of
transactions that were still open, and its catalog has only what had been committed. It has four
parts, and each of the first three is followed by its u32 checksum.

| Part | Fields |
|-|-|
| header | `RJTBAK01`, u64 database, u64 number of that record, u32 page size, u32 page count, u32 size of the manifest |
| manifest | a u32 count of tables, and each one's id, name and columns. Then a u32 count of open transactions, and each one's id and the u64 number of its first record |
| owners | a table's id for each page, or 0 if it's free |
| pages | in order, from page 0 |
