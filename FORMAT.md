# The backup and log format
The format is invented for this program. Numbers are little-endian, and checksums are CRC-32C.
A table keeps its id when it's renamed, and the ids of tables and transactions are never reused.

## Pages
All of a database's pages have one size, from 64 to 32,768 bytes. A page belongs to one table at a
time, or is free. A free page may still hold the rows of its last owner.

| Field | Type | |
|-|-|-|
| checksum | u32 | of the rest of the page |
| page number | u32 | |
| owner | u32 | a table's id |
| slot count | u16 | |
| slots | u16, u16 each | a row's offset in the page, and its size. An empty slot has size 0 |
| rows | | anywhere in the rest of the page |

A row keeps its slot for as long as it's on the page. The slot count never shrinks, and the header,
the slots and the rows have to fit in the page together.

## Rows
A row starts with one bit for each column, lowest bit first and padded to a whole byte. A set bit
means null. The other columns' values follow in order: an integer is an i64, and a text is a u16
size and that many bytes of UTF-8.

A *name* is a u8 size and that many bytes of UTF-8. A table's *columns* are a u16 count, which is at
least 1, and then each column's name and a u8 for its type: 0 for integer and 1 for text.
