// The numbers that identify things in a backup and its log.
import cursor { Cursor }
import ./row { Malformed }

pub type DatabaseId = distinct u64
pub type TableId = distinct u32 where u32(it) > 0  // In a backup, 0 marks a free page.
pub type TransactionId = distinct u64
pub type PageNumber = distinct u32

// A log sequence number. Records are numbered from 1, with none left out, and 0 is the moment
// before the first.
pub type Lsn = Int where 0 <= it <= 1 << 62

pub fn read_table_id(edit input: Cursor) -> TableId {
  number = input.le32()
  if number == 0 { fail Malformed {} }
  TableId(number)
}

pub fn read_lsn(edit input: Cursor) -> Lsn { Lsn.of(input.le64()) else fail Malformed {} }
