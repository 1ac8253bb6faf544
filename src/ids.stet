// The numbers that identify things in a backup and its log.

pub type DatabaseId = distinct u64
pub type TableId = distinct u32
pub type TransactionId = distinct u64
pub type PageNumber = distinct u32

// A log sequence number. Records are numbered from 1, with none left out, and 0 is the moment
// before the first.
pub type Lsn = Int where 0 <= it <= 1 << 62
