// The log, as a folder of segments that are read in order.
import crc
import io
import ./ids { DatabaseId, Lsn }
import ./record { Contradiction, Record, RecordDamage }

const magic = "RJTLOG01"
const header_size = 36
pub const extension = ".wal"

data Segment { file: Text, database: DatabaseId, first: Lsn, last: Lsn }

// A file whose header can't be used. Unless it's another database's, it may hold any of our
// records.
pub data IgnoredFile { file: Text, reason: Text, may_be_ours: Bool = true }

// The first record that can't be used, and why. A segment is read from its start, so the cause may
// lie in an earlier record, which wasn't needed or had a good copy.
pub data Break { lsn: Lsn, cause: Cause, earlier_fault: Lsn? = none }

pub type Cause =
  | missing(through: Lsn)
  | damaged(file: Text, damage: RecordDamage)
  | unreadable(io.Error)
  | replaced(file: Text)
  | ignored(file: Text)  // No segment has the record, but the log may go on in this file.
  | contradictory(Contradiction)

pub type Archive {
  folder: Path,
  segments: List<Segment>,  // In the order of their first records.
  pub readonly ignored: List<IgnoredFile>,
}

pub fn segment_header(database: DatabaseId, first: Lsn, last: Lsn) -> List<u8> {
  var header = copy magic.bytes
  for number in [u64(database), u64(first), u64(last)] { header.put_le64(number) }
  header.put_le32(crc.crc32c(0, header))
  header
}

fn database_in(header: [u8]) -> DatabaseId { DatabaseId(header.load_le64(magic.size)) }

fn read_header(folder: Path, file: Str, database: DatabaseId) -> Segment fails IgnoredFile {
  header = (io.open("{folder}/{file}").read_exact(0, header_size) else []) catch e {
    fail IgnoredFile { file, reason: "{e.reason}" }
  }

  if not header.starts_with(magic) { fail IgnoredFile { file, reason: "it isn't a log segment" } }

  damaged = IgnoredFile { file, reason: "its header is damaged" }
  if header.load_le32(32) != crc.crc32c(0, header[..32]) { fail damaged }
  first = Lsn.of(header.load_le64(16)) else fail damaged
  last = Lsn.of(header.load_le64(24)) else fail damaged
  if not 1 <= first <= last { fail damaged }
  if database_in(header) != database {
    fail IgnoredFile { file, reason: "it belongs to another database", may_be_ours: false }
  }

  Segment { file, database, first, last }
}

pub fn Archive.open(folder: Path, database: DatabaseId) -> Archive {
  var segments = List<Segment>(), ignored = List<IgnoredFile>()
  for file in io.list_names(folder) {
    if not file.ends_with(extension) { continue }
    segments.push(read_header(folder, file, database)) catch e { ignored.push(e) }
  }

  segments.sort_by(segment => segment.first)
  Archive { folder, segments, ignored }
}

pub fn Archive.last_lsn(self) -> Lsn { @segments.max_by(segment => segment.last)?.last else 0 }

// Returns a break if the log may go on after `last`, in a file that can't be used.
pub fn Archive.break_after(self, last: Lsn) -> Break? {
  suspect = try @ignored.first_where(each => each.may_be_ours)
  Break { lsn: try Lsn.of(last + 1), cause: :ignored(suspect.file) }
}

// Returns where reading can begin again after a break at `lsn`.
pub fn Archive.next_segment_after(self, lsn: Lsn) -> Lsn? {
  @segments.first_where(segment => segment.first > lsn)?.first
}

pub spec fn Archive.covers(self, lsn: Int) -> Bool {
  any segment in @segments { segment.first <= lsn <= segment.last }
}

// Visits the records from `first` to `last`. If a segment is damaged, one that overlaps it takes
// over from there.
pub fn Archive.each_record(self, first: Lsn, last: Lsn, visit: fn(Lsn, Record) fails Break)
    fails Break {
  var next: Int = first, broken = List<(Lsn, Break)>()
  for segment in @segments {
    if next > last or segment.first > next { break }
    if segment.last < next { continue }
    if @read_segment(segment, edit next, min(segment.last, last), visit) is some(log_break) {
      broken.push((segment.last, log_break))
    }
  }

  if next > last { return }

  // Of the damaged segments that have the record, blame the one that came nearest to it.
  broken.retain(((end, _)) => end >= next)
  if broken.max_by(((_, log_break)) => log_break.lsn) is some((_, log_break)) {
    earlier_fault = if log_break.lsn < next { log_break.lsn } else { none }
    fail Break { lsn: next, cause: log_break.cause, earlier_fault }
  }

  through = @next_segment_after(next).map(start => min(start - 1, last)) else last
  fail Break { lsn: next, cause: :missing(through) }
}

// Visits the records from `next` to `last`, and leaves `next` after the last one that it visited.
// Returns any fault in the segment that stopped it.
fn Archive.read_segment(
  self,
  segment: Segment,
  edit next: Int,
  last: Lsn,
  visit: fn(Lsn, Record) fails Break,
) -> Break? fails Break {
  require segment.first <= next <= last

  var reader = SegmentReader.open(@folder, segment, next) catch log_break { return log_break }
  for lsn in next..last + 1 {
    reader.move_to(lsn) catch log_break { return log_break }
    decoded = reader.current(lsn) catch log_break { return log_break }
    visit(lsn, decoded)
    next += 1
  }

  none
}

// The current record stays in the buffer, since its rows are borrowed from there.
type SegmentReader { file: Text, input: io.Reader, current_size: Size = 0 }

// Records before `first` have to be read too, since only their sizes say where it starts.
fn SegmentReader.open(folder: Path, segment: Segment, first: Lsn) -> SegmentReader fails Break {
  input = reopen(folder, segment) catch e { fail Break { lsn: first, cause: :unreadable(e) } }
  var reader = SegmentReader {
    file: segment.file,
    input: input else fail Break { lsn: first, cause: :replaced(segment.file) },
  }

  for lsn in segment.first..first {
    reader.move_to(lsn)
    _ = reader.current(lsn)
  }

  reader
}

// A record doesn't say whose it is, so this returns none if the file is no longer the database's.
fn reopen(folder: Path, segment: Segment) -> io.Reader? {
  file = io.open("{folder}/{segment.file}")
  header = try file.read_exact(0, header_size)
  if not header.starts_with(magic) or database_in(header) != segment.database { return none }
  file.into_reader(header_size)
}

// Moves on to the next record, which ought to have this number.
fn SegmentReader.move_to(edit self, lsn: Lsn) fails Break {
  @input.skip(@current_size)
  @current_size = buffer_record(edit @input) catch e {
    match e {
      RecordDamage(damage) => fail Break { lsn, cause: :damaged(@file, damage) }
      io.Error(error) => fail Break { lsn, cause: :unreadable(error) }
    }
  }
}

fn SegmentReader.current(self, lsn: Lsn) -> Record fails Break {
  claim if succeeds {
    last record.decode(_, lsn) returned decoded and decoded == result
  }

  record.decode(@input.buffered()[..@current_size], lsn) catch damage {
    fail Break { lsn, cause: :damaged(@file, damage) }
  }
}

// Brings the next record into the reader's buffer, and returns its size.
pub fn buffer_record(edit reader: io.Reader) -> Size {
  // Whatever the log says, no more of it is asked for at once than the largest record can need.
  claim before io.Reader.fill(_, wanted) { wanted <= 17_000_000 }

  _ = reader.fill(record.frame_size)
  size = record.declared_size(reader.buffered()) else fail RecordDamage.cut_short
  if size > record.max_size { fail RecordDamage.too_large }
  if reader.fill(size) < size { fail RecordDamage.cut_short }
  size
}
