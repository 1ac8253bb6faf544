// The log, as a folder of segments that are read in order.
import crc
import io
import ./ids { DatabaseId, Lsn }
import ./record { Contradiction, Record, RecordDamage }

const magic = "RJTLOG01"
const header_size = 36
pub const extension = ".wal"

data Segment { file: Text, first: Lsn, last: Lsn }

// A file whose header can't be used. That only matters if it leaves a gap that a restore runs into.
pub data IgnoredFile { file: Text, reason: Text }

// The first record that can't be used, and why.
pub data Break { lsn: Lsn, cause: Cause }

pub type Cause =
  | missing(through: Lsn)
  | damaged(file: Text, damage: RecordDamage)
  | unreadable(io.Error)
  | contradictory(Contradiction)

pub type Archive {
  folder: Path,
  segments: List<Segment>,  // In the order of their first records.
  pub readonly ignored: List<IgnoredFile>,
}

pub fn segment_header(database: DatabaseId, first: Lsn, last: Lsn) -> List<u8> {
  var header = copy magic.bytes
  for number in [u64(database), u64(first), u64(last)] { header.put_le64(number) }
  header.put_le32(crc.crc32c(0, header))
  header
}

fn read_header(folder: Path, file: Str, database: DatabaseId) -> Segment fails IgnoredFile {
  header = (io.open("{folder}/{file}").read_exact(0, header_size) else []) catch e {
    fail IgnoredFile { file, reason: "{e.reason}" }
  }

  if not header.starts_with(magic) { fail IgnoredFile { file, reason: "it isn't a log segment" } }

  damaged = IgnoredFile { file, reason: "its header is damaged" }
  if header.load_le32(32) != crc.crc32c(0, header[..32]) { fail damaged }
  first = Lsn.of(header.load_le64(16)) else fail damaged
  last = Lsn.of(header.load_le64(24)) else fail damaged
  if not 1 <= first <= last { fail damaged }
  if DatabaseId(header.load_le64(8)) != database {
    fail IgnoredFile { file, reason: "it belongs to another database" }
  }

  Segment { file, first, last }
}

pub fn Archive.open(folder: Path, database: DatabaseId) -> Archive {
  var segments = List<Segment>(), ignored = List<IgnoredFile>()
  for file in io.list_names(folder) {
    if not file.ends_with(extension) { continue }
    segments.push(read_header(folder, file, database)) catch e { ignored.push(e) }
  }

  segments.sort_by(segment => segment.first)
  Archive { folder, segments, ignored }
}

pub fn Archive.last_lsn(self) -> Lsn { @segments.max_by(segment => segment.last)?.last else 0 }

// Returns where reading can begin again after a break at `lsn`.
pub fn Archive.next_segment_after(self, lsn: Lsn) -> Lsn? {
  @segments.first_where(segment => segment.first > lsn)?.first
}

pub spec fn Archive.covers(self, lsn: Int) -> Bool {
  any segment in @segments { segment.first <= lsn <= segment.last }
}

// Visits the records from `first` to `last`. If a segment is damaged, one that overlaps it takes
// over from there. `visit` gets an Int, since its invariants couldn't name an Lsn.
pub fn Archive.each_record(self, first: Lsn, last: Lsn, visit: fn(Int, Record) fails Break)
    fails Break {
  // It never gets past a record that no segment has.
  claim if succeeds {
    every lsn in first..last + 1 { @covers(lsn) }
  }

  var next: Int = first, broken = List<(Lsn, Break)>()
  for segment in @segments {
    if next > last or segment.first > next { break }
    if segment.last < next { continue }
    if @read_segment(segment, edit next, min(segment.last, last), visit) is some(found) {
      broken.push((segment.last, found))
    }
  }

  if next > last { return }
  if broken.last_where(((end, _)) => end >= next) is some((_, found)) { fail found }
  through = @next_segment_after(next).map(start => min(start - 1, last)) else last
  fail Break { lsn: next, cause: :missing(through) }
}

// Visits the records from `next` to `last`, and leaves `next` after the last one that it visited.
// Returns any fault in the segment that stopped it. Records before `next` have to be read too,
// since only their sizes say where it starts.
fn Archive.read_segment(
  self,
  segment: Segment,
  edit next: Int,
  last: Lsn,
  visit: fn(Int, Record) fails Break,
) -> Break? fails Break {
  require segment.first <= next <= last

  var reader = io.open("{@folder}/{segment.file}").into_reader(header_size) catch e {
    return Break { lsn: next, cause: :unreadable(e) }
  }

  for lsn in segment.first..last + 1 {
    size = buffer_record(edit reader) catch e {
      return match e {
        RecordDamage(damage) => Break { lsn, cause: :damaged(segment.file, damage) }
        io.Error(error) => Break { lsn, cause: :unreadable(error) }
      }
    }

    decoded = record.decode(reader.buffered()[..size], lsn) catch damage {
      return Break { lsn, cause: :damaged(segment.file, damage) }
    }

    if lsn == next {
      visit(next, decoded)
      next += 1
    }

    reader.skip(size)
  }

  none
}

// Brings the next record into the reader's buffer, and returns its size. The buffer grows only as
// bytes arrive, so a damaged size costs no more memory than the file has bytes.
fn buffer_record(edit reader: io.Reader) -> Size {
  _ = reader.fill(record.frame_size)
  size = record.declared_size(reader.buffered()) else fail RecordDamage.cut_short
  if reader.fill(size) < size { fail RecordDamage.cut_short }
  size
}
