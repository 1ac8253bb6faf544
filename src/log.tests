import system { FakeDisk }
import ./ids { TableId, TransactionId }
import ./row

with Fs, Disk, FileInfo, FileControl = FakeDisk.new()

type SmallLsn = Int where 1 <= it <= 12

const database = DatabaseId(1)
const record_size = 25

// Each record is an abort of the transaction that has the record's own number.
fn segment(first: Lsn, last: Lsn, of: DatabaseId = database) -> List<u8> {
  var bytes = segment_header(of, first, last)
  for lsn in first..=last {
    Record.abort(TransactionId(u64(lsn))).append_to(edit bytes, lsn)
  }

  bytes
}

fn archive_of(files: [List<u8>]) -> Archive {
  io.make_folders("log")
  io.save("log/README", "not a segment")
  for at, bytes in files { io.save("log/{at}.wal", bytes) }
  Archive.open("log", database)
}

fn numbers(archive: Archive, first: Lsn, last: Lsn) -> List<Int> {
  var seen = List<Int>()
  archive.each_record(first, last, (lsn, visited) => {
    if visited == Record.abort(TransactionId(u64(lsn))) { seen.push(lsn) }
  })

  seen
}

test "any segments give each wanted record once, or the first gap" (
  ends: List<(SmallLsn, SmallLsn)>,
  first: SmallLsn,
  last: SmallLsn,
) {
  archive = archive_of(ends.map(((a, b)) => segment(min(a, b), max(a, b))))
  wanted = List.filled_by(max(last - first + 1, 0), i => first + i)
  absent = wanted.filter(lsn => not ends.any(((a, b)) => min(a, b) <= lsn <= max(a, b)))
  if absent.first() is some(start) {
    var through = start
    while absent.has(through + 1) { through += 1 }
    _ = numbers(archive, first, last) catch e {
      expect e == Break { lsn: start, cause: :missing(through) }
      return
    }
  }

  expect absent.is_empty() and numbers(archive, first, last) == wanted
}

test "a segment that's cut short is noticed, even between two records" {
  kept = each(0..3 * record_size)
  archive = archive_of([copy segment(1, 3)[..header_size + kept]])
  whole_records = kept / record_size
  expect numbers(archive, 1, whole_records).size == whole_records
  expect numbers(archive, 1, whole_records + 1) fails Break {
    cause: :damaged("0.wal", :cut_short),
    ..,
  }
}

test "a record that's cut out of a segment is noticed" {
  var bytes = segment(1, 3)
  bytes.remove_range(header_size + record_size, header_size + 2 * record_size)
  expect numbers(archive_of([bytes]), 1, 2) fails Break {
    lsn: 2,
    cause: :damaged("0.wal", :out_of_order),
    earlier_fault: none,
  }
}

test "a file that can't be used is set aside, and fills no gap" {
  var damaged = segment(3, 4)
  damaged[20] ^= 1
  archive = archive_of([segment(1, 2), segment(3, 4, DatabaseId(2)), damaged, [], segment(5, 6)])
  expect archive.ignored.map(each => "{each.file}: {each.reason}") == [
    "1.wal: it belongs to another database",
    "2.wal: its header is damaged",
    "3.wal: it isn't a log segment",
  ]
  expect numbers(archive, 1, 6) fails Break { lsn: 3, cause: :missing(4), earlier_fault: none }
  expect archive.next_segment_after(3) == 5 and archive.last_lsn() == 6
}

test "a good copy makes up for a damaged segment, whichever is named first" {
  (good, cut) = (segment(1, 3), copy segment(1, 4)[..header_size + record_size])
  archive = archive_of(each([good, cut], [cut, good]))
  expect numbers(archive, 1, 3) == [1, 2, 3]
  expect numbers(archive, 1, 4) fails Break {
    lsn: 4,
    cause: :damaged(_, :cut_short),
    earlier_fault: some(2),
  }
}

test "damage that a copy made up for isn't blamed for a later gap" {
  archive = archive_of([copy segment(1, 2)[..header_size], segment(1, 2), segment(5, 6)])
  expect numbers(archive, 1, 6) fails Break { lsn: 3, cause: :missing(4), earlier_fault: none }
}

test "a segment that vanishes is a break" {
  archive = archive_of([segment(1, 2), segment(3, 4)])
  io.remove("log/1.wal")
  expect numbers(archive, 1, 4) fails Break { lsn: 3, cause: :unreadable(_), earlier_fault: none }
}

test "a header with impossible numbers is set aside, even under a good checksum" {
  var bytes = segment(2, 3)
  (at, number) = each((16, 0), (16, 4), (16, -1), (24, (1 << 62) + 1))
  bytes.store_le64(at, u64.wrap(number))
  bytes.store_le32(32, crc.crc32c(0, bytes[..32]))
  archive = archive_of([bytes])
  expect archive.ignored == [IgnoredFile { file: "0.wal", reason: "its header is damaged" }]
  expect archive.last_lsn() == 0
}

test "a damaged size doesn't bring the rest of the segment into memory" {
  var bytes = segment(1, 3)
  bytes[header_size + 7] ^= 0x40
  bytes.grow_by(1_000_000, 0)
  io.save("long.wal", bytes)
  var reader = io.open("long.wal").into_reader(header_size)
  expect buffer_record(edit reader) fails RecordDamage(:too_large)
  expect reader.buffered().size < 100_000
}

test "the largest record that the format allows is read" {
  name = "n".repeat(255)
  columns = List.filled(65_535, row.Column { name, kind: :text })
  largest = Record.catalog(TransactionId(1), TableId(1), :create(name, columns))
  var bytes = segment_header(database, 1, 1), was_read = false
  largest.append_to(edit bytes, 1)
  archive_of([bytes]).each_record(1, 1, (_, visited) => was_read = visited == largest)
  expect was_read and bytes.size == header_size + record.max_size
}

test "of two damaged copies, the one that was read further is blamed" {
  archive = archive_of([
    copy segment(1, 9)[..header_size + 6 * record_size],
    copy segment(2, 9)[..header_size],
  ])
  expect numbers(archive, 1, 9) fails Break {
    lsn: 7,
    cause: :damaged("0.wal", :cut_short),
    earlier_fault: none,
  }
}
