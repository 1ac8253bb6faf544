import system { FakeDisk }
import /test/writer

with Fs, Disk, FileInfo, FileControl = FakeDisk.new()

const ours = TableId(1)
const theirs = TableId(2)

fn snapshot(page_count: u32) -> Snapshot {
  Snapshot {
    database: DatabaseId(5),
    lsn: 40,
    page_size: 64,
    page_count,
    tables: [TableEntry { id: ours, name: "t", columns: [row.Column { name: "c", kind: :text }] }],
    open_transactions: Map.of_pairs([(TransactionId(8), Lsn(33)), (TransactionId(7), Lsn(21))]),
  }
}

// Page 0 is another table's, and page 1 is ours. Page 2 is free, with a row that we left in it.
fn sample() -> List<u8> {
  var bytes = snapshot(3).encode([theirs, ours, none])
  for number, owner in [theirs, ours, ours] {
    var image = Page.new(64)
    _ = image.put(0, "row {number}")
    bytes.append(image.encode(PageNumber(u32(number)), owner))
  }

  bytes
}

fn opened(bytes: [u8]) -> Backup {
  io.save("backup", bytes)
  Backup.open("backup")
}

fn our_rows(bytes: [u8]) -> List<Text> {
  backup = opened(bytes)
  backup.pages_of(ours).map(number => backup.read_page(number, ours).row(0).utf8_lossy())
}

test "a backup gives its snapshot, and one table's pages" {
  expect opened(sample()).snapshot == snapshot(3)
  expect our_rows(sample()) == ["row 1"]
}

test "the log is needed from the start of the oldest open transaction" {
  expect snapshot(0).first_needed_lsn() == 21
  expect Snapshot { ..snapshot(0), open_transactions: Map() }.first_needed_lsn() == 41
}

test "owners are found on both sides of the edge of a read" {
  var owners: List<TableId?> = List.filled(owners_per_read + 2, none)
  wanted = [0, owners_per_read - 1, owners_per_read]
  for number in wanted { owners[number] = ours }
  expect opened(snapshot(u32(owners.size)).encode(owners)).pages_of(ours)
    == wanted.map(number => PageNumber(u32(number)))
}

test "a changed byte is noticed, unless it's in a page that isn't ours" {
  var bytes = sample()
  at = each(0..bytes.size)
  bytes[at] ^= 1
  page_number = (at - (bytes.size - 3 * 64)).floor_div(64)
  if page_number is 0 | 2 {
    expect our_rows(bytes) == ["row 1"]
  } else {
    expect our_rows(bytes) fails BackupDamage(_)
  }
}

test "a backup that ends before our last page is refused" {
  bytes = sample()
  expect our_rows(bytes[..each(8..bytes.size - 64)]) fails BackupDamage(:cut_short)
  expect our_rows([]) fails BackupDamage(:not_a_backup)
}

test "an impossible header is refused, even under a good checksum" {
  (lsn, page_size) = each((40, 63), (40, 32_769), (1 << 62, 64), (-1, 64))
  expect opened(
    writer.backup_start(lsn, page_size, writer.manifest([], []), [])
  ) fails BackupDamage(:header)
}

test "an impossible manifest is refused, even under a good checksum" {
  defined = writer.definition("t", [writer.Column { name: "c", is_text: true }])
  sound = writer.manifest([(1, defined)], [(7, 1), (8, 40)])
  expect opened(writer.backup_start(40, 64, sound, [])) succeeds

  manifest = each(
    sound + [0],
    writer.manifest([(0, defined)], []),
    writer.manifest([(1, defined), (1, defined)], []),
    writer.manifest([(1, writer.definition("t", []))], []),
    writer.manifest([(1, [1, 255, 1, 0, 1, 'c', 1])], []),  // The name isn't UTF-8.
    writer.manifest([(1, [1, 't', 1, 0, 1, 'c', 2])], []),  // There's no type 2.
    writer.manifest([], [(7, 0)]),
    writer.manifest([], [(7, 41)]),
    writer.manifest([], [(7, 1), (7, 40)]),
  )
  expect opened(writer.backup_start(40, 64, manifest, [])) fails BackupDamage(:manifest)
}
