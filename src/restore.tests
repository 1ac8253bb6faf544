// Restores every table that a random history drops, and compares each with a full restore.
import io
import random
import system { FakeDisk }
import /test/fixtures { add_table, backup_at, drop_table, new_server, sealed, segment_of, word }
import /test/full_restore
import /test/saved { csv, restored, surveyed }
import /test/writer
import ./backup { BackupDamage }
import ./choice { Refusal, Request }
import ./ids { DatabaseId, Lsn, TableId, TransactionId }
import ./record { CatalogChange, Record, RowChange }
import ./sample/server { Server }
import ./sample/traffic { Traffic }

with Fs, Disk, FileInfo, FileControl = FakeDisk.new()

// `name` is the first that the table had since the backup, and `lsn` is the commit of its drop.
data Dropped { id: TableId, name: Text, lsn: Lsn }
data History { backup: List<u8> = [], segments: List<List<u8>> = [], drops: List<Dropped> = [] }

// A change to the catalog, whose transaction stays open for a while and changes rows too.
data Alteration { transaction: TransactionId, table: TableId, is_drop: Bool = false }

// With so few names, tables often take one that another has had.
fn start_alteration(edit server: Server, edit rng: random.Rng) -> Alteration {
  transaction = server.begin()
  free_name =
    ["a", "b", "c", "d"].first_where(name => server.tables.all((_, each) => each.name != name))
  existing = rng.choice(server.tables.keys())
  if free_name is some(name) and (existing is none or rng.chance(0.5)) {
    return Alteration { transaction, table: server.create(transaction, name, traffic.columns) }
  }

  table = existing else panic("with no tables, a name is free")
  change: CatalogChange = if free_name is some(name) and rng.chance(0.5) {
    :rename(name)
  } else {
    :drop(server.tables[table].name)
  }

  server.alter(transaction, table, change)
  Alteration { transaction, table, is_drop: change is :drop(_) }
}

// Pages hold only a few rows, so they change hands often. The backup is taken at any moment.
fn random_history(seed: Int) -> History {
  var rng = random.new(seed), history = History {}, first_names = Map<TableId, Text>()
  var server = Server.new(DatabaseId(1), 64 + rng.below(100))
  var load = Traffic.new(edit server, rng.below(1 << 60)), alteration: Alteration? = none
  backup_step = rng.below(250)
  for step in 0..400 {
    if step == backup_step { server.write_backup(bytes => history.backup.extend(bytes)) }
    if step >= backup_step {
      for id, entry in server.tables { _ = first_names.get_or_insert(id, entry.name) }
    }

    if rng.chance(0.03) and server.seal_segment() is some(file) {
      history.segments.push(file.bytes)
    }

    if rng.choice(server.tables.keys()) is some(table) { load.step(edit server, table) }
    if rng.chance(0.8) { continue }

    open = alteration else {
      alteration = start_alteration(edit server, edit rng)
      continue
    }

    if rng.chance(0.5) {
      load.change_row(edit server, open.transaction, open.table)
      continue
    }

    alteration = none
    if rng.chance(0.2) {
      server.abort(open.transaction)
      continue
    }

    commit_lsn = server.lsn + 1  // The records that free pages come after it.
    traffic.commit(edit server, open.transaction)
    if open.is_drop and step >= backup_step {
      history.drops.push(Dropped { id: open.table, name: first_names[open.table], lsn: commit_lsn })
    }
  }

  if server.seal_segment() is some(file) { history.segments.push(file.bytes) }
  history
}

fn History.save(self) {
  io.remove_tree("log")
  io.make_folders("log")
  io.save("backup", @backup)
  for at, bytes in @segments { io.save("log/{at}.wal", bytes) }
}

fn History.expected(self, dropped: Dropped) -> Text {
  full_restore.csv_before_drop(@backup, @segments, u32(dropped.id))
}

fn Dropped.request(self) -> Request { Request { name: @name.bytes, id: u32(@id) } }

test "the rows are a full restore's, and are all the table's own" (seed: Int) {
  history = random_history(seed)
  history.save()
  for dropped in history.drops {
    result = restored(dropped.request())
    text = csv(result)
    expect text == history.expected(dropped)
    rows = text.lines()[1..]
    expect rows.size == result.row_count()
    expect rows.all(line => line.split(',').get(1) == "{u32(dropped.id)}")
  }
}

fn Dropped.needs_any(self, first: Int, last: Int) -> Bool {
  backup = Backup.open("backup")
  snapshot = backup.snapshot
  is_recent = last > snapshot.lsn or snapshot.open_transactions.any((_, began) => began <= last)
  is_recent and first <= @lsn
}

test "a lost segment stops exactly the restores that need it" (seed: Int, pick: u8) {
  history = random_history(seed)
  history.save()
  lost = Int(pick) % history.segments.size
  io.remove("log/{lost}.wal")

  (first, last) = (history.segments[lost].load_le64(16), history.segments[lost].load_le64(24))
  for dropped in history.drops {
    if dropped.needs_any(Int(first), Int(last)) {
      expect restored(dropped.request()) fails Refusal(_)
    } else {
      expect csv(restored(dropped.request())) == history.expected(dropped)
    }
  }
}

// Returns the number of the record that a segment can't be read past if this byte is damaged.
fn record_at(segment: [u8], at: Size) -> Int {
  var lsn = Int(segment.load_le64(16)), start = 36
  while at >= start + segment.load_le32(start + 4) {
    start += segment.load_le32(start + 4)
    lsn += 1
  }

  lsn
}

test "a damaged byte in the log stops exactly the restores that have to get past it" (
  seed: Int,
  damage_seed: Int,
) {
  history = random_history(seed)
  var damaged = copy history, rng = random.new(damage_seed)
  pick = rng.below(history.segments.size)
  segment = history.segments[pick]
  at = rng.below(segment.size)
  damaged.segments[pick][at] ^= u8(1 + rng.below(255))
  damaged.save()

  for dropped in history.drops {
    if not dropped.needs_any(record_at(segment, at), Int(segment.load_le64(24))) {
      expect csv(restored(dropped.request())) == history.expected(dropped)
    } else {
      expect restored(dropped.request()) fails Refusal(:break_may_hide_drop(_, _, _, _))
    }
  }
}

test "a damaged byte in the backup stops every restore, or just that of its page's owner" (
  seed: Int,
  damage_seed: Int,
) {
  history = random_history(seed)
  var damaged = copy history, rng = random.new(damage_seed)
  bytes = history.backup
  at = rng.below(bytes.size)
  damaged.backup[at] ^= u8(1 + rng.below(255))
  damaged.save()

  (page_size, page_count) = (Int(bytes.load_le32(24)), Int(bytes.load_le32(28)))
  pages_start = bytes.size - page_count * page_size
  owners = bytes[pages_start - 4 - 4 * page_count..]
  for dropped in history.drops {
    if at < pages_start or owners.load_le32((at - pages_start) / page_size * 4) == u32(dropped.id) {
      expect restored(dropped.request()) fails BackupDamage(_)
    } else {
      expect csv(restored(dropped.request())) == history.expected(dropped)
    }
  }
}

test "a page that was freed with a lock before the backup gives no row of its earlier owner" {
  (theirs, ours, number) = (TableId(1), TableId(2), PageNumber(0))
  (idler, first, second) = (TransactionId(1), TransactionId(2), TransactionId(3))
  (secret, mine) = (word("secret"), word("mine"))
  records: List<Record> = [
    :change(RowChange { transaction: idler, page: number, slot: 0, before: secret, after: [] }),
    :catalog(first, theirs, :drop("theirs")),
    :commit(first, Moment.epoch()),
    :free(number, theirs),
    :allocate(number, ours),
    :change(RowChange { transaction: second, page: number, slot: 0, before: [], after: mine }),
    :commit(second, Moment.epoch()),  // The backup is taken here.
    :catalog(idler, ours, :drop("ours")),
    :commit(idler, Moment.epoch()),
  ]

  start = backup_at(7, tables: [(2, "ours")], open: [(1, 1)], owners: [2])
  History { backup: start + writer.page(64, 0, 2, [mine]), segments: [segment_of(records)] }.save()

  result = restored(Request { name: "ours", id: u32(ours) })
  expect csv(result) == "word\nmine\n"
  expect result.unfinished_transactions() == 0
}

// A server whose table "t" has one row, which is backed up at record 4 and dropped at record 6.
fn one_row_history(database: u64, text: Str) -> History {
  var toy = new_server(database), history = History {}
  id = add_table(edit toy, "t", [word(text)])
  toy.write_backup(bytes => history.backup.extend(bytes))
  drop_table(edit toy, id)
  history.segments.push(sealed(edit toy))
  history
}

// Restores "t", with something else happening between the two passes over the log.
fn csv_around<E>(meanwhile: fn() fails E) -> Text {
  files = surveyed()
  meanwhile()
  csv(files.restored(Request { name: "t" }))
}

test "a segment that's replaced by another database's gives none of its rows" {
  History { ..one_row_history(1, "mine"), backup: backup_at(0) }.save()
  expect csv_around(() => {}) == "word\nmine\n"

  theirs = one_row_history(2, "secret")
  expect csv_around(() => io.save("log/0.wal", theirs.segments[0])) fails Break(log_break)
    and log_break.cause == :replaced("0.wal")
}

test "a backup that's overwritten by a later one doesn't give an empty table" {
  one_row_history(1, "mine").save()
  expect csv_around(() => {}) == "word\nmine\n"

  // By then the page is free, and the customer has made the table again.
  later = backup_at(9, tables: [(2, "t")], owners: [0])
  expect csv_around(() => {
    var file = io.open_to_write("backup")
    file.write_at(0, later)
  }) fails BackupDamage(:overwritten)
}
