// Restores the tables of the model's random histories, and compares them with what it knows.
import io
import sim
import system { FakeDisk }
import /src/before { Before }
import /src/choice { Refusal, Request }
import /src/ids { TableId }
import /src/survey { Survey }
import ./full_restore
import ./saved { Surveyed, csv, history_of, restored, restored_before, surveyed }

with Fs, Disk, FileInfo, FileControl = FakeDisk.new()

data Segment { name: Int, first: Int, last: Int }

fn Segment.path(self) -> Path { "log/{@name}.wal" }

fn Model.bytes_of(self, segment: Segment) -> List<u8> {
  writer.segment(segment.first, @records[segment.first - 1..segment.last], @database)
}

// Saves the backup, and the log in segments of random sizes and names.
fn Model.save(self, edit rng: random.Rng) -> List<Segment> {
  io.make_folders("log")
  io.save("backup", @backup)
  var segments = List<Segment>(), first = 1
  while first <= @records.size {
    segment = Segment {
      name: rng.below(1 << 60),
      first,
      last: min(first + rng.below(60), @records.size),
    }

    io.save(segment.path(), @bytes_of(segment))
    segments.push(segment)
    first = segment.last + 1
  }

  segments
}

fn Table.request(self) -> Request { Request { id: u32(@id) } }

test "each dropped table has the rows that were committed just before its drop" (seed: Int) {
  var rng = random.new(seed)
  model = Model.new(seed)
  _ = model.save(edit rng)
  for (table, dropped) in model.drops() {
    result = restored(table.request())
    expect csv(result) == dropped.csv
    expect result.row_count() == dropped.rows.size
    expect result.unfinished_transactions() == dropped.unfinished_transactions
    expect result.work.pages_read == table.backup_pages.size
    expect result.work.pages_skipped == model.page_count() - table.backup_pages.size

    named = restored(Request { ..table.request(), name: table.names[0].bytes })
    expect csv(named) == dropped.csv and named.work == result.work
    expect named.unfinished_transactions() == dropped.unfinished_transactions
  }
}

test "a sound log has no break, and gives each table its names and its first drop" (seed: Int) {
  var rng = random.new(seed)
  model = Model.new(seed)
  _ = model.save(edit rng)
  Surveyed { survey, .. } = surveyed()
  expect survey.first_break is none

  expected = model.tables.filter(table => not table.names.is_empty())
  expect survey.catalog.tables.size == expected.size
  for table in expected {
    entry = survey.catalog.tables[TableId(u32(table.id))]
    expect entry.name == table.names.last() and entry.dropped?.lsn == table.dropped?.lsn
    expect names.all(name => entry.has_had_name(name) == table.names.has(name))
  }
}

test "a name gives the one dropped table that has had it, or the reason why not" (seed: Int) {
  var rng = random.new(seed)
  model = Model.new(seed)
  _ = model.save(edit rng)
  for name in names {
    request = Request { name: name.bytes }
    drops = model.drops().filter(((table, _)) => table.names.has(name))
    if drops.size == 1 {
      expect csv(restored(request)) == drops[0].1.csv
    } else if drops.size > 1 {
      expect restored(request) fails Refusal(:several_dropped(listed))
        and listed.map(table => Int(u32(table.id))).sorted() == drops.map(((table, _)) => table.id)
    } else if model.tables.any(table => table.names.has(name)) {
      expect restored(request) fails Refusal(:not_dropped(_))
    } else {
      expect restored(request) fails Refusal(:no_such_table(_))
    }
  }
}

// Changes a byte of a segment, cuts it short or removes it. Returns the part that can still be
// read.
fn Model.damage(self, segment: Segment, edit rng: random.Rng) -> Segment {
  var bytes = io.read(segment.path()), at = rng.below(bytes.size)
  bytes[at] ^= u8(1 + rng.below(255))
  match rng.below(3) {
    0 => io.save(segment.path(), bytes)
    1 => io.save(segment.path(), bytes[..at])
    else => {
      io.remove(segment.path())
      at = 0
    }
  }

  var last = segment.last, end = bytes.size
  while last >= segment.first and end > at {
    end -= @records[last - 1].size
    last -= 1
  }

  Segment { ..segment, last }
}

test "a table is restored just when each record that it needs has a readable copy" (seed: Int) {
  var rng = random.new(seed)
  model = Model.new(seed)
  var readable = model.save(edit rng)
  has_second_copy = rng.chance(0.7)
  if has_second_copy { readable.append(model.save(edit rng)) }
  whole = copy readable
  is_end_lost = rng.chance(0.2)  // Scattered damage would seldom hit just the end.
  for edit segment in readable {
    is_damaged = if is_end_lost {
      segment.last == model.records.size
    } else {
      rng.chance(if has_second_copy { 0.3 } else { 0.1 })
    }

    if is_damaged { segment = model.damage(segment, edit rng) }
  }

  var lost = model.first_needed_lsn
  while readable.any(segment => segment.first <= lost <= segment.last) { lost += 1 }

  // A copy that breaks earlier is blamed only if none was read right up to the lost record.
  is_reached = readable.any(part => {
    part.first <= part.last == lost - 1
      and whole.any(segment => segment.name == part.name and segment.last >= lost)
  })

  for (table, dropped) in model.drops() {
    if dropped.lsn < lost {
      expect csv(restored(table.request())) == dropped.csv
    } else if readable.any(segment => segment.last >= max(segment.first, lost)) {
      expect restored(table.request()) fails Refusal(:break_may_hide_drop(log_break, _, _, _))
        and log_break.lsn == lost
        and not (log_break.earlier_fault is some(fault) and (fault >= lost or is_reached))
    } else {
      // With nothing to read after it, the loss may look like the end of the log.
      expect restored(table.request()) fails Refusal(_)
    }
  }
}

// Whether these parts of the log show that it had the name, and have its drop after `broken_at`.
fn Table.is_seen_to_drop(self, name: Str, broken_at: Int, readable: [Segment]) -> Bool {
  seen = @mentions.filter(each => {
    each.lsn == 0 or readable.any(part => part.first <= each.lsn <= part.last)
  })

  seen.any(each => each.name == name)
    and seen.any(each => each == @mentions.last() and each.lsn > broken_at)
}

// Damages about half of the segments after the first drop of a table that had this name, and then
// asks for that table.
fn Model.check_name(self, name: Str, edit rng: random.Rng) {
  drops = @drops().filter(((table, _)) => table.names.has(name))
  (table, earliest) = drops.min_by(((_, dropped)) => dropped.lsn) else return

  // Every loss shows, except that of the newest segments if they're simply gone.
  io.remove_tree("log")
  var readable = @save(edit rng), has_loss = false, shows_break = false, log_end = 0
  for edit segment in readable {
    last = segment.last
    if segment.first > earliest.lsn and rng.chance(0.5) {
      segment = @damage(segment, edit rng)
      has_loss = true
    }

    if io.exists(segment.path()) { (shows_break, log_end) = (has_loss, last) }
  }

  if shows_break {
    expect restored(Request { name: name.bytes }) fails Refusal(
      :break_may_hide_drop(log_break, later_drop, offered, _)
    )
      and offered.any(each => u32(each.id) == table.id)
      and (later_drop is not none
        or not drops.any(((each, _)) => each.is_seen_to_drop(name, log_break.lsn, readable)))
    expect csv(restored(Request { name: name.bytes, id: u32(table.id) })) == earliest.csv
  } else if drops.count(((_, dropped)) => dropped.lsn <= log_end) > 1 {
    expect restored(Request { name: name.bytes }) fails Refusal(:several_dropped(_))
  } else {
    expect csv(restored(Request { name: name.bytes })) == earliest.csv
  }
}

test "a name alone gives no table if the log shows any break after its drop" (seed: Int) {
  var rng = random.new(seed)
  model = Model.new(seed)
  for name in names {
    for _ in 0..5 { model.check_name(name, edit rng) }
  }
}

// Whether a record is in the needed log, and can still be read.
fn Model.is_seen(self, lsn: Int, readable: [Segment]) -> Bool {
  lsn >= @first_needed_lsn and readable.any(part => part.first <= lsn <= part.last)
}

// Checks the record that a refusal gives for a table's drop, against what really became of it.
fn Model.check_named_drop(self, table: Table, named: Int?, readable: [Segment]) {
  drops = table.logged_drops.filter(drop => @is_seen(drop.lsn, readable))

  // It's the commit of a drop after the backup, or else a drop whose end can't be seen.
  expect named is none or drops.any(drop => match @endings.get(drop.transaction) {
    some(end) if end.lsn <= @backup_lsn => false
    some(end) if @is_seen(end.lsn, readable) => end.is_commit and named == end.lsn
    else => named == drop.lsn
  })

  // The rest is about the drop that took effect, if its own record can be seen.
  dropped = table.dropped else return
  if not drops.any(drop => @endings.get(drop.transaction)?.lsn == dropped.lsn) { return }
  if dropped.lsn <= @backup_lsn {
    expect named is none
  } else if @is_seen(dropped.lsn, readable) {
    expect named == dropped.lsn
  } else {
    expect named is not none
  }
}

test "a refusal names the table's real drop if that can be seen, and none that can't count" (
  seed: Int,
) {
  var rng = random.new(seed)
  model = Model.new(seed)
  for _ in 0..5 {
    io.remove_tree("log")
    var readable = model.save(edit rng)
    for edit segment in readable {
      if rng.chance(0.3) { segment = model.damage(segment, edit rng) }
    }

    Surveyed { survey, .. } = surveyed()
    for table in model.tables {
      _ = choice.for_restore(survey, table.request()) catch refusal {
        if refusal is :break_may_hide_drop(_, later_drop, _, _) {
          model.check_named_drop(table, later_drop?.lsn, readable)
        }
      }
    }
  }
}

// The tables that have existed since the backup.
fn Model.known_tables(self) -> List<Table> { @tables.filter(table => not table.states.is_empty()) }

// The moments at which a table exists, if the log can be followed to just before record `end`.
fn Table.stop_range(self, end: Int) -> (Int, Int) {
  (@states[0].lsn + 1, min(@dropped?.lsn else end, end))
}

// Tries both ends of a table's life, both sides of one commit, and any other moment.
fn Table.check_stops(self, end: Int, edit rng: random.Rng) {
  (first, last) = @stop_range(end)
  commit = @states[rng.below(@states.size)].lsn
  for stop_lsn in [first - 1, first, commit, commit + 1, rng.below(end), last, last + 1] {
    if stop_lsn <= end and @csv_before(stop_lsn) is some(expected) {
      expect csv(restored_before(@request(), :record(stop_lsn))) == expected
    } else {
      expect restored_before(@request(), :record(stop_lsn)) fails Refusal(
        :out_of_range(_, lifetime, _)
      ) and (lifetime.first, lifetime.last) == (first, last)
    }
  }
}

test "at any moment of its life a table has the rows committed by then, and at no other" (
  seed: Int,
) {
  var rng = random.new(seed)
  model = Model.new(seed)
  _ = model.save(edit rng)
  for table in model.known_tables() { table.check_stops(model.records.size + 1, edit rng) }
}

test "each null is written as the text that was asked for, and no other value is" (seed: Int) {
  var rng = random.new(seed)
  model = Model.new(seed)
  _ = model.save(edit rng)
  for table in model.known_tables() {
    (_, last) = table.stop_range(model.records.size + 1)
    result = restored_before(table.request(), :record(last))

    // All but the first two are also values in the model's rows.
    for null in ["NULL", `\N`, "x", " é ", "0", "-1"] {
      expect csv(result, null) == table.csv_before(last, null)
    }
  }
}

test "at a moment, a name gives rows only if just one table has ever had it" (seed: Int) {
  var rng = random.new(seed)
  model = Model.new(seed)
  _ = model.save(edit rng)
  for name in names {
    (request, stop_lsn) = (Request { name: name.bytes }, rng.below(model.records.size + 2))
    named = model.tables.filter(table => table.names.has(name))
    if named.size > 1 {
      expect restored_before(request, :record(stop_lsn)) fails Refusal(:several_known(listed))
        and listed.map(table => Int(u32(table.id))).sorted() == named.map(table => table.id)
    } else if named.is_empty() {
      expect restored_before(request, :record(stop_lsn)) fails Refusal(:no_such_table(_))
    } else if named[0].csv_before(stop_lsn) is some(expected) {
      expect csv(restored_before(request, :record(stop_lsn))) == expected
    } else {
      expect restored_before(request, :record(stop_lsn)) fails Refusal(
        :out_of_range(_, lifetime, none)
      ) and u32(lifetime.table.id) == named[0].id
    }
  }
}

// Saves the log with one needed segment damaged, and returns the first record that can't be read.
// Returns none if that segment is the last, since its loss may not show.
fn Model.save_with_break(self, edit rng: random.Rng) -> Int? {
  needed = @save(edit rng).filter(segment => segment.last >= @first_needed_lsn)
  segment = try rng.choice(needed.filter(each => each.last < @records.size))
  max(@damage(segment, edit rng).last + 1, @first_needed_lsn)
}

test "with a break, an id gives every moment up to it, and a name alone gives none" (seed: Int) {
  var rng = random.new(seed)
  model = Model.new(seed)
  lost = model.save_with_break(edit rng) else return
  for table in model.known_tables() {
    first = table.states[0].lsn + 1
    expect restored_before(Request { name: table.names[0].bytes }, :record(first)) fails Refusal(
      :break_may_hide_name(_, _)
    )
    if lost <= model.backup_lsn {
      expect restored_before(table.request(), :record(first)) fails Refusal(
        :broken_before_backup(_)
      )
    } else if lost < first {
      expect restored_before(table.request(), :record(first)) fails Refusal(
        :no_such_table_before_break(_)
      )
    } else {
      table.check_stops(lost, edit rng)
    }
  }
}

test "a restore that a break stops is offered the latest moment before it" (seed: Int) {
  var rng = random.new(seed)
  model = Model.new(seed)
  lost = model.save_with_break(edit rng) else return
  for table in model.known_tables() {
    if table.dropped is some(dropped) and dropped.lsn < lost { continue }
    offers: List<(Int, Int)> = if table.csv_before(lost) is none { [] } else { [(table.id, lost)] }
    expect restored(table.request()) fails Refusal(:break_may_hide_drop(_, _, _, standing))
      and standing.map(lifetime => (Int(u32(lifetime.table.id)), lifetime.last)) == offers
  }
}

// The model's clock jumps back and forth, and often gives the same time twice.
test "a time gives the rows from before the first commit that's at it or later" (
  seed: Int,
  has_break: Bool,
) {
  var rng = random.new(seed), end = 0
  model = Model.new(seed)
  if has_break {
    end = model.save_with_break(edit rng) else return
  } else {
    _ = model.save(edit rng)
    end = model.records.size + 1
  }

  commits = model.commits.filter(commit => commit.lsn < end)
  for table in model.known_tables().filter(each => each.states[0].lsn < end) {
    for micros in [-1, 0, 1, 7, 8, 1 << 32, 1 << 57] {
      (request, before) = (table.request(), Before.time(Moment.epoch() + 1us * micros))
      picked = commits.first_where(commit => commit.micros >= micros) else {
        expect restored_before(request, before) fails Refusal(:out_of_range(:no_commit, _, _))
        continue
      }

      if picked == commits[0] {
        expect restored_before(request, before) fails Refusal(
          :out_of_range(:first_commit(lsn), _, _)
        ) and lsn == picked.lsn
      } else if table.csv_before(picked.lsn) is some(expected) {
        expect csv(restored_before(request, before)) == expected
      } else {
        expect restored_before(request, before) fails Refusal(:out_of_range(:commit(lsn), _, _))
          and lsn == picked.lsn
      }
    }
  }
}

test "a history has each difference between a table's states, and each event" (seed: Int) {
  var rng = random.new(seed)
  model = Model.new(seed)
  _ = model.save(edit rng)
  for table in model.tables {
    if table.states.is_empty() {
      expect history_of(table.request()) fails Refusal(:no_such_table(_))
    } else {
      expect history_of(table.request()) == model.history(table, model.records.size + 1)
    }
  }
}

test "a name gives the history of the one table that has had it, dropped or not" (seed: Int) {
  var rng = random.new(seed)
  model = Model.new(seed)
  _ = model.save(edit rng)
  for name in names {
    named = model.tables.filter(table => table.names.has(name))
    if named.size == 1 {
      expect history_of(Request { name: name.bytes })
        == model.history(named[0], model.records.size + 1)
    } else if named.size > 1 {
      expect history_of(Request { name: name.bytes }) fails Refusal(:several_known(listed))
        and listed.map(table => Int(u32(table.id))).sorted() == named.map(table => table.id)
    } else {
      expect history_of(Request { name: name.bytes }) fails Refusal(:no_such_table(_))
    }
  }
}

test "with a break, an id gives the history up to it, and a name alone gives none" (seed: Int) {
  var rng = random.new(seed)
  model = Model.new(seed)
  lost = model.save_with_break(edit rng) else return
  for table in model.known_tables() {
    expect history_of(Request { name: table.names[0].bytes }) fails Refusal(
      :break_may_hide_name(_, _)
    )
    if lost <= model.backup_lsn {
      expect history_of(table.request()) fails Refusal(:broken_before_backup(_))
    } else if lost <= table.states[0].lsn {
      expect history_of(table.request()) fails Refusal(:no_such_table_before_break(_))
    } else {
      expect history_of(table.request()) == model.history(table, lost)
    }
  }
}

test "damage to all of the backup's other pages doesn't matter" (seed: Int) {
  var rng = random.new(seed)
  model = Model.new(seed)
  _ = model.save(edit rng)
  for (table, dropped) in model.drops() {
    var bytes = copy model.backup
    for number in 0..model.page_count() {
      start = bytes.size - (model.page_count() - number) * model.page_size
      if not table.backup_pages.has(number) { bytes[start + rng.below(model.page_size)] ^= 1 }
    }

    io.save("backup", bytes)
    expect csv(restored(table.request())) == dropped.csv
    expect history_of(table.request()) == model.history(table, model.records.size + 1)
  }
}

fn replace_file(path: Path, bytes: [u8], is_in_place: Bool) {
  if not is_in_place { return io.save(path, bytes) }
  var file = io.open_to_write(path)
  file.write_at(0, bytes)
}

test "files that are replaced during a restore stop it just when it has yet to read them" (
  seed: Int,
  is_in_place: Bool,
  is_before_survey: Bool,
) {
  var rng = random.new(seed)
  (model, twin) = (Model.new(seed), Model.new(seed, database: 2))
  for (table, dropped) in model.drops() {
    io.remove_tree("log")
    segments = model.save(edit rng)
    replaced = segments.filter(_ => rng.chance(0.1))
    is_backup_replaced = rng.chance(0.3)
    outcome = {
      var files = surveyed()
      for segment in replaced {
        replace_file(segment.path(), twin.bytes_of(segment), is_in_place)
      }

      if is_backup_replaced { replace_file("backup", twin.backup, is_in_place) }
      if is_before_survey {
        files.survey = Survey.new(files.backup.snapshot, files.archive)
      }

      some(csv(files.restored(table.request())))
    } catch _ {
      none
    }

    // The backup is kept open, and only the survey reads the drop's commit.
    last_read = if is_before_survey { dropped.lsn } else { dropped.lsn - 1 }
    is_spoiled = (is_backup_replaced and is_in_place)
      or replaced.any(each => each.last >= model.first_needed_lsn and each.first <= last_read)
    expect outcome == if is_spoiled { none } else { some(dropped.csv) }
  }
}

// It's built just once, which leaves the simulation time to try every fault.
const short_model = Model.new(3)

test "a disk that fails gives the right rows or none, and a second try works" {
  var rng = random.new(1)
  model = short_model
  _ = model.save(edit rng)
  (table, dropped) =
    copy model.drops().max_by(((_, each)) => each.rows.size) else panic("it has a drop")
  expect not dropped.rows.is_empty()
  first_try = simulate(() => some(csv(restored(table.request()))) catch _ { none })
  expect first_try == dropped.csv or (first_try is none and sim.had_generated_fault())
  expect csv(restored(table.request())) == dropped.csv
}

test "a full restore gives those rows too" (seed: Int) {
  model = Model.new(seed)
  for (table, dropped) in model.drops() {
    expect full_restore.rows_before(model.backup, [writer.segment(1, model.records)], u32(table.id))
      == dropped.rows.map(row => row.bytes)
  }
}

test "a full restore gives the model's rows on both sides of a commit" (seed: Int) {
  var rng = random.new(seed)
  model = Model.new(seed)
  segments: List<List<u8>> = [writer.segment(1, model.records)]
  for table in model.known_tables().filter(each => each.states.size > 1) {
    at = 1 + rng.below(table.states.size - 1)
    commit = table.states[at].lsn
    for (stop_lsn, state) in [(commit, table.states[at - 1]), (commit + 1, table.states[at])] {
      expect full_restore.rows_before(model.backup, segments, u32(table.id), stop_lsn)
        == state.rows.values().map(row => row.bytes)
    }
  }
}

test "the histories put tables that have rows through every hazard" {
  var met = Set<Hazard>()
  for seed in 0..100 {
    for (table, dropped) in Model.new(seed).drops() {
      if not dropped.rows.is_empty() { met.add_all(table.hazards) }
    }
  }

  expect met == Set.of(Hazard.all)
}
