// A server that does at random whatever FORMAT.md allows, and shares no code with the program. It
// keeps each slot's committed row as it goes, so it knows the right answers without reading a log.
import random
import time
import ./writer { Cell, Column, le, sized }

pub const names: List<Text> = ["a", "A", "b", "c", "d", "e", "zoë", ""]

// Each text, and its form in CSV.
const texts: List<(Text, Text)> = [
  ("", `""`),
  ("x", "x"),
  (" é ", " é "),
  ("=1", "=1"),
  ("a,b", `"a,b"`),
  (`"`, `""""`),
  ("\n", "\"\n\""),
  ("\r", "\"\r\""),
]

const integers: List<Int> = [0, -1, 7, 1 << 32, Int.min_value(), Int.max_value()]
const step_count = 350
const session_count = 4

// `shown` has each value's form in CSV, or none for a null.
pub data Row { bytes: List<u8> = [], shown: List<Text?> = [] }

fn Row.line(self, null: Str) -> Text {
  cells = @shown.map(value => match value {
    none => "{null}"
    some(form) if form == null => "\"{form}\""
    some(form) => form
  })

  "{cells.join(",")}\n"
}

// `room` is the size of the largest row that a rollback may have to put back.
data Slot { row: Row = Row {}, committed: Row = Row {}, holder: Int? = none, room: Size = 0 }
data Page { owner: Int, is_free: Bool = false, slots: List<Slot> = [] }
data Undo { page: Size, slot: Size, row: Row }

data Session {
  id: Int,
  first_lsn: Int? = none,
  undo: List<Undo> = [],
  lost_pages: List<Size> = [],
  is_aborting: Bool = false,
}

// What one open transaction has done to a table's entry in the catalog.
data Draft { names: List<Text> = [], mentions: List<Mention> = [], is_drop: Bool = false }

// A record that gives a table's name. The backup counts as record 0.
pub data Mention { name: Text, lsn: Int }

// The awkward things that can happen to a table.
pub type Hazard =
  | backup_in_rollback
  | drop_in_rollback
  | backup_in_alteration
  | inherited_page  // A transaction that's open in the backup changed it under an earlier owner.
  | late_alteration  // A commit renames or drops another table, which went after the backup.
  | late_alteration_across_backup  // The same, but it went before the backup.

pub data Dropped { lsn: Int, rows: List<Row>, csv: Text, unfinished_transactions: Size }

// A table's committed rows, by page and slot, just after a record. `is_named` says whether that
// record committed a create or a rename of it.
pub data State { lsn: Int, rows: Map<(Size, Size), Row>, is_named: Bool }

pub data Commit { lsn: Int, micros: Int }

// A transaction's commit or abort.
pub data Ending { lsn: Int, is_commit: Bool }

// A drop's own record, whatever became of its transaction.
pub data LoggedDrop { lsn: Int, transaction: Int }

pub data Table {
  id: Int,
  columns: List<Column>,
  names: List<Text> = [],  // Those that it has had since the backup, with the latest last.
  mentions: List<Mention> = [],
  drafts: Map<Int, Draft> = Map(),  // By transaction.
  logged_drops: List<LoggedDrop> = [],
  dropped: Dropped? = none,
  states: List<State> = [],  // At the backup and after each later commit, while it exists.
  backup_pages: List<Size> = [],
  hazards: Set<Hazard> = Set(),
}

fn Table.exists(self) -> Bool { not @names.is_empty() and @dropped is none }

fn Table.csv(self, rows: [Row], null: Str = "") -> Text {
  "{@columns.map(column => column.name).join(",")}\n{rows.map(row => row.line(null)).join("")}"
}

// Returns none if the table doesn't exist just before that record, or that's before the backup.
pub fn Table.csv_before(self, lsn: Int, null: Str = "") -> Text? {
  if @dropped is some(dropped) and dropped.lsn < lsn { return none }
  @csv((try @states.last_where(state => state.lsn < lsn)).rows.values(), null)
}

fn Table.is_seen_by(self, transaction: Int) -> Bool {
  if @drafts.get(transaction) is some(draft) {
    not draft.is_drop and @dropped is none
  } else {
    @exists()
  }
}

pub type Model {
  rng: random.Rng,
  sessions: List<Session>,
  pages: List<Page> = [],
  pub readonly database: Int,
  pub readonly page_size: Size,
  pub readonly tables: List<Table> = [],
  pub readonly records: List<List<u8>> = [],
  pub readonly backup: List<u8> = [],
  pub readonly commits: List<Commit> = [],         // Those after the backup.
  pub readonly endings: Map<Int, Ending> = Map(),  // By transaction.
  pub readonly backup_lsn: Int = 0,
  pub readonly first_needed_lsn: Int = 0,
}

// A step logs one record at most, so the backup and the drops can come between any two. Two
// databases with one seed have files of the same shape, and different integers in their rows.
pub fn Model.new(seed: Int, database: Int = 1) -> Model {
  var rng = random.new(seed)
  (page_size, steps_before_backup) = (64 + rng.below(100), rng.below(step_count))
  sessions = List.filled_by(session_count, id => Session { id })
  var model = Model { rng, database, page_size, sessions }
  for _ in 0..steps_before_backup { model.step() }

  // The backup would seldom fall in a rollback by chance, so it waits a while for one.
  for _ in 0..model.rng.below(step_count) {
    if model.tables.any(table => table.exists() and model.is_rolling_back(table.id)) { break }
    model.step()
  }

  model.back_up()
  for _ in 0..step_count { model.step() }
  model
}

// The tables that were dropped after the backup.
pub fn Model.drops(self) -> List<(Table, Dropped)> {
  @tables
    .filter(table => not table.names.is_empty())
    .filter_map(table => table.dropped.map(dropped => (table, dropped)))
}

// The lines of a table's history that come before record `end`, without their header.
pub fn Model.history(self, table: Table, end: Int) -> List<Text> {
  var lines = List<Text>(), was = Map<(Size, Size), Row>()
  for at, state in table.states {
    if state.lsn >= end { break }
    now = state.rows
    inserted = now.count((slot, _) => not was.has(slot))
    updated = now.count((slot, row) => was.has(slot) and was[slot].bytes != row.bytes)
    deleted = was.count((slot, _) => not now.has(slot))
    event = if not state.is_named { "" } else if at == 0 { "create" } else { "rename" }
    if state.lsn > @backup_lsn and (now != was or state.is_named) {
      lines.push("{@stamp(state.lsn)},{inserted},{updated},{deleted},{now.size},{event}\n")
    }

    was = now
  }

  if table.dropped is some(dropped) and dropped.lsn < end {
    lines.push("{@stamp(dropped.lsn)},0,0,{dropped.rows.size},0,drop\n")
  }

  lines
}

// A commit's number and its time.
fn Model.stamp(self, lsn: Int) -> Text {
  commit = @commits.first_where(each => each.lsn == lsn) else panic("it's after the backup")
  "{lsn},{time.format(Moment.epoch() + 1us * commit.micros)}"
}

pub fn Model.page_count(self) -> Size { Int(@backup.load_le32(28)) }

fn Model.step(edit self) {
  session = @rng.below(session_count)
  match @rng.below(100) {
    0..=19 => @free_page()
    _ if @sessions[session].is_aborting => @roll_back(session)
    20..=21 => @create(session)
    22..=26 => @alter(session)
    27..=44 if session == 0 and @rng.chance(0.9) => {}  // One session's transactions are long.
    27..=38 => @end(session, is_commit: true)
    39..=44 => @sessions[session].is_aborting = true
    else => @change_row(session)
  }
}

fn Model.log(edit self, kind: Int, fields: [u8]) {
  @records.push(writer.record(@records.size + 1, kind, fields))
}

fn Model.log_for(edit self, session: Size, kind: Int, fields: List<u8>) {
  @log(kind, le(8, @sessions[session].id) + fields)
  if @sessions[session].first_lsn is none { @sessions[session].first_lsn = @records.size }
}

fn Model.pick_table(edit self, session: Size) -> Int? {
  seen = @tables.filter(table => table.is_seen_by(@sessions[session].id))
  @rng.choice(seen.map(table => table.id))
}

// More than eight columns need a second byte for their nulls.
fn Model.create(edit self, session: Size) {
  count = 1 + @rng.below(if @rng.chance(0.7) { 3 } else { 18 })
  columns = List.filled_by(count, at => Column { name: "c{at}", is_text: @rng.chance(0.5) })
  (id, name) = (@tables.size + 1, names[@rng.below(names.size)])
  mention = Mention { name, lsn: @records.size + 1 }
  @tables.push(Table {
    id,
    columns,
    drafts: Map.of_pairs([(@sessions[session].id, Draft { names: [name], mentions: [mention] })]),
  })

  @log_for(session, 6, le(4, id) + writer.definition(name, columns))
}

// Nothing locks a table's entry, so several open transactions can alter it.
fn Model.alter(edit self, session: Size) {
  id = @pick_table(session) else return
  edit table = @tables[id - 1]
  edit draft = table.drafts.get_or_insert(@sessions[session].id, Draft {})
  is_drop = @rng.chance(0.5)
  name = if is_drop {
    copy (table.names + draft.names).last() else panic("a table is created with a name")
  } else {
    names[@rng.below(names.size)]
  }

  draft.is_drop = is_drop
  draft.names.push(name)
  draft.mentions.push(Mention { name, lsn: @records.size + 1 })
  if is_drop {
    table.logged_drops.push(LoggedDrop {
      lsn: @records.size + 1,
      transaction: @sessions[session].id,
    })
  }

  @log_for(session, if is_drop { 8 } else { 7 }, le(4, id) + sized(1, name))
}

// Any 64 bits, and often those at an edge.
fn any_number(edit rng: random.Rng) -> Int {
  if rng.chance(0.5) { integers[rng.below(integers.size)] } else { Int.wrap(rng.next()) }
}

fn new_row(edit rng: random.Rng, columns: [Column], database: Int) -> Row {
  var cells = List<Cell>(), shown = List<Text?>()
  for column in columns {
    (text, quoted) = texts[rng.below(texts.size)]
    number = integers[(rng.below(integers.size) + database) % integers.size]
    is_null = rng.below(columns.size + 3) >= 3
    cells.push(
      if is_null { :null } else if column.is_text { :text(text) } else { :integer(number) }
    )
    shown.push(if is_null { none } else if column.is_text { quoted } else { "{number}" })
  }

  Row { bytes: writer.row(cells, junk: any_number(edit rng)), shown }
}

fn Model.pick_page(edit self, is_wanted: fn(Page) -> Bool) -> Size? {
  var numbers = List<Size>()
  for number, page in @pages {
    if is_wanted(page) { numbers.push(number) }
  }

  @rng.choice(numbers)
}

fn Page.is_of(self, table: Int) -> Bool { @owner == table and not @is_free }

fn Model.slots_of(self, table: Int) -> List<Slot> {
  @pages.filter(page => page.is_of(table)).flat_map(page => page.slots)
}

fn Model.change_row(edit self, session: Size) {
  table = @pick_table(session) else return @create(session)
  page = @pick_page(each => each.is_of(table)) else return @allocate(table)
  slots = copy @pages[page].slots
  slot = @rng.below(slots.size + 1)
  was = slots.get(slot) else Slot {}
  if was.holder is some(holder) and holder != @sessions[session].id { return }

  is_delete = not was.row.bytes.is_empty() and @rng.chance(0.5)
  row = if is_delete { Row {} } else { new_row(edit @rng, @tables[table - 1].columns, @database) }
  room = slots.sum(each => each.room) + max(row.bytes.size - was.room, 0)
  if 14 + 4 * max(slots.size, slot + 1) + room > @page_size { return @allocate(table) }

  @sessions[session].undo.push(Undo { page, slot, row: was.row })
  @put(session, page, slot, row)
}

fn Model.put(edit self, session: Size, page: Size, slot: Size, row: Row) {
  @pages[page].slots.grow_to(slot + 1, Slot {})
  was = copy @pages[page].slots[slot]
  room = max(was.room, row.bytes.size)
  @pages[page].slots[slot] = Slot { ..was, row, holder: @sessions[session].id, room }
  @log_for(session, 1, le(4, page) + le(2, slot) + sized(2, was.row.bytes) + sized(2, row.bytes))
}

fn Model.roll_back(edit self, session: Size) {
  undo = @sessions[session].undo.pop() else return @end(session, is_commit: false)
  @put(session, undo.page, undo.slot, undo.row)
}

fn Model.end(edit self, session: Size, is_commit: Bool) {
  id = @sessions[session].id
  if is_commit {
    micros = any_number(edit @rng)
    @log_for(session, 2, le(8, micros))
    if not @backup.is_empty() { @commits.push(Commit { lsn: @records.size, micros }) }
  } else {
    @log_for(session, 3, [])
  }

  @endings[id] = Ending { lsn: @records.size, is_commit }

  // The rows are noted before the dropping transaction's own changes become final.
  altered = @tables.filter(table => table.drafts.has(id)).map(table => table.id)
  for at in 0..@tables.size {
    draft = @tables[at].drafts.swap_remove(id) else continue
    if not is_commit { continue }
    if @tables[at].dropped is not none {
      @note_late_alteration(at + 1)
      continue
    }

    if draft.is_drop and not @tables[at].exists() { continue }
    @tables[at].names.extend(draft.names)
    @tables[at].mentions.extend(draft.mentions)
    if draft.is_drop { @note_drop(at + 1) }
  }

  for edit page in @pages {
    for edit slot in page.slots {
      if slot.holder != id { continue }
      if is_commit { slot.committed = slot.row }
      (slot.holder, slot.room) = (none, slot.row.bytes.size)
    }
  }

  if is_commit and not @backup.is_empty() { @note_states(altered) }
  @sessions[session] = Session { id: id + session_count }
}

fn Model.note_states(edit self, altered: [Int]) {
  for edit table in @tables {
    if not table.exists() { continue }
    var rows = Map<(Size, Size), Row>()
    for number, page in @pages {
      if not page.is_of(table.id) { continue }
      for at, slot in page.slots {
        if not slot.committed.bytes.is_empty() { rows[(number, at)] = slot.committed }
      }
    }

    table.states.push(State { lsn: @records.size, rows, is_named: altered.has(table.id) })
  }
}

// Whether a rollback has put back some of the table's rows, and has yet to put back others.
fn Model.is_rolling_back(self, table: Int) -> Bool {
  @sessions.any(session => {
    held = @slots_of(table).filter(slot => slot.holder == session.id)
    session.is_aborting and 0 < held.count(slot => slot.row == slot.committed) < held.size
  })
}

fn Model.note_late_alteration(edit self, id: Int) {
  if @backup.is_empty() { return }
  went_before_backup = @tables[id - 1].names.is_empty()
  for edit table in @tables {
    if not table.exists() { continue }
    table.hazards.add(
      if went_before_backup { :late_alteration_across_backup } else { :late_alteration }
    )
  }
}

fn Model.note_drop(edit self, id: Int) {
  slots = @slots_of(id)
  rows = slots.map(slot => slot.committed).filter(row => not row.bytes.is_empty())
  if @is_rolling_back(id) { @tables[id - 1].hazards.add(:drop_in_rollback) }
  @tables[id - 1].dropped = Dropped {
    lsn: @records.size,
    csv: @tables[id - 1].csv(rows),
    rows,
    unfinished_transactions: Set.of(slots.filter_map(slot => slot.holder)).size,
  }
}

fn Model.allocate(edit self, owner: Int) {
  number = @pick_page(page => page.is_free) else @pages.size
  if number == @pages.size { @pages.push(Page { owner }) } else { @pages[number] = Page { owner } }
  @log(4, le(4, number) + le(4, owner))
}

// A dropped table's page can be freed with its locks, and then there's nothing left to roll back.
fn Model.free_page(edit self) {
  is_dropped = @tables.map(table => table.dropped is not none)
  number = @pick_page(page => {
    is_unused = page.slots.all(slot => slot.holder is none and slot.row.bytes.is_empty())
    not page.is_free and (is_unused or is_dropped[page.owner - 1])
  }) else return

  for edit session in @sessions {
    if session.undo.any(undo => undo.page == number) { session.lost_pages.push(number) }
    session.undo.retain(undo => undo.page != number)
  }

  @pages[number].is_free = true
  @log(5, le(4, number) + le(4, @pages[number].owner))
}

fn Model.back_up(edit self) {
  for at in 0..@tables.size {
    if @is_rolling_back(at + 1) { @tables[at].hazards.add(:backup_in_rollback) }
    if not @tables[at].drafts.is_empty() { @tables[at].hazards.add(:backup_in_alteration) }
    @tables[at].names = copy @tables[at].names.last_items(Int(@tables[at].exists()))
    @tables[at].mentions = @tables[at].names.map(name => Mention { name, lsn: 0 })
  }

  @backup_lsn = @records.size
  @note_states([])
  open = @sessions.filter_map(session => session.first_lsn.map(first => (session.id, first)))
  @first_needed_lsn = open.map(((_, first)) => first).min() else (@records.size + 1)
  listed = @tables
    .filter(table => table.exists())
    .map(table => (table.id, writer.definition(table.names[0], table.columns)))
  owners = @pages.map(page => if page.is_free { 0 } else { page.owner })
  manifest = writer.manifest(listed, open)
  @backup = writer.backup_start(@records.size, @page_size, manifest, owners, @database)
  for number, page in @pages {
    rows = page.slots.map(slot => slot.row.bytes)
    @backup.append(writer.page(@page_size, number, page.owner, rows, junk: any_number(edit @rng)))
    if page.is_free { continue }
    edit owner = @tables[page.owner - 1]
    owner.backup_pages.push(number)
    if @sessions.any(session => session.lost_pages.has(number)) {
      owner.hazards.add(:inherited_page)
    }
  }
}
