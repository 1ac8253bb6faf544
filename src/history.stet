// Replays one table through its life, and notes what each commit did to it.
import io
import time
import ./backup { Backup }
import ./catalog { Commit }
import ./choice { Span }
import ./ids { Lsn, TransactionId }
import ./log { Archive, Break }
import ./record { Record }
import ./replay { Replay }
import ./scratch { Address, Effect }

const header = "record,time,inserted,updated,deleted,rows,event\n"

pub type Event = create | rename | drop

pub data Line {
  commit: Commit,
  inserted: Size = 0,
  updated: Size = 0,
  deleted: Size = 0,
  rows: Size = 0,
  event: Event? = none,
}

type History {
  replay: Replay,
  renamers: Set<TransactionId> = Set(),  // The open transactions that have renamed the table.
  rows: Size = 0,
  lines: List<Line> = [],
}

pub fn run(backup: Backup, archive: Archive, span: Span) -> List<Line> {
  require backup.snapshot.lsn < span.first <= span.last

  var history = History { replay: Replay.start(backup, span.table.id) }
  archive.each_record(backup.snapshot.first_needed_lsn(), span.first - 1, (lsn, record) => {
    history.apply(lsn, record)
  })

  rows = history.replay.scratch.row_addresses().size
  history.rows = rows
  if span.table.created is some(commit) {
    history.lines.push(Line { commit, inserted: rows, rows, event: :create })
  }

  if span.first < span.last {
    archive.each_record(span.first, span.last - 1, (lsn, record) => history.follow(lsn, record))
  }

  // The drop's commit isn't replayed, so its own changes never count.
  if span.table.dropped is some(commit) {
    history.lines.push(Line { commit, deleted: history.rows, event: :drop })
  }

  take history.lines
}

// Replays a record without giving it a line.
fn History.apply(edit self, lsn: Lsn, record: Record) fails Break {
  proved require lsn == @replay.next_lsn

  _ = @replay.apply(lsn, record) catch e { fail Break { lsn, cause: :contradictory(e) } }
  match record {
    :catalog(transaction, table, :rename(_)) if table == @replay.scratch.table =>
      @renamers.add(transaction)
    :commit(transaction, _) | :abort(transaction) => _ = @renamers.swap_remove(transaction)
    else => {}
  }
}

// Replays a record from a time when the table exists, and gives it a line if it changes the table.
fn History.follow(edit self, lsn: Lsn, record: Record) fails Break {
  proved require lsn == @replay.next_lsn

  if record is :commit(transaction, time) {
    effects = @replay.scratch.effects_of(transaction)
    event: Event? = if @renamers.has(transaction) { :rename } else { none }
    if not effects.is_empty() or event is not none {
      @add_line(Commit { lsn, time }, effects, event)
    }
  }

  @apply(lsn, record)
}

fn History.add_line(edit self, commit: Commit, effects: Map<Address, Effect>, event: Event?) {
  inserted = effects.count((_, effect) => effect is :inserted)
  updated = effects.count((_, effect) => effect is :updated)
  deleted = effects.count((_, effect) => effect is :deleted)
  @rows += inserted - deleted
  @lines.push(Line { commit, inserted, updated, deleted, rows: @rows, event })
}

pub fn Line.csv(self) -> Text {
  counts = "{@inserted},{@updated},{@deleted},{@rows}"
  "{@commit.lsn},{time.format(@commit.time)},{counts},{@event?.name else ""}\n"
}

pub spec fn output(lines: [Line]) -> [u8] {
  header.bytes + lines.flat_map(line => line.csv().bytes)
}

pub fn print(lines: [Line]) fails io.Error {
  claim if succeeds { io.printed() == output(lines) }

  io.with_stdout(add => {
    add(header)
    for line in lines { add(line.csv()) }
  })
}
