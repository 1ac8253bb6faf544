// Replays one table through its life, and notes what each commit did to it.
import io
import time
import ./backup { Backup }
import ./catalog { Commit }
import ./choice { Lifetime }
import ./ids { Lsn, TransactionId }
import ./log { Archive, Break }
import ./record { Record }
import ./replay { Replay, has_full_rows }
import ./scratch { Address, Effect, Scratch, difference }

const header = "record,time,inserted,updated,deleted,rows,event\n"

pub type Event = create | rename | drop

pub data Line {
  commit: Commit,
  inserted: Size = 0,
  updated: Size = 0,
  deleted: Size = 0,
  rows: Size = 0,
  event: Event? = none,
}

spec fn Line.counts(self, effects: Map<Address, Effect>) -> Bool {
  @inserted == effects.values().count(effect => effect is :inserted)
    and @updated == effects.values().count(effect => effect is :updated)
    and @deleted == effects.values().count(effect => effect is :deleted)
}

type History {
  replay: Replay,
  renamers: Set<TransactionId> = Set(),  // The open transactions that have renamed the table.
  rows: Size = 0,
  lines: List<Line> = [],
  filled: ProofOnly<SpecSet<Address>> = proof_only(SpecSet<Address>()),
}

// Whether `rows` is the number of slots to which a full restore gives a row.
spec fn History.has_true_count(self) -> Bool {
  @rows == @filled.size()
    and every address: Address { @filled.has(address) == (@replay.full_row(address).size > 0) }
}

pub fn run(backup: Backup, archive: Archive, lifetime: Lifetime) -> List<Line> {
  require backup.snapshot.lsn < lifetime.first <= lifetime.last

  // Each record is replayed just as it was read from the log, under its own number.
  claim before Replay.apply(_, lsn, given) {
    last record.decode(_, lsn) returned decoded and decoded == given
  }

  var history = History { replay: Replay.start(backup, lifetime.table.id) }
  archive.each_record(backup.snapshot.first_needed_lsn(), lifetime.first - 1, (lsn, record) => {
    invariant history.replay.is_in_step()

    history.apply(lsn, record)
  })

  history.count_rows()
  rows = history.rows
  if lifetime.table.created is some(commit) {
    history.lines.push(Line { commit, inserted: rows, rows, event: :create })
  }

  if lifetime.first < lifetime.last {
    archive.each_record(lifetime.first, lifetime.last - 1, (lsn, record) => {
      invariant history.replay.is_in_step() and history.has_true_count()

      history.follow(lsn, record)
    })
  }

  // The drop's commit isn't replayed, so its own changes never count.
  prove history.replay.next_lsn == lifetime.last and history.has_true_count()
  if lifetime.table.dropped is some(commit) {
    history.lines.push(Line { commit, deleted: history.rows, event: :drop })
  }

  take history.lines
}

fn History.count_rows(edit self) {
  proved require @replay.is_in_step()

  claim @has_true_count() and identical(@replay, old @replay)

  addresses = @replay.scratch.row_addresses()
  @rows = addresses.size
  @filled = proof_only(SpecSet.of(addresses))
  proof has_full_rows(@replay)
}

// Replays a record without giving it a line.
fn History.apply(edit self, lsn: Lsn, record: Record) fails Break {
  proved require lsn == @replay.next_lsn

  _ = @replay.apply(lsn, record) catch e { fail Break { lsn, cause: :contradictory(e) } }
  match record {
    :catalog(transaction, table, :rename(_)) if table == @replay.scratch.table =>
      @renamers.add(transaction)
    :commit(transaction, _) | :abort(transaction) => _ = @renamers.swap_remove(transaction)
    else => {}
  }
}

// Replays a record from a time when the table exists, and gives it a line if it changes the table.
fn History.follow(edit self, lsn: Lsn, record: Record) fails Break {
  proved require lsn == @replay.next_lsn, lsn > @replay.snapshot.lsn
  proved require @replay.is_in_step(), @has_true_count()

  claim if succeeds { @replay.is_in_step() and @has_true_count() }

  // Between lines, a full restore's rows don't change.
  claim if succeeds and @lines.size == old @lines.size {
    @lines == old @lines
      and every address: Address { @replay.full_row(address) == (old @replay).full_row(address) }
  }

  // A line is this commit's, and counts exactly the difference that it makes to a full restore.
  claim if succeeds and @lines.size != old @lines.size {
    @lines.last() is some(line)
      and @lines == old @lines + [line]
      and record is :commit(_, time)
      and line.commit == Commit { lsn, time }
      and line.rows == @rows
      and any Scratch.effects_of returned effects {
        line.counts(effects) and every address: Address {
          effects.get(address)
            == difference((old @replay).full_row(address), @replay.full_row(address))
        }
      }
  }

  proof has_full_rows(@replay)
  if record is :commit(transaction, time) {
    effects = @replay.scratch.effects_of(transaction)
    event: Event? = if @renamers.has(transaction) { :rename } else { none }
    if not effects.is_empty() or event is not none {
      @add_line(Commit { lsn, time }, effects, event)
    }
  }

  @apply(lsn, record)
  proof has_full_rows(@replay)
}

fn History.add_line(edit self, commit: Commit, effects: Map<Address, Effect>, event: Event?) {
  proved require @rows == @filled.size()
  proved require every address, effect in effects {
    @filled.has(address) == (effect is not :inserted)
  }

  claim @lines.last() is some(line)
    and @lines == old @lines + [line]
    and line.commit == commit
    and line.rows == @rows
    and line.counts(effects)
  claim @rows == @filled.size() and every address: Address {
    @filled.has(address)
      == if effects.get(address) is some(effect) {
        effect is not :deleted
      } else {
        (old @filled).has(address)
      }
  }

  var inserted = 0, updated = 0, deleted = 0
  for address, effect in effects {
    invariant @filled.size() == @rows + inserted - deleted
    invariant every key: Address {
      @filled.has(key)
        == if effects.get(key) is some(done) and not _rest.has(key) {
          done is not :deleted
        } else {
          (old @filled).has(key)
        }
    }

    match effect {
      :inserted => inserted += 1
      :updated => updated += 1
      :deleted => deleted += 1
    }

    @filled = proof_only(
      if effect is :deleted { @filled.without(address) } else { @filled.with_key(address) }
    )
  }

  @rows += inserted - deleted
  @lines.push(Line { commit, inserted, updated, deleted, rows: @rows, event })
}

pub fn Line.csv(self) -> Text {
  counts = "{@inserted},{@updated},{@deleted},{@rows}"
  "{@commit.lsn},{time.format(@commit.time)},{counts},{@event?.name else ""}\n"
}

pub spec fn output(lines: [Line]) -> [u8] {
  header.bytes + lines.flat_map(line => line.csv().bytes)
}

pub fn print(lines: [Line]) fails io.Error {
  claim if succeeds { io.printed() == output(lines) }

  io.with_stdout(add => {
    add(header)
    for line in lines { add(line.csv()) }
  })
}
