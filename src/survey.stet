// The first pass over the log, which follows only the catalog and the times of commits.
import ./backup { Snapshot }
import ./before { TimeSearch }
import ./catalog { Alteration, Catalog }
import ./ids { Lsn, TransactionId }
import ./log { Archive, Break }
import ./record { Contradiction, Record }
import ./sightings { LaterDrop, LoggedDrops }

pub data Survey {
  catalog: Catalog,  // As of the first break, or else the end of the log.
  next_lsn: Int,     // The first record that the catalog hasn't had.
  backup_lsn: Lsn,
  last_lsn: Lsn,
  last_commit: Moment? = none,  // The time of the last one that was followed after the backup.
  first_break: Break? = none,
  later_drops: List<LaterDrop> = [],
  search: TimeSearch? = none,
  records: ProofOnly<List<Record>> = proof_only([]),
}

// FORMAT.md numbers records up to this. A claim takes it from there, and not from Lsn's range.
const last_possible_lsn = 1 << 62

// The catalog changes that a transaction has logged, and hasn't yet committed or aborted. Here and
// below, `records` is the log from the backup's first needed record.
spec fn waiting(snapshot: Snapshot, records: [Record], transaction: TransactionId) -> [Alteration] {
  latest = records.last() else return []
  earlier = waiting(snapshot, records[..records.size - 1], transaction)
  is_in_backup = snapshot.first_needed_lsn() + records.size - 1 <= snapshot.lsn
  if is_in_backup and not snapshot.open_transactions.has(transaction) { return earlier }
  match latest {
    :catalog(author, id, change) if author == transaction => earlier + [(id, change)]
    :commit(ended, _) | :abort(ended) if ended == transaction => []
    else => earlier
  }
}

// The catalog changes that record `lsn` commits, if it's a commit from after the backup.
spec fn committed_by(snapshot: Snapshot, records: [Record], lsn: Lsn) -> [Alteration] {
  at = lsn - snapshot.first_needed_lsn()
  if lsn > snapshot.lsn and 0 <= at < records.size and records[at] is :commit(transaction, _) {
    waiting(snapshot, records[..at], transaction)
  } else {
    []
  }
}

spec fn Survey.has_true_lives(self, snapshot: Snapshot) -> Bool {
  every id, table in @catalog.tables {
    has_true_create = if table.created is some(create) {
      catalog.creates(committed_by(snapshot, @records, create.lsn), id)
    } else {
      any entry in snapshot.tables { entry.id == id }
    }

    has_true_create
      and if table.dropped is some(drop) {
        catalog.drops(committed_by(snapshot, @records, drop.lsn), id)
      }
  }
}

// Whether `commit` is the first commit after the backup, or else there's none. Only those at `from`
// or later count, if that's given.
spec fn is_first_commit(
  snapshot: Snapshot,
  records: [Record],
  from: Moment?,
  commit: Lsn?,
) -> Bool {
  first = snapshot.first_needed_lsn()
  (if commit is some(lsn) { first <= lsn < first + records.size }) and every at, record in records {
    counts = first + at > snapshot.lsn
      and record is :commit(_, time)
      and not (from is some(earliest) and time < earliest)
    if not (commit is some(lsn) and lsn < first + at) { counts == (commit == first + at) }
  }
}

// The time of the last commit after the backup, in the log's order.
spec fn last_commit_time(snapshot: Snapshot, records: [Record]) -> Moment? {
  latest = records.last() else return none
  if snapshot.first_needed_lsn() + records.size - 1 <= snapshot.lsn { return none }
  if latest is :commit(_, time) { return time }
  last_commit_time(snapshot, records[..records.size - 1])
}

spec fn Survey.has_true_times(self, snapshot: Snapshot) -> Bool {
  @last_commit == last_commit_time(snapshot, @records)
    and if @search is some(search) {
      is_first_commit(snapshot, @records, none, search.first_commit)
        and is_first_commit(snapshot, @records, search.time, search.picked_commit)
    }
}

spec fn Survey.is_in_step(self, snapshot: Snapshot) -> Bool {
  every transaction: TransactionId {
    @catalog.pending(transaction) == waiting(snapshot, @records, transaction)
  }
}

// A break isn't a failure yet, since the moment that's wanted may come before it.
pub fn Survey.new(snapshot: Snapshot, archive: Archive, time: Moment? = none) -> Survey {
  // Each record is followed just as it was read from the log, under its own number.
  claim before Survey.follow(_, _, lsn, given) {
    last record.decode(_, lsn) returned decoded and decoded == given
  }

  claim result.backup_lsn == snapshot.lsn

  // It stops short of the log's end only at a break.
  claim result.last_lsn == max(archive.last_lsn(), snapshot.lsn)
  claim if result.first_break is none { result.next_lsn == result.last_lsn + 1 }

  // Nor is the log taken to end while a file that may be the rest of it is unread. But no file can
  // hold more of a log that has used up its numbers.
  claim if result.first_break is none and result.last_lsn < last_possible_lsn {
    every file in archive.ignored { not file.may_be_ours }
  }

  // A break is at the first record that wasn't followed, so all before it is known.
  claim if result.first_break is some(first_break) { first_break.lsn == result.next_lsn }

  // A table counts as created or dropped only at the commit of a transaction that did that to it.
  claim result.has_true_lives(snapshot)

  // The commit that's found for a time is the first in the log's order, and the last commit is
  // the last in that order, whatever the clock did.
  claim result.search?.time == time and result.has_true_times(snapshot)

  last_lsn = max(archive.last_lsn(), snapshot.lsn)
  var survey = Survey {
    catalog: Catalog.new(snapshot.tables),
    next_lsn: snapshot.first_needed_lsn(),
    backup_lsn: snapshot.lsn,
    last_lsn,
    search: time.map(asked => TimeSearch { time: asked }),
  }

  var logged = LoggedDrops.new()
  survey.follow_all(snapshot, archive, last_lsn, edit logged) catch first_break {
    survey.first_break = first_break
  }

  if survey.first_break is none { survey.first_break = archive.break_after(last_lsn) }
  if survey.first_break is some(first_break) {
    survey.later_drops =
      sightings.later_drops(snapshot, archive, first_break, survey.catalog, logged)
  }

  survey
}

fn Survey.follow_all(
  edit self,
  snapshot: Snapshot,
  archive: Archive,
  last_lsn: Lsn,
  edit logged: LoggedDrops,
) fails Break {
  proved require @next_lsn == snapshot.first_needed_lsn() + @records.size, @next_lsn <= last_lsn + 1
  proved require @is_in_step(snapshot), @has_true_lives(snapshot), @has_true_times(snapshot)

  claim @has_true_lives(snapshot) and @has_true_times(snapshot)
  claim @search?.time == old @search?.time and if succeeds { @next_lsn == last_lsn + 1 }
  claim if fails Break { lsn, .. } { lsn == @next_lsn }

  archive.each_record(@next_lsn, last_lsn, (lsn, record) => {
    invariant @next_lsn == snapshot.first_needed_lsn() + @records.size
    invariant @is_in_step(snapshot) and @has_true_lives(snapshot) and @has_true_times(snapshot)
    invariant @search?.time == old @search?.time

    @follow(snapshot, lsn, record) catch e { fail Break { lsn, cause: :contradictory(e) } }
    logged.note(lsn, record)
  })
}

fn Survey.follow(edit self, snapshot: Snapshot, lsn: Lsn, record: Record) fails Contradiction {
  // No record is left out, repeated or out of order.
  proved require lsn == @next_lsn, lsn == snapshot.first_needed_lsn() + @records.size
  proved require @is_in_step(snapshot), @has_true_lives(snapshot), @has_true_times(snapshot)

  claim @has_true_lives(snapshot) and @has_true_times(snapshot)
  claim @search?.time == old @search?.time and if fails { @next_lsn == lsn }
  claim if succeeds {
    @next_lsn == lsn + 1 and @records == old @records + [record] and @is_in_step(snapshot)
  }

  if not snapshot.has_settled(lsn, record) {
    if lsn <= snapshot.lsn and record is :commit(_, _) | :abort(_) { fail :ended_early }
    @catalog.apply(lsn, record)
    if record is :commit(_, time) {
      @last_commit = time
      if edit @search is some(search) { search.note_commit(lsn, time) }
    }
  }

  @next_lsn += 1
  @records = proof_only(@records + [record])
}
