// The first pass over the log, which follows only the catalog and the times of commits.
import ./backup { Snapshot }
import ./catalog { Alteration, Catalog }
import ./ids { Lsn, TableId, TransactionId }
import ./log { Archive, Break }
import ./moment { TimeSearch }
import ./record { Contradiction, Record }
import ./row { Name }

// A drop past a break. It can't be restored, but it may be the one that the user means. `names` has
// those of the table's names that the catalog may have missed.
pub data LaterDrop { id: TableId, names: List<Name>, lsn: Lsn }

pub data Survey {
  catalog: Catalog,  // As of the first break, or else the end of the log.
  next_lsn: Int,     // The first record that the catalog hasn't had.
  backup_lsn: Lsn,
  last_lsn: Lsn,
  last_commit: Moment? = none,  // The time of the last one that was followed after the backup.
  first_break: Break? = none,
  later_drops: List<LaterDrop> = [],
  search: TimeSearch? = none,
  records: ProofOnly<List<Record>> = proof_only([]),
}

// The catalog changes that a transaction has logged, and hasn't yet committed or aborted. Here and
// below, `records` is the log from the backup's first needed record.
spec fn waiting(snapshot: Snapshot, records: [Record], transaction: TransactionId) -> [Alteration] {
  latest = records.last() else return []
  earlier = waiting(snapshot, records[..records.size - 1], transaction)
  is_in_backup = snapshot.first_needed_lsn() + records.size - 1 <= snapshot.lsn
  if is_in_backup and not snapshot.open_transactions.has(transaction) { return earlier }
  match latest {
    :catalog(author, id, change) if author == transaction => earlier + [(id, change)]
    :commit(ended, _) | :abort(ended) if ended == transaction => []
    else => earlier
  }
}

// The catalog changes that record `lsn` commits, if it's a commit from after the backup.
spec fn committed_by(snapshot: Snapshot, records: [Record], lsn: Lsn) -> [Alteration] {
  at = lsn - snapshot.first_needed_lsn()
  if lsn > snapshot.lsn and 0 <= at < records.size and records[at] is :commit(transaction, _) {
    waiting(snapshot, records[..at], transaction)
  } else {
    []
  }
}

spec fn Survey.has_true_lives(self, snapshot: Snapshot) -> Bool {
  every id, table in @catalog.tables {
    has_true_create = if table.created is some(create) {
      catalog.creates(committed_by(snapshot, @records, create.lsn), id)
    } else {
      any entry in snapshot.tables { entry.id == id }
    }

    has_true_create
      and if table.dropped is some(drop) {
        catalog.drops(committed_by(snapshot, @records, drop.lsn), id)
      }
  }
}

// Whether `found` is the first commit after the backup, or else there's none. Only those at `from`
// or later count, if that's given.
spec fn is_first_commit(snapshot: Snapshot, records: [Record], from: Moment?, found: Lsn?) -> Bool {
  first = snapshot.first_needed_lsn()
  (if found is some(lsn) { first <= lsn < first + records.size }) and every at, record in records {
    counts = first + at > snapshot.lsn
      and record is :commit(_, time)
      and not (from is some(earliest) and time < earliest)
    if not (found is some(lsn) and lsn < first + at) { counts == (found == first + at) }
  }
}

spec fn Survey.has_true_search(self, snapshot: Snapshot) -> Bool {
  if @search is some(search) {
    is_first_commit(snapshot, @records, none, search.first_commit)
      and is_first_commit(snapshot, @records, search.time, search.found)
  }
}

spec fn Survey.is_in_step(self, snapshot: Snapshot) -> Bool {
  every transaction: TransactionId {
    @catalog.pending(transaction) == waiting(snapshot, @records, transaction)
  }
}

// A break isn't a failure yet, since the moment that's wanted may come before it.
pub fn Survey.new(snapshot: Snapshot, archive: Archive, time: Moment? = none) -> Survey {
  // Each record is followed just as it was read from the log, under its own number.
  claim before Survey.follow(_, _, lsn, given) {
    last record.decode(_, lsn) returned decoded and decoded == given
  }

  claim result.backup_lsn == snapshot.lsn

  // It stops short of the log's end only at a break.
  claim if result.first_break is none { result.next_lsn > max(archive.last_lsn(), snapshot.lsn) }

  // Nor is the log taken to end while a file that may be the rest of it is unread.
  claim if result.first_break is none and result.last_lsn < 1 << 62 {
    every file in archive.ignored { not file.may_be_ours }
  }

  // A table counts as created or dropped only at the commit of a transaction that did that to it.
  claim result.has_true_lives(snapshot)

  // The commit that's found for a time is the first in the log's order, whatever the clock did.
  claim result.search?.time == time and result.has_true_search(snapshot)

  last_lsn = max(archive.last_lsn(), snapshot.lsn)
  var survey = Survey {
    catalog: Catalog.new(snapshot.tables),
    next_lsn: snapshot.first_needed_lsn(),
    backup_lsn: snapshot.lsn,
    last_lsn,
    search: time.map(asked => TimeSearch { time: asked }),
  }

  survey.follow_all(snapshot, archive, last_lsn) catch found { survey.first_break = found }
  if survey.first_break is none { survey.first_break = archive.break_after(last_lsn) }
  if survey.first_break is not none {
    survey.later_drops = drops_after(archive, survey.next_lsn, survey.catalog)
  }

  survey
}

fn Survey.follow_all(edit self, snapshot: Snapshot, archive: Archive, last_lsn: Lsn) fails Break {
  proved require @next_lsn == snapshot.first_needed_lsn() + @records.size
  proved require @is_in_step(snapshot), @has_true_lives(snapshot), @has_true_search(snapshot)

  claim @has_true_lives(snapshot) and @has_true_search(snapshot)
  claim @search?.time == old @search?.time and if succeeds { @next_lsn > last_lsn }

  archive.each_record(@next_lsn, last_lsn, (lsn, record) => {
    invariant @next_lsn == snapshot.first_needed_lsn() + @records.size
    invariant @is_in_step(snapshot) and @has_true_lives(snapshot) and @has_true_search(snapshot)
    invariant @search?.time == old @search?.time

    @follow(snapshot, lsn, record) catch e { fail Break { lsn, cause: :contradictory(e) } }
  })
}

fn Survey.follow(edit self, snapshot: Snapshot, lsn: Lsn, record: Record) fails Contradiction {
  // No record is left out, repeated or out of order.
  proved require lsn == @next_lsn, lsn == snapshot.first_needed_lsn() + @records.size
  proved require @is_in_step(snapshot), @has_true_lives(snapshot), @has_true_search(snapshot)

  claim @has_true_lives(snapshot) and @has_true_search(snapshot)
  claim @search?.time == old @search?.time
  claim if succeeds {
    @next_lsn == lsn + 1 and @records == old @records + [record] and @is_in_step(snapshot)
  }

  if not snapshot.has_settled(lsn, record) {
    if lsn <= snapshot.lsn and record is :commit(_, _) | :abort(_) { fail :ended_early }
    @catalog.apply(lsn, record)
    if record is :commit(_, time) {
      @last_commit = time
      if edit @search is some(search) { search.note_commit(lsn, time) }
    }
  }

  @next_lsn += 1
  @records = proof_only(@records + [record])
}

// A catalog change that the catalog hasn't carried out, since the log broke first.
data Sighting { id: TableId, name: Name, drop_lsn: Lsn? = none }

data LaterChanges {
  names: Map<TableId, List<Name>> = Map(),
  first_drops: Map<TableId, Lsn> = Map(),
}

fn LaterChanges.add(edit self, seen: Sighting) {
  @names.get_or_insert(seen.id, []).push(seen.name)
  if seen.drop_lsn is some(lsn) and not @first_drops.has(seen.id) { @first_drops[seen.id] = lsn }
}

// Looks for drops in as much as can be read of the segments that start after `broken_at`. A commit
// may have been lost, so a transaction counts unless it's seen to abort.
fn drops_after(archive: Archive, broken_at: Lsn, catalog: Catalog) -> List<LaterDrop> {
  var unended = Map<TransactionId, List<Sighting>>()
  for transaction, waiting in catalog.uncommitted {
    unended[transaction] = waiting.map(((id, change)) => Sighting { id, name: change.name() })
  }

  var later = LaterChanges {}
  each_readable_record(archive, broken_at, (lsn, record) => match record {
    :catalog(transaction, id, change) => {
      drop_lsn = if change is :drop(_) { some(lsn) } else { none }
      unended.get_or_insert(transaction, []).push(Sighting { id, name: change.name(), drop_lsn })
    }
    :commit(transaction, _) => if unended.swap_remove(transaction) is some(committed) {
      for each in committed {
        if not later.first_drops.has(each.id) { later.add(each) }
      }
    }
    :abort(transaction) => _ = unended.swap_remove(transaction)
    :change(_) | :allocate(_, _) | :free(_, _) => {}
  })

  // A lost commit may have come before the table's drop, so these names count regardless.
  for _, sightings in unended {
    for each in sightings { later.add(each) }
  }

  later.first_drops
    .map((id, lsn) => LaterDrop { id, names: later.names[id], lsn })
    .filter(drop => catalog.tables.get(drop.id)?.dropped is none)
    .sorted_by(drop => drop.lsn)
}

fn each_readable_record(archive: Archive, broken_at: Lsn, visit: fn(Lsn, Record)) {
  end = archive.last_lsn()
  var reached = broken_at
  while archive.next_segment_after(reached) is some(first) {
    reached = first
    archive.each_record(first, end, (lsn, record) => {
      reached = lsn
      visit(lsn, record)
    }) catch another {
      reached = max(reached, another.lsn)
    }
  }
}
