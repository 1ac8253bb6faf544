// Looks past a break in the log, for drops that a refusal should mention. As in the catalog, each
// create, rename and drop waits for its transaction to end. But here any record may be lost, so
// what isn't seen to fail may have happened.
import ./backup { Snapshot }
import ./catalog { Catalog }
import ./ids { Lsn, TableId, TransactionId }
import ./log { Archive, Break }
import ./record { Record }
import ./row { Name }

// A drop that may commit past a break. It can't be restored, but it may be the one that the user
// means. `names` has those of the table's names that the catalog may have missed. `lsn` is the
// commit of its first drop, or if no commit can be seen, the first drop's own record.
pub data LaterDrop { id: TableId, names: List<Name>, lsn: Lsn }

// The record of each drop before the break, whatever became of it. The catalog doesn't keep those,
// so the first pass notes them in case the log breaks.
pub type LoggedDrops { lsns: Map<(TransactionId, TableId), Lsn> = Map() }

pub fn LoggedDrops.new() -> LoggedDrops { LoggedDrops {} }

pub fn LoggedDrops.note(edit self, lsn: Lsn, record: Record) {
  if record is :catalog(transaction, id, :drop(_)) {
    _ = @lsns.get_or_insert((transaction, id), lsn)
  }
}

// A create, a rename or a drop that the catalog hasn't carried out, since the log broke first. Each
// gives its table a name, and only a drop has a `drop_lsn`, which is its own record.
data Sighting { id: TableId, name: Name, drop_lsn: Lsn? = none }

// What the search has learned of one table.
data Evidence {
  names: List<Name> = [],          // Those from the sightings that count.
  first_drop: Lsn? = none,         // This becomes its LaterDrop's `lsn`.
  creator: TransactionId? = none,  // Set if its create was seen, and the catalog doesn't have it.
  is_ruled_out: Bool = false,      // It never existed, or was gone by the break.
}

data DropSearch {
  known: read Catalog,                                  // As of the break.
  unended: Map<TransactionId, List<Sighting>> = Map(),  // Each waits for its commit or abort.
  evidence: Map<TableId, Evidence> = Map(),
}

// Returns the drops in the order of their records.
pub fn later_drops(
  snapshot: Snapshot,
  archive: Archive,
  first_break: Break,
  known: Catalog,
  logged: LoggedDrops,
) -> List<LaterDrop> {
  var search = DropSearch.at_break(known, logged)
  each_readable_record(archive, first_break, (lsn, record) => search.follow(snapshot, lsn, record))
  search.count_unended()
  search.drops()
}

// Starts with the changes that were still waiting at the break, and the drops from before it.
fn DropSearch.at_break(known: Catalog, logged: LoggedDrops) -> DropSearch {
  var search = DropSearch { known }
  for transaction, waiting in known.uncommitted {
    for (id, change) in waiting {
      match change {
        :create(name, _) => search.hold_create(transaction, id, name)
        :rename(name) => search.hold(transaction, Sighting { id, name })
        :drop(name) => search.hold_drop(transaction, id, name, logged.lsns[(transaction, id)])
      }
    }
  }

  for (_, id), _ in logged.lsns { search.note_earlier_drop(id) }
  search
}

// Takes a record from past the break. That may still be before the backup, whose catalog has all
// that had ended by then.
fn DropSearch.follow(edit self, snapshot: Snapshot, lsn: Lsn, record: Record) {
  match record {
    :catalog(_, id, change) if snapshot.has_settled(lsn, record) => if change is :drop(_) {
      @note_earlier_drop(id)
    }
    :catalog(transaction, id, :create(name, _)) => @hold_create(transaction, id, name)
    :catalog(transaction, id, :rename(name)) => @hold(transaction, Sighting { id, name })
    :catalog(transaction, id, :drop(name)) => @hold_drop(transaction, id, name, lsn)
    :commit(transaction, _) if lsn > snapshot.lsn => @commit(transaction, lsn)
    :commit(transaction, _) | :abort(transaction) => @discard(transaction)
    :change(_) | :allocate(_, _) | :free(_, _) => {}
  }
}

// Keeps a sighting until its transaction ends.
fn DropSearch.hold(edit self, transaction: TransactionId, take sighting: Sighting) {
  @unended.get_or_insert(transaction, []).push(sighting)
}

fn DropSearch.hold_create(edit self, transaction: TransactionId, id: TableId, name: Name) {
  @hold(transaction, Sighting { id, name })
  edit seen = @evidence.get_or_insert(id, Evidence {})
  if seen.creator is none and not @known.tables.has(id) { seen.creator = transaction }
}

fn DropSearch.hold_drop(edit self, transaction: TransactionId, id: TableId, name: Name, lsn: Lsn) {
  @hold(transaction, Sighting { id, name, drop_lsn: lsn })
  @rule_out_if_created_by(transaction, id)
}

// A table never exists for anyone else if its creator drops it or doesn't commit.
fn DropSearch.rule_out_if_created_by(edit self, transaction: TransactionId, id: TableId) {
  if edit @evidence.get(id) is some(seen) and seen.creator == transaction {
    seen.is_ruled_out = true
  }
}

// This drop was logged before the break, or had ended by the backup. So if its table is neither
// known nor being created, it's gone.
fn DropSearch.note_earlier_drop(edit self, id: TableId) {
  if @known.tables.has(id) { return }
  edit seen = @evidence.get_or_insert(id, Evidence {})
  if seen.creator is none { seen.is_ruled_out = true }
}

// Counts a transaction's sightings, apart from any whose table has been dropped by now.
fn DropSearch.commit(edit self, transaction: TransactionId, lsn: Lsn) {
  for each in @unended.swap_remove(transaction) else [] {
    edit seen = @evidence.get_or_insert(each.id, Evidence {})

    // A drop that committed before the table's create did nothing.
    if seen.creator == transaction { seen.first_drop = none }
    if seen.first_drop is none {
      seen.count(each.name, dropped_at: each.drop_lsn.map(_ => lsn))
    }
  }
}

fn DropSearch.discard(edit self, transaction: TransactionId) {
  for each in @unended.swap_remove(transaction) else [] {
    @rule_out_if_created_by(transaction, each.id)
  }
}

// A transaction whose end wasn't seen may have committed in a lost record. That may have come
// before its table's drop, so these sightings count regardless.
fn DropSearch.count_unended(edit self) {
  sightings = @unended.values().join([])
  for each in sightings.sorted_by(each => each.drop_lsn else 0) {
    @evidence.get_or_insert(each.id, Evidence {}).count(each.name, dropped_at: each.drop_lsn)
  }
}

// Takes it that a sighting took effect.
fn Evidence.count(edit self, name: Name, dropped_at: Lsn?) {
  @names.push(name)
  if @first_drop is none { @first_drop = dropped_at }
}

fn DropSearch.drops(self) -> List<LaterDrop> {
  @evidence
    .filter_map((id, seen) => seen.first_drop.map(lsn => LaterDrop { id, names: seen.names, lsn }))
    .filter(drop => @may_exist(drop.id))
    .sorted_by(drop => drop.lsn)
}

// A table that the catalog doesn't have may have been created in a lost record.
fn DropSearch.may_exist(self, id: TableId) -> Bool {
  if @known.tables.get(id) is some(table) { return table.dropped is none }
  not @evidence[id].is_ruled_out
}

// A segment can't be read past damage, but it can past a contradiction.
fn each_readable_record(archive: Archive, first_break: Break, visit: fn(Lsn, Record)) {
  end = archive.last_lsn()
  var start: Lsn? = if first_break.cause is :contradictory(_) {
    first_break.lsn
  } else {
    archive.next_segment_after(first_break.lsn)
  }

  while start is some(first) {
    archive.each_record(first, end, (lsn, record) => visit(lsn, record)) catch another {
      start = archive.next_segment_after(another.lsn)
      continue
    }

    return
  }
}
