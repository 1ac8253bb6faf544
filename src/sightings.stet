// Looks past a break in the log, for drops that a refusal should mention.
import ./backup { Snapshot }
import ./catalog { Catalog }
import ./ids { Lsn, TableId, TransactionId }
import ./log { Archive, Break }
import ./record { CatalogChange, Record }
import ./row { Name }

// A drop that may commit past a break. It can't be restored, but it may be the one that the user
// means. `names` has those of the table's names that the catalog may have missed. `lsn` is the
// commit of its first drop, or if no commit can be seen, the first drop's own record.
pub data LaterDrop { id: TableId, names: List<Name>, lsn: Lsn }

// The record of each drop before the break, whatever became of it. The catalog doesn't keep those,
// so the first pass notes them in case the log breaks.
pub type LoggedDrops { lsns: Map<(TransactionId, TableId), Lsn> = Map() }

pub fn LoggedDrops.new() -> LoggedDrops { LoggedDrops {} }

pub fn LoggedDrops.note(edit self, lsn: Lsn, record: Record) {
  if record is :catalog(transaction, id, :drop(_)) {
    _ = @lsns.get_or_insert((transaction, id), lsn)
  }
}

// A catalog change that the catalog hasn't carried out, since the log broke first.
data Sighting { id: TableId, name: Name, drop_lsn: Lsn? }

data Changes {
  known: read Catalog,
  unended: Map<TransactionId, List<Sighting>> = Map(),
  names: Map<TableId, List<Name>> = Map(),
  first_drops: Map<TableId, Lsn> = Map(),
  // A table that isn't known may have been created in a lost record, unless it's in one of these.
  creators: Map<TableId, TransactionId> = Map(),
  absent: Set<TableId> = Set(),
}

// A commit may have been lost, so a transaction counts unless it's seen to abort, or the backup
// shows that it had ended.
pub fn later_drops(
  snapshot: Snapshot,
  archive: Archive,
  first_break: Break,
  known: Catalog,
  logged: LoggedDrops,
) -> List<LaterDrop> {
  var changes = Changes { known }
  for transaction, waiting in known.uncommitted {
    for (id, change) in waiting {
      changes.see(transaction, id, change, logged.lsns.get((transaction, id)))
    }
  }

  for (_, id), _ in logged.lsns { changes.see_earlier_drop(id) }

  each_readable_record(archive, first_break, (lsn, record) => match record {
    :catalog(_, id, change) if snapshot.has_settled(lsn, record) => if change is :drop(_) {
      changes.see_earlier_drop(id)
    }
    :catalog(transaction, id, change) => changes.see(transaction, id, change, lsn)
    :commit(transaction, _) if lsn > snapshot.lsn => changes.commit(transaction, lsn)
    :commit(transaction, _) | :abort(transaction) => changes.discard(transaction)
    :change(_) | :allocate(_, _) | :free(_, _) => {}
  })

  // A lost commit may have come before the table's drop, so these names count regardless.
  unended = changes.unended.values().join([])
  for each in unended.sorted_by(each => each.drop_lsn else 0) { changes.add(each, each.drop_lsn) }

  changes.first_drops
    .map((id, lsn) => LaterDrop { id, names: changes.names[id], lsn })
    .filter(drop => changes.may_exist(drop.id))
    .sorted_by(drop => drop.lsn)
}

fn Changes.may_exist(self, id: TableId) -> Bool {
  if @known.tables.get(id) is some(table) { table.dropped is none } else { not @absent.has(id) }
}

// Only a drop needs its `lsn`. A table that one transaction both makes and drops never exists.
fn Changes.see(
  edit self,
  transaction: TransactionId,
  id: TableId,
  change: CatalogChange,
  lsn: Lsn?,
) {
  drop_lsn = if change is :drop(_) { lsn } else { none }
  @unended.get_or_insert(transaction, []).push(Sighting { id, name: change.name(), drop_lsn })
  match change {
    :create(_, _) if not @known.tables.has(id) => _ = @creators.get_or_insert(id, transaction)
    :drop(_) if @creators.get(id) == transaction => @absent.add(id)
    else => {}
  }
}

// This drop was logged before the break, or had ended by the backup. So if its table is neither
// known nor being created, it's gone.
fn Changes.see_earlier_drop(edit self, id: TableId) {
  if not @creators.has(id) { @absent.add(id) }
}

fn Changes.commit(edit self, transaction: TransactionId, lsn: Lsn) {
  for each in @unended.swap_remove(transaction) else [] {
    // A drop that committed before the table's create did nothing.
    if @creators.get(each.id) == transaction { _ = @first_drops.swap_remove(each.id) }
    if not @first_drops.has(each.id) { @add(each, each.drop_lsn.map(_ => lsn)) }
  }
}

fn Changes.discard(edit self, transaction: TransactionId) {
  for each in @unended.swap_remove(transaction) else [] {
    if @creators.get(each.id) == transaction { @absent.add(each.id) }
  }
}

fn Changes.add(edit self, seen: Sighting, dropped_at: Lsn?) {
  @names.get_or_insert(seen.id, []).push(seen.name)
  if dropped_at is some(lsn) { _ = @first_drops.get_or_insert(seen.id, lsn) }
}

// A segment can't be read past damage, but it can past a contradiction.
fn each_readable_record(archive: Archive, first_break: Break, visit: fn(Lsn, Record)) {
  end = archive.last_lsn()
  var start: Lsn? = if first_break.cause is :contradictory(_) {
    first_break.lsn
  } else {
    archive.next_segment_after(first_break.lsn)
  }

  while start is some(first) {
    archive.each_record(first, end, (lsn, record) => visit(lsn, record)) catch another {
      start = archive.next_segment_after(another.lsn)
      continue
    }

    return
  }
}
