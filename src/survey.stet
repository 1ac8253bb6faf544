// The first pass over the log, which follows only the catalog.
import ./backup { Snapshot }
import ./catalog { Catalog }
import ./ids { Lsn, TableId, TransactionId }
import ./log { Archive, Break }
import ./record { Record }
import ./row { Name }

// A drop record past a break. It can't be restored, but it may be the one that the user means.
// `names` has those of the table's names that the catalog may have missed.
pub data LaterDrop { id: TableId, names: List<Name>, lsn: Lsn }

pub data Survey {
  catalog: Catalog,  // As of the first break, or else the end of the log.
  last_lsn: Lsn,
  first_break: Break? = none,
  later_drops: List<LaterDrop> = [],
}

// A break isn't a failure yet, since the drop that's wanted may come before it.
pub fn Survey.new(snapshot: Snapshot, archive: Archive) -> Survey {
  last_lsn = max(archive.last_lsn(), snapshot.lsn)
  var catalog = Catalog.new(snapshot.tables), reached: Lsn = snapshot.first_needed_lsn()
  archive.each_record(snapshot.first_needed_lsn(), last_lsn, (lsn, record) => {
    reached = lsn
    if snapshot.has_settled(lsn, record) { return }
    if lsn <= snapshot.lsn and record is :commit(_, _) | :abort(_) {
      fail Break { lsn, cause: :contradictory(:ended_early) }
    }

    catalog.apply(lsn, record) catch e { fail Break { lsn, cause: :contradictory(e) } }
  }) catch found {
    later_drops = drops_after(archive, max(reached, found.lsn), catalog)
    return Survey { catalog, last_lsn, first_break: found, later_drops }
  }

  Survey { catalog, last_lsn }
}

// Looks for drops in as much as can be read of the segments that start after `broken_at`. A commit
// may have been lost, so a transaction counts unless it's seen to abort.
fn drops_after(archive: Archive, broken_at: Lsn, catalog: Catalog) -> List<LaterDrop> {
  var changes = copy catalog.uncommitted, drops = List<(TransactionId, TableId, Lsn)>()
  each_readable_record(archive, broken_at, (lsn, record) => {
    if record is :abort(transaction) { _ = changes.swap_remove(transaction) }
    if record is :catalog(transaction, id, change) {
      changes.get_or_insert(transaction, []).push((id, change))
      if change is :drop(_) { drops.push((transaction, id, lsn)) }
    }
  })

  var names = Map<TableId, List<Name>>()
  for _, made in changes {
    for (id, change) in made { names.get_or_insert(id, []).push(change.name()) }
  }

  // A table can lack names only if the log goes on with a transaction that it has aborted.
  drops
    .filter(((transaction, id, _)) => changes.has(transaction) and names.has(id))
    .map(((_, id, lsn)) => LaterDrop { id, names: names[id], lsn })
}

fn each_readable_record(archive: Archive, broken_at: Lsn, visit: fn(Lsn, Record)) {
  var reached = broken_at
  while archive.next_segment_after(reached) is some(first) {
    reached = first
    archive.each_record(first, archive.last_lsn(), (lsn, record) => {
      reached = lsn
      visit(lsn, record)
    }) catch another {
      reached = max(reached, another.lsn)
    }
  }
}
