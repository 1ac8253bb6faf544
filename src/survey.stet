// The first pass over the log, which follows only the catalog.
import ./backup { Snapshot }
import ./catalog { Catalog }
import ./ids { Lsn, TableId }
import ./log { Archive, Break }
import ./row { Name }

// A drop record past a break. It can't be restored, but it may be the one that the user means.
pub data LaterDrop { id: TableId, name: Name, lsn: Lsn }

pub data Survey {
  catalog: Catalog,  // As of the first break, or else the end of the log.
  last_lsn: Lsn,
  first_break: Break? = none,
  later_drops: List<LaterDrop> = [],
}

// A break isn't a failure yet, since the drop that's wanted may come before it.
pub fn Survey.new(snapshot: Snapshot, archive: Archive) -> Survey {
  last_lsn = max(archive.last_lsn(), snapshot.lsn)
  var catalog = Catalog.new(snapshot.tables), reached: Lsn = snapshot.first_needed_lsn()
  archive.each_record(snapshot.first_needed_lsn(), last_lsn, (lsn, record) => {
    reached = lsn
    if snapshot.has_settled(lsn, record) { return }
    if lsn <= snapshot.lsn and record is :commit(_, _) | :abort(_) {
      fail Break { lsn, cause: :contradictory(:ended_early) }
    }

    catalog.apply(lsn, record) catch e { fail Break { lsn, cause: :contradictory(e) } }
  }) catch found {
    later_drops = drops_after(archive, max(reached, found.lsn))
    return Survey { catalog, last_lsn, first_break: found, later_drops }
  }

  Survey { catalog, last_lsn }
}

// Looks for drops in as much as can be read of the segments that start after `broken_at`.
fn drops_after(archive: Archive, broken_at: Lsn) -> List<LaterDrop> {
  var drops = List<LaterDrop>(), reached = broken_at
  while archive.next_segment_after(reached) is some(first) {
    reached = first
    archive.each_record(first, archive.last_lsn(), (lsn, record) => {
      reached = lsn
      if record is :catalog(_, id, :drop(name)) { drops.push(LaterDrop { id, name, lsn }) }
    }) catch another {
      reached = max(reached, another.lsn)
    }
  }

  drops
}
