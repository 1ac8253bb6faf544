// Decides which dropped table a name means. It refuses whenever another table might be meant.
import ./catalog { Drop, Table }
import ./ids { Lsn, TableId }
import ./log { Break }
import ./survey { LaterDrop, Survey }
import ./row { Name }

pub data Request { name: Text, id: u32? = none }

pub type Refusal =
  | unknown(last_lsn: Lsn)
  | not_dropped(last_lsn: Lsn)
  | ambiguous(List<Table>)
  // `earlier` has the tables of that name that were dropped before the break.
  | blocked(Break, later_drop: LaterDrop?, earlier: List<Table>)

fn Request.allows(self, id: TableId) -> Bool { @id is none or @id == u32(id) }

fn Request.matches(self, table: Table) -> Bool { @allows(table.id) and table.has_had_name(@name) }

// The claims have their own words for what's asked for, so that a slip above can't change them too.
spec fn Request.may_mean(self, id: TableId, names: [Name]) -> Bool {
  (@id is none or @id == u32(id)) and any name in names { name == @name }
}

spec fn Request.fits(self, table: Table) -> Bool {
  @may_mean(table.id, table.former_names) or @may_mean(table.id, [table.name])
}

// A table that was still there at a break may have been dropped in the part that's lost.
spec fn Request.is_in_doubt(self, found: Survey) -> Bool {
  tables = found.catalog.tables.values()
  is_still_there = any table in tables { @fits(table) and table.dropped is none }
  is_dropped_later = any later in found.later_drops {
    @may_mean(later.id, later.names)
      or any table in tables { table.id == later.id and @fits(table) }
  }

  found.first_break is not none and (is_still_there or is_dropped_later)
}

pub fn choose(found: Survey, request: Request) -> (Table, Drop) fails Refusal {
  spec tables = found.catalog.tables.values()
  spec drop_count = tables.count(table => request.fits(table) and table.dropped is not none)

  // It succeeds just when one dropped table fits, and no break leaves that in doubt.
  claim succeeds == (drop_count == 1 and not request.is_in_doubt(found))
  claim if succeeds {
    tables.has(result.0) and request.fits(result.0) and result.0.dropped == result.1
  }

  // No other table that might be meant is known to be dropped, or is last seen at a break.
  claim if succeeds {
    every _, table in found.catalog.tables {
      if request.fits(table) and (table.dropped is not none or found.first_break is not none) {
        table == result.0
      }
    }
  }

  // Nobody is told that there's nothing to restore while a break may be hiding it.
  claim if fails :unknown(_) {
    found.first_break is none and not tables.any(table => request.fits(table))
  }

  claim if fails :not_dropped(_) { found.first_break is none and drop_count == 0 }

  // Nobody is sent to mend a break that doesn't matter.
  claim if fails :blocked(blamed, _, _) {
    found.first_break == blamed and (drop_count == 0 or request.is_in_doubt(found))
  }

  matching = found.catalog.tables.values().filter(table => request.matches(table))
  dropped = matching.filter(table => table.dropped is not none)

  if found.first_break is some(first_break) {
    later_drop = copy found.later_drops.last_where(drop => {
      request.allows(drop.id)
        and (drop.names.any(name => name == request.name)
          or (found.catalog.tables.get(drop.id) is some(table) and request.matches(table)))
    })

    // A table that was still there at the break may have been dropped in the part that's lost.
    if dropped.is_empty()
        or later_drop is not none
        or matching.any(table => table.dropped is none) {
      fail :blocked(first_break, later_drop, dropped)
    }
  }

  if matching.is_empty() { fail :unknown(found.last_lsn) }
  if dropped.size > 1 { fail :ambiguous(dropped) }
  chosen = dropped.first() else fail :not_dropped(found.last_lsn)
  (chosen, chosen.dropped else panic("it's one of the dropped tables"))
}
