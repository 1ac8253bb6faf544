// Decides which dropped table a request means. It refuses whenever another table might be meant.
import ./catalog { Commit, Table }
import ./ids { Lsn, TableId }
import ./log { Break }
import ./survey { LaterDrop, Survey }

// Whichever of these are given have to fit.
pub data Request { name: Text? = none, id: u32? = none } where name is not none or id is not none

pub type Refusal =
  | unknown(last_lsn: Lsn)
  | not_dropped(last_lsn: Lsn)
  | ambiguous(List<Table>)
  // `earlier` has the tables of that name that were dropped before the break.
  | blocked(Break, later_drop: LaterDrop?, earlier: List<Table>)

fn Request.allows(self, id: TableId) -> Bool { @id is none or @id == u32(id) }

fn Request.matches(self, table: Table) -> Bool {
  @allows(table.id) and (@name.map(name => table.has_had_name(name)) else true)
}

// The claims have their own words for what's asked for, so that a slip above can't change them too.
spec fn Request.fits(self, table: Table) -> Bool {
  (@id is none or @id == u32(table.id))
    and (@name is none
      or table.name == @name
      or any former in table.former_names { former == @name })
}

pub fn choose(found: Survey, request: Request) -> (Table, Commit) fails Refusal {
  spec tables = found.catalog.tables.values()
  spec drop_count = tables.count(table => request.fits(table) and table.dropped is not none)
  spec is_in_doubt = found.first_break is not none and request.id is none

  // It succeeds just when one dropped table fits, and no break leaves that in doubt.
  claim succeeds == (drop_count == 1 and not is_in_doubt)
  claim if succeeds {
    tables.has(result.0) and request.fits(result.0) and result.0.dropped == result.1
  }

  // No other table that might be meant is known to be dropped, or is last seen at a break.
  claim if succeeds {
    every _, table in found.catalog.tables {
      if request.fits(table) and (table.dropped is not none or found.first_break is not none) {
        table == result.0
      }
    }
  }

  // Nobody is told that there's nothing to restore while a break may be hiding it.
  claim if fails :unknown(_) {
    found.first_break is none and not tables.any(table => request.fits(table))
  }

  claim if fails :not_dropped(_) { found.first_break is none and drop_count == 0 }

  // Nobody is sent to mend a break that doesn't matter.
  claim if fails :blocked(blamed, _, _) {
    found.first_break == blamed and (drop_count == 0 or is_in_doubt)
  }

  matching = found.catalog.tables.values().filter(table => request.matches(table))
  dropped = matching.filter(table => table.dropped is not none)

  // A break may hide the whole life of another table of that name, but an id is never reused.
  if found.first_break is some(first_break) and (request.id is none or dropped.is_empty()) {
    later_drop = copy found.later_drops.last_where(drop => {
      request.allows(drop.id)
        and (request.name is none
          or drop.names.any(name => name == request.name)
          or (found.catalog.tables.get(drop.id) is some(table) and request.matches(table)))
    })

    fail :blocked(first_break, later_drop, dropped)
  }

  if matching.is_empty() { fail :unknown(found.last_lsn) }
  if dropped.size > 1 { fail :ambiguous(dropped) }
  chosen = dropped.first() else fail :not_dropped(found.last_lsn)
  (chosen, chosen.dropped else panic("it's one of the dropped tables"))
}
