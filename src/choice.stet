// Decides which dropped table a name means. It refuses whenever another table might be meant.
import ./catalog { Drop, Table }
import ./ids { Lsn, TableId }
import ./log { Break }
import ./survey { LaterDrop, Survey }

pub data Request { name: Text, id: u32? = none }

pub type Refusal =
  | unknown(last_lsn: Lsn)
  | not_dropped(last_lsn: Lsn)
  | ambiguous(List<Table>)
  // `earlier` has the tables of that name that were dropped before the break.
  | blocked(Break, later_drop: LaterDrop?, earlier: List<Table>)

fn Request.allows(self, id: TableId) -> Bool { @id is none or @id == u32(id) }

fn Request.matches(self, table: Table) -> Bool { @allows(table.id) and table.has_had_name(@name) }

pub fn choose(found: Survey, request: Request) -> (Table, Drop) fails Refusal {
  claim if succeeds {
    result.0.has_had_name(request.name)
      and result.0.dropped == result.1
      and (request.id is none or request.id == u32(result.0.id))
  }

  // No other table that might be meant is known to be dropped, or is last seen at a break.
  claim if succeeds {
    every _, table in found.catalog.tables {
      if request.matches(table) and (table.dropped is not none or found.first_break is not none) {
        table == result.0
      }
    }
  }

  claim if found.first_break is none {
    succeeds
      == (found.catalog.tables.values()
          .count(table => request.matches(table) and table.dropped is not none)
        == 1)
  }

  matching = found.catalog.tables.values().filter(table => request.matches(table))
  dropped = matching.filter(table => table.dropped is not none)

  if found.first_break is some(first_break) {
    later_drop = copy found.later_drops.last_where(drop => {
      request.allows(drop.id)
        and (drop.names.any(name => name == request.name)
          or matching.any(table => table.id == drop.id))
    })

    // A table that was still there at the break may have been dropped in the part that's lost.
    if dropped.is_empty()
        or later_drop is not none
        or matching.any(table => table.dropped is none) {
      fail :blocked(first_break, later_drop, dropped)
    }
  }

  if matching.is_empty() { fail :unknown(found.last_lsn) }
  if dropped.size > 1 { fail :ambiguous(dropped) }
  chosen = dropped.first() else fail :not_dropped(found.last_lsn)
  (chosen, chosen.dropped else panic("it's one of the dropped tables"))
}
