// Decides which table a request means, and at which moment. It refuses whenever another table might
// be meant. A moment is given by its `stop_lsn`, the record that it comes just before.
import ./before { Before }
import ./catalog { Catalog, Commit, Table }
import ./ids { Lsn, TableId }
import ./log { Break }
import ./sightings { LaterDrop }
import ./survey { Survey }

// Whichever of these are given have to fit. A name that isn't UTF-8 fits no table.
pub data Request { name: List<u8>? = none, id: u32? = none }
  where name is not none or id is not none

// The first and last moments at which a table is known to exist.
pub data Lifetime { table: Table, first: Int, last: Int }

pub fn Lifetime.has(self, stop_lsn: Int) -> Bool { @first <= stop_lsn <= @last }

// Why --before gives no moment at which the table exists.
pub type Miss =
  | number(Int)        // The number is outside the table's lifetime.
  | commit(Lsn)        // So is the commit that the time stands for.
  | first_commit(Lsn)  // The time picks the very first commit after the backup.
  | no_commit          // No commit that was followed has that time or a later one.

pub type Refusal =
  // The log has no break, and no table fits. A restore or a history can give this one.
  | no_such_table(last_lsn: Lsn)
  // These are a plain restore's, which wants the one dropped table that fits.
  | not_dropped(last_lsn: Lsn)
  | several_dropped(List<Table>)
  // The drop that's meant may be past the break. `earlier` has the tables that fit and were dropped
  // before it, and `standing` those that may be meant and still exist there.
  | break_may_hide_drop(
    Break,
    later_drop: LaterDrop?,
    earlier: List<Table>,
    standing: List<Lifetime>,
  )
  // These are for a history or --before, which want the one table that fits, dropped or not.
  | several_known(List<Table>)
  // No id was given, and another table may have had the name past the break.
  | break_may_hide_name(Break, known: List<Table>)
  // An id was given, but the needed log breaks before the backup, so no moment can be reached.
  | broken_before_backup(Break)
  // An id was given, but if any table fits, that's only past the break.
  | no_such_table_before_break(Break)
  // This is only for --before. The table was chosen, but it isn't known to exist at that moment.
  | out_of_range(Miss, Lifetime, in_the_way: Break?)

fn Request.allows(self, id: TableId) -> Bool { @id is none or @id == u32(id) }

fn Request.matches(self, table: Table) -> Bool {
  @allows(table.id) and (@name.map(name => table.has_had_name(name)) else true)
}

// The claims have their own words for what's asked for, so that a slip above can't change them too.
spec fn Request.fits(self, table: Table) -> Bool {
  (@id is none or @id == u32(table.id))
    and (@name is none
      or table.name.bytes == @name
      or any former in table.former_names { former.bytes == @name })
}

// Whether the log was followed as far as a moment, and the table exists then.
pub spec fn is_there(survey: Survey, table: Table, stop_lsn: Int) -> Bool {
  survey.backup_lsn < stop_lsn <= survey.next_lsn
    and not (table.created is some(create) and create.lsn >= stop_lsn)
    and not (table.dropped is some(drop) and drop.lsn < stop_lsn)
}

fn lifetime_of(survey: Survey, take table: Table) -> Lifetime {
  claim result.table == table
  claim every stop_lsn: Int { result.has(stop_lsn) == is_there(survey, table, stop_lsn) }

  first = max(survey.backup_lsn, table.created?.lsn else 0) + 1
  last = min(survey.next_lsn, table.dropped?.lsn else survey.next_lsn)
  Lifetime { table, first, last }
}

// Chooses the dropped table for a restore without --before, and returns the commit of its drop.
pub fn for_restore(survey: Survey, request: Request) -> (Table, Commit) fails Refusal {
  spec tables = survey.catalog.tables.values()
  spec drop_count = tables.count(table => request.fits(table) and table.dropped is not none)
  spec is_in_doubt = survey.first_break is not none and request.id is none

  // It succeeds just when one dropped table fits, and no break leaves that in doubt.
  claim succeeds == (drop_count == 1 and not is_in_doubt)
  claim if succeeds {
    tables.has(result.0) and request.fits(result.0) and result.0.dropped == result.1
  }

  // No other table that might be meant is known to be dropped, or is last seen at a break.
  claim if succeeds {
    every _, table in survey.catalog.tables {
      if request.fits(table) and (table.dropped is not none or survey.first_break is not none) {
        table == result.0
      }
    }
  }

  // Nobody is told that there's nothing to restore while a break may be hiding it.
  claim if fails :no_such_table(_) {
    survey.first_break is none and not tables.any(table => request.fits(table))
  }

  claim if fails :not_dropped(_) { survey.first_break is none and drop_count == 0 }

  // Nobody is sent to mend a break that doesn't matter.
  claim if fails :break_may_hide_drop(blamed, _, _, _) {
    survey.first_break == blamed and (drop_count == 0 or is_in_doubt)
  }

  matching = survey.catalog.tables.values().filter(table => request.matches(table))
  dropped = matching.filter(table => table.dropped is not none)

  // A break may hide the whole life of another table of that name, but an id is never reused.
  if survey.first_break is some(first_break) and (request.id is none or dropped.is_empty()) {
    fail hidden_drop(survey, request, first_break, earlier: dropped)
  }

  if matching.is_empty() { fail :no_such_table(survey.last_lsn) }
  if dropped.size > 1 { fail :several_dropped(dropped) }
  chosen = dropped.first() else fail :not_dropped(survey.last_lsn)
  (chosen, chosen.dropped else panic("it's one of the dropped tables"))
}

// The refusal for a break, with all that's known on either side of it that may help.
fn hidden_drop(
  survey: Survey,
  request: Request,
  first_break: Break,
  take earlier: List<Table>,
) -> Refusal {
  later = survey.later_drops.filter(drop => request.may_mean(drop, survey.catalog))
  :break_may_hide_drop(first_break, copy later.last(), earlier, standing(survey, request, later))
}

// A table that's dropped past a break may have had the name on either side of it.
fn Request.may_mean(self, drop: LaterDrop, known: Catalog) -> Bool {
  @allows(drop.id)
    and (@name is none
      or drop.names.any(name => name.bytes == @name)
      or (known.tables.get(drop.id) is some(table) and @matches(table)))
}

// The tables that exist just before the first break, and fit the request there or by a later drop.
fn standing(survey: Survey, request: Request, later: [LaterDrop]) -> List<Lifetime> {
  if survey.next_lsn <= survey.backup_lsn { return [] }
  dropped_later = Set.of(later.map(drop => drop.id))
  survey.catalog.tables.filter_map((id, table) => {
    may_be_meant = request.matches(table) or dropped_later.has(id)
    if may_be_meant and table.dropped is none { lifetime_of(survey, table) } else { none }
  })
}

// Chooses the table for a history. It's the one that fits, whether or not it has been dropped.
pub fn for_history(survey: Survey, request: Request) -> Lifetime fails Refusal {
  spec tables = survey.catalog.tables.values()
  spec is_blocked =
    survey.first_break is not none and (request.id is none or survey.next_lsn <= survey.backup_lsn)

  // It succeeds just when one table fits, and no break leaves that in doubt or hides its start.
  claim succeeds == (tables.count(table => request.fits(table)) == 1 and not is_blocked)
  claim if succeeds { tables.has(result.table) and request.fits(result.table) }
  claim if succeeds {
    every stop_lsn: Int {
      result.has(stop_lsn) == is_there(survey, result.table, stop_lsn)
    }
  }

  matching = survey.catalog.tables.values().filter(table => request.matches(table))
  if survey.first_break is some(first_break) {
    if request.id is none { fail :break_may_hide_name(first_break, matching) }
    if survey.next_lsn <= survey.backup_lsn { fail :broken_before_backup(first_break) }
    if matching.is_empty() { fail :no_such_table_before_break(first_break) }
  }

  if matching.is_empty() { fail :no_such_table(survey.last_lsn) }
  if matching.size > 1 { fail :several_known(matching) }
  lifetime_of(survey, matching[0])
}

// The moment that --before stands for. The backup may be newer than a time that picks the very
// first commit after it, so that stands for none.
pub spec fn stop_lsn_for(survey: Survey, before: Before) -> Int? {
  if before is :record(number) { return number }
  search = survey.search else return none
  if search.picked_commit is some(lsn) and search.first_commit != lsn { lsn } else { none }
}

// Chooses the table for a restore with --before, as for a history, and returns its `stop_lsn`.
pub fn for_restore_before(survey: Survey, request: Request, before: Before) -> (Table, Int)
    fails Refusal {
  require survey.search?.time == before.as_time()

  spec tables = survey.catalog.tables.values()
  spec is_in_doubt = survey.first_break is not none and request.id is none

  // It succeeds just when one table fits, it exists then, and no break leaves that in doubt.
  claim succeeds
    == (not is_in_doubt
      and stop_lsn_for(survey, before) is some(asked)
      and tables.count(table => request.fits(table)) == 1
      and tables.any(table => request.fits(table) and is_there(survey, table, asked)))
  claim if succeeds {
    tables.has(result.0) and request.fits(result.0) and is_there(survey, result.0, result.1)
  }

  // No other known table might be meant, at this moment or at any other.
  claim if succeeds {
    every _, table in survey.catalog.tables {
      if request.fits(table) { table == result.0 }
    }
  }

  // It never picks another moment instead.
  claim if succeeds { stop_lsn_for(survey, before) == result.1 }

  lifetime = for_history(survey, request)
  stop_lsn = find_stop_lsn(survey, lifetime, before) catch miss {
    fail :out_of_range(miss, lifetime, break_in_the_way(survey, lifetime.table, miss))
  }

  (lifetime.table, stop_lsn)
}

// Returns the moment that --before stands for, if it's in the table's lifetime.
fn find_stop_lsn(survey: Survey, lifetime: Lifetime, before: Before) -> Int fails Miss {
  match before {
    :record(number) => if lifetime.has(number) { number } else { fail :number(number) }
    :time(_) => {
      search = survey.search else panic("the survey was given the time")
      lsn = search.picked_commit else fail :no_commit
      if lsn == search.first_commit { fail :first_commit(lsn) }
      if lifetime.has(lsn) { lsn } else { fail :commit(lsn) }
    }
  }
}

// A break is blamed only if the moment may be past it, and the table may still exist then.
fn break_in_the_way(survey: Survey, table: Table, miss: Miss) -> Break? {
  is_past_end = match miss {
    :number(number) => number > survey.next_lsn
    :no_commit => true
    :commit(_) | :first_commit(_) => false  // The survey only picks a commit that it followed.
  }

  if is_past_end and table.dropped is none { survey.first_break } else { none }
}
