// Follows the catalog through the log, and remembers each table's create, its names and its drop.
import ./backup { TableEntry }
import ./ids { Lsn, TableId, TransactionId }
import ./record { CatalogChange, Contradiction, Record }
import ./row { Columns, Name }

// The commit that made a create or a drop take effect.
pub data Commit { lsn: Lsn, time: Moment }

pub data Table {
  id: TableId,
  name: Name,
  columns: Columns,
  former_names: List<Name> = [],
  created: Commit? = none,  // A table that's in the backup has none.
  dropped: Commit? = none,
}

pub fn Table.has_had_name(self, name: [u8]) -> Bool {
  @name.bytes == name or @former_names.any(former => former.bytes == name)
}

fn Table.rename(edit self, name: Name) {
  // It's still the same table, and it answers to the new name, to its old ones and to no others.
  claim @id == old @id and @columns == old @columns and @name == name
  claim every other: Name {
    @has_had_name(other) == (other == name or (old self).has_had_name(other))
  }

  if name != @name { @former_names.push(replace(edit @name, name)) }
}

pub type Alteration = (TableId, CatalogChange)

pub spec fn creates(changes: [Alteration], table: TableId) -> Bool {
  any (id, change) in changes { id == table and change is :create(_, _) }
}

pub spec fn drops(changes: [Alteration], table: TableId) -> Bool {
  any (id, change) in changes { id == table and change is :drop(_) }
}

// Whether a table is what it `was`, with just its own changes out of these.
spec fn Table.follows(self, was: Table?, changes: [Alteration], now: Commit) -> Bool {
  has_its_columns = was?.columns == @columns or any (id, change) in changes {
    was is none and id == @id and change is :create(_, columns) and columns == @columns
  }

  has_its_names = every name: Name {
    @has_had_name(name)
      == ((was is some(earlier) and earlier.has_had_name(name))
        or any (id, change) in changes { id == @id and change.name() == name })
  }

  has_its_drop = if drops(changes, @id) {
    @dropped == now and was?.dropped is none
  } else {
    @dropped == was?.dropped
  }

  is_named = any (id, _) in changes { id == @id }
  has_its_columns and has_its_names and has_its_drop and (is_named or was == self)
}

// A change to another table leaves this one as it should be.
proof fn follows_past(
  table: Table,
  was: Table?,
  done: [Alteration],
  next: Alteration,
  now: Commit,
) {
  claim if table.id != next.0 and table.follows(was, done, now) {
    table.follows(was, done + [next], now)
  }
}

pub type Tables = Map<TableId, Table>

pub type Catalog {
  pub readonly tables: Tables,
  pub readonly uncommitted: Map<TransactionId, List<Alteration>> = Map(),
}
  claim every id, table in @tables { table.id == id }

pub spec fn Catalog.pending(self, transaction: TransactionId) -> [Alteration] {
  @uncommitted.get(transaction) else []
}

// Leaves out each rename or drop whose table isn't there when its turn comes.
spec fn effective(tables: Tables, changes: [Alteration]) -> [Alteration] {
  claim every id: TableId {
    creates(result, id) == creates(changes, id) and if drops(result, id) { drops(changes, id) }
  }

  (id, change) = changes.last() else return []
  earlier = effective(tables, changes[..changes.size - 1])
  was_there = tables.get(id) is some(table) and table.dropped is none
  is_there = (was_there or creates(earlier, id)) and not drops(earlier, id)
  if is_there or change is :create(_, _) { earlier + [(id, change)] } else { earlier }
}

// Whether its tables are what a commit of the `logged` changes makes of the `earlier` ones.
spec fn Catalog.follows(self, earlier: Tables, logged: [Alteration], now: Commit) -> Bool {
  changes = effective(earlier, logged)
  every id: TableId {
    @tables.has(id) == (earlier.has(id) or (creates(changes, id) and not drops(changes, id)))
      and if @tables.get(id) is some(table) { table.follows(earlier.get(id), changes, now) }
  }
}

// Whether the `earlier` tables have kept their creates, and any others were created `now`.
spec fn have_their_creates(tables: Tables, earlier: Tables, now: Commit) -> Bool {
  every id, table in tables {
    if earlier.get(id) is some(was) { table.created == was.created } else { table.created == now }
  }
}

spec fn Catalog.reuses_id(self, changes: [Alteration]) -> Bool {
  any at, (id, change) in changes {
    change is :create(_, _) and (@tables.has(id) or creates(changes[..at], id))
  }
}

pub fn Catalog.new(entries: [TableEntry]) -> Catalog {
  claim result.uncommitted.is_empty() and every entry in entries { result.tables.has(entry.id) }
  claim every _, table in result.tables {
    any entry in entries {
      table == Table { id: entry.id, name: entry.name, columns: entry.columns }
    }
  }

  Catalog {
    tables: Map.of(entries, entry => {
      (entry.id, Table { id: entry.id, name: entry.name, columns: entry.columns })
    }),
  }
}

pub fn Catalog.apply(edit self, lsn: Lsn, record: Record) fails Contradiction {
  // No table appears, changes its name or counts as dropped, except at a commit.
  claim record is :commit(_, _) or (succeeds and identical(@tables, old @tables))
  claim if fails { identical(@tables, old @tables) }

  // Only a create can be refused, so no rename or drop stands in the way of a restore.
  claim fails
    == (record is :commit(transaction, _) and (old self).reuses_id((old self).pending(transaction)))

  // A dropped table keeps its names and the moment of its drop, whatever comes later.
  claim every id, table in old @tables {
    if table.dropped is not none { @tables.get(id) == table }
  }

  // A change waits with its own transaction, until that ends.
  claim every transaction: TransactionId {
    waiting = (old self).pending(transaction)
    @pending(transaction) == match record {
      :catalog(author, id, change) if author == transaction => waiting + [(id, change)]
      :commit(ended, _) | :abort(ended) if ended == transaction => []
      else => waiting
    }
  }

  // A commit carries out all of its transaction's changes that can take effect, and nothing else.
  claim if succeeds and record is :commit(transaction, time) {
    @follows(old @tables, (old self).pending(transaction), Commit { lsn, time })
  }

  claim if record is :commit(_, time) {
    have_their_creates(@tables, old @tables, Commit { lsn, time })
  }

  match record {
    :catalog(transaction, id, change) =>
      @uncommitted.get_or_insert(transaction, []).push((id, change))
    :commit(transaction, time) => if @uncommitted.swap_remove(transaction) is some(changes) {
      @commit(changes, Commit { lsn, time })
    }
    :abort(transaction) => _ = @uncommitted.swap_remove(transaction)
    :change(_) | :allocate(_, _) | :free(_, _) => {}
  }
}

// Refuses a commit that can't be carried out, before it has changed any table.
fn Catalog.check(self, changes: [Alteration]) fails Contradiction {
  claim fails == @reuses_id(changes)

  var created = Set<TableId>()
  for at, (id, change) in changes {
    invariant every key: TableId { created.has(key) == creates(changes[..at], key) }

    if change is not :create(_, _) { continue }
    if @tables.has(id) or created.has(id) { fail :table_exists }
    created.add(id)
  }
}

// Tables are changed in place, since a copy would cost as much as all of their columns and names.
fn Catalog.commit(edit self, changes: [Alteration], now: Commit) fails Contradiction {
  claim fails == (old self).reuses_id(changes)
  claim if fails { identical(@tables, old @tables) } else { @follows(old @tables, changes, now) }
  claim have_their_creates(@tables, old @tables, now)

  @check(changes)

  var created = Set<TableId>()
  for at, (id, change) in changes {
    invariant every key: TableId {
      @tables.has(key) == ((old @tables).has(key) or created.has(key))
        and created.has(key) == creates(changes[..at], key)
        and not (created.has(key) and (old @tables).has(key))
    }

    invariant every key, table in @tables {
      table.id == key
        and table.follows((old @tables).get(key), effective(old @tables, changes[..at]), now)
    }

    invariant have_their_creates(@tables, old @tables, now)

    spec done = effective(old @tables, changes[..at])
    spec is_there = @tables.get(id) is some(table) and table.dropped is none
    prove effective(old @tables, changes[..at + 1])
      == if is_there or change is :create(_, _) { done + [(id, change)] } else { done }
    prove every key, table in @tables {
      key == id or table.follows((old @tables).get(key), done + [(id, change)], now)
    } by {
      follows_past(table, (old @tables).get(key), done, (id, change), now)
    }

    match change {
      :create(name, columns) => {
        if @tables.has(id) { panic("the id was checked to be new") }
        @tables[id] = Table { id, name, columns, created: now }
        created.add(id)
        prove every (other, _) in done { other != id }
        prove @tables[id].follows(none, done + [(id, change)], now)
      }
      :rename(name) | :drop(name) => {
        // The table may be gone by now. It has no entry if it went before the backup.
        edit table = @tables.get(id) else continue
        if table.dropped is not none { continue }
        prove table.follows((old @tables).get(id), done, now)
        table.rename(name)
        if change is :drop(_) { table.dropped = now }
        prove table.follows((old @tables).get(id), done + [(id, change)], now)
      }
    }
  }

  // A table that one transaction both made and dropped never existed for anyone else.
  spec changed = @tables
  for id in created {
    invariant every key: TableId {
      is_gone =
        created.has(key) and not _rest.has(key) and drops(effective(old @tables, changes), key)
      @tables.get(key) == if is_gone { none } else { changed.get(key) }
    }

    if @tables[id].dropped is not none { _ = @tables.swap_remove(id) }
  }
}
