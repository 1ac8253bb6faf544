// Follows the catalog through the log, and remembers each table's names and its drop.
import ./backup { TableEntry }
import ./ids { Lsn, TableId, TransactionId }
import ./record { CatalogChange, Contradiction, Record }
import ./row { Columns, Name }

// The commit that made a drop take effect.
pub data Drop { lsn: Lsn, time: Moment }

pub data Table {
  id: TableId,
  name: Name,
  columns: Columns,
  former_names: List<Name> = [],
  dropped: Drop? = none,
}

pub fn Table.has_had_name(self, name: Str) -> Bool {
  @name == name or @former_names.any(former => former == name)
}

fn Table.rename(edit self, name: Name) {
  // It's still the same table, and it answers to the new name, to its old ones and to no others.
  claim @id == old @id and @columns == old @columns and @name == name
  claim every other: Name {
    @has_had_name(other) == (other == name or (old self).has_had_name(other))
  }

  if name != @name { @former_names.push(replace(edit @name, name)) }
}

pub type Catalog {
  pub readonly tables: Map<TableId, Table>,
  pub readonly uncommitted: Map<TransactionId, List<(TableId, CatalogChange)>> = Map(),
}

pub fn Catalog.new(entries: [TableEntry]) -> Catalog {
  Catalog {
    tables: Map.of(entries, entry => {
      (entry.id, Table { id: entry.id, name: entry.name, columns: entry.columns })
    }),
  }
}

pub fn Catalog.apply(edit self, lsn: Lsn, record: Record) fails Contradiction {
  // No table appears, changes its name or counts as dropped, except at a commit.
  claim record is :commit(_, _) or identical(@tables, old @tables)

  match record {
    :catalog(transaction, id, change) =>
      @uncommitted.get_or_insert(transaction, []).push((id, change))
    :commit(transaction, time) => if @uncommitted.swap_remove(transaction) is some(changes) {
      @commit(changes, Drop { lsn, time })
    }
    :abort(transaction) => _ = @uncommitted.swap_remove(transaction)
    :change(_) | :allocate(_, _) | :free(_, _) => {}
  }
}

fn Catalog.commit(edit self, changes: [(TableId, CatalogChange)], now: Drop) fails Contradiction {
  var created = List<TableId>()
  for (id, change) in changes {
    match change {
      :create(name, columns) => {
        if @tables.has(id) { fail :table_exists }
        @tables[id] = Table { id, name, columns }
        created.push(id)
      }
      :rename(name) | :drop(name) => {
        edit table = @tables.get(id) else fail :no_such_table
        if table.dropped is not none { fail :no_such_table }
        table.rename(name)
        if change is :drop(_) { table.dropped = now }
      }
    }
  }

  // A table that one transaction both made and dropped never existed for anyone else.
  for id in created {
    if @tables.get(id)?.dropped is not none { _ = @tables.swap_remove(id) }
  }
}
