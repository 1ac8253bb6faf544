const columns: Columns = [row.Column { name: "c", kind: :text }]
const first = TableId(1)
const second = TableId(2)
const ann = TransactionId(1)
const bo = TransactionId(2)

fn commit(transaction: TransactionId) -> Record { :commit(transaction, Moment.epoch()) }

// Describes the tables after some records, which follow a backup that has only "orders".
fn tables_after(records: [Record]) -> List<Text> {
  var catalog = Catalog.new([TableEntry { id: first, name: "orders", columns }])
  for at, each in records { catalog.apply(at + 1, each) }
  catalog.tables.map((id, table) => {
    names = (table.former_names + [table.name]).join(">")
    "{u32(id)} {names}" + (table.dropped.map(drop => " dropped at {drop.lsn}") else "")
  })
}

// A letter stands for a create, a rename or a drop of the second table.
fn change_for(letter: u8) -> Record {
  :catalog(ann, second, match letter {
    'c' => :create("x", columns)
    'r' => :rename("y")
    else => :drop("y")
  })
}

test "a table is followed through its renames to the commit of its drop" {
  expect tables_after([
    :catalog(ann, first, :rename("sales")),
    commit(ann),
    :catalog(bo, first, :rename("old")),
    :catalog(bo, second, :create("orders", columns)),
    :catalog(bo, first, :drop("old")),
    commit(bo),
  ]) == ["1 orders>sales>old dropped at 6", "2 orders"]
}

test "a table keeps the commit of its create, unless it's in the backup" {
  var catalog = Catalog.new([TableEntry { id: first, name: "orders", columns }])
  for at, each in [change_for('c'), commit(bo), commit(ann), change_for('r'), commit(ann)] {
    catalog.apply(at + 1, each)
  }

  expect catalog.tables[first].created is none
  expect catalog.tables[second].created == Commit { lsn: 3, time: Moment.epoch() }
}

test "a change that's aborted or unfinished doesn't count" {
  change: Record = each(
    Record.catalog(ann, first, :rename("sales")),
    Record.catalog(ann, first, :drop("orders")),
    Record.catalog(ann, second, :create("new", columns)),
  )
  expect tables_after([change, :abort(ann)]) == ["1 orders"]
  expect tables_after([change, commit(bo)]) == ["1 orders"]
}

test "a table that lives only inside a transaction isn't remembered" {
  expect tables_after([
    :catalog(ann, second, :create("temporary", columns)),
    :catalog(ann, second, :drop("temporary")),
    commit(ann),
  ]) == ["1 orders"]
}

test "a rename or a drop of a table that isn't there does nothing" {
  late = each(CatalogChange.rename("late"), CatalogChange.drop("late"))
  drop = Record.catalog(bo, first, :drop("orders"))
  dropped: List<Text> = ["1 orders dropped at 3"]
  expect tables_after([:catalog(ann, first, late), drop, commit(bo), commit(ann)]) == dropped
  expect tables_after([drop, :catalog(bo, first, late), commit(bo)]) == dropped
  expect tables_after([:catalog(bo, second, late), drop, commit(bo)]) == dropped
}

test "any three changes are carried out, unless they create a table twice" {
  var life: Text = each("", "c", "cd"), records = List<Record>()
  for letter in life.bytes { records.extend([change_for(letter), commit(ann)]) }
  for _ in 0..3 {
    letter = each("c", "r", "d")
    life += letter
    records.push(change_for(letter[0]))
  }

  records.push(commit(ann))
  if life.count("c") <= 1 {
    expect tables_after(records) succeeds
  } else {
    expect tables_after(records) fails :table_exists
  }
}

test "a commit that's refused drops nothing" {
  var catalog = Catalog.new([TableEntry { id: first, name: "orders", columns }])
  catalog.apply(1, :catalog(ann, first, :drop("orders")))
  catalog.apply(2, :catalog(ann, first, :create("x", columns)))
  expect catalog.apply(3, commit(ann)) fails :table_exists
  expect catalog.tables[first].dropped is none
}
