// Which drop a refusal for a break names (src/sightings.stet).
import server/scenarios { CommandResult, run_command }
import /src/ids { Lsn, TableId, TransactionId }
import /src/record { CatalogChange, Record }
import /src/sample/server { Server }
import /test/fixtures {
  add_and_drop, add_table, backup_at, create_t, drop_table, new_server, sealed, segment_of, word,
}
import ./machine { asks_for_id, is_refusal, with_log }

const no_later_drop = "the table's drop isn't before that"

// Restores a table called "t", whose drop is followed by `pending`, a lost segment and `later`.
fn restore_before_gap(pending: fn(edit Server), later: fn(edit Server)) -> CommandResult {
  var toy = new_server(), result = CommandResult {}
  add_and_drop(edit toy, "t", [word("first")])
  pending(edit toy)
  early = sealed(edit toy)
  _ = add_table(edit toy, "lost", [])
  _ = sealed(edit toy)
  later(edit toy)

  with_log([early, sealed(edit toy)], () => result = run_command("restore backup log t"))
  result
}

// Asks for "t", which is table 2 in the backup. `records` is the log from record 1, with none for
// each that's missing, and `open` has each open transaction and its first record.
fn refusal_for(records: [Record?], backup_lsn: Lsn = 0, open: [(Int, Int)] = []) -> Text {
  var segments = List<List<u8>>(), first = 1, result = CommandResult {}
  for part in records.split_where(each => each is none) {
    if not part.is_empty() {
      segments.push(segment_of(part.filter_map(each => each), first))
    }

    first += part.size + 1
  }

  backup = backup_at(backup_lsn, tables: [(2, "t")], open: open)
  with_log(segments, backup, () => result = run_command("restore backup log t"))
  expect is_refusal(result, "")
  result.stderr
}

fn drop_by(transaction: u64, table: u32 = 2) -> Record {
  :catalog(TransactionId(transaction), TableId(table), :drop("t"))
}

fn create_by(transaction: u64, table: u32) -> Record {
  :catalog(TransactionId(transaction), TableId(table), create_t)
}

fn commit_by(transaction: u64) -> Record { :commit(TransactionId(transaction), Moment.epoch()) }
fn abort_by(transaction: u64) -> Record { :abort(TransactionId(transaction)) }

test "a table that's renamed and dropped past a gap isn't mistaken for an earlier one"
    with scenarios {
  (creator, second) = (TransactionId(99), TableId(99))
  is_created_early = each(false, true)
  result = restore_before_gap(
    (edit toy) => if is_created_early { toy.alter(creator, second, create_t) },
    (edit toy) => {
      if not is_created_early { toy.alter(creator, second, create_t) }
      toy.alter(creator, second, :rename("renamed"))
      toy.commit(creator, Moment.epoch())
      drop_table(edit toy, second)
    },
  )
  expect asks_for_id(result)
  expect result.stderr.contains("the table's drop is later, at record 14,")
}

test "a drop that's aborted past a gap isn't mentioned" with scenarios {
  result = restore_before_gap(
    (edit _toy) => {},
    (edit toy) => {
      id = add_table(edit toy, "t", [])
      dropper = toy.begin()
      toy.alter(dropper, id, :drop("t"))
      toy.abort(dropper)
    },
  )
  expect asks_for_id(result) and not result.stderr.contains("the table's drop is later")
  expect result.stderr.contains("records 8 to 9 are missing")
}

test "a late rename or drop past a gap isn't mentioned" with scenarios {
  (name, change) = each(("t", CatalogChange.drop("t")), ("other", CatalogChange.rename("t")))
  is_logged_first = each(false, true)
  result = restore_before_gap(
    (edit _toy) => {},
    (edit toy) => {
      (id, late, dropper) = (add_table(edit toy, name, []), toy.begin(), toy.begin())
      if is_logged_first { toy.alter(late, id, change) }
      toy.alter(dropper, id, :drop(name))
      if not is_logged_first { toy.alter(late, id, change) }
      for transaction in [dropper, late] { toy.commit(transaction, Moment.epoch()) }
    },
  )
  expect asks_for_id(result)
  expect if name == "t" {
    result.stderr.contains("the table's drop is later, at record 14,")
  } else {
    not result.stderr.contains("the table's drop is later")
  }
}

test "a drop that's logged before a break and commits after it is named by its commit"
    with scenarios {
  expect refusal_for([drop_by(1), none, drop_by(2), commit_by(1), commit_by(2)])
    .contains("the table's drop is later, at record 4,")
  expect refusal_for([drop_by(1), none, commit_by(1)])
    .contains("the table's drop is later, at record 3,")
}

test "a drop whose commit can't be seen is named by its own record" with scenarios {
  expect refusal_for([none, drop_by(1), drop_by(2)])
    .contains("the table's drop is later, at record 2,")
  expect refusal_for([drop_by(1), none, commit_by(2)])
    .contains("the table's drop is at record 1, but its commit isn't before the break")
  expect refusal_for([drop_by(1), none, abort_by(1)]).contains(no_later_drop)
}

test "a drop that follows a contradiction in the same segment is named" with scenarios {
  said = refusal_for([create_by(1, 2), commit_by(1), drop_by(2), commit_by(2)])
  expect said.contains("record 2 contradicts") and said.contains("drop is later, at record 4,")
}

test "an earlier table that went before the backup has no drop to name" with scenarios {
  idle = Record.catalog(TransactionId(1), TableId(2), :rename("t"))
  (gone, late) = (drop_by(2, table: 1), drop_by(1, table: 1))
  records: List<Record?> = each(
    [idle, none, gone, commit_by(2)],
    [idle, none, gone, none, commit_by(1)],
    [late, none, gone, commit_by(2), commit_by(1)],
    [late, gone, commit_by(2), abort_by(3), none, commit_by(1)],
    [idle, gone, none, late, commit_by(1)],
    [idle, none, gone, late, commit_by(1)],
  )
  expect refusal_for(records, backup_lsn: 4, open: [(1, 1)]).contains(no_later_drop)
}

test "a drop isn't named if its table is seen not to be there" with scenarios {
  (create, own, other) = (create_by(1, 3), drop_by(1, table: 3), drop_by(2, table: 3))
  records: List<Record?> = each(
    [create, own, none, commit_by(1)],
    [none, create, own],
    [none, create, other, abort_by(1), commit_by(2)],
    [none, create, other, commit_by(2), commit_by(1)],
  )
  expect refusal_for(records).contains(no_later_drop)
}
