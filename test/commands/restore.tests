// The rows and counts that `restore` gives for a dropped table.
import server/scenarios { CommandResult, run_command }
import /src/ids { PageNumber }
import /src/record { CatalogChange }
import /src/sample/server { RowAddress }
import /test/fixtures { add_and_drop, add_table, drop_table, new_server, sealed, word }
import ./machine { large, large_summary, refused, restore_sample, with_log, with_sample }

test "a table is restored under either of its names" with scenarios {
  with_sample(large, () => {
    restored = CommandResult { stdout: large.orders_csv, stderr: large_summary + large.log_end }
    expect run_command("{restore_sample} orders") == restored
    expect run_command("{restore_sample} orders_2026 --id 1") == restored
  })
}

test "the dropper's own delete is undone, and what commits while it waits is kept" with scenarios {
  var toy = new_server()
  id = add_table(edit toy, "t", [word("deleted")])
  (dropper, writer, idler) = (toy.begin(), toy.begin(), toy.begin())
  expect toy.put(dropper, RowAddress { page: PageNumber(0), slot: 0 }, [])
  _ = toy.insert(writer, id, word("late"))
  _ = toy.insert(idler, id, word("too late"))
  toy.alter(dropper, id, :drop("t"))
  for transaction in [writer, dropper, idler] { toy.commit(transaction, Moment.epoch()) }

  with_log([sealed(edit toy)], () => {
    result = run_command("restore backup log t")
    expect result.stdout == "word\ndeleted\nlate\n"
    expect result.stderr.contains("unfinished transactions removed: 2\n")
  })
}

test "a late rename or drop does nothing, and the rest of its transaction counts" with scenarios {
  change = each(CatalogChange.rename("orders"), CatalogChange.drop("other"))
  var toy = new_server()
  orders = add_table(edit toy, "orders", [word("early")])
  other = add_table(edit toy, "other", [word("other")])
  late = toy.begin()
  toy.alter(late, other, change)
  toy.alter(late, orders, :rename("sales"))
  _ = toy.insert(late, orders, word("late"))
  drop_table(edit toy, other)
  toy.commit(late, Moment.epoch() + 1s)
  drop_table(edit toy, orders)

  with_log([sealed(edit toy)], () => {
    for (name, csv) in [("orders", "word\nearly\nlate\n"), ("other", "word\nother\n")] {
      result = run_command("restore backup log {name}")
      expect result.stderr.starts_with("restored") and not result.stderr.contains("warning")
      expect result.exit_code == 0 and result.stdout == csv
    }

    listed = """
      table 1 "sales" (was "orders"), dropped at 1970-01-01T00:00:00.000Z by record 17
      table 2 "other", dropped at 1970-01-01T00:00:00.000Z by record 13

      """
    expect run_command("list backup log") == CommandResult {
      stdout: listed,
      stderr: "the log ends at record 18, and its last commit is at 1970-01-01T00:00:00.000Z\n",
    }
  })
}

test "a page that another table reuses leaves the scratch area, and its records are skipped"
    with scenarios {
  var toy = new_server()
  id = add_table(edit toy, "t", [word("gone")])
  deleter = toy.begin()
  expect toy.put(deleter, RowAddress { page: PageNumber(0), slot: 0 }, [])
  toy.commit(deleter, Moment.epoch())
  other = add_table(edit toy, "other", [word("secret")])
  expect toy.pages_of(other) == [PageNumber(0)]
  drop_table(edit toy, id)

  with_log([sealed(edit toy)], () => {
    result = run_command("restore backup log t")
    expect result.stdout == "word\n"
    expect result.stderr.ends_with(
      "6 replayed, 6 skipped\nmost pages in the scratch area: 1\n"
        + "note: if it had rows earlier, history shows the record to give to --before\n"
        + "the log ends at record 13, and its last commit is at 1970-01-01T00:00:00.000Z\n"
    )
  })
}

test "one bad row means that no rows are printed" with scenarios {
  var toy = new_server()
  add_and_drop(edit toy, "t", [word("good"), [0, 9]])

  with_log([sealed(edit toy)], () => {
    expect run_command("restore backup log t")
      == refused(["the row in slot 1 of page 0 doesn't suit the table's columns"])
  })
}
