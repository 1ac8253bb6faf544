// The lines that `history` prints.
import server/scenarios { CommandResult, run_command }
import /src/ids { PageNumber, TableId, TransactionId }
import /src/record { Record, RowChange }
import /src/sample/server { RowAddress }
import /test/fixtures { add_table, create_t, drop_table, new_server, sealed, segment_of, word }
import ./machine { history_csv, history_sample, is_refusal, refused, small, with_log, with_sample }

test "a history has a line for each commit that changed the table" with scenarios {
  with_sample(small, () => {
    stdout = history_csv([
      "54,2027-01-01T00:00:53.000Z,0,1,0,1,",
      "76,2027-01-01T00:01:15.000Z,0,0,0,1,rename",
      "79,2027-01-01T00:01:18.000Z,1,1,0,2,",
      "81,2027-01-01T00:01:20.000Z,1,0,0,3,",
      "104,2027-01-01T00:01:43.000Z,0,0,3,0,drop",
    ])
    for table in ["orders", "orders_2026", "--id 1", "orders --id 1"] {
      expect run_command("{history_sample} {table}")
        == CommandResult { stdout, stderr: small.log_end }
    }

    for wrong in ["oders", "--id 99", "customers --id 1"] {
      expect is_refusal(run_command("{history_sample} {wrong}"), "there's no such table")
    }

    for wrong in ["", " orders --before 80"] {
      result = run_command("{history_sample}{wrong}")
      expect result.exit_code == 2 and result.stdout == ""
    }
  })
}

test "a table that was emptied and dropped is got back by its history" with scenarios {
  var toy = new_server()
  (id, deleter) = (add_table(edit toy, "t", [word("a"), word("b")]), toy.begin())
  for slot in 0..2 {
    _ = toy.put(deleter, RowAddress { page: PageNumber(0), slot: u16(slot) }, [])
  }

  toy.commit(deleter, Moment.epoch() + 1us)
  drop_table(edit toy, id)
  _ = add_table(edit toy, "t", [])

  with_log([sealed(edit toy)], () => {
    expect run_command("history backup log t") == refused([
      "more than one table has had that name, so choose one with --id:",
      "  table 1 \"t\", dropped at 1970-01-01T00:00:00.000Z by record 11",
      "  table 2 \"t\"",
    ])
    expect run_command("history backup log t --id 1").stdout == history_csv([
      "5,1970-01-01T00:00:00.000Z,2,0,0,2,create",
      "8,1970-01-01T00:00:00.000001Z,0,0,2,0,",
      "11,1970-01-01T00:00:00.000Z,0,0,0,0,drop",
    ])
    for before in ["8", "1970-01-01T00:00:00.000001Z"] {
      expect run_command("restore backup log t --id 1 --before {before}").stdout == "word\na\nb\n"
    }
  })
}

test "a history starts at the create's commit, and any rename after that counts" with scenarios {
  (creator, early, later) = (TransactionId(1), TransactionId(2), TransactionId(3))
  (id, number, after) = (TableId(1), PageNumber(0), word("early"))
  records: List<Record> = [
    :catalog(creator, id, create_t),
    :allocate(number, id),
    :change(RowChange { transaction: early, page: number, slot: 0, before: [], after }),
    :catalog(early, id, :rename("u")),
    :catalog(later, id, :rename("t")),
    :commit(early, Moment.epoch()),
    :commit(creator, Moment.epoch()),
    :commit(later, Moment.epoch()),
  ]

  with_log([segment_of(records)], () => {
    expect run_command("history backup log t").stdout == history_csv([
      "7,1970-01-01T00:00:00.000Z,1,0,0,1,create",
      "8,1970-01-01T00:00:00.000Z,0,0,0,1,rename",
    ])
  })
}
