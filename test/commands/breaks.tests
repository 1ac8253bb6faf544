// What each command does when the log has a break, or the backup is damaged. Which drop a refusal
// names is in later_drops.tests.
import server/scenarios { CommandResult, read_file_bytes, run_command }
import /src/ids { DatabaseId, PageNumber, TableId }
import /src/log
import /src/page { Page }
import /test/fixtures { add_and_drop, add_table, backup_at, drop_table, new_server, sealed, word }
import /test/writer
import ./machine {
  asks_for_id, history_csv, history_sample, is_refusal, large, large_summary, refused,
  restore_sample, small, with_log, with_sample,
}

test "a gap stops the restore, even one before the backup that an open transaction needs"
    with scenarios {
  offer = "or for table 1 \"orders\" as it was before the break, give just --id 1 --before 149"
  (file, records) = each(("0000000001", "47 to 49"), ("0000000149", "149 to 184"))
  offers: List<Str> = if file == "0000000149" { [offer] } else { [] }
  table = each("orders", "orders --id 1", "--id 1")
  with_sample(large, () => {
    scenarios.remove_file("s/log/{file}.wal")
    expect run_command("{restore_sample} {table}") == refused(
      [
        "records {records} are missing from the log",
        "the table's drop is later, at record 220, and its rows may have changed in between",
        "get a good copy of that part of the log, or use a backup from between it and the drop",
      ] + offers
    )
  })
}

test "a table that's asked for by a name from past a gap is offered too" with scenarios {
  with_sample(small, () => {
    scenarios.remove_file("s/log/0000000064.wal")
    expect is_refusal(run_command("{restore_sample} orders_2026"), "give just --id 1 --before 64\n")
    expect run_command("{restore_sample} --id 1 --before 64").exit_code == 0
    expect is_refusal(run_command("{restore_sample} orders_2026 --id 1 --before 64"), "--id alone")
  })
}

test "damage after the drop calls for an id, and then gives only a warning" with scenarios {
  with_sample(large, () => {
    bytes = read_file_bytes("s/log/0000000257.wal") else panic("it's the sample's last segment")
    scenarios.write_file("s/log/0000000257.wal", bytes[..40])
    warning = "warning: record 257 in 0000000257.wal is damaged: the file ends before the record "
      + "does. What happened from there on is unknown\n"
    expect asks_for_id(run_command("{restore_sample} orders"))
    expect run_command("{restore_sample} orders --id 1")
      == CommandResult { stdout: large.orders_csv, stderr: large_summary + warning }
  })
}

test "a last segment that can't be used is a break, unless it's another database's" with scenarios {
  with_sample(large, () => {
    scenarios.write_file("s/log/0000000257.wal", "")
    expect asks_for_id(run_command("{restore_sample} orders"))
    expect run_command("{restore_sample} orders --id 1").stdout == large.orders_csv
    expect run_command("{restore_sample} carts").stderr.contains(
      "restore-table: the log may go on at record 257 in 0000000257.wal, which was ignored\n"
    )

    scenarios.write_file("s/log/0000000257.wal", log.segment_header(DatabaseId(2), 257, 290))
    expect run_command("{restore_sample} orders").stdout == large.orders_csv
    expect run_command("{restore_sample} carts").stderr.contains("exists at record 256,")
  })
}

test "a table whose drop may be in a later break isn't mistaken for an earlier one" with scenarios {
  var toy = new_server(), parts = List<List<u8>>()
  for text in ["first", "second"] {
    id = add_table(edit toy, "t", [word(text)])
    parts.push(sealed(edit toy))
    drop_table(edit toy, id)
    parts.push(sealed(edit toy))
    _ = add_table(edit toy, "other {text}", [])
    parts.push(sealed(edit toy))
  }

  // The first table's life is whole, and part 4 has the second one's drop. Its header is damaged.
  kept: List<Int> = each([0, 1, 2, 3, 4], [0, 1, 3, 4], [0, 1, 3, 5], [0, 1, 3, 4, 5])
  parts[4][20] ^= 1
  with_log(kept.map(at => parts[at]), () => {
    expect asks_for_id(run_command("restore backup log t"))
    expect run_command("restore backup log t --id 1").stdout == "word\nfirst\n"
  })
}

test "a table whose whole life is lost isn't mistaken for an earlier one" with scenarios {
  var toy = new_server(), parts = List<List<u8>>()
  for (name, text) in [("orders", "stale"), ("orders", "fresh"), ("other", "other")] {
    add_and_drop(edit toy, name, [word(text)])
    parts.push(sealed(edit toy))
  }

  (rest, the_break) = if each(true, false) {
    (parts[2][..], "records 8 to 14 are missing from the log")
  } else {
    (parts[1][..40], "record 8 in 2.wal is damaged: the file ends before the record does")
  }

  with_log([parts[0], rest], () => {
    expect run_command("restore backup log orders") == refused([
      the_break,
      "another table of that name may have been dropped from there on",
      "get a good copy of that part of the log, or use a backup from between it and the drop",
      "or choose an earlier table of that name with --id:",
      "  table 1 \"orders\", dropped at 1970-01-01T00:00:00.000Z by record 6",
    ])
    chosen = run_command("restore backup log orders --id 1")
    expect chosen.exit_code == 0 and chosen.stdout == "word\nstale\n"
    expect chosen.stderr.ends_with("warning: {the_break}. What happened from there on is unknown\n")
  })
}

test "with an id, a break from the moment on gives only a warning" with scenarios {
  with_sample(small, () => {
    scenarios.remove_file("s/log/0000000084.wal")
    the_break = "records 84 to 97 are missing from the log"
    result = run_command("{restore_sample} orders --id 1 --before 84")
    expect result.exit_code == 0 and result.stdout == small.orders_csv
    expect result.stderr.ends_with("warning: {the_break}. What happened from there on is unknown\n")
    expect run_command("{restore_sample} --id 1 --before 85") == refused([
      the_break,
      "no such table is known to exist at that moment",
      "--before can be one of these numbers:",
      "  50 to 84 for table 1 \"orders_2026\" (was \"orders\")",
    ])
    expect run_command("{restore_sample} orders --before 60") == refused([
      the_break,
      "another table may have had that name from there on",
      "choose a known table of that name with --id:",
      "  table 1 \"orders_2026\" (was \"orders\")",
    ])
    expect is_refusal(run_command("{restore_sample} oders --before 60"), "no table had it before")
    expect is_refusal(run_command("{restore_sample} --id 99 --before 60"), the_break)

    scenarios.remove_file("s/log/0000000034.wal")
    expect is_refusal(run_command("{restore_sample} --id 1 --before 50"), "was open in the backup")
  })
}

test "a history takes an id if the log has a break, and goes as far as that" with scenarios {
  with_sample(small, () => {
    scenarios.write_file("s/log/0000000084.wal", "cut short")
    expect run_command("{history_sample} --id 4") == CommandResult {
      stdout: history_csv([
        "54,2027-01-01T00:00:53.000Z,1,0,0,2,",
        "57,2027-01-01T00:00:56.000Z,1,0,0,3,",
        "79,2027-01-01T00:01:18.000Z,0,1,1,2,",
        "80,2027-01-01T00:01:19.000Z,0,0,1,1,",
      ]),
      stderr: run_command("list s/backup s/log").stderr,
    }

    by_name = run_command("{history_sample} carts")
    expect is_refusal(by_name, "records 84 to 97 are missing")
    expect by_name.stderr.ends_with("with --id:\nrestore-table:   table 4 \"carts\"\n")

    scenarios.remove_file("s/log/0000000034.wal")
    expect is_refusal(run_command("{history_sample} --id 4"), "was open in the backup")
  })
}

test "list goes only as far as a gap, and says so" with scenarios {
  with_sample(large, () => {
    scenarios.write_file("s/log/0000000185.wal", "")
    listed = run_command("list s/backup s/log")
    expect listed.stdout.starts_with("table 1 \"orders_2026\" (was \"orders\")\n")
    expect listed.stderr == """
      warning: 0000000185.wal was ignored: it isn't a log segment
      warning: records 185 to 214 are missing from the log. What happened from there on is unknown

      """
  })
}

test "a segment whose header is cut short is a gap for every command" with scenarios {
  with_sample(small, () => {
    scenarios.write_file("s/log/0000000084.wal", "cut short")
    expect is_refusal(run_command("{restore_sample} orders"), "drop is later, at record 104,")
    expect is_refusal(run_command("{history_sample} carts"), "choose a known table of that name")

    listed = run_command("list s/backup s/log")
    expect listed.exit_code == 0 and listed.stdout == """
      table 1 "orders_2026" (was "orders")
      table 2 "customers"
      table 3 "products"
      table 4 "carts"
      table 5 "reviews"
      table 6 "sessions"
      table 7 "events"
      table 8 "audit"

      """
    expect listed.stderr.contains(
      "warning: records 84 to 97 are missing from the log. What happened from there on is unknown"
    )

    scenarios.write_file("s/log/0000000034.wal", "cut short")
    expect is_refusal(
      run_command("{history_sample} --id 4"),
      "a transaction was open in the backup",
    )
  })
}

test "damage that a copy made up for is named, and what's unknown starts after the copy"
    with scenarios {
  var records = List.filled_by(13, at => writer.record(at + 1, 3, writer.le(8, at)))
  sound = writer.segment(1, records[..9])
  records[5][20] ^= 1

  with_log([sound, writer.segment(6, records[5..])], backup_at(0, tables: [(1, "t")]), () => {
    the_break = "record 6 in 2.wal is damaged: its checksum is wrong"
    expect run_command("history backup log --id 1") == CommandResult {
      stdout: history_csv([]),
      stderr: "warning: {the_break}. What happened from record 10 on is unknown\n",
    }

    expect run_command("history backup log t") == refused([
      the_break,
      "another table may have had that name from record 10 on",
      "choose a known table of that name with --id:",
      "  table 1 \"t\"",
    ])
    for command in ["restore backup log t", "history backup log u", "history backup log --id 2"] {
      expect is_refusal(run_command(command), " before record 10")
    }
  })
}

test "a log that contradicts the backup's page gives an explanation and no rows" with scenarios {
  with_sample(large, () => {
    var bytes = read_file_bytes("s/backup") else panic("the sample has a backup")
    start = bytes.size - 2 * 512
    bytes[start..start + 512].copy_from(Page.new(512).encode(PageNumber(6), TableId(1)))
    scenarios.write_file("s/backup", bytes)
    refusal = refused([
      "record 83 contradicts what came before it: the row that it changes isn't the one on the page",
    ])
    expect run_command("{restore_sample} orders") == refusal
    expect run_command("{history_sample} orders") == refusal
    expect run_command("{restore_sample} orders --before 84") == refusal
    expect run_command("{restore_sample} orders --before 83").exit_code == 0
  })
}

test "a damaged backup gives an explanation and no rows" with scenarios {
  (at, reason) = each(
    (20, "the backup's header is damaged"),
    (50, "the backup's manifest is damaged"),
    (-8 * 512 - 5, "the backup's list of page owners is damaged"),
    (-2 * 512, "page 6 of the backup is damaged: its checksum is wrong"),
  )
  with_sample(large, () => {
    var bytes = read_file_bytes("s/backup") else panic("the sample has a backup")
    bytes[at.floor_mod(bytes.size)] ^= 1
    scenarios.write_file("s/backup", bytes)
    expect run_command("{restore_sample} orders") == refused([reason])
    expect run_command("{restore_sample} orders --before 83") == refused([reason])
    expect run_command("{history_sample} orders") == refused([reason])
  })
}
