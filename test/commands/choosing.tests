// Which table a name or an id means.
import system
import server/scenarios { run_command }
import /src/row
import /test/fixtures { add_and_drop, add_table, drop_table, new_server, sealed, word }
import ./machine {
  asks_for_id, is_refusal, large, refused, restore_sample, small, with_log, with_sample,
}

type FewNames = List<row.Name> where 1 <= it.size <= 3

// Of these bytes, std escapes those that aren't UTF-8, and also those that spell an escape.
const name_parts: List<List<u8>> = [
  "t".bytes,
  "é".bytes,
  "\u{fffd}".bytes,
  "\u{10fe80}".bytes,
  "\u{10feff}".bytes,
  "\u{10fef4}\u{10fe8f}\u{10feba}\u{10fe80}".bytes,
  [0x80],
  [0xff],
]

type PartPick = Int where 0 <= it < 8
type FewPicks = List<PartPick> where it.size <= 3

test "an id alone is enough, and a name that's given too has to fit" with scenarios {
  with_sample(small, () => {
    by_id = run_command("{restore_sample} --id 1")
    expect by_id == run_command("{restore_sample} orders --id 1")
    expect by_id.exit_code == 0
      and by_id.stdout == small.orders_csv
      and by_id.stderr.contains("orders_2026")
    expect is_refusal(run_command("{restore_sample} --id 2"), "still exists")
    for wrong in ["--id 0", "--id 99", "customers --id 1", "'' --id 1"] {
      expect is_refusal(run_command("{restore_sample} {wrong}"), "there's no such table")
    }

    with_neither = run_command(restore_sample)
    expect with_neither.exit_code == 2 and with_neither.stdout == ""

    scenarios.write_file("s/log/0000000117.wal", "cut short")
    expect asks_for_id(run_command("{restore_sample} orders"))
    warned = run_command("{restore_sample} --id 1")
    expect warned == run_command("{restore_sample} orders --id 1")
    expect warned.exit_code == 0
      and warned.stdout == small.orders_csv
      and warned.stderr.contains("warning")

    scenarios.write_file("s/log/0000000075.wal", "cut short")
    expect is_refusal(run_command("{restore_sample} --id 1"), "missing")
  })
}

test "a table that's unknown or still there isn't restored" with scenarios {
  with_sample(large, () => {
    expect run_command("{restore_sample} oders") == refused([
      "there's no such table in the backup, or in the log as far as its end at record 290",
    ])
    expect run_command("{restore_sample} carts") == refused([
      "that table still exists at record 290, where the log ends",
      "if it has been dropped since, add the newer segments to the log",
      "for its earlier rows, history shows the record to give to --before",
    ])
  })
}

test "a name that three tables have had" with scenarios {
  var toy = new_server()
  for text in ["first", "second"] { add_and_drop(edit toy, "t", [word(text)]) }
  _ = add_table(edit toy, "t", [word("third")])

  with_log([sealed(edit toy)], () => {
    expect run_command("restore backup log t") == refused([
      "more than one dropped table has had that name, so choose one with --id:",
      "  table 1 \"t\", dropped at 1970-01-01T00:00:00.000Z by record 6",
      "  table 2 \"t\", dropped at 1970-01-01T00:00:00.000Z by record 13",
    ])
    result = run_command("restore backup log t --id 2")
    expect result.stdout == "word\nsecond\n"
    expect result.stderr.contains("note: table 3 \"t\" has had that name too")
  })
}

test "a name that two tables have had needs an id, whatever the moment" with scenarios {
  var toy = new_server()
  first = add_table(edit toy, "t", [word("first")])
  second = add_table(edit toy, "new", [word("second")])
  drop_table(edit toy, first)
  renamer = toy.begin()
  toy.alter(renamer, second, :rename("t"))
  toy.commit(renamer, Moment.epoch())

  with_log([sealed(edit toy)], () => {
    first_line = "table 1 \"t\", dropped at 1970-01-01T00:00:00.000Z by record 10"
    for before in ["0", "4", "8", "9", "11", "99", "1970-01-01T00:00:00Z", "2027-01-01T00:00:00Z"] {
      expect run_command("restore backup log t --before {before}") == refused([
        "more than one table has had that name, so choose one with --id:",
        "  {first_line}",
        "  table 2 \"t\" (was \"new\")",
      ])
    }

    expect run_command("restore backup log t --id 1 --before 8").stdout == "word\nfirst\n"
    expect run_command("restore backup log t --id 2 --before 11").stdout == "word\nsecond\n"
    expect run_command("restore backup log new --before 9").stdout == "word\nsecond\n"
    for (id, range) in [
      (1, "5 to 10 for {first_line}"),
      (2, "9 to 14 for table 2 \"t\" (was \"new\")"),
    ] {
      expect run_command("restore backup log t --id {id} --before 4") == refused([
        "no such table is known to exist at that moment",
        "--before can be one of these numbers:",
        "  {range}",
      ])
    }
  })
}

test "a time just after a drop doesn't give the table that took the name later" with scenarios {
  start = Moment.from_seconds(1_798_761_600)
  var toy = new_server()
  orders = add_table(edit toy, "orders", [word("ours")])
  staging = add_table(edit toy, "staging", [word("theirs")])
  (dropper, renamer) = (toy.begin(), toy.begin())
  toy.alter(dropper, orders, :drop("orders"))
  toy.commit(dropper, start + 1m)
  toy.alter(renamer, staging, :rename("orders"))
  toy.commit(renamer, start + 2m)

  with_log([sealed(edit toy)], () => {
    command = "restore backup log orders --before"
    expect run_command("{command} 2027-01-01T00:01:01Z") == refused([
      "more than one table has had that name, so choose one with --id:",
      "  table 1 \"orders\", dropped at 2027-01-01T00:01:00.000Z by record 10",
      "  table 2 \"orders\" (was \"staging\")",
    ])
    expect run_command("{command} 2027-01-01T00:01:00Z --id 1").stdout == "word\nours\n"
    expect run_command("{command} 2027-01-01T00:01:01Z --id 2").stdout == "word\ntheirs\n"
  })
}

test "a table whose name has a NUL is restored by its id, and an empty name is a name"
    with scenarios {
  var toy = new_server()
  for (name, text) in [("a\u{0}b", "nul"), ("", "empty")] {
    add_and_drop(edit toy, name, [word(text)])
  }

  with_log([sealed(edit toy)], () => {
    expect run_command("restore backup log ''").stdout == "word\nempty\n"
    expect run_command("restore backup log --id 1").stdout == "word\nnul\n"
  })
}

test "each dropped table that list shows is restored by its id, whatever its name" (names: FewNames)
    with scenarios {
  var toy = new_server()
  for at, name in names { add_and_drop(edit toy, name, [word("row {at}")]) }

  with_log([sealed(edit toy)], () => {
    listed = run_command("list backup log").stdout
    expect listed.lines().size == names.size
    for at, line in listed.lines() {
      id = line.split(' ').get(1) else panic("a line starts with \"table\" and an id")
      result = run_command("restore backup log --id {id}")
      expect result.exit_code == 0 and result.stdout == "word\nrow {at}\n"
    }
  })
}

test "an argument finds just the table whose name has its bytes" (picks: FewPicks, has_own: Bool)
    with scenarios {
  asked = picks.flat_map(pick => name_parts[pick])
  argument = system.decode_file_name(asked)  // This is what a real main is given.
  lookalikes = Set.of([argument, asked.utf8_lossy(), "other"]).keys()
  names = lookalikes.filter(name => has_own or name.bytes != asked)
  var toy = new_server()
  for at, name in names { add_and_drop(edit toy, name, [word("row {at}")]) }

  with_log([sealed(edit toy)], () => {
    own = names.find_where(name => name.bytes == asked)
    before = "restore backup log --before {7 * (own else 0) + 5}"
    for command in ["restore backup log", before, "history backup log"] {
      result = run_command("{command} '{argument}'")
      if own is some(at) {
        expect result.exit_code == 0 and result == run_command("{command} --id {at + 1}")
      } else {
        expect is_refusal(result, "there's no such table")
      }
    }
  })
}
