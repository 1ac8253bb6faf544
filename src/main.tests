// These tests run the real main on a simulated machine.
import server/scenarios { CommandResult, check_concurrent, read_file_bytes, run_command }

// Runs a test's commands on a machine that has the sample in the folder s.
fn with_sample(scene: fn()) {
  scenarios.run(main, autostart: false, () => {
    expect run_command("sample --out s --steps 40") == CommandResult {}
    scene()
  })
}

test "the sample is the same each time, and never overwrites a folder" with scenarios {
  with_sample(() => {
    expect run_command("sample --out again --steps 40") == CommandResult {}
    expect run_command("sample --out s --seed 2").exit_code == 2
    expect read_file_bytes("s/backup") is not none
    expect read_file_bytes("s/backup") == read_file_bytes("again/backup")
  })
}

test "two samples that are written to one folder at once aren't mixed" with scenarios {
  scenarios.run(main, autostart: false, () => {
    check_concurrent("sample --out s --steps 0", "sample --out s --steps 0 --seed 2", busy: [
      "already exists",
    ])
  })
}

const orders_line =
  "table 1 \"orders_2026\" (was \"orders\"), dropped at 2027-01-01T00:03:39.000Z by record 220"

test "list shows each table, with its former names and its drop" with scenarios {
  with_sample(() => {
    listed = run_command("list s/backup s/log")
    expect listed.exit_code == 0 and listed.stderr == ""
    expect listed.stdout.starts_with("{orders_line}\ntable 2 \"customers\"\n")
    expect listed.stdout.lines().size == 8
  })
}

test "list goes only as far as a gap, and says so" with scenarios {
  with_sample(() => {
    scenarios.write_file("s/log/0000000185.wal", "")
    listed = run_command("list s/backup s/log")
    expect listed.stdout.starts_with("table 1 \"orders_2026\" (was \"orders\")\n")
    expect listed.stderr == """
      warning: 0000000185.wal was ignored: it isn't a log segment
      warning: records 185 to 214 are missing from the log. What happened from there on is unknown

      """
  })
}

test "a wrong file or a missing one is reported" with scenarios {
  with_sample(() => {
    expect run_command("list s/log/0000000001.wal s/log")
      == CommandResult { exit_code: 1, stderr: "restore-table: that file isn't a backup\n" }
    expect run_command("list s/backup x")
      == CommandResult { exit_code: 2, stderr: "restore-table: \"x\": no such file or folder\n" }
  })
}

const restore_orders = "restore s/backup s/log orders"

const orders_csv = "serial,table_id,note\n79,1,\"\"\n22,1,shipped to Zürich\n"
  + "60,1,\"fragile, \"\"this way up\"\"\"\n71,1,\"\"\n117,1,shipped to Zürich\n"

const orders_summary = """
  restored {orders_line}
  rows: 5
  unfinished transactions removed: 3
  backup pages: 1 read, 7 skipped
  log records: 31 replayed, 142 skipped
  most pages in the scratch area: 1

  """

fn refused(reasons: [Str]) -> CommandResult {
  CommandResult { exit_code: 1, stderr: reasons.map(each => "restore-table: {each}\n").join("") }
}

test "a table is restored under either of its names" with scenarios {
  with_sample(() => {
    restored = CommandResult { stdout: orders_csv, stderr: orders_summary }
    expect run_command(restore_orders) == restored
    expect run_command("restore s/backup s/log orders_2026 --id 1") == restored
  })
}

test "a table that's unknown or still there isn't restored" with scenarios {
  with_sample(() => {
    expect run_command("restore s/backup s/log oders") == refused([
      "there's no such table in the backup, or in the log as far as its end at record 290",
    ])
    expect run_command("restore s/backup s/log carts") == refused([
      "that table still exists at record 290, where the log ends",
      "if it has been dropped since, add the newer segments to the log",
    ])
  })
}

test "a gap stops the restore, even one before the backup that an open transaction needs"
    with scenarios {
  (file, records) = each(("0000000001", "47 to 49"), ("0000000149", "149 to 184"))
  with_sample(() => {
    scenarios.remove_file("s/log/{file}.wal")
    expect run_command(restore_orders) == refused([
      "records {records} are missing from the log",
      "the table's drop is later, at record 219, and its rows may have changed in between",
      "get a good copy of that part of the log, or use a backup from between it and the drop",
    ])
  })
}

test "damage after the drop gives only a warning" with scenarios {
  with_sample(() => {
    bytes = read_file_bytes("s/log/0000000257.wal") else panic("it's the sample's last segment")
    scenarios.write_file("s/log/0000000257.wal", bytes[..40])
    warning = "warning: record 257 in 0000000257.wal is damaged: the file ends before the record "
      + "does. What happened from there on is unknown\n"
    expect run_command(restore_orders)
      == CommandResult { stdout: orders_csv, stderr: orders_summary + warning }
  })
}
