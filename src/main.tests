// These tests run the real main on a simulated machine.
import server/scenarios { CommandResult, check_concurrent, read_file_bytes, run_command }

// Runs a test's commands on a machine that has the sample in the folder s.
fn with_sample(scene: fn()) {
  scenarios.run(main, autostart: false, () => {
    expect run_command("sample --out s --steps 40") == CommandResult {}
    scene()
  })
}

test "the sample is the same each time, and never overwrites a folder" with scenarios {
  with_sample(() => {
    expect run_command("sample --out again --steps 40") == CommandResult {}
    expect run_command("sample --out s --seed 2").exit_code == 2
    expect read_file_bytes("s/backup") is not none
    expect read_file_bytes("s/backup") == read_file_bytes("again/backup")
  })
}

test "two samples that are written to one folder at once aren't mixed" with scenarios {
  scenarios.run(main, autostart: false, () => {
    check_concurrent("sample --out s --steps 0", "sample --out s --steps 0 --seed 2", busy: [
      "already exists",
    ])
  })
}

const orders_line =
  "table 1 \"orders_2026\" (was \"orders\"), dropped at 2027-01-01T00:03:39.000Z by record 220"

test "list shows each table, with its former names and its drop" with scenarios {
  with_sample(() => {
    listed = run_command("list s/backup s/log")
    expect listed.exit_code == 0 and listed.stderr == ""
    expect listed.stdout.starts_with("{orders_line}\ntable 2 \"customers\"\n")
    expect listed.stdout.lines().size == 8
  })
}

test "list goes only as far as a gap, and says so" with scenarios {
  with_sample(() => {
    scenarios.write_file("s/log/0000000185.wal", "")
    listed = run_command("list s/backup s/log")
    expect listed.stdout.starts_with("table 1 \"orders_2026\" (was \"orders\")\n")
    expect listed.stderr == """
      warning: records 185 to 214 are missing from the log. What happened from there on is unknown
      warning: 0000000185.wal was ignored: it isn't a log segment

      """
  })
}

test "a wrong file or a missing one is reported" with scenarios {
  with_sample(() => {
    expect run_command("list s/log/0000000001.wal s/log")
      == CommandResult { exit_code: 1, stderr: "restore-table: that file isn't a backup\n" }
    expect run_command("list s/backup x")
      == CommandResult { exit_code: 2, stderr: "restore-table: \"x\": no such file or folder\n" }
  })
}
