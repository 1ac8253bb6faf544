// The tests in this folder run the real main on a simulated machine. These helpers give that
// machine its files, and describe what a command prints.
import server/scenarios { CommandResult, run_command }
import /src/main
import /test/fixtures { backup_at }

pub fn with_no_files(scene: fn()) { scenarios.run(main.main, autostart: false, scene) }

// Runs a test's commands on a machine that has the file "backup", and these segments in the folder
// "log", as 1.wal, 2.wal and so on.
pub fn with_log(segments: [List<u8>], backup: List<u8> = backup_at(0), scene: fn()) {
  var files: List<(Text, List<u8>)> = [("backup", backup)]
  for at, segment in segments { files.push(("log/{at + 1}.wal", segment)) }
  scenarios.run(
    main.main,
    autostart: false,
    files: files.map(file => (file.0[..], file.1[..])),
    scene,
  )
}

// A sample, with what `list` and `restore` say of its "orders" table and of the end of its log.
pub data Sample { steps: Size, orders_line: Text, orders_csv: Text, log_end: Text }

// It's backed up at record 49, and its segments start at 1, 34, 50, 64, 75, 84, 98 and 117.
pub const small = Sample {
  steps: 20,
  orders_line: `table 1 "orders_2026" (was "orders"), dropped at 2027-01-01T00:01:43.000Z`
    + " by record 104",
  orders_csv: "serial,table_id,note\n36,1,\n42,1,paid\n47,1,shipped to Zürich\n",
  log_end: "the log ends at record 131, and its last commit is at 2027-01-01T00:02:05.000Z\n",
}

// In its backup, "orders" has just page 6, out of 8 pages of 512 bytes.
pub const large = Sample {
  steps: 40,
  orders_line: `table 1 "orders_2026" (was "orders"), dropped at 2027-01-01T00:03:39.000Z`
    + " by record 220",
  orders_csv: "serial,table_id,note\n79,1,\"\"\n22,1,shipped to Zürich\n"
    + "60,1,\"fragile, \"\"this way up\"\"\"\n71,1,\"\"\n117,1,shipped to Zürich\n",
  log_end: "the log ends at record 290, and its last commit is at 2027-01-01T00:04:49.000Z\n",
}

pub const large_summary = """
  restored {large.orders_line}
  rows: 5
  unfinished transactions removed: 3
  backup pages: 1 read, 7 skipped
  log records: 31 replayed, 142 skipped
  most pages in the scratch area: 1

  """

pub const restore_sample = "restore s/backup s/log"
pub const history_sample = "history s/backup s/log"

pub fn write_sample(folder: Str, steps: Size) {
  expect run_command("sample --out {folder} --steps {steps}") == CommandResult {}
}

// Runs a test's commands on a machine that has the sample in the folder s.
pub fn with_sample(sample: Sample, scene: fn()) {
  with_no_files(() => {
    write_sample("s", sample.steps)
    scene()
  })
}

pub fn refused(reasons: [Str]) -> CommandResult {
  CommandResult { exit_code: 1, stderr: reasons.map(each => "restore-table: {each}\n").join("") }
}

pub fn is_refusal(result: CommandResult, reason: Str) -> Bool {
  result.exit_code == 1 and result.stdout == "" and result.stderr.contains(reason)
}

pub fn asks_for_id(result: CommandResult) -> Bool {
  is_refusal(result, "another table of that name may have been dropped from there on")
    and result.stderr.contains("or choose an earlier table of that name with --id")
}

pub fn history_csv(lines: [Str]) -> Text {
  "record,time,inserted,updated,deleted,rows,event\n" + lines.map(line => "{line}\n").join("")
}
