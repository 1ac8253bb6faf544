// What every command has in common. Each subject has its own file of tests in test/commands/.
import server/scenarios { CommandResult, run_command }
import /test/commands/machine { large, with_sample }

test "a wrong file or a missing one is reported" with scenarios {
  with_sample(large, () => {
    expect run_command("list s/log/0000000001.wal s/log")
      == CommandResult { exit_code: 1, stderr: "restore-table: that file isn't a backup\n" }
    expect run_command("list s/backup x")
      == CommandResult { exit_code: 2, stderr: "restore-table: \"x\": no such file or folder\n" }
  })
}
