// These tests run the real main on a simulated machine.
import server/scenarios { CommandResult, check_concurrent, read_file_bytes, run_command }

// Runs a test's commands on a machine that has the sample in the folder s.
fn with_sample(scene: fn()) {
  scenarios.run(main, autostart: false, () => {
    expect run_command("sample s --steps 40") == CommandResult {}
    scene()
  })
}

test "the sample is the same each time, and never overwrites a folder" with scenarios {
  with_sample(() => {
    expect run_command("sample again --steps 40") == CommandResult {}
    expect run_command("sample s --seed 2").exit_code == 2
    expect read_file_bytes("s/backup") is not none
    expect read_file_bytes("s/backup") == read_file_bytes("again/backup")
  })
}

test "two samples that are written to one folder at once aren't mixed" with scenarios {
  scenarios.run(main, autostart: false, () => {
    check_concurrent("sample s --steps 0", "sample s --steps 0 --seed 2", busy: ["already exists"])
  })
}
