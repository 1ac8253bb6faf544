// What `sample` writes.
import server/scenarios { CommandResult, check_concurrent, read_file_bytes, run_command }
import ./machine { is_refusal, large, with_no_files, with_sample, write_sample }

// So few that two samples often share their steps or their seed, or have the same sum of the two.
type FewSteps = Int where 0 <= it <= 3
type SmallSeed = Int where -1 <= it <= 2

test "the sample is the same each time, and never overwrites a folder" with scenarios {
  with_sample(large, () => {
    write_sample("again", steps: 40)
    expect run_command("sample --out s --seed 2").exit_code == 2
    expect read_file_bytes("s/backup") is not none
    expect read_file_bytes("s/backup") == read_file_bytes("again/backup")
  })
}

test "two samples that are written to one folder at once aren't mixed" with scenarios {
  with_no_files(() => {
    check_concurrent("sample --out s --steps 0", "sample --out s --steps 0 --seed 2", busy: [
      "already exists",
    ])
  })
}

test "a longer sample's log isn't taken for a shorter one's" with scenarios {
  with_no_files(() => {
    write_sample("a", steps: 4)
    write_sample("b", steps: 10)
    expect is_refusal(run_command("restore a/backup b/log orders"), "another database")

    listed = """
      table 1 "orders_2026" (was "orders"), dropped at 2027-01-01T00:00:42.000Z by record 43
      table 2 "customers"
      table 3 "products"
      table 4 "carts"
      table 5 "reviews"
      table 6 "sessions"
      table 7 "events"
      table 8 "audit"

      """
    expect run_command("list a/backup a/log") == CommandResult {
      stdout: listed,
      stderr: "the log ends at record 53, and its last commit is at 2027-01-01T00:00:42.000Z\n",
    }
  })
}

test "two samples are the same, or else are different databases" (
  first: (FewSteps, SmallSeed),
  second: (FewSteps, SmallSeed),
) with scenarios {
  with_no_files(() => {
    for (folder, (steps, seed)) in [("a", first), ("b", second)] {
      expect run_command("sample --out {folder} --steps {steps} --seed={seed}") == CommandResult {}
    }

    mixed = run_command("restore a/backup b/log orders")
    if first == second {
      expect read_file_bytes("a/backup") == read_file_bytes("b/backup")
      expect mixed.exit_code == 0 and mixed == run_command("restore a/backup a/log orders")
    } else {
      expect is_refusal(mixed, "0000000001.wal was ignored: it belongs to another database")
    }
  })
}
