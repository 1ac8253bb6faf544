// Which moment `restore --before` gives.
import server/scenarios { CommandResult, run_command }
import /src/ids { TableId, TransactionId }
import /src/record { Record }
import /test/fixtures { backup_at, create_t, segment_of }
import ./machine {
  history_csv, is_refusal, large, large_summary, refused, restore_sample, small, with_log,
  with_sample,
}

test "a table that was never dropped is restored to just before a record" with scenarios {
  with_sample(small, () => {
    result = run_command("{restore_sample} customers --before 80")
    expect result.exit_code == 0
    expect result.stdout == "serial,table_id,note\n28,2,\"fragile, \"\"this way up\"\"\"\n"
    expect result.stderr.starts_with(
      "restored table 2 \"customers\"\nmoment: just before record 80\n"
    )
    expect result.stderr.lines().size == 8 and result.stderr.ends_with(small.log_end)
  })
}

test "one past the log's last record gives the rows as the log leaves them" with scenarios {
  with_sample(small, () => {
    result = run_command("{restore_sample} carts --before 132")
    expect result.exit_code == 0 and result.stderr.contains("moment: just before record 132")
    expect result.stdout == "serial,table_id,note\n62,4,paid\n70,4,\"\"\n"
  })
}

test "just before the drop's commit, the rows and counts are a plain restore's" with scenarios {
  with_sample(large, () => {
    summary = large_summary.replace("\nrows:", "\nmoment: just before record 220\nrows:")
    expect run_command("{restore_sample} orders --before 220")
      == CommandResult { stdout: large.orders_csv, stderr: summary + large.log_end }
  })
}

test "a number that's out of range is refused with those that would work" with scenarios {
  with_sample(small, () => {
    for number in ["0", "49", "105", "99999999999999999999"] {
      expect run_command("{restore_sample} --id 1 --before {number}") == refused([
        "no such table is known to exist at that moment",
        "--before can be one of these numbers:",
        "  50 to 104 for {small.orders_line}",
      ])
    }

    expect run_command("{restore_sample} orders_2026 --before 50").exit_code == 0
    expect is_refusal(run_command("{restore_sample} oders --before 50"), "there's no such table")
    for wrong in ["orders --before soon", "orders --before=-1", "orders --before", "--before 80"] {
      result = run_command("{restore_sample} {wrong}")
      expect result.exit_code == 2 and result.stdout == ""
    }
  })
}

test "a time stands for the first commit that's at it or later" with scenarios {
  with_sample(small, () => {
    command = "{restore_sample} orders --before"
    result = run_command("{command} 2027-01-01T01:01:20+01:00")
    expect result.stdout == "serial,table_id,note\n36,1,\n47,1,shipped to Zürich\n"
    expect result.exit_code == 0 and result == run_command("{command} 81")
    expect run_command("{command} 2027-01-01T00:01:20.0000001Z").stdout == small.orders_csv

    for early in ["2027-01-01T00:00:50Z", "2027-01-01T00:00:53Z"] {
      expect run_command("{command} {early}") == refused([
        "that time picks record 54, the first commit after the backup, so the backup may be newer",
        "--before can be one of these numbers:",
        "  50 to 104 for {small.orders_line}",
      ])
    }

    expect is_refusal(run_command("{command} 2027-01-01T00:01:44Z"), "that time stands for record")
    expect is_refusal(
      run_command("{command} 2028-01-01T00:00:00Z"),
      "no commit after the backup is known to have that time or a later one",
    )

    scenarios.remove_file("s/log/0000000084.wal")
    expect run_command("{command} 2027-01-01T00:01:20Z --id 1").stdout == result.stdout
    expect is_refusal(run_command("{command} 2027-01-01T00:01:43Z --id 1"), "84 to 97 are missing")
  })
}

test "a table may be created by the last record that the format allows" with scenarios {
  (last, creator) = (1 << 62, TransactionId(1))
  records: List<Record> = [
    :catalog(creator, TableId(1), create_t),
    :commit(creator, Moment.epoch()),
  ]

  with_log([segment_of(records, last - 1)], backup_at(last - 2), () => {
    expect run_command("history backup log t") == CommandResult {
      stdout: history_csv(["{last},1970-01-01T00:00:00.000Z,0,0,0,0,create"]),
      stderr: "the log ends at record {last}, and its last commit is at 1970-01-01T00:00:00.000Z\n",
    }

    expect run_command("restore backup log t --before {last + 1}").stdout == "word\n"
    expect is_refusal(run_command("restore backup log t --before {last + 2}"), "{last + 1} to")
  })
}
