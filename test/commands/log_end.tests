// The last message of every answer, which says where the log ends or breaks.
import random
import time
import server/scenarios { CommandResult, run_command }
import /test/fixtures { add_and_drop, new_server, sealed, word }
import /test/model { Model }
import /test/writer
import ./machine { history_csv, is_refusal, with_log, with_no_files, write_sample }

fn last_message(result: CommandResult) -> Text { result.stderr.lines().last() else "" }

test "a log whose newest segment wasn't copied says where it ends" with scenarios {
  var toy = new_server()
  add_and_drop(edit toy, "t", [word("older")])
  copied = sealed(edit toy)
  add_and_drop(edit toy, "t", [word("newer")])
  partial = sealed(edit toy)

  with_log([copied], () => {
    scenarios.write_file("log/2.wal.partial", partial)
    result = run_command("restore backup log t")
    expect result.exit_code == 0 and result.stdout == "word\nolder\n"
    expect last_message(result)
      == "the log ends at record 7, and its last commit is at 1970-01-01T00:00:00.000Z"
  })
}

test "a log with no segments ends at the backup" with scenarios {
  with_no_files(() => {
    write_sample("z", steps: 0)
    scenarios.write_file("copied/0000000010.wal.partial", "cut short")
    expect run_command("history z/backup copied orders") == CommandResult {
      stdout: history_csv([]),
      stderr: "the log ends at record 9, with no commit after the backup\n",
    }
  })
}

test "the log's end is given whatever the moment that's restored" with scenarios {
  with_no_files(() => {
    write_sample("b", steps: 10)
    for (options, rows) in [
      ("", "24,1,paid\n30,1,paid\n"),
      (" --before 60", "13,1,\"fragile, \"\"this way up\"\"\"\n"),
    ] {
      result = run_command("restore b/backup b/log orders{options}")
      expect result.exit_code == 0 and result.stdout == "serial,table_id,note\n{rows}"
      expect last_message(result)
        == "the log ends at record 98, and its last commit is at 2027-01-01T00:01:29.000Z"
    }
  })
}

// The model's clock jumps back and forth, so its last commit is seldom its latest.
test "every answer ends by saying where the log ends or breaks" (seed: Int, has_gap: Bool)
    with scenarios {
  var rng = random.new(seed)
  model = Model.new(seed)
  end = [0, model.backup_lsn, model.records.size, rng.below(model.records.size)][rng.below(4)]
  gap = if has_gap and end > 1 { 1 + rng.below(end - 1) } else { 0 }
  log_end = max(end, model.backup_lsn)
  var lost = model.first_needed_lsn
  while lost <= end and lost != gap { lost += 1 }

  expected = if lost <= log_end {
    records = if lost == gap or lost == log_end {
      "record {lost} is"
    } else {
      "records {lost} to {log_end} are"
    }

    "warning: {records} missing from the log. What happened from there on is unknown"
  } else if model.commits.last_where(commit => commit.lsn <= end) is some(commit) {
    stamp = time.format(Moment.epoch() + 1us * commit.micros)
    "the log ends at record {log_end}, and its last commit is at {stamp}"
  } else {
    "the log ends at record {log_end}, with no commit after the backup"
  }

  table = model.tables[rng.below(model.tables.size)]
  ours = [(1, gap - 1), (gap + 1, end)]
    .filter(((first, last)) => first <= last)
    .map(((first, last)) => writer.segment(first, model.records[first - 1..last]))

  with_log(ours + [writer.segment_header(1, 9999, database: 2)], model.backup, () => {
    expect last_message(run_command("list backup log")) == expected
    for request in ["--id {table.id}", "'{table.names.first() else "a"}'"] {
      for command in [
        "history backup log {request}",
        "restore backup log {request}",
        "restore backup log {request} --before {(table.states.first()?.lsn else 0) + 1}",
      ] {
        result = run_command(command)
        expect (result.exit_code == 0 and last_message(result) == expected)
          or (is_refusal(result, "") and not result.stderr.contains("the log ends at record"))
      }
    }
  })
}
