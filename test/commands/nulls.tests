// How `restore --null` writes nulls.
import server/scenarios { CommandResult, run_command }
import /src/row
import /test/fixtures { add_and_drop, new_server, sealed, word }
import ./machine { is_refusal, restore_sample, small, with_log, with_no_files, with_sample }

test "--null gives the text for each null, with a name, an id or a moment" with scenarios {
  with_sample(small, () => {
    plain = run_command("{restore_sample} orders")
    expect plain.exit_code == 0 and plain.stdout == small.orders_csv
    expect run_command("{restore_sample} orders --null ''") == plain
    expect run_command("{restore_sample} orders --null NULL") == CommandResult {
      stdout: "serial,table_id,note\n36,1,NULL\n42,1,paid\n47,1,shipped to Zürich\n",
      stderr: plain.stderr,
    }

    sessions = run_command("{restore_sample} sessions --before 104 --null '\\N'")
    expect sessions.exit_code == 0 and sessions.stderr.contains("moment")
    expect sessions.stdout
      == "serial,table_id,note\n44,6,\"\"\n"
        + "11,6,\"fragile, \"\"this way up\"\"\"\n19,6,paid\n23,6,\\N\n"

    by_id = run_command("{restore_sample} --id 3 --before 2027-01-01T00:01:19Z --null 'no value'")
    expect by_id.exit_code == 0
    expect by_id.stdout == "serial,table_id,note\n16,3,paid\n38,3,paid\n51,3,no value\n"

    scenarios.write_file("s/log/0000000075.wal", "cut short")
    expect is_refusal(run_command("{restore_sample} --id 1 --null NULL"), "missing")
  })
}

test "a value that's spelled like a null is quoted, and a column's name isn't" with scenarios {
  with_sample(small, () => {
    paid = run_command("{restore_sample} orders --null paid")
    expect paid.exit_code == 0 and paid.stderr.contains("rows: 3")
    expect paid.stdout == "serial,table_id,note\n36,1,paid\n42,1,\"paid\"\n47,1,shipped to Zürich\n"
    expect run_command("{restore_sample} orders --null 42").stdout
      == "serial,table_id,note\n36,1,42\n\"42\",1,paid\n47,1,shipped to Zürich\n"
    expect run_command("{restore_sample} orders --null note").stdout
      == "serial,table_id,note\n36,1,note\n42,1,paid\n47,1,shipped to Zürich\n"
  })
}

test "in a table of one column, a null's line is the text just as it was given" with scenarios {
  var toy = new_server()
  add_and_drop(edit toy, "t", [row.encode([:null]), word(""), word("NULLS")])

  with_log([sealed(edit toy)], () => {
    for text in ["", "NULL", " ", "-", "-1", "∅", `\.`, "\u{feff}"] {
      expect run_command("restore backup log t --null '{text}'").stdout
        == "word\n{text}\n\"\"\nNULLS\n"
    }
  })
}

test "a wrong --null is refused before any file is read" with scenarios {
  with_no_files(() => {
    for command in [
      "restore no-backup no-log t --null a,b",
      "restore no-backup no-log t --null '\"'",
      "restore no-backup no-log t --null 'a\r'",
      "restore no-backup no-log t --null '\na'",
      "history no-backup no-log t --null NULL",
      "list no-backup no-log --null NULL",
    ] {
      result = run_command(command)
      expect result.exit_code == 2 and result.stdout == ""
      expect result.stderr.contains("--null") and not result.stderr.contains("no such file")
    }
  })
}
