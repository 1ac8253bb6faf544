// What `list` shows.
import server/scenarios { run_command }
import /test/fixtures { add_table, new_server, sealed }
import ./machine { large, with_log, with_sample }

test "list shows each table, with its former names and its drop" with scenarios {
  with_sample(large, () => {
    listed = run_command("list s/backup s/log")
    expect listed.exit_code == 0 and listed.stderr == large.log_end
    expect listed.stdout.starts_with("{large.orders_line}\ntable 2 \"customers\"\n")
    expect listed.stdout.lines().size == 8
  })
}

test "a name that a table has had many times is shown once" with scenarios {
  var toy = new_server()
  (id, renamer) = (add_table(edit toy, "b", []), toy.begin())
  for name in ["a", "b", "a", "c"] { toy.alter(renamer, id, :rename(name)) }
  toy.commit(renamer, Moment.epoch())

  with_log([sealed(edit toy)], () => {
    expect run_command("list backup log").stdout == "table 1 \"c\" (was \"b\", \"a\")\n"
  })
}

test "a table's name can't control the terminal" with scenarios {
  var toy = new_server()
  _ = add_table(edit toy, "a\n\u{1b}[31m", [])

  with_log([sealed(edit toy)], () => {
    expect run_command("list backup log").stdout == "table 1 \"a\u{fffd}\u{fffd}[31m\"\n"
  })
}
