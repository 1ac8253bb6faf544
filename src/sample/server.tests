const columns: Columns = [row.Column { name: "c", kind: :text }]

test "a dropped table's page is reused, but not while it has a lock" {
  var server = Server.new(DatabaseId(1), 64)
  (setup, writer, dropper) = (server.begin(), server.begin(), server.begin())
  (first, second) = (server.create(setup, "a", columns), server.create(setup, "b", columns))
  server.commit(setup, Moment.epoch())
  address = server.insert(writer, first, "row")
  server.alter(dropper, first, :drop("a"))
  server.commit(dropper, Moment.epoch())
  expect server.free_pages.is_empty()

  server.commit(writer, Moment.epoch())
  expect server.page(address.page).row(0) == "row".bytes
  later = server.begin()
  expect server.insert(later, second, "new") == address
}

test "the room that a delete makes can't be taken until it commits" {
  var server = Server.new(DatabaseId(1), 64)
  (setup, deleter, other) = (server.begin(), server.begin(), server.begin())
  table = server.create(setup, "a", columns)
  long = "x".repeat(30)
  address = server.insert(setup, table, long)
  server.commit(setup, Moment.epoch())

  expect server.put(deleter, address, [])
  expect not server.put(other, address, "locked")
  expect server.insert(other, table, long).page != address.page
  server.abort(deleter)
  expect server.page(address.page).row(0) == long.bytes
}
