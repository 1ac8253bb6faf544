// The sample: a busy server is backed up, and later "orders" is renamed and then dropped. Other
// tables go on to reuse its pages.
import io
import /src/ids { DatabaseId }
import ./server { Server }
import ./traffic { Traffic }

const page_size = 512

const other_tables: List<Text> = [
  "customers", "products", "carts", "reviews", "sessions", "events", "audit",
]

// Writes `backup` and `log/` in a new folder. Each of the log's segments has this many steps.
pub fn write(folder: Path, steps: Size, seed: Int) {
  if io.exists(folder) { fail io.error(folder, :exists) }
  io.make_folders("{folder}/log")

  var server = Server.new(database_id(steps, seed), page_size)
  setup = server.begin()
  orders = server.create(setup, "orders", traffic.columns)
  for name in other_tables { _ = server.create(setup, name, traffic.columns) }
  traffic.commit(edit server, setup)

  var load = Traffic.new(edit server, seed)
  work(edit server, edit load, steps, folder)
  io.save_with("{folder}/backup", add => server.write_backup(add))
  work(edit server, edit load, steps, folder)

  renamer = server.begin()
  server.alter(renamer, orders, :rename("orders_2026"))
  traffic.commit(edit server, renamer)
  work(edit server, edit load, steps, folder)

  dropper = server.begin()
  for _ in 0..5 { load.change_row(edit server, dropper, orders) }
  server.alter(dropper, orders, :drop("orders_2026"))
  traffic.commit(edit server, dropper)
  work(edit server, edit load, steps, folder)
}

// The records depend on both of these, and one database never gives a number to two records. The
// factor is odd, so samples that differ in just one of them never share an id.
fn database_id(steps: Size, seed: Int) -> DatabaseId {
  DatabaseId(u64.wrap(seed) +% u64(steps + 1) *% 0x9e37_79b9_7f4a_7c15)
}

// Adds two segments to the log.
fn work(edit server: Server, edit load: Traffic, steps: Size, folder: Path) {
  tables = server.tables.keys()
  for _ in 0..2 {
    for step in 0..steps { load.step(edit server, tables[step % tables.size]) }
    if server.seal_segment() is some(file) { io.save_new("{folder}/log/{file.name}", file.bytes) }
  }
}
