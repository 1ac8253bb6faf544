// Restores a table from about 100 MB of log with the built program, and compares its rows with a
// full restore's.
import exec
import io
import ./full_restore

const orders_id = 1

fn main() -> u8 {
  program = Env.get("PROGRAM") else panic("PROGRAM has to name the built program")
  _ = exec.output("{program} sample --out large --steps 300000", timeout: 2m)
  restored = exec.output("{program} restore large/backup large/log orders", timeout: 1m)

  segments = io.list_names("large/log").map(name => io.read("large/log/{name}"))
  expected = full_restore.csv_before_drop(io.read("large/backup"), segments, orders_id)
  if expected.lines().size < 10_000 { return io.report(1, "the sample's table is too small") }
  if restored != expected { return io.report(1, "the rows differ from a full restore's") }

  // Only the sample's last column has nulls.
  marked = exec.output("{program} restore large/backup large/log orders --null NULL", timeout: 1m)
  if marked == expected or marked != expected.replace(",\n", ",NULL\n") {
    return io.report(1, "--null didn't change just the nulls")
  }

  // The drop deletes what every earlier line adds up to.
  history = exec.output("{program} history large/backup large/log orders", timeout: 1m)
  if not history.ends_with(",0,0,{expected.lines().size - 1},0,drop\n") {
    return io.report(1, "the history's count of rows differs from a full restore's")
  }

  0
}
