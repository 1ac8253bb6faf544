// Restores a table with the built program, after a customer has done one thing a great many times.
// Each takes about a second, or else minutes if the work grows with the square of the history.
import exec
import io
import ./writer { le, sized }

const rounds = 100_000
const columns: List<writer.Column> = [writer.Column { name: "word", is_text: true }]

// Each change is a record's kind, a table's id and the rest of the record.
type Change = (Int, Int, List<u8>)

fn create(id: Int, name: Str) -> Change { (6, id, writer.definition(name, columns)) }
fn rename(id: Int, name: Str) -> Change { (7, id, sized(1, name)) }
fn drop(id: Int, name: Str) -> Change { (8, id, sized(1, name)) }

type History { records: List<List<u8>> = [] }

fn History.commit(edit self, changes: [Change]) {
  transaction = le(8, @records.size)
  for (kind, id, rest) in changes {
    @records.push(writer.record(@records.size + 1, kind, transaction + le(4, id) + rest))
  }

  @records.push(writer.record(@records.size + 1, 2, transaction + le(8, 0)))
}

fn main() -> u8 {
  program = Env.get("PROGRAM") else panic("PROGRAM has to name the built program")
  var history = History {}
  history.commit([create(1, "t"), create(2, "live"), create(3, "staging")])
  for round in 0..rounds {
    (live, staging) = (2 + round % 2, 3 - round % 2)
    history.commit([rename(live, "old"), rename(staging, "live"), rename(live, "staging")])
  }

  history.commit([drop(1, "t")])
  io.make_folders("log")
  io.save("backup", writer.backup_start(0, 64, writer.manifest([], []), []))
  io.save("log/1.wal", writer.segment(1, history.records))
  restored = exec.output("{program} restore backup log t", timeout: 30s)
  if restored != "word\n" { return io.report(1, "the table wasn't restored") }
  0
}
