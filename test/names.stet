// Asks the built program for tables whose names have std's escapes for bytes that aren't UTF-8. A
// simulated machine passes arguments on as they are, so it can't show how they really arrive.
import exec
import io
import system
import ./writer { le, sized }

// The second name has the escapes for each byte of the first one's last character.
const names: List<Text> = ["t\u{10fe80}", "t\u{10fef4}\u{10fe8f}\u{10feba}\u{10fe80}"]

// Saves a backup of these tables, and a log that drops each. A table's column shows its id.
fn save(present: [Text]) {
  var tables = List<(Int, List<u8>)>(), records = List<List<u8>>()
  for at, name in present {
    id = at + 1
    tables.push((id, writer.definition(name, [writer.Column { name: "c{id}", is_text: true }])))
    records.push(writer.record(2 * id - 1, 8, concat([le(8, id), le(4, id), sized(1, name)])))
    records.push(writer.record(2 * id, 2, le(8, id) + le(8, 0)))
  }

  io.make_folders("log")
  io.save("backup", writer.backup_start(0, 64, writer.manifest(tables, []), []))
  io.save("log/1.wal", writer.segment(1, records))
}

fn main() -> u8 {
  program = Env.get("PROGRAM") else panic("PROGRAM has to name the built program")
  for count in [2, 1] {
    save(names[..count])
    for at, name in names[..count] {
      (id, given) = (at + 1, system.decode_file_name(name))
      restored =
        exec.output("{program} restore backup log {exec.any_argument(given)}", timeout: 20s)
      history = exec.output("{program} history backup log {exec.any_argument(given)}", timeout: 20s)
      if restored != "c{id}\n" or not history.contains("\n{2 * id},") {
        return io.report(1, "the name of table {id} found another table")
      }
    }
  }

  0
}
