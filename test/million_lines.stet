// Gives the built program a history of a million lines, and restores the table from halfway along.
// Each takes seconds, or else minutes if a commit costs as much as the table or others' locks.
import exec
import io
import ./writer { le, sized }

const commits = 1_000_000
const rows_per_page = 2_500

// Every commit inserts a row, or else updates one whose neighbors an idle transaction has locked.
type Habit = growing | crowded

type Log { bytes: List<u8> = [], lsn: Int = 0 }

fn Log.add(edit self, kind: Int, fields: [u8]) {
  @lsn += 1
  @bytes.append(writer.record(@lsn, kind, fields))
}

fn row(number: Int?) -> List<u8> { number.map(value => writer.row([:integer(value)])) else [] }

fn Log.change(edit self, transaction: Int, at: Int, before: Int?, after: Int?) {
  (page, slot) = (at / rows_per_page, at % rows_per_page)
  if slot == 0 and before is none { @add(4, le(4, page) + le(4, 1)) }
  address = le(4, page) + le(2, slot)
  @add(1, le(8, transaction) + address + sized(2, row(before)) + sized(2, row(after)))
}

// Returns the number of the commit that's halfway along.
fn save(habit: Habit) -> Int {
  var log = Log {}, halfway = 0
  for round in 0..commits {
    if habit is :growing or round == 0 {
      log.change(round, round, none, round)
    } else {
      log.change(round, 0, round - 1, round)
    }

    log.add(2, le(8, round) + le(8, round * 1_000_000))
    if round == commits / 2 { halfway = log.lsn }
    if habit is :crowded and round == 0 {
      for at in 1..rows_per_page { log.change(commits, at, none, -1) }
    }
  }

  defined = writer.definition("t", [writer.Column { name: "n", is_text: false }])
  io.make_folders("log")
  io.save("backup", writer.backup_start(0, 32_768, writer.manifest([(1, defined)], []), []))
  io.save("log/1.wal", writer.segment_header(1, log.lsn) + log.bytes)
  halfway
}

fn main() -> u8 {
  program = Env.get("PROGRAM") else panic("PROGRAM has to name the built program")
  for habit in Habit.all {
    halfway = save(habit)
    history = exec.output("{program} history backup log t", timeout: 20s)
    restored =
      exec.output("{program} restore backup log t --before 1970-01-06T18:53:20Z", timeout: 20s)
    (counts, row_count) = match habit {
      :growing => ("1,0,0,{commits / 2 + 1}", commits / 2)
      :crowded => ("0,1,0,1", 1)
    }

    lines = history.lines()
    is_right = lines.size == commits + 1
      and lines[commits / 2 + 1] == "{halfway},1970-01-06T18:53:20.000Z,{counts},"
      and restored.lines().size == row_count + 1
      and restored.ends_with("\n{commits / 2 - 1}\n")
    if not is_right { return io.report(1, "{habit}: the answer is wrong") }
  }

  0
}
