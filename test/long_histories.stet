// Restores a table with the built program, after a customer has done one thing a great many times.
// Each takes about a second, or else minutes if the work grows with the square of the history.
import exec
import io
import ./writer { le, sized }

const rounds = 100_000
const columns: List<writer.Column> = [writer.Column { name: "word", is_text: true }]

// Each change is a record's kind, a table's id and the rest of the record.
type Change = (Int, Int, List<u8>)

fn create(id: Int, name: Str) -> Change { (6, id, writer.definition(name, columns)) }
fn rename(id: Int, name: Str) -> Change { (7, id, sized(1, name)) }
fn drop(id: Int, name: Str) -> Change { (8, id, sized(1, name)) }

type History { records: List<List<u8>> = [] }

fn History.commit(edit self, changes: [Change]) {
  transaction = le(8, @records.size)
  for (kind, id, rest) in changes {
    @records.push(writer.record(@records.size + 1, kind, concat([transaction, le(4, id), rest])))
  }

  @records.push(writer.record(@records.size + 1, 2, transaction + le(8, 0)))
}

type Habit = swapping | new_names | wide_table | one_transaction | short_lives | late_drops

fn History.repeat(edit self, habit: Habit, round: Int) {
  (live, staging, new) = (2 + round % 2, 3 - round % 2, 5 + round)
  match habit {
    :swapping => @commit([rename(live, "old"), rename(staging, "live"), rename(live, "staging")])
    :new_names => @commit([rename(2, "live {round}")])
    :wide_table => @commit([rename(4, "wide")])
    :one_transaction => if round == 0 {
      @commit(List.filled_by(rounds, at => create(5 + at, "part {at}")))
    }
    :short_lives => {
      name = if round < rounds { "t" } else { "u" }
      @commit([create(new, name)])
      @commit([drop(new, name)])
    }
    :late_drops => @commit([drop(if round < rounds { 2 } else { 3 }, "gone")])
  }
}

// The table is dropped after the first half of the history, and the second half is past a gap.
fn save(habit: Habit) {
  var history = History {}
  wide = writer.definition("wide", List.filled(65_535, columns[0]))
  history.commit([create(1, "t"), create(2, "live"), create(3, "staging"), (6, 4, wide)])
  for round in 0..rounds { history.repeat(habit, round) }
  history.commit([drop(1, "t")])
  gap = history.records.size
  history.commit([])
  for round in rounds..2 * rounds { history.repeat(habit, round) }

  io.make_folders("log")
  io.save("backup", writer.backup_start(0, 64, writer.manifest([], []), []))
  io.save("log/1.wal", writer.segment(1, history.records[..gap]))
  io.save("log/2.wal", writer.segment(gap + 2, history.records[gap + 1..]))
}

fn main() -> u8 {
  program = Env.get("PROGRAM") else panic("PROGRAM has to name the built program")
  var exit_code = u8(0)
  for habit in Habit.all {
    save(habit)
    (by_name, by_id, history, earlier) = (
      exec.run("{program} restore backup log t", timeout: 20s),
      exec.run("{program} restore backup log --id 1", timeout: 20s),
      exec.run("{program} history backup log --id 2", timeout: 20s),
      exec.run("{program} restore backup log t --before 6", timeout: 20s),
    ) catch e {
      exit_code = io.report(1, "{habit}: {e}")
      continue
    }

    offered = if habit is :short_lives { rounds + 1 } else { 1 }
    renames = if habit is :swapping | :new_names { rounds } else { 0 }
    is_right = by_id.output_if_ok() == "word\n"
      and by_name.output_if_ok() is none
      and by_name.error.utf8_lossy().count(", dropped at ") == offered
      and history.output_if_ok()?.utf8_lossy().count(",rename\n") == renames
      and earlier.output_if_ok() is none
      and earlier.error.utf8_lossy().count(", dropped at ") == offered
    if not is_right { exit_code = io.report(1, "{habit}: the answer is wrong") }
  }

  exit_code
}
