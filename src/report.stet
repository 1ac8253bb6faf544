// The words that the command says to support staff.
import time
import ./backup { BackupDamage }
import ./catalog { Table }
import ./choice { Miss, Refusal, Lifetime }
import ./log { Break, IgnoredFile }
import ./restore { BadRow, Restored }
import ./sightings { LaterDrop }
import ./survey { Survey }

pub fn table_line(table: Table) -> Text {
  var line = "table {u32(table.id)} {quoted(table.name)}"
  if not table.former_names.is_empty() {
    line.add(" (was {Set.of(table.former_names).map(name => quoted(name)).join(", ")})")
  }

  if table.dropped is some(drop) {
    line.add(", dropped at {time.format(drop.time)} by record {drop.lsn}")
  }

  line
}

pub fn break_line(log_break: Break) -> Text {
  lsn = log_break.earlier_fault else log_break.lsn
  match log_break.cause {
    :missing(last) if last == lsn => "record {last} is missing from the log"
    :missing(last) => "records {lsn} to {last} are missing from the log"
    :damaged(file, damage) => "record {lsn} in {file} is damaged: {damage.message}"
    :unreadable(error) => "record {lsn} can't be read: {error}"
    :replaced(file) => "record {lsn} can't be read: {file} has just been replaced"
    :ignored(file) => "the log may go on at record {lsn} in {file}, which was ignored"
    :contradictory(how) => "record {lsn} contradicts what came before it: {how.message}"
  }
}

// Refers to a break by this word, unless its break_line has named an earlier record.
fn place(log_break: Break, word: Str) -> Text {
  if log_break.earlier_fault is none { word } else { "record {log_break.lsn}" }
}

// Newer segments may not have been copied, and only the user can tell, so every answer ends with
// this.
pub fn log_end(survey: Survey) -> Text {
  if survey.first_break is some(first_break) { return break_warning(first_break) }
  ending = match survey.last_commit {
    some(committed_at) => "and its last commit is at {time.format(committed_at)}"
    none => "with no commit after the backup"
  }

  "the log ends at record {survey.last_lsn}, {ending}"
}

fn break_warning(log_break: Break) -> Text {
  "warning: {break_line(log_break)}. What happened from {place(log_break, "there")} on is unknown"
}

pub fn ignored_warning(ignored: IgnoredFile) -> Text {
  "warning: {ignored.file} was ignored: {ignored.reason}"
}

// `stop_lsn` is given only for --before, since a drop's record is in its table's line.
pub fn summary(table: Table, restored: Restored, stop_lsn: Int?) -> List<Text> {
  var heading: List<Text> = ["restored {table_line(table)}"]
  if stop_lsn is some(lsn) { heading.push("moment: just before record {lsn}") }

  work = restored.work
  heading + [
    "rows: {restored.row_count()}",
    "unfinished transactions removed: {restored.unfinished_transactions()}",
    "backup pages: {work.pages_read} read, {work.pages_skipped} skipped",
    "log records: {work.records_replayed} replayed, {work.records_skipped} skipped",
    "most pages in the scratch area: {work.peak_pages}",
  ]
}

// Gives any reason to wonder whether a dropped table's rows are the ones that the user wanted.
pub fn caveats(survey: Survey, requested_name: List<u8>?, restored: Restored) -> List<Text> {
  var lines = List<Text>()
  if restored.row_count() == 0 {
    lines.push("note: if it had rows earlier, history shows the record to give to --before")
  }

  for _, table in survey.catalog.tables {
    if requested_name is some(name) and table.dropped is none and table.has_had_name(name) {
      lines.push("note: {table_line(table)} has had that name too, but no drop of it was found")
    }
  }

  lines
}

pub fn refusal(why: Refusal) -> List<Text> {
  match why {
    :no_such_table(last_lsn) => [
      "there's no such table in the backup, or in the log as far as its end at record {last_lsn}",
    ]
    :not_dropped(last_lsn) => [
      "that table still exists at record {last_lsn}, where the log ends",
      "if it has been dropped since, add the newer segments to the log",
      "for its earlier rows, history shows the record to give to --before",
    ]
    :several_dropped(tables) =>
      listing("more than one dropped table has had that name, so choose one with --id:", tables)
    :break_may_hide_drop(log_break, later_drop, earlier, standing) =>
      hidden_drop(log_break, later_drop, earlier) + standing.map(latest_moment)
    :several_known(tables) =>
      listing("more than one table has had that name, so choose one with --id:", tables)
    :break_may_hide_name(log_break, known) => hidden_name(log_break, known)
    :broken_before_backup(log_break) => [
      break_line(log_break),
      "that part of the log is needed, since a transaction was open in the backup",
      "get a good copy of it, or use another backup",
    ]
    :no_such_table_before_break(log_break) => [
      break_line(log_break),
      "there's no such table in the backup, or in the log before {place(log_break, "that")}",
      "get a good copy of that part of the log, or if the table got its name later, give --id alone",
    ]
    :out_of_range(miss, lifetime, in_the_way) => out_of_range(miss, lifetime, in_the_way)
  }
}

fn hidden_name(log_break: Break, known: [Table]) -> List<Text> {
  lines: List<Text> = [
    break_line(log_break),
    "another table may have had that name from {place(log_break, "there")} on",
  ]
  lines
    + if known.is_empty() {
      [
        "no table had it before {place(log_break, "that")}, so get a good copy of that part of the "
          + "log, or give an --id",
      ]
    } else {
      listing("choose a known table of that name with --id:", known)
    }
}

fn miss_line(miss: Miss) -> Text {
  match miss {
    :number(_) => "no such table is known to exist at that moment"
    :commit(lsn) => "that time stands for record {lsn}, and no such table exists just before it"
    :first_commit(lsn) =>
      "that time picks record {lsn}, the first commit after the backup, so the backup may be newer"
    :no_commit => "no commit after the backup is known to have that time or a later one"
  }
}

fn out_of_range(miss: Miss, lifetime: Lifetime, in_the_way: Break?) -> List<Text> {
  var lines = List<Text>()
  if in_the_way is some(log_break) { lines.push(break_line(log_break)) }
  lines + [
    miss_line(miss),
    "--before can be one of these numbers:",
    "  {lifetime.first} to {lifetime.last} for {table_line(lifetime.table)}",
  ]
}

fn hidden_drop(log_break: Break, later_drop: LaterDrop?, earlier: [Table]) -> List<Text> {
  var lines: List<Text> = [break_line(log_break)]
  if not earlier.is_empty() {
    lines.push(
      "another table of that name may have been dropped from {place(log_break, "there")} on"
    )
  }

  if later_drop is some(drop) {
    lines.push(
      if drop.lsn < log_break.lsn {
        "the table's drop is at record {drop.lsn}, but its commit isn't before the break"
      } else {
        "the table's drop is later, at record {drop.lsn}, and its rows may have changed in between"
      }
    )
  } else if earlier.is_empty() {
    lines.push(
      "the table's drop isn't before {place(log_break, "that")}, and the log can't be replayed "
        + "past it"
    )
  }

  lines.push(
    "get a good copy of that part of the log, or use a backup from between it and the drop"
  )
  if earlier.is_empty() { return lines }
  lines + listing("or choose an earlier table of that name with --id:", earlier)
}

fn latest_moment(lifetime: Lifetime) -> Text {
  "or for {table_line(lifetime.table)} as it was before the break, give just "
    + "--id {u32(lifetime.table.id)} --before {lifetime.last}"
}

fn listing(heading: Str, tables: [Table]) -> List<Text> {
  var lines: List<Text> = [heading]
  for table in tables { lines.push("  {table_line(table)}") }
  lines
}

pub fn bad_row(bad: BadRow) -> Text {
  "the row in slot {bad.slot} of page {u32(bad.page)} doesn't suit the table's columns"
}

pub fn backup_damage(damage: BackupDamage) -> Text {
  match damage {
    :not_a_backup => "that file isn't a backup"
    :cut_short => "the backup is cut short"
    :overwritten => "the backup was overwritten while it was being read"
    :header => "the backup's header is damaged"
    :manifest => "the backup's manifest is damaged"
    :owners => "the backup's list of page owners is damaged"
    :page(number, how) => "page {u32(number)} of the backup is damaged: {how.message}"
  }
}

fn quoted(name: Str) -> Text { "\"{name}\"" }
