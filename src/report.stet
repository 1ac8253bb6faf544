// The words that the command says to support staff.
import time
import ./backup { BackupDamage }
import ./catalog { Table }
import ./log { Break, IgnoredFile }

pub fn table_line(table: Table) -> Text {
  var line = "table {u32(table.id)} {quoted(table.name)}"
  if not table.former_names.is_empty() {
    line.add(" (was {table.former_names.map(name => quoted(name)).join(", ")})")
  }

  if table.dropped is some(drop) {
    line.add(", dropped at {time.format(drop.time)} by record {drop.lsn}")
  }

  line
}

pub fn break_line(found: Break) -> Text {
  match found.cause {
    :missing(last) if last == found.lsn => "record {last} is missing from the log"
    :missing(last) => "records {found.lsn} to {last} are missing from the log"
    :damaged(file, damage) => "record {found.lsn} in {file} is damaged: {damage.message}"
    :unreadable(error) => "record {found.lsn} can't be read: {error}"
    :contradictory(how) => "record {found.lsn} contradicts what came before it: {how.message}"
  }
}

// Says which parts of the log couldn't be used, although they didn't stop the command.
pub fn log_warnings(first_break: Break?, ignored: [IgnoredFile]) -> List<Text> {
  var lines = List<Text>()
  if first_break is some(found) {
    lines.push("warning: {break_line(found)}. What happened from there on is unknown")
  }

  lines + ignored.map(each => "warning: {each.file} was ignored: {each.reason}")
}

pub fn backup_damage(damage: BackupDamage) -> Text {
  match damage {
    :not_a_backup => "that file isn't a backup"
    :cut_short => "the backup is cut short"
    :header => "the backup's header is damaged"
    :manifest => "the backup's manifest is damaged"
    :owners => "the backup's list of page owners is damaged"
    :page(number, how) => "page {u32(number)} of the backup is damaged: {how.message}"
  }
}

fn quoted(name: Str) -> Text { "\"{name}\"" }
