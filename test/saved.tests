// Does what each command does with the files "backup" and "log", without going through main. So a
// test gets the result or the refusal as a value, and can step in between the passes over the log.
import /src/backup { Backup }
import /src/before { Before }
import /src/choice { Request }
import /src/history
import /src/log { Archive }
import /src/restore { Restored }
import /src/survey { Survey }

pub data Surveyed { backup: Backup, archive: Archive, survey: Survey }

// Opens the files, and makes the first pass over the log.
pub fn surveyed(time: Moment? = none) -> Surveyed {
  backup = Backup.open("backup")
  archive = Archive.open("log", backup.snapshot.database)
  survey = Survey.new(backup.snapshot, archive, time)
  Surveyed { backup, archive, survey }
}

// Chooses a dropped table, and makes the second pass.
pub fn Surveyed.restored(self, request: Request) -> Restored {
  (table, drop) = choice.for_restore(@survey, request)
  restore.run(@backup, @archive, table, drop.lsn)
}

pub fn restored(request: Request) -> Restored { surveyed().restored(request) }

pub fn restored_before(request: Request, before: Before) -> Restored {
  files = surveyed(before.as_time())
  (table, stop_lsn) = choice.for_restore_before(files.survey, request, before)
  restore.run(files.backup, files.archive, table, stop_lsn)
}

pub fn history_of(request: Request) -> List<Text> {
  files = surveyed()
  lines = history.run(files.backup, files.archive, choice.for_history(files.survey, request))
  lines.map(line => line.csv())
}

pub fn csv(result: Restored, null: Str = "") -> Text {
  var bytes = List<u8>()
  result.write_csv(null.bytes, line => bytes.extend(line))
  bytes.utf8_lossy()
}
