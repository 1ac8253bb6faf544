// restore-table: the command line, and its exit codes.
import cli
import io
import printf
import system
import ./backup { Backup, BackupDamage }
import ./before { Before }
import ./choice { Refusal, Request }
import ./history
import ./log { Archive, Break }
import ./replay { Replay }
import ./report
import ./restore { BadRow }
import ./row { NullText }
import ./sample/story
import ./survey { Survey }

// Recovers one table from a page backup and a log.
type Command =
  // print a table's rows from just before its drop or another moment, as CSV (see --null)
  | restore(backup: cli.File, log: cli.File, table: Text?, RestoreOptions)
  // print the commits that changed a table, with their counts of rows, as CSV
  | history(backup: cli.File, log: cli.File, table: Text?, HistoryOptions)
  // list the tables, with their former names and drops
  | list(backup: cli.File, log: cli.File)
  // write a backup and a log to practice on
  | sample(SampleOptions)

data RestoreOptions {
  id: u32?,       // the table's id, with or in place of its name
  before: Text?,  // give the rows from just before this record's number or RFC 3339 time
  null: Text?,    // print this for each null, in place of an empty cell
}

data HistoryOptions {
  id: u32?,  // the table's id, with or in place of its name
}

data SampleOptions {
  out: cli.File,      // the folder to create
  steps: Size = 500,  // how much work goes into each of the log's eight segments
  seed: Int = 1,      // the same steps and seed give the same files
}

Command is cli.Cli
RestoreOptions is cli.Cli { before as "--before MOMENT", null as "--null TEXT" }

const exit_refused = 1
const exit_file_error = 2

// The backup and the log, after the first pass over them.
data Source { backup: Backup, archive: Archive, survey: Survey }

// `time` is the one that the survey has to find a commit for, if there is one.
fn Source.open(backup_file: Path, log_folder: Path, time: Moment? = none) -> Source {
  backup = Backup.open(backup_file)
  archive = Archive.open(log_folder, backup.snapshot.database)
  tell(archive.ignored.map(report.ignored_warning))
  survey = Survey.new(backup.snapshot, archive, time)
  Source { backup, archive, survey }
}

fn restore_table(
  backup_file: Path,
  log_folder: Path,
  request: Request,
  before: Before?,
  null: NullText,
) {
  claim never uses files except [files.read]
  claim never uses Backup.read_page except [Replay.start]
  claim never uses io.Reader.fill except [log.buffer_record]
  claim never uses Replay.apply except [restore.run]

  // No row is printed until the whole restore has succeeded.
  claim before io.with_stdout(_) { restore.run returned _ }
  claim never uses Stdout except [io.with_stdout]

  // Nobody can know what a break hides, so a name alone gives rows only if the log has none.
  claim before io.with_stdout(_) {
    request.id is not none or (last Survey.new returned surveyed and surveyed.first_break is none)
  }

  // What's printed is the rows of the table that was chosen for this request, at the moment that
  // was asked for, and nothing else.
  claim before restore.run(_, _, table, stop_lsn) {
    if before is some(asked) {
      last choice.for_restore_before(_, request, asked) returned chosen
        and chosen == (table, stop_lsn)
    } else {
      last choice.for_restore(_, request) returned chosen
        and chosen.0 == table
        and chosen.1.lsn == stop_lsn
    }
  }

  claim if succeeds {
    any restore.run returned restored { io.printed() == restored.output(null) }
  }

  source = Source.open(backup_file, log_folder, before?.as_time())
  match before {
    none => restore_dropped(source, request, null)
    some(asked) => restore_before(source, request, asked, null)
  }

  tell_log_end(source.survey)
}

fn restore_dropped(source: Source, request: Request, null: NullText) {
  (table, drop) = choice.for_restore(source.survey, request)
  restored = restore.run(source.backup, source.archive, table, drop.lsn)
  restored.print(null)
  tell(report.summary(table, restored, stop_lsn: none))
  tell(report.caveats(source.survey, request.name, restored))
}

fn restore_before(source: Source, request: Request, before: Before, null: NullText) {
  (table, stop_lsn) = choice.for_restore_before(source.survey, request, before)
  restored = restore.run(source.backup, source.archive, table, stop_lsn)
  restored.print(null)
  tell(report.summary(table, restored, stop_lsn))
}

fn show_history(backup_file: Path, log_folder: Path, request: Request) {
  claim never uses files except [files.read]
  claim never uses Backup.read_page except [Replay.start]
  claim never uses io.Reader.fill except [log.buffer_record]
  claim never uses Replay.apply except [history.run]

  // No line is printed until the whole history is known.
  claim before io.with_stdout(_) { history.run returned _ }
  claim never uses Stdout except [io.with_stdout]

  claim before io.with_stdout(_) {
    request.id is not none or (last Survey.new returned surveyed and surveyed.first_break is none)
  }

  // What's printed is the history of the table that was chosen for this request, and nothing else.
  claim before history.run(_, _, lifetime) {
    last choice.for_history(_, request) returned chosen and chosen == lifetime
  }

  claim if succeeds {
    any history.run returned lines { io.printed() == history.output(lines) }
  }

  source = Source.open(backup_file, log_folder)
  lifetime = choice.for_history(source.survey, request)
  history.print(history.run(source.backup, source.archive, lifetime))
  tell_log_end(source.survey)
}

fn list_tables(backup_file: Path, log_folder: Path) {
  source = Source.open(backup_file, log_folder)
  io.with_stdout(
    add => for _, table in source.survey.catalog.tables {
      add("{printf.replace_control_chars(report.table_line(table))}\n")
    }
  )

  tell_log_end(source.survey)
}

fn tell_log_end(survey: Survey) { tell([report.log_end(survey)]) }

// Customers name their tables, so a line may hold characters that a terminal would act on.
fn tell(lines: [Text]) {
  for line in lines { io.print_error(printf.replace_control_chars(line)) }
}

fn stop(exit_code: u8, reasons: [Text]) -> u8 {
  tell(reasons.map(reason => "restore-table: {reason}"))
  exit_code
}

fn read_request(command: Literal, name: Text?, id: u32?) -> Request {
  if name is none and id is none {
    fail cli.invalid("restore-table", "{command} needs a TABLE or an --id")
  }

  Request { name: name.map(given => system.raw_name_bytes(given)), id }
}

fn read_before(given: Text?) -> Before? {
  before.parse(try given)
    else fail cli.invalid("restore-table", "--before needs a record's number or an RFC 3339 time")
}

fn read_null(given: Text?) -> NullText {
  NullText.of(system.raw_name_bytes(given else "")) else fail cli.invalid(
    "restore-table",
    "--null can't have a comma, a double quote or a line break",
  )
}

fn run(command: Command) {
  // Whichever command gives an answer, its last message says where the log ends or breaks.
  claim if succeeds and command is not :sample(_) {
    last Survey.new returned surveyed
      and last io.print_error(line) returned _
      and line == printf.replace_control_chars(report.log_end(surveyed))
  }

  match command {
    :restore(backup, log, name, options) => {
      request = read_request("restore", name, options.id)
      before = read_before(options.before)
      restore_table(backup.path(), log.path(), request, before, read_null(options.null))
    }
    :history(backup, log, name, options) =>
      show_history(backup.path(), log.path(), read_request("history", name, options.id))
    :list(backup, log) => list_tables(backup.path(), log.path())
    :sample(options) => story.write(options.out.path(), options.steps, options.seed)
  }
}

fn main() -> u8 {
  command = cli.read<Command>("restore-table") catch e { return cli.report(e) }
  run(command) catch e {
    return match e {
      cli.Error(error) => cli.report(error)
      BackupDamage(damage) => stop(exit_refused, [report.backup_damage(damage)])
      Refusal(refusal) => stop(exit_refused, report.refusal(refusal))
      Break(log_break) => stop(exit_refused, [report.break_line(log_break)])
      BadRow(bad) => stop(exit_refused, [report.bad_row(bad)])
      io.Error(error) => stop(exit_file_error, ["{error}"])
    }
  }

  0
}
