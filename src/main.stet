// restore-table: the command line, and its exit codes.
import cli
import io
import printf
import ./backup { Backup, BackupDamage }
import ./log { Archive }
import ./report
import ./sample/story
import ./survey { Survey }

// Recovers one dropped table from a page backup and a log.
type Command =
  | list(backup: cli.File, log: cli.File)  // list the tables, with their former names and drops
  | sample(SampleOptions)                  // write a backup and a log to practice on

data SampleOptions {
  out: cli.File,      // the folder to create
  steps: Size = 500,  // how much work goes into each of the log's eight segments
  seed: Int = 1,      // the same seed gives the same files
}

Command is cli.Cli

const exit_refused = 1
const exit_file_error = 2

fn list_tables(backup_file: Path, log_folder: Path) {
  backup = Backup.open(backup_file)
  archive = Archive.open(log_folder, backup.snapshot.database)
  found = Survey.new(backup.snapshot, archive)
  for _, table in found.catalog.tables {
    Console.print(printf.replace_control_chars(report.table_line(table)))
  }

  tell(report.log_warnings(found.first_break, archive.ignored))
}

// Customers name their tables, so a line may hold characters that a terminal would act on.
fn tell(lines: [Text]) {
  for line in lines { io.print_error(printf.replace_control_chars(line)) }
}

fn stop(exit_code: u8, reason: Str) -> u8 {
  tell(["restore-table: {reason}"])
  exit_code
}

fn run(command: Command) {
  match command {
    :list(backup, log) => list_tables(backup.path(), log.path())
    :sample(options) => story.write(options.out.path(), options.steps, options.seed)
  }
}

fn main() -> u8 {
  command = cli.read<Command>("restore-table") catch e { return cli.report(e) }
  run(command) catch e {
    return match e {
      BackupDamage(damage) => stop(exit_refused, report.backup_damage(damage))
      io.Error(error) => stop(exit_file_error, "{error}")
    }
  }

  0
}
