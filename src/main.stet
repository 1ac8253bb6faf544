// restore-table: the command line, and its exit codes.
import cli
import io
import ./sample/story

// Recovers one dropped table from a page backup and a log.
type Command =
  | sample(folder: cli.File, SampleOptions)  // write a backup and a log to practice on

data SampleOptions {
  steps: Size = 500,  // how much work goes into each of the log's eight segments
  seed: Int = 1,      // the same seed gives the same files
}

Command is cli.Cli

const exit_file_error = 2

fn run(command: Command) {
  match command {
    :sample(folder, options) => story.write(folder.path(), options.steps, options.seed)
  }
}

fn main() -> u8 {
  command = cli.read<Command>("restore-table") catch e { return cli.report(e) }
  run(command) catch e { return io.report(exit_file_error, "restore-table: {e}") }
  0
}
