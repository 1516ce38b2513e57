// The command line. Each command reads its files, changes the ledger and returns what to print.
import cli
import io
import system
import ./dividing { TooLarge }
import ./filing { Filing }
import ./folder { Folder, FolderProblem }
import ./ledger { Ledger, Limit }
import ./report

// Divides a year-end filing into parts that fit a size limit, and tracks what the receiver accepts.
type Command =
  | split(folder: cli.File, filing: cli.File, Split)  // divide a filing into parts, in FOLDER

data Split {
  limit: Limit,  // the most bytes that a part may have
}

Command is cli.Cli
Split is cli.Cli { limit as "--limit BYTES" }

// Why a command's input can't be used. Nothing has been changed.
data Refusal { message: Text }

const exit_refused: u8 = 1
const exit_file_error: u8 = 2

fn split(path: cli.File, source_file: cli.File, limit: Limit) -> Text {
  source = io.read(source_file.path())
  original = parse_filing(source, source_file)
  if original.statements.is_empty() {
    fail Refusal { message: "{source_file.text()} has no statements" }
  }

  (ledger, parts) = Ledger.start(original, source, limit)
  folder = Folder.open_or_create(path.path())
  if folder.load() is some(earlier) {
    fail Refusal { message: "{path.text()} already holds submission {earlier.heading.submission}" }
  }

  folder.save_with_batch(ledger, parts)
  report.new_batch(ledger, parts)
}

fn parse_filing(contents: [u8], file: cli.File) -> Filing {
  filing.parse(contents) catch e {
    fail Refusal { message: "{file.text()}:{e.line}: {e.problem}" }
  }
}

fn run(command: Command) -> u8 {
  output = match command {
    :split(path, source, options) => split(path, source, options.limit)
  }

  io.write_stdout(output) catch e {
    return stop(exit_file_error, "the command was carried out, but its report was lost: {e}")
  }

  0
}

fn stop(exit_code: u8, message: Str) -> u8 {
  io.report(exit_code, "divider: {system.unquoted_line(message)}")
}

fn main() -> u8 {
  command = cli.read<Command>("divider") catch e { return cli.report(e) }
  run(command) catch failure {
    match failure {
      Refusal(refusal) => stop(exit_refused, refusal.message)
      TooLarge(large) => stop(
        exit_refused,
        "the statement of {report.person(large.statement)} needs a part of {large.size} bytes, "
          + "and the limit is {large.limit}",
      )
      FolderProblem(problem) => stop(exit_file_error, "can't use the folder: {problem.message}")
      io.Error(error) => stop(exit_file_error, error.unquoted())
    }
  }
}
