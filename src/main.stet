// The command line. Each command reads its files, changes the ledger and returns what to print.
import cli
import io
import system
import ./acknowledgments { Acknowledgment }
import ./additions
import ./corrections { ChangedIntoCopy }
import ./dividing { TooLarge }
import ./filing { Filing }
import ./folder { Folder, FolderProblem }
import ./layout { LineEnds }
import ./ledger { Ledger, Limit, Mismatch, NotRejected, keeps_history, was_always_rejected }
import ./lines { Malformed }
import ./reconciliation { Reconciliation }
import ./report
import ./selection { Renumbered, Selection, SubjectTaken }
import ./statements { have_distinct_references }
import ./tally { Tally }

// No command saves a ledger that has lost or changed any of the history in the one it replaces.
claim before Folder.save(_, saved) {
  last Folder.load returned loaded and if loaded is some(earlier) { keeps_history(earlier, saved) }
}

// An input may be a pipe whose writer needs the folder, so no command reads one with that locked.
claim before io.read(_, _) { io.Folder.lock never called }

// Only a Folder writes, and there's no other way to save a ledger.
claim never uses files except [
  files.read,
  Folder.open,
  Folder.open_or_create,
  Folder.load,
  Folder.save,
  Folder.save_with_batch,
]

// Divides a year-end filing into parts that fit a size limit, and tracks what the receiver accepts.
type Command =
  | split(folder: cli.File, filing: cli.File, Split)  // divide a filing into parts, in FOLDER
  | ack(folder: cli.File, acknowledgments: Files)  // record the receiver's answers
  | follow_up(folder: cli.File, corrections: cli.File, FollowUp)  // divide corrected statements
  | add(folder: cli.File, file: cli.File, Add)  // divide statements that were left out
  | withdraw(folder: cli.File, references: References, Withdraw)  // give up on rejected statements
  | status(folder: cli.File)  // show what's accepted, rejected and unacknowledged
  | reconcile(folder: cli.File, Reconcile)  // explain how the totals have moved from the source's

type Files = List<cli.File> where it.size > 0
type References = List<Text> where it.size > 0

type Reason = Text
  where not it.is_blank() and not it.chars.any(c => c.is_unsafe_to_print()),
    "can't be blank or have a control character"

data Split {
  limit: Limit,               // the most bytes that a part may have
  line_ends: LineEnds = :lf,  // how each record of a part ends
}

data FollowUp {
  limit: Limit?,         // a new limit, for this batch and later ones
  line_ends: LineEnds?,  // new line ends, for this batch and later ones
  unchanged: Bool,       // also send rejected statements that haven't changed
}

data Add {
  limit: Limit?,         // a new limit, for this batch and later ones
  line_ends: LineEnds?,  // new line ends, for this batch and later ones
}

data Withdraw {
  reason: Reason,  // why, for the record
}

data Reconcile {
  employer: Text?,  // count only what was sent under this employer's id
}

Command is cli.Cli
Split is cli.Cli { limit as "--limit BYTES", line_ends as "--line-ends" }
FollowUp is cli.Cli { limit as "--limit BYTES", line_ends as "--line-ends" }
Add is cli.Cli { limit as "--limit BYTES", line_ends as "--line-ends" }
Withdraw is cli.Cli { reason as "--reason TEXT" }
Reconcile is cli.Cli { employer as "--employer ID" }

data Outcome { output: Text, exit_code: u8 = 0 }

// Why a command's input can't be used. Nothing has been changed.
data Refusal { message: Text }

const exit_refused: u8 = 1
const exit_file_error: u8 = 2
const exit_incomplete: u8 = 3

fn split(path: cli.File, source_file: cli.File, options: Split) -> Outcome {
  source = io.read(source_file.path())
  original = filing.parse(source) catch e { fail malformed(source_file, e) }
  if original.statements.is_empty() {
    fail Refusal { message: "{source_file.text()} has no statements" }
  }

  (ledger, parts) = Ledger.start(original, source, options.limit, options.line_ends)
  folder = Folder.open_or_create(path.path())
  if folder.load() is some(earlier) {
    fail Refusal {
      message: "{path.text()} already holds submission {earlier.heading.submission} (see status)",
    }
  }

  folder.save_with_batch(ledger, parts)
  Outcome { output: report.new_batch(ledger, parts) }
}

// Records all of the acknowledgments, or none.
fn acknowledge(path: cli.File, files: [cli.File]) -> Outcome {
  answers = files.map(file => read_answers(file))
  folder = Folder.open(path.path())
  var ledger = load_ledger(folder, path), output = ""
  for index, file in files {
    for answer in answers[index] {
      ledger.acknowledge(answer) catch e {
        fail Refusal { message: "{file.text()}: {mismatch_text(answer, e)}" }
      }

      output.add(report.answer(ledger, answer.part))
    }
  }

  folder.save(ledger)
  Outcome { output }
}

fn read_answers(file: cli.File) -> List<Acknowledgment> {
  contents = io.read(file.path())
  acknowledgments.parse(contents) catch e { fail malformed(file, e) }
}

// `follow-up` and `add` differ only in which of their file's statements they select.
type Wanted = corrections(sends_unchanged: Bool) | additions

fn send_from_file(
  path: cli.File,
  file: cli.File,
  wanted: Wanted,
  limit: Limit?,
  line_ends: LineEnds?,
) -> Outcome {
  given = read_filing(file)
  folder = Folder.open(path.path())
  var ledger = load_ledger(folder, path)
  refuse_other_filing(ledger, file, given)
  selection = match wanted {
    :corrections(sends_unchanged) => corrections.select(ledger, given.statements, sends_unchanged)
    :additions => additions.select(ledger, given.statements)
  }

  send_selection(folder, edit ledger, selection, limit, line_ends)
}

fn read_filing(file: cli.File) -> Filing {
  contents = io.read(file.path())
  filing.parse(contents) catch e { fail malformed(file, e) }
}

fn refuse_other_filing(ledger: Ledger, file: cli.File, given: Filing) {
  if given.id != ledger.filing_id or given.year != ledger.heading.year {
    fail Refusal {
      message: "{file.text()} doesn't begin with FILING|{ledger.filing_id}|{ledger.heading.year}",
    }
  }
}

// Makes the next batch, if there's anything to send.
fn send_selection(
  folder: Folder,
  edit ledger: Ledger,
  selection: Selection,
  limit: Limit?,
  line_ends: LineEnds?,
) -> Outcome {
  proved require have_distinct_references(selection.to_send)
  proved require every statement in selection.to_send {
    was_always_rejected(ledger.parts, statement.employee.reference)
      and not ledger.withdrawals.has(statement.employee.reference)
      and not ledger.is_with_receiver(statement)
  }

  if selection.to_send.is_empty() {
    return Outcome { output: report.no_batch(ledger) + report.left_out(ledger, selection.omitted) }
  }

  parts = ledger.send(selection.to_send, limit else ledger.limit, line_ends else ledger.line_ends)
  folder.save_with_batch(ledger, parts)
  Outcome { output: report.new_batch(ledger, parts) + report.left_out(ledger, selection.omitted) }
}

fn withdraw(path: cli.File, references: [Text], reason: Str) -> Outcome {
  folder = Folder.open(path.path())
  var ledger = load_ledger(folder, path)
  ledger.withdraw(references, reason)
  folder.save(ledger)
  Outcome { output: report.withdrawal(ledger, references) }
}

fn status(path: cli.File) -> Outcome {
  claim if succeeds {
    last Folder.load returned some(ledger)
      and if result.exit_code == 0 {
        tally.is_all_accepted(ledger)
      } else {
        tally.has_work_left(ledger)
      }
  }

  ledger = load_ledger(Folder.open(path.path()), path)
  counted = Tally.of(ledger)
  Outcome {
    output: report.status(ledger, counted),
    exit_code: if counted.is_complete { 0 } else { exit_incomplete },
  }
}

fn reconcile(path: cli.File, employer: Text?) -> Outcome {
  ledger = load_ledger(Folder.open(path.path()), path)
  if employer is some(id) and not ledger.has_employer(id) {
    fail Refusal { message: "no part has the employer id {id}" }
  }

  Outcome { output: report.changes(ledger, Reconciliation.of(ledger, employer)) }
}

fn mismatch_text(answer: Acknowledgment, mismatch: Mismatch) -> Text {
  match mismatch {
    :other_submission(expected) => "it answers {answer.submission}, and not {expected}"
    :unknown_part => "there is no part {answer.part}"
    :unknown_record(position, records) =>
      "part {answer.part} has records 1 to {records}, and no record {position}"
    :already_answered => "part {answer.part} already has a different acknowledgment"
  }
}

fn load_ledger(folder: Folder, path: cli.File) -> Ledger {
  folder.load() else fail Refusal { message: "no filing has been split into {path.text()}" }
}

fn malformed(file: cli.File, error: Malformed) -> Refusal {
  Refusal { message: "{file.text()}:{error.line}: {error.problem}" }
}

fn run(command: Command) -> u8 {
  // `status` exits with 0 only if every statement is accepted or withdrawn, and with 3 only if
  // there's work left.
  claim if succeeds and command is :status(_) and result == 0 {
    last Folder.load returned some(ledger) and tally.is_all_accepted(ledger)
  }

  claim if succeeds and command is :status(_) and result == 3 {
    last Folder.load returned some(ledger) and tally.has_work_left(ledger)
  }

  outcome = match command {
    :split(path, source, options) => split(path, source, options)
    :ack(path, files) => acknowledge(path, files)
    :follow_up(path, file, options) =>
      send_from_file(path, file, :corrections(options.unchanged), options.limit, options.line_ends)
    :add(path, file, options) =>
      send_from_file(path, file, :additions, options.limit, options.line_ends)
    :withdraw(path, references, options) => withdraw(path, references, options.reason)
    :status(path) => status(path)
    :reconcile(path, options) => reconcile(path, options.employer)
  }

  io.write_stdout(outcome.output) catch e {
    return stop(exit_file_error, "the command was carried out, but its report was lost: {e}")
  }

  outcome.exit_code
}

fn stop(exit_code: u8, message: Str) -> u8 {
  io.report(exit_code, "divider: {system.unquoted_line(message)}")
}

fn main() -> u8 {
  command = cli.read<Command>("divider") catch e { return cli.report(e) }
  run(command) catch failure {
    match failure {
      Refusal(refusal) => stop(exit_refused, refusal.message)
      TooLarge(large) => stop(
        exit_refused,
        "the statement of {report.person(large.statement)} needs a part of {large.size} bytes, "
          + "and the limit is {large.limit}",
      )
      SubjectTaken(taken) => stop(
        exit_refused,
        "{report.person(taken.statement)} would have the same employer, period and tax id as "
          + "statement {taken.other_reference}",
      )
      ChangedIntoCopy(changed) => stop(
        exit_refused,
        "{report.person(changed.correction)} would be a copy of statement {changed.other_reference}, "
          + "which has been sent and not rejected",
      )
      Renumbered(moved) => stop(
        exit_refused,
        "{report.person(moved.statement)} has the name that statement {moved.old_reference} had, "
          + "so the references seem to have been renumbered",
      )
      NotRejected(kept) =>
        stop(exit_refused, "can't withdraw {kept.reference}: {kept.obstacle.message}")
      FolderProblem(problem) => stop(exit_file_error, "can't use the folder: {problem.message()}")
      io.Error(error) => stop(exit_file_error, error.unquoted())
    }
  }
}
